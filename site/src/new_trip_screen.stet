// Where a scheduler opens a trip.
import router
import time
import ../../share/crew_terms { Position }
import ../../src/fleet
import ../../src/trips
import ./layout { Field, Shell }

view NewTripScreen(like: Text? = none) at "/trips/new" in Shell {
  live fleet = await Server.fleet.list()
  live earlier = await Server.trips.like(like)

  <title>"Open a trip"</title>
  <hgroup>
    <h1>"Open a trip"</h1>
    <p>"Check the details, since they can't be changed once people have been offered them."</p>
  </hgroup>
  <form
    class="card form-card"
    key={like else ""}
    on.submit={
      // allow(unchecked-edit): An earlier trip only suggests the details of a new one.
      id = await Server.trips.open(form)
      form.reset()
      router.push("/trips/{id}")
    }
  >
    <div class="field-pairs">
      <Field
        label="Trip number"
        name="number"
        value={@earlier?.number else ""}
        class="code"
        required
        autocomplete="off"
      />
      <Field
        label="Route"
        name="route"
        value={@earlier?.route else ""}
        placeholder="LHR–LIS–LHR"
        required
      />
      <div>
        <label>
          "Position"
          <select name="position" value={@earlier?.position.name else ""} required>
            <option value="">"Choose…"</option>
            for position in Position.all { <option value={position.name}>{position.label}</option> }
          </select>
        </label>
      </div>
      <div>
        <label>
          "Aircraft"
          <select name="aircraft" value={@earlier?.aircraft else ""} required>
            <option value="">"Choose…"</option>
            for aircraft in @fleet { <option value={aircraft}>{aircraft}</option> }
          </select>
        </label>
      </div>
      <Field
        label="Report date"
        name="start_day"
        value={day_of(@earlier?.starts)}
        type="date"
        required
      />
      <Field
        label="Report time (UTC)"
        name="start_time"
        value={time_of(@earlier?.starts)}
        type="time"
        required
      />
      <Field
        label="Release date"
        name="end_day"
        value={day_of(@earlier?.ends)}
        type="date"
        required
      />
      <Field
        label="Release time (UTC)"
        name="end_time"
        value={time_of(@earlier?.ends)}
        type="time"
        required
      />
    </div>
    <label>
      "What to tell the crew (optional)"
      <textarea name="note" value={@earlier?.note else ""}></textarea>
    </label>
    <footer>
      <button type="button" on.click={router.push("/")}>"Cancel"</button>
      <button class="primary">"Open the trip"</button>
    </footer>
  </form>
}

fn day_of(moment: Moment?) -> Text { moment.map(at => "{time.date(at)}") else "" }

// Given seconds, the browser's field would ask for them too.
fn time_of(moment: Moment?) -> Text {
  moment.map(at => Text("{time.time_of_day(at)}".first_bytes(5))) else ""
}
