// Where a scheduler opens a trip.
import router
import ../../share/crew_terms { Position }
import ../../src/fleet
import ../../src/trips
import ./layout { Field, Shell }

view NewTripScreen() at "/trips/new" in Shell {
  live fleet = await Server.fleet.list()

  <title>"Open a trip"</title>
  <hgroup>
    <h1>"Open a trip"</h1>
    <p>"Check the details, since they can't be changed once people have been offered them."</p>
  </hgroup>
  <form
    class="card form-card"
    on.submit={
      id = await Server.trips.open(form)
      form.reset()
      router.push("/trips/{id}")
    }
  >
    <div class="field-pairs">
      <Field label="Trip number" name="number" class="code" required autocomplete="off"/>
      <Field label="Route" name="route" placeholder="LHR–LIS–LHR" required/>
      <div>
        <label>
          "Position"
          <select name="position" required>
            <option value="">"Choose…"</option>
            for position in Position.all { <option value={position.name}>{position.label}</option> }
          </select>
        </label>
      </div>
      <div>
        <label>
          "Aircraft"
          <select name="aircraft" required>
            <option value="">"Choose…"</option>
            for aircraft in @fleet { <option value={aircraft}>{aircraft}</option> }
          </select>
        </label>
      </div>
      <Field label="Report date" name="start_day" type="date" required/>
      <Field label="Report time (UTC)" name="start_time" type="time" required/>
      <Field label="Release date" name="end_day" type="date" required/>
      <Field label="Release time (UTC)" name="end_time" type="time" required/>
    </div>
    <label>"What to tell the crew (optional)" <textarea name="note"></textarea></label>
    <footer>
      <button class="primary">"Open the trip"</button>
      <button type="button" on.click={router.push("/")}>"Cancel"</button>
    </footer>
  </form>
}
