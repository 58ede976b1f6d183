// Where a supervisor adds a crew member, or edits one.
import editing { Draft }
import router
import ../../share/crew_terms { Availability, Position, Qualification }
import ../../src/crew { Details }
import ../../src/fleet
import ./layout { Field, Shell }

view NewCrewMemberScreen() at "/crew/new" in Shell {
  live fleet = await Server.fleet.list()
  var draft = Draft<Details>.blank()

  <title>"Add a crew member"</title>
  <h1>"Add a crew member"</h1>
  <form
    class="card form-card"
    edits={edit @draft}
    key={1}
    on.submit={
      _ = await Server.crew.add(form)
      form.reset()
      router.push("/crew")
    }
  >
    <CrewFields draft={edit @draft} fleet={@fleet}/>
    <TrueSinceField>
      "If they should have been on the list already, say since when. That backdates their whole record."
    </TrueSinceField>
    <footer>
      <button type="button" on.click={router.push("/crew")}>"Cancel"</button>
      <button class="primary">"Add to the list"</button>
    </footer>
  </form>
}

view EditCrewMemberScreen(id: Text) at "/crew/{id}/edit" in Shell {
  live fleet = await Server.fleet.list()
  live saved = await Server.crew.details(id)
  var draft = Draft.of(@saved)

  // Someone who has left may still hold an aircraft that has since gone from the fleet.
  live retired =
    @saved.record.qualifications.map(held => held.aircraft).filter(code => not @fleet.has(code))

  <title>"Edit {@saved.record.name}"</title>
  <h1>"Edit {@saved.record.name}"</h1>
  <form
    class="card form-card"
    edits={edit @draft}
    key={id}
    on.submit={
      await Server.crew.update(id, form)
      router.push("/crew/{id}")
    }
  >
    <CrewFields draft={edit @draft} fleet={@fleet + @retired}/>
    <TrueSinceField>
      "If the list has been wrong, say since when. That backdates only what you've changed here."
    </TrueSinceField>
    <div>
      <label>
        <input type="checkbox" name="is_whole" aria-describedby="whole"/>"Backdate the whole record"
      </label>
      <small id="whole" class="hint">
        "Everything above then counts as true since that day, changed or not, including their status."
      </small>
    </div>
    <footer>
      <button type="button" on.click={router.push("/crew/{id}")}>"Cancel"</button>
      <button class="primary">"Save"</button>
    </footer>
  </form>
}

view CrewFields(edit draft: Draft<Details>, fleet: List<Text>) {
  <div class="field-pairs">
    <Field label="Name" value={edit @draft.record.name} required autocomplete="off"/>
    <Field label="Phone" type="tel" value={edit @draft.phone} required autocomplete="off"/>
    <Field label="Hire date" type="date" value={edit @draft.record.hired} required/>
    <Field label="Employee number" inputmode="numeric" value={edit @draft.record.number} required/>
    <div>
      <label>
        "Position"
        <select value={edit @draft.record.position} required>
          <option value="">"Choose…"</option>
          for position in Position.all { <option value={position.name}>{position.label}</option> }
        </select>
      </label>
    </div>
    <label>
      "Status"
      <select value={edit @draft.record.availability}>
        for status in Availability.all { <option value={status.name}>{status.label}</option> }
      </select>
    </label>
  </div>
  <fieldset>
    <legend>"Qualified on"</legend>
    if fleet.is_empty() {
      <p class="muted">
        "First add your aircraft types in " <a href="/settings">"Settings"</a> "."
      </p>
    }
    for aircraft in fleet {
      <QualificationField draft={edit @draft} aircraft={aircraft}/>
    }
  </fieldset>
}

// Its children say what the date backdates.
view TrueSinceField(children: view()) {
  <div>
    <Field
      label="True since (optional)"
      name="true_since"
      type="date"
      aria-describedby="backdating"
    />
    <small id="backdating" class="hint">
      children()
      " Every award from that day on is checked again, and goes to review if it missed someone or its winner wasn't eligible."
    </small>
  </div>
}

view QualificationField(edit draft: Draft<Details>, aircraft: Text) {
  live row = @draft.record.qualifications.find_where(held => held.aircraft.text() == aircraft)

  // Ticking it again brings back its date.
  var unticked = Qualification { aircraft }

  fn set_held(is_held: Bool) {
    if @row is some(i) and @draft.record.qualifications[i].value() is some(held) {
      @unticked = held
    }

    @draft.record.qualifications.retain(held => held.aircraft.text() != aircraft)
    if is_held { @draft.record.qualifications.push(Draft.of(@unticked)) }
  }

  <div class="qualification">
    <label>
      <input type="checkbox" checked={@row is not none} on.change={set_held(checked)}/>{aircraft}
    </label>
    if @row is some(i) {
      <span class="muted">"Valid through (optional)"</span>
      <input
        type="date"
        aria-label="{aircraft} valid through"
        value={edit @draft.record.qualifications[i].valid_through}
      />
    }
  </div>
}
