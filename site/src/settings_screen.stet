// Where a supervisor sets up the desk.
import icons { Icon }
import ../../src/fleet
import ./layout { Field, Shell }

view SettingsScreen() at "/settings" in Shell {
  live fleet = await Server.fleet.list()

  <title>"Settings"</title>
  <h1>"Settings"</h1>
  <div class="columns top">
    <FleetCard fleet={@fleet}/>
  </div>
}

view FleetCard(fleet: List<Text>) {
  <section class="card stack">
    <hgroup>
      <h2>"Fleet"</h2>
      <p>"The aircraft types that trips are flown on, and that crew are qualified for."</p>
    </hgroup>
    if fleet.is_empty() { <p class="empty">"Add your first aircraft type below."</p> }
    <ul class="list fleet">
      for aircraft in fleet {
        <li>
          <Icon name={icons.plane}/>
          <div><strong>{aircraft}</strong></div>
          <button
            class="ghost small"
            aria-label="Remove {aircraft}"
            on.click={await Server.fleet.remove(aircraft)}
          >
            "Remove"
          </button>
        </li>
      }
    </ul>
    <form
      class="row inline-form"
      on.submit={
        await Server.fleet.add(form)
        form.reset()
      }
    >
      <Field label="Aircraft type" name="aircraft" placeholder="A320" class="code" required/>
      <button>"Add"</button>
    </form>
  </section>
}
