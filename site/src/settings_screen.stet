// Where a supervisor sets up the desk.
import editing { Draft }
import icons { Icon }
import widgets/toasts
import ../../share/call_terms { ReplyMinutes }
import ../../share/trip_terms { RestHours }
import ../../src/fleet
import ../../src/reply_time
import ../../src/rest
import ./layout { Field, Shell }

view SettingsScreen() at "/settings" in Shell {
  live minutes = await Server.reply_time.minutes()
  live hours = await Server.rest.hours()
  live fleet = await Server.fleet.list()

  <title>"Settings"</title>
  <h1>"Settings"</h1>
  <div class="columns top">
    <div class="stack"><ReplyTimeCard minutes={@minutes}/><RestCard hours={@hours}/></div>
    <FleetCard fleet={@fleet}/>
  </div>
}

view ReplyTimeCard(minutes: ReplyMinutes) {
  var draft = Draft.of(minutes)

  <SettingCard
    heading="Time to return a call"
    about="After a message, this is how long someone keeps their place. A change doesn't affect messages that have already been left."
    button="Save"
    edits={edit @draft}
    key={1}
    on.submit={
      await Server.reply_time.set(form)
      toasts.show("The reply time has been saved.", kind: :success)
    }
  >
    <Field label="Minutes" type="number" value={edit @draft} required/>
  </SettingCard>
}

view RestCard(hours: RestHours) {
  var draft = Draft.of(hours)

  <SettingCard
    heading="Minimum rest"
    about="This is how long someone needs between a trip and a Duty or another trip. A change doesn't affect trips that have already been opened."
    button="Save the rest"
    edits={edit @draft}
    key={2}
    on.submit={
      await Server.rest.set(form)
      toasts.show("The minimum rest has been saved.", kind: :success)
    }
  >
    <Field label="Hours" type="number" value={edit @draft} required/>
  </SettingCard>
}

view SettingCard(heading: Str, about: Str, button: Str, children: view(), ...form) {
  <section class="card stack">
    <hgroup><h2>{heading}</h2><p>{about}</p></hgroup>
    <form class="row inline-form" ...>children()<button class="primary">{button}</button></form>
  </section>
}

view FleetCard(fleet: List<Text>) {
  <section class="card stack">
    <hgroup>
      <h2>"Fleet"</h2>
      <p>"The aircraft types that trips are flown on, and that crew are qualified for."</p>
    </hgroup>
    if fleet.is_empty() { <p class="empty">"Add your first aircraft type below."</p> }
    <ul class="list fleet">
      for aircraft in fleet {
        <li>
          <Icon name={icons.plane}/>
          <div><strong>{aircraft}</strong></div>
          <button
            class="ghost small"
            aria-label="Remove {aircraft}"
            on.click={await Server.fleet.remove(aircraft)}
          >
            "Remove"
          </button>
        </li>
      }
    </ul>
    <form
      class="row inline-form"
      on.submit={
        await Server.fleet.add(form)
        form.reset()
      }
    >
      <Field label="Aircraft type" name="aircraft" placeholder="A320" class="code" required/>
      <button>"Add"</button>
    </form>
  </section>
}
