// One trip: who to ring next, why each senior person was skipped, and what has been logged.
import calls
import widgets/dialog
import ../../share/utc
import ../../share/wording
import ../../src/call_sheet { Event, Sheet }
import ../../src/trips { ToCancel }
import ./award_record { AwardRecord }
import ./call_list { CallList }
import ./layout { Shell }
import ./next_step { NextStep }
import ./timeline { Timeline, TimelineItem }
import ./trip_parts { StatusBadge }

view TripScreen(id: Text) at "/trips/{id}" in Shell {
  live sheet = await Server.call_sheet.get(id)
  live plan = @sheet.plan

  <title>"Trip {@plan.number}"</title>
  <header>
    <hgroup>
      <h1>"{@plan.number} " <span class="route">{@plan.route}</span></h1>
      <p>"{@plan.position.label} · {@plan.aircraft}"</p>
    </hgroup>
    if @sheet.status is :canceled {
      <a class="button" href="/trips/new?like={id}">"Open it again"</a>
    } else if @sheet.now < @plan.ends {
      <CancelButton sheet={@sheet}/>
    }
  </header>
  <Facts sheet={@sheet}/>
  <div class="with-sidebar">
    <div class="stack">
      match @sheet.status {
        :canceled => <p class="alert">"This trip has been canceled, so nobody holds it."</p>
        :uncovered => <p class="alert danger">"This trip reached its report time with no award."</p>
        :open | :covered => {}
      }
      if @sheet.calling is some(calling) {
        <NextStep sheet={@sheet} calling={calling}/>
        <CallList calling={calling} now={@sheet.now}/>
      }
      if @sheet.award is some(award) { <AwardRecord trip_id={id} award={award}/> }
    </div>
    <Log events={@sheet.log}/>
  </div>
}

view Facts(sheet: Sheet) {
  plan = sheet.plan

  <dl class="facts card">
    <div><dt>"Status"</dt><dd><StatusBadge status={sheet.status}/></dd></div>
    <div><dt>"Report"</dt><dd>{utc.soon(plan.starts)}</dd></div>
    <div><dt>"Release"</dt><dd>{utc.soon(plan.ends)}</dd></div>
    <div><dt>"Minimum rest"</dt><dd>{plan.rest_hours.with_noun("hour", "hours")}</dd></div>
    if sheet.status is :open {
      <div><dt>"Reports in"</dt><dd>{wording.time_left(plan.starts, sheet.now)}</dd></div>
    }
    if not plan.note.is_blank() { <div><dt>"Tell the crew"</dt><dd>{plan.note}</dd></div> }
  </dl>
}

view Log(events: List<Event>) {
  <aside class="stack">
    <Timeline heading="Log">
      for i, event in events key i {
        <TimelineItem at={event.at} by={event.by}>
          <p>{event.what}</p>
          if not event.note.is_blank() { <q>{event.note}</q> }
        </TimelineItem>
      }
    </Timeline>
  </aside>
}

view CancelButton(sheet: Sheet) {
  live decision = calls.deciding_on(ToCancel { id: sheet.id, status: sheet.status })
  var is_asking = false

  <button on.click={@is_asking = true}>"Cancel trip…"</button>
  if @is_asking {
    <dialog.Dialog aria-label="Cancel this trip" on.close={@is_asking = false}>
      <form on.submit={await Server.trips.cancel(@decision.seen, form)}>
        <h2>"Cancel trip {sheet.plan.number}?"</h2>
        if sheet.award is some(award) {
          <p class="alert warning">"{award.winner.name} holds this trip. Remember to tell them."</p>
        }
        <p class="muted">
          "Its record is kept. If it still needs cover, you can then open it again."
        </p>
        <label>"Reason" <textarea name="reason" required autofocus></textarea></label>
        <footer>
          <button type="button" on.click={@is_asking = false}>"Keep it"</button>
          <button class="danger">"Cancel the trip"</button>
        </footer>
      </form>
    </dialog.Dialog>
  }
}
