// One crew member's calls, as they see them, and as the desk does on their record.
import icons { Icon }
import widgets/dialog
import widgets/toasts
import ../../share/call_terms { Standing }
import ../../share/utc
import ../../share/wording
import ../../src/concerns
import ../../src/own_calls { OwnCalls, OwnTrip }
import ./concern_parts { ConcernCard, FindingText }
import ./record_facts { RecordFacts }
import ./roster { AddButton, RosterTable }
import ./trip_parts { Strip }

pub view MyCalls(own: OwnCalls) {
  record = own.record

  <title>"Your calls"</title>
  <header>
    <hgroup>
      <h1>"Your calls"</h1>
      <p>
        "The trips that you were rung or skipped for in the last {own.days} days, and your roster. All times are UTC."
      </p>
    </hgroup>

    // The roster may be off the screen, so a toast says that it worked.
    <AddButton
      crew_id={own.crew_id}
      kinds={own.roster.may_add}
      on.add={toasts.show("That's on your roster.", kind: :success)}
    />
  </header>
  <dl class="facts card">
    <div><dt>"On the list as"</dt><dd>"{record.name}, {record.position.label}"</dd></div>
    <RecordFacts record={record}/>
  </dl>
  <div class="stack"><h2>"Trips"</h2><OwnTrips own={own} is_for_desk={false}/></div>
  <RosterTable roster={own.roster}/>
}

pub view OwnTrips(own: OwnCalls, is_for_desk: Bool) {
  if own.trips.is_empty() { <p class="empty">"No calls in the last {own.days} days."</p> }
  <ul class="strips">
    for trip in own.trips {
      <Strip
        plan={trip.plan}
        href={if is_for_desk { "/trips/{trip.id}" } else { none }}
        tone={tone_of(trip)}
      >
        <p>
          {headline(trip, if is_for_desk { own.record.name } else { "you" })}
        </p>
        if trip.standing is some(standing) {
          <small class="reason">{reason(standing, own.today.start_of_day())}</small>
        }
        if is_for_desk {
          for concern in trip.concerns {
            <small>"Review: " <FindingText concern={concern}/></small>
          }
        } else {
          for i, call in trip.calls key i {
            <small class="logged">
              "{call.by} logged on {utc.soon(call.at)}: {wording.outcome(call.outcome, call.at)}"
            </small>
          }
          if trip.may_complain { <QuestionButton trip={trip} crew_id={own.crew_id}/> }
          for concern in trip.concerns {
            <ConcernCard concern={concern} may_rule={false}>"Review"</ConcernCard>
          }
        }
      </Strip>
    }
  </ul>
}

fn headline(trip: OwnTrip, their_name: Str) -> Text {
  match trip.status {
    :open => "Still open"
    :covered => "Awarded to {if trip.is_theirs { their_name } else { trip.awarded_to else never }}"
    :uncovered | :canceled => trip.status.label
  }
}

// This goes under the winner's name, where a bare "Duty from…" would read as the winner's.
fn reason(standing: Standing, as_of: Moment) -> Text {
  words = wording.standing(standing, as_of)
  if standing is :barred(_) { "Skipped: {words}" } else { words }
}

fn tone_of(trip: OwnTrip) -> Literal {
  if trip.is_theirs { "to-award" } else if trip.status is :open { "to-wait" } else { "quiet" }
}

view QuestionButton(trip: OwnTrip, crew_id: Text) {
  var is_open = false

  <button class="small" aria-label="Question {trip.plan.number}" on.click={@is_open = true}>
    <Icon name={icons.flag}/>
    "Question this award"
  </button>
  if @is_open {
    <dialog.Dialog aria-label="Question this award" on.close={@is_open = false}>
      <form on.submit={await Server.concerns.complain(trip.id, crew_id, form)}>
        <h2>"Were you passed over for {trip.plan.number}?"</h2>
        <p class="muted">"A supervisor will look into it, and their ruling will appear here."</p>
        <label>"What happened?" <textarea name="reason" required autofocus></textarea></label>
        <footer>
          <button type="button" on.click={@is_open = false}>"Close"</button>
          <button class="primary">"Send for review"</button>
        </footer>
      </form>
    </dialog.Dialog>
  }
}
