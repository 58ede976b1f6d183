// What people do in a scene, and what it then reads back.
import calls { Edit, Seen }
import time
import server/scenarios { TestClient, move_clock, wait }
import ../../share/call_terms { Choice, Step }
import ../../share/concern_terms { Finding, Verdict }
import ../../share/crew_terms { Record }
import ../../share/roster_terms { Kind }
import ../../share/trip_terms { Note, RestHours, Status }
import ../awards
import ../call_sheet { Row }
import ../calling
import ../concerns { Shown }
import ../crew
import ../fleet
import ../own_calls
import ../rest
import ../rosters { ShownEntry }
import ../trips { ToCancel }
import ./samples { between, day, tuesday_trip }

// Trip 10 is on Tuesday, from 06:00 to 14:00.
pub fn open_trip_10(scheduler: TestClient) -> Text {
  scheduler.send(Server.trips.open(tuesday_trip("10", 6, 14)))
}

pub fn call_off(scheduler: TestClient, id: Str, status: Status) {
  scheduler.send(Server.trips.cancel(Seen.of(ToCancel { id, status }), "Weather"))
}

pub fn log_call(client: TestClient, trip: Str, crew_id: Str, choice: Choice, note: Note = "") {
  client.send(Server.calling.log(Seen.of(row_for(client, trip, crew_id).turn), choice, note))
}

pub fn give(client: TestClient, trip: Str, crew_id: Str) {
  log_call(client, trip, crew_id, :accepted)
  client.send(Server.awards.award(trip, crew_id))
}

pub fn decide(client: TestClient, concern: Shown, finding: Finding) {
  client.send(
    Server.concerns.rule(concern.trip_id, concern.crew_id, concern.id, finding, "Checked")
  )
}

pub fn revise(
  supervisor: TestClient,
  id: Str,
  make_edit: fn(edit Record),
  true_since: time.Date? = none,
  is_whole: Bool = false,
) {
  was = supervisor.send(Server.crew.details(id))
  var details = copy was
  make_edit(edit details.record)
  _ = supervisor.send(Server.crew.update(id, Edit.of(was, details), true_since, is_whole))
}

// Edits a record, and says that it should have read that way since a day.
pub fn correct(supervisor: TestClient, id: Str, since: Str, make_edit: fn(edit Record)) {
  revise(supervisor, id, make_edit, true_since: day(since))
}

pub fn backdate_whole(supervisor: TestClient, id: Str, since: Str) {
  revise(supervisor, id, _ => {}, true_since: day(since), is_whole: true)
}

pub fn put_on_leave(supervisor: TestClient, id: Str) {
  wait(1s)
  revise(supervisor, id, record => { record.availability = :on_leave })
  wait(1s)
}

// Returns the entry's id.
pub fn enter(client: TestClient, crew_id: Str, kind: Kind, from: Str, to: Str) -> Text {
  client.send(Server.rosters.add(crew_id, between(kind, from, to)))
}

pub fn set_rest(supervisor: TestClient, wanted: RestHours) {
  _ = supervisor.send(Server.rest.set(Edit.of(supervisor.send(Server.rest.hours()), wanted)))
}

// The store's time stands still through a small step back, so what follows gets equal stamps.
pub fn stop_the_clock(supervisor: TestClient) {
  wait(1s)
  supervisor.send(Server.fleet.add("B737"))
  move_clock(-30s)
}

pub fn row_for(client: TestClient, trip: Str, crew_id: Str) -> Row {
  calling = client.send(Server.call_sheet.get(trip)).calling else panic("the trip isn't open")
  calling.rows.first_where(row => row.id == crew_id) else panic("not on the list")
}

pub fn step_of(client: TestClient, trip: Str) -> Step? {
  client.send(Server.call_sheet.get(trip)).calling?.step
}

pub fn verdict_on(client: TestClient, trip: Str) -> Verdict? {
  client.send(Server.call_sheet.get(trip)).award?.verdict
}

pub fn concerns_on(client: TestClient, trip: Str) -> List<Shown> {
  client.send(Server.call_sheet.get(trip)).award?.concerns else panic("it hasn't been awarded")
}

pub fn doubts(client: TestClient, trip: Str) -> List<Text> {
  concerns_on(client, trip).map(concern => match concern.cause {
    :changed_while_open => "{concern.crew_name} changed"
    :rostered_while_open => "{concern.crew_name} rostered"
    :corrected => "{concern.crew_name} corrected"
    :corrected_but_rostered => "{concern.crew_name} corrected but rostered"
    :mistaken_entry => "{concern.crew_name} mistaken"
    :winner_ineligible => "{concern.crew_name} lost out"
    :complaint(_) => "{concern.crew_name} complained"
  })
}

pub fn entries_of(client: TestClient, crew_id: Str) -> List<ShownEntry> {
  client.send(Server.own_calls.get(crew_id)).roster.entries
}
