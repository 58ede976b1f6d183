// Rows that are written straight into a State, round the mutations, as when a test breaks a rule.
import server/private_rows { Private }
import server/saved_state
import ../../share/call_terms { Line, Outcome, Standing }
import ../../share/concern_terms { Finding }
import ../../share/crew_terms { Record }
import ../../share/roster_terms { Kind, Span }
import ../../share/trip_terms { Plan }
import ../concern { Ruling }
import ../crew_member { CrewMember, Revision }
import ../names { Rename }
import ../roles { Role }
import ../roster_entry { RosterEntry, Withdrawal }
import ../stamp { Stamp }
import ../state { State }
import ../trip { Award, Call, Trip }
import ./samples { noon, volunteer }

pub fn stamp() -> Stamp { Stamp { by: "sam", at: noon } }

// Returns the rule that Sam would break by making this edit at noon, if there is one.
pub fn broken_by(role: Role, before: State, make_edit: fn(edit State)) -> Text? {
  var after = copy before, tx = saved_state.fake_tx("sam", noon, role.rank())
  make_edit(edit after)
  saved_state.run_rules(before, after, edit tx)
  tx.broken_rule.map(error => "{error.text()}")
}

pub fn crew_row(name: Str, number: Int, hired: Str) -> CrewMember {
  record = volunteer(name, number, hired).record
  CrewMember { record, history: [Revision { record, stamp: stamp() }] }
}

// A captain's seat on an A320, between two numbers of hours after noon.
pub fn trip_row(number: Str, from: Int, to: Int) -> Trip {
  (starts, ends) = (noon + 1h * from, noon + 1h * to)
  plan = Plan { number, route: "LHR–LIS", aircraft: "A320", position: :captain, starts, ends }
  Trip { plan, opened: stamp() }
}

// An entry for Ann, between two numbers of hours after noon.
pub fn entry_row(kind: Kind, from: Int, to: Int) -> RosterEntry {
  span = Span { kind, starts: noon + 1h * from, ends: noon + 1h * to }
  RosterEntry { crew_id: "ann", span, added: stamp(), version: 1, is_own: false }
}

pub fn ruling_row(finding: Finding) -> Private<Ruling> {
  Private("ann", Ruling { finding, reason: "Checked", stamp: stamp() })
}

pub fn withdrawn(entry: RosterEntry) -> RosterEntry {
  RosterEntry { ..entry, withdrawal: Withdrawal { stamp: stamp(), version: 2 } }
}

// Ann is senior to Bo, and trip "a" is open.
pub fn two_captains() -> State {
  var db = State {}
  db.crew.put("ann", crew_row("Ann", 200, "2001-06-01"))
  db.crew.put("bo", crew_row("Bo", 100, "2010-06-01"))
  db.trips.put("a", trip_row("101", 6, 9))
  db
}

pub fn force_call(edit db: State, crew_id: Str, outcome: Outcome, trip_id: Str = "a") {
  call = Call { crew_id, outcome, stamp: stamp(), roster_version: db.roster_version }
  expect db.trips.update(trip_id, trip => trip.calls.push(call))
}

pub fn line_for(db: State, crew_id: Str, standing: Standing) -> Line {
  Record { name, number, hired, .. } = (db.crew.get(crew_id) else never).record
  Line { id: crew_id, name, number, hired, standing }
}

pub fn force_award(edit db: State, crew_id: Str, trip_id: Str = "a", skipped: [Line] = []) {
  award = Award {
    winner: line_for(db, crew_id, :accepted(noon)),
    skipped,
    stamp: stamp(),
    roster_version: db.roster_version,
  }

  expect db.trips.update(trip_id, trip => { trip.award = award })
}

pub fn force_entry(edit db: State, entry: RosterEntry) {
  db.roster_version += 1
  db.entries.put("e", entry)
}

pub fn force_rename(
  edit db: State,
  rename: Rename = Rename { from: "Sam", to: "Vera", stamp: stamp() },
) {
  db.names.put("sam", "Vera")
  db.renames.put("sam", [rename])
}
