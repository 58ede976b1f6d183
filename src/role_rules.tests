// These tests break each rule on purpose. The mutations never do, so nothing else would notice if a
// rule were weakened or removed.
import server/private_rows { Private }
import ../share/crew_terms { Phone }
import ./concern { Concern }
import ./roles { Role }
import ./roster_entry { RosterEntry, Withdrawal }
import ./testing/forged {
  broken_by, crew_row, entry_row, force_entry, force_rename, ruling_row, stamp, trip_row,
  two_captains, withdrawn,
}

test "only the desk changes a trip" {
  expect broken_by(:scheduler, State {}, db => db.trips.put("a", trip_row("101", 6, 9))) is none
  expect broken_by(:crew, State {}, db => db.trips.put("a", trip_row("101", 6, 9)))
    == "only the desk changes a trip"
}

fn add_to_a_list(edit db: State, list: Str) {
  match list {
    "fleet" => db.fleet.put("A320", stamp())
    "reply time" => db.reply_minutes = 1
    "rest" => db.rest_hours = 1
    "rulings" => db.rulings.put(("a", "ann", "1"), ruling_row(:passed_over))
    "accounts" => db.crew_accounts.put("sam", "ann")
    "inviters" => db.inviters.put("ann", "sam")
    "phones" => db.phones.put("ann", Private<Phone>("ann", "555 0100"))
    else => db.crew.put("ann", crew_row("Ann", 100, "2001-06-01"))
  }
}

test "only a supervisor keeps the lists" {
  list = each("fleet", "accounts", "inviters", "phones", "reply time", "rest", "rulings", "crew")
  var before = State {}
  before.concerns.put(("a", "ann", "1"), Private("ann", Concern {
    cause: :corrected,
    stamp: stamp(),
  }))

  expect broken_by(:supervisor, before, db => add_to_a_list(edit db, list)) is none
  expect broken_by(:scheduler, before, db => add_to_a_list(edit db, list))
    == "only a supervisor keeps the lists"
}

test "only a supervisor names someone else" {
  expect broken_by(:supervisor, State {}, db => db.names.put("ann", "Ann")) is none
  expect broken_by(:scheduler, State {}, db => db.names.put("ann", "Ann"))
    == "only a supervisor keeps the lists"
}

test "only a supervisor can set, change or remove their own name" {
  var named = State {}
  named.names.put("sam", "Sam")
  (role, rule) = (each(Role.crew, Role.scheduler), "only a supervisor keeps the lists")
  expect broken_by(:supervisor, named, db => force_rename(edit db)) is none
  expect broken_by(role, named, db => force_rename(edit db)) == rule
  expect broken_by(role, named, db => db.names.remove("sam")) == rule
  expect broken_by(role, State {}, db => db.names.put("sam", "Vera")) == rule
}

test "only a supervisor changes a roster, apart from someone's own time away" {
  var before = two_captains()
  role = each(Role.crew, Role.scheduler)
  rule = "only a supervisor changes a roster, apart from someone's own time away"
  away = entry_row(:away, 1, 2)
  expect broken_by(role, before, db => force_entry(edit db, away)) == rule

  before.crew_accounts.put("sam", "ann")
  own = RosterEntry { ..away, is_own: true }
  own_duty = RosterEntry { ..entry_row(:duty, 1, 2), is_own: true }
  expect broken_by(role, before, db => force_entry(edit db, own)) is none
  expect broken_by(role, before, db => force_entry(edit db, own_duty)) == rule
  force_entry(edit before, away)
  expect broken_by(role, before, db => force_entry(edit db, withdrawn(away))) == rule
  before.entries.put("e", own)
  expect broken_by(role, before, db => force_entry(edit db, withdrawn(own))) is none
  mistake = Withdrawal { stamp: stamp(), version: 2, is_mistake: true }
  expect broken_by(role, before, db => force_entry(edit db, RosterEntry {
    ..own,
    withdrawal: mistake,
  })) == rule
}
