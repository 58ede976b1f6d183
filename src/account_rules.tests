// These tests break each rule on purpose. The mutations never do, so nothing else would notice if a
// rule were weakened or removed.
import server/members
import server/saved_state
import ./roles { Role }
import ./state { database }
import ./trip { Trip }
import ./testing/forged { broken_by, force_rename, stamp, trip_row }
import ./testing/samples { noon }

test "every rename is kept on record" {
  var before = State {}
  before.names.put("sam", "Sam")
  rule = "every rename is kept on record"
  expect broken_by(:supervisor, before, db => db.names.put("sam", "Vera")) == rule
  true_one = Rename { from: "Sam", to: "Vera", stamp: stamp() }
  for forged in [
    Rename { ..true_one, from: "Bo" },
    Rename { ..true_one, to: "Bo" },
    Rename { ..true_one, stamp: Stamp { ..stamp(), by: "bo" } },
    Rename { ..true_one, stamp: Stamp { ..stamp(), renames: 1 } },
  ] {
    expect broken_by(:supervisor, before, db => force_rename(edit db, forged)) == rule
  }

  force_rename(edit before)
  expect broken_by(:supervisor, before, db => db.renames.remove("sam")) == rule
}

test "what's saved after a rename can't carry the name from before it" {
  var before = State {}
  force_rename(edit before)
  for renames in 0..3 {
    trip = Trip { ..trip_row("101", 6, 9), opened: Stamp { ..stamp(), renames } }
    expect (broken_by(:scheduler, before, db => db.trips.put("a", trip)) is none) == (renames == 1)
  }
}

test "no invitation outlives its sender's time as a supervisor, if its sender is known" {
  var db = State {}, tx = saved_state.fake_tx("sam", noon, Role.supervisor.rank())
  [vic, guest] = ["vic@example.com", "guest@example.com"].map(
    name => members.add_account(edit tx, name, members.no_password(), database).id
  ) else never
  (role, is_disabled, is_known) = (Role.all[each(0..3)], each(false, true), each(false, true))
  members.set_role(edit tx, vic, role.rank(), members.allowed_by_app(), database)
  if is_disabled {
    members.disable(edit tx, vic, members.allowed_by_app(), database)
  }

  if is_known { db.inviters.put(guest, vic) }
  saved_state.run_rules(db, db, edit tx)
  if is_known and (is_disabled or role is not :supervisor) {
    expect tx.broken_rule.map(error => "{error.text()}")
      == "no invitation outlives its sender's time as a supervisor"
  } else {
    expect tx.broken_rule is none
  }
}
