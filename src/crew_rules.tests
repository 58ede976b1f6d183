// These tests break each rule on purpose. The mutations never do, so nothing else would notice if a
// rule were weakened or removed.
import calls { Edit }
import server/private_rows { Private }
import server/saved_state
import ../share/crew_terms { Phone }
import ./crew
import ./crew_member { Revision }
import ./roles { Role }
import ./testing/forged { broken_by, crew_row, stamp }
import ./testing/samples { day, noon, volunteer }

test "every change to a crew record is kept" {
  var before = State {}, ann = crew_row("Ann", 100, "2001-06-01")
  before.crew.put("ann", ann)
  rule = "every change to a crew record is kept"
  expect broken_by(:supervisor, before, db => db.crew.remove("ann")) == rule

  ann.record.availability = :on_leave
  expect broken_by(:supervisor, before, db => db.crew.put("ann", ann)) == rule
  ann.history.push(Revision { record: ann.record, stamp: Stamp { by: "someone else", at: noon } })
  expect broken_by(:supervisor, before, db => db.crew.put("ann", ann)) == rule
  ann.history[1].stamp = stamp()
  expect broken_by(:supervisor, before, db => db.crew.put("ann", ann)) is none
  _ = ann.history.remove(0)
  expect broken_by(:supervisor, before, db => db.crew.put("ann", ann)) == rule
}

test "no hire date before 1950 is saved, but one that's already there can stay or be corrected" {
  var before = State {}
  before.crew.put("ann", crew_row("Ann", 100, "0009-05-17"))
  expect broken_by(:supervisor, before, db => db.crew.put("bo", crew_row("Bo", 200, "1950-01-01")))
    is none
  expect broken_by(:supervisor, before, db => db.crew.put("bo", crew_row("Bo", 200, "1949-12-31")))
    == "no hire date before 1950 is saved"

  change = Edit.of(volunteer("Ann", 100, "0009-05-17"), volunteer("Ann", 100, "2009-05-17"))
  before.fleet.put("A320", stamp())
  before.phones.put("ann", Private<Phone>("ann", "555 0100"))
  var after = copy before, tx = saved_state.fake_tx("sam", noon, Role.supervisor.rank())
  _ = crew.update(edit after, edit tx, "ann", change, day("2009-05-17"))
  saved_state.run_rules(before, after, edit tx)
  expect tx.broken_rule is none and after.crew.get("ann")?.record.hired == day("2009-05-17")
}
