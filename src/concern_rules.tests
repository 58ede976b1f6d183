// These tests break each rule on purpose. The mutations never do, so nothing else would notice if a
// rule were weakened or removed.
import ../share/concern_terms { Cause }
import ./concern { Ruling }
import ./roles { Role }
import ./testing/forged {
  broken_by, crew_row, force_award, force_call, ruling_row, stamp, trip_row, two_captains,
}
import ./testing/samples { noon }

// Ann declined trip "a", and Bo got it. Cy was never rung, and trip "b" is still open.
fn after_award() -> State {
  var db = two_captains()
  db.crew.put("cy", crew_row("Cy", 300, "2019-06-01"))
  db.trips.put("b", trip_row("202", 10, 12))
  force_call(edit db, "ann", :declined)
  force_call(edit db, "bo", :accepted)
  force_award(edit db, "bo")
  db
}

fn complaint(owner: Str, made: Stamp = stamp()) -> Private<Concern> {
  Private(owner, Concern { cause: :complaint("Why?"), stamp: made })
}

fn rule_against_complaint(role: Role, before: State, trip_id: Str, crew_id: Str) -> Text? {
  broken_by(role, before, db => db.concerns.put((trip_id, crew_id, "new"), complaint(crew_id)))
}

const by_right = "a concern is raised by someone who may, in their own name"

test "a concern is about an award that went to someone else" {
  (db, rule) = (after_award(), "a concern is about an award that went to someone else")
  expect rule_against_complaint(:scheduler, db, "a", "cy") is none
  for (trip_id, crew_id) in [("a", "bo"), ("a", "nobody"), ("b", "ann"), ("no trip", "ann")] {
    expect rule_against_complaint(:supervisor, db, trip_id, crew_id) == rule
  }
}

test "a crew member only questions an award for themselves, on a trip that they can see" {
  var db = after_award()
  expect rule_against_complaint(:crew, db, "a", "ann") == by_right
  db.crew_accounts.put("sam", "cy")
  expect rule_against_complaint(:crew, db, "a", "ann") == by_right
  expect rule_against_complaint(:crew, db, "a", "cy") == by_right
  db.crew_accounts.put("sam", "ann")
  expect rule_against_complaint(:crew, db, "a", "ann") is none
}

test "a concern has its maker's name and time, and belongs to the person that it's about" {
  forged = [
    complaint("ann", made: Stamp { by: "vera", at: noon }),
    complaint("ann", made: Stamp { by: "sam", at: noon - 1m }),
    complaint("cy"),
  ]

  for row in forged {
    expect broken_by(:supervisor, after_award(), db => db.concerns.put(("a", "ann", "1"), row))
      == by_right
  }
}

test "a complaint can't be passed off as the server's own doubt" {
  var before = after_award()
  before.crew_accounts.put("sam", "ann")
  row = Private("ann", Concern {
    cause: each(
      Cause.changed_while_open, Cause.corrected, Cause.winner_ineligible, Cause.rostered_while_open,
      Cause.corrected_but_rostered, Cause.mistaken_entry,
    ),
    stamp: stamp(),
  })

  expect broken_by(:crew, before, db => db.concerns.put(("a", "ann", "1"), row)) == by_right
}

test "each person questions an award once, and the desk once for them" {
  var before = after_award()
  rule = "each person questions an award once, and the desk once for them"
  expect broken_by(:supervisor, before, db => {
    for id in ["1", "2"] { db.concerns.put(("a", "ann", id), complaint("ann")) }
  }) == rule

  before.concerns.put(("a", "ann", "1"), Private("ann", Concern {
    cause: :corrected,
    stamp: stamp(),
  }))

  before.concerns.put(("a", "cy", "2"), complaint("cy"))
  expect rule_against_complaint(:scheduler, before, "a", "ann") is none
  expect rule_against_complaint(:supervisor, before, "a", "cy") == rule
}

test "a complaint that's already saved counts by whose account it came from" {
  var before = after_award()
  (was_hers, is_hers) = (each(false, true), each(false, true))
  before.concerns.put(("a", "ann", "1"), complaint("ann", made: Stamp { by: "vera", at: noon }))
  before.crew_accounts.put("vera", if was_hers { "ann" } else { "cy" })
  if is_hers { before.crew_accounts.put("sam", "ann") }
  expect (rule_against_complaint(:scheduler, before, "a", "ann") is none) == (was_hers != is_hers)
}

test "a ruling answers a concern, in its maker's name" {
  var before = after_award()
  before.concerns.put(("a", "ann", "1"), complaint("ann"))
  ruling = Ruling { finding: :passed_over, reason: "Checked", stamp: stamp() }
  expect broken_by(
    :supervisor,
    before,
    db => db.rulings.put(("a", "ann", "1"), Private("ann", ruling)),
  ) is none

  veras = Ruling { ..ruling, stamp: Stamp { by: "vera", at: noon } }
  for (id, owner, row) in [("2", "ann", ruling), ("1", "cy", ruling), ("1", "ann", veras)] {
    expect broken_by(
      :supervisor,
      before,
      db => db.rulings.put(("a", "ann", id), Private(owner, row)),
    ) == "a ruling answers a concern, in its maker's name"
  }
}

test "nobody rules on an award that they won, or on their own concern" {
  var before = after_award()
  before.concerns.put(("a", "ann", "1"), complaint("ann"))
  row = Private("ann", Ruling { finding: :not_passed_over, reason: "Checked", stamp: stamp() })
  for judge in ["ann", "bo", "cy"] {
    before.crew_accounts.put("sam", judge)
    broken = broken_by(:supervisor, before, db => db.rulings.put(("a", "ann", "1"), row))
    if judge == "cy" {
      expect broken is none
    } else {
      expect broken == "nobody rules on an award that they won, or on their own concern"
    }
  }
}

test "a concern or a ruling is never changed" {
  var before = State {}
  key: ConcernKey = ("a", "ann", "1")
  before.concerns.put(key, Private("ann", Concern { cause: :complaint("Why?"), stamp: stamp() }))
  before.rulings.put(key, ruling_row(:passed_over))
  rule = "a concern or a ruling is never changed"
  expect broken_by(:supervisor, before, db => db.concerns.remove(key)) == rule
  expect broken_by(:supervisor, before, db => db.rulings.put(key, ruling_row(:not_passed_over)))
    == rule
}
