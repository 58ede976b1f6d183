// These tests break each rule on purpose. The mutations never do, so nothing else would notice if a
// rule were weakened or removed.
import ./roster_entry { Withdrawal }
import ./testing/forged { broken_by, entry_row, force_entry, stamp, two_captains, withdrawn }
import ./testing/samples { noon }

const history_kept = "a roster entry is never edited or deleted"

test "a new entry stands, and says truly who added it and when" {
  (before, entry) = (two_captains(), entry_row(:duty, 1, 2))
  expect broken_by(:supervisor, before, db => force_entry(edit db, entry)) is none
  expect broken_by(:supervisor, before, db => db.entries.put("e", RosterEntry {
    ..entry,
    version: 0,
  })) == history_kept

  forged = [
    RosterEntry { ..entry, added: Stamp { by: "vera", at: noon } },
    RosterEntry { ..entry, version: 0 },
    RosterEntry { ..entry, is_own: true },
    withdrawn(entry),
  ]

  for row in forged {
    expect broken_by(:supervisor, before, db => force_entry(edit db, row)) == history_kept
  }
}

test "all that can happen to an entry is to be withdrawn, once" {
  var before = two_captains()
  entry = entry_row(:duty, 1, 2)
  force_entry(edit before, entry)
  expect broken_by(:supervisor, before, db => force_entry(edit db, withdrawn(entry))) is none
  expect broken_by(:supervisor, before, db => db.entries.remove("e")) == history_kept
  expect broken_by(:supervisor, before, db => { db.roster_version = 0 }) == history_kept
  forged = [
    entry_row(:duty, 1, 3),
    withdrawn(entry_row(:away, 1, 2)),
    RosterEntry { ..entry, withdrawal: Withdrawal { stamp: stamp(), version: 1 } },
    RosterEntry {
      ..entry,
      withdrawal: Withdrawal { stamp: Stamp { by: "vera", at: noon }, version: 2 },
    },
  ]

  for row in forged {
    expect broken_by(:supervisor, before, db => force_entry(edit db, row)) == history_kept
  }

  force_entry(edit before, withdrawn(entry))
  expect broken_by(:supervisor, before, db => force_entry(edit db, entry)) == history_kept
}
