// The rule in `State.rules` for the rosters.
import server/saved_state { Tx }
import ./roster_entry { RosterEntry }
import ./stamp { Stamp }
import ./state { State }

pub fn check(before: State, after: State, edit tx: Tx, stamp: Stamp) {
  roster_history =
    tx.keeps_rule("a roster entry is never edited or deleted", keeps_history(before, after, stamp))
  proved require roster_history
}

// A change can add an entry or withdraw one, in its maker's name and in a new version.
fn keeps_history(before: State, after: State, stamp: Stamp) -> Bool {
  after.roster_version >= before.roster_version
    and after.entries.all_changes(before.entries, (_, earlier, later) => {
      entry = later else return false
      if after.roster_version == before.roster_version { return false }
      if earlier is some(was) {
        is_withdrawn(was, entry, stamp, after.roster_version)
      } else {
        entry.stands()
          and entry.added == stamp
          and entry.version == after.roster_version
          and entry.is_own == (before.crew_accounts.get(stamp.by) == entry.crew_id)
      }
    })
}

fn is_withdrawn(was: RosterEntry, entry: RosterEntry, stamp: Stamp, version: Int) -> Bool {
  withdrawal = entry.withdrawal else return false
  was == RosterEntry { ..entry, withdrawal: none }
    and withdrawal.stamp == stamp
    and withdrawal.version == version
}
