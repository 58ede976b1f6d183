// The tests behind `State.rules` for the rosters.
import ./roster_entry { RosterEntry }
import ./stamp { Stamp }
import ./state { State }

// A change can add an entry or withdraw one, in its maker's name and in a new version.
pub fn keeps_history(before: State, after: State, stamp: Stamp) -> Bool {
  after.roster_version >= before.roster_version
    and after.entries.all_changes(before.entries, (_, earlier, later) => {
      entry = later else return false
      if after.roster_version == before.roster_version { return false }
      if earlier is some(was) {
        is_withdrawn(was, entry, stamp, after.roster_version)
      } else {
        entry.stands()
          and entry.added == stamp
          and entry.version == after.roster_version
          and entry.is_own == (before.crew_accounts.get(stamp.by) == entry.crew_id)
      }
    })
}

fn is_withdrawn(was: RosterEntry, entry: RosterEntry, stamp: Stamp, version: Int) -> Bool {
  withdrawal = entry.withdrawal else return false
  was == RosterEntry { ..entry, withdrawal: none }
    and withdrawal.stamp == stamp
    and withdrawal.version == version
}

// Says whether a change only touches the Away entries that this account's crew member added,
// and marks none as a mistake.
pub fn changes_only_own_time_away(before: State, after: State, account_id: Str) -> Bool {
  after.entries.all_changes(before.entries, (_, _, later) => {
    later is some(entry)
      and before.crew_accounts.get(account_id) == entry.crew_id
      and entry.is_own
      and entry.span.kind is :away
      and entry.withdrawal?.is_mistake != true
  })
}
