// The rules in `State.rules` for who may change what.
import server/saved_state { Tx }
import ./access
import ./stamp { Stamp }
import ./state { State }

pub fn check(before: State, after: State, edit tx: Tx, stamp: Stamp) {
  desk_only = tx.keeps_rule(
    "only the desk changes a trip",
    access.may(tx.role, :work_the_desk) or leaves_trips_alone(before, after),
  )
  proved require desk_only

  supervisors_only = tx.keeps_rule(
    "only a supervisor keeps the lists",
    access.may(tx.role, :supervise) or leaves_lists_alone(before, after),
  )
  proved require supervisors_only

  own_time_away_only = tx.keeps_rule(
    "only a supervisor changes a roster, apart from someone's own time away",
    access.may(tx.role, :supervise) or changes_only_own_time_away(before, after, stamp.by),
  )
  proved require own_time_away_only
}

fn leaves_trips_alone(before: State, after: State) -> Bool {
  after.trips.all_changes(before.trips, (_, _, _) => false)
}

// Says whether a change leaves alone all that only a supervisor may change.
fn leaves_lists_alone(before: State, after: State) -> Bool {
  after.names.all_changes(before.names, (_, _, _) => false)
    and after.renames.all_changes(before.renames, (_, _, _) => false)
    and after.inviters.all_changes(before.inviters, (_, _, _) => false)
    and after.fleet.all_changes(before.fleet, (_, _, _) => false)
    and after.crew.all_changes(before.crew, (_, _, _) => false)
    and after.crew_accounts.all_changes(before.crew_accounts, (_, _, _) => false)
    and after.phones.all_changes(before.phones, (_, _, _) => false)
    and after.rulings.all_changes(before.rulings, (_, _, _) => false)
    and after.reply_minutes == before.reply_minutes
    and after.rest_hours == before.rest_hours
}

// Says whether a change only touches the Away entries that this account's crew member added,
// and marks none as a mistake.
fn changes_only_own_time_away(before: State, after: State, account_id: Str) -> Bool {
  after.entries.all_changes(before.entries, (_, _, later) => {
    later is some(entry)
      and before.crew_accounts.get(account_id) == entry.crew_id
      and entry.is_own
      and entry.span.kind is :away
      and entry.withdrawal?.is_mistake != true
  })
}
