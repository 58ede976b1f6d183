// The rules in `State.rules` for the crew list.
import server/saved_state { Tx }
import ./crew_member
import ./stamp { Stamp }
import ./state { State }

pub fn check(before: State, after: State, edit tx: Tx, stamp: Stamp) {
  crew_history =
    tx.keeps_rule("every change to a crew record is kept", keeps_crew_history(before, after, stamp))
  proved require crew_history

  hired_since_1950 =
    tx.keeps_rule("no hire date before 1950 is saved", saves_no_early_hire(before, after))
  proved require hired_since_1950
}

fn keeps_crew_history(before: State, after: State, stamp: Stamp) -> Bool {
  after.crew.all_changes(before.crew, (_, earlier, later) => {
    crew_member.is_revised(earlier, later, stamp)
  })
}

// This isn't a `where` on the record, since older rows that break it still have to open.
fn saves_no_early_hire(before: State, after: State) -> Bool {
  after.crew.all_changes(before.crew, (_, _, later) => {
    not (later is some(member) and member.record.hired.year < 1950)
  })
}
