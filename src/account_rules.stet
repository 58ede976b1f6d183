// The rules in `State.rules` for names and invitations.
import server/members { Members }
import server/saved_state { Tx }
import ./access
import ./names { Rename }
import ./stamp { Stamp }
import ./state { State }

pub fn check(before: State, after: State, edit tx: Tx, stamp: Stamp) {
  renames_kept =
    tx.keeps_rule("every rename is kept on record", keeps_renames(before, after, stamp))
  proved require renames_kept

  // This is only checked, since a proof can't see what a change does to the accounts.
  tx.guard_rule(
    "no invitation outlives its sender's time as a supervisor",
    leaves_no_stray_invitation(after, tx.members),
  )
}

// A name only changes along with a true record of that, and those records never change otherwise.
fn keeps_renames(before: State, after: State, stamp: Stamp) -> Bool {
  after.renames.all_changes(before.renames, (id, _, _) => is_renamed(before, after, id, stamp))
    and after.names.all_changes(before.names, (id, earlier, later) => {
      earlier is none or later is none or earlier == later or is_renamed(before, after, id, stamp)
    })
}

fn is_renamed(before: State, after: State, id: Text, stamp: Stamp) -> Bool {
  (some(from), some(to)) = (before.names.get(id), after.names.get(id)) else return false
  after.renames.get(id) == (before.renames.get(id) else []) + [Rename { from, to, stamp }]
}

fn leaves_no_stray_invitation(after: State, accounts: Members) -> Bool {
  after.inviters.all().to_list().all(((id, inviter)) => {
    if accounts.get(id)?.invited != true { return true }
    accounts.get(inviter) is some(sender)
      and access.may(sender.role, :supervise)
      and not sender.disabled
  })
}
