// What the server saves, and the rules that every change to it has to follow.
import server/members
import server/private_rows { Private }
import server/saved_state
import server/store
import ../share/crew_terms { Phone }
import ./access
import ./crew_member { CrewIndexes, CrewMember }
import ./roles { Role }
import ./stamp { Stamp }

// A form shows the message that follows each `where`.
pub type UserName = Text
  where not it.is_blank() and it.char_count() <= 100, "Enter a name of up to 100 characters."

pub type State {
  pub names: store.Table<Text, UserName> = store.Table(),  // by account id
  pub fleet: store.Table<Text, Stamp> = store.Table(),     // by aircraft code
  pub crew: store.Table<Text, CrewMember, store.InMemory, CrewIndexes> = store.Table(),
  pub phones: store.Table<Text, Private<Phone>> = store.Table(),  // by crew id
}

pub State is store.Tables

pub const database = saved_state.Database<State>.new()

// Users sign in with an email address that they've shown is theirs. Their session is in a cookie.
pub const store_options: saved_state.Options = saved_state.Options {
  members: members.Options {
    token_transport: :cookie,
    names: :confirmed_emails,
    top_role: Role.supervisor.rank(),  // so that a supervisor who leaves can be removed by another
  },
}

pub State is saved_state.Stored {
  keeps_members = true
  keeps_jobs = true
  staff_role = Role.supervisor.rank()  // The lowest rank for an export that takes `Staff`.

  // This runs after every change, whichever mutation made it. If a rule is broken, nothing is
  // saved.
  fn rules(before: State, after: State, edit tx: saved_state.Tx) {
    State { names, fleet, crew, phones } = after
    is_supervisor = access.may(tx.role, :supervise)

    only_own_name = names.all_changes(before.names, (member_id, _, _) => member_id == tx.user_id)
    tx.guard_rule("only a supervisor names someone else", only_own_name or is_supervisor)

    same_lists = fleet.all_changes(before.fleet, (_, _, _) => false)
      and crew.all_changes(before.crew, (_, _, _) => false)
      and phones.all_changes(before.phones, (_, _, _) => false)
    tx.guard_rule("only a supervisor keeps the lists", same_lists or is_supervisor)

    stamp = Stamp(tx)
    is_recorded = crew.all_changes(before.crew, (_, earlier, later) => {
      crew_member.is_revised(earlier, later, stamp)
    })

    tx.guard_rule("every change to a crew record is kept", is_recorded)
  }
}
