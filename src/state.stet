// What the server saves, and the rules that every change to it has to follow.
import server/members
import server/private_rows { Private }
import server/saved_state
import server/store
import ../share/call_terms { ReplyMinutes }
import ../share/crew_terms { Phone }
import ../share/trip_terms { Plan }
import ./access
import ./crew_member { CrewIndexes, CrewMember }
import ./proper_order
import ./roles { Role }
import ./stamp { Stamp }
import ./trip { Trip, TripIndexes }

// A form shows the message that follows each `where`.
pub type UserName = Text
  where not it.is_blank() and it.char_count() <= 100, "Enter a name of up to 100 characters."

pub type State {
  pub names: store.Table<Text, UserName> = store.Table(),  // by account id
  pub fleet: store.Table<Text, Stamp> = store.Table(),     // by aircraft code
  pub crew: store.Table<Text, CrewMember, store.InMemory, CrewIndexes> = store.Table(),
  pub phones: store.Table<Text, Private<Phone>> = store.Table(),  // by crew id
  pub trips: store.Table<Text, Trip, store.InMemory, TripIndexes> = store.Table(),
  pub reply_minutes: ReplyMinutes = 15,
}

pub State is store.Tables

// Each comes with its id. This doesn't read older trips, so it stays quick as the years go by.
pub fn State.trips_ending_after(self, moment: Moment) -> List<(Text, Trip)> {
  @trips.all_by(it => it.ends).after(moment).to_list()
}

pub fn State.trips_overlapping(self, plan: Plan) -> List<(Text, Trip)> {
  @trips_ending_after(plan.starts).filter(((_, other)) => other.plan.overlaps(plan))
}

pub fn State.crew_name(self, id: Str) -> Text {
  @crew.read(id, member => Text(member.record.name)) else panic("crew are never deleted")
}

pub const database = saved_state.Database<State>.new()

// Users sign in with an email address that they've shown is theirs. Their session is in a cookie.
pub const store_options: saved_state.Options = saved_state.Options {
  members: members.Options {
    token_transport: :cookie,
    names: :confirmed_emails,
    top_role: Role.supervisor.rank(),  // so that a supervisor who leaves can be removed by another
  },
}

pub State is saved_state.Stored {
  keeps_members = true
  keeps_jobs = true
  staff_role = Role.supervisor.rank()  // The lowest rank for an export that takes `Staff`.

  // This runs after every change, whichever mutation made it. If a rule is broken, nothing is
  // saved.
  fn rules(before: State, after: State, edit tx: saved_state.Tx) {
    State { names, fleet, crew, phones, trips, reply_minutes } = after
    is_supervisor = access.may(tx.role, :supervise)

    only_own_name = names.all_changes(before.names, (member_id, _, _) => member_id == tx.user_id)
    tx.guard_rule("only a supervisor names someone else", only_own_name or is_supervisor)

    same_lists = fleet.all_changes(before.fleet, (_, _, _) => false)
      and crew.all_changes(before.crew, (_, _, _) => false)
      and phones.all_changes(before.phones, (_, _, _) => false)
      and reply_minutes == before.reply_minutes
    tx.guard_rule("only a supervisor keeps the lists", same_lists or is_supervisor)

    stamp = Stamp(tx)
    is_recorded = crew.all_changes(before.crew, (_, earlier, later) => {
      crew_member.is_revised(earlier, later, stamp)
    })

    tx.guard_rule("every change to a crew record is kept", is_recorded)

    same_trips = trips.all_changes(before.trips, (_, _, _) => false)
    tx.guard_rule("only the desk changes a trip", same_trips or access.may(tx.role, :work_the_desk))

    keeps_its_past = trips.all_changes(before.trips, (_, earlier, later) => {
      trip.is_continued(earlier, later, stamp)
    })

    tx.guard_rule("a trip's record is never rewritten", keeps_its_past)

    no_duplicates = trips.all_changes(before.trips, (id, earlier, later) => {
      earlier is not none
        or not (later is some(opened) and proper_order.has_twin(after, id, opened))
    })

    tx.guard_rule("the same trip is never on the desk twice", no_duplicates)

    called_in_order = trips.all_changes(before.trips, (_, earlier, later) => {
      (some(was), some(trip)) = (earlier, later) else return true
      if trip.calls.size == was.calls.size { return true }
      trip.calls.last() is some(call) and proper_order.allows_call(before, was, call)
    })

    tx.guard_rule("people are rung in order, and given their whole reply time", called_in_order)

    awarded_once = trips.all_changes(before.trips, (_, earlier, later) => {
      earlier?.award is none or later?.award == earlier?.award
    })

    tx.guard_rule("a trip is never awarded twice", awarded_once)

    awarded_in_order = trips.all_changes(before.trips, (_, earlier, later) => {
      (some(was), some(award)) = (earlier, later?.award) else return true
      was.award is not none or proper_order.allows_award(before, was, award.winner.id, stamp.at)
    })

    tx.guard_rule("nobody eligible and senior is passed over", awarded_in_order)

    no_overlaps = trips.all_changes(before.trips, (id, _, later) => {
      not (later is some(trip) and proper_order.is_double_booked(after, id, trip))
    })

    tx.guard_rule("nobody holds two trips that overlap", no_overlaps)
  }
}
