// What the server saves, and the rules that every change to it has to follow.
import server/members
import server/private_rows { Private }
import server/saved_state
import server/store
import ../share/call_terms { ReplyMinutes }
import ../share/crew_terms { Phone, Record }
import ../share/roster_terms { Span }
import ../share/trip_terms { Plan, RestHours }
import ./account_rules
import ./concern { Concern, ConcernKey, Ruling }
import ./concern_rules
import ./crew_member { CrewIndexes, CrewMember }
import ./crew_rules
import ./doubt
import ./names { Rename }
import ./role_rules
import ./roles { Role }
import ./roster_entry { EntryIndexes, RosterEntry }
import ./roster_rules
import ./stamp { Stamp }
import ./trip { Trip, TripIndexes }
import ./trip_rules

// A form shows the message that follows each `where`.
pub type UserName = Text
  where not it.is_blank() and it.char_count() <= 100, "Enter a name of up to 100 characters."

pub type State {
  pub names: store.Table<Text, UserName> = store.Table(),        // by account id
  pub renames: store.Table<Text, List<Rename>> = store.Table(),  // by account id, oldest first
  pub inviters: store.Table<Text, Text> = store.Table(),         // who last invited each account
  pub fleet: store.Table<Text, Stamp> = store.Table(),           // by aircraft code
  pub crew: store.Table<Text, CrewMember, store.InMemory, CrewIndexes> = store.Table(),
  pub crew_accounts: store.Table<Text, Text> = store.Table(),     // crew ids, by account id
  pub phones: store.Table<Text, Private<Phone>> = store.Table(),  // by crew id
  pub trips: store.Table<Text, Trip, store.InMemory, TripIndexes> = store.Table(),
  pub concerns: store.Table<ConcernKey, Private<Concern>> = store.Table(),
  pub rulings: store.Table<ConcernKey, Private<Ruling>> = store.Table(),
  pub entries: store.Table<Text, RosterEntry, store.InMemory, EntryIndexes> = store.Table(),
  pub roster_version: Int = 0,  // which roster_entry.stet explains
  pub reply_minutes: ReplyMinutes = 15,
  pub rest_hours: RestHours = 0,
}

pub State is store.Tables

// This gives ids, since a request hasn't the memory to copy many awards' lists at once.
pub fn State.trip_ids_ending_after(self, moment: Moment) -> List<Text> {
  claim every id: Text {
    if @trips.row(id) is some(trip) and trip.plan.ends > moment { result.has(id) }
  }

  @trips.all_by(it => it.ends).after(moment).keys()
}

pub fn State.trip(self, id: Str) -> Trip { @trips.get(id) else panic("a trip is never deleted") }

pub fn State.trips_overlapping(self, plan: Plan) -> List<(Text, Trip)> {
  claim every (id, trip) in result { @trips.row(id) == trip and trip.plan.overlaps(plan) }
  claim every id: Text {
    if @trips.row(id) is some(trip) and trip.plan.overlaps(plan) { result.has((id, trip)) }
  }

  @trip_ids_ending_after(plan.starts)
    .filter(id => @trips.read(id, other => other.plan.overlaps(plan)) == true)
    .map(id => (id, @trip(id)))
}

// The trips that someone holds, and that end after a moment.
pub fn State.plans_held_by(self, crew_id: Text, after: Moment) -> List<Plan> {
  claim every plan: Plan {
    result.has(plan) == (@holds(crew_id, plan) and plan.ends > after)
  }

  @held_trip_ids(crew_id, after).map(id => {
    @trips.read(id, trip => copy trip.plan) else panic("a trip is never deleted")
  })
}

fn State.held_trip_ids(self, crew_id: Text, after: Moment) -> List<Text> {
  claim every id in result {
    @trips.row(id) is some(trip) and trip.is_held_by(crew_id) and trip.plan.ends > after
  }

  claim every id: Text {
    if @trips.row(id) is some(trip) and trip.is_held_by(crew_id) and trip.plan.ends > after {
      result.has(id)
    }
  }

  @trips.all_by(it => it.holder).under(crew_id).after((crew_id, after)).keys()
}

// What stands on someone's roster, and ends after a moment.
pub fn State.standing_spans(self, crew_id: Text, after: Moment) -> List<Span> {
  claim every span: Span {
    result.has(span) == (@has_standing(crew_id, span) and span.ends > after)
  }

  @entries_of(crew_id, after).filter(entry => entry.stands()).map(entry => entry.span)
}

// Says whether someone has such an entry, standing or not, among those that end after a moment.
pub fn State.any_entry(
  self,
  crew_id: Text,
  after: Moment,
  is_wanted: pure fn(RosterEntry) -> Bool,
) -> Bool {
  claim result == any entry: RosterEntry {
    @has_entry(crew_id, entry) and entry.span.ends > after and is_wanted(entry)
  }

  @entry_ids(crew_id, after).any(id => @entries.read(id, is_wanted) == true)
}

// These include the ones that have been withdrawn.
pub fn State.entries_of(self, crew_id: Text, after: Moment) -> List<RosterEntry> {
  claim every entry: RosterEntry {
    result.has(entry) == (@has_entry(crew_id, entry) and entry.span.ends > after)
  }

  @entry_ids(crew_id, after).map(id => @entries.get(id) else panic("an entry is never deleted"))
}

fn State.entry_ids(self, crew_id: Text, after: Moment) -> List<Text> {
  claim every id in result {
    @entries.row(id) is some(entry) and entry.crew_id == crew_id and entry.span.ends > after
  }

  claim every id: Text {
    if @entries.row(id) is some(entry) and entry.crew_id == crew_id and entry.span.ends > after {
      result.has(id)
    }
  }

  @entries.all_by(it => it.ends).under(crew_id).after((crew_id, after)).keys()
}

pub spec fn State.holds(self, crew_id: Str, plan: Plan) -> Bool {
  any id: Text {
    @trips.row(id) is some(trip) and trip.is_held_by(crew_id) and trip.plan == plan
  }
}

pub spec fn State.has_entry(self, crew_id: Str, entry: RosterEntry) -> Bool {
  entry.crew_id == crew_id and any id: Text { @entries.row(id) == entry }
}

pub spec fn State.has_standing(self, crew_id: Str, span: Span) -> Bool {
  any entry: RosterEntry {
    @has_entry(crew_id, entry) and entry.stands() and entry.span == span
  }
}

// Says whether someone was rung or skipped for a trip, or may have been passed over for it.
pub fn State.involves(self, trip_id: Str, trip: Trip, crew_id: Str) -> Bool {
  trip.calls.any(call => call.crew_id == crew_id)
    or (trip.award is some(award) and award.skipped.any(line => line.id == crew_id))
    or @concerns.count_under((trip_id, crew_id)) > 0
}

// For an id that's been saved. This copies only what `pick` does, and not their whole history.
pub fn State.read_crew<T: Owned>(self, id: Str, pick: pure fn(CrewMember) -> T) -> T {
  @crew.read(id, pick) else panic("crew are never deleted")
}

pub fn State.crew_record(self, id: Str) -> Record { @read_crew(id, member => copy member.record) }
pub fn State.crew_name(self, id: Str) -> Text { @read_crew(id, member => Text(member.record.name)) }

pub const database = saved_state.Database<State>.new()

// Users sign in with an email address that they've shown is theirs. Their session is in a cookie.
pub const store_options: saved_state.Options = saved_state.Options {
  members: members.Options {
    token_transport: :cookie,
    names: :confirmed_emails,
    top_role: Role.supervisor.rank(),  // so that a supervisor who leaves can be removed by another
  },
}

pub State is saved_state.Stored {
  keeps_members = true
  keeps_jobs = true
  staff_role = Role.supervisor.rank()  // The lowest rank for an export that takes `Staff`.

  // This runs after every change, and nothing is saved if a rule is broken. Each `proved require`,
  // here or in a `check`, has the prover show that no mutation can break its rule, including any
  // that's added later.
  fn rules(before: State, after: State, edit tx: saved_state.Tx) {
    // A new table won't compile until it's listed here, as a reminder to give it a rule.
    State {
      names: _,
      renames: _,
      inviters: _,
      fleet: _,
      crew: _,
      crew_accounts: _,
      phones: _,
      trips: _,
      concerns: _,
      rulings: _,
      entries: _,
      roster_version: _,
      reply_minutes: _,
      rest_hours: _,
    } = after

    stamp = Stamp(before, tx)
    trip_rules.check(before, after, edit tx, stamp)
    crew_rules.check(before, after, edit tx, stamp)
    roster_rules.check(before, after, edit tx, stamp)
    concern_rules.check(before, after, edit tx, stamp)
    role_rules.check(before, after, edit tx, stamp)
    account_rules.check(before, after, edit tx, stamp)

    // These are only proved, since checking them would do the whole audit again, or read every
    // stamp.
    if not tx.skips_proof {
      proved require doubt.carries_edits_over(before, after)
      proved require doubt.flags_the_displaced(before, after, stamp)
      proved require names.hides_nobody(before, after)
    }
  }
}
