// What the server saves, and the rules that every change to it has to follow.
import server/members
import server/private_rows { Private }
import server/saved_state
import server/store
import ../share/call_terms { ReplyMinutes }
import ../share/crew_terms { Phone }
import ../share/roster_terms { Span }
import ../share/trip_terms { Plan, RestHours }
import ./access
import ./concern { Concern, ConcernKey, Ruling }
import ./concern_rules
import ./crew_member { CrewIndexes, CrewMember }
import ./doubt
import ./names { Rename }
import ./roles { Role }
import ./roster_entry { EntryIndexes, RosterEntry }
import ./roster_rules
import ./rules
import ./stamp { Stamp }
import ./trip { Trip, TripIndexes }

// A form shows the message that follows each `where`.
pub type UserName = Text
  where not it.is_blank() and it.char_count() <= 100, "Enter a name of up to 100 characters."

pub type State {
  pub names: store.Table<Text, UserName> = store.Table(),        // by account id
  pub renames: store.Table<Text, List<Rename>> = store.Table(),  // by account id, oldest first
  pub inviters: store.Table<Text, Text> = store.Table(),         // who last invited each account
  pub fleet: store.Table<Text, Stamp> = store.Table(),           // by aircraft code
  pub crew: store.Table<Text, CrewMember, store.InMemory, CrewIndexes> = store.Table(),
  pub crew_accounts: store.Table<Text, Text> = store.Table(),     // crew ids, by account id
  pub phones: store.Table<Text, Private<Phone>> = store.Table(),  // by crew id
  pub trips: store.Table<Text, Trip, store.InMemory, TripIndexes> = store.Table(),
  pub concerns: store.Table<ConcernKey, Private<Concern>> = store.Table(),
  pub rulings: store.Table<ConcernKey, Private<Ruling>> = store.Table(),
  pub entries: store.Table<Text, RosterEntry, store.InMemory, EntryIndexes> = store.Table(),
  pub roster_version: Int = 0,  // which roster_entry.stet explains
  pub reply_minutes: ReplyMinutes = 15,
  pub rest_hours: RestHours = 0,
}

pub State is store.Tables

// This gives ids, since a request hasn't the memory to copy many awards' lists at once.
pub fn State.trip_ids_ending_after(self, moment: Moment) -> List<Text> {
  claim every id: Text {
    if @trips.row(id) is some(trip) and trip.plan.ends > moment { result.has(id) }
  }

  @trips.all_by(it => it.ends).after(moment).keys()
}

pub fn State.trip(self, id: Str) -> Trip { @trips.get(id) else panic("a trip is never deleted") }

pub fn State.trips_overlapping(self, plan: Plan) -> List<(Text, Trip)> {
  claim every (id, trip) in result { @trips.row(id) == trip and trip.plan.overlaps(plan) }
  claim every id: Text {
    if @trips.row(id) is some(trip) and trip.plan.overlaps(plan) { result.has((id, trip)) }
  }

  @trip_ids_ending_after(plan.starts)
    .filter(id => @trips.read(id, other => other.plan.overlaps(plan)) == true)
    .map(id => (id, @trip(id)))
}

// The trips that someone holds, and that end after a moment.
pub fn State.plans_held_by(self, crew_id: Text, after: Moment) -> List<Plan> {
  claim every plan: Plan {
    result.has(plan) == (@holds(crew_id, plan) and plan.ends > after)
  }

  @held_trip_ids(crew_id, after).map(id => {
    @trips.read(id, trip => copy trip.plan) else panic("a trip is never deleted")
  })
}

fn State.held_trip_ids(self, crew_id: Text, after: Moment) -> List<Text> {
  claim every id in result {
    @trips.row(id) is some(trip) and trip.is_held_by(crew_id) and trip.plan.ends > after
  }

  claim every id: Text {
    if @trips.row(id) is some(trip) and trip.is_held_by(crew_id) and trip.plan.ends > after {
      result.has(id)
    }
  }

  @trips.all_by(it => it.holder).under(crew_id).after((crew_id, after)).keys()
}

// What stands on someone's roster, and ends after a moment.
pub fn State.standing_spans(self, crew_id: Text, after: Moment) -> List<Span> {
  claim every span: Span {
    result.has(span) == (@has_standing(crew_id, span) and span.ends > after)
  }

  @entries_of(crew_id, after).filter(entry => entry.stands()).map(entry => entry.span)
}

// Says whether someone has such an entry, standing or not, among those that end after a moment.
pub fn State.any_entry(
  self,
  crew_id: Text,
  after: Moment,
  is_wanted: pure fn(RosterEntry) -> Bool,
) -> Bool {
  claim result == any entry: RosterEntry {
    @has_entry(crew_id, entry) and entry.span.ends > after and is_wanted(entry)
  }

  @entry_ids(crew_id, after).any(id => @entries.read(id, is_wanted) == true)
}

// These include the ones that have been withdrawn.
pub fn State.entries_of(self, crew_id: Text, after: Moment) -> List<RosterEntry> {
  claim every entry: RosterEntry {
    result.has(entry) == (@has_entry(crew_id, entry) and entry.span.ends > after)
  }

  @entry_ids(crew_id, after).map(id => @entries.get(id) else panic("an entry is never deleted"))
}

fn State.entry_ids(self, crew_id: Text, after: Moment) -> List<Text> {
  claim every id in result {
    @entries.row(id) is some(entry) and entry.crew_id == crew_id and entry.span.ends > after
  }

  claim every id: Text {
    if @entries.row(id) is some(entry) and entry.crew_id == crew_id and entry.span.ends > after {
      result.has(id)
    }
  }

  @entries.all_by(it => it.ends).under(crew_id).after((crew_id, after)).keys()
}

pub spec fn State.holds(self, crew_id: Str, plan: Plan) -> Bool {
  any id: Text {
    @trips.row(id) is some(trip) and trip.is_held_by(crew_id) and trip.plan == plan
  }
}

pub spec fn State.has_entry(self, crew_id: Str, entry: RosterEntry) -> Bool {
  entry.crew_id == crew_id and any id: Text { @entries.row(id) == entry }
}

pub spec fn State.has_standing(self, crew_id: Str, span: Span) -> Bool {
  any entry: RosterEntry {
    @has_entry(crew_id, entry) and entry.stands() and entry.span == span
  }
}

// Says whether someone was rung or skipped for a trip, or may have been passed over for it.
pub fn State.involves(self, trip_id: Str, trip: Trip, crew_id: Str) -> Bool {
  trip.calls.any(call => call.crew_id == crew_id)
    or (trip.award is some(award) and award.skipped.any(line => line.id == crew_id))
    or @concerns.count_under((trip_id, crew_id)) > 0
}

pub fn State.crew_name(self, id: Str) -> Text {
  @crew.read(id, member => Text(member.record.name)) else panic("crew are never deleted")
}

pub const database = saved_state.Database<State>.new()

// Users sign in with an email address that they've shown is theirs. Their session is in a cookie.
pub const store_options: saved_state.Options = saved_state.Options {
  members: members.Options {
    token_transport: :cookie,
    names: :confirmed_emails,
    top_role: Role.supervisor.rank(),  // so that a supervisor who leaves can be removed by another
  },
}

pub State is saved_state.Stored {
  keeps_members = true
  keeps_jobs = true
  staff_role = Role.supervisor.rank()  // The lowest rank for an export that takes `Staff`.

  // This runs after every change, and nothing is saved if a rule is broken. Each `proved require`
  // has the prover show that no mutation can break its rule, including any that's added later.
  fn rules(before: State, after: State, edit tx: saved_state.Tx) {
    // A new table won't compile until it's listed here, as a reminder to give it a rule.
    State {
      names: _,
      renames: _,
      inviters: _,
      fleet: _,
      crew: _,
      crew_accounts: _,
      phones: _,
      trips: _,
      concerns: _,
      rulings: _,
      entries: _,
      roster_version: _,
      reply_minutes: _,
      rest_hours: _,
    } = after

    stamp = Stamp(before, tx)

    awarded_once = tx.keeps_rule("a trip is never awarded twice", rules.awards_once(before, after))
    proved require awarded_once

    awarded_in_order = tx.keeps_rule(
      "nobody eligible and senior is passed over",
      rules.awards_in_order(before, after, tx.now),
    )
    proved require awarded_in_order

    no_overlaps =
      tx.keeps_rule("nobody holds two trips that overlap", rules.books_nobody_twice(before, after))
    proved require no_overlaps

    winner_is_free = tx.keeps_rule(
      "nobody is awarded a trip that clashes with their roster or their rest",
      rules.awards_only_to_the_free(before, after),
    )
    proved require winner_is_free

    true_evidence = tx.keeps_rule(
      "an award lists every senior person, with the true reason",
      rules.saves_true_evidence(before, after),
    )
    proved require true_evidence

    trip_history = tx.keeps_rule(
      "a trip's record is never rewritten",
      rules.keeps_trip_history(before, after, stamp),
    )
    proved require trip_history

    called_in_order = tx.keeps_rule(
      "people are rung in order, and given their whole reply time",
      rules.calls_in_order(before, after),
    )
    proved require called_in_order

    no_twins =
      tx.keeps_rule("the same trip is never on the desk twice", rules.opens_no_twin(before, after))
    proved require no_twins

    rest_as_set = tx.keeps_rule(
      "a trip is opened with the rest that's set",
      rules.opens_with_the_rest(before, after),
    )
    proved require rest_as_set

    crew_history = tx.keeps_rule(
      "every change to a crew record is kept",
      rules.keeps_crew_history(before, after, stamp),
    )
    proved require crew_history

    hired_since_1950 =
      tx.keeps_rule("no hire date before 1950 is saved", rules.saves_no_early_hire(before, after))
    proved require hired_since_1950

    roster_history = tx.keeps_rule(
      "a roster entry is never edited or deleted",
      roster_rules.keeps_history(before, after, stamp),
    )
    proved require roster_history

    concerns_stay = tx.keeps_rule(
      "a concern or a ruling is never changed",
      concern_rules.keeps_old_ones(before, after),
    )
    proved require concerns_stay

    concerns_fit = tx.keeps_rule(
      "a concern is about an award that went to someone else",
      concern_rules.are_about_lost_trips(before, after),
    )
    proved require concerns_fit

    raised_by_right = tx.keeps_rule(
      "a concern is raised by someone who may, in their own name",
      concern_rules.are_raised_by_right(before, after, stamp, tx.role),
    )
    proved require raised_by_right

    questioned_once = tx.keeps_rule(
      "each person questions an award once, and the desk once for them",
      concern_rules.repeats_no_complaint(before, after),
    )
    proved require questioned_once

    rulings_fit = tx.keeps_rule(
      "a ruling answers a concern, in its maker's name",
      concern_rules.rulings_answer_concerns(before, after, stamp),
    )
    proved require rulings_fit

    impartial = tx.keeps_rule(
      "nobody rules on an award that they won, or on their own concern",
      concern_rules.rulings_are_impartial(before, after, stamp.by),
    )
    proved require impartial

    desk_only = tx.keeps_rule(
      "only the desk changes a trip",
      access.may(tx.role, :work_the_desk) or rules.leaves_trips_alone(before, after),
    )
    proved require desk_only

    supervisors_only = tx.keeps_rule(
      "only a supervisor keeps the lists",
      access.may(tx.role, :supervise) or rules.leaves_lists_alone(before, after),
    )
    proved require supervisors_only

    renames_kept =
      tx.keeps_rule("every rename is kept on record", rules.keeps_renames(before, after, stamp))
    proved require renames_kept

    own_time_away_only = tx.keeps_rule(
      "only a supervisor changes a roster, apart from someone's own time away",
      access.may(tx.role, :supervise)
        or roster_rules.changes_only_own_time_away(before, after, stamp.by),
    )
    proved require own_time_away_only

    // This is only checked, since a proof can't see what a change does to the accounts.
    tx.guard_rule(
      "no invitation outlives its sender's time as a supervisor",
      rules.leaves_no_stray_invitation(after, tx.members),
    )

    // These are only proved, since checking them would do the whole audit again, or read every
    // stamp.
    if not tx.skips_proof {
      proved require doubt.carries_edits_over(before, after)
      proved require doubt.flags_the_displaced(before, after, stamp)
      proved require names.hides_nobody(before, after)
    }
  }
}
