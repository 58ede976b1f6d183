// A plain model of the desk, written from NOTES.md, for days.tests. It shares no logic with the
// server. People and trips are numbered, and times are milliseconds since the first day began.
import ../share/call_terms { Choice }
import ../share/crew_terms { Availability }

pub const minute = 60_000
pub const hour = 60 * minute
pub const whole_day = 24 * hour
pub const crew_size = 5

// `last_days` has the last day that they're qualified on each aircraft type, if they are at all.
pub data Facts {
  year_hired: Int,
  number: Int,
  is_captain: Bool,
  availability: Availability,
  last_days: [Int?; 2],
}

pub data Seat { number: Int, aircraft: Int, is_captain: Bool, starts: Int, ends: Int }

fn Seat.is_apart(self, other: Seat) -> Bool { other.ends <= @starts or @ends <= other.starts }

// Says whether something leaves at least this much time before the seat, or after it.
fn Seat.has_room(self, starts: Int, ends: Int, room: Int) -> Bool {
  @starts - ends >= room or starts - @ends >= room
}

pub data PlainEntry {
  person: Int,
  is_duty: Bool,
  starts: Int,
  ends: Int,
  is_own: Bool,
  stands: Bool = true,
}

fn Seat.is_like(self, other: Seat) -> Bool {
  @number == other.number and @is_captain == other.is_captain and not @is_apart(other)
}

fn Facts.outranks(self, other: Facts) -> Bool {
  (@year_hired, @number) < (other.year_hired, other.number)
}

fn Facts.suits(self, seat: Seat) -> Bool {
  @is_captain == seat.is_captain
    and @availability is :volunteering
    and (@last_days[seat.aircraft] else -1) >= seat.ends / whole_day
}

// One person's part in one trip. `versions` has each record that they've had since edits began
// to count against it.
// `at_award` is what their record said at the award, or has since been corrected to say, and
// `while_open` is the same for the versions until then. `entries` are those that ruled them out at
// the award, less any that have turned out to be mistakes. The two `cut_short` fields are set as
// someone else's change rules them out while their reply time is running.
pub data Part {
  choice: Choice = :reset,
  deadline: Int = 0,
  versions: List<Facts>,
  at_award: Facts,
  while_open: List<Facts> = [],
  entries: List<Int> = [],
  was_booked: Bool = false,
  is_cut_short_by_edit: Bool = false,
  is_cut_short_by_entry: Bool = false,
  flags: Int = 0,
}

fn Part.has_passed(self, now: Int) -> Bool {
  @choice is :declined or (@choice is :message and now >= @deadline)
}

fn Part.is_awaited(self, now: Int) -> Bool { @choice is :message and now < @deadline }

fn Part.had_fair_turn(self, now: Int) -> Bool {
  @has_passed(now) and not @is_cut_short_by_edit and not @is_cut_short_by_entry
}

// `late` has the entries that anyone has added for someone else since it began to count as open.
pub data PlainTrip {
  seat: Seat,
  rest: Int,
  late: List<Int> = [],
  parts: List<Part>,
  winner: Int? = none,
  awarded_at: Int = 0,
  is_canceled: Bool = false,
  replaces: Int? = none,
  has_loser: Bool = false,
  has_mistake: Bool = false,
}

fn PlainTrip.had_good_reason(self, person: Int) -> Bool {
  @parts[person].was_booked or @parts[person].entries.any(entry => not @late.has(entry))
}

// It would have had to wait for them, but for the edits and entries while it was open.
fn PlainTrip.has_displaced(self, person: Int) -> Bool {
  winner = @winner else return false
  part = @parts[person]
  if person == winner or @had_good_reason(person) or part.had_fair_turn(@awarded_at) {
    return false
  }

  part.while_open.any(
    it => it.suits(@seat) and @parts[winner].while_open.any(other => it.outranks(other))
  )
}

fn PlainTrip.has_missed(self, person: Int) -> Bool {
  @has_missed_but_for_late_entries(person) and @parts[person].entries.is_empty()
}

fn PlainTrip.has_missed_but_for_late_entries(self, person: Int) -> Bool {
  winner = @winner else return false
  part = @parts[person]
  part.at_award.outranks(@parts[winner].at_award)
    and part.at_award.suits(@seat)
    and not @had_good_reason(person)
    and not part.had_fair_turn(@awarded_at)
}

fn PlainTrip.has_unfit_winner(self) -> Bool {
  @winner is some(winner) and not @parts[winner].at_award.suits(@seat)
}

// Who would have been at the head of the queue, had the winner not been in it.
fn PlainTrip.runner_up(self) -> Int? {
  var best: Int? = none
  for person, part in @parts {
    if person == @winner or not part.at_award.suits(@seat) { continue }
    if part.was_booked or not part.entries.is_empty() or part.had_fair_turn(@awarded_at) {
      continue
    }

    if not (best is some(other) and @parts[other].at_award.outranks(part.at_award)) {
      best = person
    }
  }

  best
}

// `canceled` is in the order that they were canceled.
pub data PlainDesk {
  crew: List<Facts> = [],
  trips: List<PlainTrip> = [],
  canceled: List<Int> = [],
  entries: List<PlainEntry> = [],
  reply_minutes: Int = 15,
  rest: Int = 0,
  now: Int = 0,
}

pub fn PlainDesk.is_open(self, trip: Int) -> Bool {
  it = @trips[trip]
  it.winner is none and not it.is_canceled and @now < it.seat.starts
}

fn PlainDesk.held_by(self, person: Int) -> List<PlainTrip> {
  @trips.filter(trip => trip.winner == person and not trip.is_canceled)
}

fn PlainDesk.is_booked(self, trip: Int, person: Int) -> Bool {
  PlainTrip { seat, rest, .. } = @trips[trip]
  @held_by(person)
    .any(other => not seat.has_room(other.seat.starts, other.seat.ends, max(rest, other.rest)))
}

fn PlainDesk.entries_against(self, trip: Int, person: Int) -> List<Int> {
  PlainTrip { seat, rest, .. } = @trips[trip]
  var found = List<Int>()
  for i, entry in @entries {
    if entry.person != person or not entry.stands { continue }
    if not seat.has_room(entry.starts, entry.ends, if entry.is_duty { rest } else { 0 }) {
      found.push(i)
    }
  }

  found
}

// Those who are eligible for an open trip, with the most senior first.
pub fn PlainDesk.queue(self, trip: Int) -> List<Int> {
  if not @is_open(trip) { return [] }
  List
    .filled_by(crew_size, person => Int(person))
    .filter(person => @crew[person].suits(@trips[trip].seat) and not @is_booked(trip, person))
    .filter(person => @entries_against(trip, person).is_empty())
    .sorted_by(person => (@crew[person].year_hired, @crew[person].number))
}

pub fn PlainDesk.next_to_ring(self, trip: Int) -> Int? {
  parts = @trips[trip].parts
  first = try @queue(trip).first_where(person => parts[person].choice is :reset | :accepted)
  if parts[first].choice is :reset { some(first) } else { none }
}

pub fn PlainDesk.due_to(self, trip: Int) -> Int? {
  parts = @trips[trip].parts
  first = try @queue(trip).first_where(person => not parts[person].has_passed(@now))
  if parts[first].choice is :accepted { some(first) } else { none }
}

// Returns false if the trip should be refused.
pub fn PlainDesk.open(edit self, seat: Seat) -> Bool {
  if @now >= seat.starts or @trips.any(it => not it.is_canceled and it.seat.is_like(seat)) {
    return false
  }

  var parts = @crew.map(facts => Part { versions: [facts], at_award: facts })
  var late = List<Int>()
  replaces = @canceled.last_where(trip => @trips[trip].seat.is_like(seat))
  if replaces is some(trip) and @trips[trip].winner is none {
    for person in 0..crew_size { parts[person].versions = @trips[trip].parts[person].versions }
    late = @trips[trip].late
  }

  @trips.push(PlainTrip { seat, rest: @rest, late, parts, replaces })
  true
}

// Returns false if that should be refused.
pub fn PlainDesk.cancel(edit self, trip: Int) -> Bool {
  if @trips[trip].is_canceled or @now >= @trips[trip].seat.ends { return false }
  @trips[trip].is_canceled = true
  @canceled.push(trip)
  true
}

// Returns false if the call should be refused.
pub fn PlainDesk.log(edit self, trip: Int, person: Int, choice: Choice) -> Bool {
  earlier = @trips[trip].parts[person].choice
  is_proper = if earlier is :reset {
    @next_to_ring(trip) == person
  } else {
    // Whoever has been rung can be heard, whatever has happened to their record since.
    @is_open(trip) and choice is not :message
  }

  if not is_proper or choice == earlier { return false }
  edit part = @trips[trip].parts[person]
  part.choice = choice
  part.deadline = @now + @reply_minutes * minute
  part.is_cut_short_by_edit = false
  part.is_cut_short_by_entry = false
  true
}

// Returns false if the award should be refused.
pub fn PlainDesk.award(edit self, trip: Int, winner: Int) -> Bool {
  if @due_to(trip) != winner { return false }
  var awarded = @trips[trip]
  awarded.winner = winner
  awarded.awarded_at = @now
  for person, edit part in awarded.parts {
    part.at_award = @crew[person]
    part.while_open = part.versions
    part.entries = @entries_against(trip, person)
    part.was_booked = @is_booked(trip, person)
  }

  for person in 0..crew_size {
    if awarded.has_displaced(person) { awarded.parts[person].flags += 1 }
  }

  @trips[trip] = awarded
  true
}

// Returns false if the entry should be refused.
pub fn PlainDesk.enter(edit self, entry: PlainEntry) -> Bool {
  if entry.is_own
      and @held_by(entry.person).any(it => not it.seat.has_room(entry.starts, entry.ends, 0)) {
    return false
  }

  added = @entries.size
  @entries.push(entry)
  if entry.is_own { return true }
  for trip in 0..@trips.size {
    @trips[trip].late.push(added)
    if @trips[trip].parts[entry.person].is_awaited(@now)
        and @entries_against(trip, entry.person).has(added) {
      @trips[trip].parts[entry.person].is_cut_short_by_entry = true
    }
  }

  true
}

// Returns false if that should be refused.
pub fn PlainDesk.withdraw(edit self, entry: Int, is_mistake: Bool) -> Bool {
  if not @entries[entry].stands { return false }
  @entries[entry].stands = false
  if not is_mistake { return true }
  person = @entries[entry].person
  for edit trip in @trips {
    earlier = copy trip
    trip.parts[person].entries.retain(it => it != entry)
    if (trip.has_missed(person) and not earlier.has_missed(person))
        or (trip.has_displaced(person) and not earlier.has_displaced(person)) {
      trip.parts[person].flags += 1
      trip.has_mistake = true
    }
  }

  true
}

fn Facts.corrected(self, was: Facts, now: Facts, is_whole: Bool) -> Facts {
  if is_whole { return now }
  Facts {
    year_hired: either(@year_hired, was.year_hired, now.year_hired),
    number: either(@number, was.number, now.number),
    is_captain: either(@is_captain, was.is_captain, now.is_captain),
    availability: either(@availability, was.availability, now.availability),
    last_days: [
      either(@last_days[0], was.last_days[0], now.last_days[0]),
      either(@last_days[1], was.last_days[1], now.last_days[1]),
    ],
  }
}

fn either<T: Copy + Owned + Equal>(past: T, was: T, now: T) -> T {
  if was == now { past } else { now }
}

// Returns false if the save should be refused.
pub fn PlainDesk.revise(
  edit self,
  person: Int,
  facts: Facts,
  since_day: Int?,
  is_whole: Bool,
) -> Bool {
  if since_day is none and is_whole { return false }
  if since_day is not none and not is_whole and facts == @crew[person] { return false }
  was = replace(edit @crew[person], facts)
  for edit trip in @trips {
    trip.parts[person].versions.push(facts)
    if trip.parts[person].is_awaited(@now) and not facts.suits(trip.seat) {
      trip.parts[person].is_cut_short_by_edit = true
    }

    if since_day is some(day) and day * whole_day <= trip.awarded_at {
      earlier = copy trip
      trip.parts[person].at_award = earlier.parts[person].at_award.corrected(was, facts, is_whole)
      for edit version in trip.parts[person].while_open {
        version = version.corrected(was, facts, is_whole)
      }

      loser = if trip.has_unfit_winner() and not earlier.has_unfit_winner() {
        trip.runner_up()
      } else {
        none
      }

      if loser is not none { trip.has_loser = true }
      for other in 0..crew_size {
        is_unnoticed = trip.has_missed_but_for_late_entries(other) and trip.parts[other].flags == 0
        is_new = trip.has_missed(other) and not earlier.has_missed(other)
        if other == loser
            or is_unnoticed
            or (is_new and not trip.parts[other].is_cut_short_by_entry) {
          trip.parts[other].flags += 1
        }
      }
    }
  }

  true
}
