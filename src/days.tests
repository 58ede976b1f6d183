// Plays generated days on the mutations and on the model in plain_desk.tests, which says by itself
// what should be taken, refused and flagged. With no server, the time can be exact.
import calls { Edit, Seen }
import error
import random
import time
import server/saved_state { Tx }
import ../share/call_terms { Choice, ReplyMinutes }
import ../share/crew_terms { Availability, Position, Qualification, Record }
import ../share/trip_terms { RestHours }
import ./awards
import ./call_order
import ./calling
import ./crew { Details }
import ./fleet
import ./lineup
import ./plain_desk { Facts, PlainDesk, PlainEntry, Seat, crew_size, hour, minute, whole_day }
import ./reply_time
import ./rest
import ./roles { Role }
import ./rosters { NewEntry }
import ./state { State }
import ./trip { Trip }
import ./trips { NewTrip, ToCancel }
import ./testing/samples { day }

const aircraft_types: [Str; 2] = ["A320", "E190"]
const no_expiry = 99

fn moment(ms: Int) -> Moment { day("2027-03-01").start_of_day() + Duration.from_ms(ms) }
fn date(days: Int) -> time.Date { time.date(moment(days * whole_day)) }

fn position(is_captain: Bool) -> Position {
  if is_captain { :captain } else { :purser }
}

fn details(facts: Facts) -> Details {
  var record = Record {
    name: "No. {facts.number}",
    number: facts.number,
    position: position(facts.is_captain),
    hired: day("{facts.year_hired}-06-01"),
    availability: facts.availability,
  }

  for i, aircraft in aircraft_types {
    last_day = facts.last_days[i] else continue
    valid_through = if last_day == no_expiry { none } else { some(date(last_day)) }
    record.qualifications.push(Qualification { aircraft, valid_through })
  }

  Details { record, phone: "555 0100" }
}

data Game {
  dice: random.Rng,
  db: State = State {},
  model: PlainDesk = PlainDesk {},
  crew_ids: List<Text> = [],
  trip_ids: List<Text> = [],
  entry_ids: List<Text> = [],
}

fn Game.below(edit self, limit: Int) -> Int { @dice.below(limit) }
fn Game.pick<T: Copy + Owned>(edit self, choices: [T]) -> T { choices[@below(choices.size)] }
fn Game.saved(self, trip: Int) -> Trip { @db.trips.get(@trip_ids[trip]) else never }

// Returns false if the change is refused. One that's taken has to keep the rules, and takes 1 ms.
fn Game.attempt(
  edit self,
  change: fn(edit State, edit Tx) fails calls.CallError | error.Error,
  by: Str = "vera",
) -> Bool {
  role = if by == "vera" { Role.supervisor } else { Role.crew }
  var after = copy @db, tx = saved_state.fake_tx(by, moment(@model.now), role.rank())
  change(edit after, edit tx) catch refusal {
    expect refusal is calls.CallError(problem) and problem.kind is :invalid
    return false
  }

  saved_state.run_rules(@db, after, edit tx)
  expect tx.broken_rule.map(error => "{error.text()}") is none
  @db = after
  @model.now += 1
  true
}

// Hire dates often tie, and qualifications end around the days that the trips do.
fn Game.any_facts(edit self, person: Int) -> Facts {
  last_days: [Int?; 8] = [none, 2, 3, 4, no_expiry, no_expiry, no_expiry, no_expiry]
  Facts {
    year_hired: 2001 + @below(3),
    number: 10 * @below(9) + person + 1,
    is_captain: @below(8) > 0,
    availability: if @below(3) > 0 { :volunteering } else { @pick(Availability.all) },
    last_days: [@pick(last_days), @pick(last_days)],
  }
}

fn Game.set_up(edit self) {
  for aircraft in aircraft_types {
    expect @attempt((edit db, edit tx) => fleet.add(edit db, edit tx, aircraft))
  }

  for person in 0..crew_size {
    facts = @any_facts(person)
    var id = ""
    expect @attempt((edit db, edit tx) => { id = crew.add(edit db, edit tx, details(facts)) })
    @db.crew_accounts.put("crew {person}", id)
    @crew_ids.push(id)
    @model.crew.push(facts)
  }
}

// Trips overlap, or meet end to end, on either side of a midnight. Half start with the one before.
fn Game.open_trip(edit self) {
  drawn = 3 * whole_day + @below(10) * 4 * hour
  starts = @pick([drawn, @model.trips.last()?.seat.starts else drawn])
  ends = starts + (1 + @below(2)) * 4 * hour
  @open(Seat {
    number: @trip_ids.size,
    aircraft: @below(2),
    is_captain: @below(8) > 0,
    starts,
    ends,
  })
}

// The new trip may have slid clear of the old one or onto another, or be in another position.
fn Game.reopen(edit self, trip: Int) {
  @cancel(trip)
  if @below(2) == 0 { @revise() }
  var seat = copy @model.trips[trip].seat
  slide = @pick([0, 0, 0, 2, -2, 4, -4, 8]) * hour
  seat.starts += slide
  seat.ends += slide + @pick([0, 0, 4]) * hour
  if @below(8) == 0 { seat.is_captain = not seat.is_captain }
  if @below(8) == 0 { seat.aircraft = 1 - seat.aircraft }
  @open(seat)
}

fn Game.open(edit self, seat: Seat) {
  Seat { starts, ends, .. } = seat
  form = NewTrip {
    number: "{seat.number}",
    route: "LHR–LIS",
    aircraft: aircraft_types[seat.aircraft],
    position: position(seat.is_captain),
    start_day: time.date(moment(starts)),
    start_time: time.time_of_day(moment(starts)),
    end_day: time.date(moment(ends)),
    end_time: time.time_of_day(moment(ends)),
  }

  var id = ""
  is_proper = @model.open(seat)
  expect @attempt((edit db, edit tx) => { id = trips.open(edit db, edit tx, form) }) == is_proper
  if is_proper { @trip_ids.push(id) }
}

fn Game.ring_round(edit self, trip: Int) {
  for person in 0..crew_size {
    choice = @pick([Choice.message, :message, :message, :declined, :accepted, :accepted, :reset])
    @log(trip, person, choice)
  }
}

fn Game.log(edit self, trip: Int, person: Int, choice: Choice) {
  turn = Seen.of(calling.turn_of(@trip_ids[trip], @saved(trip), @crew_ids[person]))
  is_proper = @model.log(trip, person, choice)
  expect @attempt((edit db, edit tx) => calling.log(edit db, edit tx, turn, choice, "why"))
    == is_proper
}

fn Game.try_awards(edit self, trip: Int) {
  for person in 0..crew_size {
    (trip_id, crew_id) = (copy @trip_ids[trip], copy @crew_ids[person])
    is_due = @model.award(trip, person)
    expect @attempt((edit db, edit tx) => awards.award(edit db, edit tx, trip_id, crew_id))
      == is_due
  }
}

fn Game.cancel(edit self, trip: Int) {
  seen = Seen.of(ToCancel { id: @trip_ids[trip], status: @saved(trip).status(moment(@model.now)) })
  is_proper = @model.cancel(trip)
  expect @attempt((edit db, edit tx) => trips.cancel(edit db, edit tx, seen, "Fog")) == is_proper
}

fn Game.revise(edit self) {
  person = @below(crew_size)
  since = if @below(2) == 0 { none } else { some(@below(@model.now / whole_day + 1)) }
  facts = if since is not none and @below(4) == 0 {
    copy @model.crew[person]
  } else {
    @any_facts(person)
  }

  odds = if facts == @model.crew[person] { 2 } else { 8 }
  is_whole = @below(odds) == 0
  @save(person, facts, since, is_whole)
}

fn Game.save(edit self, person: Int, facts: Facts, since: Int? = none, is_whole: Bool = false) {
  id = copy @crew_ids[person]
  change = Edit.of(details(@model.crew[person]), details(facts))
  is_proper = @model.revise(person, facts, since, is_whole)
  expect is_proper == @attempt((edit db, edit tx) => {
    _ = crew.update(edit db, edit tx, id, change, since.map(days => date(days)), is_whole)
  })
}

fn Game.set_reply_time(edit self) {
  minutes: ReplyMinutes = @pick([1, 2, 15, 90, 1440])
  change = Edit<ReplyMinutes>.of(@db.reply_minutes, minutes)
  expect @attempt((edit db, edit tx) => { _ = reply_time.set(edit db, edit tx, change) })
  @model.reply_minutes = minutes
}

fn Game.set_rest(edit self) {
  hours: RestHours = @pick([0, 0, 0, 2, 4, 8, 48])
  change = Edit<RestHours>.of(@db.rest_hours, hours)
  expect @attempt((edit db, edit tx) => { _ = rest.set(edit db, edit tx, change) })
  @model.rest = hours * hour
}

// Half are for whoever is first in the trip's queue.
fn Game.enter(edit self, trip: Int) {
  anyone = @below(crew_size)
  person = @pick([anyone, @model.queue(trip).first() else anyone])
  @enter_for(trip, person)
}

// Most are near the trip, and begin or end within a minute of where it or its rest might.
fn Game.enter_for(edit self, trip: Int, person: Int) {
  near = @model.trips[trip].seat.starts + @pick([-52, -8, -4, -2, 0, 0, 0, 0, 4, 8, 52]) * hour
  starts = near + @pick([0, 0, -minute])
  ends = near + @pick([2, 4]) * hour + @pick([0, 0, minute])
  is_own = @below(4) == 0
  is_duty = not is_own and @below(3) > 0
  form = NewEntry {
    kind: if is_duty { :duty } else { :away },
    start_day: time.date(moment(starts)),
    start_time: time.time_of_day(moment(starts)),
    end_day: time.date(moment(ends)),
    end_time: time.time_of_day(moment(ends)),
  }

  var id = ""
  crew_id = copy @crew_ids[person]
  is_proper = @model.enter(PlainEntry { person, is_duty, starts, ends, is_own })
  expect is_proper == @attempt(
    (edit db, edit tx) => { id = rosters.add(edit db, edit tx, crew_id, form) },
    by: if is_own { "crew {person}" } else { "vera" },
  )
  if is_proper { @entry_ids.push(id) }
}

// Half are among those that ruled someone out at an award.
fn Game.withdraw(edit self) {
  if @entry_ids.is_empty() { return }
  counted = @model.trips.flat_map(trip => trip.parts.flat_map(part => part.entries))
  entry = if counted.is_empty() or @below(2) == 0 {
    @below(@entry_ids.size)
  } else {
    @pick(counted)
  }

  @withdraw_entry(entry)
}

fn Game.withdraw_entry(edit self, entry: Int) {
  is_mistake = @below(4) > 0
  id = copy @entry_ids[entry]
  is_proper = @model.withdraw(entry, is_mistake)
  expect @attempt((edit db, edit tx) => rosters.withdraw(edit db, edit tx, id, is_mistake))
    == is_proper
}

// Someone is left a message, and a junior accepts. Their record or roster then changes just before
// their deadline or just as it comes, and the change may be undone at once.
fn Game.interrupt(edit self, trip: Int, has_rosters: Bool) {
  person = @model.next_to_ring(trip) else return
  @log(trip, person, :message)
  if @model.next_to_ring(trip) is some(junior) { @log(trip, junior, :accepted) }
  deadline = @model.trips[trip].parts[person].deadline
  @model.now = max(@model.now, deadline - @pick([0, 1, 1, 9]))
  if has_rosters and @below(3) > 0 {
    entries = @entry_ids.size
    @enter_for(trip, person)
    if @entry_ids.size > entries and @below(2) == 0 { @withdraw_entry(entries) }
  } else {
    was = copy @model.crew[person]
    @save(person, Facts { ..was, availability: :on_leave })
    if @below(2) == 0 { @save(person, was) }
  }

  @wait_until(deadline, trip)
}

// Tries the awards just before a deadline, and again just as it comes.
fn Game.wait_until(edit self, deadline: Int, trip: Int) {
  for at in [deadline - 1, deadline][@below(2)..] {
    @model.now = max(@model.now, at)
    @compare(trip)
    @try_awards(trip)
  }
}

fn Game.compare(self, trip: Int) {
  for person, part in @model.trips[trip].parts {
    expect @db.concerns.count_under((@trip_ids[trip], @crew_ids[person])) == part.flags
  }

  if not @model.is_open(trip) { return }
  lines = lineup.call_list(@db, @saved(trip), moment(@model.now))
  expect lines.filter(line => line.standing is not :barred(_)).map(line => copy line.id)
    == @model.queue(trip).map(person => copy @crew_ids[person])

  step = call_order.next_step(lines)
  match (@model.due_to(trip), @model.next_to_ring(trip)) {
    (some(person), _) => expect step == :award(@crew_ids[person])
    (none, some(person)) => expect step == :ring(@crew_ids[person])
    (none, none) => expect step is :wait(_, _) | :nobody_left
  }
}

// Rosters rule so many people out that the deadlines are tried better without them.
fn play_days(seed: Int, has_rosters: Bool = false) -> PlainDesk {
  var game = Game { dice: random.new(seed) }
  game.set_up()
  game.open_trip()
  for move in 0..190 {
    trip = max(0, game.trip_ids.size - 1 - game.below(3))
    deadlines = game.model.trips[trip].parts.map(part => part.deadline)
    match game.below(if has_rosters { 37 } else { 29 }) {
      0..=1 => game.open_trip()
      2..=5 => game.revise()
      6 => game.set_reply_time()
      7 => game.cancel(game.below(game.trip_ids.size))
      8..=10 => game.wait_until(game.pick(deadlines), trip)
      11 if move > 170 => game.wait_until(game.model.trips[trip].seat.starts, trip)
      11 => game.model.now += game.pick([minute, 9 * hour])
      12..=14 => game.try_awards(trip)
      15..=16 => game.reopen(trip)
      26..=28 => game.interrupt(trip, has_rosters)
      29 => game.set_rest()
      30..=33 => game.enter(trip)
      34..=36 => game.withdraw()
      else => game.ring_round(trip)
    }

    for compared in 0..game.trip_ids.size { game.compare(compared) }
  }

  game.model
}

test "calls, awards and doubts are just those of a plain model" (seed: Int) {
  set_time_limit(5m)
  _ = play_days(seed)
}

test "they still are with rosters and rest" (seed: Int) {
  set_time_limit(5m)
  _ = play_days(seed, has_rosters: true)
}

test "the generated days reach deadlines, clashes and doubts" {
  set_time_limit(2m)
  awarded = List
    .filled_by(20, seed => play_days(seed))
    .flat_map(desk => desk.trips.filter(trip => trip.winner is not none))
  expect awarded.count(trip => trip.parts.any(part => part.deadline == trip.awarded_at)) >= 5
  expect awarded.count(trip => trip.parts.any(part => part.was_booked)) >= 5
  expect awarded.count(trip => trip.parts.any(part => part.flags > 0)) >= 5
  expect awarded.count(trip => trip.replaces is not none) >= 5
  expect awarded.count(trip => trip.has_loser) >= 5
  expect awarded.count(trip => trip.parts.any(it => it.is_cut_short_by_edit and it.flags > 0)) >= 5
  expect awarded.count(trip => trip.parts.all(part => part.flags == 0)) >= 5
}

test "the generated rosters reach good reasons, late entries and mistakes" {
  set_time_limit(2m)
  awarded = List
    .filled_by(40, seed => play_days(seed, has_rosters: true))
    .flat_map(desk => desk.trips.filter(trip => trip.winner is not none))
  for is_late in [false, true] {
    expect awarded.count(
      trip => trip.parts.any(part => part.entries.any(it => trip.late.has(it) == is_late))
    ) >= 5
  }

  expect awarded.count(trip => trip.rest > 0 and trip.parts.any(part => part.was_booked)) >= 5
  expect awarded.count(trip => trip.has_mistake) >= 5
  expect awarded.count(trip => trip.parts.any(it => it.is_cut_short_by_entry and it.flags > 0)) >= 5
}
