// A trip as it's saved.
import server/store
import ../share/call_terms { Line, Outcome }
import ../share/trip_terms { Note, Plan, Reason, Status }
import ./stamp { Stamp }

// `roster_version` is the one that was current. A call from before that was saved has none.
pub data Call {
  crew_id: Text,
  outcome: Outcome,
  note: Note = "",
  stamp: Stamp,
  roster_version: Int? = none,
}

pub data Cancellation { reason: Reason, stamp: Stamp }

// The lines and the version are as they stood at the award. `skipped` has everyone who was senior
// to the winner.
pub data Award { winner: Line, skipped: List<Line>, stamp: Stamp, roster_version: Int = 0 }

// `first_opened` is set if it carries on from a trip that was canceled without being awarded.
// `roster_version` is the one that was current when it began to count as open.
pub data Trip {
  plan: Plan,
  opened: Stamp,
  first_opened: Moment? = none,
  calls: List<Call> = [],
  award: Award? = none,
  cancellation: Cancellation? = none,
  roster_version: Int = 0,
}

pub data TripIndexes {
  starts: store.Index<Moment>,
  ends: store.Index<Moment>,
  winner: store.Index<Text>,
  holder: store.Index<(Text, Moment)>,
}

pub TripIndexes is store.Indexes<Text, Trip> {
  fn add_keys(edit self, _id: Text, trip: Trip) {
    @starts.add(trip.plan.starts)
    @ends.add(trip.plan.ends)
    award = trip.award else return
    @winner.add(award.winner.id)
    if trip.cancellation is none { @holder.add((award.winner.id, trip.plan.ends)) }
  }
}

pub fn Trip.status(self, now: Moment) -> Status {
  if @cancellation is not none { return :canceled }
  if @award is not none { return :covered }
  if now < @plan.starts { :open } else { :uncovered }
}

// Edits to the crew list from this moment on can throw its award in doubt.
pub fn Trip.edits_count_from(self) -> Moment { @first_opened else @opened.at }

pub fn Trip.is_held_by(self, crew_id: Str) -> Bool {
  @cancellation is none and @award is some(award) and award.winner.id == crew_id
}

// A flight number comes round every day, so it's only the same trip if the times overlap too.
pub fn is_same_trip(one: Plan, other: Plan) -> Bool {
  one.number == other.number and one.position == other.position and one.overlaps(other)
}

pub fn Trip.is_same_seat(self, other: Trip) -> Bool {
  @cancellation is none and other.cancellation is none and is_same_trip(@plan, other.plan)
}

// Says whether a row went from `earlier` to `later` without rewriting its past.
pub fn is_continued(earlier: Trip?, later: Trip?, stamp: Stamp) -> Bool {
  trip = later else return false
  was = earlier else {
    Trip { plan, first_opened, roster_version, .. } = trip
    return trip == Trip { plan, opened: stamp, first_opened, roster_version }
  }

  was.cancellation is none
    and trip.plan == was.plan
    and trip.opened == was.opened
    and trip.first_opened == was.first_opened
    and trip.roster_version == was.roster_version
    and (trip.cancellation?.stamp else stamp) == stamp
    and (trip.award == was.award or trip.award?.stamp == stamp)
    and (trip.calls == was.calls or adds_a_call(was, trip, stamp))
}

fn adds_a_call(was: Trip, trip: Trip, stamp: Stamp) -> Bool {
  latest = trip.calls.last() else return false
  was.status(stamp.at) is :open
    and latest.stamp == stamp
    and trip.calls[..trip.calls.size - 1] == was.calls
}
