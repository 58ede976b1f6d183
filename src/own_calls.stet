// One crew member's roster, and the trips that they were rung or skipped for. They can read this
// themselves, so it has nobody else's calls, and none of the desk's notes.
import time
import server/backend { Now, User }
import ../share/call_terms { Outcome, Standing }
import ../share/crew_terms { Record }
import ../share/trip_terms { Plan, Status }
import ./access
import ./concerns { Shown }
import ./lineup
import ./names
import ./rosters { Roster }
import ./state { State }
import ./trip { Trip }

pub data OwnCall { outcome: Outcome, at: Moment, by: Text }

// `standing` is as it is now on an open trip, and as it was at the award on one that was awarded.
pub data OwnTrip {
  key id: Text,
  plan: Plan,
  status: Status,
  standing: Standing?,
  is_theirs: Bool,
  awarded_to: Text?,
  calls: List<OwnCall>,
  concerns: List<Shown>,
  may_complain: Bool,
}

// `trips` has the latest first, and leaves out those that ended over `days` ago. This has the date
// and not the time, which would tell crew whenever the desk saved anything.
pub data OwnCalls {
  crew_id: Text,
  record: Record,
  roster: Roster,
  days: Int,
  trips: List<OwnTrip>,
  today: time.Date,
}

const days_shown = 60

export query get(user: User, db: State, now: Now, crew_id: Text) -> OwnCalls {
  calls_of(db, user, crew_id, now)
}

pub fn calls_of(db: State, user: User, crew_id: Str, now: Moment) -> OwnCalls {
  record = access.own_record(db, user, crew_id)
  var trips = List<OwnTrip>()
  for row in db.trips.all_by(it => it.ends).after(now - 24h * days_shown).reversed() {
    if row.read(trip => db.involves(row.key(), trip, crew_id)) {
      trips.push(own_trip(db, user, row.key(), row.value(), crew_id, now))
    }
  }

  roster = rosters.of_person(db, user, crew_id, now)
  OwnCalls { crew_id, record, roster, days: days_shown, trips, today: time.date(now) }
}

fn own_trip(db: State, user: User, id: Text, trip: Trip, crew_id: Str, now: Moment) -> OwnTrip {
  OwnTrip {
    id,
    plan: trip.plan,
    status: trip.status(now),
    standing: standing_on(db, trip, crew_id, now),
    is_theirs: trip.is_held_by(crew_id),
    awarded_to: trip.award?.winner.name,
    calls: trip.calls.filter(call => call.crew_id == crew_id).map(call => OwnCall {
      outcome: call.outcome,
      at: call.stamp.at,
      by: names.who_did(db, call.stamp),
    }),
    concerns: concerns.of_person(db, user, id, crew_id),
    may_complain: concerns.complaint_refusal(db, user, id, trip, crew_id, is_first_hand: true)
      is none,
  }
}

fn standing_on(db: State, trip: Trip, crew_id: Str, now: Moment) -> Standing? {
  if trip.award is some(award) {
    if award.winner.id == crew_id { return award.winner.standing }
    return award.skipped.first_where(line => line.id == crew_id)?.standing
  }

  if trip.status(now) is not :open { return none }
  lineup.line_of(db, trip, crew_id, now)?.standing
}
