// Looking back over a month of trips, and at whether they were awarded fairly.
import time
import server/backend { Now, User }
import ../share/concern_terms { Verdict }
import ../share/trip_terms { Plan, Status }
import ./access
import ./concerns { Shown }
import ./state { State }
import ./trip { Trip }

pub data Result { crew_name: Text, seniors_skipped: Int, verdict: Verdict }
pub data PastTrip { key id: Text, plan: Plan, status: Status, result: Result? }
pub data MonthOfTrips { month: time.YearMonth, trips: List<PastTrip> }

// Gives the trips that report in a month, or else in this one.
export query trips(user: User, db: State, now: Now, month: time.YearMonth?) -> MonthOfTrips {
  access.permit(user.role, :work_the_desk)
  shown = month else time.date(now).year_month()
  MonthOfTrips { month: shown, trips: trips_in(db, user, shown, now) }
}

fn trips_in(db: State, user: User, month: time.YearMonth, now: Moment) -> List<PastTrip> {
  (from, until) = (month.first_day().start_of_day(), month.last_day().start_of_day() + 24h)
  var listed = List<PastTrip>()
  for row in db.trips.all_by(it => it.starts).from(from).before(until) {
    verdict = concerns.verdict_of(concerns.on_trip(db, user, row.key()))
    listed.push(row.read(trip => past_trip(row.key(), trip, verdict, now)))
  }

  listed
}

fn past_trip(id: Text, trip: Trip, verdict: Verdict, now: Moment) -> PastTrip {
  result = trip.award.map(award => Result {
    crew_name: award.winner.name,
    seniors_skipped: award.skipped.size,
    verdict,
  })

  PastTrip { id, plan: trip.plan, status: trip.status(now), result }
}

pub data Case { key id: Text, plan: Plan, concern: Shown }

// `verdicts` and `ruled` are for the month's trips, but `waiting` is for those of any month.
pub data Fairness {
  month: time.YearMonth,
  verdicts: List<Verdict>,
  waiting: List<Case>,
  ruled: List<Case>,
  may_rule: Bool,
}

export query fairness(user: User, db: State, now: Now, month: time.YearMonth?) -> Fairness {
  access.permit(user.role, :work_the_desk)
  shown = month else time.date(now).year_month()
  listed = trips_in(db, user, shown, now)
  raised = listed.flat_map(trip => concerns.on_trip(db, user, trip.id))
  Fairness {
    month: shown,
    verdicts: listed.filter_map(trip => trip.result?.verdict),
    waiting: concerns.waiting(db).map(key => case_for(db, concerns.shown(db, user, key))),
    ruled: raised
      .filter(concern => concern.ruling is not none)
      .map(concern => case_for(db, concern)),
    may_rule: access.may(user.role, :supervise),
  }
}

fn case_for(db: State, concern: Shown) -> Case {
  plan =
    db.trips.read(concern.trip_id, trip => copy trip.plan) else panic("a trip is never deleted")
  Case { id: concern.id, plan, concern }
}

export query waiting_count(user: User, db: State) -> Int {
  access.permit(user.role, :work_the_desk)
  concerns.waiting(db).size
}
