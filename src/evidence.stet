// The list that's saved with an award is the desk's evidence in a dispute. This says what makes it
// true, and the store checks each award against that. Like proper_order.stet, keep it apart from
// call_order.stet.
import time
import ../share/call_terms { Bar, Line, Standing }
import ../share/crew_terms { Record }
import ../share/roster_terms { Span }
import ../share/trip_terms { Plan, rested_by }
import ./proper_order
import ./state { State }
import ./trip { Award, Call, Trip }

// `db` and `trip` are as they were just before the award.
pub fn is_true(db: State, trip: Trip, award: Award) -> Bool {
  award.roster_version == db.roster_version
    and has_just_the_seniors(db, trip, award)
    and has_each_once_in_order(award.skipped)
    and has_true_lines(db, trip, award)
}

pub fn has_just_the_seniors(db: State, trip: Trip, award: Award) -> Bool {
  claim result
    == (db.crew.row(award.winner.id) is some(won) and every id: Text {
      if db.crew.row(id) is some(member) {
        (any line in award.skipped { line.id == id })
          == (is_listed(member.record, trip.plan)
            and proper_order.is_senior(member.record, won.record))
      }
    })

  winner = db.crew.get(award.winner.id) else return false
  skipped = Set.of(award.skipped.map(line => copy line.id))
  db.crew.all().to_list().all(((id, member)) => {
    skipped.has(id)
      == (is_listed(member.record, trip.plan)
        and proper_order.is_senior(member.record, winner.record))
  })
}

pub fn is_listed(record: Record, plan: Plan) -> Bool {
  record.position == plan.position and record.availability is not :left
}

// Nobody is on the list twice, or below someone who is junior to them.
pub spec fn is_ranked(lines: [Line]) -> Bool {
  lines.all_distinct(line => line.id) and every j in 0..lines.size {
    every i in 0..j { lines[i].seniority() <= lines[j].seniority() }
  }
}

fn has_each_once_in_order(lines: [Line]) -> Bool {
  claim if is_ranked(lines) { result }

  Set.of(lines.map(line => copy line.id)).size == lines.size
    and every i in 1..lines.size { lines[i - 1].seniority() <= lines[i].seniority() }
}

pub fn has_true_lines(db: State, trip: Trip, award: Award) -> Bool {
  is_true_line(award.winner, db, trip, award.stamp.at)
    and award.skipped.all(line => is_true_line(line, db, trip, award.stamp.at))
}

pub fn is_true_line(line: Line, db: State, trip: Trip, now: Moment) -> Bool {
  member = db.crew.get(line.id) else return false
  record = member.record
  if line.name != record.name or line.number != record.number or line.hired != record.hired {
    return false
  }

  (plan, since) = (trip.plan, rested_by(trip.plan.starts))
  match line.standing {
    :barred(bar) => is_on_record(bar, record, plan)
      or is_on_roster(bar, db.standing_spans(line.id, since), plan)
      or is_in_trips(bar, db.plans_held_by(line.id, since), plan)
    else => proper_order.is_fit_for(record, plan)
      and proper_order.is_free(db, line.id, plan)
      and is_in_log(line.standing, trip.calls, line.id, now)
  }
}

// Says whether someone's record bears out the reason that they weren't offered a trip.
pub fn is_on_record(bar: Bar, record: Record, plan: Plan) -> Bool {
  match bar {
    :other_position => record.position != plan.position
    :unavailable(status) => status == record.availability and status is not :volunteering
    :not_qualified => record.qualifications.all(held => held.aircraft != plan.aircraft)
    :qualification_ends(day) => day < time.date(plan.ends)
      and record.qualifications.any(
        held => held.aircraft == plan.aircraft and held.valid_through == day
      )
    :booked(_) | :rostered(_) | :near_duty(_) | :near_trip(_) => false
  }
}

// The same, for what stands on their roster.
pub fn is_on_roster(bar: Bar, spans: [Span], plan: Plan) -> Bool {
  match bar {
    :rostered(span) => spans.has(span) and span.overlaps(plan)
    :near_duty(span) =>
      spans.has(span) and proper_order.rules_out(span, plan) and not span.overlaps(plan)
    else => false
  }
}

// The same, for the trips that they hold.
pub fn is_in_trips(bar: Bar, held: [Plan], plan: Plan) -> Bool {
  match bar {
    :booked(number) => held.any(it => it.number == number and it.overlaps(plan))
    :near_trip(number) => held.any(it => {
      it.number == number and proper_order.are_too_close(it, plan) and not it.overlaps(plan)
    })
    else => false
  }
}

// Says whether someone's latest call bears out their standing, with its times.
pub fn is_in_log(standing: Standing, calls: [Call], crew_id: Str, now: Moment) -> Bool {
  latest = calls.last_where(call => call.crew_id == crew_id) else return standing is :to_ring
  match standing {
    :to_ring => latest.outcome is :reset
    :waiting(until) => latest.outcome == :message(until) and now < until
    :accepted(at) => latest.outcome is :accepted and at == latest.stamp.at
    :declined(at) => latest.outcome is :declined and at == latest.stamp.at
    :timed_out(at, until) =>
      latest.outcome == :message(until) and at == latest.stamp.at and until <= now
    :barred(_) => false
  }
}
