// Feeds call_order.stet from what's saved.
import ../share/call_terms { Line }
import ../share/roster_terms { Span }
import ../share/trip_terms { Plan, rested_by }
import ../share/crew_terms { Record }
import ./call_order { Candidate }
import ./evidence
import ./proper_order
import ./state { State }
import ./trip { Trip }

pub fn call_list(db: State, trip: Trip, now: Moment) -> List<Line> {
  from = trip.plan.starts
  call_list_among(db, candidates(db, from), from, trip, now)
}

// The board gathers `everyone` once, for all the trips that report at `from` or later.
pub fn call_list_among(
  db: State,
  everyone: [Candidate],
  from: Moment,
  trip: Trip,
  now: Moment,
) -> List<Line> {
  proved require is_everyone(db, everyone, from) and from <= trip.plan.starts

  // Each line tells the truth about its crew member.
  claim every line in result { is_true_of(line, db, trip, now) }
  claim every line in result { evidence.is_true_line(line, db, trip, now) }

  // Everyone who works in the trip's position is there once, by seniority, and nobody else is.
  claim every id: Text {
    (db.crew.row(id) is some(member) and evidence.is_listed(member.record, trip.plan))
      == any line in result { line.id == id }
  }

  claim evidence.is_ranked(result)

  prove every it in everyone {
    is_true_of(call_order.line(it, trip.plan, trip.calls, now), db, trip, now)
      and evidence.is_true_line(call_order.line(it, trip.plan, trip.calls, now), db, trip, now)
  } by {
    line_is_true(db, it, from, trip, now)
  }

  call_order.call_list(everyone, trip.plan, trip.calls, now)
}

proof fn line_is_true(db: State, it: Candidate, from: Moment, trip: Trip, now: Moment) {
  require db.crew.row(it.id)?.record == it.record and is_up_to_date(db, it, from)
  require from <= trip.plan.starts

  spec line = call_order.line(it, trip.plan, trip.calls, now)
  claim is_true_of(line, db, trip, now)
  claim evidence.is_true_line(line, db, trip, now)

  prove it.is_clear_for(trip.plan) == not proper_order.is_ruled_out(db, it.id, trip.plan)
  since = rested_by(trip.plan.starts)
  prove every span in it.spans {
    if proper_order.rules_out(span, trip.plan) { db.standing_spans(it.id, since).has(span) }
  }

  prove every held in it.held {
    if proper_order.are_too_close(held, trip.plan) { db.plans_held_by(it.id, since).has(held) }
  }

  if line.standing is :barred(bar) {
    prove if evidence.is_on_roster(bar, it.spans, trip.plan) {
      evidence.is_on_roster(bar, db.standing_spans(it.id, since), trip.plan)
    }

    prove if evidence.is_in_trips(bar, it.held, trip.plan) {
      evidence.is_in_trips(bar, db.plans_held_by(it.id, since), trip.plan)
    }
  }
}

// One person's line, if they're on the trip's call list.
pub fn line_of(db: State, trip: Trip, id: Text, now: Moment) -> Line? {
  claim if result is some(line) { line.id == id and evidence.is_true_line(line, db, trip, now) }

  record = db.crew_record(id)
  if not evidence.is_listed(record, trip.plan) { return none }
  call_order.line(candidate(db, id, record, trip.plan.starts), trip.plan, trip.calls, now)
}

// Those who were rung for a trip, and have since left the airline or moved to another position.
pub fn dropped(db: State, trip: Trip, now: Moment) -> List<Line> {
  claim every line in result {
    db.crew.row(line.id) is not none and proper_order.has_been_rung(trip.calls, line.id)
  }

  var lines = List<Line>()
  for id in Set.of(trip.calls.map(call => copy call.crew_id)) {
    invariant every line in lines {
      db.crew.row(line.id) is not none and proper_order.has_been_rung(trip.calls, line.id)
    }

    record = db.crew_record(id)
    if not evidence.is_listed(record, trip.plan) and proper_order.has_been_rung(trip.calls, id) {
      lines.push(call_order.line(Candidate { id, record }, trip.plan, trip.calls, now))
    }
  }

  lines
}

pub spec fn is_true_of(line: Line, db: State, trip: Trip, now: Moment) -> Bool {
  member = db.crew.row(line.id) else return false
  is_eligible = proper_order.is_fit_for(member.record, trip.plan)
    and not proper_order.is_ruled_out(db, line.id, trip.plan)
  line.seniority() == member.record.seniority()
    and (line.standing is :barred(_)) == not is_eligible
    and if is_eligible {
      (line.standing is :to_ring) == not proper_order.has_been_rung(trip.calls, line.id)
        and (line.standing is :accepted(_)) == proper_order.has_accepted(trip.calls, line.id)
        and line.standing.holds_place() == not proper_order.has_had_turn(trip.calls, line.id, now)
    }
}

// The whole crew list, with all that could rule anyone out of a trip that reports at `from` or
// later.
pub fn candidates(db: State, from: Moment) -> List<Candidate> {
  claim is_everyone(db, result, from)

  db.crew.all().to_list().map(((id, member)) => candidate(db, id, member.record, from))
}

fn candidate(db: State, id: Text, record: Record, from: Moment) -> Candidate {
  claim result.id == id and result.record == record and is_up_to_date(db, result, from)

  since = rested_by(from)
  Candidate { id, record, spans: db.standing_spans(id, since), held: db.plans_held_by(id, since) }
}

pub spec fn is_everyone(db: State, everyone: [Candidate], from: Moment) -> Bool {
  everyone.all_distinct(it => it.id)
    and (every it in everyone {
      db.crew.row(it.id)?.record == it.record and is_up_to_date(db, it, from)
    })
    and every id: Text {
      if db.crew.row(id) is not none {
        any it in everyone { it.id == id }
      }
    }
}

spec fn is_up_to_date(db: State, it: Candidate, from: Moment) -> Bool {
  (every span: Span {
    it.spans.has(span) == (db.has_standing(it.id, span) and span.ends > rested_by(from))
  })
    and every plan: Plan {
      it.held.has(plan) == (db.holds(it.id, plan) and plan.ends > rested_by(from))
    }
}
