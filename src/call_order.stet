// Works out a trip's call list, and the next step. proper_order.stet says separately what makes
// an award fair, and the claims here tie the two together.
import time
import ../share/call_terms { Bar, Line, Standing, Step }
import ../share/crew_terms { Record }
import ../share/roster_terms { Span }
import ../share/trip_terms { Plan }
import ./evidence
import ./proper_order
import ./trip { Call }

// `spans` has what stands on their roster, and `held` has the trips that they hold.
pub data Candidate { id: Text, record: Record, spans: List<Span> = [], held: List<Plan> = [] }

pub spec fn Candidate.is_clear_for(self, plan: Plan) -> Bool {
  (every span in @spans { not proper_order.rules_out(span, plan) })
    and every held in @held { not proper_order.are_too_close(held, plan) }
}

spec fn Candidate.has_clash(self, reason: Bar, plan: Plan) -> Bool {
  evidence.is_on_roster(reason, @spans, plan) or evidence.is_in_trips(reason, @held, plan)
}

// Returns why someone can't be offered a trip, or none if they can.
pub fn bar(candidate: Candidate, plan: Plan) -> Bar? {
  claim (result is none)
    == (proper_order.is_fit_for(candidate.record, plan) and candidate.is_clear_for(plan))

  record = candidate.record
  if record.position != plan.position { return :other_position }
  if record.availability is not :volunteering { return :unavailable(record.availability) }
  held = record.qualification(plan.aircraft) else return :not_qualified
  if held.valid_through is some(last_day) and last_day < time.date(plan.ends) {
    return :qualification_ends(last_day)
  }

  clash(candidate, plan)
}

// An overlap comes before too little rest, and otherwise whatever starts first does.
fn clash(candidate: Candidate, plan: Plan) -> Bar? {
  claim (result is none) == candidate.is_clear_for(plan)
  claim if result is some(reason) { candidate.has_clash(reason, plan) }

  if first_trip(candidate, it => it.overlaps(plan)) is some(trip) { return :booked(trip.number) }
  if first_span(candidate, it => it.overlaps(plan)) is some(span) { return :rostered(span) }
  duty = first_span(candidate, it => {
    it.kind is :duty and gap(it.starts, it.ends, plan) < 1h * plan.rest_hours
  })

  trip = first_trip(candidate, it => {
    gap(it.starts, it.ends, plan) < 1h * max(it.rest_hours, plan.rest_hours)
  })

  match (duty, trip) {
    (some(span), some(held)) if span.starts < held.starts => :near_duty(span)
    (_, some(held)) => :near_trip(held.number)
    (some(span), none) => :near_duty(span)
    (none, none) => none
  }
}

fn first_span(candidate: Candidate, is_wanted: pure fn(Span) -> Bool) -> Span? {
  candidate.spans.filter(is_wanted).min_by(span => span.starts)
}

fn first_trip(candidate: Candidate, is_wanted: pure fn(Plan) -> Bool) -> Plan? {
  candidate.held.filter(is_wanted).min_by(held => held.starts)
}

// The time between a trip and something that comes before or after it.
fn gap(starts: Moment, ends: Moment, plan: Plan) -> Duration {
  max(plan.starts - ends, starts - plan.ends)
}

pub fn standing(candidate: Candidate, plan: Plan, calls: [Call], now: Moment) -> Standing {
  spec is_eligible =
    proper_order.is_fit_for(candidate.record, plan) and candidate.is_clear_for(plan)
  claim (result is :barred(_)) == not is_eligible
  claim (result is :to_ring)
    == (is_eligible and not proper_order.has_been_rung(calls, candidate.id))
  claim result.holds_place()
    == (is_eligible and not proper_order.has_had_turn(calls, candidate.id, now))
  claim (result is :accepted(_)) == (is_eligible and proper_order.has_accepted(calls, candidate.id))
  claim match result {
    :barred(reason) =>
      evidence.is_on_record(reason, candidate.record, plan) or candidate.has_clash(reason, plan)
    else => evidence.is_in_log(result, calls, candidate.id, now)
  }

  if bar(candidate, plan) is some(reason) { return :barred(reason) }
  latest = calls.last_where(call => call.crew_id == candidate.id) else return :to_ring
  match latest.outcome {
    :message(reply_by) if now < reply_by => :waiting(reply_by)
    :message(reply_by) => :timed_out(latest.stamp.at, reply_by)
    :declined => :declined(latest.stamp.at)
    :accepted => :accepted(latest.stamp.at)
    :reset => :to_ring
  }
}

pub fn line(candidate: Candidate, plan: Plan, calls: [Call], now: Moment) -> Line {
  Record { name, number, hired, .. } = candidate.record
  Line { id: candidate.id, name, number, hired, standing: standing(candidate, plan, calls, now) }
}

// Lists those who work in the trip's position, with the most senior first.
pub fn call_list(candidates: [Candidate], plan: Plan, calls: [Call], now: Moment) -> List<Line> {
  claim every j in 0..result.size {
    every i in 0..j { result[i].seniority() <= result[j].seniority() }
  }

  claim if candidates.all_distinct(it => it.id) { result.all_distinct(it => it.id) }
  claim every listed in result {
    any it in candidates {
      evidence.is_listed(it.record, plan) and listed == line(it, plan, calls, now)
    }
  }

  claim every it in candidates {
    if evidence.is_listed(it.record, plan) { result.has(line(it, plan, calls, now)) }
  }

  candidates
    .filter(it => it.record.position == plan.position and it.record.availability is not :left)
    .map(it => line(it, plan, calls, now))
    .sorted_by(it => it.seniority())
}

pub fn next_step(lines: [Line]) -> Step {
  // Only someone who has accepted gets the trip, and never ahead of anyone who holds their place.
  claim if result is :award(id) {
    any winner in lines {
      winner.id == id and winner.standing is :accepted(_) and every other in lines {
        if other.seniority() < winner.seniority() { not other.standing.holds_place() }
      }
    }
  }

  // Nobody is rung before a senior person who is still to be rung, or after one has said yes.
  claim if result is :ring(id) {
    any next in lines {
      next.id == id and next.standing is :to_ring and every other in lines {
        if other.seniority() < next.seniority() { other.standing is not :to_ring | :accepted(_) }
      }
    }
  }

  // The desk isn't stalled. It only waits for a reply that's due, and only gives up when it must.
  claim if result is :wait(_, _) {
    any other in lines { other.standing is :waiting(_) }
  }

  claim (result is :nobody_left) == (every other in lines { not other.standing.holds_place() })

  first = most_senior(lines, standing => standing.holds_place()) else return :nobody_left
  :waiting(first_until) = first.standing else {
    return if first.standing is :accepted(_) { :award(first.id) } else { :ring(first.id) }
  }

  // The desk rings on while it waits, until somebody says yes.
  next = most_senior(lines, standing => standing is :to_ring | :accepted(_))
  if next is some(person) and person.standing is :to_ring { return :ring(person.id) }
  :wait(last_deadline(lines, next) else first_until, next?.id)
}

fn most_senior(lines: [Line], is_wanted: pure fn(Standing) -> Bool) -> Line? {
  lines.filter(it => is_wanted(it.standing)).min_by(it => it.seniority())
}

// Returns when the last reply time runs out, among those who are senior to `ahead_of`.
fn last_deadline(lines: [Line], ahead_of: Line?) -> Moment? {
  lines
    .filter(it => not (ahead_of is some(limit) and it.seniority() > limit.seniority()))
    .filter_map(it => if it.standing is :waiting(until) { some(until) } else { none })
    .max()
}
