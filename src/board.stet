// The desk's overview of the trips that aren't over yet.
import ../share/call_terms { Line, Step }
import ../share/trip_terms { Plan, rested_by }
import ../share/wording
import ./call_order { Candidate }
import ./lineup
import ./state { State }
import ./trip { Award }

// `advice` is the step in words, and `progress` says how far down the list the desk has got.
pub data OpenTrip { key id: Text, plan: Plan, step: Step, advice: Text, progress: Text }

// `problem` is set if the crew list or their roster now says that they can't fly it.
pub data CoveredTrip { key id: Text, plan: Plan, crew_name: Text, problem: Text? }

// It has reached its report time with no award.
pub data MissedTrip { key id: Text, plan: Plan }

// Each list has the earliest report time first.
pub data Board {
  now: Moment,
  needs_setting_up: Bool,
  open: List<OpenTrip> = [],
  covered: List<CoveredTrip> = [],
  missed: List<MissedTrip> = [],
}

pub fn at(db: State, now: Moment) -> Board {
  var board = Board { now, needs_setting_up: db.fleet.size() == 0 or db.crew.size() == 0 }
  everyone = lineup.candidates(db, now)
  for id in db.trip_ids_ending_after(now) {
    trip = db.trip(id)
    if trip.cancellation is not none { continue }
    if trip.award is some(award) {
      board.covered.push(covered(db, id, trip.plan, award))
    } else if trip.status(now) is :open {
      lines = lineup.call_list_among(db, everyone, now, trip, now)
      board.open.push(open(id, trip.plan, lines, now))
    } else {
      board.missed.push(MissedTrip { id, plan: trip.plan })
    }
  }

  board.open.sort_by(trip => trip.plan.starts)
  board.covered.sort_by(trip => trip.plan.starts)
  board.missed.sort_by(trip => trip.plan.starts)
  board
}

fn open(id: Str, plan: Plan, lines: [Line], now: Moment) -> OpenTrip {
  step = call_order.next_step(lines)
  OpenTrip { id, plan, step, advice: wording.step(step, lines, now), progress: progress(lines) }
}

fn progress(lines: [Line]) -> Text {
  counts: List<(Int, Text)> = [
    (lines.count(line => line.standing is :declined(_)), "declined"),
    (lines.count(line => line.standing is :timed_out(_, _)), "out of time"),
    (lines.count(line => line.standing is :waiting(_)), "to reply"),
    (lines.count(line => line.standing is :accepted(_)), "accepted"),
    (lines.count(line => line.standing is :to_ring), "not rung"),
  ]

  parts = counts.filter(((count, _)) => count > 0).map(((count, what)) => "{count} {what}")
  if parts.is_empty() { "Nobody is eligible" } else { parts.join(" · ") }
}

fn covered(db: State, id: Str, plan: Plan, award: Award) -> CoveredTrip {
  var record = db.crew_record(award.winner.id)

  // Coming off the volunteer list doesn't give back a trip that's already been taken.
  if record.availability is :not_volunteering { record.availability = :volunteering }
  spans = db.standing_spans(award.winner.id, rested_by(plan.starts))
  bar = call_order.bar(Candidate { id: award.winner.id, record, spans }, plan)
  CoveredTrip { id, plan, crew_name: record.name, problem: bar.map(it => wording.bar(it)) }
}
