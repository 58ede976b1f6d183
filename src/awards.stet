// Giving a trip to the person whose turn it is.
import calls
import server/backend { Tx }
import ../share/call_terms { Line }
import ../share/wording
import ./access
import ./audit/at_award
import ./call_order
import ./calling
import ./concern { Concern, ConcernKey }
import ./concerns
import ./doubt
import ./evidence
import ./proper_order
import ./lineup
import ./stamp { Stamp }
import ./state { State }
import ./trip { Award, Trip }

// The page names the person that it showed, so a screen that's behind can't award anyone else.
export mutation award(edit db: State, edit tx: Tx, trip_id: Text, crew_id: Text) {
  var trip = access.trip(db, tx.role, trip_id)
  calling.check_open(db, trip, tx.now)
  trip.award = award_to(db, trip, crew_id, Stamp(db, tx))
  displaced = at_award.displaced_while_open(db, trip_id, trip)
  db.trips.put(trip_id, trip)
  concerns.raise(edit db, edit tx, displaced)
  prove every key: ConcernKey {
    identical(db.concerns.row(key), (old db).concerns.row(key))
      or doubt.is_added(old db, db, key, Concern {
        cause: :changed_while_open,
        stamp: Stamp(db, tx),
      })
      or doubt.is_added(old db, db, key, Concern {
        cause: :rostered_while_open,
        stamp: Stamp(db, tx),
      })
  }
}

fn award_to(db: State, trip: Trip, crew_id: Text, stamp: Stamp) -> Award {
  proved require stamp.at < trip.plan.starts
  claim if succeeds {
    result.winner.id == crew_id
      and result.stamp == stamp
      and result.roster_version == db.roster_version
      and not proper_order.is_ruled_out(db, crew_id, trip.plan)
      and proper_order.allows_award(db, trip, crew_id, stamp.at)
  }

  claim if succeeds { evidence.is_true(db, trip, result) }
  claim if succeeds {
    every id: Text {
      if db.trips.row(id) is some(other) and other.is_held_by(crew_id) {
        not other.plan.overlaps(trip.plan)
      }
    }
  }

  lines = lineup.call_list(db, trip, stamp.at)
  winner = calling.line_of(lines, crew_id)
  if call_order.next_step(lines) != :award(crew_id) {
    fail calls.invalid(why_not(winner, lines, stamp.at))
  }

  // Whoever is senior on the crew list is above the winner on the call list, so has had their turn.
  spec record = (db.crew.row(crew_id) else never).record
  prove winner.seniority() == record.seniority()
  prove every line in lines {
    if db.crew.row(line.id) is some(member) and proper_order.is_senior(member.record, record) {
      line.seniority() < winner.seniority()
    }
  }

  prove every id in proper_order.eligible_seniors(db, trip.plan, record) {
    proper_order.has_had_turn(trip.calls, id, stamp.at)
  }

  skipped = lines_above(lines, winner)
  prove every id: Text {
    if db.crew.row(id) is some(member) {
      (any line in skipped { line.id == id })
        == (evidence.is_listed(member.record, trip.plan)
          and proper_order.is_senior(member.record, record))
    }
  }

  made = Award { winner, skipped, stamp, roster_version: db.roster_version }
  prove evidence.has_true_lines(db, trip, made)
  prove evidence.has_just_the_seniors(db, trip, made)
  made
}

fn lines_above(lines: [Line], winner: Line) -> List<Line> {
  proved require evidence.is_ranked(lines)
  claim every line in result { lines.has(line) and line.seniority() < winner.seniority() }
  claim every line in lines {
    if line.seniority() < winner.seniority() { result.has(line) }
  }

  claim evidence.is_ranked(result)

  lines.filter(line => line.seniority() < winner.seniority())
}

fn why_not(person: Line, lines: [Line], now: Moment) -> Text {
  match person.standing {
    :barred(bar) => "{person.name} isn't eligible for this trip. {wording.bar(bar)}."
    :accepted(_) => {
      first = lines.first_where(line => line.standing.holds_place()) else panic("they hold one")
      standing = wording.standing(first.standing, now)
      "{first.name} is senior to {person.name}, and comes first. {standing}."
    }
    else => "{person.name} hasn't accepted this trip."
  }
}
