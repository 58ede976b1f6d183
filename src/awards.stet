// Giving a trip to the person whose turn it is.
import calls
import server/backend { Tx }
import ../share/call_terms { Line }
import ../share/wording
import ./access
import ./call_order
import ./calling
import ./roster
import ./stamp { Stamp }
import ./state { State }
import ./trip { Award }

// The page names the person that it showed, so a screen that's behind can't award anyone else.
export mutation award(edit db: State, edit tx: Tx, trip_id: Text, crew_id: Text) {
  var trip = access.trip(db, tx.role, trip_id)
  calling.check_open(db, trip, tx.now)
  lines = roster.call_list(db, trip, tx.now)
  winner = calling.line_of(lines, crew_id)
  if call_order.next_step(lines) != :award(crew_id) { fail calls.invalid(why_not(winner, lines)) }

  skipped = lines.filter(line => line.seniority() < winner.seniority())
  trip.award = Award { winner, skipped, stamp: Stamp(tx) }
  db.trips.put(trip_id, trip)
}

fn why_not(person: Line, lines: [Line]) -> Text {
  match person.standing {
    :barred(bar) => "{person.name} isn't eligible for this trip. {wording.bar(bar)}."
    :accepted(_) => {
      first = lines.first_where(line => line.standing.holds_place()) else panic("they hold one")
      "{first.name} is senior to {person.name}, and comes first. {wording.standing(first.standing)}."
    }
    else => "{person.name} hasn't accepted this trip."
  }
}
