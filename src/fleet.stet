// The aircraft types that the airline flies. Trips and qualifications pick from this list, so that
// nobody is skipped over a misspelled code.
import calls
import server/backend { Tx, User }
import ../share/codes { Code }
import ./access
import ./stamp { Stamp }
import ./state { State }

export query list(user: User, db: State) -> List<Text> {
  access.permit(user.role, :work_the_desk)
  db.fleet.all().keys()
}

export mutation add(edit db: State, edit tx: Tx, aircraft: Code) {
  access.permit(tx.role, :supervise)
  code = codes.tidy(aircraft)
  if db.fleet.has(code) {
    fail calls.invalid("The {code} is already in the fleet.", field: "aircraft")
  }

  db.fleet.insert(code, Stamp(db, tx))
}

export mutation remove(edit db: State, edit tx: Tx, aircraft: Code) {
  access.permit(tx.role, :supervise)
  for member in db.crew.all().values() {
    if member.record.availability is not :left
        and member.record.qualification(aircraft) is not none {
      fail calls.invalid("{member.record.name} is still qualified on the {aircraft}.")
    }
  }

  for id in db.trip_ids_ending_after(tx.now) {
    trip = db.trip(id)
    if trip.cancellation is none and trip.plan.aircraft == aircraft {
      fail calls.invalid("Trip {trip.plan.number} is on the {aircraft}.")
    }
  }

  db.fleet.remove(aircraft)
}
