// The aircraft types that the airline flies. Trips and qualifications pick from this list, so that
// nobody is skipped over a misspelled code.
import calls
import server/backend { Tx, User }
import ../share/codes { Code }
import ./access
import ./stamp { Stamp }
import ./state { State }

export query list(user: User, db: State) -> List<Text> {
  access.permit(user.role, :work_the_desk)
  db.fleet.all().keys()
}

export mutation add(edit db: State, edit tx: Tx, aircraft: Code) {
  access.permit(tx.role, :supervise)
  code = codes.tidy(aircraft)
  if db.fleet.has(code) {
    fail calls.invalid("The {code} is already in the fleet.", field: "aircraft")
  }

  db.fleet.insert(code, Stamp(tx))
}

export mutation remove(edit db: State, edit tx: Tx, aircraft: Code) {
  access.permit(tx.role, :supervise)
  db.fleet.remove(aircraft)
}
