// The minimum rest before and after a trip. A change only affects trips that are opened after it.
import calls { Edit }
import server/backend { Tx, User }
import ../share/trip_terms { RestHours }
import ./access
import ./state { State }

export query hours(user: User, db: State) -> RestHours {
  access.permit(user.role, :supervise)
  db.rest_hours
}

export mutation set(edit db: State, edit tx: Tx, change: Edit<RestHours>) -> RestHours {
  access.permit(tx.role, :supervise)
  db.rest_hours = change.over(db.rest_hours)
  db.rest_hours
}
