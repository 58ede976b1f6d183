// What someone sees first, which depends on their role.
import server/backend { Now, User }
import ./access
import ./board { Board }
import ./own_calls { OwnCalls }
import ./state { State }

pub type Home = desk(Board) | crew(OwnCalls) | unlinked

export query get(user: User, db: State, now: Now) -> Home {
  if access.may(user.role, :work_the_desk) { return :desk(board.at(db, now)) }
  crew_id = db.crew_accounts.get(user.id) else return :unlinked
  :crew(own_calls.calls_of(db, user, crew_id, now))
}
