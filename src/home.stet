// What someone sees first, which depends on their role.
import server/backend { Now, User }
import ./access
import ./board { Board }
import ./state { State }

pub type Home = desk(Board) | unlinked

export query get(user: User, db: State, now: Now) -> Home {
  if access.may(user.role, :work_the_desk) { :desk(board.at(db, now)) } else { :unlinked }
}
