// Signing in, and a user's own account.
import calls
import server/backend { Password, Session, User }
import ./access
import ./roles { Role }
import ./state { database, State }

pub type UserName = state.UserName

pub data Me { name: Text, role: Role, works_the_desk: Bool, supervises: Bool }

export query me(user: User, db: State) -> Me {
  Me {
    name: db.names.get(user.id) else "",
    role: roles.with_rank(user.role),
    works_the_desk: access.may(user.role, :work_the_desk),
    supervises: access.may(user.role, :supervise),
  }
}

// Nobody joins without an invitation. This tells a stranger so, and the page never calls it.
export mutation join(
  edit _: Session,
  name: UserName,
  email: Text,
  password: Password,
  code: Text?,
) by anyone {
  safe to repeat

  _ = (name, email, password, code)  // They're only here so that such a request can be read.
  fail calls.forbidden("You need an invitation to join.")
}

export mutation sign_in(edit session: Session, email: Text, password: Password) by anyone {
  safe to repeat

  backend.sign_in(edit session, email, password, database)
}

export mutation change_password(
  edit session: Session,
  user: User,
  old_password: Password,
  new_password: Password,
) {
  backend.change_password(edit session, user, old_password, new_password, database, (_, _) => {})
}
