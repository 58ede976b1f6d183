// How long someone has to return a call. A change only affects messages that are left after it.
import calls { Edit }
import server/backend { Tx, User }
import ../share/call_terms { ReplyMinutes }
import ./access
import ./state { State }

export query minutes(user: User, db: State) -> ReplyMinutes {
  access.permit(user.role, :supervise)
  db.reply_minutes
}

export mutation set(edit db: State, edit tx: Tx, change: Edit<ReplyMinutes>) -> ReplyMinutes {
  access.permit(tx.role, :supervise)
  db.reply_minutes = change.over(db.reply_minutes)
  db.reply_minutes
}
