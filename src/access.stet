// Who may do what. Queries and mutations ask these functions, and don't test the user themselves.
import calls
import ./roles { Role }

pub type Duty = work_the_desk | supervise

pub fn may(rank: Int, duty: Duty) -> Bool {
  match duty {
    :work_the_desk => rank >= Role.scheduler.rank()
    :supervise => rank >= Role.supervisor.rank()
  }
}

// A query passes `user.role`. A mutation passes `tx.role`, which is what the store's rules see.
pub fn permit(rank: Int, duty: Duty) {
  if may(rank, duty) { return }
  fail calls.forbidden(match duty {
    :work_the_desk => "Only the crew desk can do that."
    :supervise => "Only a supervisor can do that."
  })
}
