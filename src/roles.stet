// Each account has one role, which is saved as its rank (`user.role`). access.stet says what each
// role may do.

pub type Role = crew | scheduler | supervisor

// The gap is for roles that are added later, since a saved rank can't change its meaning.
pub table Role.rank(self) -> Int {
  :crew       => 0
  :scheduler  => 1
  :supervisor => 5
}

pub fn with_rank(rank: Int) -> Role {
  if rank >= Role.supervisor.rank() { return :supervisor }
  if rank >= Role.scheduler.rank() { :scheduler } else { :crew }
}
