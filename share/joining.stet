// Whether people can create their own accounts. If not, a supervisor has to invite each of them.
// To turn this on, `rules.leaves_lists_alone` would have to let a new account name itself.
pub const anyone_may_join = false
