// These tests break each rule in `State.rules` on purpose. The mutations never do, so nothing else
// would notice if a rule were weakened or removed.

const noon = Moment.from_seconds(1_803_902_400)  // on March 1, 2027

fn stamp() -> Stamp { Stamp { by: "sam", at: noon } }

// Returns the rule that Sam would break by making this edit at noon, if there is one.
fn broken_by(role: Role, before: State, make_edit: fn(edit State)) -> Text? {
  var after = copy before, tx = saved_state.fake_tx("sam", noon, role.rank())
  make_edit(edit after)
  saved_state.run_rules(before, after, edit tx)
  tx.broken_rule.map(error => "{error.text()}")
}

test "only a supervisor names someone else" {
  expect broken_by(:supervisor, State {}, db => db.names.put("ann", "Ann")) is none
  expect broken_by(:scheduler, State {}, db => db.names.put("ann", "Ann"))
    == "only a supervisor names someone else"
}

test "only a supervisor changes the fleet" {
  expect broken_by(:supervisor, State {}, db => db.fleet.put("A320", stamp())) is none
  expect broken_by(:scheduler, State {}, db => db.fleet.put("A320", stamp()))
    == "only a supervisor changes the fleet"
}
