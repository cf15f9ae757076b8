// These tests break each rule in `State.rules` on purpose. The routes never do, so nothing else
// would notice if a rule were weakened or removed.

const drill = Machine { kind: :drill, level_db: 90 }

fn is_allowed(before: State, role: Int, make_edit: fn(edit State)) -> Bool {
  var after = copy before, tx = saved_state.fake_tx("ann", Moment.epoch(), role)
  make_edit(edit after)
  saved_state.run_rules(before, after, edit tx)
  tx.broken_rule is none
}

fn add_machines(edit state: State, count: Int) {
  for i in 0..count { state.machines.put("m{i}", drill) }
}

test "only the manager changes the figures" {
  role = each(0..=manager_role)
  expect is_allowed(State {}, role, state => add_machines(edit state, 1)) == (role == manager_role)
}

test "the site stays within its size limits" {
  extra = each(0, 1)
  fits = extra == 0
  expect is_allowed(State {}, manager_role, state => add_machines(edit state, 200 + extra)) == fits
}
