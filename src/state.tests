// These tests break each rule in `State.rules` on purpose. The routes never do, so nothing else
// would notice if a rule were weakened or removed.
import ./access { Role }

fn is_allowed(before: State, role: Role, make_edit: fn(edit State)) -> Bool {
  var after = copy before, tx = saved_state.fake_tx("someone", Moment.epoch(), role.rank)
  make_edit(edit after)
  saved_state.run_rules(before, after, edit tx)
  tx.broken_rule is none
}

test "only an officer sets protection periods" {
  region = Region { name: "Europe", periods: [] }
  expect is_allowed(State {}, :officer, state => state.regions.put("eu", region))
  expect not is_allowed(State {}, :cataloger, state => state.regions.put("eu", region))
}
