// These tests break each rule in `State.rules` on purpose. The routes never do, so nothing else
// would notice if a rule were weakened or removed.

fn sample_state() -> State {
  var state = State {}
  state.accounts.put("asha", Account { name: "Asha", role: :student, token_hash: "hash" })
  state
}

fn is_allowed(make_edit: fn(edit State)) -> Bool {
  before = sample_state()
  var after = copy before, tx = saved_state.fake_tx("someone", Moment.epoch())
  make_edit(edit after)
  saved_state.run_rules(before, after, edit tx)
  tx.broken_rule is none
}

test "an account stays, and keeps its role" {
  expect is_allowed(state => _ = state.accounts.update("asha", row => { row.token_hash = none }))
  expect not is_allowed(state => _ = state.accounts.update("asha", row => { row.role = :teacher }))
  expect not is_allowed(state => state.accounts.remove("asha"))
}
