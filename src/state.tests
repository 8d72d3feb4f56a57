// These tests break each rule in `State.rules` on purpose. The routes never do, so nothing else
// would notice if a rule were weakened or removed.
import ./samples

const asha: (Text, Text) = ("week-1", "asha")

fn sample_state() -> State {
  var state = State {}
  state.accounts.put("asha", Account { name: "Asha", role: :student, token_hash: "hash" })
  state.exams.put("week-1", Frozen.of(samples.exam()))
  state.sittings.put(asha, Sitting { version: 1, terminals: ["desk-1"] })
  state
}

fn is_allowed(make_edit: fn(edit State)) -> Bool {
  before = sample_state()
  var after = copy before, tx = saved_state.fake_tx("someone", Moment.epoch())
  make_edit(edit after)
  saved_state.run_rules(before, after, edit tx)
  tx.broken_rule is none
}

test "an account stays, and keeps its role" {
  expect is_allowed(state => _ = state.accounts.update("asha", row => { row.token_hash = none }))
  expect not is_allowed(state => _ = state.accounts.update("asha", row => { row.role = :teacher }))
  expect not is_allowed(state => state.accounts.remove("asha"))
}

test "an exam never changes" {
  later = Frozen.of(Exam { ..samples.exam(), deadline: Moment.epoch() + 2h })
  expect is_allowed(state => state.exams.put("week-2", later))
  expect not is_allowed(state => state.exams.put("week-1", later))
  expect not is_allowed(state => state.exams.remove("week-1"))
}

test "a sitting stays, and keeps its version" {
  expect is_allowed(state => _ = state.sittings.update(asha, row => row.terminals.push("desk-2")))
  expect not is_allowed(state => _ = state.sittings.update(asha, row => { row.version = 2 }))
  expect not is_allowed(state => state.sittings.remove(asha))
}
