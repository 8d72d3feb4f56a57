// These tests break each rule in `State.rules` on purpose. The routes never do, so nothing else
// would notice if a rule were weakened or removed.
import ./events { Action }
import ./exam { Key }
import ./samples

const asha: (Text, Text) = ("week-1", "asha")

// Gives Asha these actions on the first question, a second apart.
fn set_trail(edit state: State, actions: [Action]) {
  events = List.filled_by(actions.size, index => {
    Event { at: Moment.from_seconds(index), sequence: index, action: actions[index] }
  })

  state.trails.put(("week-1", "asha", 1), Trail { events: Set.of(events) })
}

fn set_response(edit state: State, question: Int, response: Response) {
  _ = state.sittings.update(asha, row => { row.responses[question - 1] = response })
}

fn put_correction(edit state: State, number: Int, key: Key) {
  correction = Correction {
    question: 1,
    key,
    reason: "Misprint",
    teacher: "rao",
    at: Moment.epoch(),
  }

  state.corrections.put(("week-1", number), correction)
}

fn sample_state() -> State {
  var state = State {}
  state.accounts.put("asha", Account { name: "Asha", role: :student, token_hash: "hash" })
  state.exams.put("week-1", Frozen.of(samples.exam()))
  state.sittings.put(asha, Sitting {
    version: 1,
    terminals: ["desk-1"],
    responses: [:option(2), none, none],
  })

  set_trail(edit state, [:view, :answer(:option(2))])
  put_correction(edit state, 1, :bonus)
  state.exams.put("week-0", Frozen.of(samples.exam()))
  state.releases.put("week-0", samples.exam().deadline)
  state
}

fn is_allowed(now: Moment = Moment.epoch(), make_edit: fn(edit State)) -> Bool {
  is_allowed_from(sample_state(), now, make_edit)
}

fn is_allowed_from(before: State, now: Moment, make_edit: fn(edit State)) -> Bool {
  var after = copy before, tx = saved_state.fake_tx("someone", now)
  make_edit(edit after)
  saved_state.run_rules(before, after, edit tx)
  tx.broken_rule is none
}

test "an account stays, and keeps its role" {
  expect is_allowed(state => _ = state.accounts.update("asha", row => { row.token_hash = none }))
  expect not is_allowed(state => _ = state.accounts.update("asha", row => { row.role = :teacher }))
  expect not is_allowed(state => state.accounts.remove("asha"))
}

test "an exam never changes" {
  later = Frozen.of(Exam { ..samples.exam(), deadline: Moment.epoch() + 2h })
  expect is_allowed(state => state.exams.put("week-2", later))
  expect not is_allowed(state => state.exams.put("week-1", later))
  expect not is_allowed(state => state.exams.remove("week-1"))
}

test "a sitting stays, and keeps its version" {
  expect is_allowed(state => _ = state.sittings.update(asha, row => row.terminals.push("desk-2")))
  expect not is_allowed(state => _ = state.sittings.update(asha, row => { row.version = 2 }))
  expect not is_allowed(state => state.sittings.remove(asha))
}

test "no event is ever removed" {
  expect is_allowed(state => set_trail(edit state, [:view, :answer(:option(2)), :view]))
  expect not is_allowed(state => set_trail(edit state, [:answer(:option(2))]))
  expect not is_allowed(state => {
    state.trails.remove(("week-1", "asha", 1))
    set_response(edit state, 1, none)
  })
}

test "a response is what its events come to" {
  expect is_allowed(state => clear_first_answer(edit state))
  expect not is_allowed(state => set_trail(edit state, [:view, :answer(:option(2)), :clear]))
  expect not is_allowed(state => set_response(edit state, each(1, 2), :option(3)))
  expect not is_allowed(state => set_response(edit state, 1, none))
  expect not is_allowed(state => state.trails.put(("week-1", "unseated", 1), Trail {
    events: Set(),
  }))
}

test "corrections are only appended" {
  expect is_allowed(state => put_correction(edit state, 2, :dropped))
  expect not is_allowed(state => put_correction(edit state, each(0, 1, 3), :dropped))
  expect not is_allowed(state => state.corrections.remove(("week-1", 1)))
}

test "results are released after the deadline, and for good" {
  deadline = samples.exam().deadline
  expect is_allowed(deadline, state => state.releases.put("week-1", deadline))
  expect not is_allowed(deadline - 1ms, state => state.releases.put("week-1", deadline))
  expect not is_allowed(deadline, state => state.releases.remove("week-0"))
}

fn reopen(edit state: State) {
  _ = state.sittings.update(asha, row => { row.reopened = true })
}

fn clear_first_answer(edit state: State) {
  set_trail(edit state, [:view, :answer(:option(2)), :clear])
  set_response(edit state, 1, none)
}

test "only a reopened sitting changes after the release" {
  now = samples.exam().deadline
  var released = sample_state()
  released.releases.put("week-1", now)
  expect is_allowed_from(released, now, state => {
    set_trail(edit state, [:view, :answer(:option(2)), :view])
    _ = state.sittings.update(asha, row => { row.event_count += 1 })
  })

  expect not is_allowed_from(released, now, state => clear_first_answer(edit state))
  latecomer = Sitting { version: 1, terminals: ["desk-1"], responses: [none, none, none] }
  expect not is_allowed_from(
    released,
    now,
    state => state.sittings.put(("week-1", "bala"), latecomer),
  )

  expect not is_allowed_from(released, now, state => {
    reopen(edit state)
    clear_first_answer(edit state)
  })

  reopen(edit released)
  expect is_allowed_from(released, now, state => clear_first_answer(edit state))
}
