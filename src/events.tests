import random
import ./exam { OptionNumber }
import ./selection { Selection }

const deadline = Moment.from_seconds(100)

fn event(second: Int, action: Action, sequence: Int = 0) -> Event {
  Event { at: Moment.from_seconds(second), sequence, action }
}

test "the last answer or clear stands, and a view leaves it alone" {
  expect final_response([], deadline) is none
  expect final_response([event(2, :answer(:option(3))), event(1, :answer(:option(4)))], deadline)
    == :option(3)
  expect final_response([event(2, :clear), event(1, :answer(:option(4)))], deadline) is none
  expect final_response(
    [event(1, :clear), event(2, :answer(:option(4))), event(3, :view)],
    deadline,
  ) == :option(4)
}

test "an action at the deadline is too late" {
  just_in_time = Event { at: deadline - 1us, sequence: 0, action: :answer(:option(1)) }
  late = event(each(100, 101, 99_999_999_999), each(Action.clear, Action.answer(:option(2))))
  expect final_response([just_in_time, late], deadline) == :option(1)
}

test "the sequence orders one instant's events, and no others" {
  expect final_response(
    [event(5, :answer(:option(1)), 8), event(5, :answer(:option(2)), 7)],
    deadline,
  ) == :option(1)
  expect final_response(
    [event(5, :answer(:option(1)), 8), event(6, :answer(:option(2)), 1)],
    deadline,
  ) == :option(2)
}

test "if two actions tie in time and sequence, an answer beats a clear or a lower option" {
  expect final_response(
    [event(5, :answer(:option(2))), event(5, each(Action.clear, Action.answer(:option(1))))],
    deadline,
  ) == :option(2)
}

fn ticks(options: [OptionNumber]) -> Answer {
  :options(Selection.of(options) else panic("that isn't a selection"))
}

test "in such a tie, any answer beats a clear, and the higher value or selection wins" {
  (lower, higher): (Answer, Answer) = each(
    (Answer.value(-999_999_999.999999), Answer.value(-7)),
    (Answer.value(-0.000001), Answer.value(0)),
    (ticks([1, 2, 3]), ticks([4])),
    (ticks([10]), ticks([1, 10])),
  )
  events = [event(5, :clear), event(5, :answer(lower)), event(5, :answer(higher))]
  expect final_response(events[..2], deadline) == lower
  expect final_response(events, deadline) == higher
}

// So few values make ties common.
type Second = Int where 98 <= it <= 101
type Counter = Int where 0 <= it <= 1

test "shuffled and repeated events give the same response" (
  drawn: List<(Second, Action, Counter)>,
  seed: Int,
) {
  events = drawn.map(((second, action, sequence)) => event(second, action, sequence))
  var arrived = events + events, rng = random.new(seed)
  rng.shuffle(edit arrived)
  expect final_response(arrived, deadline) == final_response(events, deadline)
}
