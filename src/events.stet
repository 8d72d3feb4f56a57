// What a student did on one question, and the final response that it comes to.
import ./answer { Answer }
import ./exam { Period }

pub type Action = view | answer(Answer) | clear

// `at` is by the terminal's clock, and `sequence` is its counter, which orders one instant's
// events.
pub data Event { at: Moment, sequence: Int, action: Action }

// The answer that stands, or none for a blank.
pub type Response = Answer?

fn Action.response(self) -> Response {
  match self {
    :answer(given) => given
    :view | :clear => none
  }
}

// A sign that the terminal's clock is wrong. A view earns nothing, so its time doesn't matter here.
pub fn Event.is_mistimed(self, period: Period) -> Bool {
  @action is not :view and not (period.starts_at <= @at < period.deadline)
}

// A faulty terminal can give two events one time and sequence. The higher answer then wins, so
// that the order of arrival never does.
fn Event.is_later_than(self, other: Event) -> Bool {
  if @at != other.at { return @at > other.at }
  if @sequence != other.sequence { return @sequence > other.sequence }
  (@action.response()?.code() else 0) > (other.action.response()?.code() else 0)
}

spec fn counts(event: Event, deadline: Moment) -> Bool {
  event.at < deadline and event.action is not :view
}

spec fn is_last(event: Event, events: [Event], deadline: Moment) -> Bool {
  counts(event, deadline) and every other in events {
    if counts(other, deadline) {
      other.at < event.at or (other.at == event.at and other.sequence <= event.sequence)
    }
  }
}

fn last_action(events: [Event], deadline: Moment) -> Event? {
  claim (result is none) == every event in events { not counts(event, deadline) }
  claim if result is some(last) {
    events.has(last) and counts(last, deadline) and every event in events {
      if counts(event, deadline) { not event.is_later_than(last) }
    }
  }

  var last: Event? = none
  for event in events {
    if event.at >= deadline or event.action is :view { continue }
    if last is some(earlier) and not event.is_later_than(earlier) { continue }
    last = event
  }

  last
}

pub fn final_response(events: [Event], deadline: Moment) -> Response {
  // An answer is scored only if giving it was the last action before the deadline.
  claim if result is some(given) {
    any event in events {
      event.action == :answer(given) and is_last(event, events, deadline)
    }
  }

  // A blank means that there was no such action, or that the last was a clear.
  claim if result is none {
    (every event in events { not counts(event, deadline) })
      or any event in events { event.action is :clear and is_last(event, events, deadline) }
  }

  (try last_action(events, deadline)).action.response()
}

// Order, repeats, views and late events make no difference.
pub proof fn arrival_is_ignored(a: [Event], b: [Event], deadline: Moment) {
  require every event in a {
    if counts(event, deadline) { b.has(event) }
  }

  require every event in b {
    if counts(event, deadline) { a.has(event) }
  }

  claim final_response(a, deadline) == final_response(b, deadline)
}
