// How long a student spent on each question.
import ./events { Event }

// An event's time, its sequence and the index of its question.
type Step = (Moment, Int, Int)

spec fn steps_of(trails: [List<Event>], count: Int) -> [Step] {
  if not 0 < count <= trails.size { return [] }
  steps_of(trails, count - 1)
    + trails[count - 1].map(event => (event.at, event.sequence, count - 1))
}

spec fn during(at: Moment, starts_at: Moment, deadline: Moment) -> Int {
  max(starts_at.ms(), min(at.ms(), deadline.ms()))
}

// Adds up the gaps that follow one question's events, as far as they're within the exam.
spec fn time_on(index: Int, steps: [Step], starts_at: Moment, deadline: Moment) -> Int {
  if steps.size < 2 { return 0 }
  (from, to) = (steps[steps.size - 2], steps[steps.size - 1])
  gap = during(to.0, starts_at, deadline) - during(from.0, starts_at, deadline)
  time_on(index, steps[..steps.size - 1], starts_at, deadline)
    + if from.2 == index { gap } else { 0 }
}

pub spec fn are_times(
  spent: [Int],
  trails: [List<Event>],
  starts_at: Moment,
  deadline: Moment,
) -> Bool {
  spent.size == trails.size and any steps: List<Step> {
    steps.is_sorted()
      and is_permutation(steps, steps_of(trails, trails.size))
      and every index, ms in spent { ms == time_on(index, steps, starts_at, deadline) }
  }
}

// `trails` has each question's events, and the result has its milliseconds. Any event puts the
// student on its question until their next event, and only time during the exam counts. Nothing
// counts after their last event, since they may have left.
pub fn time_spent(trails: [List<Event>], starts_at: Moment, deadline: Moment) -> List<Int> {
  require starts_at < deadline
  claim result.size == trails.size and result.all(ms => ms >= 0)
  claim result.sum() <= deadline.ms() - starts_at.ms()
  claim are_times(result, trails, starts_at, deadline)

  steps = timeline(trails)
  var spent = List.filled(trails.size, 0), since: Int = starts_at.ms(), current: Int? = none
  for done, (at, _, index) in steps {
    invariant if done == 0 {
      current is none and since == starts_at.ms()
    } else {
      current == steps[done - 1].2 and since == during(steps[done - 1].0, starts_at, deadline)
    }

    invariant every question, ms in spent {
      ms == time_on(question, steps[..done], starts_at, deadline)
    }

    until = Int(at.ms()).clamp(since, deadline.ms())
    if current is some(shown) { spent[shown] += until - since }
    since = until
    current = index
  }

  spent
}

fn timeline(trails: [List<Event>]) -> List<Step> {
  claim result.is_sorted() and is_permutation(result, steps_of(trails, trails.size))

  var steps = List<Step>()
  for index, events in trails {
    invariant steps == steps_of(trails, index)

    for event in events { steps.push((event.at, event.sequence, index)) }
  }

  steps.sort()
  steps
}
