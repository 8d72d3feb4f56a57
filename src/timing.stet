// How long a student spent on each question.
import ./events { Event }

// `trails` has each question's events, and the result has its milliseconds. Any event puts the
// student on its question until their next event, and only time during the exam counts. Nothing
// counts after their last event, since they may have left.
pub fn time_spent(trails: [List<Event>], starts_at: Moment, deadline: Moment) -> List<Int> {
  require starts_at < deadline
  claim result.size == trails.size and result.all(ms => ms >= 0)
  claim result.sum() <= deadline.ms() - starts_at.ms()

  var spent = List.filled(trails.size, 0), since: Int = starts_at.ms(), current: Int? = none
  for (at, _, index) in timeline(trails) {
    until = Int(at.ms()).clamp(since, deadline.ms())
    if current is some(shown) { spent[shown] += until - since }
    since = until
    current = index
  }

  spent
}

// Each event's time, sequence and trail, in order.
fn timeline(trails: [List<Event>]) -> List<(Moment, Int, Int)> {
  var steps = List<(Moment, Int, Int)>()
  for index, events in trails {
    for event in events { steps.push((event.at, event.sequence, index)) }
  }

  steps.sort()
  steps
}
