// Adds a student's events to their stored trails, and keeps their sitting in step with those.
import ./events { Event, final_response, Response }
import ./exam { Period, QuestionNumber }
import ./posted_events { Groups, is_grouped }
import ./state { comes_to, has_event, Sitting, Trail, Trails }

fn extended(take stored: Trail?, events: [Event]) -> Trail {
  var trail = stored else Trail { events: Set() }
  trail.events.extend(events)
  trail
}

spec fn count_new(stored: Trail?, events: [Event]) -> Int {
  extended(stored, events).events.size - (stored?.events.size else 0)
}

spec fn count_all_new(
  trails: Trails,
  exam_id: Str,
  student_id: Str,
  groups: [MapEntry<QuestionNumber, List<Event>>],
) -> Int {
  groups.sum(group => count_new(trails.row((exam_id, student_id, group.key)), group.value))
}

// A question's response, once its group of events has been added.
spec fn response_after(
  earlier: Response,
  stored: Trail?,
  groups: Groups,
  question: Int,
  deadline: Moment,
) -> Response {
  number = QuestionNumber.of(question) else return earlier
  group = groups.get(number) else return earlier
  if count_new(stored, group) == 0 { return earlier }
  final_response(extended(stored, group).events.keys(), deadline)
}

spec fn responses_after(
  earlier: [Response],
  trails: Trails,
  exam_id: Str,
  student_id: Str,
  groups: Groups,
  deadline: Moment,
) -> [Response] {
  range_list(0, earlier.size).map(index => {
    response_after(
      earlier[index],
      trails.row((exam_id, student_id, index + 1)),
      groups,
      index + 1,
      deadline,
    )
  })
}

spec fn mistimed_in(stored: Trail?, period: Period) -> Int {
  trail = stored else return 0
  trail.events.count(event => {
    event.action is :answer(_) | :clear
      and (event.at < period.starts_at or event.at >= period.deadline)
  })
}

// How many of a student's stored answers and clears are stamped outside the exam.
pub spec fn count_mistimed(
  trails: Trails,
  exam_id: Str,
  student_id: Str,
  question_count: Int,
  period: Period,
) -> Int {
  range_list(0, question_count)
    .sum(index => mistimed_in(trails.row((exam_id, student_id, index + 1)), period))
}

// Updates the sitting's `responses` and `mistimed` too, but leaves it to the caller to store that.
// Returns how many of the events weren't there already.
pub fn extend_trails(
  edit trails: Trails,
  edit sitting: Sitting,
  exam_id: Str,
  student_id: Str,
  groups: Groups,
  period: Period,
) -> Int {
  spec size = (old sitting).responses.size

  // The events are added to this student's trails, and no other trail is touched.
  claim every key: (Text, Text, Int) {
    every event: Event {
      has_event(trails, key, event)
        == (has_event(old trails, key, event)
          or (key.0 == exam_id
            and key.1 == student_id
            and QuestionNumber.of(key.2) is some(number)
            and is_grouped(groups, number, event)))
    }
  }

  claim every key: (Text, Text, Int) {
    (key.0 == exam_id and key.1 == student_id) or identical(trails.row(key), (old trails).row(key))
  }

  // A response is worked out afresh if its trail has changed, and otherwise it stays.
  claim sitting.responses.size == size
  claim every index, response in sitting.responses {
    trail = trails.row((exam_id, student_id, index + 1))
    if identical(trail, (old trails).row((exam_id, student_id, index + 1))) {
      response == (old sitting).responses[index]
    } else {
      comes_to(trail, period.deadline, response)
    }
  }

  claim sitting.mistimed - (old sitting).mistimed
    == count_mistimed(trails, exam_id, student_id, size, period)
      - count_mistimed(old trails, exam_id, student_id, size, period)
  claim 0 <= result <= groups.values().sum(group => group.size)
  claim if result == 0 {
    identical(trails, old trails) and sitting.responses == (old sitting).responses
  }

  // All that a receipt or a refusal shows follows from the arguments, which hold no answer key.
  // `privacy.receipt_hides_keys` rests on these two.
  claim result == count_all_new(old trails, exam_id, student_id, groups.entry_list())
  claim sitting.responses == responses_after(
    (old sitting).responses,
    old trails,
    exam_id,
    student_id,
    groups,
    period.deadline,
  )

  var added = 0
  for question, group in groups {
    invariant every key: (Text, Text, Int) {
      every event: Event {
        has_event(trails, key, event)
          == (has_event(old trails, key, event)
            or (key.0 == exam_id
              and key.1 == student_id
              and QuestionNumber.of(key.2) is some(number)
              and not _rest.has(number)
              and is_grouped(groups, number, event)))
      }
    }

    invariant every key: (Text, Text, Int) {
      (key.0 == exam_id and key.1 == student_id)
        or identical(trails.row(key), (old trails).row(key))
    }

    invariant every number: QuestionNumber {
      if _rest.has(number) {
        identical(
          trails.row((exam_id, student_id, number)),
          (old trails).row((exam_id, student_id, number)),
        )
      }
    }

    invariant sitting.responses.size == size
    invariant every index, response in sitting.responses {
      trail = trails.row((exam_id, student_id, index + 1))
      if identical(trail, (old trails).row((exam_id, student_id, index + 1))) {
        response == (old sitting).responses[index]
      } else {
        comes_to(trail, period.deadline, response)
      }
    }

    invariant sitting.mistimed - (old sitting).mistimed
      == count_mistimed(trails, exam_id, student_id, size, period)
        - count_mistimed(old trails, exam_id, student_id, size, period)
    invariant added + _rest.entry_list().sum(entry => entry.value.size)
      <= groups.entry_list().sum(entry => entry.value.size)
    invariant added > 0
      or (added == 0
        and identical(trails, old trails)
        and sitting.responses == (old sitting).responses)

    invariant added + count_all_new(old trails, exam_id, student_id, _rest.entry_list())
      == count_all_new(old trails, exam_id, student_id, groups.entry_list())
    invariant every index, earlier in (old sitting).responses {
      was = (old trails).row((exam_id, student_id, index + 1))
      sitting.responses[index]
        == if QuestionNumber.of(index + 1) is some(number) and _rest.has(number) {
          earlier
        } else {
          response_after(earlier, was, groups, index + 1, period.deadline)
        }
    }

    stored = trails.get((exam_id, student_id, question))
    known = stored?.events.size else 0
    counted = stored?.events.count(event => event.is_mistimed(period)) else 0
    trail = extended(stored, group)
    if trail.events.size == known { continue }

    added += trail.events.size - known
    sitting.mistimed += trail.events.count(event => event.is_mistimed(period)) - counted
    sitting.responses[question - 1] = final_response(trail.events.keys(), period.deadline)
    spec before = trails
    trails.put((exam_id, student_id, question), trail)
    proof sum_differs_at(
      range_list(0, size),
      question - 1,
      index => mistimed_in(before.row((exam_id, student_id, index + 1)), period),
      index => mistimed_in(trails.row((exam_id, student_id, index + 1)), period),
    )
  }

  added
}
