// The route by which terminals post what students did.
import error
import json { Json }
import server/http { Request, Response }
import server/verbs { Verbs }
import ./access { Terminal }
import ./events { Event, final_response }
import ./exam { QuestionNumber }
import ./moves { is_after_move }
import ./names { Handle }
import ./posted_events { by_question, is_grouped, is_kept, is_possible, PostedEvent }
import ./state { comes_to, database, has_event, Sitting, State, Trail, Trails }

// Nine a second for three hours. It only keeps a broken terminal from filling the disk.
const max_events_per_sitting = 100_000

pub fn add_routes(edit router: http.Router<Text>) {
  router.with(http.Options { max_body: 1 << 20 }, group => {
    group.write("POST /exams/:exam_id/sittings/:student_id/events", upload)
  })
}

pub data Upload is Json { events: List<PostedEvent> }

// Whether the stored events are those that were there before and those that were posted from
// before any cut-off, each under its own exam, student and question.
spec fn has_recorded(
  before: State,
  after: State,
  exam_id: Str,
  student_id: Str,
  posted: [PostedEvent],
  cut_off: Moment?,
) -> Bool {
  version = before.version_given(exam_id, student_id) else return false
  every key: (Text, Text, Int) {
    every event: Event {
      has_event(after.trails, key, event)
        == (has_event(before.trails, key, event)
          or (key.0 == exam_id
            and key.1 == student_id
            and is_kept(posted, cut_off, version, key.2, event)))
    }
  }
}

spec fn are_possible(state: State, exam_id: Str, student_id: Str, posted: [PostedEvent]) -> Bool {
  version = state.version_given(exam_id, student_id) else return false
  exam = state.exams.row(exam_id) else return false
  kinds = exam.questions.map(question => question.kind)
  every it in posted { is_possible(it, version, kinds) }
}

spec fn is_acceptable(state: State, exam_id: Str, student_id: Str, posted: [PostedEvent]) -> Bool {
  sitting = state.sittings.row((exam_id, student_id)) else return false
  sitting.event_count + posted.size <= 100_000 and are_possible(state, exam_id, student_id, posted)
}

fn extended(take stored: Trail?, events: [Event]) -> Trail {
  var trail = stored else Trail { events: Set() }
  trail.events.extend(events)
  trail
}

spec fn count_new(stored: Trail?, events: [Event]) -> Int {
  extended(stored, events).events.size - (stored?.events.size else 0)
}

spec fn count_all_new(
  trails: Trails,
  exam_id: Str,
  student_id: Str,
  groups: [MapEntry<QuestionNumber, List<Event>>],
) -> Int {
  groups.sum(group => count_new(trails.row((exam_id, student_id, group.key)), group.value))
}

// A question's response, once its group of events has been added.
spec fn response_after(
  earlier: events.Response,
  stored: Trail?,
  groups: Map<QuestionNumber, List<Event>>,
  question: Int,
  deadline: Moment,
) -> events.Response {
  number = QuestionNumber.of(question) else return earlier
  group = groups.get(number) else return earlier
  if count_new(stored, group) == 0 { return earlier }
  final_response(extended(stored, group).events.keys(), deadline)
}

spec fn responses_after(
  earlier: [events.Response],
  trails: Trails,
  exam_id: Str,
  student_id: Str,
  groups: Map<QuestionNumber, List<Event>>,
  deadline: Moment,
) -> [events.Response] {
  range_list(0, earlier.size).map(index => {
    stored = trails.row((exam_id, student_id, index + 1))
    response_after(earlier[index], stored, groups, index + 1, deadline)
  })
}

spec fn are_in_step(
  trails: Trails,
  responses: [events.Response],
  exam_id: Str,
  student_id: Str,
  deadline: Moment,
) -> Bool {
  every index, response in responses {
    comes_to(trails.row((exam_id, student_id, index + 1)), deadline, response)
  }
}

spec fn mistimed_in(stored: Trail?, starts_at: Moment, deadline: Moment) -> Int {
  trail = stored else return 0
  trail.events.count(event => {
    event.action is :answer(_) | :clear and (event.at < starts_at or event.at >= deadline)
  })
}

// How many of a student's stored answers and clears are stamped outside the exam.
spec fn count_mistimed(
  trails: Trails,
  exam_id: Str,
  student_id: Str,
  question_count: Int,
  starts_at: Moment,
  deadline: Moment,
) -> Int {
  range_list(0, question_count)
    .sum(index => mistimed_in(trails.row((exam_id, student_id, index + 1)), starts_at, deadline))
}

// Whether a sitting's `mistimed` has moved with its stored events, and its `last_changed_at` with
// its responses. One that was saved before it had those may have events that it never counted.
spec fn has_noted(before: State, after: State, exam_id: Str, student_id: Str, now: Moment) -> Bool {
  exam = before.exams.row(exam_id) else return false
  was = before.sittings.row((exam_id, student_id)) else return false
  sitting = after.sittings.row((exam_id, student_id)) else return false
  (size, starts_at, deadline) = (was.responses.size, exam.starts_at, exam.deadline)
  sitting.mistimed - was.mistimed
      == count_mistimed(after.trails, exam_id, student_id, size, starts_at, deadline)
        - count_mistimed(before.trails, exam_id, student_id, size, starts_at, deadline)
    and sitting.last_changed_at
      == if sitting.responses == was.responses { was.last_changed_at } else { some(now) }
}

// Adds the events to their trails, works out those questions' responses afresh, and adds the new
// events that are mistimed to that count. Returns how many of the events weren't there already.
fn extend_trails(
  edit trails: Trails,
  edit responses: List<events.Response>,
  edit mistimed: Int,
  exam_id: Str,
  student_id: Str,
  groups: Map<QuestionNumber, List<Event>>,
  starts_at: Moment,
  deadline: Moment,
) -> Int {
  claim result == count_all_new(old trails, exam_id, student_id, groups.entry_list())
  claim 0 <= result <= groups.values().sum(group => group.size)
  claim if result == 0 { identical(trails, old trails) and responses == old responses }
  claim responses.size == old responses.size
  claim responses
    == responses_after(old responses, old trails, exam_id, student_id, groups, deadline)
  claim mistimed - old mistimed
    == count_mistimed(trails, exam_id, student_id, responses.size, starts_at, deadline)
      - count_mistimed(old trails, exam_id, student_id, responses.size, starts_at, deadline)
  claim if are_in_step(old trails, old responses, exam_id, student_id, deadline) {
    are_in_step(trails, responses, exam_id, student_id, deadline)
  }

  claim every key: (Text, Text, Int) {
    (key.0 == exam_id and key.1 == student_id) or identical(trails.row(key), (old trails).row(key))
  }

  claim every key: (Text, Text, Int) {
    every event: Event {
      has_event(trails, key, event)
        == (has_event(old trails, key, event)
          or (key.0 == exam_id
            and key.1 == student_id
            and QuestionNumber.of(key.2) is some(number)
            and is_grouped(groups, number, event)))
    }
  }

  var added = 0
  for question, group in groups {
    invariant every key: (Text, Text, Int) {
      (key.0 == exam_id and key.1 == student_id)
        or identical(trails.row(key), (old trails).row(key))
    }

    invariant every number: QuestionNumber {
      if _rest.has(number) {
        identical(
          trails.row((exam_id, student_id, number)),
          (old trails).row((exam_id, student_id, number)),
        )
      }
    }

    invariant responses.size == old responses.size
    invariant every index, earlier in old responses {
      was = (old trails).row((exam_id, student_id, index + 1))
      responses[index]
        == if QuestionNumber.of(index + 1) is some(number) and _rest.has(number) {
          earlier
        } else {
          response_after(earlier, was, groups, index + 1, deadline)
        }
    }

    invariant mistimed - old mistimed
      == count_mistimed(trails, exam_id, student_id, responses.size, starts_at, deadline)
        - count_mistimed(old trails, exam_id, student_id, responses.size, starts_at, deadline)
    invariant if are_in_step(old trails, old responses, exam_id, student_id, deadline) {
      are_in_step(trails, responses, exam_id, student_id, deadline)
    }

    invariant added > 0
      or (added == 0 and identical(trails, old trails) and responses == old responses)
    invariant added + _rest.entry_list().sum(entry => entry.value.size)
      <= groups.entry_list().sum(entry => entry.value.size)
    invariant added + count_all_new(old trails, exam_id, student_id, _rest.entry_list())
      == count_all_new(old trails, exam_id, student_id, groups.entry_list())
    invariant every key: (Text, Text, Int) {
      every event: Event {
        has_event(trails, key, event)
          == (has_event(old trails, key, event)
            or (key.0 == exam_id
              and key.1 == student_id
              and QuestionNumber.of(key.2) is some(number)
              and not _rest.has(number)
              and is_grouped(groups, number, event)))
      }
    }

    stored = trails.get((exam_id, student_id, question))
    known = stored?.events.size else 0
    counted = stored?.events.count(event => event.is_mistimed(starts_at, deadline)) else 0
    trail = extended(stored, group)
    if trail.events.size == known { continue }

    added += trail.events.size - known
    mistimed += trail.events.count(event => event.is_mistimed(starts_at, deadline)) - counted
    responses[question - 1] = final_response(trail.events.keys(), deadline)
    spec before = trails
    trails.put((exam_id, student_id, question), trail)
    proof sum_differs_at(
      range_list(0, responses.size),
      question - 1,
      index => mistimed_in(before.row((exam_id, student_id, index + 1)), starts_at, deadline),
      index => mistimed_in(trails.row((exam_id, student_id, index + 1)), starts_at, deadline),
    )
  }

  added
}

// Returns how many of the events weren't there already.
fn record(
  edit state: State,
  exam_id: Str,
  student_id: Str,
  posted: [PostedEvent],
  cut_off: Moment?,
  now: Moment,
) -> Int {
  claim if succeeds { are_possible(old state, exam_id, student_id, posted) }
  claim if succeeds {
    has_recorded(old state, state, exam_id, student_id, posted, cut_off)
  }

  claim if succeeds { has_noted(old state, state, exam_id, student_id, now) }

  claim if succeeds and (old state).is_valid() { state.is_valid() }

  // Only the events that were added use up the sitting's room.
  claim if succeeds and (old state).sittings.row((exam_id, student_id)) is some(before) {
    state.sittings.row((exam_id, student_id))?.event_count == before.event_count + result
  }

  // However late it is, an upload of possible events is only refused if the sitting is full.
  claim if is_acceptable(old state, exam_id, student_id, posted) { succeeds }

  exam = state.exam(exam_id)
  var sitting = state.sitting(exam_id, student_id)
  groups = by_question(posted, cut_off, exam.value.version(sitting.version), exam.value.kinds())
  earlier = copy sitting.responses
  added = extend_trails(
    edit state.trails,
    edit sitting.responses,
    edit sitting.mistimed,
    exam_id,
    student_id,
    groups,
    exam.starts_at,
    exam.deadline,
  )
  if sitting.responses != earlier {
    sitting.last_changed_at = now
    if state.releases.has(exam_id) { sitting.changed_after_release = true }
  }

  sitting.event_count += added
  if sitting.event_count > max_events_per_sitting {
    fail error.conflict("a sitting can have at most 100,000 events", code: "too_many_events")
  }

  if added > 0 { state.sittings.put((exam_id, student_id), sitting) }
  prove if (old state).is_valid() {
    every key: (Text, Text) {
      if state.sittings.row(key) is some(row) and (key.0 != exam_id or key.1 != student_id) {
        (old state).is_up_to_date(key.0, key.1, row) and state.is_up_to_date(key.0, key.1, row)
      }
    }
  }

  added
}

spec fn changes_final_response(before: State, after: State, exam_id: Str, student_id: Str) -> Bool {
  was = before.sittings.row((exam_id, student_id)) else return false
  before.releases.row(exam_id) is not none
    and not was.reopened
    and after.sittings.row((exam_id, student_id))?.responses != was.responses
}

// `late` counts the events that are stamped at or after the deadline. They're kept, but not scored.
// `after_move` counts those that were left out, which aren't counted as late too.
pub data Receipt is Json { added: Int, late: Int, after_move: Int }

fn Receipt.new(added: Int, posted: [PostedEvent], cut_off: Moment?, deadline: Moment) -> Receipt {
  Receipt {
    added,
    late: posted.count(event => event.at >= deadline and not is_after_move(event.at, cut_off)),
    after_move: posted.count(event => is_after_move(event.at, cut_off)),
  }
}

pub fn receive(
  edit state: State,
  terminal: Terminal,
  exam_id: Str,
  student_id: Str,
  body: Upload,
  now: Moment,
) -> Receipt {
  spec cut_off_in_force = (old state).cut_off((exam_id, student_id), terminal.caller.id)
  claim if succeeds {
    are_possible(old state, exam_id, student_id, body.events)
      and has_recorded(old state, state, exam_id, student_id, body.events, cut_off_in_force)
      and has_noted(old state, state, exam_id, student_id, now)
  }

  // An upload can't lift a cut-off or reopen a sitting, and so clear the way for the next.
  claim every key: (Text, Text) {
    (was, row) = ((old state).sittings.row(key), state.sittings.row(key))
    identical(row?.cut_offs, was?.cut_offs) and row?.reopened == was?.reopened
  }

  // A terminal that didn't seat the student is always refused.
  claim if succeeds {
    (old state).is_seated_at((exam_id, student_id), terminal.caller.id)
  }

  // One that did is only refused for what its events would do to a released score. The store
  // discards a refused upload's edits.
  claim if (old state).is_seated_at((exam_id, student_id), terminal.caller.id)
      and is_acceptable(old state, exam_id, student_id, body.events) {
    has_recorded(old state, state, exam_id, student_id, body.events, cut_off_in_force)
      and fails == changes_final_response(old state, state, exam_id, student_id)
  }

  sitting = state.sitting(exam_id, student_id)
  terminal.require_seated(sitting)
  deadline = state.exam(exam_id).deadline
  cut_off = sitting.cut_offs.get(terminal.caller.id)
  added = record(edit state, exam_id, student_id, body.events, cut_off, now)
  if state.releases.has(exam_id)
      and not sitting.reopened
      and state.sitting(exam_id, student_id).responses != sitting.responses {
    fail error.conflict("the results are out, so the answers are final", code: "released")
  }

  Receipt(added, body.events, cut_off, deadline)
}

fn upload(
  terminal: Terminal,
  request: Request,
  exam_id: Handle,
  student_id: Handle,
  body: Upload,
) -> Response {
  database.write(request, terminal.caller, (state, tx) => {
    http.json_of(200, receive(edit state, terminal, exam_id, student_id, body, tx.now))
  })
}
