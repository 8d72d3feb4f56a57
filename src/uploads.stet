// The route by which terminals post what students did.
import error
import json { Json }
import server/http { Request }
import server/verbs { Verbs }
import ./access { Terminal }
import ./events { Event }
import ./exam { Period }
import ./moves { is_after_move }
import ./names { Handle }
import ./posted_events { by_question, is_kept, is_possible, PostedEvent }
import ./state { comes_to, database, has_event, Sitting, State }
import ./trails { count_mistimed, extend_trails }

// Nine a second for three hours. It only keeps a broken terminal from filling the disk.
const max_events_per_sitting = 100_000

pub fn add_routes(edit router: http.Router<Text>) {
  router.with(http.Options { max_body: 1 << 20 }, group => {
    group.write("POST /exams/:exam_id/sittings/:student_id/events", upload)
  })
}

pub data Upload is Json { events: List<PostedEvent> }

// Whether the stored events are those that were there before and those that were posted from
// before any cut-off, each under its own exam, student and question.
spec fn has_recorded(
  before: State,
  after: State,
  exam_id: Str,
  student_id: Str,
  posted: [PostedEvent],
  cut_off: Moment?,
) -> Bool {
  version = before.version_given(exam_id, student_id) else return false
  every key: (Text, Text, Int) {
    every event: Event {
      has_event(after.trails, key, event)
        == (has_event(before.trails, key, event)
          or (key.0 == exam_id
            and key.1 == student_id
            and is_kept(posted, cut_off, version, key.2, event)))
    }
  }
}

spec fn are_possible(state: State, exam_id: Str, student_id: Str, posted: [PostedEvent]) -> Bool {
  version = state.version_given(exam_id, student_id) else return false
  exam = state.exams.row(exam_id) else return false
  kinds = exam.questions.map(question => question.kind)
  every it in posted { is_possible(it, version, kinds) }
}

spec fn is_acceptable(state: State, exam_id: Str, student_id: Str, posted: [PostedEvent]) -> Bool {
  sitting = state.sittings.row((exam_id, student_id)) else return false
  sitting.event_count + posted.size <= 100_000 and are_possible(state, exam_id, student_id, posted)
}

// Whether a sitting's `mistimed` has moved with its stored events, and its `last_changed_at` with
// its responses. One that was saved before it had those may have events that it never counted.
spec fn has_noted(before: State, after: State, exam_id: Str, student_id: Str, now: Moment) -> Bool {
  exam = before.exams.row(exam_id) else return false
  was = before.sittings.row((exam_id, student_id)) else return false
  sitting = after.sittings.row((exam_id, student_id)) else return false
  (size, period) =
    (was.responses.size, Period { starts_at: exam.starts_at, deadline: exam.deadline })
  sitting.mistimed - was.mistimed
      == count_mistimed(after.trails, exam_id, student_id, size, period)
        - count_mistimed(before.trails, exam_id, student_id, size, period)
    and sitting.last_changed_at
      == if sitting.responses == was.responses { was.last_changed_at } else { some(now) }
}

// Whether the results are out, and no teacher has reopened this sitting.
spec fn is_final(state: State, exam_id: Str, student_id: Str) -> Bool {
  state.releases.row(exam_id) is not none
    and state.sittings.row((exam_id, student_id))?.reopened == false
}

// Whether some trail has changed, and no longer comes to the response that was stored for it.
spec fn changes_a_response(before: State, after: State, exam_id: Str, student_id: Str) -> Bool {
  exam = before.exams.row(exam_id) else return false
  was = before.sittings.row((exam_id, student_id)) else return false
  any index, response in was.responses {
    trail = after.trails.row((exam_id, student_id, index + 1))
    not identical(trail, before.trails.row((exam_id, student_id, index + 1)))
      and not comes_to(trail, exam.deadline, response)
  }
}

fn count_events(edit sitting: Sitting, added: Int) {
  sitting.event_count += added
  if sitting.event_count > max_events_per_sitting {
    fail error.conflict("a sitting can have at most 100,000 events", code: "too_many_events")
  }
}

// Once the keys are out, an answer could be a copy of one, so a change needs a teacher's consent.
fn accept_changed_responses(edit sitting: Sitting, is_released: Bool, now: Moment) {
  if is_released and not sitting.reopened {
    fail error.conflict("the results are out, so the answers are final", code: "released")
  }

  sitting.last_changed_at = now
  if is_released { sitting.changed_after_release = true }
}

// `late` counts the events that are stamped at or after the deadline. They're kept, but not scored.
// `after_move` counts those that were left out, which aren't counted as late too.
pub data Receipt is Json { added: Int, late: Int, after_move: Int }

fn Receipt.new(added: Int, posted: [PostedEvent], cut_off: Moment?, deadline: Moment) -> Receipt {
  Receipt {
    added,
    late: posted.count(event => event.at >= deadline and not is_after_move(event.at, cut_off)),
    after_move: posted.count(event => is_after_move(event.at, cut_off)),
  }
}

// A refusal may leave edits in `state`, which the store then discards.
pub fn receive(
  edit state: State,
  terminal: Terminal,
  exam_id: Str,
  student_id: Str,
  body: Upload,
  now: Moment,
) -> Receipt {
  spec cut_off_in_force = (old state).cut_off((exam_id, student_id), terminal.caller.id)
  claim if succeeds {
    are_possible(old state, exam_id, student_id, body.events)
      and has_recorded(old state, state, exam_id, student_id, body.events, cut_off_in_force)
      and has_noted(old state, state, exam_id, student_id, now)
  }

  claim if succeeds and (old state).is_valid() { state.is_valid() }

  // Only the events that were added use up the sitting's room.
  claim if succeeds and (old state).sittings.row((exam_id, student_id)) is some(was) {
    state.sittings.row((exam_id, student_id))?.event_count == was.event_count + result.added
  }

  // An upload can't lift a cut-off or reopen a sitting, and so clear the way for the next.
  claim every key: (Text, Text) {
    (was, row) = ((old state).sittings.row(key), state.sittings.row(key))
    identical(row?.cut_offs, was?.cut_offs) and row?.reopened == was?.reopened
  }

  // A terminal that didn't seat the student is always refused.
  claim if succeeds {
    (old state).is_seated_at((exam_id, student_id), terminal.caller.id)
  }

  // However late it is, one that did is only refused for an impossible event, for a full sitting,
  // or for what its events would do to a released score.
  claim if (old state).is_seated_at((exam_id, student_id), terminal.caller.id)
      and is_acceptable(old state, exam_id, student_id, body.events) {
    has_recorded(old state, state, exam_id, student_id, body.events, cut_off_in_force)
      and fails
        == (is_final(old state, exam_id, student_id)
          and changes_a_response(old state, state, exam_id, student_id))
  }

  var sitting = state.sitting(exam_id, student_id)
  terminal.require_seated(sitting)
  exam = state.exam(exam_id)
  version = exam.value.version(sitting.version)
  period = exam.value.period()
  cut_off = sitting.cut_offs.get(terminal.caller.id)
  groups = by_question(body.events, cut_off, version, exam.value.kinds())

  earlier = copy sitting.responses
  added = extend_trails(edit state.trails, edit sitting, exam_id, student_id, groups, period)
  count_events(edit sitting, added)
  if sitting.responses != earlier {
    accept_changed_responses(edit sitting, state.releases.has(exam_id), now)
  }

  if added > 0 { state.sittings.put((exam_id, student_id), sitting) }
  prove if (old state).is_valid() {
    every key: (Text, Text) {
      if state.sittings.row(key) is some(row) and (key.0 != exam_id or key.1 != student_id) {
        (old state).is_up_to_date(key.0, key.1, row) and state.is_up_to_date(key.0, key.1, row)
      }
    }
  }

  Receipt(added, body.events, cut_off, period.deadline)
}

fn upload(
  terminal: Terminal,
  request: Request,
  exam_id: Handle,
  student_id: Handle,
  body: Upload,
) -> http.Response {
  database.write(request, terminal.caller, (state, tx) => {
    http.json_of(200, receive(edit state, terminal, exam_id, student_id, body, tx.now))
  })
}
