// The route by which terminals post what students did.
import error
import json { Json }
import server/http { Request, Response }
import server/verbs { Verbs }
import ./access { Terminal }
import ./answer { Answer }
import ./events { Action, Event, final_response }
import ./exam { Exam, is_version_of, OptionNumber, QuestionKind, QuestionNumber, Value }
import ./names { Handle }
import ./paper { ShownQuestion }
import ./selection { Selection }
import ./shuffle { Order, Version }
import ./state { comes_to, database, has_event, Sitting, State, Trail, Trails }

// Nine a second for three hours. It only keeps a broken terminal from filling the disk.
const max_events_per_sitting = 100_000

pub fn add_routes(edit router: http.Router<Text>) {
  router.with(http.Options { max_body: 1 << 20 }, group => {
    group.write("POST /exams/:exam_id/sittings/:student_id/events", upload)
  })
}

pub type Kind = view | answer | clear

// `question`, `option` and `options` are positions on the student's own paper.
pub data PostedEvent {
  at: Moment,
  sequence: Int,
  kind: Kind,
  question: Int,
  option: Int? = none,
  options: List<Int>? = none,
  value: Value? = none,
}

pub data Upload is Json { events: List<PostedEvent> }

// Whether it names a question of the paper, and has an answer to that just if it's an answer event.
// `kinds` has each question's kind, in the teacher's order.
spec fn is_possible(posted: PostedEvent, version: Version, kinds: [QuestionKind]) -> Bool {
  question = version.questions.numbers.get(posted.question - 1) else return false
  kind = kinds.get(question - 1) else return false
  option_count = version.options[question - 1].numbers.size
  is_answer = posted.kind is :answer
  (posted.option is not none) == (is_answer and kind is :single)
    and (posted.options is not none) == (is_answer and kind is :multiple)
    and (posted.value is not none) == (is_answer and kind is :numerical)
    and (if posted.option is some(position) { 1 <= position <= option_count })
    and (if posted.options is some(positions) { are_ticks(positions, option_count) })
}

spec fn are_ticks(positions: [Int], option_count: Int) -> Bool {
  positions.size > 0
    and positions.all_distinct(position => position)
    and every position in positions { 1 <= position <= option_count }
}

// Whether just the options at these positions are ticked.
spec fn are_ticked_at(ticked: Selection, positions: [Int], order: Order) -> Bool {
  every option: OptionNumber {
    ticked.has(option) == any position in positions { order.numbers.get(position - 1) == option }
  }
}

fn selection_at(positions: [Int], order: Order) -> Selection? {
  claim (result is not none) == are_ticks(positions, order.numbers.size)
  claim if result is some(ticked) { are_ticked_at(ticked, positions, order) }

  var options = List<OptionNumber>()
  for position in positions { options.push(try order.number_at(position)) }
  Selection.of(options)
}

pub proof fn order_of_ticks_is_ignored(a: [Int], b: [Int], order: Order) {
  require every position: Int { a.has(position) == b.has(position) }
  claim if selection_at(a, order) is some(first) and selection_at(b, order) is some(second) {
    first == second
  }

  if selection_at(a, order) is some(first) and selection_at(b, order) is some(second) {
    selection.spelling_is_ignored(first, second)
  }
}

// Whether this is the posted answer, in the teacher's numbers.
spec fn gives(posted: PostedEvent, order: Order, given: Answer) -> Bool {
  match given {
    :option(option) => posted.option is some(position) and order.numbers.get(position - 1) == option
    :options(ticked) =>
      posted.options is some(positions) and are_ticked_at(ticked, positions, order)
    :value(value) => posted.value == value
  }
}

// Whether this is the posted event, in the teacher's numbers.
spec fn means(posted: PostedEvent, version: Version, question: Int, event: Event) -> Bool {
  order = version.options.get(question - 1) else return false
  version.questions.numbers.get(posted.question - 1) == question
    and event.at == posted.at
    and event.sequence == posted.sequence
    and match event.action {
      :view => posted.kind is :view
      :clear => posted.kind is :clear
      :answer(given) => posted.kind is :answer and gives(posted, order, given)
    }
}

// Puts an event in the teacher's numbers. Returns none if it can't have happened on this version.
fn unshuffle(
  posted: PostedEvent,
  version: Version,
  kinds: [QuestionKind],
) -> (QuestionNumber, Event)? {
  claim (result is not none) == is_possible(posted, version, kinds)
  claim if result is some((question, event)) { means(posted, version, question, event) }

  question = try version.questions.number_at(posted.question)
  order = version.options_of(question)
  action: Action = match (
    posted.kind,
    kinds[question - 1],
    posted.option,
    posted.options,
    posted.value,
  ) {
    (:view, _, none, none, none) => :view
    (:clear, _, none, none, none) => :clear
    (:answer, :single, some(position), none, none) =>
      :answer(:option(try order.number_at(position)))
    (:answer, :multiple, none, some(positions), none) =>
      :answer(:options(try selection_at(positions, order)))
    (:answer, :numerical, none, none, some(value)) => :answer(:value(value))
    else => return none
  }

  (question, Event { at: posted.at, sequence: posted.sequence, action })
}

// A possible event can be read in only one way.
proof fn has_one_meaning(
  posted: PostedEvent,
  version: Version,
  kinds: [QuestionKind],
  question: Int,
  a: Event,
  b: Event,
) {
  require is_possible(posted, version, kinds), means(posted, version, question, a)
  claim if means(posted, version, question, b) { a == b }

  if means(posted, version, question, b)
      and a.action is :answer(:options(first))
      and b.action is :answer(:options(second)) {
    selection.spelling_is_ignored(first, second)
  }
}

// Whatever the shuffle, the answer that's recorded is the one whose words the student chose.
pub proof fn records_what_was_shown(
  exam: Exam,
  version: Version,
  posted: PostedEvent,
  shown: [ShownQuestion],
) {
  require is_version_of(version, exam.questions), shown == paper.questions(exam, version)

  claim if unshuffle(posted, version, exam.kinds()) is some((number, event))
      and posted.option is some(position) {
    (seen, question) = (shown[posted.question - 1], exam.questions[number - 1])
    seen.text == question.text
      and event.action is :answer(:option(option))
      and seen.options[position - 1] == question.options[option - 1]
  }

  claim if unshuffle(posted, version, exam.kinds()) is some((number, event))
      and posted.options is some(positions) {
    (seen, question) = (shown[posted.question - 1], exam.questions[number - 1])
    seen.text == question.text
      and event.action is :answer(:options(ticked))
      and every index, option in version.options_of(number).numbers {
        seen.options[index] == question.options[option - 1]
          and ticked.has(option) == positions.has(index + 1)
      }
  }
}

// `cut_off` is when the student left the terminal that posted it, if they have.
fn PostedEvent.is_after_move(self, cut_off: Moment?) -> Bool {
  cut_off is some(left_at) and @at >= left_at
}

// Whether this event was posted, and is stamped before any cut-off.
spec fn is_kept(
  posted: [PostedEvent],
  cut_off: Moment?,
  version: Version,
  question: Int,
  event: Event,
) -> Bool {
  (any it in posted { means(it, version, question, event) })
    and if cut_off is some(left_at) { event.at < left_at }
}

spec fn is_grouped(
  groups: Map<QuestionNumber, List<Event>>,
  question: QuestionNumber,
  event: Event,
) -> Bool {
  groups.get(question) is some(events) and events.has(event)
}

// Leaves out the events from after a move, though they too have to be possible.
fn by_question(
  posted: [PostedEvent],
  cut_off: Moment?,
  version: Version,
  kinds: [QuestionKind],
) -> Map<QuestionNumber, List<Event>> {
  claim succeeds == every it in posted { is_possible(it, version, kinds) }
  claim if succeeds {
    result.values().sum(events => events.size) == posted.count(it => not it.is_after_move(cut_off))
  }

  claim if succeeds {
    every question: QuestionNumber {
      every event: Event {
        is_grouped(result, question, event) == is_kept(posted, cut_off, version, question, event)
      }
    }
  }

  var groups = Map<QuestionNumber, List<Event>>()
  for index, each_event in posted {
    invariant every question: QuestionNumber {
      every event: Event {
        is_grouped(groups, question, event)
          == is_kept(posted[..index], cut_off, version, question, event)
      }
    }

    (question, event) = unshuffle(each_event, version, kinds) else {
      reason = error.bad_request(
        "needs a question of this paper, and an answer that fits it just if it's an answer event"
      )
      fail error.with_field(reason, "events[{index}]")
    }

    prove every other: Event {
      if means(each_event, version, question, other) { event == other }
    } by {
      has_one_meaning(each_event, version, kinds, question, event, other)
    }

    if not each_event.is_after_move(cut_off) { groups.get_or_insert(question, []).push(event) }
  }

  groups
}

// Whether the stored events are those that were there before and those that were posted from
// before any cut-off, each under its own exam, student and question.
spec fn has_recorded(
  before: State,
  after: State,
  exam_id: Str,
  student_id: Str,
  posted: [PostedEvent],
  cut_off: Moment?,
) -> Bool {
  version = before.version_given(exam_id, student_id) else return false
  every key: (Text, Text, Int) {
    every event: Event {
      has_event(after.trails, key, event)
        == (has_event(before.trails, key, event)
          or (key.0 == exam_id
            and key.1 == student_id
            and is_kept(posted, cut_off, version, key.2, event)))
    }
  }
}

spec fn are_possible(state: State, exam_id: Str, student_id: Str, posted: [PostedEvent]) -> Bool {
  version = state.version_given(exam_id, student_id) else return false
  exam = state.exams.row(exam_id) else return false
  kinds = exam.questions.map(question => question.kind)
  every it in posted { is_possible(it, version, kinds) }
}

spec fn is_acceptable(state: State, exam_id: Str, student_id: Str, posted: [PostedEvent]) -> Bool {
  sitting = state.sittings.row((exam_id, student_id)) else return false
  sitting.event_count + posted.size <= 100_000 and are_possible(state, exam_id, student_id, posted)
}

fn extended(take stored: Trail?, events: [Event]) -> Trail {
  var trail = stored else Trail { events: Set() }
  trail.events.extend(events)
  trail
}

spec fn count_new(stored: Trail?, events: [Event]) -> Int {
  extended(stored, events).events.size - (stored?.events.size else 0)
}

spec fn count_all_new(
  trails: Trails,
  exam_id: Str,
  student_id: Str,
  groups: [MapEntry<QuestionNumber, List<Event>>],
) -> Int {
  groups.sum(group => count_new(trails.row((exam_id, student_id, group.key)), group.value))
}

// A question's response, once its group of events has been added.
spec fn response_after(
  earlier: events.Response,
  stored: Trail?,
  groups: Map<QuestionNumber, List<Event>>,
  question: Int,
  deadline: Moment,
) -> events.Response {
  number = QuestionNumber.of(question) else return earlier
  group = groups.get(number) else return earlier
  if count_new(stored, group) == 0 { return earlier }
  final_response(extended(stored, group).events.keys(), deadline)
}

spec fn responses_after(
  earlier: [events.Response],
  trails: Trails,
  exam_id: Str,
  student_id: Str,
  groups: Map<QuestionNumber, List<Event>>,
  deadline: Moment,
) -> [events.Response] {
  range_list(0, earlier.size).map(index => {
    stored = trails.row((exam_id, student_id, index + 1))
    response_after(earlier[index], stored, groups, index + 1, deadline)
  })
}

spec fn are_in_step(
  trails: Trails,
  responses: [events.Response],
  exam_id: Str,
  student_id: Str,
  deadline: Moment,
) -> Bool {
  every index, response in responses {
    comes_to(trails.row((exam_id, student_id, index + 1)), deadline, response)
  }
}

spec fn mistimed_in(stored: Trail?, starts_at: Moment, deadline: Moment) -> Int {
  trail = stored else return 0
  trail.events.count(event => {
    event.action is :answer(_) | :clear and (event.at < starts_at or event.at >= deadline)
  })
}

// How many of a student's stored answers and clears are stamped outside the exam.
spec fn count_mistimed(
  trails: Trails,
  exam_id: Str,
  student_id: Str,
  question_count: Int,
  starts_at: Moment,
  deadline: Moment,
) -> Int {
  range_list(0, question_count)
    .sum(index => mistimed_in(trails.row((exam_id, student_id, index + 1)), starts_at, deadline))
}

// Whether a sitting's `mistimed` has moved with its stored events, and its `last_changed_at` with
// its responses. One that was saved before it had those may have events that it never counted.
spec fn has_noted(before: State, after: State, exam_id: Str, student_id: Str, now: Moment) -> Bool {
  exam = before.exams.row(exam_id) else return false
  was = before.sittings.row((exam_id, student_id)) else return false
  sitting = after.sittings.row((exam_id, student_id)) else return false
  (size, starts_at, deadline) = (was.responses.size, exam.starts_at, exam.deadline)
  sitting.mistimed - was.mistimed
      == count_mistimed(after.trails, exam_id, student_id, size, starts_at, deadline)
        - count_mistimed(before.trails, exam_id, student_id, size, starts_at, deadline)
    and sitting.last_changed_at
      == if sitting.responses == was.responses { was.last_changed_at } else { some(now) }
}

// Adds the events to their trails, works out those questions' responses afresh, and adds the new
// events that are mistimed to that count. Returns how many of the events weren't there already.
fn extend_trails(
  edit trails: Trails,
  edit responses: List<events.Response>,
  edit mistimed: Int,
  exam_id: Str,
  student_id: Str,
  groups: Map<QuestionNumber, List<Event>>,
  starts_at: Moment,
  deadline: Moment,
) -> Int {
  claim result == count_all_new(old trails, exam_id, student_id, groups.entry_list())
  claim 0 <= result <= groups.values().sum(group => group.size)
  claim if result == 0 { identical(trails, old trails) and responses == old responses }
  claim responses.size == old responses.size
  claim responses
    == responses_after(old responses, old trails, exam_id, student_id, groups, deadline)
  claim mistimed - old mistimed
    == count_mistimed(trails, exam_id, student_id, responses.size, starts_at, deadline)
      - count_mistimed(old trails, exam_id, student_id, responses.size, starts_at, deadline)
  claim if are_in_step(old trails, old responses, exam_id, student_id, deadline) {
    are_in_step(trails, responses, exam_id, student_id, deadline)
  }

  claim every key: (Text, Text, Int) {
    (key.0 == exam_id and key.1 == student_id) or identical(trails.row(key), (old trails).row(key))
  }

  claim every key: (Text, Text, Int) {
    every event: Event {
      has_event(trails, key, event)
        == (has_event(old trails, key, event)
          or (key.0 == exam_id
            and key.1 == student_id
            and QuestionNumber.of(key.2) is some(number)
            and is_grouped(groups, number, event)))
    }
  }

  var added = 0
  for question, group in groups {
    invariant every key: (Text, Text, Int) {
      (key.0 == exam_id and key.1 == student_id)
        or identical(trails.row(key), (old trails).row(key))
    }

    invariant every number: QuestionNumber {
      if _rest.has(number) {
        identical(
          trails.row((exam_id, student_id, number)),
          (old trails).row((exam_id, student_id, number)),
        )
      }
    }

    invariant responses.size == old responses.size
    invariant every index, earlier in old responses {
      was = (old trails).row((exam_id, student_id, index + 1))
      responses[index]
        == if QuestionNumber.of(index + 1) is some(number) and _rest.has(number) {
          earlier
        } else {
          response_after(earlier, was, groups, index + 1, deadline)
        }
    }

    invariant mistimed - old mistimed
      == count_mistimed(trails, exam_id, student_id, responses.size, starts_at, deadline)
        - count_mistimed(old trails, exam_id, student_id, responses.size, starts_at, deadline)
    invariant if are_in_step(old trails, old responses, exam_id, student_id, deadline) {
      are_in_step(trails, responses, exam_id, student_id, deadline)
    }

    invariant added > 0
      or (added == 0 and identical(trails, old trails) and responses == old responses)
    invariant added + _rest.entry_list().sum(entry => entry.value.size)
      <= groups.entry_list().sum(entry => entry.value.size)
    invariant added + count_all_new(old trails, exam_id, student_id, _rest.entry_list())
      == count_all_new(old trails, exam_id, student_id, groups.entry_list())
    invariant every key: (Text, Text, Int) {
      every event: Event {
        has_event(trails, key, event)
          == (has_event(old trails, key, event)
            or (key.0 == exam_id
              and key.1 == student_id
              and QuestionNumber.of(key.2) is some(number)
              and not _rest.has(number)
              and is_grouped(groups, number, event)))
      }
    }

    stored = trails.get((exam_id, student_id, question))
    known = stored?.events.size else 0
    counted = stored?.events.count(event => event.is_mistimed(starts_at, deadline)) else 0
    trail = extended(stored, group)
    if trail.events.size == known { continue }

    added += trail.events.size - known
    mistimed += trail.events.count(event => event.is_mistimed(starts_at, deadline)) - counted
    responses[question - 1] = final_response(trail.events.keys(), deadline)
    spec before = trails
    trails.put((exam_id, student_id, question), trail)
    proof sum_differs_at(
      range_list(0, responses.size),
      question - 1,
      index => mistimed_in(before.row((exam_id, student_id, index + 1)), starts_at, deadline),
      index => mistimed_in(trails.row((exam_id, student_id, index + 1)), starts_at, deadline),
    )
  }

  added
}

// Returns how many of the events weren't there already.
fn record(
  edit state: State,
  exam_id: Str,
  student_id: Str,
  posted: [PostedEvent],
  cut_off: Moment?,
  now: Moment,
) -> Int {
  claim if succeeds { are_possible(old state, exam_id, student_id, posted) }
  claim if succeeds {
    has_recorded(old state, state, exam_id, student_id, posted, cut_off)
  }

  claim if succeeds { has_noted(old state, state, exam_id, student_id, now) }

  claim if succeeds and (old state).is_valid() { state.is_valid() }

  // Only the events that were added use up the sitting's room.
  claim if succeeds and (old state).sittings.row((exam_id, student_id)) is some(before) {
    state.sittings.row((exam_id, student_id))?.event_count == before.event_count + result
  }

  // However late it is, an upload of possible events is only refused if the sitting is full.
  claim if is_acceptable(old state, exam_id, student_id, posted) { succeeds }

  exam = state.exam(exam_id)
  var sitting = state.sitting(exam_id, student_id)
  groups = by_question(posted, cut_off, exam.value.version(sitting.version), exam.value.kinds())
  earlier = copy sitting.responses
  added = extend_trails(
    edit state.trails,
    edit sitting.responses,
    edit sitting.mistimed,
    exam_id,
    student_id,
    groups,
    exam.starts_at,
    exam.deadline,
  )
  if sitting.responses != earlier {
    sitting.last_changed_at = now
    if state.releases.has(exam_id) { sitting.changed_after_release = true }
  }

  sitting.event_count += added
  if sitting.event_count > max_events_per_sitting {
    fail error.conflict("a sitting can have at most 100,000 events", code: "too_many_events")
  }

  if added > 0 { state.sittings.put((exam_id, student_id), sitting) }
  prove if (old state).is_valid() {
    every key: (Text, Text) {
      if state.sittings.row(key) is some(row) and (key.0 != exam_id or key.1 != student_id) {
        (old state).is_up_to_date(key.0, key.1, row) and state.is_up_to_date(key.0, key.1, row)
      }
    }
  }

  added
}

spec fn changes_final_response(before: State, after: State, exam_id: Str, student_id: Str) -> Bool {
  was = before.sittings.row((exam_id, student_id)) else return false
  before.releases.row(exam_id) is not none
    and not was.reopened
    and after.sittings.row((exam_id, student_id))?.responses != was.responses
}

// `late` counts the events that are stamped at or after the deadline. They're kept, but not scored.
// `after_move` counts those that were left out, which aren't counted as late too.
pub data Receipt is Json { added: Int, late: Int, after_move: Int }

fn Receipt.new(added: Int, posted: [PostedEvent], cut_off: Moment?, deadline: Moment) -> Receipt {
  Receipt {
    added,
    late: posted.count(event => event.at >= deadline and not event.is_after_move(cut_off)),
    after_move: posted.count(event => event.is_after_move(cut_off)),
  }
}

pub fn receive(
  edit state: State,
  terminal: Terminal,
  exam_id: Str,
  student_id: Str,
  body: Upload,
  now: Moment,
) -> Receipt {
  spec left_at = (old state).cut_off((exam_id, student_id), terminal.caller.id)
  claim if succeeds {
    are_possible(old state, exam_id, student_id, body.events)
      and has_recorded(old state, state, exam_id, student_id, body.events, left_at)
      and has_noted(old state, state, exam_id, student_id, now)
  }

  // An upload can't lift a cut-off or reopen a sitting, and so clear the way for the next.
  claim every key: (Text, Text) {
    (was, row) = ((old state).sittings.row(key), state.sittings.row(key))
    identical(row?.cut_offs, was?.cut_offs) and row?.reopened == was?.reopened
  }

  // A terminal that didn't seat the student is always refused.
  claim if succeeds {
    (old state).is_seated_at((exam_id, student_id), terminal.caller.id)
  }

  // One that did is only refused for what its events would do to a released score. The store
  // discards a refused upload's edits.
  claim if (old state).is_seated_at((exam_id, student_id), terminal.caller.id)
      and is_acceptable(old state, exam_id, student_id, body.events) {
    has_recorded(old state, state, exam_id, student_id, body.events, left_at)
      and fails == changes_final_response(old state, state, exam_id, student_id)
  }

  sitting = state.sitting(exam_id, student_id)
  terminal.require_seated(sitting)
  deadline = state.exam(exam_id).deadline
  cut_off = sitting.cut_offs.get(terminal.caller.id)
  added = record(edit state, exam_id, student_id, body.events, cut_off, now)
  if state.releases.has(exam_id)
      and not sitting.reopened
      and state.sitting(exam_id, student_id).responses != sitting.responses {
    fail error.conflict("the results are out, so the answers are final", code: "released")
  }

  Receipt(added, body.events, cut_off, deadline)
}

fn upload(
  terminal: Terminal,
  request: Request,
  exam_id: Handle,
  student_id: Handle,
  body: Upload,
) -> Response {
  database.write(request, terminal.caller, (state, tx) => {
    http.json_of(200, receive(edit state, terminal, exam_id, student_id, body, tx.now))
  })
}
