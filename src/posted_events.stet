// Reads the events that a terminal posts, which go by positions on one student's paper, and puts
// them in the teacher's numbers.
import error
import ./answer { Answer }
import ./events { Action, Event }
import ./exam { Exam, is_version_of, OptionNumber, QuestionKind, QuestionNumber, Value }
import ./moves { is_after_move }
import ./paper { ShownQuestion }
import ./selection { Selection }
import ./shuffle { Order, Version }

pub type EventKind = view | answer | clear

// `question`, `option` and `options` are positions on the student's own paper.
pub data PostedEvent {
  at: Moment,
  sequence: Int,
  kind: EventKind,
  question: Int,
  option: Int? = none,
  options: List<Int>? = none,
  value: Value? = none,
}

// Whether it names a question of the paper, and has an answer to that just if it's an answer event.
// `kinds` has each question's kind, in the teacher's order.
pub spec fn is_possible(posted: PostedEvent, version: Version, kinds: [QuestionKind]) -> Bool {
  question = version.questions.numbers.get(posted.question - 1) else return false
  kind = kinds.get(question - 1) else return false
  option_count = version.options[question - 1].numbers.size
  is_answer = posted.kind is :answer
  (posted.option is not none) == (is_answer and kind is :single)
    and (posted.options is not none) == (is_answer and kind is :multiple)
    and (posted.value is not none) == (is_answer and kind is :numerical)
    and (if posted.option is some(position) { 1 <= position <= option_count })
    and (if posted.options is some(positions) { are_ticks(positions, option_count) })
}

spec fn are_ticks(positions: [Int], option_count: Int) -> Bool {
  positions.size > 0
    and positions.all_distinct(position => position)
    and every position in positions { 1 <= position <= option_count }
}

// Whether just the options at these positions are ticked.
spec fn are_ticked_at(ticked: Selection, positions: [Int], order: Order) -> Bool {
  every option: OptionNumber {
    ticked.has(option) == any position in positions { order.numbers.get(position - 1) == option }
  }
}

fn selection_at(positions: [Int], order: Order) -> Selection? {
  claim (result is not none) == are_ticks(positions, order.numbers.size)
  claim if result is some(ticked) { are_ticked_at(ticked, positions, order) }

  var options = List<OptionNumber>()
  for position in positions { options.push(try order.number_at(position)) }
  Selection.of(options)
}

pub proof fn order_of_ticks_is_ignored(a: [Int], b: [Int], order: Order) {
  require every position: Int { a.has(position) == b.has(position) }
  claim if selection_at(a, order) is some(first) and selection_at(b, order) is some(second) {
    first == second
  }

  if selection_at(a, order) is some(first) and selection_at(b, order) is some(second) {
    selection.spelling_is_ignored(first, second)
  }
}

// Whether this is the posted answer, in the teacher's numbers.
spec fn gives(posted: PostedEvent, order: Order, given: Answer) -> Bool {
  match given {
    :option(option) => posted.option is some(position) and order.numbers.get(position - 1) == option
    :options(ticked) =>
      posted.options is some(positions) and are_ticked_at(ticked, positions, order)
    :value(value) => posted.value == value
  }
}

// Whether this is the posted event, in the teacher's numbers.
spec fn means(posted: PostedEvent, version: Version, question: Int, event: Event) -> Bool {
  order = version.options.get(question - 1) else return false
  version.questions.numbers.get(posted.question - 1) == question
    and event.at == posted.at
    and event.sequence == posted.sequence
    and match event.action {
      :view => posted.kind is :view
      :clear => posted.kind is :clear
      :answer(given) => posted.kind is :answer and gives(posted, order, given)
    }
}

// Puts an event in the teacher's numbers. Returns none if it can't have happened on this version.
fn unshuffle(
  posted: PostedEvent,
  version: Version,
  kinds: [QuestionKind],
) -> (QuestionNumber, Event)? {
  claim (result is not none) == is_possible(posted, version, kinds)
  claim if result is some((question, event)) { means(posted, version, question, event) }

  question = try version.questions.number_at(posted.question)
  order = version.options_of(question)
  action: Action = match (
    posted.kind,
    kinds[question - 1],
    posted.option,
    posted.options,
    posted.value,
  ) {
    (:view, _, none, none, none) => :view
    (:clear, _, none, none, none) => :clear
    (:answer, :single, some(position), none, none) =>
      :answer(:option(try order.number_at(position)))
    (:answer, :multiple, none, some(positions), none) =>
      :answer(:options(try selection_at(positions, order)))
    (:answer, :numerical, none, none, some(value)) => :answer(:value(value))
    else => return none
  }

  (question, Event { at: posted.at, sequence: posted.sequence, action })
}

// A possible event can be read in only one way.
proof fn has_one_meaning(
  posted: PostedEvent,
  version: Version,
  kinds: [QuestionKind],
  question: Int,
  a: Event,
  b: Event,
) {
  require is_possible(posted, version, kinds), means(posted, version, question, a)
  claim if means(posted, version, question, b) { a == b }

  if means(posted, version, question, b)
      and a.action is :answer(:options(first))
      and b.action is :answer(:options(second)) {
    selection.spelling_is_ignored(first, second)
  }
}

// Whatever the shuffle, the answer that's recorded is the one whose words the student chose.
pub proof fn records_what_was_shown(
  exam: Exam,
  version: Version,
  posted: PostedEvent,
  shown: [ShownQuestion],
) {
  require is_version_of(version, exam.questions), shown == paper.questions(exam, version)

  claim if unshuffle(posted, version, exam.kinds()) is some((number, event))
      and posted.option is some(position) {
    (seen, question) = (shown[posted.question - 1], exam.questions[number - 1])
    seen.text == question.text
      and event.action is :answer(:option(option))
      and seen.options[position - 1] == question.options[option - 1]
  }

  claim if unshuffle(posted, version, exam.kinds()) is some((number, event))
      and posted.options is some(positions) {
    (seen, question) = (shown[posted.question - 1], exam.questions[number - 1])
    seen.text == question.text
      and event.action is :answer(:options(ticked))
      and every index, option in version.options_of(number).numbers {
        seen.options[index] == question.options[option - 1]
          and ticked.has(option) == positions.has(index + 1)
      }
  }
}

// Whether this event was posted, and is stamped before any cut-off.
pub spec fn is_kept(
  posted: [PostedEvent],
  cut_off: Moment?,
  version: Version,
  question: Int,
  event: Event,
) -> Bool {
  (any it in posted { means(it, version, question, event) })
    and if cut_off is some(moment) { event.at < moment }
}

// An upload's events, by their question.
pub type Groups = Map<QuestionNumber, List<Event>>

pub spec fn is_grouped(groups: Groups, question: QuestionNumber, event: Event) -> Bool {
  groups.get(question) is some(events) and events.has(event)
}

// Leaves out the events from after a move, though they too have to be possible.
pub fn by_question(
  posted: [PostedEvent],
  cut_off: Moment?,
  version: Version,
  kinds: [QuestionKind],
) -> Groups {
  claim succeeds == every it in posted { is_possible(it, version, kinds) }
  claim if succeeds {
    result.values().sum(events => events.size)
      == posted.count(it => not is_after_move(it.at, cut_off))
  }

  claim if succeeds {
    every question: QuestionNumber {
      every event: Event {
        is_grouped(result, question, event) == is_kept(posted, cut_off, version, question, event)
      }
    }
  }

  var groups: Groups = Map()
  for index, each_event in posted {
    invariant every question: QuestionNumber {
      every event: Event {
        is_grouped(groups, question, event)
          == is_kept(posted[..index], cut_off, version, question, event)
      }
    }

    (question, event) = unshuffle(each_event, version, kinds) else {
      reason = error.bad_request(
        "needs a question of this paper, and an answer that fits it just if it's an answer event"
      )
      fail error.with_field(reason, "events[{index}]")
    }

    prove every other: Event {
      if means(each_event, version, question, other) { event == other }
    } by {
      has_one_meaning(each_event, version, kinds, question, event, other)
    }

    if not is_after_move(each_event.at, cut_off) { groups.get_or_insert(question, []).push(event) }
  }

  groups
}
