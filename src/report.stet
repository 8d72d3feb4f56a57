// One student's results.
part report_sums

import format
import json { Json }
import ./access { ResultReader }
import ./answer { ShownAnswer }
import ./events { Response }
import ./exam { Exam, Key, Marks, OptionNumber, QuestionKind, Range }
import ./history { all_marked, EarlierQuestion, History, marked }
import ./paper
import ./results
import ./scoring { Marking }
import ./shuffle { Order, order_keeps_sum }
import ./standing { Percentile }
import ./state { Sitting, State }
import ./topic_totals { Marked, marked_by, Totals }

// `question` is the teacher's number. All else is as the student's own paper had it. A single
// question's response is in `chosen`, and another kind's is in `answer`.
data Line {
  position: Int,
  question: Int,
  topic: Text,
  text: Text,
  kind: QuestionKind,
  options: List<Text>,
  chosen: Int?,
  answer: ShownAnswer?,
  accepted: List<Int>,
  ranges: List<Range>,
  marked: format.Flat<Marked>,
  time_ms: Int,
}

Line is Json { writes_null = true }

// `totals` are for this exam. `earlier` is none if the topic isn't in any of the report's earlier
// exams.
pub data Topic {
  topic: Text,
  totals: format.Flat<Totals>,
  time_ms: Int,
  unrewarded_ms: Int,
  earlier: Totals?,
}

pub Topic is Json { writes_null = true }

// `unrewarded_ms` is the time spent on questions that earned nothing or lost marks.
pub data Report is Json {
  score: Marks,
  max_score: Marks,
  rank: Int,
  percentile: Percentile,
  candidates: Int,
  time_ms: Int,
  unrewarded_ms: Int,
  earlier_exams: List<Text>,
  topics: List<Topic>,
  questions: List<Line>,
}

spec fn time_for_nothing(lines: [Line]) -> Int {
  lines.filter(line => line.marked.value.marks <= 0).sum(line => line.time_ms)
}

fn unrewarded_ms(lines: [Line]) -> Int {
  claim result == time_for_nothing(lines)

  lines.sum(line => if line.marked.value.marks > 0 { 0 } else { line.time_ms })
}

spec fn Topic.is_of(self, lines: [Line]) -> Bool {
  @totals.value.are_of(lines.map(line => line.marked.value))
    and @time_ms == lines.sum(line => line.time_ms)
    and @unrewarded_ms == time_for_nothing(lines)
}

fn Topic.new(topic: Str, lines: [Line], earlier: Totals?) -> Topic {
  claim result.topic == topic and result.is_of(lines) and result.earlier == earlier

  Topic {
    topic,
    totals: format.Flat(Totals(lines.map(line => line.marked.value))),
    time_ms: lines.sum(line => line.time_ms),
    unrewarded_ms: unrewarded_ms(lines),
    earlier,
  }
}

// Each topic has the totals of its own questions, and each question is in just one topic.
spec fn are_topics_of(found: [Topic], lines: [Line]) -> Bool {
  (every it in found { it.is_of(lines.filter(line => line.topic == it.topic)) })
    and every line in lines { found.count(it => it.topic == line.topic) == 1 }
}

fn topics(lines: [Line], earlier: Map<Text, Totals>) -> List<Topic> {
  claim are_topics_of(result, lines)
  claim every it in result { it.earlier == earlier.get(it.topic) }
  claim result.sum(it => it.totals.value.score.units)
    == lines.sum(line => line.marked.value.marks.units)

  groups = lines.group_by(line => line.topic)
  found = groups.map((topic, group) => Topic(topic, group, earlier.get(topic)))
  prove found.size == groups.size and every index, entry in groups.entry_list() {
    found[index].topic == entry.key and found[index].is_of(entry.value)
  }

  proof sum_by_groups(lines, line => line.topic, groups, line => line.marked.value.marks.units)
  prove every line in lines {
    groups.entry_list().count(entry => entry.key == line.topic) == 1
  }

  prove every line in lines { found.count(it => it.topic == line.topic) == 1 }
  prove found.sum(it => it.totals.value.score.units)
    == lines.sum(line => line.marked.value.marks.units)
  found.sorted_by(it => it.topic[..])
}

// Whether these are the positions on the paper of just those options, in ascending order.
spec fn are_positions_of(positions: [Int], options: [OptionNumber], order: Order) -> Bool {
  positions.is_sorted() and positions.size == options.size and every option in options {
    any position in positions { order.number_at(position) == option }
  }
}

fn positions_of(options: [OptionNumber], order: Order) -> List<Int> {
  claim are_positions_of(result, options, order)

  options.map(option => order.position_of(option)).sorted()
}

// Whether a line has the response in the field for its kind, and nothing in the other.
spec fn Line.shows_response(self, response: Response, order: Order) -> Bool {
  given = response else return @chosen is none and @answer is none
  match given {
    :option(option) =>
      @answer is none and @chosen is some(position) and order.number_at(position) == option
    :options(ticked) => @chosen is none
      and @answer is some(:options(positions))
      and are_positions_of(positions, ticked.options(), order)
    :value(value) => @chosen is none and @answer == :value(value)
  }
}

spec fn Line.shows_key(self, key: Key, order: Order) -> Bool {
  match key {
    :accept(options) | :all(options) =>
      @ranges.size == 0 and are_positions_of(@accepted, options, order)
    :ranges(ranges) => @ranges == ranges and @accepted.size == 0
    :bonus | :dropped => @ranges.size == 0 and @accepted.size == 0
  }
}

fn shown_answer(response: Response, order: Order) -> ShownAnswer? {
  match try response {
    :option(_) => none
    :options(ticked) => :options(positions_of(ticked.options(), order))
    :value(value) => :value(value)
  }
}

fn accepted_positions(key: Key, order: Order) -> List<Int> {
  :accept(options) | :all(options) = key else return []
  positions_of(options, order)
}

// Whether a line is about the question at this place on the student's paper.
spec fn Line.is_at(
  self,
  index: Int,
  exam: Exam,
  scheme: [Marking],
  sitting: Sitting,
  spent: [Int],
) -> Bool {
  version = exam.versions.get(sitting.version - 1) else return false
  question = exam.questions.get(@question - 1) else return false
  order = version.options.get(@question - 1) else return false
  marking = scheme.get(@question - 1) else return false
  response = sitting.responses.get(@question - 1) else return false
  @position == index + 1
    and version.questions.numbers.get(index) == @question
    and @topic == question.topic
    and @text == question.text
    and @kind == question.kind
    and @options.size == order.numbers.size
    and (every at, option in order.numbers {
      question.options.get(option - 1) is some(words) and words == @options[at]
    })
    and @shows_response(response, order)
    and @shows_key(marking.key, order)
    and @marked.value == marked_by(marking, response)
    and spent.get(@question - 1) == @time_ms
}

// A paper has each question once, so its lines add up to the whole exam.
proof fn lines_add_up(
  lines: [Line],
  exam: Exam,
  scheme: [Marking],
  sitting: Sitting,
  spent: [Int],
) {
  require lines.size == exam.questions.size, scheme.size == lines.size, spent.size == lines.size
  require 1 <= sitting.version <= exam.versions.size
  require every index, line in lines { line.is_at(index, exam, scheme, sitting, spent) }

  claim lines.sum(line => line.time_ms) == spent.sum()
  claim lines.sum(line => line.marked.value.marks.units)
    == scoring.total_units(scheme, sitting.responses)

  order = exam.versions[sitting.version - 1].questions
  order_keeps_sum(order, index => spent.get(index) else 0)
  order_keeps_sum(order, index => scoring.units_at(scheme, sitting.responses, index))
  prove range_list(0, spent.size).map(index => spent.get(index) else 0) == spent
  prove lines.map(line => line.time_ms) == order.numbers.map(number => spent.get(number - 1) else 0)
  prove lines.map(line => line.marked.value.marks.units)
    == order.numbers.map(number => scoring.units_at(scheme, sitting.responses, number - 1))
}

// Whether all that's about this student alone is right. Whatever the shuffle, no marks or time go
// missing between the parts and the whole.
pub spec fn Report.is_of(
  self,
  exam: Exam,
  scheme: [Marking],
  sitting: Sitting,
  spent: [Int],
) -> Bool {
  @questions.size == exam.questions.size
    and (every index, line in @questions { line.is_at(index, exam, scheme, sitting, spent) })
    and are_topics_of(@topics, @questions)
    and @unrewarded_ms == time_for_nothing(@questions)
    and @score.units == @topics.sum(it => it.totals.value.score.units)
    and @max_score.units == scoring.full_units(scheme)
    and @time_ms == @questions.sum(line => line.time_ms)
}

// `spent` has the milliseconds for each question, in the teacher's order. `scores` has everyone's.
pub fn Report.new(
  exam: Exam,
  scheme: [Marking],
  sitting: Sitting,
  spent: [Int],
  scores: [Marks],
  earlier: History,
) -> Report {
  require scheme.size == exam.questions.size, spent.size == exam.questions.size
  claim result.is_of(exam, scheme, sitting, spent)
  claim result.score.units == scoring.total_units(scheme, sitting.responses)
  claim result.earlier_exams == earlier.exam_ids
  claim every it in result.topics {
    history.are_totals_for(it.earlier, it.topic, earlier.questions)
  }

  claim result.candidates == scores.size
  claim standing.stands_at(
    result.score.units,
    scores.map(it => it.units),
    result.rank,
    result.percentile,
  )

  version = exam.version(sitting.version)
  var lines = List<Line>()
  for index, shown in take paper.questions(exam, version) {
    invariant lines.size == index
    invariant every at, line in lines { line.is_at(at, exam, scheme, sitting, spent) }

    question = version.questions.numbers[index]
    (marking, response) = (scheme[question - 1], sitting.responses[question - 1])
    order = version.options_of(question)
    lines.push(Line {
      position: index + 1,
      question,
      topic: exam.questions[question - 1].topic,
      text: shown.text,
      kind: shown.kind,
      options: shown.options,
      chosen: if response is some(:option(option)) { order.position_of(option) } else { none },
      answer: shown_answer(response, order),
      accepted: accepted_positions(marking.key, order),
      ranges: if marking.key is :ranges(ranges) { ranges } else { [] },
      marked: format.Flat(Marked(marking, response)),
      time_ms: spent[question - 1],
    })
  }

  proof lines_add_up(lines, exam, scheme, sitting, spent)
  score = scoring.score(scheme, sitting.responses)
  Report {
    score,
    max_score: scoring.max_score(scheme),
    rank: standing.rank(score, scores),
    percentile: standing.percentile(score, scores),
    candidates: scores.size,
    time_ms: spent.sum(),
    unrewarded_ms: unrewarded_ms(lines),
    earlier_exams: earlier.exam_ids,
    topics: topics(lines, history.by_topic(earlier.questions)),
    questions: lines,
  }
}
