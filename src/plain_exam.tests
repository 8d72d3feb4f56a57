// A slow, plain model of one exam, written from SPEC.md and NOTES.md. It keeps a log of all that
// happened, and works each reply out afresh with none of the server's functions.
import json { Json }
import ./exam { Key, Marks, Question, Range, Value }
import ./scenes { Act, Seat }

// Ticked options are in ascending order.
type Choice = blank | option(Int) | options(List<Int>) | value(Value)

// The higher of two choices has the greater list, and a blank is the lowest.
fn Choice.height(self) -> List<Int> {
  match self {
    :blank => []
    :option(option) => [option]
    :options(ticked) => ticked.reversed()
    :value(value) => [value.units]
  }
}

fn Choice.has(self, option: Int) -> Bool {
  self == :option(option) or (self is :options(ticked) and ticked.has(option))
}

// `choice` is a blank for a clear, and none for a view.
data Done { second: Int, question: Int, choice: Choice? }

// `seat` has the paper that the student read, and `later_seats` has each seating since, in turn.
pub data Sitter {
  id: Text,
  seat: Seat,
  later_seats: List<Seat> = [],
  log: List<Done> = [],
  changed_after_release: Bool = false,
  last_changed_at: Moment? = none,
  reopened: Bool = false,
}

// `sitters` are in the order that they sat down. The deadline is at second 3,600.
pub data PlainExam {
  questions: List<Question>,
  corrections: List<(Int, Key)> = [],
  sitters: List<Sitter> = [],
  is_released: Bool = false,
}

// The choice that's scored.
fn Sitter.choice(self, question: Int) -> Choice {
  var last = (Int.min_value(), Choice.blank)
  for done in @log {
    choice = done.choice else continue
    is_later = (done.second, choice.height()) > (last.0, last.1.height())
    if done.question == question and done.second < 3_600 and is_later {
      last = (done.second, choice)
    }
  }

  last.1
}

fn Sitter.mistimed(self) -> Int {
  @log.count(done => done.choice is not none and done.second is not 0..=3_599)
}

fn Sitter.desks(self) -> List<Text> { ([@seat] + @later_seats).map(it => it.hall.desk.name) }

// Returns the receipt, or the code of the refusal.
pub fn Sitter.upload(
  edit self,
  desk: Str,
  acts: [Act],
  is_released: Bool,
  received_at: Moment,
) -> Text {
  before = copy self
  last_here = @desks().find_last_where(it => it == desk) else return "other_terminal"
  cut_off = @later_seats.get(last_here)?.seated_at()  // This is the seating after that one.
  sent = acts.map(act => match act {
    :view(second, question) => Done { second, question, choice: none }
    :clear(second, question) => Done { second, question, choice: :blank }
    :answer(second, question, option) => Done { second, question, choice: :option(option) }
    :tick(second, question, ticked) => Done { second, question, choice: :options(ticked.sorted()) }
    :enter(second, question, value) => Done { second, question, choice: :value(value) }
  })

  batch = sent.filter(done => {
    @seat.hall.starts_at + 1s * done.second < (cut_off else return true)
  })

  for done in batch { _ = @log.push_unique(done) }
  if batch.any(done => @choice(done.question) != before.choice(done.question)) {
    if is_released and not @reopened {
      @log = before.log
      return "released"
    }

    @last_changed_at = received_at
    if is_released { @changed_after_release = true }
  }

  late = batch.count(done => done.second >= 3_600)
  json.object()
    .put("added", @log.size - before.log.size)
    .put("late", late)
    .put("after_move", sent.size - batch.size)
    .finish()
}

fn one_to(last: Size) -> List<Int> { List.filled_by(last, index => index + 1) }

fn PlainExam.key(self, question: Int) -> Key {
  var key = copy @questions[question - 1].key
  for (corrected, new_key) in @corrections {
    if corrected == question { key = new_key }
  }

  key
}

fn PlainExam.accepts(self, question: Int, option: Int) -> Bool {
  @key(question) is :accept(options) | :all(options) and options.any(it => it == option)
}

fn PlainExam.is_right(self, question: Int, choice: Choice) -> Bool {
  match choice {
    :blank => false
    :option(option) => @accepts(question, option)
    :options(ticked) =>
      @key(question) is :all(options) and options.map(it => Int(it)).sorted() == ticked
    :value(value) => @key(question) is :ranges(ranges)
      and not ranges.all(range => value < range.from or value > range.to)
  }
}

// The outcome's name, and its marks.
fn PlainExam.mark(self, sitter: Sitter, question: Int) -> (Text, Marks) {
  (marks, penalty) =
    (Marks(@questions[question - 1].marks), Marks(@questions[question - 1].penalty))
  if @key(question) is :bonus { return ("bonus", marks) }
  if @key(question) is :dropped { return ("dropped", 0) }
  if sitter.choice(question) is :blank { return ("blank", 0) }
  if @is_right(question, sitter.choice(question)) { return ("correct", marks) }
  if sitter.choice(question) is :options(ticked) and ticked.all(it => @accepts(question, it)) {
    return ("partial", ticked.sum(_ => Marks(@questions[question - 1].partial else 0)))
  }

  ("wrong", -penalty)
}

fn PlainExam.score(self, sitter: Sitter, without: Int? = none) -> Marks {
  one_to(@questions.size).filter(it => without != it).sum(question => @mark(sitter, question).1)
}

fn PlainExam.max_marks(self, question: Int) -> Marks {
  if @key(question) is :dropped { 0 } else { @questions[question - 1].marks }
}

fn PlainExam.max_score(self) -> Marks { one_to(@questions.size).sum(it => @max_marks(it)) }

fn PlainExam.best_first(self) -> List<Sitter> { @sitters.sorted_by(it => (-@score(it), it.id[..])) }

// Everyone in a tie gets the place of its first member.
fn PlainExam.rank(self, sitter: Sitter) -> Int {
  1 + (@best_first().find_where(it => @score(it) == @score(sitter)) else panic("they didn't sit"))
}

type Percentile = Decimal(7)

fn PlainExam.percentile(self, sitter: Sitter) -> Percentile {
  Percentile.units((@sitters.size + 1 - @rank(sitter)) * 1_000_000_000 / @sitters.size)
}

data Row {
  student: Text,
  name: Text,
  version: Int,
  score: Marks,
  rank: Int,
  percentile: Percentile,
  changed_after_release: Bool,
  mistimed: Int,
  last_changed_at: Moment?,
  reopened: Bool,
  terminals: Int,
}

Row is Json { writes_null = true }

data Ranking is Json { candidates: Int, max_score: Marks, ranks: List<Row> }

pub fn PlainExam.ranking(self, offset: Int, limit: Size) -> Text {
  rows = @best_first().map(sitter => Row {
    student: sitter.id,
    name: scenes.name_of(sitter.id),
    version: sitter.seat.paper.int_at("version"),
    score: @score(sitter),
    rank: @rank(sitter),
    percentile: @percentile(sitter),
    changed_after_release: sitter.changed_after_release,
    mistimed: sitter.mistimed(),
    last_changed_at: sitter.last_changed_at,
    reopened: sitter.reopened,
    terminals: Set.of(sitter.desks()).size,
  })

  ranks = rows[min(offset, rows.size)..].first_items(limit)
  json.encode(Ranking { candidates: rows.size, max_score: @max_score(), ranks })
}

data Tally { students: Int, blank: Int, chose: List<Int> }
data Common { answer: Choice, students: Int, strong: Int }
type Share = Decimal(3)

data Figures {
  question: Int,
  topic: Text,
  kind: Text,
  key: Key,
  corrections: Int,
  everyone: Tally,
  strong: Tally,
  weak: Tally,
  common_answers: List<Common>,
  facility: Share?,
  discrimination: Share?,
  disputed_option: Int?,
  disputed_answer: Choice?,
}

Figures is Json { writes_null = true }

// Takes students from the front until it has 27% of them, and then any who tie with the last. Each
// is their marks on the other questions and their choice, and it returns the choices.
fn leading_group(students: [(Marks, Choice)]) -> List<Choice> {
  var choices = List<Choice>()
  for index, (marks, choice) in students {
    if 100 * index >= 27 * students.size and marks != students[index - 1].0 { break }
    choices.push(choice)
  }

  choices
}

fn commonest_first(choices: [Choice]) -> List<Choice> {
  answers = Set.of(choices.filter(it => it is not :blank)).keys()
  answers.sorted_by(answer => (-choices.count(it => it == answer), answer.height()))
}

fn PlainExam.figures(self, question: Int) -> Figures {
  students =
    @sitters.map(it => (@score(it, without: question), it.choice(question))).sorted_by(it => it.0)
  groups = [students.map(it => it.1), leading_group(students.reversed()), leading_group(students)]
  options = one_to(@questions[question - 1].options.size)
  tallies = groups.map(choices => Tally {
    students: choices.size,
    blank: choices.count(it => it is :blank),
    chose: options.map(option => choices.count(it => it.has(option))),
  })

  (everyone, strong, weak) = (tallies[0], tallies[1], tallies[2])
  right = groups.map(choices => choices.count(it => @is_right(question, it)))
  lead = right[1] * weak.students - right[2] * strong.students
  is_measured = @key(question) is not :bonus | :dropped and students.size > 0
  rivals = commonest_first(groups[1]).filter(answer => {
    is_measured
      and not @is_right(question, answer)
      and groups[1].count(it => it == answer) > right[1]
  })

  common_answers = commonest_first(groups[0]).first_items(5).map(answer => Common {
    answer,
    students: groups[0].count(it => it == answer),
    strong: groups[1].count(it => it == answer),
  })

  kind = @questions[question - 1].kind
  Figures {
    question,
    topic: @questions[question - 1].topic,
    kind: kind.name,
    key: @key(question),
    corrections: @corrections.count(it => it.0 == question),
    everyone,
    strong,
    weak,
    common_answers: if kind is :single { [] } else { common_answers },
    facility: if is_measured {
      Share.from_ratio(right[0], students.size, :half_even)
    } else {
      none
    },
    discrimination: if is_measured {
      Share.from_ratio(lead, strong.students * weak.students, :half_even)
    } else {
      none
    },
    disputed_option: if rivals.first() is some(:option(option)) { option } else { none },
    disputed_answer: if kind is :single { none } else { rivals.first() },
  }
}

data Statistics is Json { candidates: Int, suspect_questions: List<Int>, questions: List<Figures> }

pub fn PlainExam.statistics(self) -> Text {
  questions = one_to(@questions.size).map(question => @figures(question))
  suspect_questions = questions
    .filter(it => it.disputed_option is not none or it.disputed_answer is not none)
    .map(it => it.question)
  json.encode(Statistics { candidates: @sitters.size, suspect_questions, questions })
}

data Line {
  position: Int,
  question: Int,
  topic: Text,
  text: Text,
  kind: Text,
  options: List<Text>,
  chosen: Int?,
  answer: Choice?,
  accepted: List<Int>,
  ranges: List<Range>,
  outcome: Text,
  marks: Marks,
  max_marks: Marks,
  time_ms: Int,
}

Line is Json { writes_null = true }

// Goes through the exam, and finds which question the student was on in each second.
fn Sitter.time_ms(self, question: Int) -> Int {
  visits = @log.map(done => (done.second, done.question)).sorted()
  (first, last) = (visits.first() else return 0, visits.last() else return 0)
  var total = 0
  for second in max(first.0, 0)..min(last.0, 3_600) {
    if visits.last_where(visit => visit.0 <= second)?.1 == question { total += 1_000 }
  }

  total
}

fn PlainExam.line(self, sitter: Sitter, question: Int) -> Line {
  written = @questions[question - 1]
  var shown = one_to(written.options.size)
  if not written.keep_order {
    shown.sort_by(it => sitter.seat.option_position(question, it))
  }

  choice = sitter.choice(question)
  answer: Choice? = match choice {
    :blank | :option(_) => none
    :options(_) => :options(one_to(shown.size).filter(position => choice.has(shown[position - 1])))
    :value(_) => choice
  }

  (outcome, marks) = @mark(sitter, question)
  Line {
    position: sitter.seat.question_position(question),
    question,
    topic: written.topic,
    text: written.text,
    kind: written.kind.name,
    options: shown.map(option => Text(written.options[option - 1])),
    chosen: shown.find_where(it => choice == :option(it)).map(index => index + 1),
    answer,
    accepted: one_to(shown.size).filter(position => @accepts(question, shown[position - 1])),
    ranges: if @key(question) is :ranges(ranges) { ranges } else { [] },
    outcome,
    marks,
    max_marks: @max_marks(question),
    time_ms: sitter.time_ms(question),
  }
}

fn PlainExam.lines(self, sitter: Sitter) -> List<Line> {
  one_to(@questions.size).map(question => @line(sitter, question))
}

data Earlier { score: Marks, max_score: Marks, correct: Int, partial: Int, wrong: Int, blank: Int }

data Topic {
  topic: Text,
  score: Marks = 0,
  max_score: Marks = 0,
  correct: Int = 0,
  partial: Int = 0,
  wrong: Int = 0,
  blank: Int = 0,
  time_ms: Int = 0,
  unrewarded_ms: Int = 0,
  earlier: Earlier? = none,
}

Topic is Json { writes_null = true }

fn Topic.add(edit self, line: Line) {
  @score += line.marks
  @max_score += line.max_marks
  @correct += Int(line.outcome == "correct")
  @partial += Int(line.outcome == "partial")
  @wrong += Int(line.outcome == "wrong")
  @blank += Int(line.outcome == "blank")
  @time_ms += line.time_ms
  is_rewarded =
    line.outcome is "correct" | "bonus" or (line.outcome == "partial" and line.marks != 0)
  if not is_rewarded { @unrewarded_ms += line.time_ms }
}

fn PlainExam.topics(self, sitter: Sitter) -> List<Topic> {
  var by_name = Map<Text, Topic>()
  for line in @lines(sitter) {
    by_name.get_or_insert(line.topic, Topic { topic: line.topic }).add(line)
  }

  by_name.values().sorted_by(it => it.topic[..])
}

// Adds up one topic's rows from old reports, as a student would by hand.
fn added_up(rows: [Topic]) -> Earlier? {
  if rows.is_empty() { return none }
  Earlier {
    score: rows.sum(it => it.score),
    max_score: rows.sum(it => it.max_score),
    correct: rows.sum(it => it.correct),
    partial: rows.sum(it => it.partial),
    wrong: rows.sum(it => it.wrong),
    blank: rows.sum(it => it.blank),
  }
}

data Report is Json {
  score: Marks,
  max_score: Marks,
  rank: Int,
  percentile: Percentile,
  candidates: Int,
  time_ms: Int,
  unrewarded_ms: Int,
  earlier_exams: List<Text>,
  topics: List<Topic>,
  questions: List<Line>,
}

// The five latest of these exams that the student sat before this one, each with their part in it.
fn sat_before(sitter: Sitter, exams: [PlainExam]) -> List<(PlainExam, Sitter)> {
  var sat = List<(PlainExam, Sitter)>()
  for exam in exams {
    then = exam.sitters.first_where(it => it.id == sitter.id) else continue
    if then.seat.hall.starts_at < sitter.seat.hall.starts_at { sat.push((exam, then)) }
  }

  sat.sort_by(((_, then)) => (-then.seat.hall.starts_at.micros(), then.seat.hall.exam_id[..]))
  sat.first_items(5)
}

// `visible` has the exams whose results the reader may see.
pub fn PlainExam.report(self, sitter: Sitter, visible: [PlainExam]) -> Text {
  earlier = sat_before(sitter, visible)
  old_topics = earlier.flat_map(((exam, then)) => exam.topics(then))
  topics = @topics(sitter).map(topic => Topic {
    ..topic,
    earlier: added_up(old_topics.filter(it => it.topic == topic.topic)),
  })

  json.encode(Report {
    score: @score(sitter),
    max_score: @max_score(),
    rank: @rank(sitter),
    percentile: @percentile(sitter),
    candidates: @sitters.size,
    time_ms: topics.sum(it => it.time_ms),
    unrewarded_ms: topics.sum(it => it.unrewarded_ms),
    earlier_exams: earlier.map(((_, then)) => then.seat.hall.exam_id),
    topics,
    questions: @lines(sitter).sorted_by(line => line.position),
  })
}
