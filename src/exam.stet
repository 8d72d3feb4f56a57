// An exam as its teacher wrote it. Questions and options are numbered from 1, in that order.
import json { Json }
import random
import ./names { Label }
import ./shuffle { Order, Version }

pub const max_questions = 500
pub const max_options = 10

pub type QuestionNumber = Int where 1 <= it <= max_questions
pub type OptionNumber = Int where 1 <= it <= max_options

pub type Marks = Decimal(2)
pub type Award = Marks where 0 < it <= 1_000
pub type Penalty = Marks where 0 <= it <= 1_000
pub type Partial = Marks where 0 <= it <= 1_000

// A numerical answer, or an end of a key's range.
pub type Number = Decimal(6)
pub type Value = Number where -1_000_000_000 < it < 1_000_000_000

pub type Wording = Text
  where not it.is_blank() and it.size <= 20_000, "must be 1 to 20,000 bytes of text"

pub type QuestionKind = single | multiple | numerical

// It includes both ends.
pub data Range { from: Value, to: Value } where from <= to, "can't end before it starts"
pub type Ranges = List<Range> where 1 <= it.size <= 10, "must have 1 to 10 ranges"

// A `bonus` question gives everyone its marks, and a `dropped` one is left out of the exam.
pub type Key =
  | accept(List<OptionNumber>)
  | all(List<OptionNumber>)
  | ranges(Ranges)
  | bonus
  | dropped

pub Key is Json

pub fn Key.is_for(self, kind: QuestionKind) -> Bool {
  match self {
    :accept(_) => kind is :single
    :all(_) => kind is :multiple
    :ranges(_) => kind is :numerical
    :bonus | :dropped => true
  }
}

// Whether a key of options names at least one, each just once, and only ones that exist.
pub fn Key.fits(self, option_count: Int) -> Bool {
  :accept(options) | :all(options) = self else return true
  1 <= options.size <= option_count
    and options.all(option => option <= option_count and options.count(it => it == option) == 1)
}

// A numerical question has none.
pub type Options = List<Wording>
  where it.is_empty() or 2 <= it.size <= max_options, "must have 2 to 10 options"

// `keep_order` is for options that refer to each other, such as "Both (1) and (2)". `partial` is
// what each tick earns if a student ticks only some of a multiple question's key.
// `follows_previous` is for a question that depends on the one before it, as for its passage.
pub data Question {
  topic: Label,
  text: Wording,
  kind: QuestionKind = :single,
  options: Options = [],
  key: Key,
  marks: Award = 4,
  penalty: Penalty = 1,
  partial: Partial? = none,
  keep_order: Bool = false,
  follows_previous: Bool = false,
}
  where options.is_empty() == (kind is :numerical),
    "needs 2 to 10 options, or none if it's numerical",
    key.is_for(kind), "has a key for another kind of question",
    key.fits(options.size), "has a key that doesn't fit its options",
    partial is none or kind is :multiple, "can only have a partial if it's multiple",
    (partial else 0) * (options.size - 1) < marks, "has a partial that could reach its marks"

pub Question is Json

pub type Questions = List<Question>
  where 1 <= it.size <= max_questions, "must have 1 to 500 questions"

pub data Exam {
  title: Label,
  starts_at: Moment,
  deadline: Moment,
  questions: Questions,
  versions: List<Version>,
}
  where starts_at < deadline
    and versions.size > 0
    and versions.all(it => is_version_of(it, questions))

pub fn is_version_of(version: Version, questions: [Question]) -> Bool {
  version.options.size == questions.size
    and (every index, order in version.options {
      order.numbers.size == questions[index].options.size
        and (not questions[index].keep_order or order.is_as_written())
    })
    and every index, number in version.questions.numbers {
      not questions[number - 1].follows_previous
        or version.questions.numbers.get(index - 1) == number - 1
    }
}

// Shuffles the runs, each of which is a question and those that follow on from it.
fn random_question_order(questions: [Question], edit rng: random.Rng) -> Order {
  require questions.first()?.follows_previous != true

  var runs = List<List<Int>>()
  for index, question in questions {
    if not question.follows_previous { runs.push([]) }
    runs[runs.size - 1].push(index + 1)
  }

  rng.shuffle(edit runs)
  Order { numbers: runs.flat_map(run => run) }
}

pub fn random_version(questions: [Question], edit rng: random.Rng) -> Version {
  var options = List<Order>()
  for question in questions {
    count = question.options.size
    options.push(
      if question.keep_order { Order.as_written(count) } else { Order.random(count, edit rng) }
    )
  }

  Version { questions: random_question_order(questions, edit rng), options }
}

pub fn Exam.is_open(self, now: Moment) -> Bool { @starts_at <= now < @deadline }

// The time that an exam takes, for code that has no business with its questions or keys.
pub data Period { starts_at: Moment, deadline: Moment }

pub fn Exam.period(self) -> Period { Period { starts_at: @starts_at, deadline: @deadline } }

pub fn Exam.kinds(self) -> List<QuestionKind> { @questions.map(question => question.kind) }

pub fn Exam.version(self, number: Int) -> read Version { @versions[number - 1] }

pub type Reason = Text
  where not it.is_blank() and it.size <= 2_000, "must be 1 to 2,000 bytes of text"

// A new key for one question. The exam keeps its first key, so the whole history can be read.
pub data Correction is Json {
  question: QuestionNumber,
  key: Key,
  reason: Reason,
  teacher: Text,
  at: Moment,
}

expect Key.accept([1, 4]).fits(4) and Key.bonus.fits(2) and Key.dropped.fits(2)
expect not Key.accept([]).fits(4) and not Key.accept([5]).fits(4) and not Key.accept([2, 2]).fits(4)
