// Turns final responses into marks. Nothing here knows which version a student sat.
import ./answer { Answer }
import ./events { Response }
import ./selection { Selection }
import ./exam { Award, Correction, Key, Marks, OptionNumber, Partial, Penalty, Question }

// How one question is marked. A list of these, with one for each question, is a scheme.
pub data Marking { key: Key, marks: Award, penalty: Penalty, partial: Partial = 0 }

// `corrections` are in the order that they were appended.
fn marking_of(number: Int, question: Question, corrections: [Correction]) -> Marking {
  claim result.marks == question.marks and result.penalty == question.penalty
  claim result.partial == (question.partial else 0)
  claim if corrections.all(it => it.question != number) { result.key == question.key }
  claim every index, correction in corrections {
    if correction.question == number
        and every later in index + 1..corrections.size { corrections[later].question != number } {
      result.key == correction.key
    }
  }

  key = corrections.last_where(it => it.question == number)?.key else question.key
  Marking {
    key,
    marks: question.marks,
    penalty: question.penalty,
    partial: question.partial else 0,
  }
}

// The teacher's marks and penalties, with each question's latest key.
pub spec fn corrected(questions: [Question], corrections: [Correction]) -> [Marking] {
  range_list(0, questions.size).map(index => {
    Question { key, marks, penalty, partial, .. } = questions[index]
    Marking {
      key: corrections.last_where(it => it.question == index + 1)?.key else key,
      marks,
      penalty,
      partial: partial else 0,
    }
  })
}

pub fn markings(questions: [Question], corrections: [Correction]) -> List<Marking> {
  claim result == corrected(questions, corrections)

  List.filled_by(questions.size, index => marking_of(index + 1, questions[index], corrections))
}

pub type Outcome = correct | partial | wrong | blank | bonus | dropped

// Whether an answer is fully right by this key.
pub spec fn is_right(given: Answer, key: Key) -> Bool {
  match key {
    :accept(options) => given is :option(option) and options.has(option)
    :all(options) => given is :options(ticked)
      and every option: OptionNumber { ticked.has(option) == options.has(option) }
    :ranges(ranges) => given is :value(value) and any it in ranges { it.from <= value <= it.to }
    :bonus | :dropped => false
  }
}

// Whether an answer ticks only some of a multiple question's key, and nothing else.
spec fn is_partial(given: Answer, key: Key) -> Bool {
  key is :all(options)
    and given is :options(ticked)
    and (every option: OptionNumber {
      if ticked.has(option) { options.has(option) }
    })
    and any option in options { not ticked.has(option) }
}

// It's inline because every report calls it for each response of each student.
pub inline fn outcome_by(key: Key, response: Response) -> Outcome {
  claim (result is :bonus) == (key is :bonus) and (result is :dropped) == (key is :dropped)
  claim (result is :blank) == (key is not :bonus | :dropped and response is none)
  claim (result is :correct) == (response is some(given) and is_right(given, key))
  claim (result is :partial) == (response is some(given) and is_partial(given, key))

  match (key, response) {
    (:bonus, _) => :bonus
    (:dropped, _) => :dropped
    (_, none) => :blank
    (:accept(options), some(:option(option))) if options.has(option) => :correct
    (:all(options), some(:options(ticked))) if ticked.is_within(options) => {
      is_whole = options.all(option => ticked.has(option))
      if is_whole { :correct } else { :partial }
    }
    (:ranges(ranges), some(:value(value))) if ranges.any(it => it.from <= value <= it.to) =>
      :correct
    (:accept(_) | :all(_) | :ranges(_), some(_)) => :wrong
  }
}

pub fn Marking.marks_for(self, response: Response) -> Marks {
  claim if @key is not :bonus | :dropped
      and response is some(given)
      and not is_partial(given, @key) {
    result == if is_right(given, @key) { Marks(@marks) } else { -Marks(@penalty) }
  }

  claim if response is some(:options(ticked)) and is_partial(:options(ticked), @key) {
    result.units == @partial.units * ticked.size()
  }

  claim if @key is not :bonus and response is none { result == 0 }
  claim if @key is :bonus { result == @marks }
  claim if @key is :dropped { result == 0 }

  // Nobody loses marks for a blank, or gets more than the question offers. For a multiple question
  // that rests on its limit on `partial`, so `only_whole_key_earns_full_marks` says it.
  claim if response is none { result >= 0 }
  claim if @key is not :all(_) { result <= @best() }

  match outcome_by(@key, response) {
    :correct | :bonus => @marks
    :partial => {
      some(:options(ticked)) = response else panic("only a selection can be partial")
      Marks(@partial) * ticked.size()
    }
    :wrong => -Marks(@penalty)
    :blank | :dropped => 0
  }
}

// The most that the question can earn.
pub fn Marking.best(self) -> Marks {
  if @key is :dropped { 0 } else { @marks }
}

// This holds for any key that the question could be given, first or corrected.
pub proof fn only_whole_key_earns_full_marks(
  question: Question,
  marking: Marking,
  response: Response,
) {
  require marking.key is :all(_), marking.key.fits(question.options.size)
  require marking.marks == question.marks, marking.partial == (question.partial else 0)

  claim marking.marks_for(response) <= question.marks
  claim (marking.marks_for(response) == question.marks)
    == (response is some(given) and is_right(given, marking.key))

  if marking.key is :all(options)
      and response is some(:options(ticked))
      and is_partial(:options(ticked), marking.key) {
    left_out = options.first_where(option => not ticked.has(option)) else return
    selection.leaving_one_out(ticked, question.options.size, left_out)
  }
}

spec fn has_ticked(response: Response, option: OptionNumber) -> Bool {
  response is some(:options(ticked)) and ticked.has(option)
}

// It covers the first tick too, when `before` is a blank.
pub proof fn right_tick_never_costs(
  question: Question,
  marking: Marking,
  before: Response,
  added: OptionNumber,
  after: Selection,
) {
  require marking.key is :all(options) and options.has(added),
    marking.key.fits(question.options.size)
  require marking.marks == question.marks, marking.partial == (question.partial else 0)
  require every option: OptionNumber {
    after.has(option) == (option == added or has_ticked(before, option))
  }

  claim marking.marks_for(:options(after)) >= marking.marks_for(before)

  only_whole_key_earns_full_marks(question, marking, before)
  if before is some(:options(ticked)) { selection.more_ticks(ticked, after) }
}

// What one question earns, in hundredths of a mark.
pub spec fn units_at(scheme: [Marking], responses: [Response], index: Int) -> Int {
  if not 0 <= index < min(scheme.size, responses.size) { return 0 }
  scheme[index].marks_for(responses[index]).units
}

pub spec fn total_units(scheme: [Marking], responses: [Response]) -> Int {
  range_list(0, scheme.size).sum(index => units_at(scheme, responses, index))
}

pub fn score(scheme: [Marking], responses: [Response]) -> Marks {
  require scheme.size == responses.size
  claim result.units == total_units(scheme, responses)

  var total: Marks = 0
  for index, marking in scheme { total += marking.marks_for(responses[index]) }
  total
}

// The marks of all the questions that haven't been dropped, in hundredths.
pub spec fn full_units(scheme: [Marking]) -> Int {
  scheme.filter(it => it.key is not :dropped).sum(it => it.marks.units)
}

pub fn max_score(scheme: [Marking]) -> Marks {
  claim result.units == full_units(scheme)

  scheme.sum(marking => marking.best())
}

// If two schemes differ in one question, a student's two scores differ just by that question's
// marks. So a correction moves everyone who gave the same response by the same amount.
pub proof fn correction_moves_one_question(
  before: [Marking],
  after: [Marking],
  changed: Int,
  responses: [Response],
) {
  require before.size == responses.size, after.size == responses.size, 0 <= changed < responses.size
  require every index in 0..responses.size { index == changed or before[index] == after[index] }

  claim score(after, responses) - score(before, responses)
    == after[changed].marks_for(responses[changed]) - before[changed].marks_for(responses[changed])

  sum_differs_at(
    range_list(0, responses.size),
    changed,
    index => units_at(after, responses, index),
    index => units_at(before, responses, index),
  )
}
