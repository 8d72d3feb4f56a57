// Marks a student's questions and adds them up into a topic's six figures. A report uses this both
// for its own exam and for the earlier ones, so they're counted alike.
import ./events { Response }
import ./exam { Marks }
import ./scoring { Marking, Outcome }

// How one question went.
pub data Marked { outcome: Outcome, marks: Marks, max_marks: Marks }

pub spec fn marked_by(marking: Marking, response: Response) -> Marked {
  Marked {
    outcome: scoring.outcome_by(marking.key, response),
    marks: marking.marks_for(response),
    max_marks: marking.best(),
  }
}

pub fn Marked.new(marking: Marking, response: Response) -> Marked {
  claim result == marked_by(marking, response)

  Marked {
    outcome: scoring.outcome_by(marking.key, response),
    marks: marking.marks_for(response),
    max_marks: marking.best(),
  }
}

pub data Totals {
  score: Marks,
  max_score: Marks,
  correct: Int,
  partial: Int,
  wrong: Int,
  blank: Int,
}

pub spec fn Totals.are_of(self, questions: [Marked]) -> Bool {
  @score.units == questions.sum(it => it.marks.units)
    and @max_score.units == questions.sum(it => it.max_marks.units)
    and @correct == questions.count(it => it.outcome is :correct)
    and @partial == questions.count(it => it.outcome is :partial)
    and @wrong == questions.count(it => it.outcome is :wrong)
    and @blank == questions.count(it => it.outcome is :blank)
}

pub fn Totals.new(questions: [Marked]) -> Totals {
  claim result.are_of(questions)

  Totals {
    score: questions.sum(it => it.marks),
    max_score: questions.sum(it => it.max_marks),
    correct: questions.count(it => it.outcome is :correct),
    partial: questions.count(it => it.outcome is :partial),
    wrong: questions.count(it => it.outcome is :wrong),
    blank: questions.count(it => it.outcome is :blank),
  }
}
