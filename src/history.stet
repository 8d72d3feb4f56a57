// How a student did in the exams that they sat before the one that a report is about.
import ./access { ResultReader }
import ./cohort
import ./exam { Marks }
import ./scoring { Outcome }
import ./state { State }

const max_exams = 5

// An exam's marks give its keys away, so this leaves out any whose report the reader may not see.
fn earlier_exams(
  state: State,
  reader: ResultReader,
  student_id: Str,
  before: Moment,
) -> List<Text> {
  var exams = state.exams.all().to_list()
  exams.sort_by(((_, exam)) => before - exam.starts_at)  // Ties stay in order of id.

  // Sittings are on disk, so it looks for no more of them than it has to.
  var found = List<Text>()
  for (id, exam) in exams {
    if found.size == max_exams { break }
    if exam.starts_at < before
        and reader.can_see(student_id, state.releases.has(id))
        and state.sittings.has((id, student_id)) {
      found.push(id)
    }
  }

  found
}

// How one question went.
data Marked { topic: Text, outcome: Outcome, marks: Marks, max_marks: Marks }

// This reads just the one sitting, since nobody has to be ranked.
fn marked_questions(state: State, exam_id: Str, student_id: Str) -> List<Marked> {
  (exam, sitting) = (state.exam(exam_id), state.sitting(exam_id, student_id))
  scheme = cohort.current_scheme(state, exam_id)
  List.filled_by(scheme.size, index => {
    (marking, response) = (scheme[index], sitting.responses[index])
    Marked {
      topic: exam.questions[index].topic,
      outcome: scoring.outcome_by(marking.key, response),
      marks: marking.marks_for(response),
      max_marks: marking.best(),
    }
  })
}

pub data Totals {
  score: Marks,
  max_score: Marks,
  correct: Int,
  partial: Int,
  wrong: Int,
  blank: Int,
}

fn Totals.new(questions: [Marked]) -> Totals {
  Totals {
    score: questions.sum(it => it.marks),
    max_score: questions.sum(it => it.max_marks),
    correct: questions.count(it => it.outcome is :correct),
    partial: questions.count(it => it.outcome is :partial),
    wrong: questions.count(it => it.outcome is :wrong),
    blank: questions.count(it => it.outcome is :blank),
  }
}

pub data History { exam_ids: List<Text>, topics: Map<Text, Totals> }

pub fn History.load(
  state: State,
  reader: ResultReader,
  student_id: Str,
  before: Moment,
) -> History {
  exam_ids = earlier_exams(state, reader, student_id, before)
  questions = exam_ids.flat_map(id => marked_questions(state, id, student_id))
  groups = questions.group_by(it => it.topic)
  History { exam_ids, topics: Map.of(groups.entry_list(), it => (it.key, Totals(it.value))) }
}
