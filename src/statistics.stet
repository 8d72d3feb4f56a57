// The teachers' report on each question of an exam.
import format
import json { Json }
import server/http { Request }
import server/verbs { Verbs }
import ./access { Teacher }
import ./analysis { Analysis, Attempt }
import ./cohort { Cohort, scheme_in_force, sittings_of }
import ./exam { Correction, Exam, Key, QuestionKind }
import ./names { Handle }
import ./scoring { total_units, units_at }
import ./state { database, State }

pub fn add_routes(edit router: http.Router<Text>) {
  router.read("GET /exams/:exam_id/statistics", show)
}

// `key` is the one in force, and `corrections` counts those that the question has had.
data QuestionReport {
  question: Int,
  topic: Text,
  kind: QuestionKind,
  key: Key,
  corrections: Int,
  analysis: format.Flat<Analysis>,
}

data Statistics is Json {
  candidates: Int,
  suspect_questions: List<Int>,
  questions: List<QuestionReport>,
}

// Whether there's one attempt for each candidate, with their marks on all the other questions.
spec fn are_attempts_at(attempts: [Attempt], cohort: Cohort, index: Int) -> Bool {
  attempts.size == cohort.candidates.size and every at, attempt in attempts {
    responses = cohort.candidates[at].sitting.responses
    responses.get(index) == some(attempt.response)
      and attempt.other_marks.units
        == cohort.candidates[at].score.units - units_at(cohort.scheme, responses, index)
  }
}

fn attempts_at(cohort: Cohort, index: Int) -> List<Attempt> {
  claim are_attempts_at(result, cohort, index)

  cohort.candidates.map(candidate => {
    response = candidate.sitting.responses[index]
    Attempt { response, other_marks: candidate.score - cohort.scheme[index].marks_for(response) }
  })
}

spec fn QuestionReport.is_at(self, index: Int, exam: Exam, cohort: Cohort) -> Bool {
  question = exam.questions.get(index) else return false
  marking = cohort.scheme.get(index) else return false
  @question == index + 1
    and @topic == question.topic
    and @kind == question.kind
    and @key == marking.key
    and any attempts: List<Attempt> {
      are_attempts_at(attempts, cohort, index)
        and @analysis.value.is_of(attempts, marking.key, question.kind, question.options.size)
    }
}

fn QuestionReport.new(
  index: Int,
  exam: Exam,
  cohort: Cohort,
  corrections: [Correction],
) -> QuestionReport {
  claim result.is_at(index, exam, cohort)

  (question, key) = (exam.questions[index], cohort.scheme[index].key)
  found = analysis.analyze(attempts_at(cohort, index), key, question.kind, question.options.size)
  QuestionReport {
    question: index + 1,
    topic: question.topic,
    kind: question.kind,
    key,
    corrections: corrections.count(it => it.question == index + 1),
    analysis: format.Flat(found),
  }
}

// Whether it analyzes every question by the stored rows, and lists just the disputed ones as
// suspect.
spec fn Statistics.is_of(self, state: State, exam_id: Str) -> Bool {
  exam = state.exams.row(exam_id) else return false
  @candidates == sittings_of(state, exam_id).size
    and @questions.size == exam.questions.size
    and @suspect_questions
      == @questions.filter(it => it.analysis.value.is_suspect()).map(it => it.question)
    and any cohort: Cohort {
      cohort.is_of(state, exam_id)
        and every index, it in @questions { it.is_at(index, exam.value, cohort) }
    }
}

fn Statistics.load(state: State, exam_id: Str) -> Statistics {
  claim succeeds == state.exams.has(exam_id)
  claim if succeeds { result.is_of(state, exam_id) }

  (exam, cohort) = (state.exam(exam_id), Cohort.load(state, exam_id))
  corrections = state.corrections_of(exam_id)
  var questions = List<QuestionReport>(), suspect_questions = List<Int>()
  for index in 0..exam.questions.size {
    invariant questions.size == index
    invariant suspect_questions
      == questions.filter(it => it.analysis.value.is_suspect()).map(it => it.question)

    found = QuestionReport(index, exam.value, cohort, corrections)
    if found.analysis.value.is_suspect() { suspect_questions.push(found.question) }
    questions.push(found)
  }

  Statistics { candidates: cohort.candidates.size, suspect_questions, questions }
}

fn show(_: Teacher, request: Request, exam_id: Handle) -> Statistics {
  database.read(request, state => Statistics.load(state, exam_id))
}
