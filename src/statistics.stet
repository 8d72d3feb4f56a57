// The teachers' report on each question of an exam.
import format
import json { Json }
import server/http { Request }
import server/verbs { Verbs }
import ./access { Teacher }
import ./analysis { Analysis, Attempt }
import ./cohort { Cohort }
import ./exam { Key }
import ./names { Handle }
import ./state { database }

pub fn add_routes(edit router: http.Router<Text>) {
  router.read("GET /exams/:exam_id/statistics", show)
}

// `key` is the one in force, and `corrections` counts those that the question has had.
data QuestionReport {
  question: Int,
  topic: Text,
  key: Key,
  corrections: Int,
  analysis: format.Flat<Analysis>,
}

data Statistics is Json {
  candidates: Int,
  suspect_questions: List<Int>,
  questions: List<QuestionReport>,
}

fn attempts_at(cohort: Cohort, index: Int) -> List<Attempt> {
  cohort.candidates.map(candidate => {
    response = candidate.sitting.responses[index]
    Attempt { response, other_marks: candidate.score - cohort.scheme[index].marks_for(response) }
  })
}

fn show(_: Teacher, request: Request, exam_id: Handle) -> Statistics {
  database.read(request, state => {
    (exam, cohort) = (state.exam(exam_id), Cohort.load(state, exam_id))
    corrections = state.corrections_of(exam_id)
    var questions = List<QuestionReport>(), suspect_questions = List<Int>()
    for index, question in exam.questions {
      (number, key) = (index + 1, cohort.scheme[index].key)
      found = analysis.analyze(attempts_at(cohort, index), key, question.options.size)
      if found.disputed_option is not none { suspect_questions.push(number) }
      questions.push(QuestionReport {
        question: number,
        topic: question.topic,
        key,
        corrections: corrections.count(it => it.question == number),
        analysis: format.Flat(found),
      })
    }

    Statistics { candidates: cohort.candidates.size, suspect_questions, questions }
  })
}
