// The routes by which teachers append corrections to an exam's keys, and read them back.
import error
import json { Json }
import server/http { Request }
import server/verbs { Verbs }
import ./access { Teacher }
import ./exam { Correction, Key, QuestionNumber, Reason }
import ./names { Handle }
import ./state { database }

pub fn add_routes(edit router: http.Router<Text>) {
  router.write("POST /exams/:exam_id/corrections", append)
  router.read("GET /exams/:exam_id/corrections", list)
}

// Each correction is read whenever the exam is scored. This is four for each question of the
// largest.
const max_corrections = 2_000

data NewCorrection is Json { question: QuestionNumber, key: Key, reason: Reason }

fn append(
  teacher: Teacher,
  request: Request,
  exam_id: Handle,
  new: NewCorrection,
) -> http.Response {
  database.write(request, teacher.caller, (state, tx) => {
    exam = state.exam(exam_id)
    question = exam.questions.get(new.question - 1)
      else fail error.with_field(error.bad_request("isn't in this exam"), "question")
    if not new.key.is_for(question.kind) {
      fail error.with_field(error.bad_request("is for another kind of question"), "key")
    }

    if not new.key.fits(question.options.size) {
      fail error.with_field(error.bad_request("doesn't fit the question's options"), "key")
    }

    count = state.corrections.count_under(exam_id)
    if count >= max_corrections {
      fail error.conflict(
        "an exam can have at most 2,000 corrections",
        code: "too_many_corrections",
      )
    }

    correction = Correction {
      question: new.question,
      key: new.key,
      reason: new.reason,
      teacher: tx.user_id,
      at: tx.now,
    }

    state.corrections.insert((exam_id, count + 1), correction)
    http.json_of(201, correction)
  })
}

data CorrectionList is Json { corrections: List<Correction> }

fn list(_: Teacher, request: Request, exam_id: Handle) -> CorrectionList {
  database.read(request, state => {
    _ = state.exam(exam_id)
    CorrectionList { corrections: state.corrections_of(exam_id) }
  })
}
