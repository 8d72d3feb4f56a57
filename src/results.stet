// The routes that release an exam's results, and show one student's.
import error
import server/http { Request, Response }
import server/verbs { Verbs }
import ./access { ResultReader, Teacher }
import ./cohort
import ./events { Event }
import ./names { Handle }
import ./report { Report }
import ./state { database, State }
import ./timing

pub fn add_routes(edit router: http.Router<Text>) {
  router.write("POST /exams/:exam_id/release", release)
  router.read("GET /exams/:exam_id/results/:student_id", show)
}

fn release(teacher: Teacher, request: Request, exam_id: Handle) -> Response {
  database.write(request, teacher.caller, (state, tx) => {
    if tx.now < state.exam(exam_id).deadline {
      fail error.conflict("the exam isn't over", code: "not_over")
    }

    if not state.releases.has(exam_id) { state.releases.insert(exam_id, tx.now) }
    http.empty(204)
  })
}

fn show(reader: ResultReader, request: Request, exam_id: Handle, student_id: Handle) -> Report {
  database.read(request, state => {
    exam = state.exam(exam_id)
    reader.require_may_see(student_id, state.releases.has(exam_id))
    sitting = state.sitting(exam_id, student_id)
    trails = trails_of(state, exam_id, student_id, exam.questions.size)
    spent = timing.time_spent(trails, exam.starts_at, exam.deadline)
    scheme = cohort.current_scheme(state, exam_id)
    Report(exam.value, scheme, sitting, spent, cohort.load_scores(state, exam_id, scheme))
  })
}

fn trails_of(
  state: State,
  exam_id: Str,
  student_id: Str,
  question_count: Size,
) -> List<List<Event>> {
  var trails = List.filled(question_count, List<Event>())
  for row in state.trails.all().under((exam_id, student_id)) {
    trails[row.key().2 - 1] = row.value().events.keys()
  }

  trails
}
