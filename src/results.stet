// The route that shows one student's results.
import server/http { Request }
import server/verbs { Verbs }
import ./access { Teacher }
import ./cohort { Cohort }
import ./events { Event }
import ./names { Handle }
import ./report { Report }
import ./state { database, State }
import ./timing

pub fn add_routes(edit router: http.Router<Text>) {
  router.read("GET /exams/:exam_id/results/:student_id", show)
}

fn show(_: Teacher, request: Request, exam_id: Handle, student_id: Handle) -> Report {
  database.read(request, state => {
    (exam, sitting) = (state.exam(exam_id), state.sitting(exam_id, student_id))
    trails = trails_of(state, exam_id, student_id, exam.questions.size)
    spent = timing.time_spent(trails, exam.starts_at, exam.deadline)
    Report(exam.value, Cohort.load(state, exam_id), sitting, spent)
  })
}

fn trails_of(
  state: State,
  exam_id: Str,
  student_id: Str,
  question_count: Size,
) -> List<List<Event>> {
  var trails = List.filled(question_count, List<Event>())
  for row in state.trails.all().under((exam_id, student_id)) {
    trails[row.key().2 - 1] = row.value().events.keys()
  }

  trails
}
