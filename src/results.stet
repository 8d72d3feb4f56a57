// The routes that release an exam's results, reopen a sitting, and show one student's results.
import error
import server/http { Request }
import server/verbs { Verbs }
import ./access { ResultReader, Teacher }
import ./cohort
import ./events { Event }
import ./history { History }
import ./names { Handle }
import ./report { Report }
import ./state { database, Sitting, State, Trail, Trails }
import ./timing

pub fn add_routes(edit router: http.Router<Text>) {
  router.write("POST /exams/:exam_id/release", release)
  router.write("PUT /exams/:exam_id/sittings/:student_id/reopened", reopen)
  router.write("DELETE /exams/:exam_id/sittings/:student_id/reopened", close)
  router.read("GET /exams/:exam_id/results/:student_id", show)
}

fn release(teacher: Teacher, request: Request, exam_id: Handle) -> http.Response {
  database.write(request, teacher.caller, (state, tx) => {
    if tx.now < state.exam(exam_id).deadline {
      fail error.conflict("the exam isn't over", code: "not_over")
    }

    if not state.releases.has(exam_id) { state.releases.insert(exam_id, tx.now) }
    http.empty(204)
  })
}

fn reopen(
  teacher: Teacher,
  request: Request,
  exam_id: Handle,
  student_id: Handle,
) -> http.Response {
  set_reopened(teacher, request, exam_id, student_id, true)
}

fn close(teacher: Teacher, request: Request, exam_id: Handle, student_id: Handle) -> http.Response {
  set_reopened(teacher, request, exam_id, student_id, false)
}

fn set_reopened(
  teacher: Teacher,
  request: Request,
  exam_id: Str,
  student_id: Str,
  reopened: Bool,
) -> http.Response {
  database.write(request, teacher.caller, (state, _) => {
    sitting = state.sitting(exam_id, student_id)
    state.sittings.put((exam_id, student_id), Sitting { ..sitting, reopened })
    http.empty(204)
  })
}

fn show(reader: ResultReader, request: Request, exam_id: Handle, student_id: Handle) -> Report {
  database.read(request, state => report_for(state, reader, exam_id, student_id))
}

// Whether all that a report says of its own exam is what that exam's stored rows come to.
pub spec fn is_report_of(found: Report, state: State, exam_id: Str, student_id: Str) -> Bool {
  exam = state.exams.row(exam_id) else return false
  sitting = state.sittings.row((exam_id, student_id)) else return false
  cohort.is_standing_of(state, exam_id, student_id, found.score, found.rank, found.percentile)
    and found.candidates == cohort.sittings_of(state, exam_id).size
    and any spent: List<Int> {
      timing.are_times(
        spent,
        stored_events(state.trails, exam_id, student_id, exam.questions.size),
        exam.starts_at,
        exam.deadline,
      ) and found.is_of(exam.value, cohort.scheme_in_force(state, exam_id), sitting, spent)
    }
}

// Whether a report lists the right earlier exams, and each topic has its totals over them.
pub spec fn has_history_of(
  found: Report,
  state: State,
  reader: ResultReader,
  exam_id: Str,
  student_id: Str,
) -> Bool {
  exam = state.exams.row(exam_id) else return false
  questions = history.all_marked(state, found.earlier_exams, student_id)
  history.are_earlier_exams(found.earlier_exams, state, reader, student_id, exam.starts_at)
    and every it in found.topics { history.are_totals_for(it.earlier, it.topic, questions) }
}

pub fn report_for(state: State, reader: ResultReader, exam_id: Str, student_id: Str) -> Report {
  claim succeeds
    == (state.exams.row(exam_id) is not none
      and state.sittings.row((exam_id, student_id)) is not none
      and reader.may_see(student_id, state.releases.row(exam_id) is not none))
  claim if succeeds { is_report_of(result, state, exam_id, student_id) }
  claim if succeeds { has_history_of(result, state, reader, exam_id, student_id) }

  exam = state.exam(exam_id)
  reader.require_may_see(student_id, state.releases.has(exam_id))
  sitting = state.sitting(exam_id, student_id)
  trails = trails_of(state.trails, exam_id, student_id, exam.questions.size)
  spent = timing.time_spent(trails, exam.starts_at, exam.deadline)
  scheme = cohort.current_scheme(state, exam_id)
  earlier = History.load(state, reader, student_id, exam.starts_at)
  Report(exam.value, scheme, sitting, spent, cohort.load_scores(state, exam_id, scheme), earlier)
}

spec fn events_in(stored: Trail?) -> List<Event> {
  trail = stored else return []
  trail.events.keys()
}

spec fn stored_events(
  stored: Trails,
  exam_id: Str,
  student_id: Str,
  question_count: Size,
) -> [List<Event>] {
  range_list(0, question_count)
    .map(index => events_in(stored.row((exam_id, student_id, index + 1))))
}

fn trails_of(
  stored: Trails,
  exam_id: Str,
  student_id: Str,
  question_count: Size,
) -> List<List<Event>> {
  claim result == stored_events(stored, exam_id, student_id, question_count)

  var trails = List.filled(question_count, List<Event>())
  for row in stored.all().under((exam_id, student_id)) {
    invariant trails.size == question_count
    invariant every index, events in trails {
      key: (Text, Text, Int) = (exam_id, student_id, index + 1)
      _rest.rows_left().has(key) or events == events_in(stored.row(key))
    }

    trails[row.key().2 - 1] = row.value().events.keys()
  }

  trails
}
