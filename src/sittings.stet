// The routes that terminals call while students sit an exam.
import error
import json { Json }
import server/http { Request }
import server/verbs { Verbs }
import ./access { StudentToken, Terminal }
import ./exam { Exam }
import ./moves
import ./names { Handle }
import ./paper { ShownQuestion }
import ./state { database, Sitting, State }

pub fn add_routes(edit router: http.Router<Text>) {
  router.write("PUT /exams/:exam_id/sittings/:student_id", open)
}

// `now` lets the terminal set its clock, which decides what was before the deadline.
pub data Paper is Json {
  title: Text,
  version: Int,
  now: Moment,
  deadline: Moment,
  questions: List<ShownQuestion>,
}

// Seating is safe to repeat, so it doesn't use `database.write`, which can replay an old reply.
fn open(terminal: Terminal, request: Request, exam_id: Handle, student_id: Handle) -> Paper {
  // No reply is an earlier request's, whose time would be out of date.
  claim if succeeds {
    any seat(_, _, _, _, _, _) returned made { made == result }
  }

  token = access.student_token(request)
  database.change(terminal.caller, (state, tx) => {
    seat(edit state, tx.user_id, exam_id, student_id, token, tx.now)
  })
}

// Seats a student who has signed in at this terminal. One who moves to another keeps their version.
pub fn seat(
  edit state: State,
  terminal_id: Str,
  exam_id: Str,
  student_id: Str,
  token: StudentToken?,
  now: Moment,
) -> Paper {
  // The paper is the version that the student's uploads will be read by.
  claim if succeeds {
    state.exams.row(exam_id) is some(stored)
      and state.version_given(exam_id, student_id) is some(version)
      and result.questions == paper.questions(stored.value, version)
  }

  // The terminal counts down from the present to the deadline that it will be scored by.
  claim if succeeds {
    result.now == now and state.exams.row(exam_id)?.deadline == result.deadline
  }

  // This terminal may now upload for the student. So may their earlier ones, which could still hold
  // answers, and nobody else gains that right.
  claim if succeeds {
    every key: (Text, Text) {
      every id: Text {
        state.is_seated_at(key, id)
          == ((old state).is_seated_at(key, id)
            or (key.0 == exam_id and key.1 == student_id and id == terminal_id))
      }
    }
  }

  // Every other terminal that has seated them is cut off from the paper's time, unless it was
  // already. This one no longer is, and no other sitting is touched.
  claim if succeeds {
    every key: (Text, Text) {
      every id: Text {
        earlier = (old state).cut_off(key, id)
        state.cut_off(key, id)
          == if key.0 != exam_id or key.1 != student_id {
            earlier
          } else if id == terminal_id {
            none
          } else if earlier is none and (old state).is_seated_at(key, id) {
            some(result.now)
          } else {
            earlier
          }
      }
    }
  }

  // Seating a student again doesn't hide a wrong clock or a late change from the teachers, and
  // neither reopens nor closes their sitting.
  claim if succeeds {
    earlier = (old state).sittings.row((exam_id, student_id))
    state.sittings.row((exam_id, student_id)) is some(row)
      and row.mistimed == (earlier?.mistimed else 0)
      and row.last_changed_at == earlier?.last_changed_at
      and row.reopened == (earlier?.reopened else false)
  }

  // A refusal stores nothing, so it neither ranks an absent student nor uses up a version.
  claim if fails { identical(state, old state) }

  // Nobody gets a paper without signing in, or early, late or once its keys are out. Any student
  // does otherwise.
  claim succeeds
    == (state.accounts.row(student_id) is some(account)
      and account.role == :student
      and access.is_current_token(token, account)
      and state.releases.row(exam_id) is none
      and state.exams.row(exam_id) is some(stored)
      and stored.starts_at <= now < stored.deadline)

  exam = state.exam(exam_id)
  access.require_signed_in(state.student(student_id), token)

  // The clock can be set back, but an exam whose keys are out never opens again.
  if not exam.value.is_open(now) or state.releases.has(exam_id) {
    fail error.conflict("the exam isn't in progress", code: "not_open")
  }

  var sitting =
    state.sittings.get((exam_id, student_id)) else new_sitting(state, exam_id, exam.value)
  moves.move_to(edit sitting, terminal_id, now)
  state.sittings.put((exam_id, student_id), sitting)
  Paper {
    title: exam.title,
    version: sitting.version,
    now,
    deadline: exam.deadline,
    questions: paper.questions(exam.value, exam.value.version(sitting.version)),
  }
}

// Versions are dealt in turn, so students who sit down one after another get different ones.
fn new_sitting(state: State, exam_id: Str, exam: Exam) -> Sitting {
  Sitting {
    version: state.sittings.count_under(exam_id) % exam.versions.size + 1,
    terminals: [],
    responses: List.filled(exam.questions.size, none),
  }
}
