// Helpers for the tests that run the real server on a simulated network, disk and clock.
import json
import server/scenarios { Reply, TestClient, as_user, checkpoint }
import ./exam { Question, Value }
import ./main
import ./samples

const admin_token = "the-admin-token-of-the-tests"

pub fn with_server(scene: fn()) {
  scenarios.run(main.main, settings: ["ADMIN_TOKEN={admin_token}"], scene)
}

pub fn admin() -> TestClient {
  as_user("admin").with_header("authorization", "Bearer {admin_token}")
}

pub fn name_of(id: Str) -> Text { "Name of {id}" }

pub fn create_account(id: Str, role: Str) -> Reply {
  admin().post(
    "/accounts",
    json.object().put("id", id).put("name", name_of(id)).put("role", role).finish(),
  )
}

pub fn enroll(id: Str, role: Str) -> TestClient { as_user(id).with_login(create_account(id, role)) }

pub fn token_of(client: TestClient) -> Text {
  header =
    client.headers.first_where(it => it.0 == "authorization") else panic("they have no token")
  header.1.trim_prefix("Bearer ")
}

// The terminal, with this student signed in at it.
pub fn signed_in_at(desk: TestClient, student: TestClient) -> TestClient {
  desk.with_header("student-token", token_of(student))
}

pub fn is_wrong_token(reply: Reply) -> Bool {
  reply.status() == 403
    and reply.text_at("error") == "wrong_student_token"
    and not reply.contains("Question")
}

pub fn is_refused_as_released(reply: Reply) -> Bool {
  reply.status() == 409 and reply.text_at("error") == "released"
}

pub fn now() -> Moment { Moment.from_ms(checkpoint().at) }

// An exam that lasts an hour, with its teacher and a terminal.
pub data Hall { exam_id: Text, teacher: TestClient, desk: TestClient, starts_at: Moment }

// Enrolls the staff for "week-1", which starts now, but doesn't set it.
pub fn Hall.new(teacher_id: Str = "rao", desk_id: Str = "desk-1") -> Hall {
  (teacher, desk) = (enroll(teacher_id, "teacher"), enroll(desk_id, "terminal"))
  Hall { exam_id: "week-1", teacher, desk, starts_at: now() }
}

// The same staff, for another exam that's still to be set.
pub fn Hall.for_exam(self, exam_id: Str, starts_at: Moment? = none) -> Hall {
  Hall { ..self, exam_id, starts_at: starts_at else @starts_at }
}

// The same exam, with another caller in the terminal's place.
pub fn Hall.at(self, desk: TestClient) -> Hall { Hall { ..self, desk } }

data NewExam is json.Json {
  id: Text,
  title: Text,
  starts_at: Moment,
  deadline: Moment,
  questions: List<json.RawJson>,
  versions: Int? = none,
}

fn Hall.new_exam(self, questions: [Text], versions: Int? = none) -> NewExam {
  NewExam {
    id: @exam_id,
    title: "Mock {@exam_id}",
    starts_at: @starts_at,
    deadline: @starts_at + 1h,
    questions: questions.map(question => raw(question)),
    versions,
  }
}

// JSON that's sent just as it's written.
pub fn raw(text: Str) -> json.RawJson { json.RawJson.read_json(text) else panic("that isn't JSON") }

// The body of the request that sets the exam. Without `versions`, the server's default applies.
pub fn Hall.exam_json(self, questions: [Question], versions: Int? = none) -> Text {
  json.encode(@new_exam(questions.map(question => json.encode(question)), versions))
}

pub fn Hall.post_exam(self, questions: [Question], versions: Int? = none) -> Reply {
  @teacher.post("/exams", @exam_json(questions, versions))
}

// For what a Question can't express, such as a missing or invalid field. Each item has all of one
// question's fields but its topic and text, as in `"kind":"essay","key":"bonus"`.
pub fn Hall.post_raw_exam(self, fields: [Text]) -> Reply {
  questions = List.filled_by(fields.size, index => {
    "\{\"topic\":\"Optics\",\"text\":\"Question {index + 1}\",{fields[index]}}"
  })

  @teacher.post("/exams", json.encode(@new_exam(questions)))
}

// Sets the exam, and expects that to work.
pub fn Hall.open(
  self,
  questions: List<Question> = samples.questions(),
  versions: Int? = none,
) -> Hall {
  expect @post_exam(questions, versions).status() == 201
  self
}

// Most tests begin with this.
pub fn open_hall(questions: List<Question> = samples.questions(), versions: Int? = none) -> Hall {
  Hall().open(questions, versions)
}

// `paper` is the reply to the student's seating, which may be a refusal.
pub data Seat { hall: Hall, student: TestClient, path: Text, paper: Reply }

pub fn Hall.seat(self, id: Str) -> Seat { @seat_enrolled(enroll(id, "student")) }

pub fn Hall.seat_enrolled(self, student: TestClient) -> Seat {
  path = "/exams/{@exam_id}/sittings/{student.name}"
  Seat { hall: self, student, path, paper: signed_in_at(@desk, student).put(path, "") }
}

// Signs the student in at this terminal.
pub fn Seat.move_to(self, desk: TestClient) -> Seat { @hall.at(desk).seat_enrolled(@student) }

// The same paper in another caller's hands, without a seating there.
pub fn Seat.at(self, desk: TestClient) -> Seat { Seat { ..self, hall: @hall.at(desk) } }

pub fn Seat.seated_at(self) -> Moment { json.decode<Moment>(@paper.json_at("now")) }

// An event's time is in seconds from the start, and it's in the teacher's numbers.
pub type Act =
  | view(Int, Int)
  | answer(Int, Int, Int)
  | tick(Int, Int, List<Int>)
  | enter(Int, Int, Value)
  | clear(Int, Int)

// Finds a question or an option as a student does, by reading the paper.
fn Seat.position(self, list: Str, field: Str, text: Str) -> Int {
  for index in 0..@paper.int_at("{list}.size") {
    if @paper.text_at("{list}.{index}{field}") == text { return index + 1 }
  }

  panic("that isn't on the paper")
}

pub fn Seat.question_position(self, question: Int) -> Int {
  @position("questions", ".text", "Question {question}")
}

pub fn Seat.option_position(self, question: Int, option: Int) -> Int {
  @position("questions.{@question_position(question) - 1}.options", "", "Option {option}")
}

// An event as it's sent, by positions on the paper. It needn't be possible, and its stamp and value
// can be written in any way.
pub data Posted is json.Json {
  at: Text,
  sequence: Int = 1,
  kind: Text = "answer",
  question: Int,
  option: Int? = none,
  options: List<Int>? = none,
  value: json.RawJson? = none,
}

// For a student who may not have been seated.
pub fn Hall.send(self, student_id: Str, events: [Posted]) -> Reply {
  body = json.object().put("events", events).finish()
  @desk.post("/exams/{@exam_id}/sittings/{student_id}/events", body)
}

pub fn Seat.send(self, events: [Posted]) -> Reply { @hall.send(@student.name, events) }

fn Seat.posted(self, kind: Str, second: Int, question: Int) -> Posted {
  at = "{@hall.starts_at + 1s * second}"
  Posted { at, sequence: second, kind, question: @question_position(question) }
}

pub fn Seat.event(self, act: Act) -> Posted {
  match act {
    :view(second, question) => @posted("view", second, question)
    :clear(second, question) => @posted("clear", second, question)
    :answer(second, question, option) => Posted {
      ..@posted("answer", second, question),
      option: @option_position(question, option),
    }
    :tick(second, question, options) => Posted {
      ..@posted("answer", second, question),
      options: options.map(option => @option_position(question, option)),
    }
    :enter(second, question, value) => Posted {
      ..@posted("answer", second, question),
      value: raw(json.encode(value)),
    }
  }
}

// For an exact stamp. The act's own time is then just its sequence.
pub fn Seat.event_at(self, at: Moment, act: Act) -> Posted { Posted { ..@event(act), at: "{at}" } }

pub fn Seat.upload(self, acts: [Act]) -> Reply { @send(acts.map(act => @event(act))) }

pub fn Seat.upload_at(self, at: Moment, act: Act) -> Reply { @send([@event_at(at, act)]) }

// Each student's rank, id, score and percentile.
pub fn Hall.ranks(self) -> List<Text> {
  reply = @teacher.get("/exams/{@exam_id}/ranks")
  List.filled_by(reply.int_at("ranks.size"), index => {
    ["rank", "student", "score", "percentile"]
      .map(field => reply.text_at("ranks.{index}.{field}"))
      .join(" ")
  })
}

// A field of the student's row in the ranking, as JSON.
pub fn Seat.ranked(self, field: Str) -> Text {
  reply = @hall.teacher.get("/exams/{@hall.exam_id}/ranks")
  for index in 0..reply.int_at("ranks.size") {
    if reply.text_at("ranks.{index}.student") == @student.name {
      return reply.json_at("ranks.{index}.{field}")
    }
  }

  panic("they aren't ranked")
}

// The teacher's copy of the student's report.
pub fn Seat.report(self) -> Reply {
  @hall.teacher.get("/exams/{@hall.exam_id}/results/{@student.name}")
}

// A field of this question's line in that report, as JSON.
pub fn Seat.reported(self, question: Int, field: Str) -> Text {
  @report().json_at("questions.{@question_position(question) - 1}.{field}")
}

pub fn Hall.correct(self, question: Int, key_json: Str) -> Reply {
  body = "\{\"question\":{question},\"key\":{key_json},\"reason\":\"Reviewed\"}"
  @teacher.post("/exams/{@exam_id}/corrections", body)
}

pub fn Hall.release(self) -> Reply { @teacher.post("/exams/{@exam_id}/release", "") }

pub fn Seat.reopen(self) -> Reply { @hall.teacher.put("{@path}/reopened", "") }

pub fn Seat.close(self) -> Reply { @hall.teacher.delete("{@path}/reopened") }
