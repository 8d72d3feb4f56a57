import server/scenarios { move_clock, Reply, TestClient }
import ./exam { Question }
import ./samples
import ./scenes { enroll, Hall, now, with_server }

with scenarios

// The exams of these tests start within ten minutes of `first_start`, so they're open together.
data Term { teacher: TestClient, desk: TestClient, first_start: Moment, halls: List<Hall> = [] }

fn Term.new() -> Term {
  (teacher, desk) = (enroll("rao", "teacher"), enroll("desk-1", "terminal"))
  Term { teacher, desk, first_start: now() - 10m }
}

fn Term.set_exam(edit self, exam_id: Str, delay: Duration, questions: [Question]) -> Hall {
  hall = Hall { exam_id, teacher: @teacher, desk: @desk, starts_at: @first_start + delay }
  hall.set_exam(questions)
  @halls.push(hall)
  hall
}

fn Term.release_all(self) {
  move_clock(1h)
  for hall in @halls { expect hall.release().status() == 204 }
}

// Option 1 is right in each.
fn questions_on(topics: [Str]) -> List<Question> {
  List.filled_by(topics.size, index => samples.question(index + 1, topics[index], 1))
}

fn own_report(student: TestClient, exam_id: Str) -> Reply {
  student.get("/exams/{exam_id}/results/{student.name}")
}

fn three_weeks(asha: TestClient) -> Term {
  var term = Term()
  first = term.set_exam("week-1", 1m, questions_on(["Optics", "Optics", "Algebra"]))
  second = term.set_exam("week-2", 2m, questions_on(["Optics", "Waves"]))
  third = term.set_exam("week-3", 3m, questions_on(["Optics", "Algebra", "Heat"]))
  _ = first.seat_enrolled(asha).upload([:answer(1, 1, 1), :answer(2, 2, 2)])
  _ = second.seat_enrolled(asha).upload([:answer(1, 1, 1), :answer(2, 2, 2)])
  _ = third.seat_enrolled(asha).upload([:answer(1, 1, 1), :answer(2, 2, 1), :answer(3, 3, 1)])
  term
}

test "a report looks back over the exams that started before it" {
  with_server(() => {
    asha = enroll("asha", "student")
    three_weeks(asha).release_all()

    third = own_report(asha, "week-3")
    expect third.json_at("score") == "12.00"
    expect third.json_at("earlier_exams") == `["week-2","week-1"]`

    second = own_report(asha, "week-2")
    expect second.json_at("earlier_exams") == `["week-1"]`

    first = own_report(asha, "week-1")
    expect first.json_at("earlier_exams") == "[]"
  })
}

test "a missed exam isn't an earlier one, but an unanswered paper is" {
  with_server(() => {
    (term, bala) = (three_weeks(enroll("asha", "student")), enroll("bala", "student"))
    for hall in term.halls[1..] { _ = hall.seat_enrolled(bala) }
    term.release_all()

    report = own_report(bala, "week-3")
    expect report.json_at("earlier_exams") == `["week-2"]`
  })
}

test "the five that started last are kept, whatever order they were set in" {
  with_server(() => {
    chitra = enroll("chitra", "student")
    var term = Term()
    for number in reverse 1..=7 {
      topic = if number == 4 { "optics" } else { "Optics" }
      hall = term.set_exam("test-{number}", 1m * number, questions_on([topic]))
      _ = hall.seat_enrolled(chitra).upload([:answer(1, 1, if number <= 2 { 1 } else { 2 })])
    }

    _ = term.set_exam("missed", 6m, questions_on(["Optics"]))
    term.release_all()

    report = own_report(chitra, "test-7")
    expect report.json_at("earlier_exams") == `["test-6","test-5","test-4","test-3","test-2"]`
  })
}

test "of two exams that start together, neither is earlier than the other" {
  with_server(() => {
    dev = enroll("dev", "student")
    question = Question { ..samples.jee_questions()[1], text: "Question 1", partial: 0.75 }
    var term = Term()
    _ = term.set_exam("paper-2", 1m, [question]).seat_enrolled(dev).upload([:tick(1, 1, [2])])
    _ = term.set_exam("paper-1", 1m, [question]).seat_enrolled(dev).upload([:tick(1, 1, [1, 4])])
    _ = term.set_exam("final", 2m, [question]).seat_enrolled(dev)
    term.release_all()

    final = own_report(dev, "final")
    expect final.json_at("earlier_exams") == `["paper-1","paper-2"]`
    for paper in [own_report(dev, "paper-1"), own_report(dev, "paper-2")] {
      expect paper.json_at("earlier_exams") == "[]"
    }
  })
}

test "a tie for the last places goes to the first ids" {
  with_server(() => {
    asha = enroll("asha", "student")
    var term = Term()
    for id in ["b-9", "c", "b-10", "a", "b"] { _ = term.set_exam(id, 0ms, samples.questions()) }
    _ = term.set_exam("z", 1ms, samples.questions())
    _ = term.set_exam("final", 2ms, samples.questions())
    for hall in term.halls { _ = hall.seat_enrolled(asha) }
    term.release_all()

    expect own_report(asha, "final").json_at("earlier_exams") == `["z","a","b","b-10","b-9"]`
  })
}

test "until an earlier exam is released, only a teacher's copy of the report counts it" {
  with_server(() => {
    asha = enroll("asha", "student")
    var term = Term()
    for number in 1..=7 {
      hall = term.set_exam("t{number}", 1m * number, questions_on(["Optics"]))
      _ = hall.seat_enrolled(asha).upload([:answer(1, 1, if number == 6 { 1 } else { 2 })])
    }

    move_clock(1h)
    for hall in term.halls {
      if hall.exam_id != "t6" { _ = hall.release() }
    }

    (own, teachers) = (own_report(asha, "t7"), term.teacher.get("/exams/t7/results/asha"))
    expect own.json_at("earlier_exams") == `["t5","t4","t3","t2","t1"]`
    expect teachers.json_at("earlier_exams") == `["t6","t5","t4","t3","t2"]`

    _ = term.halls[5].release()
    expect own_report(asha, "t7").body == teachers.body
  })
}
