import json
import server/scenarios { move_clock, power_loss, Reply, start, TestClient }
import ./exam { Marks, Question }
import ./samples
import ./scenes { enroll, Hall, is_refused_as_released, Seat, with_server }

with scenarios

// The exams of these tests start in the ten minutes before `staff.starts_at`, so they're open
// together.
data Term { staff: Hall, halls: List<Hall> = [] }

fn Term.new() -> Term { Term { staff: Hall() } }

fn Term.set_exam(edit self, exam_id: Str, delay: Duration, questions: [Question]) -> Hall {
  hall = @staff.for_exam(exam_id, @staff.starts_at - 10m + delay).open(questions)
  @halls.push(hall)
  hall
}

fn Term.release_all(self) {
  move_clock(1h)
  for hall in @halls { expect hall.release().status() == 204 }
}

// Option 1 is right in each.
fn questions_on(topics: [Str]) -> List<Question> {
  List.filled_by(topics.size, index => samples.question(index + 1, topics[index], 1))
}

fn own_report(student: TestClient, exam_id: Str) -> Reply {
  student.get("/exams/{exam_id}/results/{student.name}")
}

// A topic's `earlier` as JSON, or none if the report has no such topic.
fn earlier(report: Reply, topic: Str) -> Text? {
  for index in 0..report.int_at("topics.size") {
    if report.text_at("topics.{index}.topic") == topic {
      return report.json_at("topics.{index}.earlier")
    }
  }

  none
}

fn out_of(
  score: Marks,
  max_score: Marks,
  correct: Int = 0,
  partial: Int = 0,
  wrong: Int = 0,
  blank: Int = 0,
) -> Text {
  json.object()
    .put("score", score)
    .put("max_score", max_score)
    .put("correct", correct)
    .put("partial", partial)
    .put("wrong", wrong)
    .put("blank", blank)
    .finish()
}

fn three_weeks(asha: TestClient) -> Term {
  var term = Term()
  first = term.set_exam("week-1", 1m, questions_on(["Optics", "Optics", "Algebra"]))
  second = term.set_exam("week-2", 2m, questions_on(["Optics", "Waves"]))
  third = term.set_exam("week-3", 3m, questions_on(["Optics", "Algebra", "Heat"]))
  _ = first.seat_enrolled(asha).upload([:answer(1, 1, 1), :answer(2, 2, 2)])
  _ = second.seat_enrolled(asha).upload([:answer(1, 1, 1), :answer(2, 2, 2)])
  _ = third.seat_enrolled(asha).upload([:answer(1, 1, 1), :answer(2, 2, 1), :answer(3, 3, 1)])
  term
}

test "a report looks back over the exams that started before it" {
  with_server(() => {
    asha = enroll("asha", "student")
    three_weeks(asha).release_all()

    third = own_report(asha, "week-3")
    expect third.json_at("score") == "12.00"
    expect third.json_at("earlier_exams") == `["week-2","week-1"]`
    expect earlier(third, "Optics") == out_of(7, 12, correct: 2, wrong: 1)
    expect earlier(third, "Algebra") == out_of(0, 4, blank: 1)
    expect earlier(third, "Heat") == "null" and earlier(third, "Waves") is none

    second = own_report(asha, "week-2")
    expect second.json_at("earlier_exams") == `["week-1"]`
    expect earlier(second, "Optics") == out_of(3, 8, correct: 1, wrong: 1)
    expect earlier(second, "Waves") == "null"

    first = own_report(asha, "week-1")
    expect first.json_at("earlier_exams") == "[]"
    expect earlier(first, "Optics") == "null" and earlier(first, "Algebra") == "null"
  })
}

test "a missed exam isn't an earlier one, but an unanswered paper is" {
  with_server(() => {
    (term, bala) = (three_weeks(enroll("asha", "student")), enroll("bala", "student"))
    for hall in term.halls[1..] { _ = hall.seat_enrolled(bala) }
    term.release_all()

    report = own_report(bala, "week-3")
    expect report.json_at("earlier_exams") == `["week-2"]`
    expect earlier(report, "Optics") == out_of(0, 4, blank: 1)
    expect earlier(report, "Algebra") == "null" and earlier(report, "Heat") == "null"
  })
}

test "a correction to an earlier exam moves its totals at once, and never the later standing" {
  with_server(() => {
    asha = enroll("asha", "student")
    term = three_weeks(asha)
    _ = term.halls[2].seat("bala")
    term.release_all()

    for (question, key, optics, algebra) in [
      (2, `{"accept":[2]}`, out_of(12, 12, correct: 3), out_of(0, 4, blank: 1)),
      (2, `"bonus"`, out_of(12, 12, correct: 2), out_of(0, 4, blank: 1)),
      (3, `"dropped"`, out_of(12, 12, correct: 2), out_of(0, 0)),
    ] {
      expect term.halls[0].correct(question, key).status() == 201
      report = own_report(asha, "week-3")
      expect earlier(report, "Optics") == optics and earlier(report, "Algebra") == algebra
      expect ["score", "rank", "percentile"].map(it => report.json_at(it))
        == ["12.00", "1", "100.0000000"]

      power_loss()
      start([])
      expect own_report(asha, "week-3").body == report.body
    }
  })
}

test "the five that started last are kept, whatever order they were set in" {
  with_server(() => {
    chitra = enroll("chitra", "student")
    var term = Term()
    for number in reverse 1..=7 {
      topic = if number == 4 { "optics" } else { "Optics" }
      hall = term.set_exam("test-{number}", 1m * number, questions_on([topic]))
      _ = hall.seat_enrolled(chitra).upload([:answer(1, 1, if number <= 2 { 1 } else { 2 })])
    }

    _ = term.set_exam("missed", 6m, questions_on(["Optics"]))
    term.release_all()

    report = own_report(chitra, "test-7")
    expect report.json_at("earlier_exams") == `["test-6","test-5","test-4","test-3","test-2"]`
    expect earlier(report, "Optics") == out_of(1, 16, correct: 1, wrong: 3)
  })
}

test "of two exams that start together, neither is earlier than the other" {
  with_server(() => {
    dev = enroll("dev", "student")
    question = Question { ..samples.jee_questions()[1], text: "Question 1", partial: 0.75 }
    var term = Term()
    _ = term.set_exam("paper-2", 1m, [question]).seat_enrolled(dev).upload([:tick(1, 1, [2])])
    _ = term.set_exam("paper-1", 1m, [question]).seat_enrolled(dev).upload([:tick(1, 1, [1, 4])])
    _ = term.set_exam("final", 2m, [question]).seat_enrolled(dev)
    term.release_all()

    final = own_report(dev, "final")
    expect final.json_at("earlier_exams") == `["paper-1","paper-2"]`
    expect earlier(final, "Mechanics") == out_of(-0.5, 8, partial: 1, wrong: 1)
    for paper in [own_report(dev, "paper-1"), own_report(dev, "paper-2")] {
      expect paper.json_at("earlier_exams") == "[]" and earlier(paper, "Mechanics") == "null"
    }
  })
}

test "a tie for the last places goes to the first ids" {
  with_server(() => {
    asha = enroll("asha", "student")
    var term = Term()
    for id in ["b-9", "c", "b-10", "a", "b"] { _ = term.set_exam(id, 0ms, samples.questions()) }
    _ = term.set_exam("z", 1ms, samples.questions())
    _ = term.set_exam("final", 2ms, samples.questions())
    for hall in term.halls { _ = hall.seat_enrolled(asha) }
    term.release_all()

    expect own_report(asha, "final").json_at("earlier_exams") == `["z","a","b","b-10","b-9"]`
  })
}

test "until an earlier exam is released, only a teacher's copy of the report counts it" {
  with_server(() => {
    asha = enroll("asha", "student")
    var term = Term()
    for number in 1..=7 {
      hall = term.set_exam("t{number}", 1m * number, questions_on(["Optics"]))
      _ = hall.seat_enrolled(asha).upload([:answer(1, 1, if number == 6 { 1 } else { 2 })])
    }

    move_clock(1h)
    for hall in term.halls {
      if hall.exam_id != "t6" { _ = hall.release() }
    }

    (own, teachers) = (own_report(asha, "t7"), term.staff.teacher.get("/exams/t7/results/asha"))
    expect own.json_at("earlier_exams") == `["t5","t4","t3","t2","t1"]`
    expect earlier(own, "Optics") == out_of(-5, 20, wrong: 5)
    expect teachers.json_at("earlier_exams") == `["t6","t5","t4","t3","t2"]`
    expect earlier(teachers, "Optics") == out_of(0, 20, correct: 1, wrong: 4)

    _ = term.halls[5].release()
    expect own_report(asha, "t7").body == teachers.body
  })
}

// Bala's seats in two released exams on Optics. In the first he has one question of each outcome,
// and in the second he has answered nothing.
fn every_outcome_and_a_blank_paper() -> (Seat, Seat) {
  var term = Term()
  singles = List.filled_by(4, index => samples.question(index + 1, "Optics", 1))
  questions = singles + [samples.multiple(5, "Optics"), samples.numerical(6, "Optics")]
  first = term.set_exam("week-1", 1m, questions).seat("bala")
  _ = first.upload([:answer(1, 1, 1), :answer(2, 2, 2), :answer(3, 3, 1)])
  _ = first.upload([:tick(5, 5, [1, 3]), :enter(6, 6, 7)])
  _ = first.hall.correct(2, `"bonus"`)
  _ = first.hall.correct(3, `"dropped"`)
  second = term.set_exam("week-2", 2m, questions_on(["Optics"])).seat_enrolled(first.student)
  term.release_all()
  (first, second)
}

// Whether Optics has these figures both in the first report and in the second's `earlier`.
fn both_show(student: TestClient, figures: Str) -> Bool {
  own = own_report(student, "week-1").json_at("topics.0")
  own.starts_with(`{"topic":"Optics",` + figures.trim_chars(ascii_set("\{}")) + ",")
    and earlier(own_report(student, "week-2"), "Optics") == figures
}

test "an exam is counted alike in its own report and in a later one" {
  with_server(() => {
    (bala, _) = every_outcome_and_a_blank_paper()
    expect both_show(bala.student, out_of(9, 20, correct: 1, partial: 1, wrong: 1, blank: 1))
  })
}

test "a reopened sitting moves both reports, and leaves the later sitting closed" {
  with_server(() => {
    (first, second) = every_outcome_and_a_blank_paper()
    expect first.reopen().status() == 204 and first.upload([:answer(4, 4, 1)]).status() == 200
    expect both_show(first.student, out_of(13, 20, correct: 2, partial: 1, wrong: 1))

    expect ["score", "reopened", "changed_after_release"].map(field => second.ranked(field))
      == ["0.00", "false", "false"]
    expect is_refused_as_released(second.upload([:answer(1, 1, 1)]))
  })
}
