import server/scenarios { move_clock }
import ./scenes { admin, open_hall, Seat, signed_in_at, with_server }

with scenarios

const path = "/exams/week-1/results/asha"

// Asha gets question 1 right in 30 s, gets 2 wrong in 50 s over two visits, and clears 3 after 15
// s.
fn sit(asha: Seat) {
  _ = asha.upload([:view(10, 2), :view(30, 1), :answer(55, 1, 1), :view(60, 3), :answer(70, 3, 3)])
  _ = asha.upload([:clear(72, 3), :view(75, 2), :answer(105, 2, 4)])
}

test "a report has the percentile, the topics and the time that earned nothing" {
  with_server(() => {
    hall = open_hall()
    _ = hall.seat("bala").upload([:answer(1, 1, 1)])
    asha = hall.seat("asha")
    sit(asha)

    report = hall.teacher.get(path)
    expect report.json_at("score") == "3.00" and report.json_at("max_score") == "12.00"
    expect report.int_at("rank") == 2 and report.json_at("percentile") == "50.0000000"
    expect report.int_at("time_ms") == 95_000 and report.int_at("unrewarded_ms") == 65_000
    expect report.json_at("topics.0")
      == `{"topic":"Algebra","score":0.00,"max_score":4.00,"correct":0,"partial":0,"wrong":0,"blank":1,`
        + `"time_ms":15000,"unrewarded_ms":15000,"earlier":null}`
    expect report.json_at("topics.1")
      == `{"topic":"Optics","score":3.00,"max_score":8.00,"correct":1,"partial":0,"wrong":1,"blank":0,`
        + `"time_ms":80000,"unrewarded_ms":50000,"earlier":null}`

    line = "questions.{asha.question_position(2) - 1}"
    expect report.text_at("{line}.text") == "Question 2"
      and report.text_at("{line}.outcome") == "wrong"
    expect report.int_at("{line}.chosen") == asha.option_position(2, 4)
    expect report.json_at("{line}.accepted") == "[{asha.option_position(2, 2)}]"
    expect hall.teacher.get("/exams/week-1/results/absent").status() == 404
  })
}

test "of two views that tie, the student ends up on the teacher's higher number" {
  with_server(() => {
    asha = open_hall().seat("asha")
    expect asha.upload([:view(10, 3), :view(10, 1), :view(40, 2)]).status() == 200
    expect [1, 2, 3].map(question => asha.reported(question, "time_ms")) == ["0", "0", "30000"]
    expect asha.report().int_at("unrewarded_ms") == 30_000
  })
}

test "a correction reaches the report" {
  with_server(() => {
    hall = open_hall()
    sit(hall.seat("asha"))
    _ = hall.correct(2, `{"accept":[4]}`)
    _ = hall.correct(3, `"dropped"`)

    report = hall.teacher.get(path)
    expect report.json_at("score") == "8.00" and report.json_at("max_score") == "8.00"
    expect report.int_at("unrewarded_ms") == 15_000 and report.int_at("topics.1.correct") == 2
  })
}

test "a student sees their own results once they're released, and nobody else's" {
  with_server(() => {
    hall = open_hall()
    (asha, bala) = (hall.seat("asha"), hall.seat("bala"))
    sit(asha)
    expect hall.release().text_at("error") == "not_over"

    move_clock(1h)
    expect asha.student.post("/exams/week-1/release", "").status() == 403
    expect asha.student.get(path).text_at("error") == "not_released"
    expect hall.release().status() == 204 and hall.release().status() == 204
    expect asha.student.get("/exams").json_at("exams.0.is_released") == "true"
    expect asha.student.get(path).body == hall.teacher.get(path).body
    for other in [bala.student, hall.desk, admin()] { expect other.get(path).status() == 403 }

    move_clock(-30m)
    expect signed_in_at(hall.desk, asha.student).put(asha.path, "").text_at("error") == "not_open"
  })
}
