import json
import tasks
import server/scenarios { as_user, move_clock, wait }
import ./samples
import ./scenes {
  admin, enroll, Hall, is_wrong_token, now, open_hall, signed_in_at, token_of, with_server,
}

with scenarios

test "a paper is handed out only during the exam, to a terminal, for a student" {
  with_server(() => {
    (hall, asha) = (Hall().for_exam("week-1", now() + 1m).open(), enroll("asha", "student"))
    desk = signed_in_at(hall.desk, asha)
    path = "/exams/week-1/sittings/asha"
    expect desk.put(path, "").text_at("error") == "not_open"

    wait(1m)
    for other in [asha, hall.teacher] {
      expect signed_in_at(other, asha).put(path, "").status() == 403
    }

    expect desk.put("/exams/week-1/sittings/rao", "").status() == 404
    expect desk.put("/exams/week-1/sittings/nobody", "").status() == 404
    paper = desk.put(path, "")
    expect paper.int_at("questions.size") == 3 and not paper.contains("accept")

    move_clock(1h)
    expect desk.put(path, "").text_at("error") == "not_open"
  })
}

test "a paper has each question's words, marks and penalty, and nothing else" {
  with_server(() => {
    asha = open_hall(samples.mixed_questions()).seat("asha")
    var shown = List.filled(3, Text(""))
    for (number, option_count, worth) in [
      (1, 4, `"marks":2.50,"penalty":0.66`),
      (2, 2, `"marks":1.00,"penalty":0.00`),
      (3, 3, `"marks":1.50,"penalty":2.00`),
    ] {
      var options = List.filled(option_count, Text(""))
      for option in 1..=option_count {
        options[asha.option_position(number, option) - 1] = "Option {option}"
      }

      shown[asha.question_position(number) - 1] = "\{\"text\":\"Question {number}\",\"kind\":\"single\",\"options\":{json.encode(options)},{worth}}"
    }

    handed_at = json.decode<Moment>(asha.paper.json_at("now"))
    expect asha.hall.starts_at <= handed_at <= now() + 1ms
    expect asha.paper.body
      == `{"title":"Mock week-1","version":1,`
        + "\"now\":{json.encode(handed_at)},\"deadline\":{json.encode(asha.hall.starts_at + 1h)},"
        + "\"questions\":[{shown.join(",")}]}"
  })
}

test "versions are dealt in turn" {
  with_server(() => {
    hall = open_hall()
    papers = ["a", "b", "c", "d", "e"].map(id => hall.seat(id).paper)
    expect papers.map(paper => paper.int_at("version")) == [1, 2, 3, 4, 1]
    expect papers[0].json_at("questions") != papers[1].json_at("questions")
  })
}

test "a seating that's retried under its idempotency key gives the time of the retry" {
  with_server(() => {
    desk = signed_in_at(open_hall().desk, enroll("asha", "student"))
      .with_header("idempotency-key", "seat-asha-at-week-1")
    path = "/exams/week-1/sittings/asha"
    expect desk.put(path, "").status() == 200

    move_clock(10m)
    asked_at = now()
    expect json.decode<Moment>(desk.put(path, "").json_at("now")) >= asked_at

    move_clock(1h)
    expect desk.put(path, "").status() == 409
  })
}

type Minutes = Int where 0 <= it <= 40
type RetryKey = first | second

test "a terminal is told the present time, or is refused, however it repeats a seating" (
  tries: List<(Minutes, RetryKey?)>,
) {
  with_server(() => {
    hall = open_hall()
    asha = hall.seat("asha")
    desk = signed_in_at(hall.desk, asha.student)
    for (minutes, key) in tries {
      move_clock(1m * minutes)
      asked_at = now()
      paper = desk.with_header("idempotency-key", key?.name else "").put(asha.path, "")
      if asked_at < hall.starts_at + 1h {
        expect asked_at <= json.decode<Moment>(paper.json_at("now")) <= now() + 1ms
        expect paper.json_at("questions") == asha.paper.json_at("questions")
      } else {
        expect paper.text_at("error") == "not_open"
      }
    }
  })
}

test "an absent student can't be seated, and the token is checked after the ids and before the time" {
  with_server(() => {
    hall = open_hall()
    (bala, path) = (enroll("bala", "student"), "/exams/week-1/sittings/bala")
    with_asha = signed_in_at(hall.desk, enroll("asha", "student"))
    expect is_wrong_token(with_asha.put(path, ""))
    expect hall.teacher.get("/exams/week-1/ranks").int_at("candidates") == 0
    expect hall.seat("chitra").paper.int_at("version") == 1
    for desk in [hall.desk, with_asha] {
      expect desk.put("/exams/week-1/sittings/nobody", "").status() == 404
      expect desk.put("/exams/week-2/sittings/bala", "").status() == 404
    }

    move_clock(1h)
    too_late = signed_in_at(hall.desk, bala).put(path, "")
    expect too_late.status() == 409 and too_late.text_at("error") == "not_open"
    expect is_wrong_token(hall.desk.put(path, ""))
  })
}

test "a replaced or revoked token seats nobody, but the student's terminal may still upload" {
  with_server(() => {
    hall = open_hall()
    asha = hall.seat("asha")
    renewed = as_user("asha").with_login(admin().post("/accounts/asha/token", ""))
    expect is_wrong_token(signed_in_at(hall.desk, asha.student).put(asha.path, ""))
    expect signed_in_at(hall.desk, renewed).put(asha.path, "").status() == 200

    expect admin().delete("/accounts/asha/token").status() == 204
    expect is_wrong_token(signed_in_at(hall.desk, renewed).put(asha.path, ""))
    expect is_wrong_token(hall.desk.put(asha.path, ""))
    expect asha.upload([:answer(1, 1, 1)]).status() == 200
    expect hall.ranks() == ["1 asha 4.00 100.0000000"]
  })
}

test "a seating that races the revocation of its student's token is stored just if it's granted" {
  with_server(() => {
    hall = open_hall()
    desk = signed_in_at(hall.desk, enroll("asha", "student"))
    replies = simulate(only: [], () => tasks.map_index(2, index => {
      if index == 0 {
        admin().delete("/accounts/asha/token")
      } else {
        desk.put("/exams/week-1/sittings/asha", "")
      }
    }))

    expect replies[0].status() == 204
    expect (replies[1].status(), hall.ranks().size) is (200, 1) | (403, 0)
  })
}

test "a seating that offers two students' tokens is malformed" {
  with_server(() => {
    hall = open_hall()
    (asha, bala) = (enroll("asha", "student"), enroll("bala", "student"))

    // A TestClient sends a header only once, so this is written by hand.
    request = "PUT /exams/week-1/sittings/asha HTTP/1.1\r\nhost: 127.0.0.1\r\n"
      + "authorization: Bearer {token_of(hall.desk)}\r\ncontent-length: 0\r\n"
      + "student-token: {token_of(asha)}\r\nstudent-token: {token_of(bala)}\r\n\r\n"
    scenarios.connect_to("desk", scenarios.port)
    reply = scenarios.write_bytes("desk", request, 1s)
    expect reply.bytes().starts_with("HTTP/1.1 400") and hall.ranks() == []
  })
}
