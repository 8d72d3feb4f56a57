import json
import tasks
import server/scenarios { kill, move_clock, start, wait }
import ./samples
import ./scenes { enroll, exam_json, now, open_hall, with_server }

with scenarios

test "a paper is handed out only during the exam, to a terminal, for a student" {
  with_server(() => {
    (teacher, desk) = (enroll("rao", "teacher"), enroll("desk-1", "terminal"))
    asha = enroll("asha", "student")
    _ = teacher.post("/exams", exam_json("week-1", now() + 1m, samples.questions()))
    path = "/exams/week-1/sittings/asha"
    expect desk.put(path, "").text_at("error") == "not_open"

    wait(1m)
    expect asha.put(path, "").status() == 403 and teacher.put(path, "").status() == 403
    expect desk.put("/exams/week-1/sittings/rao", "").status() == 404
    expect desk.put("/exams/week-1/sittings/nobody", "").status() == 404
    paper = desk.put(path, "")
    expect paper.int_at("questions.size") == 3 and not paper.contains("accept")

    move_clock(1h)
    expect desk.put(path, "").text_at("error") == "not_open"
  })
}

test "a paper has each question's words, marks and penalty, and nothing else" {
  with_server(() => {
    asha = open_hall(samples.mixed_questions()).seat("asha")
    var shown = List.filled(3, Text(""))
    for (number, option_count, worth) in [
      (1, 4, `"marks":2.50,"penalty":0.66`),
      (2, 2, `"marks":1.00,"penalty":0.00`),
      (3, 3, `"marks":1.50,"penalty":2.00`),
    ] {
      var options = List.filled(option_count, Text(""))
      for option in 1..=option_count {
        options[asha.option_position(number, option) - 1] = "Option {option}"
      }

      shown[asha.question_position(number) - 1] =
        "\{\"text\":\"Question {number}\",\"options\":{json.encode(options)},{worth}}"
    }

    handed_at = json.decode<Moment>(asha.paper.json_at("now"))
    expect asha.hall.starts_at <= handed_at <= now() + 1ms
    expect asha.paper.body
      == `{"title":"Mock week-1","version":1,`
        + "\"now\":{json.encode(handed_at)},\"deadline\":{json.encode(asha.hall.starts_at + 1h)},"
        + "\"questions\":[{shown.join(",")}]}"
  })
}

test "versions are dealt in turn, and a student keeps theirs at another terminal" {
  with_server(() => {
    hall = open_hall()
    papers = ["a", "b", "c", "d", "e"].map(id => hall.seat(id).paper)
    expect papers.map(paper => paper.int_at("version")) == [1, 2, 3, 4, 1]
    expect papers[0].json_at("questions") != papers[1].json_at("questions")

    kill()
    start([])
    again = enroll("desk-2", "terminal").put("/exams/week-1/sittings/b", "")
    expect again.json_at("questions") == papers[1].json_at("questions")
  })
}

test "a student who moves to another terminal keeps their answers" {
  with_server(() => {
    asha = open_hall().seat("asha")
    _ = asha.upload([:answer(1, 1, 1)])
    spare = enroll("desk-2", "terminal")
    expect spare.put(asha.path, "").status() == 200
    _ = spare.post("{asha.path}/events", asha.upload_json([:answer(2, 2, 2)]))
    expect asha.hall.ranks() == ["1 asha 8.00 100.0000000"]
  })
}

test "two terminals that seat one student at once get the same version" {
  with_server(() => {
    desks = [open_hall().desk, enroll("desk-2", "terminal")]
    _ = enroll("asha", "student")
    versions = simulate(only: [], () => {
      tasks.map(desks, desk => desk.put("/exams/week-1/sittings/asha", "").int_at("version"))
    })

    expect versions == [1, 1]
  })
}

test "a seating that's retried under its idempotency key gives the time of the retry" {
  with_server(() => {
    desk = open_hall().desk.with_header("idempotency-key", "seat-asha-at-week-1")
    _ = enroll("asha", "student")
    path = "/exams/week-1/sittings/asha"
    expect desk.put(path, "").status() == 200

    move_clock(10m)
    asked_at = now()
    expect json.decode<Moment>(desk.put(path, "").json_at("now")) >= asked_at

    move_clock(1h)
    expect desk.put(path, "").status() == 409
  })
}

type Minutes = Int where 0 <= it <= 40
type RetryKey = first | second

test "a terminal is told the present time, or is refused, however it repeats a seating" (
  tries: List<(Minutes, RetryKey?)>,
) {
  with_server(() => {
    hall = open_hall()
    asha = hall.seat("asha")
    for (minutes, key) in tries {
      move_clock(1m * minutes)
      asked_at = now()
      paper = hall.desk.with_header("idempotency-key", key?.name else "").put(asha.path, "")
      if asked_at < hall.starts_at + 1h {
        expect asked_at <= json.decode<Moment>(paper.json_at("now")) <= now() + 1ms
        expect paper.json_at("questions") == asha.paper.json_at("questions")
      } else {
        expect paper.text_at("error") == "not_open"
      }
    }
  })
}
