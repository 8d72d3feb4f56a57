// Runs the whole server on a paper that has each kind of question.
import json
import server/scenarios { kill, start }
import ./exam { Marks, Value }
import ./samples { jee_questions }
import ./scenes { enroll, exam_json, now, open_hall, Seat, with_server }

with scenarios

fn scores(seats: [Seat]) -> List<Marks> { seats.map(it => json.decode<Marks>(it.ranked("score"))) }

test "a value in any range earns the marks, by the key in force and after a restart" {
  with_server(() => {
    hall = open_hall(jee_questions())
    values: List<Value> = [2.45, 2.5, 2.55, 2.449999, 2.550001, -2.5, 0]
    seats = [0, 1, 2, 3, 4, 5, 6].map(index => hall.seat("s{index}"))
    for index, value in values {
      expect seats[index].upload([:enter(1, 3, value)]).status() == 200
    }

    steps: List<(Text?, List<Marks>)> = [
      (none, [4, 4, 4, -1, -1, -1, -1]),
      (
        `{"ranges":[{"from":2.449999,"to":2.449999},{"from":-2.5,"to":0}]}`,
        [-1, -1, -1, 4, -1, 4, 4],
      ),
      (`{"ranges":[{"from":0,"to":2.5},{"from":2.45,"to":2.55}]}`, [4, 4, 4, 4, -1, -1, 4]),
      (`"bonus"`, [4, 4, 4, 4, 4, 4, 4]),
      (`"dropped"`, [0, 0, 0, 0, 0, 0, 0]),
    ]
    for (correction, expected) in steps {
      if correction is some(key) { expect hall.correct(3, key).status() == 201 }
      expect scores(seats) == expected
      kill()
      start([])
      expect scores(seats) == expected
    }
  })
}

// An event on a question, whose last fields are written out.
fn event_json(seat: Seat, kind: Str, question: Int, fields: Str) -> Text {
  "\{\"at\":\"{seat.hall.starts_at}\",\"sequence\":1,\"kind\":\"{kind}\","
    + "\"question\":{seat.question_position(question)}{fields}}"
}

test "an upload is refused whole if an event doesn't fit its question's kind" {
  with_server(() => {
    asha = open_hall(jee_questions()).seat("asha")
    (path, good) = ("{asha.path}/events", event_json(asha, "answer", 3, `,"value":2.5`))
    for (kind, question, fields) in [
      ("answer", 3, ""),
      ("answer", 3, `,"option":1`),
      ("answer", 3, `,"option":1,"value":2.5`),
      ("answer", 1, `,"value":2.5`),
      ("view", 3, `,"value":2.5`),
      ("clear", 3, `,"value":2.5`),
      ("answer", 3, `,"value":0.0000001`),
      ("answer", 3, `,"value":1000000000`),
      ("answer", 3, `,"value":-1000000000`),
    ] {
      bad = event_json(asha, kind, question, fields)
      expect asha.hall.desk.post(path, "\{\"events\":[{good},{bad}]}").status() == 400
    }

    expect asha.hall.desk.post(path, "\{\"events\":[{good}]}").int_at("added") == 1
    for value in ["2.50", "2.500000000", "25e-1"] {
      same = good.replace(":2.5}", ":{value}}")
      expect same != good
      expect asha.hall.desk.post(path, "\{\"events\":[{same}]}").int_at("added") == 0
    }
  })
}

// The body of a request for an exam of one question, which has these fields after its text.
fn exam_with(id: Str, fields: Str) -> Text {
  question = "\{\"topic\":\"Mechanics\",\"text\":\"Question 1\",{fields}}"
  exam_json(id, now(), []).replace(`"questions":[]`, "\"questions\":[{question}]")
}

fn ranges_key(count: Size) -> Text {
  "\"key\":\{\"ranges\":[{List.filled(count, Text(`{"from":2,"to":3}`)).join(",")}]}"
}

const four_options = `"options":["a","b","c","d"]`

test "an exam is refused if a question's options or key don't fit its kind" {
  with_server(() => {
    teacher = enroll("rao", "teacher")
    numerical = `"kind":"numerical"`
    for fields in [
      [`"kind":"essay"`, four_options, `"key":"bonus"`].join(","),
      `"key":"bonus"`,
      `"options":[],"key":"bonus"`,
      "{four_options},{ranges_key(1)}",
      [numerical, `"options":["a","b"]`, ranges_key(1)[..]].join(","),
      [numerical, `"key":{"accept":[1]}`].join(","),
      [numerical, `"key":{"ranges":[{"from":3,"to":2}]}`].join(","),
      [numerical, `"key":{"ranges":[{"from":2,"to":2.0000001}]}`].join(","),
      [numerical, `"key":{"ranges":[{"from":2,"to":1000000000}]}`].join(","),
      "{numerical},{ranges_key(0)}",
      "{numerical},{ranges_key(11)}",
    ] {
      expect teacher.post("/exams", exam_with("refused", fields)).status() == 400
    }

    for index, fields in [
      "{numerical},{ranges_key(10)}",
      "{numerical},\"options\":[],{ranges_key(1)}",
      "{numerical},\"key\":\"bonus\"",
    ] {
      expect teacher.post("/exams", exam_with("e{index}", fields)).status() == 201
      view = teacher.get("/exams/e{index}")
      expect view.text_at("questions.0.kind") == "numerical"
      expect view.json_at("questions.0.options") == "[]"
    }
  })
}

test "a correction's key has to be of its question's kind" {
  with_server(() => {
    hall = open_hall(jee_questions())
    for (question, key) in [
      (1, `{"ranges":[{"from":2,"to":3}]}`),
      (3, `{"accept":[1]}`),
      (3, `{"ranges":[]}`),
      (3, `{"ranges":[{"from":3,"to":2}]}`),
    ] {
      expect hall.correct(question, key).status() == 400
    }

    expect hall.teacher.get("/exams/week-1/corrections").int_at("corrections.size") == 0
  })
}
