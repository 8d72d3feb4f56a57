// Runs the whole server on a paper that has each kind of question.
import json
import random
import server/scenarios { kill, move_clock, start }
import ./exam { Marks, Question, Value }
import ./samples { jee_questions }
import ./scenes { Act, Hall, open_hall, Posted, raw, Seat, with_server }

with scenarios

fn scores(seats: [Seat]) -> List<Marks> { seats.map(it => json.decode<Marks>(it.ranked("score"))) }

test "a value in any range earns the marks, by the key in force and after a restart" {
  with_server(() => {
    hall = open_hall(jee_questions())
    values: List<Value> = [2.45, 2.5, 2.55, 2.449999, 2.550001, -2.5, 0]
    seats = [0, 1, 2, 3, 4, 5, 6].map(index => hall.seat("s{index}"))
    for index, value in values {
      expect seats[index].upload([:enter(1, 3, value)]).status() == 200
    }

    steps: List<(Text?, List<Marks>)> = [
      (none, [4, 4, 4, -1, -1, -1, -1]),
      (
        `{"ranges":[{"from":2.449999,"to":2.449999},{"from":-2.5,"to":0}]}`,
        [-1, -1, -1, 4, -1, 4, 4],
      ),
      (`{"ranges":[{"from":0,"to":2.5},{"from":2.45,"to":2.55}]}`, [4, 4, 4, 4, -1, -1, 4]),
      (`"bonus"`, [4, 4, 4, 4, 4, 4, 4]),
      (`"dropped"`, [0, 0, 0, 0, 0, 0, 0]),
    ]
    for (correction, expected) in steps {
      if correction is some(key) { expect hall.correct(3, key).status() == 201 }
      expect scores(seats) == expected
      kill()
      start([])
      expect scores(seats) == expected
    }
  })
}

fn tick_in_five_ways(hall: Hall) -> List<Seat> {
  (a, b, c, d, e) = (hall.seat("a"), hall.seat("b"), hall.seat("c"), hall.seat("d"), hall.seat("e"))
  _ = a.upload([:tick(1, 2, [1, 3, 4])])
  _ = b.upload([:tick(1, 2, [4, 1])])
  _ = c.upload([:tick(1, 2, [3])])
  _ = d.upload([:tick(1, 2, [1, 2, 3, 4])])
  _ = e.upload([:tick(1, 2, [1, 3]), :tick(2, 2, [4])])
  seats: List<Seat> = [a, b, c, d, e]
  expect seats.map(seat => seat.reported(2, "outcome")).join(",")
    == `"correct","partial","partial","wrong","partial"`
  seats
}

test "the whole key earns the marks, part of it earns by the tick, and any other tick costs" {
  with_server(() => {
    hall = open_hall(jee_questions())
    _ = tick_in_five_ways(hall)
    expect hall.ranks() == [
      "1 a 4.00 100.0000000",
      "2 b 2.00 80.0000000",
      "3 c 1.00 60.0000000",
      "3 e 1.00 60.0000000",
      "5 d -2.00 20.0000000",
    ]

    expect hall.correct(2, `{"all":[1,4]}`).status() == 201
    expect hall.ranks() == [
      "1 b 4.00 100.0000000",
      "2 e 1.00 80.0000000",
      "3 a -2.00 60.0000000",
      "3 c -2.00 60.0000000",
      "3 d -2.00 60.0000000",
    ]
  })
}

test "without a `partial`, part of the key earns nothing" {
  with_server(() => {
    var questions = jee_questions()
    questions[1].partial = none
    seats = tick_in_five_ways(open_hall(questions))
    expect scores(seats) == [4, 0, 0, -2, 0]
    expect seats[0].paper.json_at("questions.{seats[0].question_position(2) - 1}.partial") == "0.00"
    expect seats[0].hall.teacher.get("/exams/week-1").json_at("questions.1.partial") == "0.00"
  })
}

test "an answer that's written another way is the same answer" {
  with_server(() => {
    bala = open_hall(jee_questions()).seat("bala")
    expect bala.upload([:enter(1, 3, 2.5), :tick(1, 2, [1, 3])]).int_at("added") == 2
    changed_at = bala.ranked("last_changed_at")
    for (second, added) in [(1, 0), (2, 2)] {
      move_clock(1m)
      entered = Posted { ..bala.event(:enter(second, 3, 2.5)), value: raw("2.50") }
      receipt = bala.send([entered, bala.event(:tick(second, 2, [3, 1]))])
      expect receipt.int_at("added") == added and bala.ranked("last_changed_at") == changed_at
    }

    expect bala.upload([:enter(3_600, 3, 9)]).body == `{"added":1,"late":1,"after_move":0}`
    expect scores([bala]) == [6] and bala.ranked("mistimed") == "1"
  })
}

test "an upload is refused whole if an event doesn't fit its question's kind" {
  with_server(() => {
    asha = open_hall(jee_questions()).seat("asha")
    chosen = asha.event(:answer(0, 1, 1))
    ticked = asha.event(:tick(0, 2, [1]))
    entered = Posted { ..asha.event(:enter(0, 3, 2.5)), value: raw("2.5") }
    for bad in [
      Posted { ..chosen, option: none, value: raw("2.5") },
      Posted { ..chosen, option: none, options: [1] },
      Posted { ..chosen, options: [1] },
      Posted { ..ticked, options: none },
      Posted { ..ticked, options: none, option: 1 },
      Posted { ..ticked, options: none, value: raw("2.5") },
      Posted { ..ticked, options: [] },
      Posted { ..ticked, options: [1, 1] },
      Posted { ..ticked, options: [5] },
      Posted { ..ticked, options: [1, 0] },
      Posted { ..ticked, option: 1 },
      Posted { ..ticked, kind: "clear" },
      Posted { ..ticked, kind: "view" },
      Posted { ..entered, value: none },
      Posted { ..entered, value: none, option: 1 },
      Posted { ..entered, value: none, options: [1] },
      Posted { ..entered, option: 1 },
      Posted { ..entered, kind: "view" },
      Posted { ..entered, kind: "clear" },
      Posted { ..entered, value: raw("0.0000001") },
      Posted { ..entered, value: raw("1000000000") },
      Posted { ..entered, value: raw("-1000000000") },
    ] {
      expect asha.send([entered, bad]).status() == 400
    }

    expect asha.send([entered]).int_at("added") == 1
    for value in ["2.50", "2.500000000", "25e-1"] {
      same = Posted { ..entered, value: raw(value) }
      expect json.encode(same).ends_with(":{value}}")
      expect asha.send([same]).int_at("added") == 0
    }
  })
}

fn ranges_key(count: Size) -> Text {
  "\"key\":\{\"ranges\":[{List.filled(count, Text(`{"from":2,"to":3}`)).join(",")}]}"
}

const four_options = `"options":["a","b","c","d"]`
const multiple = `"kind":"multiple","options":["a","b","c","d"]`

test "an exam is refused if a question's options or key don't fit its kind" {
  with_server(() => {
    hall = Hall()
    numerical = `"kind":"numerical"`
    for fields in [
      [`"kind":"essay"`, four_options, `"key":"bonus"`].join(","),
      `"key":"bonus"`,
      `"options":[],"key":"bonus"`,
      "{four_options},{ranges_key(1)}",
      [numerical, `"options":["a","b"]`, ranges_key(1)[..]].join(","),
      [numerical, `"key":{"accept":[1]}`].join(","),
      [numerical, `"key":{"ranges":[{"from":3,"to":2}]}`].join(","),
      [numerical, `"key":{"ranges":[{"from":2,"to":2.0000001}]}`].join(","),
      [numerical, `"key":{"ranges":[{"from":2,"to":1000000000}]}`].join(","),
      [numerical, `"key":"bonus","partial":0`].join(","),
      [four_options, `"key":{"all":[1]}`].join(","),
      [four_options, `"key":{"accept":[1]},"partial":1`].join(","),
      [multiple, `"key":{"accept":[1]}`].join(","),
      [multiple, `"key":{"all":[]}`].join(","),
      [multiple, `"key":{"all":[1,1]}`].join(","),
      [multiple, `"key":{"all":[5]}`].join(","),
      `"kind":"multiple","key":"bonus"`,
      "{numerical},{ranges_key(0)}",
      "{numerical},{ranges_key(11)}",
    ] {
      expect hall.post_raw_exam([fields]).status() == 400
    }

    for index, fields in [
      "{numerical},{ranges_key(10)}",
      "{numerical},\"options\":[],{ranges_key(1)}",
      "{numerical},\"key\":\"bonus\"",
    ] {
      expect hall.for_exam("e{index}").post_raw_exam([fields]).status() == 201
      view = hall.teacher.get("/exams/e{index}")
      expect view.text_at("questions.0.kind") == "numerical"
      expect view.json_at("questions.0.options") == "[]"
    }
  })
}

test "a `partial` can't be negative, be rounded or add up to the marks" {
  with_server(() => {
    hall = Hall()
    five_options = multiple.replace(`"d"`, `"d","e"`)
    for index, (options, partial, status) in [
      (multiple, "1.33", 201),
      (multiple, "1.34", 400),
      (multiple, "-0.01", 400),
      (multiple, "0.001", 400),
      (five_options[..], "0.99", 201),
      (five_options[..], "1", 400),
    ] {
      fields = "{options},\"key\":\{\"all\":[1,3,4]},\"partial\":{partial}"
      expect hall.for_exam("e{index}").post_raw_exam([fields]).status() == status
    }
  })
}

test "a correction's key has to be of its question's kind" {
  with_server(() => {
    hall = open_hall(jee_questions())
    for (question, key) in [
      (1, `{"ranges":[{"from":2,"to":3}]}`),
      (1, `{"all":[1]}`),
      (2, `{"accept":[1]}`),
      (2, `{"ranges":[{"from":2,"to":3}]}`),
      (2, `{"all":[]}`),
      (2, `{"all":[1,1]}`),
      (2, `{"all":[5]}`),
      (3, `{"all":[1]}`),
      (3, `{"accept":[1]}`),
      (3, `{"ranges":[]}`),
      (3, `{"ranges":[{"from":3,"to":2}]}`),
    ] {
      expect hall.correct(question, key).status() == 400
    }

    expect hall.teacher.get("/exams/week-1/corrections").int_at("corrections.size") == 0
  })
}

// The positions of these options of question 2 on the student's paper, as JSON.
fn positions_json(seat: Seat, options: [Int]) -> Text {
  json.encode(options.map(option => seat.option_position(2, option)).sorted())
}

test "of actions that tie, the higher answer stands, whatever order they arrive in" (seed: Int) {
  with_server(() => {
    hall = open_hall(jee_questions())
    var rng = random.new(seed)
    var acts: List<Act> = [
      :enter(1, 3, -3),
      :enter(1, 3, -7),
      :clear(1, 3),
      :tick(1, 2, [1, 2, 3]),
      :tick(1, 2, [4]),
    ]
    for seat in ["a", "b", "c", "d"].map(id => hall.seat(id)) {
      rng.shuffle(edit acts)
      for batch in acts.chunks(1 + rng.below(5)) { _ = seat.upload(batch) }
      expect seat.reported(3, "answer") == `{"value":-3.000000}`
      expect seat.reported(2, "answer.options") == positions_json(seat, [4])
      expect scores([seat]) == [0]
    }
  })
}

test "a report gives the greatest and least values back exactly" {
  with_server(() => {
    asha = open_hall(jee_questions()).seat("asha")
    expect asha.upload([:enter(1, 3, 999_999_999.999999)]).status() == 200
    expect asha.reported(3, "answer") == `{"value":999999999.999999}`
    expect asha.upload([:enter(2, 3, -999_999_999.999999)]).status() == 200
    expect asha.reported(3, "answer") == `{"value":-999999999.999999}`
    _ = asha.upload([:clear(3, 3)])
    expect asha.reported(3, "answer") == "null" and asha.reported(3, "outcome") == `"blank"`
  })
}

test "a report shows each kind's answer and key, as the student's own paper had them" {
  with_server(() => {
    hall = open_hall(jee_questions())
    for seat in ["a", "b", "c", "d"].map(id => hall.seat(id)) {
      _ = seat.upload([:view(0, 1), :answer(9, 1, 1), :view(10, 2), :tick(29, 2, [1, 4])])
      _ = seat.upload([:view(30, 3), :enter(60, 3, 2.6)])
      report = seat.report()
      expect report.json_at("score") == "0.00" and report.json_at("max_score") == "12.00"
      expect report.int_at("unrewarded_ms") == 40_000
      expect ["correct", "partial", "wrong", "blank"].map(it => report.int_at("topics.0.{it}"))
        == [0, 1, 2, 0]

      expect seat.reported(2, "kind") == `"multiple"` and seat.reported(2, "chosen") == "null"
      expect seat.reported(2, "answer.options") == positions_json(seat, [1, 4])
      expect seat.reported(2, "accepted") == positions_json(seat, [1, 3, 4])
      expect ["kind", "options", "chosen", "answer", "accepted", "ranges"]
          .map(field => seat.reported(3, field))
          .join(" ")
        == `"numerical" [] null {"value":2.600000} [] [{"from":2.450000,"to":2.550000}]`
    }
  })
}

test "a paper shows each question's kind and a multiple one's `partial`, and nothing of a key" {
  with_server(() => {
    var questions = jee_questions()
    for edit question in questions { question.keep_order = true }
    asha = open_hall(questions).seat("asha")
    options = `"options":["Option 1","Option 2","Option 3","Option 4"]`
    for index, fields in [
      `"kind":"single",` + options + `,"marks":4.00,"penalty":1.00`,
      `"kind":"multiple",` + options + `,"marks":4.00,"penalty":2.00,"partial":1.00`,
      `"kind":"numerical","options":[],"marks":4.00,"penalty":1.00`,
    ] {
      expect asha.paper.json_at("questions.{asha.question_position(index + 1) - 1}")
        == "\{\"text\":\"Question {index + 1}\",{fields}}"
    }
  })
}

test "a run of questions of several kinds stays together, and is marked alike on every version" {
  with_server(() => {
    questions: List<Question> = [
      samples.question(1, "Optics", 1),
      Question { ..samples.multiple(2, "Optics"), keep_order: true, follows_previous: true },
      Question { ..samples.numerical(3, "Optics"), follows_previous: true },
      samples.question(4, "Optics", 4),
    ]
    hall = open_hall(questions, versions: 50)
    var layouts = Set<List<Int>>()
    for number in 1..=50 {
      seat = hall.seat("s{number}")
      _ = layouts.add(List.filled_by(4, index => seat.question_position(index + 1)))
      expect [1, 2, 3, 4].all(option => seat.option_position(2, option) == option)
      expect seat.upload([:answer(1, 1, 1), :tick(2, 2, [1, 3]), :enter(3, 3, 2.5)]).status() == 200
    }

    expect layouts.keys().sorted() == [[1, 2, 3, 4], [2, 3, 4, 1]]
    expect hall.ranks().count(row => row.contains(" 10.00 ")) == 50
  })
}
