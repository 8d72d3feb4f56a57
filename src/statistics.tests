import server/scenarios
import ./samples
import ./scenes { Act, Hall, open_hall, with_server }

with scenarios

const path = "/exams/week-1/statistics"

test "a wrong key is flagged until it's corrected" {
  with_server(() => {
    hall = open_hall()
    expect hall.teacher.get(path).json_at("questions.0.discrimination") == "null"

    // The wrong key of question 3 puts Asha and Bala below Chitra and Dev, but they're the
    // strongest on the other questions.
    for id in ["asha", "bala"] {
      _ = hall.seat(id).upload([:answer(1, 1, 1), :answer(2, 2, 2), :answer(3, 3, 4)])
    }

    for id in ["chitra", "dev"] {
      _ = hall.seat(id).upload([:answer(1, 1, 1), :answer(3, 3, 3)])
    }

    before = hall.teacher.get(path)
    expect before.json_at("suspect_questions") == "[3]"
    expect before.int_at("questions.2.disputed_option") == 4
    expect before.json_at("questions.2.strong.chose") == "[0,0,0,2]"
    expect before.json_at("questions.2.discrimination") == "-1.000"

    _ = hall.correct(3, `{"accept":[4]}`)
    after = hall.teacher.get(path)
    expect after.json_at("suspect_questions") == "[]"
      and after.int_at("questions.2.corrections") == 1
    expect after.json_at("questions.2.discrimination") == "1.000"

    // A mistaken correction is flagged like any other key.
    _ = hall.correct(1, `{"accept":[2]}`)
    expect hall.teacher.get(path).json_at("suspect_questions") == "[1]"
    expect hall.desk.get(path).status() == 403
  })
}

// Ten students each do one of these. On question 1, the first three are right, the next four leave
// it blank, and the last three are wrong.
fn sit_jee_paper(acts: [Act]) -> Hall {
  hall = open_hall(samples.jee_questions())
  for index, act in acts {
    first: Act = match index {
      0..=2 => :answer(0, 1, 2)
      3..=6 => :view(0, 1)
      else => :answer(0, 1, 1)
    }

    expect hall.seat("s{index}").upload([first, act]).status() == 200
  }

  hall
}

fn common_json(answers: [(Str, Int, Int)]) -> Text {
  items = answers.map(((answer, students, strong)) => {
    "\{\"answer\":{answer},\"students\":{students},\"strong\":{strong}}"
  })

  "[{items.join(",")}]"
}

test "a numerical key is flagged if the strong agree on another value" {
  with_server(() => {
    hall = sit_jee_paper([
      :enter(1, 3, 25),
      :enter(1, 3, 25.0),
      :enter(1, 3, 2.5),
      :enter(1, 3, 2.5),
      :enter(1, 3, 2.46),
      :enter(1, 3, 250),
      :view(1, 3),
      :enter(1, 3, 2.5),
      :enter(1, 3, 7),
      :enter(1, 3, 0.25),
    ])

    before = hall.teacher.get(path)
    expect before.json_at("suspect_questions") == "[3]"
    expect [
      "kind", "everyone.chose", "facility", "discrimination", "disputed_option", "disputed_answer",
    ]
        .map(field => before.json_at("questions.2.{field}"))
        .join(" ")
      == `"numerical" [] 0.400 0.000 null {"value":25.000000}`
    expect before.json_at("questions.2.common_answers") == common_json([
      (`{"value":2.500000}`, 3, 1),
      (`{"value":25.000000}`, 2, 2),
      (`{"value":0.250000}`, 1, 0),
      (`{"value":2.460000}`, 1, 0),
      (`{"value":7.000000}`, 1, 0),
    ])

    _ = hall.correct(3, `{"ranges":[{"from":25,"to":25}]}`)
    after = hall.teacher.get(path)
    expect after.json_at("suspect_questions") == "[]"
    expect ["facility", "discrimination", "disputed_answer"]
        .map(field => after.json_at("questions.2.{field}"))
        .join(" ")
      == "0.200 0.667 null"
  })
}

test "a multiple key is flagged if the strong agree on another selection, even a partial one" {
  with_server(() => {
    hall = sit_jee_paper([
      :tick(1, 2, [1, 3]),
      :tick(1, 2, [3, 1]),
      :tick(1, 2, [1, 3, 4]),
      :tick(1, 2, [1, 3, 4]),
      :tick(1, 2, [1]),
      :view(1, 2),
      :view(1, 2),
      :tick(1, 2, [2]),
      :tick(1, 2, [1, 2]),
      :view(1, 2),
    ])

    found = hall.teacher.get(path)
    expect found.json_at("suspect_questions") == "[2]"
    expect found.json_at("questions.1.everyone") == `{"students":10,"blank":3,"chose":[6,2,4,2]}`
    expect ["kind", "facility", "discrimination", "disputed_option", "disputed_answer"]
        .map(field => found.json_at("questions.1.{field}"))
        .join(" ")
      == `"multiple" 0.200 0.333 null {"options":[1,3]}`
    expect found.json_at("questions.1.common_answers") == common_json([
      (`{"options":[1,3]}`, 2, 2),
      (`{"options":[1,3,4]}`, 2, 1),
      (`{"options":[1]}`, 1, 0),
      (`{"options":[2]}`, 1, 0),
      (`{"options":[1,2]}`, 1, 0),
    ])
  })
}
