import server/scenarios
import ./scenes { open_hall, with_server }

with scenarios

const path = "/exams/week-1/statistics"

test "a wrong key is flagged until it's corrected" {
  with_server(() => {
    hall = open_hall()
    expect hall.teacher.get(path).json_at("questions.0.discrimination") == "null"

    // The wrong key of question 3 puts Asha and Bala below Chitra and Dev, but they're the
    // strongest on the other questions.
    for id in ["asha", "bala"] {
      _ = hall.seat(id).upload([:answer(1, 1, 1), :answer(2, 2, 2), :answer(3, 3, 4)])
    }

    for id in ["chitra", "dev"] {
      _ = hall.seat(id).upload([:answer(1, 1, 1), :answer(3, 3, 3)])
    }

    before = hall.teacher.get(path)
    expect before.json_at("suspect_questions") == "[3]"
    expect before.int_at("questions.2.disputed_option") == 4
    expect before.json_at("questions.2.strong.chose") == "[0,0,0,2]"
    expect before.json_at("questions.2.discrimination") == "-1.000"

    _ = hall.correct(3, `{"accept":[4]}`)
    after = hall.teacher.get(path)
    expect after.json_at("suspect_questions") == "[]"
      and after.int_at("questions.2.corrections") == 1
    expect after.json_at("questions.2.discrimination") == "1.000"

    // A mistaken correction is flagged like any other key.
    _ = hall.correct(1, `{"accept":[2]}`)
    expect hall.teacher.get(path).json_at("suspect_questions") == "[1]"
    expect hall.desk.get(path).status() == 403
  })
}
