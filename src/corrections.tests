import tasks
import server/scenarios { kill, start }
import ./scenes { enroll, open_hall, with_server }

with scenarios

test "a correction rescores all four versions alike, and the latest one stands" {
  with_server(() => {
    hall = open_hall()
    for id in ["a1", "a2", "a3", "a4"] { _ = hall.seat(id).upload([:answer(1, 2, 2)]) }
    for id in ["b1", "b2", "b3", "b4"] { _ = hall.seat(id).upload([:answer(1, 2, 3)]) }
    _ = hall.seat("blank")

    steps = [
      (`{"accept":[3]}`, "-1.00", "4.00", "0.00", "12.00"),
      (`{"accept":[2,3]}`, "4.00", "4.00", "0.00", "12.00"),
      (`"dropped"`, "0.00", "0.00", "0.00", "8.00"),
      (`"bonus"`, "4.00", "4.00", "4.00", "12.00"),
      (`{"accept":[2]}`, "4.00", "-1.00", "0.00", "12.00"),
    ]
    for (key, a, b, blank, most) in steps {
      expect hall.correct(2, key).status() == 201
      ranks = hall.ranks().join("\n")
      for n in 1..=4 {
        expect ranks.contains(" a{n} {a} ") and ranks.contains(" b{n} {b} ")
      }

      expect ranks.contains(" blank {blank} ")
      expect hall.teacher.get("/exams/week-1/ranks").json_at("max_score") == most
    }

    kill()
    start([])
    history = hall.teacher.get("/exams/week-1/corrections")
    expect history.int_at("corrections.size") == 5
    for index, step in steps { expect history.json_at("corrections.{index}.key") == step.0 }
    expect history.text_at("corrections.0.teacher") == "rao"
  })
}

test "an upload that arrives after a correction is marked by it" {
  with_server(() => {
    asha = open_hall().seat("asha")
    _ = asha.hall.correct(1, `{"accept":[4]}`)
    _ = asha.upload([:answer(1, 1, 4)])
    expect asha.hall.ranks() == ["1 asha 4.00 100.0000000"]
  })
}

test "a correction has to fit its question, and come from a teacher" {
  with_server(() => {
    hall = open_hall()
    expect hall.correct(4, `"bonus"`).text_at("field") == "question"
    for key in [`{"accept":[5]}`, `{"accept":[]}`, `{"accept":[1,1]}`] {
      expect hall.correct(1, key).text_at("field") == "key"
    }

    (path, body) = ("/exams/week-1/corrections", `{"question":1,"key":"bonus","reason":"Please"}`)
    for other in [hall.desk, enroll("asha", "student")] {
      expect other.post(path, body).status() == 403 and other.get(path).status() == 403
    }

    expect hall.teacher.get(path).int_at("corrections.size") == 0
  })
}

test "corrections that are sent at once are all kept" {
  with_server(() => {
    hall = open_hall()
    _ = simulate(only: [], () => tasks.map_index(3, index => hall.correct(index + 1, `"dropped"`)))
    expect hall.teacher.get("/exams/week-1/ranks").json_at("max_score") == "0.00"
  })
}
