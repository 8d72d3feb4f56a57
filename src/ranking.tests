import server/scenarios { move_clock }
import ./samples
import ./scenes { enroll, exam_json, now, open_hall, signed_in_at, with_server }

with scenarios

test "students are ranked by their last actions, whichever version they sat" {
  with_server(() => {
    hall = open_hall()
    expect hall.ranks() == []

    (asha, bala, chitra, dev) =
      (hall.seat("asha"), hall.seat("bala"), hall.seat("chitra"), hall.seat("dev"))
    _ = hall.seat("esha")
    _ = enroll("absent", "student")
    _ = asha.upload([:answer(10, 1, 1), :answer(20, 2, 4), :answer(3_600, 2, 2)])
    _ = bala.upload([:answer(90, 1, 1), :answer(91, 2, 2), :clear(92, 3)])
    _ = dev.upload([:answer(10, 1, 2)])

    // These arrive after the deadline, and Bala's after the actions that replaced them.
    move_clock(2h)
    _ = bala.upload([:answer(10, 1, 4), :answer(11, 3, 1)])
    _ = chitra.upload([:answer(3_599, 3, 3), :answer(5, 1, 3)])

    expect hall.ranks() == [
      "1 bala 8.00 100.0000000",
      "2 asha 3.00 80.0000000",
      "2 chitra 3.00 80.0000000",
      "4 esha 0.00 40.0000000",
      "5 dev -1.00 20.0000000",
    ]

    page = hall.teacher.get("/exams/week-1/ranks?offset=2&limit=1")
    expect page.int_at("ranks.size") == 1 and page.int_at("ranks.0.rank") == 2
    expect page.int_at("candidates") == 5 and page.json_at("max_score") == "12.00"
    expect hall.teacher.get("/exams/week-1/ranks?offset=9").int_at("ranks.size") == 0
    expect asha.student.get("/exams/week-1/ranks").status() == 403
  })
}

test "one exam's students aren't ranked in another" {
  with_server(() => {
    hall = open_hall()
    _ = hall.teacher.post("/exams", exam_json("week-10", now(), samples.questions()))
    _ = hall.seat("asha")
    desk = signed_in_at(hall.desk, enroll("bala", "student"))
    expect desk.put("/exams/week-10/sittings/bala", "").int_at("version") == 1
    expect hall.ranks() == ["1 asha 0.00 100.0000000"]
  })
}
