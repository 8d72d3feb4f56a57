// Tests of uploads that arrive after the release, and of the reopened sittings that let them in.
import tasks
import server/scenarios { move_clock, power_loss, start, wait }
import ./scenes { Act, admin, enroll, is_refused_as_released, open_hall, Posted, Seat, with_server }

with scenarios

const report_path = "/exams/week-1/results/asha"

// Asha has answered question 1 wrongly, Bala has answered nothing, and the deadline has passed.
fn finished_sittings() -> (Seat, Seat) {
  hall = open_hall()
  (asha, bala) = (hall.seat("asha"), hall.seat("bala"))
  expect asha.upload([:answer(10, 1, 2)]).status() == 200
  move_clock(1h)
  (asha, bala)
}

const copied_key: List<Act> = [:view(20, 2), :answer(21, 1, 1)]

test "after the release, an upload that would change a response is refused, and stores nothing" {
  with_server(() => {
    (asha, _) = finished_sittings()
    hall = asha.hall
    expect hall.release().status() == 204
    expect hall.ranks() == ["1 bala 0.00 100.0000000", "2 asha -1.00 50.0000000"]
    (ranking, report) =
      (hall.teacher.get("/exams/week-1/ranks").body, asha.student.get(report_path).body)

    expect is_refused_as_released(asha.upload(copied_key))
    expect is_refused_as_released(asha.upload([:clear(22, 1)]))
    expect is_refused_as_released(asha.upload([:answer(23, 2, 2)]))
    expect hall.teacher.get("/exams/week-1/ranks").body == ranking
    expect asha.student.get(report_path).body == report
      and asha.ranked("changed_after_release") == "false"
  })
}

test "between the deadline and the release, an upload still counts" {
  with_server(() => {
    (asha, _) = finished_sittings()
    expect asha.upload(copied_key).status() == 200
    expect asha.ranked("score") == "4.00" and asha.ranked("changed_after_release") == "false"
  })
}

test "after the release, other uploads are accepted, and other refusals come first" {
  with_server(() => {
    (asha, _) = finished_sittings()
    expect asha.hall.release().status() == 204
    expect asha.upload([:answer(10, 1, 2)]).int_at("added") == 0
    harmless: List<Act> = [:view(20, 2), :answer(5, 1, 1), :answer(3_600, 1, 1)]
    for act in harmless {
      expect asha.upload([act]).int_at("added") == 1 and asha.ranked("score") == "-1.00"
    }

    expect asha.ranked("mistimed") == "1" and asha.ranked("changed_after_release") == "false"

    answer = asha.event(:answer(23, 2, 2))
    expect asha.send([answer, Posted { ..answer, option: 5 }]).status() == 400
    stranger = asha.at(enroll("desk-2", "terminal")).send([answer])
    expect stranger.status() == 403 and stranger.text_at("error") == "other_terminal"
  })
}

test "an upload that races the release is scored just if it came first" {
  with_server(() => {
    (asha, _) = finished_sittings()
    replies = simulate(only: [], () => tasks.map_index(2, index => {
      if index == 0 { asha.hall.release() } else { asha.upload(copied_key) }
    }))

    expect replies[0].status() == 204 and asha.ranked("changed_after_release") == "false"
    expect (replies[1].status(), asha.ranked("score")[..]) is (200, "4.00") | (409, "-1.00")
  })
}

test "a teacher can reopen one student's sitting after the release, and close it again" {
  with_server(() => {
    (asha, bala) = finished_sittings()
    hall = asha.hall
    expect hall.release().status() == 204 and is_refused_as_released(asha.upload(copied_key))
    for other in [hall.desk, asha.student, admin()] {
      expect other.put("{asha.path}/reopened", "").status() == 403
    }

    _ = enroll("absent", "student")
    for missing in ["week-1/sittings/absent", "week-1/sittings/nobody", "week-2/sittings/asha"] {
      expect hall.teacher.put("/exams/{missing}/reopened", "").status() == 404
      expect hall.teacher.delete("/exams/{missing}/reopened").status() == 404
    }

    expect asha.reopen().status() == 204 and asha.reopen().status() == 204
    expect asha.ranked("reopened") == "true" and bala.ranked("reopened") == "false"

    power_loss()
    start([])
    expect asha.upload(copied_key).int_at("added") == 2
    expect hall.ranks() == ["1 asha 4.00 100.0000000", "2 bala 0.00 50.0000000"]
    expect asha.ranked("changed_after_release") == "true"
    expect is_refused_as_released(bala.upload([:answer(30, 1, 1)]))
    again = hall.seat_enrolled(asha.student).paper
    expect again.status() == 409 and again.text_at("error") == "not_open"

    expect asha.close().status() == 204 and asha.close().status() == 204
    expect is_refused_as_released(asha.upload([:answer(23, 2, 2)]))
    expect asha.ranked("score") == "4.00" and asha.ranked("reopened") == "false"
  })
}

test "a sitting that's reopened during the exam stays so through a seating and the release" {
  with_server(() => {
    asha = open_hall().seat("asha")
    expect asha.reopen().status() == 204
    expect asha.hall.seat_enrolled(asha.student).paper.status() == 200
    move_clock(1h)
    expect asha.hall.release().status() == 204 and asha.upload(copied_key).status() == 200
    expect asha.ranked("score") == "4.00"
  })
}

test "after the release, it's the final responses that can't change, whatever the marks" {
  with_server(() => {
    (asha, _) = finished_sittings()
    hall = asha.hall
    expect hall.correct(3, `"dropped"`).status() == 201 and hall.release().status() == 204
    ranking = hall.teacher.get("/exams/week-1/ranks").body

    expect is_refused_as_released(asha.upload([:answer(20, 1, 3)]))
    expect is_refused_as_released(asha.upload([:answer(20, 3, 3)]))
    expect asha.upload([:answer(20, 2, 2), :clear(21, 2)]).int_at("added") == 2
    expect hall.teacher.get("/exams/week-1/ranks").body == ranking
    expect asha.ranked("score") == "-1.00"
  })
}

test "a cut-off applies before the release is checked, and in a reopened sitting too" {
  with_server(() => {
    asha = open_hall().seat("asha")
    wait(1s)
    moved_at = asha.move_to(enroll("desk-2", "terminal")).seated_at()
    move_clock(1h)
    expect asha.hall.release().status() == 204

    left_out = asha.event_at(moved_at, :answer(1, 1, 1))
    both = [left_out, asha.event_at(moved_at - 1ms, :answer(2, 2, 2))]
    expect asha.send([left_out]).body == `{"added":0,"late":0,"after_move":1}`
    expect is_refused_as_released(asha.send(both))

    expect asha.reopen().status() == 204
    expect asha.send(both).body == `{"added":1,"late":0,"after_move":1}`
    expect asha.ranked("score") == "4.00" and asha.ranked("changed_after_release") == "true"
  })
}
