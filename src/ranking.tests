import json
import server/scenarios { move_clock, power_loss, start }
import ./scenes { Act, enroll, now, open_hall, Posted, Seat, with_server }

with scenarios

test "students are ranked by their last actions, whichever version they sat" {
  with_server(() => {
    hall = open_hall()
    expect hall.ranks() == []

    (asha, bala, chitra, dev) =
      (hall.seat("asha"), hall.seat("bala"), hall.seat("chitra"), hall.seat("dev"))
    _ = hall.seat("esha")
    _ = enroll("absent", "student")
    _ = asha.upload([:answer(10, 1, 1), :answer(20, 2, 4), :answer(3_600, 2, 2)])
    _ = bala.upload([:answer(90, 1, 1), :answer(91, 2, 2), :clear(92, 3)])
    _ = dev.upload([:answer(10, 1, 2)])

    // These arrive after the deadline, and Bala's after the actions that replaced them.
    move_clock(2h)
    _ = bala.upload([:answer(10, 1, 4), :answer(11, 3, 1)])
    _ = chitra.upload([:answer(3_599, 3, 3), :answer(5, 1, 3)])

    expect hall.ranks() == [
      "1 bala 8.00 100.0000000",
      "2 asha 3.00 80.0000000",
      "2 chitra 3.00 80.0000000",
      "4 esha 0.00 40.0000000",
      "5 dev -1.00 20.0000000",
    ]

    page = hall.teacher.get("/exams/week-1/ranks?offset=2&limit=1")
    expect page.int_at("ranks.size") == 1 and page.int_at("ranks.0.rank") == 2
    expect page.int_at("candidates") == 5 and page.json_at("max_score") == "12.00"
    expect hall.teacher.get("/exams/week-1/ranks?offset=9").int_at("ranks.size") == 0
    expect asha.student.get("/exams/week-1/ranks").status() == 403
  })
}

test "one exam's students aren't ranked in another" {
  with_server(() => {
    hall = open_hall()
    other = hall.for_exam("week-10").open()
    _ = hall.seat("asha")
    expect other.seat("bala").paper.int_at("version") == 1
    expect hall.ranks() == ["1 asha 0.00 100.0000000"]
  })
}

test "answers and clears that are stamped outside the exam are counted, however they arrive" {
  is_piecemeal = each(false, true)
  with_server(() => {
    bala = open_hall().seat("bala")
    events = [
      bala.event_at(bala.hall.starts_at - 1ms, :answer(-1, 1, 1)),
      bala.event(:answer(0, 2, 2)),
      bala.event(:clear(3_600, 2)),
      bala.event(:view(7_200, 3)),
      bala.event(:answer(7_200, 3, 3)),
    ]
    batches: List<List<Posted>> = if is_piecemeal {
      events.reversed().flat_map(event => [[event], [event]])
    } else {
      [events]
    }

    for batch in batches { expect bala.send(batch).status() == 200 }

    expect bala.ranked("score") == "8.00" and bala.ranked("mistimed") == "3"
  })
}

// Expects the upload to set the student's `last_changed_at` to the present, and returns that.
fn upload_change(seat: Seat, acts: [Act]) -> Text {
  sent_at = now()
  expect seat.upload(acts).status() == 200
  answered_at = now()
  changed_at = seat.ranked("last_changed_at")
  expect sent_at <= json.decode<Moment>(changed_at) <= answered_at + 1ms
  changed_at
}

test "the ranking shows when an upload last changed a student's responses" {
  with_server(() => {
    chitra = open_hall().seat("chitra")
    expect chitra.ranked("mistimed") == "0" and chitra.ranked("last_changed_at") == "null"
    _ = chitra.upload([:view(1, 1), :view(2, 2)])
    expect chitra.ranked("last_changed_at") == "null"

    move_clock(10m)
    first = upload_change(chitra, [:answer(10, 1, 1)])
    idle: List<Act> = [:answer(10, 1, 1), :answer(20, 1, 1), :answer(5, 1, 2), :answer(3_600, 1, 2)]
    for act in idle {
      move_clock(1m)
      expect chitra.upload([act]).status() == 200 and chitra.ranked("last_changed_at") == first
    }

    expect chitra.hall.correct(1, `"bonus"`).status() == 201
    expect chitra.ranked("last_changed_at") == first

    move_clock(1h)
    backdated = upload_change(chitra, [:answer(30, 2, 2)])
    expect json.decode<Moment>(backdated) > chitra.hall.starts_at + 1h
    expect chitra.ranked("score") == "8.00" and chitra.ranked("changed_after_release") == "false"

    ranking = chitra.hall.teacher.get("/exams/week-1/ranks").body
    power_loss()
    start([])
    expect chitra.hall.teacher.get("/exams/week-1/ranks").body == ranking
  })
}
