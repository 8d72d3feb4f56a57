// Runs the whole server in two worlds that differ only in a secret, and compares every reply. This
// covers what the proofs leave out: the handlers, the list of exams, another exam's report, and any
// route that's added later.
import server/scenarios { anonymous, move_clock, Reply, TestClient }
import server/two_worlds
import ./exam { Range }
import ./samples
import ./scenes { admin, enroll, Hall, now, open_hall, Posted, Seat, signed_in_at, with_server }

with scenarios

fn post_with_keys(hall: Hall, keys: [Key]) -> Reply {
  questions =
    List.filled_by(keys.size, index => Question { ..samples.questions()[index], key: keys[index] })
  hall.post_exam(questions)
}

// Tries each option of each question in turn, as a terminal would that was fishing for the keys.
fn try_every_answer(seat: Seat) {
  expect seat.paper.status() == 200
  for question in 1..=3 {
    for option in 1..=4 {
      event = Posted { at: "{seat.hall.starts_at}", sequence: option, question, option }
      expect seat.send([event]).status() == 200
    }
  }
}

type Hidden = first_keys | correction

test "only teachers can tell what an unreleased exam's keys or corrections are" {
  set_time_limit(5m)
  (hidden, is_over) = (each(Hidden.all), each(false, true))
  two_worlds.run(with_server, worlds => {
    // Last week's results are out, so Asha has a report that could leak this week's keys.
    hall = open_hall()
    asha = hall.seat("asha")
    _ = asha.upload([:answer(1, 1, 1), :answer(2, 2, 4)])
    move_clock(1h)
    expect hall.release().status() == 204

    (teacher, second) = (hall.teacher, hall.for_exam("week-2", now()))
    desk = signed_in_at(hall.desk, asha.student)
    outsiders = [asha.student, desk, admin(), anonymous()]
    usual: List<Key> = [:accept([1]), :accept([2]), :accept([3])]
    match hidden {
      :first_keys => _ = worlds.secretly_either(
        teacher,
        outsiders,
        () => post_with_keys(second, usual),
        () => post_with_keys(second, [:accept([4, 2]), :bonus, :dropped]),
      )
      :correction => {
        _ = post_with_keys(second, usual)
        _ = worlds.secretly(teacher, outsiders, () => second.correct(1, `"dropped"`))
      }
    }

    try_every_answer(second.at(desk).seat_enrolled(asha.student))
    if is_over {
      // The next exam's results come out first, and its report looks back over the same topics.
      next = hall.for_exam("week-3", second.starts_at + 1m).open()
      move_clock(1m)
      _ = next.seat_enrolled(asha.student)
      move_clock(2h)
      expect next.release().status() == 204
      expect asha.student.get("/exams/week-3/results/asha").status() == 200
    }

    expect asha.student.get("/exams/week-1/results/asha").status() == 200
    expect asha.student.get("/exams/week-2/results/asha").status() == 403
  })
}

test "nor can anyone else tell the keys of multiple and numerical questions" {
  set_time_limit(5m)
  two_worlds.run(with_server, worlds => {
    (hall, student) = (Hall(), enroll("asha", "student"))
    var others = samples.jee_questions()
    others[1].key = :all([2])
    others[2].key = :ranges([Range { from: 7, to: 7 }, Range { from: -1, to: 0 }])
    _ = worlds.secretly_either(
      hall.teacher,
      [student, hall.desk, admin(), anonymous()],
      () => hall.post_exam(samples.jee_questions()),
      () => hall.post_exam(others),
    )

    asha = hall.seat_enrolled(student)
    expect asha.upload([:tick(1, 2, [1, 3, 4]), :enter(2, 3, 2.5)]).status() == 200
    expect asha.upload([:tick(3, 2, [2]), :enter(4, 3, 7)]).status() == 200
    for outsider in [student, hall.desk, admin()] {
      expect outsider.post("/exams/week-1/release", "").status() == 403
      expect outsider.get("/exams/week-1/results/asha").status() == 403
    }
  })
}

// Bala's score is the same in both worlds, since Asha's rank is meant to depend on that.
test "a student can't tell what another answered, even after the release" {
  set_time_limit(5m)
  two_worlds.run(with_server, worlds => {
    hall = open_hall()
    (asha, bala) = (hall.seat("asha"), hall.seat("bala"))
    _ = worlds.secretly_either(
      bala.student,
      [asha.student, admin(), anonymous()],
      () => bala.upload([:answer(1, 1, 1), :answer(9, 2, 4)]),
      () => bala.upload([:view(3, 2), :answer(20, 3, 3), :answer(50, 1, 2)]),
    )

    move_clock(1h)
    expect hall.release().status() == 204
    expect asha.student.get("/exams/week-1/results/asha").status() == 200
    expect asha.student.get("/exams/week-1/results/bala").status() == 403
    expect bala.student.get("/exams/week-1/results/bala").status() == 200
  })
}
