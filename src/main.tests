// Tests of the whole server: races, faults, and who may call what.
import tasks
import server/access_test { Customer }
import server/request_search
import server/scenarios { move_clock, Reply }
import ./samples
import ./scenes { admin, enroll, Hall, now, open_hall, Seat, signed_in_at, with_server }

with scenarios

fn upload_batch(seat: Seat, index: Int) -> Reply {
  match index {
    0 => seat.upload([:answer(10, 1, 2), :answer(30, 2, 2)])
    1 => seat.upload([:answer(20, 1, 1), :answer(15, 3, 1)])
    else => seat.upload([:clear(40, 3), :answer(25, 2, 4)])
  }
}

test "uploads and a correction that race come to one score" {
  with_server(() => {
    asha = open_hall().seat("asha")
    simulate(only: [], () => {
      _ = tasks.map_index(4, index => {
        if index < 3 { upload_batch(asha, index) } else { asha.hall.correct(3, `"bonus"`) }
      })
    })

    expect asha.hall.ranks() == ["1 asha 12.00 100.0000000"]
  })
}

test "whatever fails, an acknowledged upload is kept, and one that's cut off is whole or absent" {
  set_time_limit(5m)
  with_server(() => {
    asha = open_hall().seat("asha")
    replies = simulate(() => tasks.map_index(3, index => upload_batch(asha, index)))
    for index, reply in replies {
      added = upload_batch(asha, index).int_at("added")
      expect added == 0 or (added == 2 and reply.end is not :status(200))
    }

    expect asha.hall.ranks() == ["1 asha 8.00 100.0000000"]
  })
}

test "each route refuses every role but its own" {
  with_server(() => {
    hall = open_hall()
    asha = hall.seat("asha")
    move_clock(1h)
    _ = hall.release()
    _ = enroll("spare", "student")

    exam = "/exams/week-1"
    for (role, client) in [
      ("admin", admin()),
      ("teacher", hall.teacher),
      ("terminal", hall.desk),
      ("student", asha.student),
    ] {
      for (allowed, reply) in [
        ("admin", client.post("/accounts", "\{}")),
        ("admin", client.post("/accounts/spare/token", "")),
        ("admin", client.delete("/accounts/spare/token")),
        ("admin teacher terminal student", client.get("/exams")),
        ("teacher", client.post("/exams", "\{}")),
        ("teacher", client.get(exam)),
        ("teacher", client.get("{exam}/ranks")),
        ("teacher", client.get("{exam}/statistics")),
        ("teacher", client.get("{exam}/corrections")),
        ("teacher", client.post("{exam}/corrections", "\{}")),
        ("teacher", client.post("{exam}/release", "")),
        ("teacher", client.put("{asha.path}/reopened", "")),
        ("teacher", client.delete("{asha.path}/reopened")),
        ("teacher student", client.get("{exam}/results/asha")),
        ("terminal", signed_in_at(client, asha.student).put(asha.path, "")),
        ("terminal", client.post("{asha.path}/events", "\{}")),
      ] {
        expect (reply.status() != 403) == allowed.contains(role)
      }
    }
  })
}

// Each customer is a student who has sat an exam of their own, whose results are out.
fn set_up_student(name: Str) -> Customer {
  (staff, student) = (Hall("teacher-{name}", "desk-{name}"), enroll(name, "student"))
  _ = enroll("spare-{name}", "student")
  _ = admin().post("/accounts/spare-{name}/token", "")
  _ = admin().delete("/accounts/spare-{name}/token")

  seat = staff.for_exam("of-{name}").open().seat_enrolled(student)
  _ = seat.upload([:answer(1, 1, 1)])
  _ = seat.hall.correct(1, `{"accept":[2]}`)

  jee = staff.for_exam("jee-{name}", now()).open(samples.jee_questions())
  _ = jee.seat_enrolled(student).upload([:tick(1, 2, [1, 3]), :enter(2, 3, 2.5)])
  _ = jee.correct(1, `"bonus"`)
  _ = jee.correct(1, `"dropped"`)
  _ = jee.correct(2, `{"all":[1,3]}`)
  _ = jee.correct(3, `{"ranges":[{"from":2,"to":3}]}`)

  move_clock(1h)
  _ = seat.hall.release()
  _ = seat.reopen()
  _ = seat.close()
  expect student.get("/exams/of-{name}/results/{name}").status() == 200

  // This one is still open, so that generated requests can seat students and release it.
  _ = staff.for_exam("next-{name}", now()).open().seat_enrolled(student)

  Customer {
    people: [student],
    staff: [staff.teacher, signed_in_at(staff.desk, student), admin()],
    staff_only: [
      "/accounts/*",
      "POST /exams",
      "/exams/:exam_id/* except /exams/:exam_id/results/*",
    ],
  }
}

test "no route shows a student another's data, or lets them do staff's work" {
  set_time_limit(5m)
  access_test.run(with_server, set_up_student, [:shared_reply("GET /exams")])
}

test "no sequence of requests breaks a rule" (seed: request_search.Seed) {
  request_search.run(with_server, seed, set_up_student)
}
