import json
import tasks
import server/scenarios { power_loss, start }
import ./samples
import ./scenes { admin, enroll, Hall, open_hall, Posted, with_server }

with scenarios

test "an event is kept through a power loss, and counted once" {
  with_server(() => {
    asha = open_hall().seat("asha")
    expect asha.upload([:view(1, 1), :answer(9, 1, 2), :view(1, 1)]).body
      == `{"added":2,"late":0,"after_move":0}`
    power_loss()
    start([])
    expect asha.upload([:answer(9, 1, 2), :clear(3_600, 1)]).body
      == `{"added":1,"late":1,"after_move":0}`
  })
}

test "only a terminal that seated the student may upload for them" {
  with_server(() => {
    asha = open_hall().seat("asha")
    events = [asha.event(:answer(9, 1, 1))]
    expect asha.at(asha.student).send(events).status() == 403
    expect asha.at(asha.hall.teacher).send(events).status() == 403
    expect asha.hall.send("ravi", events).status() == 404

    spare = enroll("desk-2", "terminal")
    expect asha.at(spare).send(events).text_at("error") == "other_terminal"
    expect asha.move_to(spare).send(events).int_at("added") == 1
    expect asha.send(events).int_at("added") == 0
  })
}

test "an upload with an impossible event is refused whole" {
  with_server(() => {
    asha = open_hall().seat("asha")
    good = Posted { at: "2027-03-01T14:40:00+05:30", question: 1, option: 1 }
    for bad in [
      Posted { ..good, question: 0 },
      Posted { ..good, question: 4 },
      Posted { ..good, option: 5 },
      Posted { ..good, option: none },
      Posted { ..good, kind: "clear" },
      Posted { ..good, kind: "view" },
    ] {
      reply = asha.send([good, bad])
      expect reply.status() == 400 and reply.text_at("field") == "events[1]"
    }

    expect asha.send([good]).int_at("added") == 1
  })
}

test "a stamp is late by its instant, whatever its zone or its number of places" {
  with_server(() => {
    hall = Hall()
    exam =
      hall.exam_json(samples.questions()).replace("{hall.starts_at + 1h}", "2027-03-01T12:00:00Z")
    _ = hall.teacher.post("/exams", exam)
    asha = hall.seat("asha")
    for (stamp, late) in [
      ("2027-03-01T11:59:59.999999999Z", 0),
      ("2027-03-01T17:29:59+05:30", 0),
      ("0001-01-01T00:00:00Z", 0),
      ("2027-03-01T17:30:00+05:30", 1),
      ("2027-03-01T07:00:00-05:00", 1),
      ("9999-12-31T23:59:59Z", 1),
    ] {
      expect asha.send([Posted { at: stamp, kind: "clear", question: 1 }]).int_at("late") == late
    }

    length = json.decode<Moment>(`"2027-03-01T12:00:00Z"`) - asha.hall.starts_at
    expect asha.hall.teacher.get("/exams/week-1/results/asha").int_at("time_ms") == length.ms()
  })
}

test "an upload that races its token's revocation is kept just if it's acknowledged" {
  with_server(() => {
    asha = open_hall().seat("asha")
    replies = simulate(only: [], () => tasks.map_index(2, index => {
      if index == 0 {
        admin().delete("/accounts/desk-1/token")
      } else {
        asha.upload([:answer(1, 1, 1)])
      }
    }))

    score = asha.hall.teacher.get("/exams/week-1/ranks").json_at("ranks.0.score")
    expect (replies[1].status(), score[..]) is (200, "4.00") | (401, "0.00")
    expect replies[0].status() == 204 and asha.upload([:clear(2, 1)]).status() == 401
  })
}
