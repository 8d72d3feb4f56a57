import server/scenarios { power_loss, start }
import ./scenes { enroll, open_hall, with_server }

with scenarios

test "an event is kept through a power loss, and counted once" {
  with_server(() => {
    asha = open_hall().seat("asha")
    expect asha.upload([:view(1, 1), :answer(9, 1, 2), :view(1, 1)]).body == `{"added":2,"late":0}`
    power_loss()
    start([])
    expect asha.upload([:answer(9, 1, 2), :clear(3_600, 1)]).body == `{"added":1,"late":1}`
  })
}

test "only a terminal that seated the student may upload for them" {
  with_server(() => {
    asha = open_hall().seat("asha")
    (path, body) = ("{asha.path}/events", asha.upload_json([:answer(9, 1, 1)]))
    expect asha.student.post(path, body).status() == 403
    expect asha.hall.teacher.post(path, body).status() == 403
    expect asha.hall.desk.post("/exams/week-1/sittings/ravi/events", body).status() == 404

    spare = enroll("desk-2", "terminal")
    expect spare.post(path, body).text_at("error") == "other_terminal"
    _ = spare.put(asha.path, "")
    expect spare.post(path, body).int_at("added") == 1
    expect asha.hall.desk.post(path, body).int_at("added") == 0
  })
}

test "an upload with an impossible event is refused whole" {
  with_server(() => {
    asha = open_hall().seat("asha")
    good = `{"at":"2027-03-01T14:40:00+05:30","sequence":1,"kind":"answer","question":1,"option":1}`
    for bad in [
      good.replace(`"question":1`, `"question":0`),
      good.replace(`"question":1`, `"question":4`),
      good.replace(`"option":1`, `"option":5`),
      good.replace(`,"option":1`, ""),
      good.replace("answer", "clear"),
      good.replace("answer", "view"),
    ] {
      reply = asha.hall.desk.post("{asha.path}/events", "\{\"events\":[{good},{bad}]}")
      expect reply.status() == 400 and reply.text_at("field") == "events[1]"
    }

    expect asha.hall.desk.post("{asha.path}/events", "\{\"events\":[{good}]}").int_at("added") == 1
  })
}
