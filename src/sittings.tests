import tasks
import server/scenarios { kill, move_clock, start, wait }
import ./samples
import ./scenes { enroll, exam_json, now, open_hall, with_server }

with scenarios

test "a paper is handed out only during the exam, to a terminal, for a student" {
  with_server(() => {
    (teacher, desk) = (enroll("rao", "teacher"), enroll("desk-1", "terminal"))
    asha = enroll("asha", "student")
    _ = teacher.post("/exams", exam_json("week-1", now() + 1m, samples.questions()))
    path = "/exams/week-1/sittings/asha"
    expect desk.put(path, "").text_at("error") == "not_open"

    wait(1m)
    expect asha.put(path, "").status() == 403 and teacher.put(path, "").status() == 403
    expect desk.put("/exams/week-1/sittings/rao", "").status() == 404
    expect desk.put("/exams/week-1/sittings/nobody", "").status() == 404
    paper = desk.put(path, "")
    expect paper.int_at("questions.size") == 3 and not paper.contains("accept")

    move_clock(1h)
    expect desk.put(path, "").text_at("error") == "not_open"
  })
}

test "versions are dealt in turn, and a student keeps theirs at another terminal" {
  with_server(() => {
    hall = open_hall()
    papers = ["a", "b", "c", "d", "e"].map(id => hall.seat(id).paper)
    expect papers.map(paper => paper.int_at("version")) == [1, 2, 3, 4, 1]
    expect papers[0].json_at("questions") != papers[1].json_at("questions")

    kill()
    start([])
    again = enroll("desk-2", "terminal").put("/exams/week-1/sittings/b", "")
    expect again.json_at("questions") == papers[1].json_at("questions")
  })
}

test "two terminals that seat one student at once get the same version" {
  with_server(() => {
    desks = [open_hall().desk, enroll("desk-2", "terminal")]
    _ = enroll("asha", "student")
    versions = simulate(only: [], () => {
      tasks.map(desks, desk => desk.put("/exams/week-1/sittings/asha", "").int_at("version"))
    })

    expect versions == [1, 1]
  })
}
