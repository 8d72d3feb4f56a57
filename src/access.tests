// Draws what the terminals and the admin do, and checks who then gets a student's paper and who may
// answer for them.
import server/scenarios { checkpoint, count_writes_containing, power_loss, start, TestClient }
import ./scenes { admin, enroll, Hall, now, open_hall, Posted, token_of, with_server }

with scenarios

type Student = asha | bala
type Desk = first | second

// What a terminal sends as a student's token. Their `latest` may since have been revoked.
type Offered = latest(Student) | oldest(Student) | teachers | admins | own | empty | no_header

// `sign_in` offers the student's latest token, which `seat` alone would seldom do.
type Step =
  | seat(Desk, Student, Offered)
  | sign_in(Desk, Student)
  | replace(Student)
  | revoke(Student)
  | crash

// `tokens` are all that the student was ever given, and `desks` are where they've signed in.
data Known { tokens: List<Text>, is_revoked: Bool = false, desks: Set<Desk> = Set() }

fn Known.latest(self) -> Text { @tokens[@tokens.size - 1] }

data Centre { hall: Hall, desks: List<TestClient>, students: List<Known> }

fn Centre.seat(edit self, desk: Desk, student: Student, offered: Offered) {
  var client = copy @desks[Int(desk)]
  token: Text? = match offered {
    :latest(owner) => @students[Int(owner)].latest()
    :oldest(owner) => @students[Int(owner)].tokens[0]
    :teachers => token_of(@hall.teacher)
    :admins => token_of(admin())
    :own => token_of(client)
    :empty => ""
    :no_header => none
  }

  if token is some(text) { client = client.with_header("student-token", text) }
  reply = client.put("/exams/week-1/sittings/{student.name}", "")
  expect @students.all(known => known.tokens.all(it => not reply.contains(it)))

  edit known = @students[Int(student)]
  if token == known.latest() and not known.is_revoked {
    expect reply.int_at("questions.size") == 3
    _ = known.desks.add(desk)
  } else {
    expect reply.status() == 403 and reply.text_at("error") == "wrong_student_token"
    expect not reply.contains("Question")
  }
}

fn Centre.run(edit self, step: Step) {
  match step {
    :seat(desk, student, offered) => @seat(desk, student, offered)
    :sign_in(desk, student) => @seat(desk, student, :latest(student))
    :replace(student) => {
      edit known = @students[Int(student)]
      known.tokens.push(admin().post("/accounts/{student.name}/token", "").text_at("token"))
      known.is_revoked = false
    }
    :revoke(student) => {
      expect admin().delete("/accounts/{student.name}/token").status() == 204
      @students[Int(student)].is_revoked = true
    }
    :crash => {
      power_loss()
      start([])
    }
  }
}

fn Centre.check_who_may_answer(self) {
  clear = Posted { at: "{now()}", kind: "clear", question: 1 }
  for student in Student.all {
    signed_in = @students[Int(student)].desks
    for desk in Desk.all {
      reply = @hall.at(@desks[Int(desk)]).send(student.name, [clear])
      expect reply.status()
        == if signed_in.has(desk) { 200 } else if signed_in.is_empty() { 404 } else { 403 }
    }
  }

  expect @hall.ranks().size == @students.count(known => not known.desks.is_empty())
}

test "a terminal gets my paper and answers for me just if I signed in there" (steps: List<Step>) {
  set_time_limit(20m)
  with_server(() => {
    (hall, began) = (open_hall(), checkpoint())
    var centre = Centre {
      hall,
      desks: [hall.desk, enroll("desk-2", "terminal")],
      students: Student.all.map(it => Known { tokens: [token_of(enroll(it.name, "student"))] }),
    }

    for step in steps {
      centre.run(step)
      centre.check_who_may_answer()
    }

    for token in centre.students.flat_map(known => known.tokens) {
      expect count_writes_containing(token) == 0 and not began.was_logged(token)
    }
  })
}
