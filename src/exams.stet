// The routes that set exams and list them.
import error
import json { Json }
import random
import unicode
import server/http { Request, SignedIn }
import server/verbs { Verbs }
import ./access { Teacher }
import ./exam { Exam, Question, Questions, random_version }
import ./names { Handle, Label }
import ./shuffle { Version }
import ./state { database, State }

pub fn add_routes(edit router: http.Router<Text>) {
  router.with(http.Options { max_body: 4 << 20 }, group => group.write("POST /exams", create))
  router.read("GET /exams", list)
  router.read("GET /exams/:exam_id", show)
}

// What anyone who's signed in may know about an exam.
pub data Summary is Json {
  id: Text,
  title: Text,
  starts_at: Moment,
  deadline: Moment,
  question_count: Int,
  is_released: Bool,
}

pub fn summary(state: State, id: Str, exam: Exam) -> Summary {
  Summary {
    id,
    title: exam.title,
    starts_at: exam.starts_at,
    deadline: exam.deadline,
    question_count: exam.questions.size,
    is_released: state.releases.has(id),
  }
}

type VersionCount = Int where 1 <= it <= 50

data NewExam is Json {
  id: Handle,
  title: Label,
  starts_at: Moment,
  deadline: Moment,
  questions: Questions,
  versions: VersionCount = 4,
}

fn shuffled_versions(questions: Questions, count: VersionCount) -> List<Version> {
  var rng = random.new(Random.below(Int.max_value())), versions = List<Version>()
  for _ in 0..count { versions.push(random_version(questions, edit rng)) }
  versions
}

// Once they're shuffled, only its words tell a student which option is which. This isn't a rule of
// Question, because a saved exam has to stay readable even if it breaks it.
fn require_distinct_options(questions: Questions) {
  for index, question in questions {
    wordings = Set.of(question.options.map(option => Text(unicode.trim(option))))
    if wordings.size < question.options.size {
      fail error.with_field(error.bad_request("must all differ"), "questions[{index}].options")
    }
  }
}

// The field has no default of its own, since the other kinds mustn't have it.
fn with_default_partial(question: Question) -> Question {
  if question.kind is not :multiple { return question }
  Question { ..question, partial: question.partial else 0 }
}

fn create(teacher: Teacher, request: Request, new: NewExam) -> http.Response {
  NewExam { id, title, starts_at, deadline, .. } = new
  if deadline <= starts_at {
    fail error.with_field(error.bad_request("must be after starts_at"), "deadline")
  }

  if new.questions[0].follows_previous {
    reason = error.bad_request("can't be true of the first question")
    fail error.with_field(reason, "questions[0].follows_previous")
  }

  questions: Questions = new.questions.map(question => with_default_partial(question))
  require_distinct_options(questions)
  versions = shuffled_versions(questions, new.versions)
  exam = Frozen.of(Exam { title, starts_at, deadline, questions, versions })
  database.write(request, teacher.caller, (state, tx) => {
    if state.exams.has(id) { fail error.conflict("that id is in use", code: "id_taken") }
    if deadline <= tx.now {
      fail error.with_field(error.bad_request("must be in the future"), "deadline")
    }

    state.exams.insert(id, exam)
    http.json_of(201, summary(state, id, exam.value))
  })
}

data PageQuery is http.Query { from: Text = "" }

data ExamList { exams: List<Summary>, next: Text? }
ExamList is Json { writes_null = true }

fn list(_: SignedIn<Text>, request: Request, query: PageQuery) -> ExamList {
  database.read(request, state => {
    page = state.exams.all().page(query.from, 200, (id, exam) => summary(state, id, exam.value))
    ExamList { exams: page.items, next: page.next }
  })
}

data VersionView { questions: List<Int>, options: List<List<Int>> }
data ExamView is Json { exam: Summary, questions: Questions, versions: List<VersionView> }

fn show(_: Teacher, request: Request, exam_id: Handle) -> ExamView {
  database.read(request, state => {
    exam = state.exam(exam_id)
    versions = exam.versions.map(version => VersionView {
      questions: version.questions.numbers,
      options: version.options.map(order => order.numbers),
    })

    ExamView { exam: summary(state, exam_id, exam.value), questions: exam.questions, versions }
  })
}
