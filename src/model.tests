// Compares the whole server's replies with those of the plain model in plain_exam.tests. Students
// find their questions and options by reading their own shuffled papers.
import json
import random
import server/scenarios { move_clock, power_loss, start, TestClient }
import ./exam { Key, OptionNumber, Question, Range, Value }
import ./plain_exam { PlainExam, Sitter }
import ./samples
import ./scenes { Act, enroll, Hall, now, with_server }

with scenarios

// Every test here draws its deeds and keys from the next few types. So few values make steps meet.
type DrawnQuestion = Int where 1 <= it <= 3
type DrawnOption = Int where 1 <= it <= 4

// The deadline is at second 3,600.
type Second = Int where 3_595 <= it <= 3_601
type OpenSecond = Int where 3_595 <= it <= 3_599

// These are on, just outside and far from the first key's range.
table Reading | value: Value {
  least       | -999_999_999.999999
  negative    | -2.5
  zero        | 0
  just_under  | 2.449999
  low_end     | 2.45
  inside      | 2.5
  high_end    | 2.55
  just_over   | 2.550001
}

// The makings of an answer or a key. Each kind of question takes the parts that fit it.
data Guess { option: DrawnOption, also_ticked: [Bool; 4], reading: Reading, other_end: Reading }

// Some questions have fewer than four options.
fn Guess.option_of(self, question: Question) -> OptionNumber {
  (@option - 1) % question.options.size + 1
}

// `option` is listed first, so they aren't always ascending.
fn Guess.ticks(self) -> List<Int> {
  var options: List<Int> = [@option]
  for index, is_ticked in @also_ticked {
    if is_ticked { _ = options.push_unique(index + 1) }
  }

  options
}

fn Guess.range(self) -> Range {
  (a, b) = (@reading.value, @other_end.value)
  Range { from: min(a, b), to: max(a, b) }
}

type Deed = view | answer(Guess) | clear
type Batch = List<(Second, DrawnQuestion, Deed)>

fn Deed.act(self, second: Int, number: DrawnQuestion, questions: [Question]) -> Act {
  question = questions[number - 1]
  match (self, question.kind) {
    (:view, _) => :view(second, number)
    (:clear, _) => :clear(second, number)
    (:answer(guess), :single) => :answer(second, number, guess.option_of(question))
    (:answer(guess), :multiple) => :tick(second, number, guess.ticks())
    (:answer(guess), :numerical) => :enter(second, number, guess.reading.value)
  }
}

type NewKey = one(Guess) | both(Guess, Guess) | bonus | dropped

fn NewKey.key_for(self, question: Question) -> Key {
  guesses: List<Guess> = match self {
    :one(guess) => [guess]
    :both(first, second) => [first, second]
    :bonus => return :bonus
    :dropped => return :dropped
  }

  match question.kind {
    :single => :accept(Set.of(guesses.map(it => it.option_of(question))).keys())
    :multiple => :all(Set.of(guesses.flat_map(it => it.ticks())).map(it => OptionNumber(it)))
    :numerical => :ranges(guesses.map(it => it.range()))
  }
}

// One exam, on the server and in the model. Each method does one thing to both.
data Pair { hall: Hall, model: PlainExam }

fn Pair.open(hall: Hall, questions: List<Question>) -> Pair {
  Pair { hall: hall.open(questions), model: PlainExam { questions } }
}

fn Pair.find(self, student: TestClient) -> Int? {
  @model.sitters.find_where(it => it.id == student.name)
}

// Without a desk, it's at the hall's own. `is_in_time` says whether the server's clock is before
// the deadline.
fn Pair.seat(edit self, student: TestClient, desk: TestClient? = none, is_in_time: Bool = true) {
  seat = @hall.at(desk else @hall.desk).seat_enrolled(student)
  is_open = is_in_time and not @model.is_released
  expect seat.paper.status() == if is_open { 200 } else { 409 }
  if not is_open { return }
  if @find(student) is some(index) { return @model.sitters[index].later_seats.push(seat) }

  expect seat.paper.int_at("version") == @model.sitters.size % 4 + 1
  @model.sitters.push(Sitter { id: student.name, seat })
}

// The server's clock is at `second` just for this, so seatings' times come in any order. It's
// otherwise an hour away, since the store's time ignores a step back of under a minute.
fn Pair.seat_at(edit self, second: OpenSecond, student: TestClient, desk: TestClient) {
  step = @hall.starts_at + 1s * second - now()
  move_clock(step)
  @seat(student, desk)
  move_clock(-step)
}

fn Pair.acts(self, batch: Batch) -> List<Act> {
  batch.map(((second, question, deed)) => deed.act(second, question, @model.questions))
}

// Does nothing for a student who has no paper to read.
fn Pair.upload(edit self, student: TestClient, acts: [Act], desk: TestClient? = none) {
  edit sitter = @model.sitters[@find(student) else return]
  sender = desk else @hall.desk
  sent_at = now()
  reply = sitter.seat.at(sender).upload(acts)
  answered_at = now() + 1ms

  // Only the server knows the exact instant, so take its word for one that's during the request.
  shown = json.decode<Moment?>(sitter.seat.ranked("last_changed_at")) else sent_at
  received_at = if sent_at <= shown <= answered_at { shown } else { sent_at }
  outcome = if reply.status() is 403 | 409 { reply.text_at("error") } else { reply.body }
  expect outcome == sitter.upload(sender.name, acts, @model.is_released, received_at)
}

// Sends each act twice, shuffled and in small batches.
fn Pair.upload_in_disorder(edit self, student: TestClient, acts: [Act], seed: Int) {
  var repeated = acts + acts, rng = random.new(seed)
  rng.shuffle(edit repeated)
  for batch in repeated.chunks(1 + rng.below(3)) { @upload(student, batch) }
}

fn Pair.correct(edit self, question: DrawnQuestion, new_key: NewKey) {
  key = new_key.key_for(@model.questions[question - 1])
  expect @hall.correct(question, json.encode(key)).status() == 201
  @model.corrections.push((question, key))
}

fn Pair.release(edit self, is_over: Bool) {
  expect @hall.release().status() == if is_over { 204 } else { 409 }
  @model.is_released = is_over
}

fn Pair.set_reopened(edit self, student: TestClient, reopened: Bool) {
  edit sitter = @model.sitters[@find(student) else return]
  reply = if reopened { sitter.seat.reopen() } else { sitter.seat.close() }
  expect reply.status() == 204
  sitter.reopened = reopened
}

fn Pair.ranked(self, student: TestClient, field: Str) -> Text {
  @model.sitters[@find(student) else panic("they didn't sit")].seat.ranked(field)
}

// `exams` has every exam that's been set.
fn Pair.compare(self, exams: [PlainExam]) {
  released = exams.filter(it => it.is_released)
  (teacher, path) = (@hall.teacher, "/exams/{@hall.exam_id}")
  expect teacher.get("{path}/ranks").body == @model.ranking(0, 100)
  expect teacher.get("{path}/ranks?offset=1&limit=2").body == @model.ranking(1, 2)
  expect teacher.get("{path}/statistics").body == @model.statistics()
  for sitter in @model.sitters {
    results = "{path}/results/{sitter.id}"
    expect teacher.get(results).body == @model.report(sitter, exams)
    (own, report) = (sitter.seat.student.get(results), @model.report(sitter, released))
    expect if @model.is_released { own.body == report } else { own.status() == 403 }
  }
}

// These are places in a Centre's lists. They wrap around if it has fewer, so a small one's steps
// meet more often.
type ExamIndex = Int where 0 <= it <= 1
type StudentIndex = Int where 0 <= it <= 4
type DeskIndex = Int where 0 <= it <= 2

type Step =
  | upload(ExamIndex, StudentIndex, DeskIndex, Batch)
  | sign_in(ExamIndex, StudentIndex, DeskIndex, OpenSecond)
  | reopen(ExamIndex, StudentIndex)
  | close(ExamIndex, StudentIndex)
  | correct(ExamIndex, DrawnQuestion, NewKey)
  | release(ExamIndex)
  | crash

data Centre {
  pairs: List<Pair>,
  students: List<TestClient>,
  desks: List<TestClient>,
  is_over: Bool = false,
}

fn Centre.pair(self, index: ExamIndex) -> edit Pair { @pairs[index % @pairs.size] }

fn Centre.student(self, index: StudentIndex) -> TestClient { @students[index % @students.size] }

fn Centre.desk(self, index: DeskIndex) -> TestClient { @desks[index % @desks.size] }

fn Centre.take_step(edit self, step: Step) {
  match step {
    :upload(exam, index, desk, batch) => {
      (student, sender) = (@student(index), @desk(desk))
      edit pair = @pair(exam)

      // A newcomer needs a paper first. After the deadline, everyone asks and is refused.
      if @is_over or pair.find(student) is none { pair.seat(student, sender, not @is_over) }
      pair.upload(student, pair.acts(batch), sender)
    }
    :sign_in(exam, student, desk, second) =>
      @pair(exam).seat_at(second, @student(student), @desk(desk))
    :reopen(exam, student) => @pair(exam).set_reopened(@student(student), true)
    :close(exam, student) => @pair(exam).set_reopened(@student(student), false)
    :correct(exam, question, key) => @pair(exam).correct(question, key)
    :release(exam) => @pair(exam).release(@is_over)
    :crash => {
      power_loss()
      start([])
    }
  }
}

fn Centre.run_and_compare(edit self, steps: [Step]) {
  for step in steps { @take_step(step) }
  for pair in @pairs { pair.compare(@pairs.map(it => it.model)) }
}

fn Centre.pass_deadline(edit self) {
  move_clock(2h)
  @is_over = true
}

// An answer to each question, or a blank. Steps alone seldom give enough answers to dispute a key.
type Sheet = [Guess?; 3]

test "every result agrees with the model, whatever happens during two exams and after them" (
  sheets: [Sheet?; 5],
  during: List<Step>,
  afterward: List<Step>,
) {
  set_time_limit(5m)
  with_server(() => {
    hall = Hall()
    var other_questions = samples.questions()
    other_questions[1].keep_order = true
    var centre = Centre {
      // One exam's id begins with the other's.
      pairs: [
        Pair.open(hall, samples.mixed_questions()),
        Pair.open(hall.for_exam("week-10"), other_questions),
      ],
      students: List.filled_by(5, index => enroll("s{index}", "student")),
      desks: [hall.desk],
    }

    for student, sheet in reverse sheets {
      guesses = sheet else continue
      batch: Batch = List.filled_by(3, index => {
        deed: Deed = if guesses[index] is some(guess) { :answer(guess) } else { :view }
        (Second(3_595 + index), DrawnQuestion(index + 1), deed)
      })

      centre.take_step(:upload(0, student, 0, batch))
    }

    centre.run_and_compare(during)
    centre.pass_deadline()
    centre.run_and_compare(afterward)
  })
}

test "every result agrees with the model, through moves, the release and reopenings" (
  before: List<Step>,
  afterward: List<Step>,
) {
  set_time_limit(5m)
  with_server(() => {
    hall = Hall()
    var centre = Centre {
      pairs: [Pair.open(hall, samples.questions())],
      students: [enroll("asha", "student"), enroll("bala", "student")],
      desks: [hall.desk, enroll("desk-2", "terminal"), enroll("desk-3", "terminal")],
    }

    for student in centre.students { centre.pairs[0].seat(student) }
    centre.run_and_compare(before)
    centre.pass_deadline()
    centre.take_step(:release(0))
    centre.run_and_compare(afterward)
  })
}

table Stamp   | second: Int {
  early       | -1
  at_start    | 0
  in_time     | 3_599
  at_deadline | 3_600
  hours_late  | 19_800
}

type StampedDeeds = List<(Stamp, DrawnQuestion, Deed)> where it.size <= 12

test "the ranking agrees with the model, whatever the stamps and however the events arrive" (
  drawn: StampedDeeds,
  seed: Int,
) {
  set_time_limit(5m)
  with_server(() => {
    questions = samples.questions()
    var pair = Pair.open(Hall(), questions)
    (whole, piecemeal) = (enroll("whole", "student"), enroll("piecemeal", "student"))
    for student in [whole, piecemeal] { pair.seat(student) }

    acts = drawn.map(((stamp, question, deed)) => deed.act(stamp.second, question, questions))
    pair.upload(whole, acts)
    pair.upload_in_disorder(piecemeal, acts, seed)

    expect pair.hall.teacher.get("/exams/week-1/ranks").body == pair.model.ranking(0, 100)
    expect pair.ranked(whole, "mistimed") == pair.ranked(piecemeal, "mistimed")
  })
}

// These are arrays because a list that's drawn so deep inside a value is nearly always short.
type LaterDeeds = [(Second, Deed)?; 5]
type NewKeys = [(DrawnQuestion, NewKey)?; 10]

// A student answers every question, and may then change their mind about it.
type Script = [(Guess, LaterDeeds); 3]

fn batch_of(script: Script) -> Batch {
  var batch: Batch = []
  for index, (first, later) in script {
    batch.push((3_595, index + 1, :answer(first)))
    for (second, deed) in later.filter_map(it => it) { batch.push((second, index + 1, deed)) }
  }

  batch
}

fn Pair.sit(edit self, student: TestClient, script: Script) {
  @seat(student)
  @upload(student, @acts(batch_of(script)))
}

test "a paper of every kind agrees with the model, whatever the shuffle and the order of uploads" (
  scripts: [Script; 7],
  keys: NewKeys,
  has_partial: Bool,
  seed: Int,
) {
  set_time_limit(5m)
  with_server(() => {
    var questions = samples.jee_questions()
    questions[1].partial = if has_partial { 1.33 } else { none }
    var pair = Pair.open(Hall(), questions)
    students = List.filled_by(scripts.size, index => enroll("s{index}", "student"))
    for index, script in scripts { pair.sit(students[index], script) }

    // The twin does what the first student did, on another version.
    twin = enroll("twin", "student")
    pair.seat(twin)
    pair.upload_in_disorder(twin, pair.acts(batch_of(scripts[0])), seed)

    corrections = keys.filter_map(it => it)
    for done in 0..=corrections.size {
      if done > 0 {
        pair.correct(corrections[done - 1].0, corrections[done - 1].1)
      }

      pair.compare([pair.model])
      expect pair.ranked(twin, "score") == pair.ranked(students[0], "score")
    }
  })
}

type TopicName = optics | waves | heat
type Minute = Int where 0 <= it <= 4

// One exam of a term. A regular student sits them all, and another only those with a `casual`
// script.
data Mock {
  start: Minute,
  topics: [TopicName; 3],
  regular: Script,
  casual: Script?,
  keys: NewKeys,
  is_released: Bool,
}

test "reports agree with the model over a term, whichever exams were sat, corrected and released" (
  mocks: [Mock; 8],
) {
  set_time_limit(5m)
  with_server(() => {
    staff = Hall()
    (regular, casual) = (enroll("regular", "student"), enroll("casual", "student"))
    first_start = now() - 10m
    var pairs = List<Pair>()
    for index, mock in mocks {
      var questions = samples.jee_questions()
      for at, topic in mock.topics { questions[at].topic = topic.name }

      // The ids go past week-9, so their order isn't the one that they're set in.
      hall = staff.for_exam("week-{index + 6}", first_start + 1m * mock.start)
      var pair = Pair.open(hall, questions)
      pair.sit(regular, mock.regular)
      if mock.casual is some(script) { pair.sit(casual, script) }
      pairs.push(pair)
    }

    move_clock(1h)
    for index, mock in mocks {
      if mock.is_released { pairs[index].release(true) }
      for (question, key) in mock.keys.filter_map(it => it) { pairs[index].correct(question, key) }
    }

    exams = pairs.map(it => it.model)
    for pair in pairs { pair.compare(exams) }
  })
}
