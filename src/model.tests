// Compares the whole server's replies with those of the plain model in plain_exam.tests. Students
// find their questions and options by reading their own shuffled papers.
import json
import random
import server/scenarios { move_clock, power_loss, start, TestClient }
import ./exam { Key, OptionNumber, Range, Value }
import ./plain_exam { PlainExam, Sitter }
import ./samples
import ./scenes { Act, enroll, Hall, now, open_hall, with_server }

with scenarios

// So few values make steps meet. The deadline is at second 3,600.
type Student = Int where 0 <= it <= 4
type Question = Int where 1 <= it <= 3
type Choice = Int where 1 <= it <= 4
type Second = Int where 3_595 <= it <= 3_601

type Deed = view | answer(Choice) | clear
type Batch = List<(Second, Question, Deed)>
type NewKey = one(Choice) | either(Choice, Choice) | bonus | dropped

// One exam's id begins with the other's.
type Week = first | tenth
type Step = upload(Week, Student, Batch) | correct(Week, Question, NewKey) | release(Week) | crash

// One exam, on the server and in the model.
data Pair { hall: Hall, model: PlainExam }

// Some questions have fewer than four options.
fn Pair.option(self, question: Question, choice: Choice) -> OptionNumber {
  (choice - 1) % @model.questions[question - 1].options.size + 1
}

// Seats the student, unless they've been seated already or it's too late.
fn Pair.seat(edit self, id: Str, student: TestClient, is_over: Bool) {
  seat = @hall.seat_enrolled(student)
  expect seat.paper.status() == if is_over { 409 } else { 200 }
  if is_over or @model.sitters.any(it => it.id == id) { return }

  expect seat.paper.int_at("version") == @model.sitters.size % 4 + 1
  @model.sitters.push(Sitter { id, seat })
}

// Without a desk, it comes from the one that first seated the student.
fn upload_to_both(edit sitter: Sitter, acts: [Act], is_released: Bool, desk: TestClient? = none) {
  sender = desk else sitter.seat.hall.desk
  sent_at = now()
  reply = sitter.seat.at(sender).upload(acts)
  answered_at = now() + 1ms

  // Only the server knows the exact instant, so take its word for one that's during the request.
  shown = json.decode<Moment?>(sitter.seat.ranked("last_changed_at")) else sent_at
  received_at = if sent_at <= shown <= answered_at { shown } else { sent_at }
  outcome = if reply.status() is 403 | 409 { reply.text_at("error") } else { reply.body }
  expect outcome == sitter.upload(sender.name, acts, is_released, received_at)
}

fn Pair.upload(edit self, id: Str, batch: Batch, desk: TestClient? = none) {
  index = @model.sitters.find_where(it => it.id == id) else return
  acts: List<Act> = batch.map(((second, question, deed)) => match deed {
    :view => :view(second, question)
    :answer(choice) => :answer(second, question, @option(question, choice))
    :clear => :clear(second, question)
  })

  upload_to_both(edit @model.sitters[index], acts, @model.is_released, desk)
}

fn Pair.correct(edit self, question: Question, new_key: NewKey) {
  key: Key = match new_key {
    :one(right) => :accept([@option(question, right)])
    :either(a, b) => :accept(Set.of([@option(question, a), @option(question, b)]).keys())
    :bonus => :bonus
    :dropped => :dropped
  }

  expect @hall.correct(question, json.encode(key)).status() == 201
  @model.corrections.push((question, key))
}

fn Pair.release(edit self, is_over: Bool) {
  expect @hall.release().status() == if is_over { 204 } else { 409 }
  @model.is_released = is_over
}

// `exams` has every exam that's been set.
fn Pair.compare(self, exams: [PlainExam]) {
  released = exams.filter(it => it.is_released)
  (teacher, path) = (@hall.teacher, "/exams/{@hall.exam_id}")
  expect teacher.get("{path}/ranks").body == @model.ranking(0, 100)
  expect teacher.get("{path}/ranks?offset=1&limit=2").body == @model.ranking(1, 2)
  expect teacher.get("{path}/statistics").body == @model.statistics()
  for sitter in @model.sitters {
    results = "{path}/results/{sitter.id}"
    expect teacher.get(results).body == @model.report(sitter, exams)
    (own, report) = (sitter.seat.student.get(results), @model.report(sitter, released))
    expect if @model.is_released { own.body == report } else { own.status() == 403 }
  }
}

// An option for each question, or a blank. Steps alone seldom give enough answers to dispute a key.
type Sheet = [Choice?; 3]

test "every result agrees with the model, whatever happens during two exams and after them" (
  sheets: [Sheet?; 5],
  during: List<Step>,
  afterward: List<Step>,
) {
  set_time_limit(5m)
  with_server(() => {
    hall = open_hall(samples.mixed_questions())
    var other_questions = samples.questions()
    other_questions[1].keep_order = true
    other_hall = hall.for_exam("week-10").open(other_questions)
    students = [0, 1, 2, 3, 4].map(student => enroll("s{student}", "student"))
    var pairs = [
      Pair { hall, model: PlainExam { questions: samples.mixed_questions() } },
      Pair { hall: other_hall, model: PlainExam { questions: other_questions } },
    ]

    var opening = List<Step>()
    for student, sheet in reverse sheets {
      choices = sheet else continue
      batch: Batch = List.filled_by(3, index => {
        deed: Deed = if choices[index] is some(choice) { :answer(choice) } else { :view }
        (Second(3_595 + index), Question(index + 1), deed)
      })

      opening.push(:upload(:first, student, batch))
    }

    for (steps, is_over) in [(opening + during, false), (afterward, true)] {
      if is_over { move_clock(1h) }
      for step in steps {
        match step {
          :upload(week, student, batch) => {
            pairs[Int(week)].seat("s{student}", students[student], is_over)
            pairs[Int(week)].upload("s{student}", batch)
          }
          :correct(week, question, key) => pairs[Int(week)].correct(question, key)
          :release(week) => pairs[Int(week)].release(is_over)
          :crash => {
            power_loss()
            start([])
          }
        }
      }

      for pair in pairs { pair.compare(pairs.map(it => it.model)) }
    }
  })
}

type Candidate = asha | bala
type Desk = first | second | third
type OpenSecond = Int where 3_595 <= it <= 3_599

type DeskStep =
  | upload(Candidate, Desk, Batch)
  | sign_in(Candidate, Desk, OpenSecond)
  | reopen(Candidate)
  | close(Candidate)
  | crash

// The server's clock is at `second` just for this, so seatings' times come in any order. It's
// otherwise an hour away, since the store's time ignores a step back of under a minute.
fn sign_in(edit sitter: Sitter, desk: TestClient, second: OpenSecond, is_released: Bool) {
  step = sitter.seat.hall.starts_at + 1s * second - now()
  move_clock(step)
  seat = sitter.seat.move_to(desk)
  move_clock(-step)
  expect seat.paper.status() == if is_released { 409 } else { 200 }
  if not is_released { sitter.later_seats.push(seat) }
}

fn set_reopened(edit sitter: Sitter, reopened: Bool) {
  reply = if reopened { sitter.seat.reopen() } else { sitter.seat.close() }
  expect reply.status() == 204
  sitter.reopened = reopened
}

test "every result agrees with the model, through moves, the release and reopenings" (
  before: List<DeskStep>,
  afterward: List<DeskStep>,
) {
  set_time_limit(5m)
  with_server(() => {
    var pair = Pair { hall: open_hall(), model: PlainExam { questions: samples.questions() } }
    for it in Candidate.all { pair.seat(it.name, enroll(it.name, "student"), false) }
    desks = [pair.hall.desk, enroll("desk-2", "terminal"), enroll("desk-3", "terminal")]
    for (steps, is_released) in [(before, false), (afterward, true)] {
      if is_released {
        move_clock(2h)
        pair.release(true)
      }

      for step in steps {
        match step {
          :upload(candidate, desk, batch) => pair.upload(candidate.name, batch, desks[Int(desk)])
          :sign_in(candidate, desk, second) =>
            sign_in(edit pair.model.sitters[Int(candidate)], desks[Int(desk)], second, is_released)
          :reopen(candidate) => set_reopened(edit pair.model.sitters[Int(candidate)], true)
          :close(candidate) => set_reopened(edit pair.model.sitters[Int(candidate)], false)
          :crash => {
            power_loss()
            start([])
          }
        }
      }

      pair.compare([pair.model])
    }
  })
}

table Stamp   | second: Int {
  early       | -1
  at_start    | 0
  in_time     | 3_599
  at_deadline | 3_600
  hours_late  | 19_800
}

type StampedDeeds = List<(Stamp, Question, Deed)> where it.size <= 12

test "the ranking agrees with the model, whatever the stamps and however the events arrive" (
  drawn: StampedDeeds,
  seed: Int,
) {
  set_time_limit(5m)
  with_server(() => {
    hall = open_hall()
    var model = PlainExam {
      questions: samples.questions(),
      sitters: ["whole", "piecemeal"].map(id => Sitter { id, seat: hall.seat(id) }),
    }

    acts: List<Act> = drawn.map(((stamp, question, deed)) => match deed {
      :view => :view(stamp.second, question)
      :answer(option) => :answer(stamp.second, question, option)
      :clear => :clear(stamp.second, question)
    })

    upload_to_both(edit model.sitters[0], acts, false)

    var repeated = acts + acts, rng = random.new(seed)
    rng.shuffle(edit repeated)
    for batch in repeated.chunks(1 + rng.below(3)) {
      upload_to_both(edit model.sitters[1], batch, false)
    }

    expect hall.teacher.get("/exams/week-1/ranks").body == model.ranking(0, 100)
    expect model.sitters[0].seat.ranked("mistimed") == model.sitters[1].seat.ranked("mistimed")
  })
}

// These are on, just outside and far from the first key's range.
table Reading | value: Value {
  least       | -999_999_999.999999
  negative    | -2.5
  zero        | 0
  just_under  | 2.449999
  low_end     | 2.45
  inside      | 2.5
  high_end    | 2.55
  just_over   | 2.550001
}

// An option, and any others. The first is listed first, so they aren't always ascending.
type Ticks = (Choice, [Bool; 4])

fn options_in(ticks: Ticks) -> List<Int> {
  var options: List<Int> = [ticks.0]
  for index, is_ticked in ticks.1 {
    if is_ticked { _ = options.push_unique(index + 1) }
  }

  options
}

type JeeDeed = view(Question) | clear(Question) | choose(Choice) | tick(Ticks) | enter(Reading)
type JeeDeeds = List<(Second, JeeDeed)> where it.size <= 6

// A student answers every question, and may then change their mind.
data Script { option: Choice, ticks: Ticks, reading: Reading, later: JeeDeeds }

fn Script.acts(self) -> List<Act> {
  first: List<Act> = [
    :answer(3_595, 1, @option),
    :tick(3_595, 2, options_in(@ticks)),
    :enter(3_595, 3, @reading.value),
  ]
  later: List<Act> = @later.map(((second, deed)) => match deed {
    :view(question) => :view(second, question)
    :clear(question) => :clear(second, question)
    :choose(option) => :answer(second, 1, option)
    :tick(ticks) => :tick(second, 2, options_in(ticks))
    :enter(reading) => :enter(second, 3, reading.value)
  })

  first + later
}

type JeeKey = all(Ticks) | ranges([(Reading, Reading); 2]) | bonus(Question) | dropped(Question)
type JeeKeys = List<JeeKey> where it.size <= 3

fn JeeKey.correction(self) -> (Int, Key) {
  match self {
    :all(ticks) => (2, :all(options_in(ticks).map(option => OptionNumber(option))))
    :ranges(ends) => (
      3,
      :ranges(ends.map(((a, b)) => Range {
        from: min(a.value, b.value),
        to: max(a.value, b.value),
      })),
    )
    :bonus(question) => (question, :bonus)
    :dropped(question) => (question, :dropped)
  }
}

fn Pair.sit(edit self, student: TestClient, script: Script) {
  @seat(student.name, student, false)
  newest = @model.sitters.size - 1
  upload_to_both(edit @model.sitters[newest], script.acts(), false)
}

fn Pair.correct_to(edit self, new_key: JeeKey) {
  (question, key) = new_key.correction()
  expect @hall.correct(question, json.encode(key)).status() == 201
  @model.corrections.push((question, key))
}

test "a paper of every kind agrees with the model, whatever the shuffle and the order of uploads" (
  scripts: [Script; 7],
  keys: JeeKeys,
  has_partial: Bool,
  seed: Int,
) {
  set_time_limit(5m)
  with_server(() => {
    var questions = samples.jee_questions()
    questions[1].partial = if has_partial { 1.33 } else { none }
    var pair = Pair { hall: open_hall(questions), model: PlainExam { questions } }
    for index, script in scripts { pair.sit(enroll("s{index}", "student"), script) }

    // The twin does what the first student did, on another version, and it arrives in disorder.
    pair.seat("twin", enroll("twin", "student"), false)
    var repeated = scripts[0].acts() + scripts[0].acts(), rng = random.new(seed)
    rng.shuffle(edit repeated)
    for batch in repeated.chunks(3) { upload_to_both(edit pair.model.sitters[7], batch, false) }

    for done in 0..=keys.size {
      if done > 0 { pair.correct_to(keys[done - 1]) }
      pair.compare([pair.model])
      expect pair.model.sitters[7].seat.ranked("score")
        == pair.model.sitters[0].seat.ranked("score")
    }
  })
}

type TopicName = optics | waves | heat
type Minute = Int where 0 <= it <= 4

// One exam of a term. A regular student sits them all, and another only those with a `casual`
// script.
data Mock {
  start: Minute,
  topics: [TopicName; 3],
  regular: Script,
  casual: Script?,
  keys: JeeKeys,
  is_released: Bool,
}

test "reports agree with the model over a term, whichever exams were sat, corrected and released" (
  mocks: [Mock; 8],
) {
  set_time_limit(5m)
  with_server(() => {
    staff = Hall()
    (regular, casual) = (enroll("regular", "student"), enroll("casual", "student"))
    first_start = now() - 10m
    var pairs = List<Pair>()
    for index, mock in mocks {
      var questions = samples.jee_questions()
      for at, topic in mock.topics { questions[at].topic = topic.name }

      // The ids go past week-9, so their order isn't the one that they're set in.
      starts_at = first_start + 1m * mock.start
      hall = staff.for_exam("week-{index + 6}", starts_at).open(questions)
      var pair = Pair { hall, model: PlainExam { questions } }
      pair.sit(regular, mock.regular)
      if mock.casual is some(script) { pair.sit(casual, script) }
      pairs.push(pair)
    }

    move_clock(1h)
    for index, mock in mocks {
      if mock.is_released { pairs[index].release(true) }
      for key in mock.keys { pairs[index].correct_to(key) }
    }

    exams = pairs.map(it => it.model)
    for pair in pairs { pair.compare(exams) }
  })
}
