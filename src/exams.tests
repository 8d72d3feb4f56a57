import json
import server/scenarios
import ./exam { Options, Question, Wording }
import ./samples
import ./scenes { Act, admin, enroll, Hall, now, open_hall, Posted, Seat, with_server }

with scenarios

test "a teacher sets an exam, and only teachers see its questions" {
  with_server(() => {
    hall = Hall()
    (teacher, body) = (hall.teacher, hall.exam_json(samples.questions()))
    expect teacher.post("/exams", body).int_at("question_count") == 3
    expect teacher.post("/exams", body).text_at("error") == "id_taken"
    expect teacher.get("/exams/week-1").json_at("questions.1.key") == `{"accept":[2]}`
    expect teacher.get("/exams/week-2").status() == 404

    for other in [enroll("asha", "student"), hall.desk, admin()] {
      expect other.get("/exams").text_at("exams.0.title") == "Mock week-1"
      expect not other.get("/exams").contains("Question")
      expect other.get("/exams/week-1").status() == 403
      expect other.post("/exams", body).status() == 403
    }
  })
}

test "an exam that couldn't be marked or sat is refused" {
  with_server(() => {
    hall = Hall()
    (teacher, starts_at) = (hall.teacher, hall.starts_at)
    body = hall.exam_json(samples.questions())
    for bad in [
      body.replace(`{"accept":[2]}`, `{"accept":[5]}`),
      body.replace(`{"accept":[2]}`, `{"accept":[]}`),
      body.replace(`"penalty":1.00`, `"penalty":-1`),
      body.replace(`"penalty":1.00`, `"penalty":0.333`),
      body.replace(`"marks":4.00`, `"marks":0`),
      body.replace("{starts_at}", "{starts_at + 1h}"),
      hall.exam_json([]),
      hall.for_exam("week-1", starts_at - 2h).exam_json(samples.questions()),
    ] {
      expect teacher.post("/exams", bad).status() == 400
    }

    expect teacher.get("/exams").int_at("exams.size") == 0
  })
}

test "a teacher is shown the order that each version's papers have" {
  with_server(() => {
    hall = open_hall()
    exam = hall.teacher.get("/exams/week-1")
    for index, seat in ["a", "b", "c", "d"].map(id => hall.seat(id)) {
      for question in 1..=3 {
        expect exam.int_at("versions.{index}.questions.{seat.question_position(question) - 1}")
          == question
        options = "versions.{index}.options.{question - 1}"
        for option in 1..=4 {
          expect exam.int_at("{options}.{seat.option_position(question, option) - 1}") == option
        }
      }
    }
  })
}

test "exams are listed 200 at a time, with just their summaries" {
  with_server(() => {
    hall = Hall()
    (teacher, starts_at) = (hall.teacher, hall.starts_at)
    for number in 100..=300 { _ = hall.for_exam("e{number}").open() }

    page = teacher.get("/exams")
    expect page.int_at("exams.size") == 200
    expect teacher.get("/exams?from={page.text_at("next").percent_encode()}").body
      == `{"exams":[{"id":"e300","title":"Mock e300",`
        + "\"starts_at\":\"{starts_at}\",\"deadline\":\"{starts_at + 1h}\","
        + `"question_count":3,"is_released":false}],"next":null}`
  })
}

test "an exam is refused if a question has the same option twice" {
  with_server(() => {
    var questions = samples.questions()
    questions[1] = Question { ..questions[1], options: ["4 m", "2 m", "8 m", "2 m"] }
    reply = Hall().post_exam(questions)
    expect reply.status() == 400 and reply.text_at("field") == "questions[1].options"
  })
}

// Capitals matter, as in a genotype, but a student can't see the spaces around an option.
table Words | text: Str {
  dominant  | "TT"
  hybrid    | "Tt"
  recessive | "tt"
  tall      | "लंबा"
}

table Padding | text: Str {
  bare        | ""
  space       | " "
  line        | "\n"
  no_break    | "\u{a0}"
}

type DrawnOptions = List<(Words, Padding)> where 2 <= it.size <= 4

test "in any exam that's set, choosing the key's words earns its marks on every version" (
  drawn: DrawnOptions,
) {
  with_server(() => {
    options: Options = drawn.map(((words, pad)) => Wording("{pad.text}{words.text}{pad.text}"))
    question = Question { ..samples.question(1, "Genetics", 1), options }
    hall = Hall()
    reply = hall.post_exam([question])
    if reply.status() != 201 {
      expect reply.status() == 400 and Set.of(drawn.map(it => it.0)).size < drawn.size
      return
    }

    for id in ["a", "b", "c", "d"] {
      seat = hall.seat(id)
      shown = json.decode<List<Text>>(seat.paper.json_at("questions.0.options"))
      for index, option in shown {
        if not option.contains(drawn[0].0.text) { continue }
        _ = seat.send([Posted { at: "{now()}", sequence: index, question: 1, option: index + 1 }])
        expect hall.teacher.get("/exams/week-1/results/{id}").json_at("score") == "4.00"
      }
    }
  })
}

const four_options = `"options":["a","b","c","d"],"key":{"accept":[1]}`

test "a question's fields that are left out have their defaults" {
  with_server(() => {
    hall = Hall()
    expect hall.post_raw_exam([four_options]).status() == 201
    view = hall.teacher.get("/exams/week-1")
    expect ["kind", "marks", "penalty", "keep_order", "follows_previous"]
        .map(field => view.json_at("questions.0.{field}"))
        .join(" ")
      == `"single" 4.00 1.00 false false`
  })
}

const mammals: Options = ["Whale", "Bat", "Shark", "Both (1) and (2)"]
const digits: Options = ["0", "1", "2", "3", "4", "5", "6", "7", "8", "9"]

fn mammal_questions(options: Options) -> List<Question> {
  [
    Question { ..samples.question(1, "Biology", 4), options, keep_order: true },
    Question { ..samples.question(2, "Algebra", 1), options: digits },
  ]
}

test "a question that keeps its order shows its options as written, wherever it is on the paper" {
  with_server(() => {
    hall = open_hall(mammal_questions(mammals), versions: 50)
    var places = Set<Int>(), other_orders = Set<Text>()
    for number in 1..=50 {
      seat = hall.seat("s{number}")
      (place, other_place) = (seat.question_position(1), seat.question_position(2))
      expect seat.paper.json_at("questions.{place - 1}.options") == json.encode(mammals)
      _ = places.add(place)
      _ = other_orders.add(seat.paper.json_at("questions.{other_place - 1}.options"))
      expect seat.send([Posted { at: "{now()}", question: place, option: 4 }]).status() == 200
    }

    expect places.size == 2 and other_orders.size > 1
    expect hall.ranks().count(row => row.contains(" 4.00 ")) == 50
    expect hall.correct(1, `{"accept":[1]}`).status() == 201
    expect hall.ranks().count(row => row.contains(" -1.00 ")) == 50

    view = hall.teacher.get("/exams/week-1")
    expect view.json_at("questions.0.keep_order") == "true"
    expect view.json_at("questions.1.keep_order") == "false"
  })
}

test "keep_order has to be true or false, and doesn't excuse options that read alike" {
  with_server(() => {
    hall = Hall()
    expect hall.post_raw_exam([four_options + `,"keep_order":"yes"`]).status() == 400
    twins = hall.post_exam(mammal_questions(["2 m", "4 m", "2 m", "8 m"]))
    expect twins.status() == 400 and twins.text_at("field") == "questions[0].options"
  })
}

type OptionCount = Int where 2 <= it <= 10
type Shapes = List<(OptionCount, Bool)> where 1 <= it.size <= 6

test "in any exam, each question that keeps its order is as written on every paper" (
  shapes: Shapes,
) {
  with_server(() => {
    questions = List.filled_by(shapes.size, index => {
      (count, keep_order) = shapes[index]
      options: Options = List.filled_by(count, option => Wording("Option {option + 1}"))
      Question { ..samples.question(index + 1, "Logic", 1), options, keep_order }
    })

    hall = open_hall(questions)
    expect hall.teacher.get("/exams/week-1").json_at("questions") == json.encode(questions)
    for seat in ["a", "b", "c", "d"].map(id => hall.seat(id)) {
      for index, question in questions {
        shown = seat.paper.json_at("questions.{seat.question_position(index + 1) - 1}.options")
        if question.keep_order { expect shown == json.encode(question.options) }
      }
    }
  })
}

// Six questions, of which these follow the previous one.
fn passage_questions(followers: [Int]) -> List<Question> {
  List.filled_by(6, index => Question {
    ..samples.question(index + 1, "Reading", 2),
    follows_previous: followers.has(index + 1),
  })
}

// A student for each version.
fn seats_at_passage_exam(followers: [Int]) -> List<Seat> {
  hall = open_hall(passage_questions(followers), versions: 50)
  List.filled_by(50, index => hall.seat("s{index}"))
}

test "questions that belong together stay together, and are shuffled as a whole" {
  with_server(() => {
    seats = seats_at_passage_exam([3, 4, 6])
    var layouts = Set<List<Int>>(), key_places = Set<Int>()
    for seat in seats {
      at = List.filled_by(6, index => seat.question_position(index + 1))
      expect at[2] == at[1] + 1 and at[3] == at[1] + 2 and at[5] == at[4] + 1
      _ = layouts.add(at)
      _ = key_places.add(seat.option_position(3, 2))
      expect seat.upload(List.filled_by(6, index => Act.answer(1, index + 1, 2))).status() == 200
    }

    expect layouts.size > 3 and key_places.size > 2  // of 6 and 4
    expect seats[0].hall.ranks().count(row => row.contains(" 24.00 ")) == 50
    view = seats[0].hall.teacher.get("/exams/week-1")
    expect List.filled_by(6, index => view.json_at("questions.{index}.follows_previous")).join(" ")
      == "false false true true false true"
  })
}

test "if every later question follows the one before, each paper is in the teacher's order" {
  with_server(() => {
    for seat in seats_at_passage_exam([2, 3, 4, 5, 6]) {
      for number in 1..=6 { expect seat.question_position(number) == number }
    }
  })
}

test "follows_previous has to be true or false, and the first question has no previous one" {
  with_server(() => {
    hall = Hall()
    first = hall.post_exam(passage_questions([1]))
    expect first.status() == 400 and first.text_at("field") == "questions[0].follows_previous"
    follows = four_options + `,"follows_previous":`
    expect hall.post_raw_exam([four_options, follows + `"yes"`]).status() == 400
    expect hall.post_raw_exam([follows + "false", four_options]).status() == 201
  })
}

type Links = List<Bool> where it.size <= 8

test "in any exam, each question that follows its previous one does so on every paper" (
  links: Links,
) {
  with_server(() => {
    questions = List.filled_by(links.size + 1, index => Question {
      ..samples.question(index + 1, "Reading", 1),
      follows_previous: index > 0 and links[index - 1],
    })

    hall = open_hall(questions)
    for seat in ["a", "b", "c", "d"].map(id => hall.seat(id)) {
      for index, follows in links {
        gap = seat.question_position(index + 2) - seat.question_position(index + 1)
        if follows { expect gap == 1 }
      }
    }
  })
}
