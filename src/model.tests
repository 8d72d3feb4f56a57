// Compares the whole server with a plain model that's written from SPEC.md, and calls none of its
// code. Students find their questions and options by reading their own shuffled papers.
import server/scenarios
import ./scenes { Act, open_hall, with_server }

with scenarios

// So few values make steps meet. The deadline is at second 3,600.
type Student = Int where 0 <= it <= 2
type Question = Int where 1 <= it <= 3
type Choice = Int where 1 <= it <= 4
type Second = Int where 3_595 <= it <= 3_601

type Deed = view | answer(Choice) | clear
type NewKey = one(Choice) | bonus | dropped
data Done { student: Student, second: Second, question: Question, deed: Deed }
type Step = upload(Done) | correct(Question, NewKey)

fn model_score(student: Int, log: [Done], keys: [NewKey]) -> Int {
  var score = 0
  for question in 1..=3 {
    var chosen = 0
    for second in 3_595..3_600 {
      for done in log {
        if (done.student, done.question, done.second) != (student, question, second) { continue }
        match done.deed {
          :answer(choice) => chosen = choice
          :clear => chosen = 0
          :view => {}
        }
      }
    }

    score += match keys[question - 1] {
      :one(right) => if chosen == right { 4 } else if chosen == 0 { 0 } else { -1 }
      :bonus => 4
      :dropped => 0
    }
  }

  score
}

fn model_ranks(log: [Done], keys: [NewKey]) -> List<Text> {
  scores = [0, 1, 2].map(student => model_score(student, log, keys))
  lines = [0, 1, 2].map(student => {
    above = scores.count(other => other > scores[student])
    percentile = ["100.0000000", "66.6666666", "33.3333333"][above]
    "{above + 1} s{student} {scores[student]}.00 {percentile}"
  })

  lines.sorted()
}

test "the ranks agree with the model after any uploads and corrections" (steps: List<Step>) {
  set_time_limit(5m)
  with_server(() => {
    hall = open_hall()
    seats = ["s0", "s1", "s2"].map(id => hall.seat(id))
    var log = List<Done>(), keys: List<NewKey> = [:one(1), :one(2), :one(3)]
    for step in steps {
      match step {
        :upload(done) => {
          // The spec doesn't order two different actions at one instant. events.tests tries those.
          is_ambiguous = log.any(it => it != done and Done { ..it, deed: done.deed } == done)
          if is_ambiguous { continue }
          act: Act = match done.deed {
            :view => :view(done.second, done.question)
            :answer(choice) => :answer(done.second, done.question, choice)
            :clear => :clear(done.second, done.question)
          }

          expect seats[done.student].upload([act]).status() == 200
          log.push(done)
        }
        :correct(question, key) => {
          key_json = match key {
            :one(right) => "\{\"accept\":[{right}]}"
            :bonus => `"bonus"`
            :dropped => `"dropped"`
          }

          expect hall.correct(question, key_json).status() == 201
          keys[question - 1] = key
        }
      }
    }

    expect hall.ranks() == model_ranks(log, keys)
  })
}
