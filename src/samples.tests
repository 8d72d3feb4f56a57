// A small exam that several files' tests share.
import random
import ./exam { Exam, OptionNumber, Options, Question, random_version, Range }

// Each text has its number in it, so that a test can find it on a shuffled paper.
pub fn question(number: Int, topic: Str, correct: OptionNumber) -> Question {
  options: Options = ["Option 1", "Option 2", "Option 3", "Option 4"]
  Question { topic, text: "Question {number}", options, key: :accept([correct]) }
}

// Its key is options 1, 3 and 4, and each tick of part of that earns 1.
pub fn multiple(number: Int, topic: Str) -> Question {
  Question { ..question(number, topic, 1), kind: :multiple, key: :all([1, 3, 4]), partial: 1 }
}

pub fn numerical(number: Int, topic: Str, key: Range = Range { from: 2, to: 3 }) -> Question {
  Question { topic, text: "Question {number}", kind: :numerical, key: :ranges([key]) }
}

// The key of question n is option n. Each is worth 4 marks, and a wrong answer costs 1.
pub fn questions() -> List<Question> {
  [question(1, "Optics", 1), question(2, "Optics", 2), question(3, "Algebra", 3)]
}

// No two of these have the same marks, penalty or number of options, so a mix-up shows.
pub fn mixed_questions() -> List<Question> {
  [
    Question { ..question(1, "Waves", 1), key: :accept([4, 2]), marks: 2.5, penalty: 0.66 },
    Question {
      ..question(2, "Algebra", 1),
      options: ["Option 1", "Option 2"],
      marks: 1,
      penalty: 0,
    },
    Question {
      ..question(3, "Waves", 3),
      options: ["Option 1", "Option 2", "Option 3"],
      marks: 1.5,
      penalty: 2,
    },
  ]
}

// A question of each kind, all in one topic and worth 4 marks.
pub fn jee_questions() -> List<Question> {
  [
    question(1, "Mechanics", 2),
    Question { ..multiple(2, "Mechanics"), penalty: 2 },
    numerical(3, "Mechanics", Range { from: 2.45, to: 2.55 }),
  ]
}

pub fn exam(seed: Int = 0) -> Exam {
  var rng = random.new(seed)
  Exam {
    title: "Sample",
    starts_at: Moment.epoch(),
    deadline: Moment.epoch() + 1h,
    questions: questions(),
    versions: [random_version(questions(), edit rng)],
  }
}
