// A small exam that several files' tests share.
import random
import ./exam { Exam, OptionNumber, Options, Question }
import ./shuffle { Version }

// Each text has its number in it, so that a test can find it on a shuffled paper.
pub fn question(number: Int, topic: Str, correct: OptionNumber) -> Question {
  options: Options = ["Option 1", "Option 2", "Option 3", "Option 4"]
  Question { topic, text: "Question {number}", options, key: :accept([correct]) }
}

// The key of question n is option n. Each is worth 4 marks, and a wrong answer costs 1.
pub fn questions() -> List<Question> {
  [question(1, "Optics", 1), question(2, "Optics", 2), question(3, "Algebra", 3)]
}

pub fn exam(seed: Int = 0) -> Exam {
  var rng = random.new(seed)
  Exam {
    title: "Sample",
    starts_at: Moment.epoch(),
    deadline: Moment.epoch() + 1h,
    questions: questions(),
    versions: [Version.random([4, 4, 4], edit rng)],
  }
}
