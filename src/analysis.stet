// How well one question separates strong students from weak ones, and whether the strong ones
// dispute its key.
import json { Json }
import ./events { Response }
import ./exam { Key, Marks, OptionNumber }

// `other_marks` is the student's score on all the other questions. Strength goes by that, since a
// wrong key would otherwise push the very students who dispute it out of the strong group.
pub data Attempt { response: Response, other_marks: Marks }

// Kelley's 27%, the usual size of the upper and lower groups.
const group_percent = 27

// `chose` has how many chose each option.
pub data Tally is Json { students: Int, blank: Int, chose: List<Int> }

fn tally(attempts: [Attempt], option_count: Size) -> Tally {
  claim result.students == attempts.size and result.chose.size == option_count
  claim every index, count in result.chose {
    count == attempts.count(it => it.response == index + 1)
  }

  Tally {
    students: attempts.size,
    blank: attempts.count(it => it.response is none),
    chose: List.filled_by(option_count, index => attempts.count(it => it.response == index + 1)),
  }
}

fn Tally.correct(self, accepted: [OptionNumber]) -> Int {
  accepted.sum(option => @chose[option - 1])
}

// Returns the strong group and the weak one. Each takes in everyone who ties at its edge, so it
// never depends on students' ids.
fn groups(attempts: [Attempt]) -> (List<Attempt>, List<Attempt>) {
  if attempts.is_empty() { return ([], []) }

  sorted = attempts.map(it => it.other_marks).sorted()
  size = (sorted.size * group_percent).ceil_div(100)
  (high, low) = (sorted[sorted.size - size], sorted[size - 1])
  (attempts.filter(it => it.other_marks >= high), attempts.filter(it => it.other_marks <= low))
}

// The option that the strong group chose most, if more of them chose it than got the marks.
fn disputed_option(strong: Tally, accepted: [OptionNumber]) -> Int? {
  require accepted.all(option => option <= strong.chose.size)
  claim (result is none) == strong.chose.all(count => count <= strong.correct(accepted))
  claim if result is some(option) { strong.chose.all(count => count <= strong.chose[option - 1]) }

  // A key is never said to be disputed by those who agree with it.
  claim if result is some(option) and strong.chose.all(count => count >= 0) {
    accepted.all(it => it != option)
  }

  index = try strong.chose.find_max_by(count => count)
  if strong.chose[index] > strong.correct(accepted) { index + 1 } else { none }
}

pub type Share = Decimal(3)

fn share(part: Int, whole: Int) -> Share {
  Share.from_ratio(part, whole, :half_even) else panic("a share is from -1 to 1")
}

// - `facility` is the share of all students who were right.
// - `discrimination` is the share of the strong who were right, less that of the weak.
// Those and `disputed_option` are none if nobody sat the exam, or if the key names no option.
pub data Analysis {
  everyone: Tally,
  strong: Tally,
  weak: Tally,
  facility: Share? = none,
  discrimination: Share? = none,
  disputed_option: Int? = none,
}

pub Analysis is Json { writes_null = true }

pub fn analyze(attempts: [Attempt], key: Key, option_count: Size) -> Analysis {
  (strong_attempts, weak_attempts) = groups(attempts)
  everyone = tally(attempts, option_count)
  (strong, weak) = (tally(strong_attempts, option_count), tally(weak_attempts, option_count))
  :accept(accepted) = key else return Analysis { everyone, strong, weak }
  if attempts.is_empty() { return Analysis { everyone, strong, weak } }

  lead = strong.correct(accepted) * weak.students - weak.correct(accepted) * strong.students
  Analysis {
    facility: share(everyone.correct(accepted), everyone.students),
    discrimination: share(lead, strong.students * weak.students),
    disputed_option: disputed_option(strong, accepted),
    everyone,
    strong,
    weak,
  }
}
