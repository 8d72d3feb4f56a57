// How well one question separates strong students from weak ones, and whether the strong ones
// dispute its key.
import json { Json }
import ./events { Response }
import ./exam { Key, Marks, OptionNumber }

// `other_marks` is the student's score on all the other questions. Strength goes by that, since a
// wrong key would otherwise push the very students who dispute it out of the strong group.
pub data Attempt { response: Response, other_marks: Marks }

fn Attempt.chose(self, option: Int) -> Bool {
  @response is some(:option(chosen)) and chosen == option
}

// Kelley's 27%, the usual size of the upper and lower groups.
const group_percent = 27

// `chose` has how many chose each option.
pub data Tally is Json { students: Int, blank: Int, chose: List<Int> }

spec fn Tally.is_of(self, attempts: [Attempt], option_count: Int) -> Bool {
  @students == attempts.size
    and @blank == attempts.count(it => it.response is none)
    and @chose.size == option_count
    and every index, count in @chose { count == attempts.count(it => it.chose(index + 1)) }
}

fn tally(attempts: [Attempt], option_count: Size) -> Tally {
  claim result.is_of(attempts, option_count)

  Tally {
    students: attempts.size,
    blank: attempts.count(it => it.response is none),
    chose: List.filled_by(option_count, index => attempts.count(it => it.chose(index + 1))),
  }
}

fn Tally.correct(self, accepted: [OptionNumber]) -> Int {
  accepted.sum(option => @chose[option - 1])
}

spec fn count_right(attempts: [Attempt], accepted: [OptionNumber]) -> Int {
  attempts.count(it => it.response is some(:option(option)) and accepted.has(option))
}

// A key names no option twice, so adding up its options' counts takes in nobody twice.
proof fn correct_counts_each_once(found: Tally, attempts: [Attempt], accepted: [OptionNumber]) {
  require found.is_of(attempts, found.chose.size)
  require every option in accepted {
    option <= found.chose.size and accepted.count(it => it == option) == 1
  }

  claim accepted.sum(option => found.chose[option - 1]) == count_right(attempts, accepted)
}

// A student is strong if fewer than 27% did better, and weak if fewer than 27% did worse.
spec fn strong_among(attempts: [Attempt]) -> [Attempt] {
  attempts.filter(
    it => 100 * attempts.count(other => other.other_marks > it.other_marks) < 27 * attempts.size
  )
}

spec fn weak_among(attempts: [Attempt]) -> [Attempt] {
  attempts.filter(
    it => 100 * attempts.count(other => other.other_marks < it.other_marks) < 27 * attempts.size
  )
}

// In a sorted list, an item's place says how many are above it and below it.
proof fn place_bounds_counts(sorted: [Marks], place: Int, marks: Marks) {
  require sorted.is_sorted(), 0 <= place < sorted.size

  claim (marks >= sorted[place]) == (sorted.count(other => other > marks) < sorted.size - place)
  claim (marks <= sorted[place]) == (sorted.count(other => other < marks) <= place)
}

// Returns the strong group and the weak one. Each takes in everyone who ties at its edge, so it
// never depends on students' ids.
fn groups(attempts: [Attempt]) -> (List<Attempt>, List<Attempt>) {
  claim result.0 == strong_among(attempts) and result.1 == weak_among(attempts)
  claim attempts.is_empty() or not (result.0.is_empty() or result.1.is_empty())

  if attempts.is_empty() { return ([], []) }

  sorted = attempts.map(it => it.other_marks).sorted()
  size = (sorted.size * group_percent).ceil_div(100)
  (high, low) = (sorted[sorted.size - size], sorted[size - 1])
  prove every it in attempts {
    (it.other_marks >= high) == (attempts.count(other => other.other_marks > it.other_marks) < size)
  } by {
    place_bounds_counts(sorted, sorted.size - size, it.other_marks)
  }

  prove every it in attempts {
    (it.other_marks <= low) == (attempts.count(other => other.other_marks < it.other_marks) < size)
  } by {
    place_bounds_counts(sorted, size - 1, it.other_marks)
  }

  (attempts.filter(it => it.other_marks >= high), attempts.filter(it => it.other_marks <= low))
}

// The option that the strong group chose most, if more of them chose it than got the marks.
fn disputed_option(strong: Tally, accepted: [OptionNumber]) -> Int? {
  require accepted.all(option => option <= strong.chose.size)
  claim (result is none) == strong.chose.all(count => count <= strong.correct(accepted))
  claim if result is some(option) { strong.chose.all(count => count <= strong.chose[option - 1]) }

  // A key is never said to be disputed by those who agree with it.
  claim if result is some(option) and strong.chose.all(count => count >= 0) {
    accepted.all(it => it != option)
  }

  index = try strong.chose.find_max_by(count => count)
  if strong.chose[index] > strong.correct(accepted) { index + 1 } else { none }
}

pub type Share = Decimal(3)

// Whether the share is `part / whole`, to the nearest thousandth.
spec fn is_share(found: Share, part: Int, whole: Int) -> Bool {
  whole > 0 and -whole <= 2 * (found.units * whole - 1_000 * part) <= whole
}

fn share(part: Int, whole: Int) -> Share {
  claim if whole > 0 { is_share(result, part, whole) }

  Share.from_ratio(part, whole, :half_even) else panic("a share is from -1 to 1")
}

// - `facility` is the share of all students who were right.
// - `discrimination` is the share of the strong who were right, less that of the weak.
// Those and `disputed_option` are none if nobody sat the exam, or if the key names no option.
pub data Analysis {
  everyone: Tally,
  strong: Tally,
  weak: Tally,
  facility: Share? = none,
  discrimination: Share? = none,
  disputed_option: Int? = none,
}

pub Analysis is Json { writes_null = true }

// Whether `disputed` is a rejected option that the strong chose most, and more often than the
// accepted ones together. It's none just if there's no such option.
spec fn is_disputed(
  disputed: Int?,
  strong: [Attempt],
  accepted: [OptionNumber],
  option_count: Int,
) -> Bool {
  right = count_right(strong, accepted)
  rival = disputed
    else return every option in 1..=option_count { strong.count(it => it.chose(option)) <= right }

  backers = strong.count(it => it.chose(rival))
  backers > right
    and accepted.all(it => it != rival)
    and every option in 1..=option_count { strong.count(it => it.chose(option)) <= backers }
}

proof fn dispute_follows_tally(found: Tally, strong: [Attempt], accepted: [OptionNumber]) {
  require found.is_of(strong, found.chose.size), accepted.all(option => option <= found.chose.size)
  require accepted.sum(option => found.chose[option - 1]) == count_right(strong, accepted)

  claim is_disputed(disputed_option(found, accepted), strong, accepted, found.chose.size)

  prove every option in 1..=found.chose.size {
    found.chose[option - 1] == strong.count(it => it.chose(option))
  }
}

// What each figure means, in terms of the students' attempts alone.
pub spec fn Analysis.is_of(self, attempts: [Attempt], key: Key, option_count: Int) -> Bool {
  (strong, weak) = (strong_among(attempts), weak_among(attempts))
  measures_fit = if key is :accept(accepted) and attempts.size > 0 {
    lead = count_right(strong, accepted) * weak.size - count_right(weak, accepted) * strong.size
    @facility is some(facility)
      and is_share(facility, count_right(attempts, accepted), attempts.size)
      and @discrimination is some(discrimination)
      and is_share(discrimination, lead, strong.size * weak.size)
      and is_disputed(@disputed_option, strong, accepted, option_count)
  } else {
    @facility is none and @discrimination is none and @disputed_option is none
  }

  @everyone.is_of(attempts, option_count)
    and @strong.is_of(strong, option_count)
    and @weak.is_of(weak, option_count)
    and measures_fit
}

pub fn analyze(attempts: [Attempt], key: Key, option_count: Size) -> Analysis {
  require key.fits(option_count)
  claim result.is_of(attempts, key, option_count)

  (strong_attempts, weak_attempts) = groups(attempts)
  everyone = tally(attempts, option_count)
  (strong, weak) = (tally(strong_attempts, option_count), tally(weak_attempts, option_count))
  :accept(accepted) = key else return Analysis { everyone, strong, weak }
  if attempts.is_empty() { return Analysis { everyone, strong, weak } }

  // The code counts who was right from each tally, and the claim from the attempts themselves.
  proof correct_counts_each_once(strong, strong_attempts, accepted)
  proof correct_counts_each_once(everyone, attempts, accepted)
  proof correct_counts_each_once(weak, weak_attempts, accepted)
  proof dispute_follows_tally(strong, strong_attempts, accepted)
  lead = strong.correct(accepted) * weak.students - weak.correct(accepted) * strong.students
  prove lead
    == count_right(strong_attempts, accepted) * weak_attempts.size
      - count_right(weak_attempts, accepted) * strong_attempts.size
  Analysis {
    facility: share(everyone.correct(accepted), everyone.students),
    discrimination: share(lead, strong.students * weak.students),
    disputed_option: disputed_option(strong, accepted),
    everyone,
    strong,
    weak,
  }
}
