// How well one question separates strong students from weak ones, and whether the strong ones
// dispute its key.
import json { Json }
import ./answer { Answer, ShownAnswer }
import ./events { Response }
import ./exam { Key, Marks, OptionNumber, QuestionKind }
import ./scoring

// `other_marks` is the student's score on all the other questions. Strength goes by that, since a
// wrong key would otherwise push the very students who dispute it out of the strong group.
pub data Attempt { response: Response, other_marks: Marks }

spec fn Attempt.chose(self, option: Int) -> Bool {
  given = @response else return false
  match given {
    :option(chosen) => chosen == option
    :options(ticked) => OptionNumber.of(option) is some(number) and ticked.has(number)
    :value(_) => false
  }
}

// Kelley's 27%, the usual size of the upper and lower groups.
const group_percent = 27

// `chose` has how many chose or ticked each option.
pub data Tally is Json { students: Int, blank: Int, chose: List<Int> }

spec fn Tally.is_of(self, attempts: [Attempt], option_count: Int) -> Bool {
  @students == attempts.size
    and @blank == attempts.count(it => it.response is none)
    and @chose.size == option_count
    and every index, count in @chose { count == attempts.count(it => it.chose(index + 1)) }
}

fn tally(attempts: [Attempt], option_count: Size) -> Tally {
  claim result.is_of(attempts, option_count)

  var chose = List.filled(option_count, 0)
  for attempt in attempts {
    match attempt.response {
      some(:option(option)) => chose[option - 1] += 1
      some(:options(ticked)) => for index in 0..option_count {
        chose[index] += Int(ticked.has(index + 1))
      }
      some(:value(_)) | none => {}
    }
  }

  Tally { students: attempts.size, blank: attempts.count(it => it.response is none), chose }
}

spec fn right_among(attempts: [Attempt], key: Key) -> Int {
  attempts.count(it => it.response is some(given) and scoring.is_right(given, key))
}

fn count_right(attempts: [Attempt], key: Key) -> Int {
  claim result == right_among(attempts, key)

  // Most keys have one option, and comparing with that is much faster than marking.
  if key is :accept(options) and options is [option] {
    return count_backers(attempts, :option(option))
  }

  attempts.count(it => scoring.outcome_by(key, it.response) is :correct)
}

// A student is strong if fewer than 27% did better, and weak if fewer than 27% did worse.
spec fn strong_among(attempts: [Attempt]) -> [Attempt] {
  attempts.filter(
    it => 100 * attempts.count(other => other.other_marks > it.other_marks) < 27 * attempts.size
  )
}

spec fn weak_among(attempts: [Attempt]) -> [Attempt] {
  attempts.filter(
    it => 100 * attempts.count(other => other.other_marks < it.other_marks) < 27 * attempts.size
  )
}

// In a sorted list, an item's place says how many are above it and below it.
proof fn place_bounds_counts(sorted: [Marks], place: Int, marks: Marks) {
  require sorted.is_sorted(), 0 <= place < sorted.size

  claim (marks >= sorted[place]) == (sorted.count(other => other > marks) < sorted.size - place)
  claim (marks <= sorted[place]) == (sorted.count(other => other < marks) <= place)
}

// Returns the strong group and the weak one. Each takes in everyone who ties at its edge, so it
// never depends on students' ids.
fn groups(attempts: [Attempt]) -> (List<Attempt>, List<Attempt>) {
  claim result.0 == strong_among(attempts) and result.1 == weak_among(attempts)
  claim attempts.is_empty() or not (result.0.is_empty() or result.1.is_empty())

  if attempts.is_empty() { return ([], []) }

  sorted = attempts.map(it => it.other_marks).sorted()
  size = (sorted.size * group_percent).ceil_div(100)
  (high, low) = (sorted[sorted.size - size], sorted[size - 1])
  prove every it in attempts {
    (it.other_marks >= high) == (attempts.count(other => other.other_marks > it.other_marks) < size)
  } by {
    place_bounds_counts(sorted, sorted.size - size, it.other_marks)
  }

  prove every it in attempts {
    (it.other_marks <= low) == (attempts.count(other => other.other_marks < it.other_marks) < size)
  } by {
    place_bounds_counts(sorted, size - 1, it.other_marks)
  }

  (attempts.filter(it => it.other_marks >= high), attempts.filter(it => it.other_marks <= low))
}

spec fn backers(attempts: [Attempt], given: Answer) -> Int {
  attempts.count(it => it.response == given)
}

// Whether `a` is the commoner answer, or the lower in a tie.
spec fn is_ahead(a: Answer, b: Answer, attempts: [Attempt]) -> Bool {
  backers(attempts, a) > backers(attempts, b)
    or (backers(attempts, a) == backers(attempts, b) and a.code() < b.code())
}

// Whether these are the `limit` commonest answers in order, or all of them if there are fewer.
spec fn are_commonest(answers: [Answer], attempts: [Attempt], limit: Int) -> Bool {
  answers.size <= limit
    and (every later, it in answers {
      backers(attempts, it) > 0
        and every earlier in 0..later { is_ahead(answers[earlier], it, attempts) }
    })
    and every other: Answer {
      if backers(attempts, other) > 0 and not answers.has(other) {
        answers.size == limit and every it in answers { is_ahead(it, other, attempts) }
      }
    }
}

fn count_answers(attempts: [Attempt]) -> Map<Answer, Int> {
  claim every given: Answer { result.has(given) == (backers(attempts, given) > 0) }
  claim every given, count in result { count == backers(attempts, given) }

  var counts = Map<Answer, Int>()
  for done, attempt in attempts {
    invariant every given: Answer {
      counts.has(given) == (backers(attempts[..done], given) > 0)
        and (counts.get(given) else 0) == backers(attempts[..done], given)
    }

    counts.increment(attempt.response else continue)
  }

  counts
}

fn commonest(attempts: [Attempt], limit: Size) -> List<Answer> {
  claim are_commonest(result, attempts, limit)

  ranked = count_answers(attempts).entry_list().sorted_by(it => (-it.value, it.key.code()))
  answers = ranked.map(it => it.key)
  prove ranked.all_distinct(it => it.key)
  prove every it in ranked { it.value == backers(attempts, it.key) and it.value > 0 }
  prove every later, it in ranked {
    every earlier in 0..later { is_ahead(ranked[earlier].key, it.key, attempts) }
  }

  prove every given: Answer {
    if backers(attempts, given) > 0 { answers.has(given) }
  }

  answers.first_items(limit)
}

fn count_backers(attempts: [Attempt], given: Answer) -> Int {
  claim result == backers(attempts, given)

  attempts.count(it => it.response == given)
}

// Whether `rival` is the commonest answer of the strong, and more of them gave it than were right.
// It's none just if there's no such answer.
spec fn is_disputed(rival: Answer?, strong: [Attempt], key: Key) -> Bool {
  right = right_among(strong, key)
  given = rival else return every other: Answer { backers(strong, other) <= right }

  // A key is never said to be disputed by those who agree with it.
  backers(strong, given) > right
    and not scoring.is_right(given, key)
    and every other: Answer { other == given or is_ahead(given, other, strong) }
}

fn disputed(strong: [Attempt], key: Key) -> Answer? {
  claim is_disputed(result, strong, key)

  favorite = try commonest(strong, 1).first()
  if count_backers(strong, favorite) > count_right(strong, key) { favorite } else { none }
}

// `strong` counts those of its `students` who are in the strong group.
pub data CommonAnswer { answer: ShownAnswer, students: Int, strong: Int }

spec fn are_common_answers(listed: [CommonAnswer], attempts: [Attempt], strong: [Attempt]) -> Bool {
  any answers: List<Answer> {
    are_commonest(answers, attempts, 5)
      and listed.size == answers.size
      and every index, it in listed {
        it.answer == answers[index].shown()
          and it.students == backers(attempts, answers[index])
          and it.strong == backers(strong, answers[index])
      }
  }
}

fn common_answers(attempts: [Attempt], strong: [Attempt]) -> List<CommonAnswer> {
  claim are_common_answers(result, attempts, strong)

  commonest(attempts, 5).map(given => CommonAnswer {
    answer: given.shown(),
    students: count_backers(attempts, given),
    strong: count_backers(strong, given),
  })
}

pub type Share = Decimal(3)

// Whether the share is `part / whole`, to the nearest thousandth.
spec fn is_share(found: Share, part: Int, whole: Int) -> Bool {
  whole > 0 and -whole <= 2 * (found.units * whole - 1_000 * part) <= whole
}

fn share(part: Int, whole: Int) -> Share {
  claim if whole > 0 { is_share(result, part, whole) }

  Share.from_ratio(part, whole, :half_even) else panic("a share is from -1 to 1")
}

// - `facility` is the share of all students who were fully right.
// - `discrimination` is the share of the strong who were, less that of the weak.
// - A dispute is in `disputed_option` for a single question, and in `disputed_answer` for another.
// All those are none if nobody sat the exam, or if the key is `bonus` or `dropped`. A single
// question has no `common_answers`, since `chose` says as much.
pub data Analysis {
  everyone: Tally,
  strong: Tally,
  weak: Tally,
  common_answers: List<CommonAnswer>,
  facility: Share? = none,
  discrimination: Share? = none,
  disputed_option: Int? = none,
  disputed_answer: ShownAnswer? = none,
}

pub Analysis is Json { writes_null = true }

pub fn Analysis.is_suspect(self) -> Bool {
  @disputed_option is not none or @disputed_answer is not none
}

spec fn Analysis.names(self, rival: Answer?) -> Bool {
  @is_suspect() == (rival is not none) and match rival {
    none => @disputed_option is none and @disputed_answer is none
    some(:option(option)) => @disputed_option == Int(option) and @disputed_answer is none
    some(given) => @disputed_option is none and @disputed_answer == given.shown()
  }
}

// What each figure means, in terms of the students' attempts alone.
pub spec fn Analysis.is_of(
  self,
  attempts: [Attempt],
  key: Key,
  kind: QuestionKind,
  option_count: Int,
) -> Bool {
  (strong, weak) = (strong_among(attempts), weak_among(attempts))
  measures_fit = if key is not :bonus | :dropped and attempts.size > 0 {
    lead = right_among(strong, key) * weak.size - right_among(weak, key) * strong.size
    @facility is some(facility)
      and is_share(facility, right_among(attempts, key), attempts.size)
      and @discrimination is some(discrimination)
      and is_share(discrimination, lead, strong.size * weak.size)
      and any rival: Answer? { is_disputed(rival, strong, key) and @names(rival) }
  } else {
    @facility is none and @discrimination is none and @names(none)
  }

  @everyone.is_of(attempts, option_count)
    and @strong.is_of(strong, option_count)
    and @weak.is_of(weak, option_count)
    and (if kind is :single {
      @common_answers.size == 0
    } else {
      are_common_answers(@common_answers, attempts, strong)
    })
    and measures_fit
}

pub fn analyze(attempts: [Attempt], key: Key, kind: QuestionKind, option_count: Size) -> Analysis {
  claim result.is_of(attempts, key, kind, option_count)

  (strong, weak) = groups(attempts)
  var found = Analysis {
    everyone: tally(attempts, option_count),
    strong: tally(strong, option_count),
    weak: tally(weak, option_count),
    common_answers: if kind is :single { [] } else { common_answers(attempts, strong) },
  }

  if key is :bonus | :dropped or attempts.is_empty() { return found }

  lead = count_right(strong, key) * weak.size - count_right(weak, key) * strong.size
  found.facility = share(count_right(attempts, key), attempts.size)
  found.discrimination = share(lead, strong.size * weak.size)
  match disputed(strong, key) {
    none => {}
    some(:option(option)) => found.disputed_option = option
    some(given) => found.disputed_answer = given.shown()
  }

  found
}
