import ./exam { Range, Value }

// The options go from the strongest student to the weakest, and none of them tie.
fn ranked(options: [OptionNumber?]) -> List<Attempt> {
  List.filled_by(options.size, i => Attempt {
    response: options[i].map(option => Answer.option(option)),
    other_marks: Marks.units(-i),
  })
}

const first: Key = :accept([1])

test "a question that only the strong get right separates them fully" {
  found = analyze(ranked([1, 1, 1, 1, 2, 1, none, 2, 3, none]), first, :single, 4)
  expect found.everyone == Tally { students: 10, blank: 2, chose: [5, 2, 1, 0] }
  expect found.strong == Tally { students: 3, blank: 0, chose: [3, 0, 0, 0] }
  expect found.weak == Tally { students: 3, blank: 1, chose: [0, 1, 1, 0] }
  expect found.facility == 0.5 and found.discrimination == 1 and found.disputed_option is none
}

test "a key is disputed if the strong prefer another option, whatever the rest chose" {
  attempts = ranked([3, 1, 3, 1, 1, 1, 1, 1, 1, 1])
  found = analyze(attempts, first, :single, 4)
  expect found.disputed_option == 3 and found.discrimination == -0.667
  expect analyze(attempts, each(Key.accept([3]), Key.accept([1, 3])), :single, 4).disputed_option
    is none
}

test "a key isn't disputed by the weak, by a tie or by blanks" {
  expect analyze(ranked([1, 1, 2, 2, 2, 2, 2, 2, 2, 2]), first, :single, 4).disputed_option is none
  expect analyze(ranked([1, 2, 3, 2, 2, 2, 2, 2, 2, 2]), first, :single, 4).disputed_option is none
  expect analyze(ranked([none, none, none, 2, 2, 2, 2, 2, 2, 2]), first, :single, 4).disputed_option
    is none
}

test "each group is 27% of the students, rounded up" {
  (students, size) = each((1, 1), (3, 1), (4, 2), (100, 27), (101, 28))
  found = analyze(ranked(List.filled(students, none)), first, :single, 2)
  expect found.strong.students == size and found.weak.students == size
}

test "if everyone ties, the question separates nobody" {
  attempts = [1, 2, 2, 1].map(option => Attempt { response: :option(option), other_marks: 7 })
  found = analyze(attempts, first, :single, 2)
  expect found.strong.students == 4 and found.discrimination == 0
}

test "there's nothing to measure without students, or without a right option" {
  for found in [
    analyze([], first, :single, 4),
    analyze(ranked([2, 1]), each(Key.bonus, Key.dropped), :single, 4),
  ] {
    expect found.facility is none and found.discrimination is none and found.disputed_option is none
  }
}

test "the order of the students makes no difference" (attempts: List<Attempt>) {
  kind = each(QuestionKind.all)
  expect analyze(attempts.reversed(), first, kind, 10) == analyze(attempts, first, kind, 10)
}

test "the lower of two rivals is named, and several right values count together" {
  values: List<Value> = [7, -3, 7, -3, 2.5]
  var attempts = values.map(value => Attempt { response: :value(value), other_marks: 0 })
  key: Key = :ranges([Range { from: 2, to: 3 }])
  expect analyze(attempts, key, :numerical, 0).disputed_answer == :value(-3)

  attempts.push(Attempt { response: :value(2.6), other_marks: 0 })
  expect not analyze(attempts, key, :numerical, 0).is_suspect()
}
