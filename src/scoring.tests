fn keyed(key: Key) -> Marking { Marking { key, marks: 2, penalty: 0.66 } }

test "a right answer earns the marks, a wrong one costs the penalty, and a blank is free" {
  scheme = [keyed(:accept([1])), keyed(:accept([2, 3])), keyed(:accept([4]))]
  expect score(scheme, [:option(1), :option(3), :option(4)]) == 6 and max_score(scheme) == 6
  expect score(scheme, [:option(1), :option(1), none]) == 1.34
  expect score(scheme, [:option(2), :option(4), :option(1)]) == -1.98
}

test "a bonus question pays everyone, and a dropped one nobody" (response: Response) {
  scheme = [keyed(:bonus), keyed(:dropped)]
  expect score(scheme, [response, response]) == 2 and max_score(scheme) == 2
}
