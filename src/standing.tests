test "ties share a rank and a percentile" {
  scores: List<Marks> = [3, 12, -2, 3, 0, 3]
  expect scores.map(score => rank(score, scores)) == [2, 1, 6, 2, 5, 2]
  expect scores.map(score => "{percentile(score, scores)}").join(" ")
    == "83.3333333 100.0000000 16.6666666 83.3333333 33.3333333 83.3333333"
}

test "if everyone ties, everyone is first" {
  scores = List.filled(each(1, 5), Marks(-3))
  expect rank(-3, scores) == 1 and percentile(-3, scores) == 100
}
