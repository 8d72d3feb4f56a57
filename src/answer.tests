test "an answer is saved as the code that it has always had" {
  (answer, code) = each(
    (Answer.option(1), 1),
    (Answer.option(10), 10),
    (Answer.options(Selection { bits: 1 }), 11),
    (Answer.options(Selection { bits: 1_023 }), 1_033),
    (Answer.value(-999_999_999.999999), 1_000_000_000_000_001),
    (Answer.value(999_999_999.999999), 2_999_999_999_999_999),
  )
  expect answer.code() == code and Answer.from_code(code) == answer
}

test "no other number is an answer's code" {
  code =
    each(Int.min_value(), 0, 1_034, 1_000_000_000_000_000, 3_000_000_000_000_000, Int.max_value())
  expect Answer.from_code(code) is none
}
