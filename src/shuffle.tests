import ./exam { random_version }
import ./samples

test "a version shows each question and each option once" (seed: Int) {
  var rng = random.new(seed)
  version = random_version(samples.mixed_questions(), edit rng)
  expect version.questions.numbers.sorted() == [1, 2, 3]
  expect version.options.map(order => order.numbers.sorted()) == [[1, 2, 3, 4], [1, 2], [1, 2, 3]]
}

test "positions count from 1" {
  order = Order { numbers: [3, 1, 2] }
  expect order.number_at(1) == 3 and order.number_at(3) == 2
  expect order.number_at(each(0, 4, Int.min_value())) is none
}

expect not is_shuffle([1, 1]) and not is_shuffle([0, 1]) and not is_shuffle([1, 3])
