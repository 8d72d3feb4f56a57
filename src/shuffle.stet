// The shuffled versions of an exam. A student sees positions, and all that's stored and scored goes
// by the teacher's numbers. Both count from 1.
import random

// The numbers from 1 to its size, in the order that a student sees them.
pub data Order { numbers: List<Int> } where is_shuffle(numbers)

fn is_shuffle(numbers: [Int]) -> Bool {
  numbers.all(number => 1 <= number <= numbers.size and numbers.count(it => it == number) == 1)
}

proof fn range_has_each_once(size: Int, index: Int) {
  require size >= 0
  claim range_list(0, size).count_of(index) == Int(0 <= index < size)

  if size > 0 { range_has_each_once(size - 1, index) }
}

// A total is the same in any order.
pub proof fn order_keeps_sum(order: Order, amount: fn(Int) -> Int) {
  claim order.numbers.sum(number => amount(number - 1))
    == range_list(0, order.numbers.size).sum(amount)

  (indexes, all) = (order.numbers.map(number => number - 1), range_list(0, order.numbers.size))
  pigeonhole_in_range(order.numbers, number => number - 1, 0, order.numbers.size)
  prove every index in all { indexes.has(index) }
  prove every index in indexes { indexes.count_of(index) == 1 }
  prove every index in indexes { all.count_of(index) == 1 } by {
    range_has_each_once(all.size, index)
  }

  permutation_sum(indexes, all, amount)
}

pub fn Order.as_written(size: Size) -> Order {
  Order { numbers: List.filled_by(size, index => index + 1) }
}

pub fn Order.random(size: Size, edit rng: random.Rng) -> Order {
  var numbers = Order.as_written(size).numbers
  rng.shuffle(edit numbers)
  Order { numbers }
}

pub fn Order.is_as_written(self) -> Bool {
  every index, number in @numbers { number == index + 1 }
}

pub fn Order.number_at(self, position: Int) -> Int? {
  claim (result is not none) == (1 <= position <= @numbers.size)
  claim if result is some(number) { number == @numbers[position - 1] }

  if 1 <= position <= @numbers.size { @numbers[position - 1] } else { none }
}

pub fn Order.position_of(self, number: Int) -> Int {
  claim @number_at(result) == number

  (@numbers.find(number) else panic("that number isn't in the order")) + 1
}

// `options` has an order for each question, by the question's number.
pub data Version { questions: Order, options: List<Order> }
  where options.size == questions.numbers.size

pub fn Version.options_of(self, question: Int) -> read Order { @options[question - 1] }
