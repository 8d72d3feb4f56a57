// What a student can answer, with options in the teacher's numbers.
import ./exam { max_options, Number, OptionNumber, Value }
import ./selection { Selection }

pub type Answer = option(OptionNumber) | options(Selection) | value(Value)

// How a reply writes an answer to a multiple or numerical question. Its options are ascending.
pub type ShownAnswer = options(List<Int>) | value(Value)

// With options in the teacher's numbers.
pub fn Answer.shown(self) -> ShownAnswer {
  claim if self is :value(value) { result == :value(value) }
  claim if self is :options(ticked) {
    result is :options(numbers)
      and numbers.size == ticked.options().size
      and every index, option in ticked.options() { numbers[index] == option }
  }

  match self {
    :option(option) => :options([option])
    :options(ticked) => :options(ticked.options().map(option => Int(option)))
    :value(value) => :value(value)
  }
}

// The code of the value 0. It's further from the selections' codes than any value is from 0.
const zero_code = 2_000_000_000_000_000

// A number for each answer, which puts those of one kind in order. Answers are saved as their
// codes, so never change one. An option's is its own number, as it was before there were other
// kinds.
pub fn Answer.code(self) -> Int {
  claim result > 0

  match self {
    :option(number) => number
    :options(ticked) => max_options + ticked.bits
    :value(value) => zero_code + value.units
  }
}

fn Answer.from_code(code: Int) -> Answer? {
  if code <= max_options { return :option(try OptionNumber.of(code)) }
  if code < max_options + (1 << max_options) {
    return :options(Selection { bits: code - max_options })
  }

  :value(try Value.of(Number.units(code - zero_code)))
}

pub Answer is StandIn {
  fn stand_in(self) -> Int { @code() }
  fn from_stand_in(take code: Int) -> Answer? { Answer.from_code(code) }
}

// A saved answer is read back as it was, so no two have one code.
pub proof fn code_reads_back(answer: Answer) { claim Answer.from_code(answer.code()) == answer }

// Data from before there were other kinds holds plain option numbers.
claim every option: OptionNumber { Answer.from_code(option) == :option(option) }

// Of two selections, the higher has the highest option on which they differ.
pub proof fn codes_order_selections(a: Selection, b: Selection, deciding: OptionNumber) {
  require a.has(deciding), not b.has(deciding)
  require every option: OptionNumber { option <= deciding or a.has(option) == b.has(option) }
  claim Answer.options(a).code() > Answer.options(b).code()
}

claim every a: Value, b: Value { (Answer.value(a).code() > Answer.value(b).code()) == (a > b) }
