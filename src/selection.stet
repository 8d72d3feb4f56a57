// The options that a student has ticked on a multiple question.
import ./exam { max_options, OptionNumber }

// Option 1 is the lowest bit. So a selection has one spelling, whatever order it was ticked in, and
// the greater of two has the highest option on which they differ.
pub data Selection { bits: Int } where 1 <= bits < 1 << max_options

fn bit(option: OptionNumber) -> Int { 1 << (option - 1) }

fn bits_of(options: [OptionNumber]) -> Int {
  claim 0 <= result < 1 << max_options
  claim every option: OptionNumber { ((result & bit(option)) != 0) == options.has(option) }

  var bits = 0
  for option in options { bits |= bit(option) }
  bits
}

// Returns none unless there's at least one option, and none twice.
pub fn Selection.of(options: [OptionNumber]) -> Selection? {
  claim (result is not none) == (options.size > 0 and options.all_distinct(option => option))
  claim if result is some(ticked) {
    every option: OptionNumber { ticked.has(option) == options.has(option) }
  }

  if options.is_empty() or options.any(option => options.count(it => it == option) > 1) {
    return none
  }

  Selection { bits: bits_of(options) }
}

pub fn Selection.has(self, option: OptionNumber) -> Bool { (@bits & bit(option)) != 0 }

pub fn Selection.options(self) -> List<OptionNumber> {
  claim result.strictly_sorted((a, b) => a < b)
  claim every option: OptionNumber { result.has(option) == @has(option) }

  var options = List<OptionNumber>()
  for option in 1..max_options + 1 {
    if @has(option) { options.push(option) }
  }

  options
}

pub fn Selection.size(self) -> Int {
  claim result == range_list(1, max_options + 1).count(option => @has(option))

  u16(@bits).count_ones()
}

pub fn Selection.is_within(self, options: [OptionNumber]) -> Bool {
  claim result == every option: OptionNumber {
    if @has(option) { options.has(option) }
  }

  (@bits & ~bits_of(options)) == 0
}

pub proof fn leaving_one_out(ticked: Selection, option_count: Int, left_out: OptionNumber) {
  require every option: OptionNumber {
    if ticked.has(option) { option <= option_count }
  }

  require left_out <= option_count, not ticked.has(left_out)
  claim ticked.size() < option_count
}

pub proof fn more_ticks(fewer: Selection, more: Selection) {
  require every option: OptionNumber {
    if fewer.has(option) { more.has(option) }
  }

  claim fewer.size() <= more.size()
}

// Selections that have the same options are one and the same.
pub proof fn spelling_is_ignored(a: Selection, b: Selection) {
  require every option: OptionNumber { a.has(option) == b.has(option) }
  claim a == b
}

expect Selection.of([3, 1]) == Selection.of([1, 3]) and Selection.of([1, 3]) != Selection.of([1])
expect Selection.of([]) is none and Selection.of([1, 2, 1]) is none
expect Selection.of([10, 2]) is some(ticked) and ticked.has(10) and not ticked.has(1)
