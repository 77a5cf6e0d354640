// How bitset AND finds a word from its number, in a bitset that has no directory.
// It walks the words' ascending numbers a row at a time, with one vector comparison for each row.
import masks
import ./model { has_passed_only_lower, is_ascending }

const row_size = 32

// Whether `number` can only be in the row that starts at `at`. The list's end may cut that short.
pub spec fn is_row_for(numbers: [u32], at: Int, number: u32) -> Bool {
  has_passed_only_lower(numbers, at, number)
    and every after in at + row_size..numbers.size { numbers[after] > number }
}

// Whether there are `step` more numbers from position `at`, and all of them are below `number`.
inline fn can_pass(numbers: [u32], at: Size, step: Size, number: u32) -> Bool {
  require step > 0

  at + step <= numbers.size and numbers[at + step - 1] < number
}

// Returns the start of the row for `number`, after looking at each row on the way from `from`.
pub inline fn walk(numbers: [u32], from: Size, number: u32) -> Size {
  proved require is_ascending(numbers), has_passed_only_lower(numbers, from, number)
  claim is_row_for(numbers, result, number)
  claim never panics

  var at = from
  while can_pass(numbers, at, row_size, number) { at += row_size }
  at
}

// Returns the position of `number` in the list, given the start of the row for it.
pub inline fn find(numbers: [u32], at: Size, number: u32) -> Size? {
  require at <= numbers.size
  proved require is_row_for(numbers, at, number)
  claim if result is some(found) {
    found < numbers.size and numbers[found] == number
  } else {
    not numbers.has(number)
  }

  claim never panics

  if at + row_size > numbers.size { return at + try numbers[at..].find(number) }
  matches = masks.bitmask_x32(lane => numbers[at + lane] == number)
  if matches == 0 { none } else { at + masks.first_set_bit(matches) }
}
