// Finds a bitset's word from its number, with no search.
import ./bit_model { are_numbers }
import ./model { count_below, is_ascending }

part proofs/directory

const group_size = 32

// `present` has a bit for each of 32 numbers in a row. `before` counts the words of earlier groups.
data Group { present: u32, before: u32 }

pub type Directory { first_group: u32, groups: List<Group> }

pub Directory is Equal

// Whether this is the directory of the words that have these numbers.
pub spec fn Directory.is_for(self, numbers: [u32]) -> Bool {
  opaque

  numbers.size > 0
    and @first_group == numbers[0] / group_size
    and @first_group + @groups.size == numbers[numbers.size - 1] / group_size + 1
    and every at, group in @groups {
      are_present(numbers, @first_group + at, group.present)
        and group.before == count_below(numbers, (@first_group + at) * group_size)
    }
}

spec fn are_present(numbers: [u32], group: Int, present: u32) -> Bool {
  0 <= group < (1 << 32) / group_size and every bit in 0..group_size {
    has_bit32(present, bit) == numbers.has(u32(group * group_size + bit))
  }
}

// Takes the ascending numbers of the words that hold `id_count` ids. Returns none if they're so far
// apart that a directory would take more memory than the ids do.
pub fn Directory.of(numbers: [u32], id_count: Size) -> Directory? {
  proved require are_numbers(numbers)
  claim if result is some(directory) { directory.is_for(numbers) }

  first_group = (try numbers.first()) / group_size
  group_count = Int((try numbers.last()) / group_size - first_group) + 1
  if 2 * group_count > id_count { return none }

  var groups = List.filled(group_count, Group { present: 0, before: 0 })
  fill(edit groups, first_group, numbers)
  Directory { first_group, groups }
}

simd fn fill(edit groups: [Group], first_group: u32, numbers: [u32]) {
  proved require are_numbers(numbers), numbers.size > 0, first_group == numbers[0] / group_size
  proved require first_group + groups.size == numbers[numbers.size - 1] / group_size + 1
  proved require every group in groups { group.present == 0 }
  claim every at, group in groups {
    are_present(numbers, first_group + at, group.present)
      and group.before == count_below(numbers, (first_group + at) * group_size)
  }

  var at: Size = 0
  while at < numbers.size {
    invariant every k, group in groups {
      are_present(numbers[..at], first_group + k, group.present)
    }

    group = numbers[at] / group_size

    // With a fixed size, this is a few vector instructions.
    present = if at + group_size <= numbers.size {
      bits_of(numbers[at..at + group_size], group)
    } else {
      bits_of(numbers[at..], group)
    }

    proof next_group(numbers, at, present)
    groups[group - first_group].present = present
    at += present.count_ones()
  }

  var before: u32 = 0
  for k, edit group in groups {
    invariant before == count_below(numbers, (first_group + k) * group_size)

    invariant every done in 0..k {
      groups[done].before == count_below(numbers, (first_group + done) * group_size)
    }

    proof count_present(numbers, first_group + k, group.present, group_size)
    group.before = before
    before += u32(group.present.count_ones())
  }
}

// Returns a bit for each of the numbers that's in this group.
inline fn bits_of(numbers: [u32], group: u32) -> u32 {
  proved require group < (1 << 32) / group_size
  claim are_present(numbers, group, result)

  var bits: u32 = 0
  for number in numbers {
    bits |= if number / group_size == group { u32(1) << (number % group_size) } else { 0 }
  }

  bits
}

// Returns how many words come before this number's, and whether it has a word itself. The number
// must be between those of the first word and the last.
pub inline fn Directory.locate(self, numbers: ProofOnly<List<u32>>, number: u32) -> (Size, Bool) {
  proved require is_ascending(numbers), numbers.size > 0, @is_for(numbers)
  proved require numbers[0] <= number <= numbers[numbers.size - 1]
  claim result.0 == count_below(numbers, number) and result.1 == numbers.has(number)
  claim never panics

  group = @groups[Int(number / group_size) - @first_group]
  bit = number % group_size
  proof count_present(numbers, number / group_size, group.present, bit)
  lower = group.present & ((u32(1) << bit) - 1)
  (Int(group.before) + lower.count_ones(), (group.present >> bit) & 1 != 0)
}
