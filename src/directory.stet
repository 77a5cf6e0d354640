// Finds a bitset's word from its number, with no search.

const group_size = 32

// `present` has a bit for each of 32 numbers in a row. `before` counts the words of earlier groups.
data Group { present: u32, before: u32 }

pub type Directory { first_group: u32, groups: List<Group> }

pub Directory is Equal

// Takes the ascending numbers of the words that hold `id_count` ids. Returns none if they're so far
// apart that a directory would take more memory than the ids do.
pub fn Directory.of(numbers: [u32], id_count: Size) -> Directory? {
  first_group = (try numbers.first()) / group_size
  group_count = Int((try numbers.last()) / group_size - first_group) + 1
  if 2 * group_count > id_count { return none }

  var groups = List.filled(group_count, Group { present: 0, before: 0 })
  fill(edit groups, first_group, numbers)
  Directory { first_group, groups }
}

simd fn fill(edit groups: [Group], first_group: u32, numbers: [u32]) {
  var at: Size = 0
  while at < numbers.size {
    group = numbers[at] / group_size

    // With a fixed size, this is a few vector instructions.
    present = if at + group_size <= numbers.size {
      bits_of(numbers[at..at + group_size], group)
    } else {
      bits_of(numbers[at..], group)
    }

    groups[group - first_group].present = present
    at += present.count_ones()
  }

  var before: u32 = 0
  for edit group in groups {
    group.before = before
    before += u32(group.present.count_ones())
  }
}

// Returns a bit for each of the numbers that's in this group.
inline fn bits_of(numbers: [u32], group: u32) -> u32 {
  var bits: u32 = 0
  for number in numbers {
    bits |= if number / group_size == group { u32(1) << (number % group_size) } else { 0 }
  }

  bits
}

// Returns how many words come before this number's, and whether it has a word itself. The number
// must be between those of the first word and the last.
pub inline fn Directory.locate(self, number: u32) -> (Size, Bool) {
  group = @groups[Int(number / group_size) - @first_group]
  bit = number % group_size
  lower = group.present & ((u32(1) << bit) - 1)
  (Int(group.before) + lower.count_ones(), (group.present >> bit) & 1 != 0)
}
