// The steps that show that a directory finds each word.
part of directory

spec fn starts_group(numbers: [u32], at: Int) -> Bool {
  0 <= at <= numbers.size
    and (at == 0 or at == numbers.size or numbers[at - 1] / group_size < numbers[at] / group_size)
}

spec fn low_bits(present: u32, count: Int) -> u32 {
  if 0 <= count < group_size { present & ((u32(1) << count) - 1) } else { present }
}

proof fn one_more_bit(present: u32, bit: Int) {
  require 0 <= bit < group_size
  claim low_bits(present, bit + 1).count_ones()
    == low_bits(present, bit).count_ones() + Int(has_bit32(present, bit))
}

// Counting a group's lowest bits counts its lowest numbers.
proof fn count_present(numbers: [u32], group: Int, present: u32, bits: Int) {
  require is_ascending(numbers), are_present(numbers, group, present), 0 <= bits <= group_size
  claim count_below(numbers, group * group_size + bits)
    == count_below(numbers, group * group_size) + low_bits(present, bits).count_ones()
  decreases bits

  if bits > 0 {
    count_present(numbers, group, present, bits - 1)
    one_more_bit(present, bits - 1)
  }
}

proof fn next_group(numbers: [u32], at: Int, present: u32) {
  spec group = numbers[at] / group_size
  spec next = at + present.count_ones()

  require is_ascending(numbers), starts_group(numbers, at), at < numbers.size
  require are_present(numbers[at..min(at + group_size, numbers.size)], group, present)

  claim starts_group(numbers, next) and are_present(numbers[..next], group, present)
  claim every number: u32 {
    if number / group_size != group { numbers[..next].has(number) == numbers[..at].has(number) }
  }

  end = min(at + group_size, numbers.size)
  if end < numbers.size { model.ids_spread(numbers, at, end) }

  count_present(numbers, group, present, group_size)
}
