// The steps that show that ids are packed and unpacked correctly.
part of words

spec fn are_sizes(sizes: [u8; row_size], row: [u64]) -> Bool {
  row.size == row_size and every k in 0..row_size { sizes[k] == row[k].count_ones() }
}

// Whether `left` has just the bits of `mask` from position `from` on.
spec fn are_left(left: u64, mask: u64, from: Int) -> Bool {
  0 <= from <= 64 and every k in 0..64 { has_bit(left, k) == (k >= from and has_bit(mask, k)) }
}

// Whether the first `count` bytes of `found` are the positions of the word's lowest bits, and the
// others are 0.
spec fn has_lowest(found: u64, word: u64, count: Int) -> Bool {
  every k in 0..8 {
    byte_of(found, k) == if k < count { nth_bit(word, k) } else { 0 }
  }
}

proof fn one_more_lowest(found: u64, word: u64, count: Int) {
  require 0 <= count < 8, has_lowest(found, word, count)
  claim has_lowest(found | (u64(nth_bit(word, count)) <<% (8 * count)), word, count + 1)

  set_byte(found, u64(nth_bit(word, count)), count)
}

proof fn set_byte(word: u64, byte: u64, at: Int) {
  require 0 <= at < 8, byte < 256, byte_of(word, at) == 0
  claim every k in 0..8 {
    byte_of(word | (byte <<% (8 * at)), k) == if k == at { u8(byte) } else { byte_of(word, k) }
  }
}

// Whether each of the first `words` words has the positions of `n` bits, after its `skipped`
// lowest.
spec fn has_positions(
  positions: [u8; 8 * row_size],
  row: [u64],
  words: Int,
  skipped: Int,
  n: Int,
) -> Bool {
  words <= row.size <= row_size and n <= 8 and every at in 0..words {
    every k in 0..n { positions[8 * at + k] == nth_bit(row[at], skipped + k) }
  }
}

// Whether `out` has, in their places, the `lowest` first ids of each word before `begun`, and all
// the ids of each word before `finished`.
spec fn are_placed(
  out: [u32],
  numbers: [u32],
  row: [u64],
  begun: Int,
  lowest: Int,
  finished: Int,
) -> Bool {
  opaque

  answer = unpacked(numbers, row)
  every at in 0..begun {
    every i in ids_before(row, at)..ids_before(row, at + 1) {
      if at < finished or i < ids_before(row, at) + lowest {
        0 <= i < min(out.size, answer.size) and out[i] == answer[i]
      }
    }
  }
}

proof fn starts_ascend(row: [u64], at: Int) {
  require 0 <= at < row.size
  claim every other in 0..at { ids_before(row, other + 1) <= ids_before(row, at) }
  claim every other in at + 1..row.size { ids_before(row, at + 1) <= ids_before(row, other) }

  prove every other in 0..at { ids_before(row, other + 1) <= ids_before(row, at) } by {
    bit_model.ids_before_grows(row, other + 1, at)
  }

  prove every other in at + 1..row.size { ids_before(row, at + 1) <= ids_before(row, other) } by {
    bit_model.ids_before_grows(row, at + 1, other)
  }
}

proof fn place_lowest(before: [u32], out: [u32], numbers: [u32], row: [u64], at: Int, lowest: Int) {
  spec start = ids_before(row, at)

  require numbers.size == row.size, 0 <= at < row.size, 0 <= lowest
  require are_placed(before, numbers, row, at, lowest, 0)
  require out.size == before.size, start + lowest <= out.size, out[..start] == before[..start]
  require every k in 0..lowest {
    out[start + k] == first_id_of(numbers[at]) | u32(nth_bit(row[at], k))
  }

  claim are_placed(out, numbers, row, at + 1, lowest, 0)

  unfold are_placed(before, numbers, row, at, lowest, 0)
  unfold are_placed(out, numbers, row, at + 1, lowest, 0)
  starts_ascend(row, at)
  bit_model.place_of_word(numbers, row, at)
  prove every i in start..min(start + lowest, ids_before(row, at + 1)) {
    out[i] == word_ids(first_id_of(numbers[at]), row[at])[i - start]
  }
}

proof fn place_rest(
  before: [u32],
  out: [u32],
  numbers: [u32],
  row: [u64],
  done: Int,
  at: Int,
  lowest: Int,
) {
  spec start = ids_before(row, at) + lowest
  spec end = ids_before(row, at + 1)

  require numbers.size == row.size, 0 <= done <= at < row.size, 0 <= lowest
  require every k in done..at { row[k].count_ones() <= lowest }
  require are_placed(before, numbers, row, row.size, lowest, done)
  require out.size == before.size, start <= end <= out.size
  require out[..start] == before[..start], out[end..] == before[end..]
  require out[start..end] == word_ids(first_id_of(numbers[at]), without_lowest(row[at], lowest))

  claim are_placed(out, numbers, row, row.size, lowest, at + 1)

  unfold are_placed(before, numbers, row, row.size, lowest, done)
  unfold are_placed(out, numbers, row, row.size, lowest, at + 1)
  starts_ascend(row, at)
  bit_model.place_of_word(numbers, row, at)
  prove every i in start..end {
    out[i] == word_ids(first_id_of(numbers[at]), row[at])[i - start + lowest]
  } by {
    bit_model.clearing_twice(row[at], lowest, i - start)
  }

  prove every k in done..at { ids_before(row, k + 1) <= ids_before(row, k) + lowest }
}

proof fn all_placed(out: [u32], numbers: [u32], row: [u64], done: Int, lowest: Int) {
  spec answer = unpacked(numbers, row)

  require numbers.size == row.size, 0 <= done <= row.size, answer.size <= out.size
  require every k in done..row.size { row[k].count_ones() <= lowest }
  require are_placed(out, numbers, row, row.size, lowest, done)

  claim out[..answer.size] == answer

  unfold are_placed(out, numbers, row, row.size, lowest, done)
  bit_model.unpacked_prefix(numbers, row, row.size)
  prove every at in 0..row.size + 1 {
    every i in 0..ids_before(row, at) { i < answer.size and out[i] == answer[i] }
  }
}

spec fn low_bytes(word: u64, count: Int) -> u64 {
  if 0 <= count < 8 { word & ((u64(1) << (8 * count)) - 1) } else { word }
}

proof fn byte_bits(word: u64, place: Int) {
  require 0 <= place < 8
  claim every bit in 0..64 {
    has_bit(low_bytes(word, place), bit) == (bit < 8 * place and has_bit(word, bit))
  }

  claim every bit in 0..64 {
    has_bit(low_bytes(word, place + 1), bit) == (bit < 8 * place + 8 and has_bit(word, bit))
  }

  claim every bit in 0..64 {
    has_bit(byte_of(word, place), bit) == (bit < 8 and has_bit(word, 8 * place + bit))
  }
}

proof fn one_more_byte(word: u64, first_id: u32, place: Int) {
  require first_id % word_bits == 0, 0 <= place < 8
  claim word_ids(first_id, low_bytes(word, place + 1))
    == word_ids(first_id, low_bytes(word, place))
      + word_ids(first_id + u32(8 * place), byte_of(word, place))
  claim low_bytes(word, place + 1).count_ones() <= word.count_ones()

  byte_bits(word, place)
  lower = word_ids(first_id, low_bytes(word, place))
  own = word_ids(first_id + u32(8 * place), byte_of(word, place))
  both = word_ids(first_id, low_bytes(word, place + 1))
  bit_model.word_ids_are_its_bits(first_id, word)
  bit_model.word_ids_are_its_bits(first_id, low_bytes(word, place))
  bit_model.word_ids_are_its_bits(first_id, low_bytes(word, place + 1))
  bit_model.word_ids_are_its_bits(first_id + u32(8 * place), byte_of(word, place))
  prove every id in lower { id < first_id + 8 * place } by { prove lower.has(id) }
  prove every id in own { id >= first_id + 8 * place } by { prove own.has(id) }
  model.join_ascending(lower, own)
  model.same_ids_are_equal(both, lower + own)
  model.subset_is_no_longer(both, word_ids(first_id, word))
}
