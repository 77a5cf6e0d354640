// The steps that show that ids are packed and unpacked correctly.
part of words

spec fn are_sizes(sizes: [u8; row_size], row: [u64]) -> Bool {
  row.size == row_size and every k in 0..row_size { sizes[k] == row[k].count_ones() }
}

// Whether `left` has just the bits of `mask` from position `from` on.
pub spec fn are_left(left: u64, mask: u64, from: Int) -> Bool {
  0 <= from <= 64 and every k in 0..64 { has_bit(left, k) == (k >= from and has_bit(mask, k)) }
}

// Whether the first `count` bytes of `found` are the positions of the word's lowest bits, and the
// others are 0.
spec fn has_lowest(found: u64, word: u64, count: Int) -> Bool {
  every k in 0..8 {
    byte_of(found, k) == if k < count { nth_bit(word, k) } else { 0 }
  }
}

proof fn one_more_lowest(found: u64, word: u64, count: Int) {
  require 0 <= count < 8, has_lowest(found, word, count)
  claim has_lowest(found | (u64(nth_bit(word, count)) <<% (8 * count)), word, count + 1)

  set_byte(found, u64(nth_bit(word, count)), count)
}

proof fn set_byte(word: u64, byte: u64, at: Int) {
  require 0 <= at < 8, byte < 256, byte_of(word, at) == 0
  claim every k in 0..8 {
    byte_of(word | (byte <<% (8 * at)), k) == if k == at { u8(byte) } else { byte_of(word, k) }
  }
}

// Whether each of the first `words` words has the positions of `n` bits, after its `skipped`
// lowest.
spec fn has_positions(
  positions: [u8; 8 * row_size],
  row: [u64],
  words: Int,
  skipped: Int,
  n: Int,
) -> Bool {
  words <= row.size <= row_size and n <= 8 and every at in 0..words {
    every k in 0..n { positions[8 * at + k] == nth_bit(row[at], skipped + k) }
  }
}

// Whether `out` has, in their places, the `lowest` first ids of each word before `begun`, and all
// the ids of each word before `finished`.
spec fn are_placed(
  out: [u32],
  numbers: [u32],
  row: [u64],
  begun: Int,
  lowest: Int,
  finished: Int,
) -> Bool {
  opaque

  answer = unpacked(numbers, row)
  every at in 0..begun {
    every i in ids_before(row, at)..ids_before(row, at + 1) {
      if at < finished or i < ids_before(row, at) + lowest {
        0 <= i < min(out.size, answer.size) and out[i] == answer[i]
      }
    }
  }
}

proof fn starts_ascend(row: [u64], at: Int) {
  require 0 <= at < row.size
  claim every other in 0..at { ids_before(row, other + 1) <= ids_before(row, at) }
  claim every other in at + 1..row.size { ids_before(row, at + 1) <= ids_before(row, other) }
}

proof fn place_lowest(before: [u32], out: [u32], numbers: [u32], row: [u64], at: Int, lowest: Int) {
  spec start = ids_before(row, at)

  require numbers.size == row.size, 0 <= at < row.size, 0 <= lowest
  require are_placed(before, numbers, row, at, lowest, 0)
  require out.size == before.size, start + lowest <= out.size, out[..start] == before[..start]
  require every k in 0..lowest {
    out[start + k] == first_id_of(numbers[at]) | u32(nth_bit(row[at], k))
  }

  claim are_placed(out, numbers, row, at + 1, lowest, 0)

  bit_model.place_of_word(numbers, row, at)
}

proof fn place_rest(
  before: [u32],
  out: [u32],
  numbers: [u32],
  row: [u64],
  done: Int,
  at: Int,
  lowest: Int,
) {
  spec start = ids_before(row, at) + lowest
  spec end = ids_before(row, at + 1)

  require numbers.size == row.size, 0 <= done <= at < row.size, 0 <= lowest
  require every k in done..at { row[k].count_ones() <= lowest }
  require are_placed(before, numbers, row, row.size, lowest, done)
  require out.size == before.size, start <= end <= out.size
  require out[..start] == before[..start], out[end..] == before[end..]
  require out[start..end] == word_ids(first_id_of(numbers[at]), without_lowest(row[at], lowest))

  claim are_placed(out, numbers, row, row.size, lowest, at + 1)

  unfold are_placed(before, numbers, row, row.size, lowest, done)
  unfold are_placed(out, numbers, row, row.size, lowest, at + 1)
  starts_ascend(row, at)
  bit_model.place_of_word(numbers, row, at)
  prove every i in start..end {
    out[i] == word_ids(first_id_of(numbers[at]), row[at])[i - start + lowest]
  } by {
    bit_model.clearing_twice(row[at], lowest, i - start)
  }

  prove every k in done..at { ids_before(row, k + 1) <= ids_before(row, k) + lowest }
}

proof fn all_placed(out: [u32], numbers: [u32], row: [u64], done: Int, lowest: Int) {
  spec answer = unpacked(numbers, row)

  require numbers.size == row.size, 0 <= done <= row.size, answer.size <= out.size
  require every k in done..row.size { row[k].count_ones() <= lowest }
  require are_placed(out, numbers, row, row.size, lowest, done)

  claim out[..answer.size] == answer

  bit_model.unpacked_prefix(numbers, row, row.size)
  prove every at in 0..row.size + 1 {
    every i in 0..ids_before(row, at) { i < answer.size and out[i] == answer[i] }
  }
}

spec fn low_bytes(word: u64, count: Int) -> u64 {
  if 0 <= count < 8 { word & ((u64(1) << (8 * count)) - 1) } else { word }
}

proof fn one_more_byte(word: u64, first_id: u32, place: Int) {
  require first_id % word_bits == 0, 0 <= place < 8
  claim word_ids(first_id, low_bytes(word, place + 1))
    == word_ids(first_id, low_bytes(word, place))
      + word_ids(first_id + u32(8 * place), byte_of(word, place))
  claim low_bytes(word, place + 1).count_ones() <= word.count_ones()

  lower = word_ids(first_id, low_bytes(word, place))
  own = word_ids(first_id + u32(8 * place), byte_of(word, place))
  both = word_ids(first_id, low_bytes(word, place + 1))
  bit_model.word_ids_are_its_bits(first_id, word)
  bit_model.word_ids_are_its_bits(first_id, low_bytes(word, place))
  bit_model.word_ids_are_its_bits(first_id, low_bytes(word, place + 1))
  bit_model.word_ids_are_its_bits(first_id + u32(8 * place), byte_of(word, place))
  prove every id in lower { id < first_id + 8 * place } by { prove lower.has(id) }
  prove every id in own { id >= first_id + 8 * place } by { prove own.has(id) }
  model.join_ascending(lower, own)
  model.same_ids_are_equal(both, lower + own)
  model.subset_is_no_longer(both, word_ids(first_id, word))
}

spec fn starts_word(ids: [u32], at: Int) -> Bool {
  at <= 0 or at >= ids.size or ids[at - 1] / word_bits != ids[at] / word_bits
}

// Whether `rest` is the end of the list, and begins with a new word.
spec fn is_rest(rest: [u32], ids: [u32]) -> Bool {
  rest.size <= ids.size
    and rest == ids[ids.size - rest.size..]
    and starts_word(ids, ids.size - rest.size)
}

spec fn is_window(ids: [u32]) -> Bool {
  ids.size > 0 and is_ascending(ids) and every id in ids { id / window_ids == ids[0] / window_ids }
}

spec fn window_start(ids: [u32]) -> Int { Int(ids.first() else 0) / window_ids * window_ids }

spec fn is_clear(marks: [u8]) -> Bool {
  every mark in marks { mark == 0 }
}

// Whether just the first `count` ids are marked.
spec fn has_marked(marks: [u8], ids: [u32], count: Int) -> Bool {
  count <= ids.size and every place in 0..marks.size {
    (marks[place] != 0) == any k in 0..count { ids[k] % window_ids == place }
  }
}

// Whether just the ids from word `from` on are marked.
spec fn are_marks(marks: [u8], ids: [u32], from: Int) -> Bool {
  marks.size == window_ids and every place in 0..window_ids {
    (marks[place] != 0)
      == (window_start(ids) + place >= from * word_bits and ids.has(u32(window_start(ids) + place)))
  }
}

proof fn add_window(ids: [u32], done: Int, size: Int, first: u32, before: [u64], words: [u64]) {
  require is_ascending(ids), 0 <= done, 0 < size, done + size <= ids.size, starts_word(ids, done)
  require words.size == before.size
  require every at in 0..before.size { is_word_for(ids[..done], first + at, before[at]) }
  require every at in 0..words.size {
    if ids[done] / word_bits <= first + at <= ids[done + size - 1] / word_bits {
      is_word_for(ids[done..done + size], first + at, words[at])
    } else {
      words[at] == before[at]
    }
  }

  claim every at in 0..words.size { is_word_for(ids[..done + size], first + at, words[at]) }
}

pub proof fn consecutive_unpack(ids: [u32], words: [u64]) {
  require ids.size > 0, is_ascending(ids)
  require words.size == Int(ids[ids.size - 1] / word_bits) - ids[0] / word_bits + 1
  require every at in 0..words.size { is_word_for(ids, ids[0] / word_bits + at, words[at]) }
  claim unpacked(counting(ids[0] / word_bits, words.size), words) == ids

  first = ids[0] / word_bits
  numbers = counting(first, words.size)
  prove every id in ids { numbers[id / word_bits - first] == id / word_bits }
  bit_model.unpacks_to(numbers, words, ids)
}

// Whether these are just the words that have any of the ids and are numbered below `limit`.
spec fn is_packed_below(numbers: [u32], words: [u64], ids: [u32], limit: Int) -> Bool {
  numbers.size == words.size
    and is_ascending(numbers)
    and (every at in 0..words.size {
      numbers[at] < limit and words[at] != 0 and is_word_for(ids, numbers[at], words[at])
    })
    and every id in ids { id / word_bits >= limit or numbers.has(id / word_bits) }
}

proof fn pack_word(numbers: [u32], words: [u64], ids: [u32], number: u32, word: u64) {
  require is_packed_below(numbers, words, ids, number), is_word_for(ids, number, word)
  claim if word == 0 {
    is_packed_below(numbers, words, ids, number + 1)
  } else {
    is_packed_below(numbers + [number], words + [word], ids, number + 1)
  }

  zero_has_no_bits()
}

proof fn add_bit(ids: [u32], done: Int, number: u32, word: u64) {
  require is_ascending(ids), 0 <= done < ids.size, number == ids[max(done - 1, 0)] / word_bits
  require is_word_for(ids[..done], number, word)

  spec id = ids[done]
  spec next = (word & (u64(id / word_bits != number) -% 1)) | (u64(1) << (id % word_bits))
  claim next != 0 and is_word_for(ids[..done + 1], id / word_bits, next)

  with_bit(word, id / word_bits != number, id % word_bits)
}

proof fn with_bit(word: u64, is_new: Bool, bit: Int) {
  require 0 <= bit < 64

  spec next = (word & (u64(is_new) -% 1)) | (u64(1) << bit)
  claim next != 0
  claim every k in 0..64 {
    has_bit(next, k) == (k == bit or not is_new and has_bit(word, k))
  }
}

proof fn all_packed(numbers: [u32], words: [u64], ids: [u32], limit: Int) {
  require is_ascending(ids), ids.size > 0, ids[ids.size - 1] / word_bits < limit
  require is_packed_below(numbers, words, ids, limit)
  claim is_packed(numbers, words, ids)

  bit_model.unpacks_to(numbers, words, ids)
}

proof fn pack_more(numbers: [u32], words: [u64], count: Int, ids: [u32], done: Int) {
  require numbers.size == words.size, 0 <= count <= words.size, 0 <= done <= ids.size
  require is_ascending(ids), starts_word(ids, done)
  require is_packed(numbers[..count], words[..count], ids[..done])
  require is_packed(numbers[count..], words[count..], ids[done..])
  claim is_packed(numbers, words, ids)

  bit_model.unpack_more(numbers, words, count, words.size)
  if 0 < count < words.size {
    bit_model.last_of_words(numbers[..count], words[..count])
    bit_model.first_of_words(numbers[count..], words[count..])
  }
}
