// Converts between ascending ids and the words of a bitset. Bit b of a word stands for the id
// `number * word_bits + b`. The words' numbers are either consecutive or listed.
import masks
import ./bit_model {
  are_numbers, counting, is_word_for, first_id_of, ids_before, nth_bit, number_limit, unpacked,
  without_lowest, word_ids,
}
import ./model { is_ascending }

part proofs/words

pub const word_bits = 64

// Dense ids are packed a window of the id range at a time.
const window_words = 256
const window_ids = window_words * word_bits

// Words are unpacked a row at a time, each in the way that suits its density.
const row_size = 64

// In a row, this many ids are quickest written singly, and this many words can be left for later.
const few_ids = 20
const few_words = 4

// The positions of each byte's set bits, lowest first.
type BitPositions { of: List<[u8; 8]> }
  claim @of.size == 256
  claim every byte: u8 {
    every k in 0..byte.count_ones() { @of[byte][k] == nth_bit(byte, k) }
  }

fn BitPositions.new() -> BitPositions {
  BitPositions { of: List.filled_by(256, byte => positions_in(u64(byte))) }
}

const bit_positions: BitPositions = BitPositions()

pub fn positions_in(byte: u64) -> [u8; 8] {
  claim every k in 0..min(byte.count_ones(), 8) { result[k] == nth_bit(byte, k) }

  var positions = [u8(0); 8], left = byte
  for k in 0..byte.count_ones() {
    invariant left == without_lowest(byte, k)

    positions[k] = u8(masks.first_set_bit(left))
    left = masks.clear_first_set_bit(left)
  }

  positions
}

// How many words have any of these ids.
pub simd fn count_words(ids: [u32]) -> Size {
  var count: Size = Int(ids.size > 0), at: Size = 0
  while at + 32 < ids.size {
    count += masks.bitmask_x32(k => ids[at + k] ^ ids[at + k + 1] >= word_bits).count_ones()
    at += 32
  }

  for last in at + 1..ids.size { count += Int(ids[last - 1] ^ ids[last] >= word_bits) }
  count
}

pub simd fn count_ids(words: [u64]) -> Size { words.sum(word => word.count_ones()) }

// Returns every word from the first id's to the last id's.
pub simd fn pack_consecutive(ids: [u32]) -> List<u64> {
  require ids.size > 0
  proved require is_ascending(ids)
  claim result.size == Int(ids[ids.size - 1] / word_bits) - ids[0] / word_bits + 1
  claim unpacked(counting(ids[0] / word_bits, result.size), result) == ids

  first = ids[0] / word_bits
  var words = List.filled(Int(ids[ids.size - 1] / word_bits - first) + 1, u64(0))
  var marks = [u8(0); window_ids], rest = ids
  while rest.size > 0 {
    spec done = ids.size - rest.size

    invariant every at in 0..words.size { is_word_for(ids[..done], first + at, words[at]) }

    size = window_size(rest)
    window = rest[..size]
    spec before = words
    mark(window, edit marks)
    low = window[0] / word_bits
    for number in low..window[size - 1] / word_bits + 1 {
      invariant are_marks(marks, window, number) and words.size == before.size
      invariant every at in 0..words.size {
        if low <= first + at < number {
          is_word_for(window, first + at, words[at])
        } else {
          words[at] == before[at]
        }
      }

      words[number - first] = take_word(proof_only(window), edit marks, u32(number))
    }

    proof add_window(ids, done, size, first, before, words)
    rest = rest[size..]
  }

  proof consecutive_unpack(ids, words)
  words
}

// Returns the numbers of the `word_count` words that have any of these ids, and those words.
pub simd fn pack_listed(ids: [u32], word_count: Size) -> (List<u32>, List<u64>) {
  proved require is_ascending(ids)
  claim is_packed(result.0, result.1, ids)

  var numbers = List.filled(word_count, u32(0)), words = List.filled(word_count, u64(0))
  var marks = [u8(0); window_ids], rest = ids, count: Size = 0
  while rest.size > 0 {
    spec done = ids.size - rest.size

    invariant is_rest(rest, ids) and is_clear(marks)
    invariant is_packed(numbers[..count], words[..count], ids[..done])

    spec before = count
    var size = window_size(rest)
    if size >= 2 * window_words {
      count += pack_window(rest[..size], edit marks, edit numbers[count..], edit words[count..])
    } else {
      size = end_of_word(rest, 2 * window_words)
      count += pack_singly(rest[..size], edit numbers[count..], edit words[count..])
    }

    proof pack_more(numbers[..count], words[..count], before, ids[..done + size], done)
    rest = rest[size..]
  }

  if count != word_count { panic("the words were counted") }
  (numbers, words)
}

// Whether these are just the words that have any of the ids, with their numbers.
pub spec fn is_packed(numbers: [u32], words: [u64], ids: [u32]) -> Bool {
  numbers.size == words.size
    and are_numbers(numbers)
    and unpacked(numbers, words) == ids
    and every word in words { word != 0 }
}

// How many of the ids are in the first one's window.
inline fn window_size(ids: [u32]) -> Size {
  proved require ids.size > 0, is_ascending(ids)
  claim 0 < result <= ids.size and is_window(ids[..result]) and starts_word(ids, result)

  proof if ids.size > window_ids { model.ids_spread(ids, 0, window_ids) }
  ids.first_items(window_ids).partition_point(id => id / window_ids == ids[0] / window_ids)
}

// Returns the first position from `from` on that starts a word, or else the list's size.
inline fn end_of_word(ids: [u32], from: Size) -> Size {
  require from > 0
  proved require ids.size > 0
  claim 0 < result <= ids.size and starts_word(ids, result)

  var at = min(from, ids.size)
  while at < ids.size and ids[at] / word_bits == ids[at - 1] / word_bits { at += 1 }
  at
}

// Marks a byte for each id of one window.
inline fn mark(ids: [u32], edit marks: [u8; window_ids]) {
  proved require is_window(ids), is_clear(marks)
  claim are_marks(marks, ids, ids[0] / word_bits)

  var at: Size = 0
  while at + 8 <= ids.size {
    invariant at <= ids.size and has_marked(marks, ids, at)

    for k in 0..8 {
      invariant has_marked(marks, ids, at + k)

      marks[ids[at + k] % window_ids] = 1
    }

    at += 8
  }

  for id in ids[at..] { marks[id % window_ids] = 1 }
}

// Gathers the 64 marks of one word at once, and clears them again.
inline fn take_word(ids: ProofOnly<List<u32>>, edit marks: [u8; window_ids], number: u32) -> u64 {
  proved require is_window(ids), are_marks(marks, ids, number)
  proved require ids[0] / word_bits <= number <= ids[ids.size - 1] / word_bits
  claim is_word_for(ids, number, result) and are_marks(marks, ids, number + 1)

  start = Int(number % window_words) * word_bits
  word = masks.bitmask_x64(bit => marks[start + bit] != 0)
  for bit in 0..word_bits { marks[start + bit] = 0 }
  word
}

// This and `pack_singly` write the words that have any of the ids, and return how many there are.
inline fn pack_window(
  ids: [u32],
  edit marks: [u8; window_ids],
  edit numbers: [u32],
  edit words: [u64],
) -> Size {
  proved require is_window(ids), is_clear(marks)
  claim is_clear(marks)
  claim result <= min(numbers.size, words.size)
    and is_packed(numbers[..result], words[..result], ids)

  var count: Size = 0
  mark(ids, edit marks)
  for number in ids[0] / word_bits..ids[ids.size - 1] / word_bits + 1 {
    // The words below this number are written, and the ids of the others are still marked.
    invariant are_marks(marks, ids, number) and count <= min(numbers.size, words.size)
    invariant is_packed_below(numbers[..count], words[..count], ids, number)

    word = take_word(proof_only(ids), edit marks, u32(number))
    proof pack_word(numbers[..count], words[..count], ids, u32(number), word)
    (numbers[count], words[count]) = (u32(number), word)
    count += Int(word != 0)
  }

  proof all_packed(numbers[..count], words[..count], ids, ids[ids.size - 1] / word_bits + 1)
  count
}

// Writes the word so far after every id, so that there's no branch to mispredict.
inline fn pack_singly(ids: [u32], edit numbers: [u32], edit words: [u64]) -> Size {
  proved require ids.size > 0, is_ascending(ids)
  claim result <= min(numbers.size, words.size)
    and is_packed(numbers[..result], words[..result], ids)

  var at: Size = 0, number = ids[0] / word_bits, word: u64 = 0
  for done, id in ids {
    invariant if done == 0 {
      at == 0 and word == 0
    } else {
      at < min(numbers.size, words.size)
        and numbers[at] == number
        and words[at] == word
        and word != 0
    }

    invariant is_packed_below(numbers[..at], words[..at], ids, number)

    is_new = id / word_bits != number
    proof add_bit(ids, done, number, word)
    number = id / word_bits
    at += Int(is_new)
    word = (word & (u64(is_new) -% 1)) | (u64(1) << (id % word_bits))
    (numbers[at], words[at]) = (number, word)
  }

  proof all_packed(numbers[..at + 1], words[..at + 1], ids, number + 1)
  at + 1
}

// These write the words' ids to the start of `out`, and return how many there are. What they leave
// in the rest of `out` means nothing.
pub simd fn unpack_consecutive(first: u32, words: [u64], edit out: [u32]) -> Size {
  spec numbers = counting(first, words.size)
  proved require first + words.size <= number_limit, out.size >= unpacked(numbers, words).size
  claim result <= out.size and out[..result] == unpacked(numbers, words)
  claim never panics

  unpack(proof_only(numbers), words, edit out, at => u32(first + at))
}

pub simd fn unpack_listed(numbers: [u32], words: [u64], edit out: [u32]) -> Size {
  require numbers.size == words.size
  proved require every number in numbers { number < number_limit }
  proved require out.size >= unpacked(numbers, words).size
  claim result <= out.size and out[..result] == unpacked(numbers, words)
  claim never panics

  unpack(proof_only(numbers), words, edit out, at => numbers[at])
}

// `number_at` gives the items of `numbers`, which needn't be in memory.
inline fn unpack(
  numbers: ProofOnly<List<u32>>,
  words: [u64],
  edit out: [u32],
  number_at: fn(Int) -> u32,
) -> Size {
  proved require numbers.size == words.size, out.size >= unpacked(numbers, words).size
  proved require every at in 0..words.size {
    number_at(at) == numbers[at] and numbers[at] < number_limit
  }

  claim result <= out.size and out[..result] == unpacked(numbers, words)

  var count: Size = 0, start: Size = 0
  while start + row_size <= words.size {
    invariant start <= words.size and count <= out.size
    invariant out[..count] == unpacked(numbers[..start], words[..start])

    proof bit_model.unpack_more(numbers, words, start, start + row_size)
    proof bit_model.unpacked_prefix(numbers, words, start + row_size)
    count += unpack_row(
      proof_only(numbers[start..start + row_size]),
      words[start..start + row_size],
      edit out[count..],
      k => number_at(start + k) * word_bits,
    )
    start += row_size
  }

  for at in start..words.size {
    invariant count <= out.size and out[..count] == unpacked(numbers[..at], words[..at])

    proof bit_model.unpack_one_more(numbers, words, at)
    proof bit_model.unpacked_prefix(numbers, words, at + 1)
    count += write_singly(words[at], number_at(at) * word_bits, edit out[count..])
  }

  count
}

inline fn unpack_row(
  numbers: ProofOnly<List<u32>>,
  row: [u64],
  edit out: [u32],
  first_id_at: fn(Int) -> u32,
) -> Size {
  require row.size == row_size
  proved require numbers.size == row_size, out.size >= unpacked(numbers, row).size
  proved require every k in 0..row_size { first_id_at(k) == first_id_of(numbers[k]) }
  claim result <= out.size and out[..result] == unpacked(numbers, row)

  var sizes = [u8(0); row_size], total: u16 = 0, count: Size = 0
  for k in 0..row_size { sizes[k] = u8(row[k].count_ones()) }
  prove are_sizes(sizes, row)
  used = words_above(sizes, 0)
  proof bit_model.unpacked_prefix(numbers, row, row_size)
  proof if used == 0 { bit_model.skip_empty_words(numbers, row, 0, row_size) }
  if used == 0 { return 0 }
  for k in 0..row_size {
    invariant total == ids_before(row, k) and total <= word_bits * k

    total +%= sizes[k]
  }

  // The next row is likely to fill about as much of `out` again.
  for ahead in 0..Int(total) by 16 { out.prefetch(Int(total) + 64 + ahead) }

  // The other ways write up to 16 ids more than there are.
  if total <= few_ids or Int(total) + 16 > out.size {
    var left = used
    spec var done = 0
    while left != 0 {
      invariant are_left(left, used, done)
      invariant count <= out.size and out[..count] == unpacked(numbers[..done], row[..done])

      k = masks.first_set_bit(left)
      proof bit_model.skip_empty_words(numbers, row, done, k)
      proof bit_model.unpack_one_more(numbers, row, k)
      proof bit_model.unpacked_prefix(numbers, row, k + 1)
      count += write_singly(row[k], first_id_at(k), edit out[count..])
      left = masks.clear_first_set_bit(left)
      spec done = k + 1
    }

    proof bit_model.skip_empty_words(numbers, row, done, row_size)
  } else if words_above(sizes, 4).count_ones() <= few_words {
    write_side_by_side<1, 4>(numbers, row, sizes, edit out, first_id_at)
  } else if words_above(sizes, 8).count_ones() <= few_words {
    write_side_by_side<1, 8>(numbers, row, sizes, edit out, first_id_at)
  } else if words_above(sizes, 16).count_ones() <= few_words {
    write_side_by_side<2, 8>(numbers, row, sizes, edit out, first_id_at)
  } else {
    var left = used
    spec var done = 0
    while left != 0 {
      invariant are_left(left, used, done)
      invariant count <= out.size and out[..count] == unpacked(numbers[..done], row[..done])

      k = masks.first_set_bit(left)
      proof bit_model.skip_empty_words(numbers, row, done, k)
      proof bit_model.unpack_one_more(numbers, row, k)
      proof bit_model.unpacked_prefix(numbers, row, k + 1)
      write_by_bytes(row[k], first_id_at(k), edit out[count..count + sizes[k] + 8])
      count += sizes[k]
      left = masks.clear_first_set_bit(left)
      spec done = k + 1
    }

    proof bit_model.skip_empty_words(numbers, row, done, row_size)
  }

  total
}

// Returns a bit for each word that has more than `limit` ids.
inline fn words_above(sizes: [u8; row_size], limit: u8) -> u64 {
  claim every k in 0..row_size { has_bit(result, k) == (sizes[k] > limit) }

  masks.bitmask_x64(k => sizes[k] > limit)
}

inline fn write_singly(word: u64, first_id: u32, edit out: [u32]) -> Size {
  proved require out.size >= word.count_ones()
  claim result == word.count_ones() and out[..result] == word_ids(first_id, word)
  claim out[result..] == (old out)[result..]
  claim never panics

  var count: Size = 0, left = word
  while left != 0 {
    invariant left == without_lowest(word, count) and count + left.count_ones() == word.count_ones()
    invariant every n in 0..count { out[n] == first_id | u32(nth_bit(word, n)) }

    proof bit_model.clearing_lowest(left)
    out[count] = first_id | u32(masks.first_set_bit(left))
    count += 1
    left = masks.clear_first_set_bit(left)
  }

  count
}

// Returns the positions of each word's lowest `n` bits, a byte for each, and clears those bits.
inline fn take_lowest<n>(edit left: [u64; 8]) -> [u64; 8] {
  proved require 0 <= n <= 8
  claim every k in 0..8 { left[k] == without_lowest((old left)[k], n) }
  claim every k in 0..8 {
    every round in 0..n { byte_of(result[k], round) == nth_bit((old left)[k], round) }
  }

  claim never panics

  var found = [u64(0); 8]
  for round in 0..n {
    invariant every k in 0..8 { left[k] == without_lowest((old left)[k], round) }
    invariant every k in 0..8 { has_lowest(found[k], (old left)[k], round) }

    spec found_before = found
    spec left_before = left
    for k in 0..8 { found[k] |= u64(left[k].trailing_zeros()) <<% (8 * round) }
    prove every k in 0..8 { has_lowest(found[k], (old left)[k], round + 1) } by {
      one_more_lowest(found_before[k], (old left)[k], round)
    }

    for k in 0..8 { left[k] &= left[k] -% 1 }
  }

  found
}

// Finds the lowest `sets * n` bits of all the words at once, and leaves the other bits in `rest`.
// In each set, a word has 8 bytes, for the positions of `n` of its bits.
inline fn find_lowest<sets, n>(
  row: [u64],
  edit positions: [[u8; 8 * row_size]; sets],
  edit rest: [u64; row_size],
) {
  require row.size == row_size
  proved require 0 <= n <= 8
  claim every at in 0..row_size { rest[at] == without_lowest(row[at], sets * n) }
  claim every set in 0..sets { has_positions(positions[set], row, row_size, set * n, n) }
  claim never panics

  for start in 0..row_size by 8 {
    invariant every at in 0..start { rest[at] == without_lowest(row[at], sets * n) }
    invariant every set in 0..sets { has_positions(positions[set], row, start, set * n, n) }

    var left = [u64(0); 8]
    for k in 0..8 { left[k] = row[start + k] }
    for set in 0..sets {
      invariant every k in 0..8 { left[k] == without_lowest(row[start + k], set * n) }
      invariant every other in 0..sets {
        has_positions(
          positions[other],
          row,
          if other < set { start + 8 } else { start },
          other * n,
          n,
        )
      }

      found = take_lowest<n>(edit left)
      prove every k in 0..8 { left[k] == without_lowest(row[start + k], set * n + n) } by {
        bit_model.clearing_twice(row[start + k], set * n, n)
      }

      prove every k in 0..8 {
        every round in 0..n {
          byte_of(found[k], round) == nth_bit(row[start + k], set * n + round)
        }
      } by {
        bit_model.clearing_twice(row[start + k], set * n, round)
      }

      for k in 0..8 {
        invariant has_positions(positions[set], row, start + k, set * n, n)

        positions[set].store_le64(8 * (start + k), found[k])
      }
    }

    for k in 0..8 { rest[start + k] = left[k] }
  }
}

// Writes `sets * n` ids for each word, and keeps as many as the word has. Any that a word has
// beyond those are filled in afterward.
inline fn write_side_by_side<sets, n>(
  numbers: ProofOnly<List<u32>>,
  row: [u64],
  sizes: [u8; row_size],
  edit out: [u32],
  first_id_at: fn(Int) -> u32,
) {
  require row.size == row_size
  spec answer = unpacked(numbers, row)
  proved require 0 <= n <= 8, 0 <= sets <= 2
  proved require numbers.size == row_size, are_sizes(sizes, row), out.size >= answer.size + 16
  proved require every k in 0..row_size { first_id_at(k) == first_id_of(numbers[k]) }
  claim out[..answer.size] == answer

  var positions = [[u8(0); 8 * row_size]; sets], rest = [u64(0); row_size]
  find_lowest<sets, n>(row, edit positions, edit rest)

  var count: Size = 0, starts = [u32(0); row_size]
  for at in 0..row_size {
    invariant count == ids_before(row, at) and count <= word_bits * at
    invariant every done in 0..at { starts[done] == ids_before(row, done) }
    invariant are_placed(out, numbers, row, at, sets * n, 0)

    proof bit_model.place_of_word(numbers, row, at)
    spec before = out
    first_id = first_id_at(at)
    edit room = out[count..count + sets * n]
    for set in 0..sets {
      invariant every k in 0..set * n { room[k] == first_id | u32(nth_bit(row[at], k)) }

      var ids = [u32(0); n]
      for k in 0..n { ids[k] = first_id | u32(positions[set][8 * at + k]) }
      prove every k in 0..n { ids[k] == first_id | u32(nth_bit(row[at], set * n + k)) }
      for k in 0..n { room[set * n + k] = ids[k] }
    }

    proof place_lowest(before, out, numbers, row, at, sets * n)
    starts[at] = u32(count)
    count += sizes[at]
  }

  crowded = words_above(sizes, u8(sets * n))
  var left = crowded
  spec var done = 0
  while left != 0 {
    invariant are_left(left, crowded, done)
    invariant are_placed(out, numbers, row, row_size, sets * n, done)

    at = masks.first_set_bit(left)
    proof bit_model.place_of_word(numbers, row, at)
    proof bit_model.bits_left(row[at], sets * n)
    spec before = out
    _ = write_singly(rest[at], first_id_at(at), edit out[Int(starts[at]) + sets * n..])
    proof place_rest(before, out, numbers, row, done, at, sets * n)
    left = masks.clear_first_set_bit(left)
    spec done = at + 1
  }

  proof all_placed(out, numbers, row, done, sets * n)
}

// Writes eight ids for each byte, and keeps as many as the byte has.
inline fn write_by_bytes(word: u64, first_id: u32, edit out: [u32]) {
  proved require first_id % word_bits == 0, out.size >= word.count_ones() + 8
  claim out[..word.count_ones()] == word_ids(first_id, word)
  claim never panics

  var first_ids = [first_id; 8], count: Size = 0
  for place in 0..8 {
    invariant every k in 0..8 { first_ids[k] == first_id +% u32(8 * place) }
    invariant count == low_bytes(word, place).count_ones() and count <= word.count_ones()
    invariant out[..count] == word_ids(first_id, low_bytes(word, place))

    byte = u8.wrap(word >> (8 * place))
    proof one_more_byte(word, first_id, place)
    spec own = word_ids(first_id + u32(8 * place), byte)
    prove every k in 0..byte.count_ones() { bit_positions.of[byte][k] == nth_bit(byte, k) }
    var ids = [u32(0); 8]
    for k in 0..8 { ids[k] = first_ids[k] | u32(bit_positions.of[byte][k]) }
    prove every k in 0..byte.count_ones() { ids[k] == own[k] }
    for k in 0..8 { first_ids[k] +%= 8 }
    edit room = out[count..count + 8]
    for k in 0..8 { room[k] = ids[k] }
    prove every k in 0..8 { out[count + k] == ids[k] }
    prove out[count..count + own.size] == own
    count += byte.count_ones()
  }
}
