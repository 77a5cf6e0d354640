// Converts between ascending ids and the words of a bitset. Bit b of a word stands for the id
// `number * word_bits + b`. The words' numbers are either consecutive or listed.
import masks

pub const word_bits = 64

// Dense ids are packed a window of the id range at a time.
const window_words = 256
const window_ids = window_words * word_bits

// Words are unpacked a row at a time, each in the way that suits its density.
const row_size = 64

// In a row, this many ids are quickest written singly, and this many words can be left for later.
const few_ids = 20
const few_words = 4

// The positions of each byte's set bits, lowest first.
const bit_positions: List<[u8; 8]> = List.filled_by(256, byte => positions_in(u64(byte)))

pub fn positions_in(byte: u64) -> [u8; 8] {
  var positions = [u8(0); 8], left = byte
  for k in 0..byte.count_ones() {
    positions[k] = u8(masks.first_set_bit(left))
    left = masks.clear_first_set_bit(left)
  }

  positions
}

// How many words have any of these ids.
pub simd fn count_words(ids: [u32]) -> Size {
  var count: Size = Int(ids.size > 0), at: Size = 0
  while at + 32 < ids.size {
    count += masks.bitmask_x32(k => ids[at + k] ^ ids[at + k + 1] >= word_bits).count_ones()
    at += 32
  }

  for last in at + 1..ids.size { count += Int(ids[last - 1] ^ ids[last] >= word_bits) }
  count
}

pub simd fn count_ids(words: [u64]) -> Size { words.sum(word => word.count_ones()) }

// Returns every word from the first id's to the last id's.
pub simd fn pack_consecutive(ids: [u32]) -> List<u64> {
  require ids.size > 0

  first = ids[0] / word_bits
  var words = List.filled(Int(ids[ids.size - 1] / word_bits - first) + 1, u64(0))
  var marks = [u8(0); window_ids], rest = ids
  while rest.size > 0 {
    size = window_size(rest)
    pack_window(rest[..size], edit marks, (number, word) => { words[number - first] = word })
    rest = rest[size..]
  }

  words
}

// Returns the numbers of the `word_count` words that have any of these ids, and those words.
pub simd fn pack_listed(ids: [u32], word_count: Size) -> (List<u32>, List<u64>) {
  var numbers = List.filled(word_count, u32(0)), words = List.filled(word_count, u64(0))
  var marks = [u8(0); window_ids], rest = ids, count: Size = 0
  while rest.size > 0 {
    var size = window_size(rest)
    if size >= 2 * window_words {
      pack_window(rest[..size], edit marks, (number, word) => {
        (numbers[count], words[count]) = (number, word)
        count += Int(word != 0)
      })
    } else {
      size = end_of_word(rest, 2 * window_words)
      count += pack_singly(rest[..size], edit numbers[count..], edit words[count..])
    }

    rest = rest[size..]
  }

  (numbers, words)
}

// How many of the ids are in the first one's window.
inline fn window_size(ids: [u32]) -> Size {
  ids.first_items(window_ids).partition_point(id => id / window_ids == ids[0] / window_ids)
}

// Returns the first position from `from` on that starts a word, or else the list's size.
inline fn end_of_word(ids: [u32], from: Size) -> Size {
  require from > 0

  var at = min(from, ids.size)
  while at < ids.size and ids[at] / word_bits == ids[at - 1] / word_bits { at += 1 }
  at
}

// Marks a byte for each id of one window, and then gathers 64 marks at once, which it clears again.
inline fn pack_window(ids: [u32], edit marks: [u8; window_ids], add_word: fn(u32, u64)) {
  var at: Size = 0
  while at + 8 <= ids.size {
    for k in 0..8 { marks[ids[at + k] % window_ids] = 1 }
    at += 8
  }

  for id in ids[at..] { marks[id % window_ids] = 1 }
  for number in ids[0] / word_bits..=ids[ids.size - 1] / word_bits {
    start = Int(number % window_words) * word_bits
    word = masks.bitmask_x64(bit => marks[start + bit] != 0)
    for bit in 0..word_bits { marks[start + bit] = 0 }
    add_word(u32(number), word)
  }
}

// Writes the word so far after every id, so that there's no branch to mispredict.
inline fn pack_singly(ids: [u32], edit numbers: [u32], edit words: [u64]) -> Size {
  var at: Size = 0, number = ids[0] / word_bits, word: u64 = 0
  for id in ids {
    is_new = id / word_bits != number
    number = id / word_bits
    at += Int(is_new)
    word = (word & (u64(is_new) -% 1)) | (u64(1) << (id % word_bits))
    (numbers[at], words[at]) = (number, word)
  }

  at + 1
}

// These write the words' ids to the start of `out`, and return how many there are. What they leave
// in the rest of `out` means nothing.
pub simd fn unpack_consecutive(first: u32, words: [u64], edit out: [u32]) -> Size {
  unpack(words, edit out, at => u32(first + at))
}

pub simd fn unpack_listed(numbers: [u32], words: [u64], edit out: [u32]) -> Size {
  require numbers.size == words.size

  unpack(words, edit out, at => numbers[at])
}

inline fn unpack(words: [u64], edit out: [u32], number_at: fn(Int) -> u32) -> Size {
  var count: Size = 0, start: Size = 0
  while start + row_size <= words.size {
    count += unpack_row(
      words[start..start + row_size],
      edit out[count..],
      k => number_at(start + k) * word_bits,
    )
    start += row_size
  }

  for at in start..words.size {
    count += write_singly(words[at], number_at(at) * word_bits, edit out[count..])
  }

  count
}

inline fn unpack_row(row: [u64], edit out: [u32], first_id_at: fn(Int) -> u32) -> Size {
  require row.size == row_size

  var sizes = [u8(0); row_size], total: u16 = 0, count: Size = 0
  for k in 0..row_size { sizes[k] = u8(row[k].count_ones()) }
  used = words_above(sizes, 0)
  if used == 0 { return 0 }
  for k in 0..row_size { total +%= sizes[k] }

  // The next row is likely to fill about as much of `out` again.
  for ahead in 0..Int(total) by 16 { out.prefetch(Int(total) + 64 + ahead) }

  // The other ways write up to 16 ids more than there are.
  if total <= few_ids or Int(total) + 16 > out.size {
    visit(used, k => {
      count += write_singly(row[k], first_id_at(k), edit out[count..])
    })
  } else if words_above(sizes, 4).count_ones() <= few_words {
    write_side_by_side<1, 4>(row, sizes, edit out, first_id_at)
  } else if words_above(sizes, 8).count_ones() <= few_words {
    write_side_by_side<1, 8>(row, sizes, edit out, first_id_at)
  } else if words_above(sizes, 16).count_ones() <= few_words {
    write_side_by_side<2, 8>(row, sizes, edit out, first_id_at)
  } else {
    visit(used, k => {
      write_by_bytes(row[k], first_id_at(k), edit out[count..count + sizes[k] + 8])
      count += sizes[k]
    })
  }

  total
}

// Returns a bit for each word that has more than `limit` ids.
inline fn words_above(sizes: [u8; row_size], limit: u8) -> u64 {
  masks.bitmask_x64(k => sizes[k] > limit)
}

inline fn visit(mask: u64, f: fn(Int)) {
  var left = mask
  while left != 0 {
    f(masks.first_set_bit(left))
    left = masks.clear_first_set_bit(left)
  }
}

inline fn write_singly(word: u64, first_id: u32, edit out: [u32]) -> Size {
  var count: Size = 0
  visit(word, bit => {
    out[count] = first_id | u32(bit)
    count += 1
  })

  count
}

// Finds the lowest `sets * n` bits of all the words at once. It writes that many ids for each word,
// and keeps as many as the word has. Any that a word has beyond those are filled in afterward.
inline fn write_side_by_side<sets, n>(
  row: [u64],
  sizes: [u8; row_size],
  edit out: [u32],
  first_id_at: fn(Int) -> u32,
) {
  require row.size == row_size

  // In each set, a word has 8 bytes, for the positions of `n` of its bits.
  var positions = [[u8(0); 8 * row_size]; sets], rest = [u64(0); row_size]
  for start in 0..row_size by 8 {
    var left = [u64(0); 8]
    for k in 0..8 { left[k] = row[start + k] }
    for set in 0..sets {
      var found = [u64(0); 8]
      for round in 0..n {
        for k in 0..8 { found[k] |= u64(left[k].trailing_zeros()) <<% (8 * round) }
        for k in 0..8 { left[k] &= left[k] -% 1 }
      }

      for k in 0..8 { positions[set].store_le64(8 * (start + k), found[k]) }
    }

    for k in 0..8 { rest[start + k] = left[k] }
  }

  var count: Size = 0, starts = [u32(0); row_size]
  for at in 0..row_size {
    first_id = first_id_at(at)
    edit room = out[count..count + sets * n]
    for set in 0..sets {
      var ids = [u32(0); n]
      for k in 0..n { ids[k] = first_id | u32(positions[set][8 * at + k]) }
      for k in 0..n { room[set * n + k] = ids[k] }
    }

    starts[at] = u32(count)
    count += sizes[at]
  }

  visit(words_above(sizes, u8(sets * n)), at => {
    _ = write_singly(rest[at], first_id_at(at), edit out[Int(starts[at]) + sets * n..])
  })
}

// Writes eight ids for each byte, and keeps as many as the byte has.
inline fn write_by_bytes(word: u64, first_id: u32, edit out: [u32]) {
  var first_ids = [first_id; 8], count: Size = 0
  for place in 0..8 {
    byte = u8.wrap(word >> (8 * place))
    var ids = [u32(0); 8]
    for k in 0..8 { ids[k] = first_ids[k] | u32(bit_positions[byte][k]) }
    for k in 0..8 { first_ids[k] +%= 8 }
    edit room = out[count..count + 8]
    for k in 0..8 { room[k] = ids[k] }
    count += byte.count_ones()
  }
}
