// Converts between ascending ids and the words of a bitset. Bit b of a word stands for the id
// `number * word_bits + b`, and only words that have a bit set are kept.
import masks

pub const word_bits = 64

// Dense ids are packed a window of the id range at a time.
const window_words = 256
const window_ids = window_words * word_bits

// Words are unpacked in batches, each in the way that suits its density.
pub const batch_size = 256

// The positions of each byte's set bits, lowest first.
const bit_positions: List<[u8; 8]> = List.filled_by(256, byte => positions_in(u64(byte)))

fn positions_in(byte: u64) -> [u8; 8] {
  var positions = [u8(0); 8], left = byte
  for k in 0..byte.count_ones() {
    positions[k] = u8(masks.first_set_bit(left))
    left = masks.clear_first_set_bit(left)
  }

  positions
}

// Returns the numbers of the words that have any of these ascending ids, and those words.
pub simd fn pack(ids: [u32]) -> (List<u32>, List<u64>) {
  var word_count = u32(ids.size > 0)
  for at in 1..ids.size {
    word_count +%= if ids[at - 1] ^ ids[at] >= word_bits { 1 } else { 0 }
  }

  // `pack_dense` may write one word too many.
  var numbers = List.filled(Int(word_count) + 1, u32(0)), words = List.filled(numbers.size, u64(0))
  var marks = [u8(0); window_ids], rest = ids, count: Size = 0
  while rest.size > 0 {
    window = rest[0] / window_ids
    size = rest.first_items(window_ids).partition_point(id => id / window_ids == window)
    taken = if size >= 2 * window_words { size } else { end_of_word(rest, 2 * window_words) }
    count += if size >= 2 * window_words {
      pack_dense(rest[..taken], edit marks, edit numbers[count..], edit words[count..])
    } else {
      pack_sparse(rest[..taken], edit numbers[count..], edit words[count..])
    }

    rest = rest[taken..]
  }

  numbers.truncate(count)
  words.truncate(count)
  (numbers, words)
}

// Returns the first position from `from` on that starts a word, or else the list's size.
inline fn end_of_word(ids: [u32], from: Size) -> Size {
  require from > 0

  var at = min(from, ids.size)
  while at < ids.size and ids[at] / word_bits == ids[at - 1] / word_bits { at += 1 }
  at
}

// Marks a byte for each id of one window, and then gathers 64 marks at once. It clears them again.
inline fn pack_dense(
  ids: [u32],
  edit marks: [u8; window_ids],
  edit numbers: [u32],
  edit words: [u64],
) -> Size {
  first_number = ids[0] / window_ids * window_words
  var at: Size = 0, count: Size = 0
  while at + 8 <= ids.size {
    for k in 0..8 { marks[ids[at + k] % window_ids] = 1 }
    at += 8
  }

  for id in ids[at..] { marks[id % window_ids] = 1 }
  for place in 0..window_words {
    word = masks.bitmask_x64(bit => marks[place * word_bits + bit] != 0)
    for bit in 0..word_bits { marks[place * word_bits + bit] = 0 }
    (numbers[count], words[count]) = (first_number + u32(place), word)
    count += Int(word != 0)
  }

  count
}

// Writes the word so far after every id, so that there's no branch to mispredict.
inline fn pack_sparse(ids: [u32], edit numbers: [u32], edit words: [u64]) -> Size {
  var at: Size = 0, number = ids[0] / word_bits, word: u64 = 0
  for id in ids {
    is_new = id / word_bits != number
    number = id / word_bits
    at += Int(is_new)
    word = (word & (u64(is_new) -% 1)) | (u64(1) << (id % word_bits))
    (numbers[at], words[at]) = (number, word)
  }

  at + 1
}

// Writes the words' ids to the start of `out`, and returns how many there are. What it leaves in
// the rest of `out` means nothing.
pub simd fn unpack(numbers: [u32], words: [u64], edit out: [u32]) -> Size {
  require numbers.size == words.size

  var count: Size = 0
  for at in 0..words.size by batch_size {
    end = min(at + batch_size, words.size)
    count += unpack_batch(numbers[at..end], words[at..end], edit out[count..])
  }

  count
}

inline fn unpack_batch(numbers: [u32], words: [u64], edit out: [u32]) -> Size {
  require numbers.size == words.size

  total = count_ids(words)
  if total + 8 > out.size {
    // There's no room to write more than the ids themselves.
    unpack_by_bits<1>(numbers, words, edit out)
  } else if 8 * total <= 9 * words.size {
    unpack_by_bits<1>(numbers, words, edit out)
  } else if total <= 3 * words.size {
    unpack_by_bits<4>(numbers, words, edit out)
  } else {
    unpack_by_bytes(numbers, words, edit out)
  }

  total
}

pub inline fn count_ids(words: [u64]) -> Size { words.sum(word => word.count_ones()) }

// Writes `n` ids at a time, whether or not the word has that many left. That saves branches.
inline fn unpack_by_bits<n>(numbers: [u32], words: [u64], edit out: [u32]) {
  require numbers.size == words.size

  var count: Size = 0
  for at, word in words {
    first_id = numbers[at] * word_bits
    var left = word, next = count
    loop {
      edit room = out[next..next + n]
      for k in 0..n {
        room[k] = first_id | u32(masks.first_set_bit(left))
        left = masks.clear_first_set_bit(left)
      }

      if left == 0 { break }
      next += n
    }

    count += word.count_ones()
  }
}

// Writes 8 ids for each byte, and keeps as many as the byte has.
inline fn unpack_by_bytes(numbers: [u32], words: [u64], edit out: [u32]) {
  require numbers.size == words.size

  var count: Size = 0
  for at, word in words {
    var first_ids = [numbers[at] * word_bits; 8]
    for place in 0..8 {
      byte = u8.wrap(word >> (8 * place))
      var ids = [u32(0); 8]
      for k in 0..8 { ids[k] = first_ids[k] | u32(bit_positions[byte][k]) }
      for k in 0..8 { first_ids[k] +%= 8 }
      edit room = out[count..count + 8]
      for k in 0..8 { room[k] = ids[k] }
      count += byte.count_ones()
    }
  }
}
