// What the words of a bitset mean. Bit b of a word stands for the id `number * 64 + b`.
import ./model { is_ascending }

// Each word's number is below this.
pub const number_limit = 1 << 26

// What's left of a word once its lowest `count` set bits are cleared.
pub spec fn without_lowest(word: u64, count: Int) -> u64 {
  decreases max(count, 0)

  if count <= 0 { return word }
  left = without_lowest(word, count - 1)
  left & (left -% 1)
}

// The position of the set bit that has `n` others below it.
pub spec fn nth_bit(word: u64, n: Int) -> Int {
  claim 0 <= result <= 64

  without_lowest(word, n).trailing_zeros()
}

// The ids of one word, lowest first, if its bit 0 stands for `first_id`.
pub spec fn word_ids(first_id: u32, word: u64) -> [u32] {
  opaque

  claim result.size == word.count_ones()
  claim every n in 0..result.size { result[n] == first_id | u32(nth_bit(word, n)) }

  range_list(0, word.count_ones()).map(n => first_id | u32(nth_bit(word, n)))
}

pub spec fn first_id_of(number: u32) -> u32 {
  claim result % 64 == 0
  claim if number < number_limit { result == Int(number) * 64 }

  number % number_limit * 64
}

// How many ids the first `count` words have.
pub spec fn ids_before(words: [u64], count: Int) -> Int {
  decreases max(count, 0)
  claim result >= 0

  if 0 < count <= words.size {
    ids_before(words, count - 1) + words[count - 1].count_ones()
  } else {
    0
  }
}

// The ids of each word in turn.
pub spec fn unpacked(numbers: [u32], words: [u64]) -> [u32] {
  opaque

  decreases words.size

  last = words.size - 1
  if last < 0 or numbers.size != words.size { return [] }
  unpacked(numbers[..last], words[..last]) + word_ids(first_id_of(numbers[last]), words[last])
}

// The numbers of `count` consecutive words.
pub spec fn counting(first: u32, count: Int) -> [u32] {
  opaque

  claim result.size == max(count, 0)
  claim every at in 0..count {
    if first + at < 1 << 32 { result[at] == first + at }
  }

  range_list(0, count).map(at => u32.wrap(first + at))
}

pub proof fn clearing_lowest(word: u64) {
  claim (word.count_ones() == 0) == (word == 0)
  claim if word != 0 { (word & (word -% 1)).count_ones() == word.count_ones() - 1 } by bits
  claim if word != 0 {
    word.trailing_zeros() < 64 and has_bit(word, word.trailing_zeros())
  }

  claim every bit in 0..64 {
    has_bit(word & (word -% 1), bit) == (has_bit(word, bit) and bit > word.trailing_zeros())
  }

  claim every bit in 0..word.trailing_zeros() { not has_bit(word, bit) }
}

pub proof fn bits_left(word: u64, count: Int) {
  require count >= 0
  claim without_lowest(word, count).count_ones() == max(word.count_ones() - count, 0)
  decreases count

  if count > 0 {
    bits_left(word, count - 1)
    clearing_lowest(without_lowest(word, count - 1))
  }
}

pub proof fn clearing_twice(word: u64, one: Int, other: Int) {
  require one >= 0, other >= 0
  claim without_lowest(without_lowest(word, one), other) == without_lowest(word, one + other)
  decreases other

  if other > 0 { clearing_twice(word, one, other - 1) }
}

proof fn bits_above(word: u64, n: Int) {
  require 0 <= n < word.count_ones()
  claim nth_bit(word, n) < 64 and has_bit(word, nth_bit(word, n))
  claim every bit in 0..64 {
    has_bit(without_lowest(word, n + 1), bit) == (has_bit(word, bit) and bit > nth_bit(word, n))
  }

  claim every earlier in 0..n { nth_bit(word, earlier) < nth_bit(word, n) }
  claim every bit in 0..nth_bit(word, n) + 1 {
    if has_bit(word, bit) {
      any k in 0..n + 1 { nth_bit(word, k) == bit }
    }
  }

  decreases n

  if n > 0 { bits_above(word, n - 1) }
  bits_left(word, n)
  clearing_lowest(without_lowest(word, n))
}

// `nth_bit` goes through just the set bits, from the lowest up.
pub proof fn bits_in_order(word: u64) {
  claim every n in 0..word.count_ones() {
    nth_bit(word, n) < 64 and has_bit(word, nth_bit(word, n))
  }

  claim every n in 0..word.count_ones() {
    every earlier in 0..n { nth_bit(word, earlier) < nth_bit(word, n) }
  }

  claim every bit in 0..64 {
    if has_bit(word, bit) {
      any n in 0..word.count_ones() { nth_bit(word, n) == bit }
    }
  }

  prove every n in 0..word.count_ones() {
    nth_bit(word, n) < 64
      and has_bit(word, nth_bit(word, n))
      and every earlier in 0..n { nth_bit(word, earlier) < nth_bit(word, n) }
  } by {
    bits_above(word, n)
  }

  clearing_lowest(word)
  if word != 0 {
    bits_above(word, word.count_ones() - 1)
    bits_left(word, word.count_ones())
    clearing_lowest(without_lowest(word, word.count_ones()))
  }
}

pub proof fn or_adds(first_id: u32, bit: Int) {
  require first_id % 64 == 0 and 0 <= bit < 64 or first_id % 8 == 0 and 0 <= bit < 8
  claim first_id | u32(bit) == first_id + bit by bits
}

pub proof fn word_ids_are_its_bits(first_id: u32, word: u64) {
  require first_id % 64 == 0 or first_id % 8 == 0 and word < 256
  claim is_ascending(word_ids(first_id, word))
  claim every id: u32 {
    word_ids(first_id, word).has(id) == has_bit(word, Int(id) - first_id)
  }

  bits_in_order(word)

  ids = word_ids(first_id, word)
  prove every n in 0..word.count_ones() { ids[n] == first_id + nth_bit(word, n) } by {
    or_adds(first_id, nth_bit(word, n))
  }
}

pub proof fn ids_before_grows(words: [u64], one: Int, other: Int) {
  require 0 <= one <= other <= words.size
  claim ids_before(words, one)
    <= ids_before(words, other)
    <= ids_before(words, one) + 64 * (other - one)
  decreases other

  if one < other { ids_before_grows(words, one, other - 1) }
}

pub proof fn unpack_one_more(numbers: [u32], words: [u64], at: Int) {
  require numbers.size == words.size, 0 <= at < words.size
  claim unpacked(numbers[..at + 1], words[..at + 1])
    == unpacked(numbers[..at], words[..at]) + word_ids(first_id_of(numbers[at]), words[at])
}

pub proof fn unpack_more(numbers: [u32], words: [u64], from: Int, to: Int) {
  require numbers.size == words.size, 0 <= from <= to <= words.size
  claim unpacked(numbers[..to], words[..to])
    == unpacked(numbers[..from], words[..from]) + unpacked(numbers[from..to], words[from..to])
  decreases to

  if from < to { unpack_more(numbers, words, from, to - 1) }
}

// The ids of the first `count` words are the start of all the ids.
pub proof fn unpacked_prefix(numbers: [u32], words: [u64], count: Int) {
  require numbers.size == words.size, 0 <= count <= words.size
  claim unpacked(numbers[..count], words[..count]).size == ids_before(words, count)
  claim ids_before(words, count) <= unpacked(numbers, words).size
  claim unpacked(numbers[..count], words[..count])
    == unpacked(numbers, words)[..ids_before(words, count)]
  decreases count

  unpack_more(numbers, words, count, words.size)
  if count > 0 { unpacked_prefix(numbers, words, count - 1) }
}

// Where one word's ids are among all the ids.
pub proof fn place_of_word(numbers: [u32], words: [u64], at: Int) {
  require numbers.size == words.size, 0 <= at < words.size
  claim ids_before(words, at + 1) == ids_before(words, at) + words[at].count_ones()
  claim ids_before(words, at + 1) <= unpacked(numbers, words).size
  claim unpacked(numbers, words)[ids_before(words, at)..ids_before(words, at + 1)]
    == word_ids(first_id_of(numbers[at]), words[at])

  unpacked_prefix(numbers, words, at + 1)
}

pub proof fn skip_empty_words(numbers: [u32], words: [u64], from: Int, to: Int) {
  require numbers.size == words.size, 0 <= from <= to <= words.size
  require every at in from..to { words[at].count_ones() == 0 }
  claim unpacked(numbers[..to], words[..to]) == unpacked(numbers[..from], words[..from])
  decreases to

  if from < to { skip_empty_words(numbers, words, from, to - 1) }
}

pub spec fn are_numbers(numbers: [u32]) -> Bool {
  is_ascending(numbers) and every number in numbers { number < number_limit }
}

// The word that has this number, or 0 if there's none.
pub spec fn word_numbered(numbers: [u32], words: [u64], number: Int) -> u64 {
  opaque

  claim if is_ascending(numbers) and numbers.size == words.size {
    every at in 0..numbers.size {
      if numbers[at] == number { result == words[at] }
    }
  }

  claim result == 0 or any at in 0..numbers.size { numbers[at] == number }

  if numbers.find_where(other => other == number) is some(at) and at < words.size {
    words[at]
  } else {
    0
  }
}

// Whether the id's bit is set.
pub spec fn holds(numbers: [u32], words: [u64], id: u32) -> Bool {
  has_bit(word_numbered(numbers, words, id / 64), id % 64)
}

// Whether the word has a bit for each of the ids with this number, and no other.
pub spec fn is_word_for(ids: [u32], number: Int, word: u64) -> Bool {
  0 <= number < number_limit
    and every bit in 0..64 { has_bit(word, bit) == ids.has(u32(number * 64 + bit)) }
}

proof fn unpacked_ids(numbers: [u32], words: [u64]) {
  require are_numbers(numbers), numbers.size == words.size
  claim is_ascending(unpacked(numbers, words))
  claim every id: u32 {
    unpacked(numbers, words).has(id)
      == any at in 0..words.size { numbers[at] == id / 64 and has_bit(words[at], id % 64) }
  }

  decreases words.size

  if words.size > 0 {
    last = words.size - 1
    lower = unpacked(numbers[..last], words[..last])
    own = word_ids(first_id_of(numbers[last]), words[last])
    unpacked_ids(numbers[..last], words[..last])
    word_ids_are_its_bits(first_id_of(numbers[last]), words[last])
    prove every id in lower { id < first_id_of(numbers[last]) } by { prove lower.has(id) }
    prove every id in own { id >= first_id_of(numbers[last]) } by { prove own.has(id) }
    model.join_ascending(lower, own)
  }
}

// Unpacking gives each id whose bit is set, once and in order.
pub proof fn unpacked_are_held(numbers: [u32], words: [u64]) {
  require are_numbers(numbers), numbers.size == words.size
  claim is_ascending(unpacked(numbers, words))
  claim every id: u32 {
    unpacked(numbers, words).has(id) == holds(numbers, words, id)
  }

  unpacked_ids(numbers, words)
}

// Words unpack to a list if each is the word for its number, and every id has a word.
pub proof fn unpacks_to(numbers: [u32], words: [u64], ids: [u32]) {
  require are_numbers(numbers), numbers.size == words.size, is_ascending(ids)
  require every at in 0..words.size { is_word_for(ids, numbers[at], words[at]) }
  require every id in ids { numbers.has(id / 64) }
  claim unpacked(numbers, words) == ids

  unpacked_ids(numbers, words)

  model.same_ids_are_equal(unpacked(numbers, words), ids)
}

pub proof fn unpacked_size(numbers: [u32], words: [u64]) {
  require numbers.size == words.size
  claim unpacked(numbers, words).size == words.sum(word => word.count_ones())
  decreases words.size

  if words.size > 0 {
    unpacked_size(numbers[..words.size - 1], words[..words.size - 1])
  }
}

pub proof fn first_of_words(numbers: [u32], words: [u64]) {
  require are_numbers(numbers), numbers.size == words.size, words.size > 0, words[0] != 0
  claim words[0].trailing_zeros() < 64
  claim unpacked(numbers, words).size > 0
  claim unpacked(numbers, words)[0] == Int(numbers[0]) * 64 + words[0].trailing_zeros()

  clearing_lowest(words[0])
  place_of_word(numbers, words, 0)
  or_adds(first_id_of(numbers[0]), nth_bit(words[0], 0))
}

proof fn highest_bit(word: u64) {
  require word != 0
  claim word.count_ones() > 0 and nth_bit(word, word.count_ones() - 1) == word.bit_width() - 1

  clearing_lowest(word)
  bits_in_order(word)
  prove has_bit(word, word.bit_width() - 1)
  prove every bit in word.bit_width()..64 { not has_bit(word, bit) }
}

pub proof fn last_of_words(numbers: [u32], words: [u64]) {
  spec last = words.size - 1
  spec ids = unpacked(numbers, words)

  require are_numbers(numbers), numbers.size == words.size, words.size > 0, words[last] != 0

  claim ids.size > 0 and ids[ids.size - 1] == Int(numbers[last]) * 64 + words[last].bit_width() - 1

  highest_bit(words[last])
  or_adds(first_id_of(numbers[last]), words[last].bit_width() - 1)
}
