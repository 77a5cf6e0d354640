// What a list's text means. The claims about reading a list are stated in these terms.
import ./model { is_ascending }

// A space, a tab, a line feed, a vertical tab, a form feed or a carriage return.
pub spec fn separates(byte: u8) -> Bool { byte is ' ' | '\t' | '\n' | 0x0b | 0x0c | '\r' }

// Where the run of whitespace from `from` ends.
pub spec fn end_of_gap(text: [u8], from: Int) -> Int {
  require 0 <= from <= text.size
  claim from <= result <= text.size and (result == text.size or not separates(text[result]))
  claim every at in from..result { separates(text[at]) }
  decreases text.size - from

  if from == text.size or not separates(text[from]) { return from }
  end_of_gap(text, from + 1)
}

// Where the run of other bytes from `from` ends.
pub spec fn end_of_word(text: [u8], from: Int) -> Int {
  require 0 <= from <= text.size
  claim from <= result <= text.size and (result == text.size or separates(text[result]))
  claim every at in from..result { not separates(text[at]) }
  decreases text.size - from

  if from == text.size or separates(text[from]) { return from }
  end_of_word(text, from + 1)
}

pub spec fn words_in(text: [u8]) -> List<List<u8>> {
  decreases text.size

  start = end_of_gap(text, 0)
  if start == text.size { return [] }
  end = end_of_word(text, start + 1)
  [text[start..end]] + words_in(text[end..])
}

// Whether the word is a decimal number that fits in 32 bits.
pub spec fn is_id(word: [u8]) -> Bool {
  word.size > 0
    and (every byte in word { '0' <= byte <= '9' })
    and value_of_digits(word, 10) < 1 << 32
}

pub spec fn has_only_ids(text: [u8]) -> Bool {
  opaque

  every word in words_in(text) { is_id(word) }
}

// The number that each word stands for, if it's an id.
pub spec fn numbers_in(text: [u8]) -> [u32] {
  opaque

  words_in(text).map(word => u32.wrap(value_of_digits(word, 10)))
}

pub spec fn never_descends(numbers: [u32]) -> Bool {
  every later in 0..numbers.size {
    every earlier in 0..later { numbers[earlier] <= numbers[later] }
  }
}

// Whether the text is a valid list.
pub spec fn is_list(text: [u8]) -> Bool { has_only_ids(text) and never_descends(numbers_in(text)) }

// Whether `ids` has each of the numbers once, in order.
pub spec fn is_set_of(ids: [u32], numbers: [u32]) -> Bool {
  is_ascending(ids) and every id: u32 { ids.has(id) == numbers.has(id) }
}

// Whether the text is a valid list, and these are its ids.
pub spec fn is_list_of(text: [u8], ids: [u32]) -> Bool {
  is_list(text) and is_set_of(ids, numbers_in(text))
}

// Whether this position isn't in the middle of a word.
pub spec fn is_cut(text: [u8], at: Int) -> Bool {
  0 <= at <= text.size
    and (at == 0 or at == text.size or separates(text[at]) or separates(text[at - 1]))
}

// Where a piece that's read from `start` really begins.
pub spec fn cut_at(text: [u8], start: Int) -> Int {
  claim is_cut(text, result)

  if start <= 0 { 0 } else { end_of_word(text, min(start, text.size)) }
}

pub proof fn words_of_parts(text: [u8], at: Int) {
  require is_cut(text, at)
  claim words_in(text) == words_in(text[..at]) + words_in(text[at..])
  decreases text.size

  start = end_of_gap(text, 0)
  if start < at {
    end = end_of_word(text, start + 1)
    words_of_parts(text[end..], at - end)
  }
}

// Text can be read in two parts.
pub proof fn read_in_parts(text: [u8], at: Int) {
  require is_cut(text, at)
  claim has_only_ids(text) == (has_only_ids(text[..at]) and has_only_ids(text[at..]))
  claim numbers_in(text) == numbers_in(text[..at]) + numbers_in(text[at..])

  words_of_parts(text, at)
}

pub proof fn read_more(text: [u8], from: Int, to: Int) {
  require from <= to <= text.size, is_cut(text, from)
  claim has_only_ids(text[..to]) == (has_only_ids(text[..from]) and has_only_ids(text[from..to]))
  claim numbers_in(text[..to]) == numbers_in(text[..from]) + numbers_in(text[from..to])

  read_in_parts(text[..to], from)
}

// The text is `gap` bytes of whitespace, and then one word.
pub proof fn read_word(text: [u8], gap: Int) {
  require 0 <= gap < text.size, every at in 0..text.size { separates(text[at]) == (at < gap) }
  claim has_only_ids(text) == is_id(text[gap..])
  claim numbers_in(text) == [u32.wrap(value_of_digits(text[gap..], 10))]

  prove end_of_gap(text, 0) == gap and end_of_word(text, gap + 1) == text.size
}

// Two lists can be joined if the second doesn't start below the first one's end.
pub proof fn join_numbers(ids: [u32], numbers: [u32], more_ids: [u32], more: [u32]) {
  require is_set_of(ids, numbers), is_set_of(more_ids, more)
  claim never_descends(numbers + more)
    == (never_descends(numbers)
      and never_descends(more)
      and (ids.size == 0 or more_ids.size == 0 or ids[ids.size - 1] <= more_ids[0]))
}

// A mistake in any part of a text makes all of it invalid.
pub proof fn part_of_list(text: [u8], from: Int, to: Int) {
  require from <= to, is_cut(text, from), is_cut(text, to)
  claim if is_list(text) { is_list(text[..to]) and is_list(text[from..to]) }

  read_in_parts(text, to)
  read_more(text, from, to)
}
