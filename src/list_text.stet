// The text of a list: decimal ids in ascending order, with whitespace between them.
import ./model { is_ascending }
import ./number_runs
import ./order

pub table Problem | message: LogLine {
  not_an_id       | "expected an id from 0 to 4294967295"
  out_of_order    | "the ids aren't in ascending order"
}

pub data InvalidList { line_number: Int, problem: Problem }

// Reads a word at a time. This defines the format, and finds the line that a mistake is on. A
// repeated id counts once.
pub fn plain_parse(text: [u8]) -> List<u32> {
  var ids = List<u32>(), line_number = 0
  for line in text.split('\n') {
    line_number += 1
    for word in line.words() {
      id = parse_id(word) else fail InvalidList { line_number, problem: :not_an_id }
      if ids.last() is some(last) {
        if id < last { fail InvalidList { line_number, problem: :out_of_order } }
        if id == last { continue }
      }

      ids.push(id)
    }
  }

  ids
}

fn parse_id(word: [u8]) -> u32? { u32.of(try word.to_u64()) }

// Replaces `ids` with what `plain_parse` would return. Where that would fail, it returns false.
pub fn scan(text: [u8], edit ids: List<u32>) -> Bool {
  claim if result { is_ascending(ids) }

  ids.clear()
  var at: Size = 0
  while at < text.size {
    at = number_runs.read(text, at, edit ids)

    // The layout changes here, so take enough words singly to get past the change.
    for _ in 0..number_runs.batch_size {
      while at < text.size and text[at].is_space() { at += 1 }
      start = at
      while at < text.size and not text[at].is_space() { at += 1 }
      if at == start { break }
      ids.push(parse_id(text[start..at]) else return false)
    }
  }

  if order.ascends(ids) { return true }
  ids.dedup()
  order.ascends(ids)
}

// Writes ascending ids, one on each line.
pub fn lines(ids: [u32]) -> List<u8> {
  require order.ascends(ids)

  // A line is written 8 bytes at a time, which may go past its end.
  widest = "{ids.last() else 0}".size
  var text = List.filled(ids.size * (widest + 1) + 8, u8(0)), size: Size = 0, rest = ids
  for width in 1..=widest {
    count = rest.partition_point(id => id < 10.pow(width))
    write_lines(rest[..count], width, edit text[size..])
    size += count * (width + 1)
    rest = rest[count..]
  }

  text.truncate(size)
  text
}

// Each of the ids has `width` digits. The digits of a batch are worked out side by side.
simd fn write_lines(ids: [u32], width: Int, edit text: [u8]) {
  require 1 <= width <= 10

  var at: Size = 0, upper = [u32(0); 64], lower = [u32(0); 64]
  for batch in ids.chunks(64) {
    for k, id in batch {
      upper[k] = four_digits(id / 10_000 % 10_000)
      lower[k] = four_digits(id % 10_000)
    }

    for k, id in batch {
      last_eight = u64(upper[k]) | (u64(lower[k]) << 32)
      if width <= 8 {
        text.store_le64(at, last_eight >> (8 * (8 - width)))
      } else {
        text.store_le32(at, four_digits(id / 100_000_000) >> (8 * (12 - width)))
        text.store_le64(at + width - 8, last_eight)
      }

      text[at + width] = '\n'
      at += width + 1
    }
  }
}

// Returns the digits as text, with the first in the lowest byte.
inline fn four_digits(number: u32) -> u32 {
  require number < 10_000

  // Each half holds a number below 100, for which multiplying by 103 / 1024 divides by 10.
  halves = (number / 100) | ((number % 100) << 16)
  tens = ((halves * 103) >> 10) & 0x000f_000f
  tens | ((halves -% tens * 10) <<% 8) | 0x3030_3030
}
