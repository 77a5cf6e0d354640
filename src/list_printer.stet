// Writes ascending ids as decimal text, many at a time.
import ./order

part proofs/list_printer

// The ids in decimal, one on each line.
pub spec fn text_of(ids: [u32]) -> [u8] {
  decreases ids.size

  last = ids.last() else return []
  text_of(ids[..ids.size - 1]) + signed_decimal(last) + ['\n']
}

pub proof fn text_of_joined(one: [u32], other: [u32]) {
  claim text_of(one + other) == text_of(one) + text_of(other)
  decreases other.size

  if other.size > 0 { text_of_joined(one, other[..other.size - 1]) }
}

// Writes ascending ids, one on each line.
pub fn lines(ids: [u32]) -> List<u8> {
  require order.ascends(ids)
  claim result == text_of(ids)

  // A line is written 8 bytes at a time, which may go past its end.
  widest = "{ids.last() else 0}".size
  proof width_of(ids.last() else 0)
  var text = List.filled(ids.size * (widest + 1) + 8, u8(0)), size: Size = 0, rest = ids
  for width in 1..widest + 1 {
    spec done = ids.size - rest.size

    invariant 0 <= done
      and rest == ids[done..]
      and size <= text.size
      and text[..size] == text_of(ids[..done])
    invariant width == 1 or every id in rest { id >= 10.power(width - 1) }

    limit = 10.pow(width)
    count = rest.partition_point(id => id < limit)
    written = write_lines(rest[..count], width, edit text[size..])
    proof text_of_joined(ids[..done], rest[..count])
    size += written
    rest = rest[count..]
  }

  text.truncate(size)
  text
}

// Each of the ids has `width` digits. The digits of a batch are worked out side by side. Returns
// the size of the lines.
simd fn write_lines(ids: [u32], width: Int, edit text: [u8]) -> Size {
  require 1 <= width <= 10
  proved require every id in ids { has_width(id, width) }
  claim result <= text.size and text[..result] == text_of(ids)

  var at: Size = 0, upper = [u32(0); 64], lower = [u32(0); 64]
  spec var done = 0
  for start in 0..ids.size by 64 {
    invariant done == min(start, ids.size)
      and at <= text.size
      and text[..at] == text_of(ids[..done])

    batch = ids[start..].first_items(64)
    for k, id in batch {
      upper[k] = four_digits(id / 10_000 % 10_000)
      lower[k] = four_digits(id % 10_000)
    }

    for k, id in batch {
      invariant at <= text.size and text[..at] == text_of(ids[..start + k])

      write_line(id, width, upper[k], lower[k], edit text, at)
      at += width + 1
    }

    spec done = start + batch.size
  }

  at
}

inline fn write_line(id: u32, width: Int, upper: u32, lower: u32, edit text: [u8], at: Size) {
  proved require 1 <= width <= 10, has_width(id, width), are_last_eight(upper, lower, id)
  claim at + width < text.size
    and text[..at + width + 1] == (old text)[..at] + signed_decimal(id) + ['\n']

  spec digits = padded(id, 12)
  proof twelve_digits(id, width)
  last_eight = u64(upper) | (u64(lower) << 32)
  prove every k in 0..8 { byte_of(last_eight, k) == digits[4 + k] }
  if width <= 8 {
    proof shifted_bytes(last_eight, 8 - width)
    text.store_le64(at, last_eight >> (8 * (8 - width)))
    prove every k in 0..width { text[at + k] == byte_of(last_eight >> (8 * (8 - width)), k) }
  } else {
    first_four = four_digits(id / 100_000_000)
    text.store_le32(at, first_four >> (8 * (12 - width)))

    text.store_le64(at + width - 8, last_eight)
    prove every k in 0..8 { text[at + width - 8 + k] == byte_of(last_eight, k) }
    prove every k in 0..width { text[at + k] == digits[12 - width + k] }
  }

  text[at + width] = '\n'
}

// Returns the digits as text, with the first in the lowest byte.
inline fn four_digits(number: u32) -> u32 {
  require number < 10_000
  claim are_four_digits(result, number)

  two_pairs_of_digits(number / 100, number % 100)
}

inline fn two_pairs_of_digits(first: u32, second: u32) -> u32 {
  require first < 100, second < 100
  claim byte_of(result, 0) == '0' + first / 10 and byte_of(result, 1) == '0' + first % 10
  claim byte_of(result, 2) == '0' + second / 10 and byte_of(result, 3) == '0' + second % 10

  // Each half holds a number below 100, for which multiplying by 103 / 1024 divides by 10.
  halves = first | (second << 16)
  tens = ((halves * 103) >> 10) & 0x000f_000f
  tens | ((halves -% tens * 10) <<% 8) | 0x3030_3030
}
