// Reads a run of decimal numbers that are all laid out alike, many at a time.
//
// In a sorted list, nearly every number has as many digits as the one before, and the same
// whitespace in front. So there's no need to search for its end. A *record* is a number with that
// whitespace. Its last 8 bytes are its *tail*, and any before those are its *head*. In a run, the
// records differ only in the digits of their tails.
import masks

pub const batch_size = 32
const max_record_size = 16
const row_bytes = 64

type RecordSize = Int where 2 <= it <= max_record_size

// What the first record of a run says about the others.
type Layout {
  record_size: RecordSize,

  // The 8 bytes before the tail, and which of their bits belong to the record.
  head: u64,
  head_mask: u64,

  // What the digits in the head add to a number.
  head_value: u32,

  // A byte of a tail XOR `zero`, AND `mask`, is a digit's value or 0. It can't be above `limit`.
  zero: [u8; 8],
  mask: [u8; 8],
  limit: [u8; 8],
}

// Returns none unless the record at `at` is a valid one that a run can start with.
inline fn layout_at(text: [u8], at: Size) -> Layout? {
  if at < max_record_size or at + max_record_size > text.size { return none }

  record = text[at..at + max_record_size]
  gap = try record.find_where(byte => not byte.is_space())
  size = gap + (record[gap..].find_where(byte => not byte.is_digit()) else record.size - gap)
  if gap == 0 or size == gap { return none }

  // A tail can add up to 99,999,999, so the highest ids are left to be read singly.
  number = try record[gap..size].to_u64()
  if number >= 4_200_000_000 { return none }

  var zero = [u8(0); 8], mask = [u8(0); 8], limit = [u8(0); 8]
  for k in max(8 - size, 0)..8 {
    byte = record[size - 8 + k]
    (zero[k], mask[k], limit[k]) = if byte.is_digit() { ('0', 0xff, 9) } else { (byte, 0xff, 0) }
  }

  Layout {
    record_size: size,
    head: text.load_le64(at + size - 16),
    head_mask: if size <= 8 { 0 } else { u64.max_value() <<% (8 * (16 - size)) },
    head_value: u32(number - number % 100_000_000),
    zero,
    mask,
    limit,
  }
}

// Adds whole batches of numbers to `numbers`, for as long as they're laid out as the first is. That
// may be none at all. `from` is the end of a word, and so is the position that it returns.
pub simd fn read(text: [u8], from: Size, edit numbers: List<u32>) -> Size {
  layout = layout_at(text, from) else return from
  step = layout.record_size

  var zero = [u8(0); row_bytes], mask = [u8(0); row_bytes], limit = [u8(0); row_bytes]
  for k in 0..row_bytes {
    (zero[k], mask[k], limit[k]) = (layout.zero[k % 8], layout.mask[k % 8], layout.limit[k % 8])
  }

  var at = from, tails = [u8(0); 8 * batch_size]
  while at + batch_size * step < text.size and text[at + batch_size * step].is_space() {
    var head_changes: u64 = 0, end = at
    for k in 0..batch_size {
      end += step
      tails.store_le64(8 * k, text.load_le64(end - 8))
      head_changes |= text.load_le64(end - 16) ^ layout.head
    }

    var excess = [u8(0); row_bytes], batch = [u32(0); batch_size]
    for half in 0..2 {
      var digits = [u8(0); 2 * row_bytes]
      for row in 0..2 {
        for k in 0..row_bytes {
          digit = (tails[(2 * half + row) * row_bytes + k] ^ zero[k]) & mask[k]
          excess[k] |= digit.saturating_sub(limit[k])
          digits[row * row_bytes + k] = digit
        }
      }

      values = values_of(digits)
      for k in 0..16 { batch[16 * half + k] = values[k] +% layout.head_value }
    }

    if head_changes & layout.head_mask != 0 or masks.bitmask_x64(k => excess[k] != 0) != 0 { break }
    numbers.extend(batch)
    at = end
  }

  at
}

// Turns each 8 digits into a number. Bytes above 9 give nonsense, which the caller throws away.
inline fn values_of(digits: [u8; 128]) -> [u32; 16] {
  var twos = [i16(0); 64], wide = [i32(0); 32], fours = [i16(0); 32], eights = [u32(0); 16]
  for k in 0..64 { twos[k] = i16(digits[2 * k]) * 10 + i16(digits[2 * k + 1]) }
  for k in 0..32 { wide[k] = i32(twos[2 * k]) * 100 + i32(twos[2 * k + 1]) }
  for k in 0..32 { fours[k] = i16.wrap(wide[k]) }
  for k in 0..16 {
    eights[k] = u32.wrap(i32(fours[2 * k]) * 10_000 + i32(fours[2 * k + 1]))
  }

  eights
}
