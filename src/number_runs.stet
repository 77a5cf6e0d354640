// Reads a run of decimal numbers that are all laid out alike, many at a time.
//
// In a sorted list, nearly every number has as many digits as the one before, and the same
// whitespace in front. So there's no need to search for its end. A *record* is a number with that
// whitespace, and is read as the end of a *slot* of 16 bytes. In a run, the records differ only in
// their last 8 digits.
import masks
import ./text_model { end_of_gap, has_only_ids, is_cut, numbers_in }
import ./whitespace { is_whitespace }

part proofs/number_runs

pub const batch_size = 32
const slot_bytes = 16
const row_bytes = 64

type RecordSize = Int where 2 <= it <= slot_bytes

// What the first record of a run says about the others.
type Layout {
  record_size: RecordSize,

  // What the digits before the last 8 add to a number.
  base: u32,

  // A slot's byte XOR `zero`, AND `mask`, is a digit's value or 0. It can't be above `limit`.
  zero: [u8; slot_bytes],
  mask: [u8; slot_bytes],
  limit: [u8; slot_bytes],
}

// Returns none unless the record at `at` is a valid one that a run can start with.
inline fn layout_at(text: [u8], at: Size) -> Layout? {
  claim if result is some(layout) {
    slot_bytes <= at <= text.size - slot_bytes and layout.is_for(text[at..at + layout.record_size])
  }

  if at < slot_bytes or at + slot_bytes > text.size { return none }

  record = text[at..at + slot_bytes]
  gap = try record.find_where(byte => not is_whitespace(byte))
  size = gap + (record[gap..].find_where(byte => not byte.is_digit()) else record.size - gap)
  if gap == 0 or size == gap { return none }

  // The last 8 digits can add 99,999,999, so the highest ids are left to be read singly.
  number = try record[gap..size].to_u64()
  if number >= 4_200_000_000 { return none }

  var zero = [u8(0); slot_bytes], mask = [u8(0); slot_bytes], limit = [u8(0); slot_bytes]
  for k in slot_bytes - size..slot_bytes {
    byte = record[k - (slot_bytes - size)]
    may_vary = k >= slot_bytes - 8 and byte.is_digit()
    (zero[k], mask[k], limit[k]) = if may_vary { ('0', 0xff, 9) } else { (byte, 0xff, 0) }
  }

  Layout { record_size: size, base: u32(number - number % 100_000_000), zero, mask, limit }
}

// Adds whole batches of numbers to `numbers`, for as long as they're laid out as the first is. That
// may be none at all. `from` is the end of a word, and so is the position that it returns.
pub simd fn read(text: [u8], from: Size, edit numbers: List<u32>) -> Size {
  proved require is_cut(text, from), has_only_ids(text[..from]), numbers == numbers_in(text[..from])
  claim from <= result and is_cut(text, result)
  claim has_only_ids(text[..result]) and numbers == numbers_in(text[..result])

  layout = layout_at(text, from) else return from
  spec first = text[from..from + layout.record_size]
  step = layout.record_size

  var zero = [u8(0); row_bytes], mask = [u8(0); row_bytes], limit = [u8(0); row_bytes]
  for k in 0..row_bytes {
    invariant every done in 0..k {
      zero[done] == layout.zero[done % slot_bytes]
        and mask[done] == layout.mask[done % slot_bytes]
        and limit[done] == layout.limit[done % slot_bytes]
    }

    place = k % slot_bytes
    (zero[k], mask[k], limit[k]) = (layout.zero[place], layout.mask[place], layout.limit[place])
  }

  var at = from
  while at + batch_size * step < text.size and is_whitespace(text[at + batch_size * step]) {
    // A batch is kept only if all of it fits the layout, so `numbers` has just the words so far.
    invariant has_only_ids(text[..at]) and numbers == numbers_in(text[..at])

    for line in 0..5 { text.prefetch(at + 1024 + line * row_bytes) }
    var excess = [u8(0); row_bytes], batch = [u32(0); batch_size], end = at
    for half in 0..2 {
      invariant end == end_of(at, step, 16 * half)
      invariant if is_zero(excess) { are_read(layout, text, at, batch, 16 * half) }

      spec excess_before_half = excess
      var digits = [u8(0); 16 * 8]
      for row in 0..4 {
        invariant end == end_of(at, step, 16 * half + 4 * row)
        invariant if is_zero(excess) {
          is_zero(excess_before_half) and are_gathered(layout, text, at, 16 * half, digits, 4 * row)
        }

        spec done = 16 * half + 4 * row
        var slots = [u8(0); row_bytes]
        for slot in 0..4 {
          invariant end == end_of(at, step, done + slot) and end >= slot_bytes
          invariant every k in 0..slot * slot_bytes {
            slots[k] == slot_byte(text, end_of(at, step, done + k / slot_bytes + 1), k % slot_bytes)
          }

          proof next_end(at, step, done + slot)
          end += step
          for k in 0..slot_bytes { slots[slot * slot_bytes + k] = text[end - slot_bytes + k] }
        }

        spec excess_before = excess
        for k in 0..row_bytes {
          invariant every other in 0..row_bytes {
            (excess[other] == 0)
              == (excess_before[other] == 0 and (other >= k or slots[other] <= limit[other]))
          }

          slots[k] = (slots[k] ^ zero[k]) & mask[k]
          excess[k] |= slots[k].saturating_sub(limit[k])
        }

        prove every k in 0..row_bytes {
          slots[k]
            == layout.cleaned(text, end_of(at, step, done + k / slot_bytes + 1), k % slot_bytes)
        }

        spec digits_before = digits
        for k in 0..32 { digits[32 * row + k] = slots[k / 8 * slot_bytes + 8 + k % 8] }
        proof if is_zero(excess) {
          prove is_zero(excess_before)
          gather_row(layout, text, at, 16 * half, row, slots, digits_before, digits)
        }
      }

      values = values_of(digits)
      spec batch_before = batch
      for k in 0..16 { batch[16 * half + k] = values[k] +% layout.base }
      proof if is_zero(excess) {
        read_half(layout, first, text, at, 16 * half, digits, values, batch_before, batch)
      }
    }

    if masks.bitmask_x64(k => excess[k] != 0) != 0 { break }

    proof read_records(layout, first, text, at, batch, batch_size)
    numbers.extend(batch)
    at = end
  }

  at
}

// Turns each 8 digits into a number. Bytes above 9 give nonsense, which the caller throws away.
inline fn values_of(digits: [u8; 16 * 8]) -> [u32; 16] {
  claim are_values(result, digits)

  var weights = [i8(0); 128], twos = [i16(0); 64]
  for k in 0..128 {
    weights[k] = if k % 2 == 0 { 10 } else { 1 }
  }

  // No sum is ever clamped, but in this form the line is a single instruction.
  for k in 0..64 {
    invariant every done in 0..k {
      twos[done] == Int(digits[2 * done]) * 10 + digits[2 * done + 1]
    }

    sum = i32(digits[2 * k]) * i32(weights[2 * k])
      + i32(digits[2 * k + 1]) * i32(weights[2 * k + 1])
    twos[k] = i16(sum.clamp(-32_768, 32_767))
  }

  var wide = [i32(0); 32], fours = [i16(0); 32], eights = [u32(0); 16]
  for k in 0..32 { wide[k] = i32(twos[2 * k]) * 100 + i32(twos[2 * k + 1]) }
  for k in 0..32 { fours[k] = i16.wrap(wide[k]) }

  for k in 0..16 {
    eights[k] = u32.wrap(i32(fours[2 * k]) * 10_000 + i32(fours[2 * k + 1]))
  }

  eights
}
