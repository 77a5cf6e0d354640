// The steps that show that a run of numbers is read as its words would be, one at a time.
part of number_runs

// Whether these test for a byte like this one, at this place in a slot.
spec fn is_test_for(byte: u8, place: Int, zero: u8, mask: u8, limit: u8) -> Bool {
  mask == 0xff
    and if place >= slot_bytes - 8 and byte.is_digit() {
      zero == '0' and limit == 9
    } else {
      zero == byte and limit == 0
    }
}

// Whether this is the layout of that record, which is some whitespace and then a number.
spec fn Layout.is_for(self, record: [u8]) -> Bool {
  gap = end_of_gap(record, 0)
  number = value_of_digits(record[gap..], 10)
  record.size == @record_size
    and 0 < gap < record.size
    and (every at in gap..record.size { record[at].is_digit() })
    and number < 4_200_000_000
    and @base == number - number % 100_000_000
    and every place in 0..slot_bytes {
      if place >= slot_bytes - record.size {
        is_test_for(
          record[place - (slot_bytes - record.size)],
          place,
          @zero[place],
          @mask[place],
          @limit[place],
        )
      } else {
        @mask[place] == 0 and @limit[place] == 0
      }
    }
}

// Where the first `count` records from `at` end.
spec fn end_of(at: Int, step: Int, count: Int) -> Int {
  opaque

  claim if count == 0 { result == at }
  claim if count >= 0 and step >= 0 { result >= at }

  at + count * step
}

proof fn next_end(at: Int, step: Int, count: Int) {
  claim end_of(at, step, count + 1) == end_of(at, step, count) + step
}

// A byte of the slot that ends at `end`.
spec fn slot_byte(text: [u8], end: Int, place: Int) -> u8 {
  text.get(end - slot_bytes + place) else 0
}

spec fn Layout.cleaned(self, text: [u8], end: Int, place: Int) -> u8 {
  if 0 <= place < slot_bytes {
    (slot_byte(text, end, place) ^ @zero[place]) & @mask[place]
  } else {
    0
  }
}

// Whether the record that ends here is laid out as the first one is.
spec fn Layout.fits(self, text: [u8], end: Int) -> Bool {
  every place in 0..slot_bytes { @cleaned(text, end, place) <= @limit[place] }
}

spec fn Layout.last_eight(self, text: [u8], end: Int) -> [u8] {
  opaque

  claim result.size == 8 and every k in 0..8 { result[k] == @cleaned(text, end, 8 + k) }

  range_list(0, 8).map(k => @cleaned(text, end, 8 + k))
}

spec fn is_zero(bytes: [u8]) -> Bool {
  every byte in bytes { byte == 0 }
}

// The number that has these digits, each from 0 to 9.
spec fn value_of(digits: [u8]) -> Int {
  decreases digits.size

  last = digits.last() else return 0
  value_of(digits[..digits.size - 1]) * 10 + last
}

spec fn value_of_eight(digits: [u8], at: Int) -> Int {
  if at < 0 or at + 8 > digits.size { return 0 }
  (
    (
      (
        (
          (((Int(digits[at]) * 10 + digits[at + 1]) * 10 + digits[at + 2]) * 10 + digits[at + 3])
              * 10
            + digits[at + 4]
        ) * 10 + digits[at + 5]
      ) * 10 + digits[at + 6]
    ) * 10
  ) + digits[at + 7]
}

spec fn are_values(values: [u32; 16], digits: [u8; 16 * 8]) -> Bool {
  if every digit in digits { digit <= 9 } {
    every k in 0..16 { values[k] == value_of_eight(digits, 8 * k) }
  }
}

// Whether `count` records after the first `skipped` fit the layout, and `digits` has the last eight
// of each.
spec fn are_gathered(
  layout: Layout,
  text: [u8],
  at: Int,
  skipped: Int,
  digits: [u8],
  count: Int,
) -> Bool {
  8 * count <= digits.size and every n in 0..count {
    end = end_of(at, layout.record_size, skipped + n + 1)
    layout.fits(text, end) and digits[8 * n..8 * n + 8] == layout.last_eight(text, end)
  }
}

// Whether the first `count` records fit the layout, and `batch` has their numbers.
spec fn are_read(layout: Layout, text: [u8], at: Int, batch: [u32], count: Int) -> Bool {
  count <= batch.size and every n in 0..count {
    end = end_of(at, layout.record_size, n + 1)
    layout.fits(text, end) and batch[n] == layout.base + value_of(layout.last_eight(text, end))
  }
}

proof fn gather_row(
  layout: Layout,
  text: [u8],
  at: Int,
  skipped: Int,
  row: Int,
  slots: [u8],
  before: [u8],
  digits: [u8],
) {
  require 0 <= row < 4, slots.size == row_bytes, digits.size == before.size == 128
  require are_gathered(layout, text, at, skipped, before, 4 * row),
    digits[..32 * row] == before[..32 * row]
  require every k in 0..row_bytes {
    slots[k] == layout.cleaned(
      text,
      end_of(at, layout.record_size, skipped + 4 * row + k / slot_bytes + 1),
      k % slot_bytes,
    ) and slots[k] <= layout.limit[k % slot_bytes]
  }

  require every k in 0..32 {
    digits[32 * row + k] == slots[k / 8 * slot_bytes + 8 + k % 8]
  }

  claim are_gathered(layout, text, at, skipped, digits, 4 * row + 4)

  prove every n in 4 * row..4 * row + 4 {
    end = end_of(at, layout.record_size, skipped + n + 1)
    layout.fits(text, end) and digits[8 * n..8 * n + 8] == layout.last_eight(text, end)
  } by {
    own_end = end_of(at, layout.record_size, skipped + n + 1)
    start = (n - 4 * row) * slot_bytes
    prove every place in 0..slot_bytes {
      layout.cleaned(text, own_end, place) == slots[start + place]
        and slots[start + place] <= layout.limit[place]
    }
  }
}

proof fn read_half(
  layout: Layout,
  first: [u8],
  text: [u8],
  at: Int,
  skipped: Int,
  digits: [u8; 16 * 8],
  values: [u32; 16],
  before: [u32],
  batch: [u32],
) {
  require layout.is_for(first), 0 <= skipped, skipped + 16 <= batch.size == before.size
  require are_gathered(layout, text, at, skipped, digits, 16), are_values(values, digits)
  require are_read(layout, text, at, before, skipped), batch[..skipped] == before[..skipped]
  require every k in 0..16 { batch[skipped + k] == values[k] +% layout.base }
  claim are_read(layout, text, at, batch, skipped + 16)

  prove every k in 0..128 { digits[k] <= 9 }

  prove every n in 0..16 {
    batch[skipped + n] == layout.base + value_of(digits[8 * n..8 * n + 8])
  }
}

// The last `count` digits of a word, with zeros in front if it has fewer.
spec fn last_digits(word: [u8], count: Int) -> [u8] {
  decreases max(count, 0)
  claim result.size == max(count, 0)
  claim every k in 0..count {
    result[k] == if word.size - count + k < 0 { 0 } else { digit_of(word[word.size - count + k]) }
  }

  if count <= 0 { return [] }
  last = word.last() else return last_digits(word, count - 1) + [0]
  last_digits(word[..word.size - 1], count - 1) + [u8(digit_of(last))]
}

proof fn split_number(word: [u8], count: Int) {
  spec low = value_of(last_digits(word, count))

  require 0 <= count <= 8, every byte in word { byte.is_digit() }

  claim value_of_digits(word, 10)
    == value_of_digits(word[..max(word.size - count, 0)], 10) * 10.power(count) + low
  claim 0 <= low < 10.power(count)

  decreases count

  if count > 0 { split_number(word[..max(word.size - 1, 0)], count - 1) }
}

proof fn tested_byte(byte: u8, like: u8) {
  claim ((byte ^ like) & 0xff == 0) == (byte == like)
  claim if (byte ^ '0') & 0xff <= 9 { byte.is_digit() and (byte ^ '0') & 0xff == byte - '0' }
}

// A record that fits the layout has the first one's whitespace, and all but 8 of its digits.
proof fn like_first(layout: Layout, first: [u8], text: [u8], end: Int) {
  spec record = text[end - first.size..end]
  spec gap = end_of_gap(first, 0)

  require layout.is_for(first), slot_bytes <= end <= text.size, layout.fits(text, end)

  claim every k in 0..first.size {
    cleaned = layout.cleaned(text, end, slot_bytes - first.size + k)
    if k >= gap and k >= first.size - 8 {
      record[k].is_digit() and cleaned == record[k] - '0'
    } else {
      record[k] == first[k] and cleaned == 0
    }
  } by {
    place = slot_bytes - first.size + k
    tested_byte(record[k], first[k])
    prove slot_byte(text, end, place) == record[k]
    prove layout.cleaned(text, end, place) <= layout.limit[place]
    prove is_test_for(first[k], place, layout.zero[place], layout.mask[place], layout.limit[place])
  }
}

proof fn read_record(layout: Layout, first: [u8], text: [u8], end: Int) {
  spec record = text[end - first.size..end]
  spec number = layout.base + value_of(layout.last_eight(text, end))

  require layout.is_for(first), slot_bytes <= end <= text.size, layout.fits(text, end)

  claim has_only_ids(record) and numbers_in(record).size == 1 and numbers_in(record)[0] == number

  gap = end_of_gap(first, 0)
  word = record[gap..]
  like_first(layout, first, text, end)

  prove layout.last_eight(text, end) == last_digits(word, 8)
  split_number(word, 8)
  split_number(first[gap..], 8)
  prove value_of_digits(word, 10) == number < 4_200_000_000
  text_model.read_word(record, gap)
}

proof fn read_records(layout: Layout, first: [u8], text: [u8], at: Int, batch: [u32], count: Int) {
  spec end = end_of(at, layout.record_size, count)

  require layout.is_for(first), slot_bytes <= at, is_cut(text, at), has_only_ids(text[..at])
  require 0 <= count, end <= text.size, are_read(layout, text, at, batch, count)

  claim has_only_ids(text[..end])
    and numbers_in(text[..end]) == numbers_in(text[..at]) + batch[..count]

  decreases count

  if count > 0 {
    start = end_of(at, layout.record_size, count - 1)
    read_records(layout, first, text, at, batch, count - 1)
    like_first(layout, first, text, end)
    read_record(layout, first, text, end)
    text_model.read_more(text, start, end)
  }
}
