// The steps that show that ids are written correctly.
part of list_printer

spec fn has_width(id: Int, width: Int) -> Bool {
  width >= 1 and 0 <= id < 10.power(width) and (width == 1 or id >= 10.power(width - 1))
}

// The last `width` digits of a number.
spec fn padded(number: Int, width: Int) -> [u8] {
  decreases max(width, 0)
  claim result.size == max(width, 0)

  if width <= 0 {
    []
  } else {
    padded(number / 10, width - 1) + [u8('0' + max(number % 10, 0))]
  }
}

spec fn are_four_digits(text: u32, number: Int) -> Bool {
  every k in 0..4 { byte_of(text, k) == padded(number, 4)[k] }
}

spec fn are_last_eight(upper: u32, lower: u32, id: u32) -> Bool {
  are_four_digits(upper, id / 10_000 % 10_000) and are_four_digits(lower, id % 10_000)
}

proof fn width_of(number: Int) {
  require number >= 0
  claim has_width(number, decimal(number).size)
  decreases number

  if number >= 10 { width_of(number / 10) }
}

proof fn decimal_is_padded(number: Int, width: Int, room: Int) {
  require has_width(number, width), width <= room
  claim decimal(number) == padded(number, room)[room - width..]
  decreases width

  if width > 1 { decimal_is_padded(number / 10, width - 1, room - 1) }
}

proof fn split_four(number: Int, width: Int) {
  require number >= 0, width >= 4
  claim padded(number, width) == padded(number / 10_000, width - 4) + padded(number % 10_000, 4)

  prove number / 10 / 10 / 10 / 10 == number / 10_000
}

proof fn twelve_digits(id: u32, width: Int) {
  require has_width(id, width), width <= 12
  claim signed_decimal(id) == padded(id, 12)[12 - width..]
  claim padded(id, 12)
    == padded(id / 100_000_000, 4) + padded(id / 10_000 % 10_000, 4) + padded(id % 10_000, 4)

  decimal_is_padded(id, width, 12)
  split_four(id, 12)
}

proof fn shifted_bytes(word: u64, count: Int) {
  require 0 <= count < 8
  claim every k in 0..8 - count { byte_of(word >> (8 * count), k) == byte_of(word, count + k) }
}
