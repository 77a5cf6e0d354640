import io
import random
import ./samples { random_text }

// Reads the text the plain way, and checks that `scan` agrees, whether it's valid or not.
fn parse(text: [u8]) -> List<u32> {
  var scanned: List<u32> = [7]
  is_valid = scan(text, edit scanned)
  ids = plain_parse(text) catch e {
    expect not is_valid
    fail e
  }

  expect is_valid and scanned == ids
  ids
}

// Returns the mistake that a way of reading a list finds, if any.
pub fn mistake_of<R>(reading: fn() -> R fails InvalidList | io.Error) -> InvalidList? {
  _ = reading() catch InvalidList(e) { return e }
  none
}

test "ids may be separated by any whitespace" {
  expect parse("0 1\t2\r\n\n  007\n4294967295") == [0, 1, 2, 7, 4_294_967_295]
  expect parse(each("", " \n")).is_empty()
}

test "a vertical tab separates ids, and starts no new line" {
  expect parse("1\u{b}2") == [1, 2] and parse("\u{b}").is_empty()
  expect parse("1\u{b}2\u{b}3\n5\u{b}4") fails InvalidList {
    line_number: 2,
    problem: :out_of_order,
  }
}

test "just six bytes separate ids, and only a line feed starts a line" {
  byte = u8(each(0..256))
  if byte.is_digit() { return }
  ids = List.filled_by(100, at => u32(1000 + at))
  text = ids.flat_map(id => concat(["{id}", [byte]]))
  if byte is 9 | 10 | 11 | 12 | 13 | 32 {
    expect parse(text) == ids
    expect mistake_of(() => parse(concat([text, "7"])))?.line_number
      == if byte == 10 { 101 } else { 1 }
  } else {
    expect mistake_of(() => parse(text)) == InvalidList { line_number: 1, problem: :not_an_id }
  }
}

test "a repeated id counts once" { expect parse("1 1 2\n2") == [1, 2] }

test "a list that's out of order is refused" {
  expect parse("1 5\n4") fails InvalidList { line_number: 2, problem: :out_of_order }
}

test "anything but an id is refused" {
  word = each("x", "-1", "+1", "1.5", "1,2", "4294967296", "99999999999999999999999")
  expect parse("0\n\n{word}") fails InvalidList { line_number: 3, problem: :not_an_id }
}

test "sorted ids read back" (ids: List<u32>) {
  text = ids.sorted().map(id => "{id}").join("\n")
  expect parse(text) == Set.of(ids).keys().sorted()
}

test "any bytes are either read or refused" (text: List<u8>) {
  ids = parse(text) catch _ { return }
  expect ids.is_sorted()
}

test "long lists in any layout read back" (seed: u32) {
  var rng = random.new(seed)
  (ids, text) = random_text(edit rng, 300)
  expect parse(text) == ids
}

test "a long list with one byte changed is read or refused as the plain way does" (seed: u32) {
  var rng = random.new(seed)
  var (_, text) = random_text(edit rng, 200)
  bytes = " \n\t/:059x".bytes
  text[rng.below(text.size)] = if rng.below(4) == 0 {
    u8(rng.below(256))
  } else {
    bytes[rng.below(bytes.size)]
  }

  _ = parse(text) catch _ { return }
}

test "the first mistake is the one that's reported" (seed: u32) {
  var rng = random.new(seed)
  (ids, valid) = random_text(edit rng, 100)
  line_number = valid.count(byte => byte == '\n') + 1
  expect mistake_of(() => parse(concat([valid, " x\n0 y"])))
    == InvalidList { line_number, problem: :not_an_id }

  if ids.last() != 0 {
    expect mistake_of(() => parse(concat([valid, "\n0\nx"])))
      == InvalidList { line_number: line_number + 1, problem: :out_of_order }
  }
}

test "a mistake at any place in a run is noticed" {
  first = each(100, 10_000_000, 1_000_000_000)
  good = concat([List.filled_by(70, at => "{first + 3 * at}\n").join("")])
  for at in 0..good.size {
    var text = copy good
    text[at] = ':'
    expect parse(text) fails InvalidList { problem: :not_an_id, .. }
  }
}

test "a run that passes the highest id is refused" {
  text = List.filled_by(200, at => "{4_294_967_200 + at}\n").join("")
  expect parse(text) fails InvalidList { line_number: 97, problem: :not_an_id }
}
