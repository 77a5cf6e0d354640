test "ids may be separated by any whitespace" {
  expect parse("0 1\t2\r\n\n  007\n4294967295").ids == [0, 1, 2, 7, 4_294_967_295]
  expect parse(each("", " \n")).ids.is_empty()
}

test "a repeated id counts once" { expect parse("1 1 2\n2").ids == [1, 2] }

test "a list that's out of order is refused" {
  expect parse("1 5\n4") fails InvalidList { line_number: 2, problem: :out_of_order }
}

test "anything but an id is refused" {
  word = each("x", "-1", "+1", "1.5", "1,2", "4294967296", "99999999999999999999999")
  expect parse("0\n\n{word}") fails InvalidList { line_number: 3, problem: :not_an_id }
}

test "sorted ids read back" (ids: List<u32>) {
  text = ids.sorted().map(id => "{id}").join("\n")
  expect parse(text).ids == Set.of(ids).keys().sorted()
}

test "any bytes are either read or refused" (text: List<u8>) {
  list = parse(text) catch _ { return }
  expect list.ids.is_sorted()
}
