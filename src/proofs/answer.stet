// The steps that show that an answer's ids are written as they should be.
part of answer

spec fn on_one_line(text: [u8]) -> [u8] {
  text.map(byte => if byte == '\n' { u8(' ') } else { byte })
}

proof fn spaces_move(ids: [u32]) {
  claim [' '] + on_one_line(list_printer.text_of(ids)) == spaced(ids) + [' ']
  decreases ids.size

  if ids.last() is some(last) { spaces_move(ids[..ids.size - 1]) }
}

proof fn spaced_joined(one: [u32], other: [u32]) {
  claim spaced(one + other) == spaced(one) + spaced(other)
  decreases other.size

  if other.size > 0 { spaced_joined(one, other[..other.size - 1]) }
}
