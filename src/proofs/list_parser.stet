// The steps that show that a list's text is read correctly.
part of list_parser

// There's a word at `start..end`, and `ids` is the list before it.
proof fn read_next_word(text: [u8], start: Int, end: Int, ids: [u32]) {
  spec word = text[start..end]
  spec id = u32.wrap(value_of_digits(word, 10))

  require is_cut(text, start), start < end, is_cut(text, end), is_list_of(text[..start], ids)
  require every at in start..end { not separates(text[at]) }

  claim if not is_id(word) or ids.size > 0 and id < ids[ids.size - 1] {
    not is_list(text)
  } else {
    is_list_of(text[..end], if ids.last() == id { ids } else { ids + [id] })
  }

  scan_word(text, start, start, end)
  text_model.part_of_list(text, start, end)
  text_model.join_numbers(ids, numbers_in(text[..start]), [id], [id])
}

// There's whitespace at `from..start`, and then a word up to `end`, unless the text ends first.
proof fn scan_word(text: [u8], from: Int, start: Int, end: Int) {
  spec word = text[start..end]

  require is_cut(text, from), from <= start <= end, is_cut(text, end), has_only_ids(text[..from])
  require every at in from..end { separates(text[at]) == (at < start) }

  claim if start == end {
    has_only_ids(text[..end]) and numbers_in(text[..end]) == numbers_in(text[..from])
  } else if is_id(word) {
    has_only_ids(text[..end])
      and numbers_in(text[..end]) == numbers_in(text[..from]) + [u32(value_of_digits(word, 10))]
  } else {
    not is_list(text)
  }

  text_model.read_more(text, from, end)
  text_model.read_in_parts(text, end)
  if start == end {} else { text_model.read_word(text[from..end], start - from) }
}

proof fn without_repeats(numbers: [u32]) {
  spec ids = numbers.deduped()
  claim is_ascending(ids) == never_descends(numbers)
  claim every id: u32 { ids.has(id) == numbers.has(id) }

  decreases numbers.size

  if numbers.size > 0 {
    before = numbers[..numbers.size - 1]
    without_repeats(before)
  }
}
