// The steps that show that a file can be read a window at a time.
part of list_stream

// Whether `ids` is the list up to `from`, and there are only a word's first zeros from there to
// `at`.
spec fn is_place(contents: [u8], from: Int, at: Int, ids: [u32]) -> Bool {
  is_cut(contents, from)
    and is_list_of(contents[..from], ids)
    and from <= at <= contents.size
    and (every k in from..at { contents[k] == '0' })
    and (from == at or at < contents.size and not separates(contents[at]))
}

proof fn value_after_zeros(word: [u8], zeros: Int) {
  require 0 <= zeros <= word.size, every k in 0..zeros { word[k] == '0' }
  claim value_of_digits(word, 10) == value_of_digits(word[zeros..], 10)
  decreases word.size

  if word.size > 0 {
    value_after_zeros(word[..word.size - 1], min(zeros, word.size - 1))
  }
}

// The zeros at the start of a word make no difference.
proof fn skip_zeros(contents: [u8], from: Int, at: Int, to: Int, ids: [u32]) {
  spec padded = contents[from..to]
  spec text = contents[at..to]

  require is_place(contents, from, at, ids), at <= to <= contents.size, from == at or at < to

  claim has_only_ids(padded) == has_only_ids(text) and numbers_in(padded) == numbers_in(text)

  if from < at {
    zeros = at - from
    end = end_of_word(text, 0)
    text_model.read_in_parts(padded, zeros + end)
    text_model.read_in_parts(text, end)
    text_model.read_word(padded[..zeros + end], 0)
    text_model.read_word(text[..end], 0)
    value_after_zeros(padded[..zeros + end], zeros)
  }
}

proof fn least_value(word: [u8], digits: Int) {
  require 0 <= digits < word.size, word[0] != '0', every byte in word { '0' <= byte <= '9' }
  claim value_of_digits(word, 10) >= 10.power(digits)
  decreases word.size

  if word.size > 1 { least_value(word[..word.size - 1], max(digits - 1, 0)) }
}

// Whether the file has this text at that place.
spec fn is_next(contents: [u8], from: Int, at: Int, text: [u8], ids: [u32]) -> Bool {
  is_place(contents, from, at, ids)
    and at + text.size <= contents.size
    and text == contents[at..at + text.size]
    and (from == at or text.size > 0)
}

// A word with too many bytes after its zeros isn't an id, wherever it ends.
proof fn refuse_word(from: Int, at: Int, text: [u8], ids: [u32]) {
  require text.size > max_digits, every byte in text { not separates(byte) }

  claim every contents: List<u8> {
    if is_next(contents, from, at, text, ids) and text[0] != '0' { not is_list(contents) }
  } by {
    end = end_of_word(contents, at)
    word = contents[at..end]
    if is_id(word) { least_value(word, max_digits) }
    skip_zeros(contents, from, at, end, ids)
    text_model.part_of_list(contents, from, end)
  }
}

proof fn refuse_words(from: Int, at: Int, text: [u8], ids: [u32], more: [u32]) {
  require not is_list(text) or is_list_of(text, more) and not can_follow(ids, more)

  claim every contents: List<u8> {
    if is_next(contents, from, at, text, ids) and is_cut(contents, at + text.size) {
      not is_list(contents)
    }
  } by {
    skip_zeros(contents, from, at, at + text.size, ids)
    pieces.refuse_text(contents, from, at + text.size, ids, more)
  }
}

proof fn add_words(from: Int, at: Int, text: [u8], ids: [u32], more: [u32], both: [u32]) {
  require is_list_of(text, more),
    can_follow(ids, more),
    both == followed(ids, more),
    is_ascending(both)

  claim every contents: List<u8> {
    if is_next(contents, from, at, text, ids) { is_list_of(contents[..at + text.size], both) }
  } by {
    skip_zeros(contents, from, at, at + text.size, ids)
    pieces.add_text(contents, from, at + text.size, ids, more, both)
  }
}
