// Parses the text of a list: decimal ids in ascending order, with whitespace between them.
import ./model { is_ascending }
import ./number_runs
import ./order
import ./text_model {
  has_only_ids, is_cut, is_id, is_list, is_list_of, never_descends, numbers_in, separates,
}
import ./whitespace { is_whitespace, word_end }

part proofs/list_parser

pub table Problem | message: LogLine {
  not_an_id       | "expected an id from 0 to 4294967295"
  out_of_order    | "the ids aren't in ascending order"
}

pub data InvalidList { line_number: Int, problem: Problem }

pub fn InvalidList.message(self, file_name: Str) -> Text {
  "{file_name}: line {@line_number}: {@problem.message}"
}

// The same mistake, in a text that has this many more lines in front.
pub fn InvalidList.after_lines(self, count: Int) -> InvalidList {
  InvalidList { ..self, line_number: count + @line_number }
}

// Reads a word at a time. This defines the format, and finds the line that a mistake is on. A
// repeated id counts once.
pub fn plain_parse(text: [u8]) -> List<u32> {
  claim succeeds == is_list(text)
  claim if succeeds { is_list_of(text, result) }

  var ids = List<u32>(), line_number = 1, at: Size = 0
  while at < text.size {
    invariant is_cut(text, at) and is_list_of(text[..at], ids)

    if is_whitespace(text[at]) {
      line_number += Int(text[at] == '\n')
      at += 1
      continue
    }

    end = word_end(text, at)
    proof read_next_word(text, at, end, ids)
    id = parse_id(text[at..end]) else fail InvalidList { line_number, problem: :not_an_id }
    at = end
    if ids.last() is some(last) {
      if id < last { fail InvalidList { line_number, problem: :out_of_order } }
      if id == last { continue }
    }

    ids.push(id)
  }

  ids
}

// Returns the first mistake of a text that's known to have one, when it comes after `last_id`.
pub fn first_mistake(text: [u8], last_id: u32) -> InvalidList {
  // The mistake may be that the text starts below `last_id`, which the parser can only see with
  // that id in front. It goes on the text's first line, so that no line's number changes.
  _ = plain_parse(concat(["{last_id} ", text])) catch mistake { return mistake }
  panic("the text has a mistake")
}

fn parse_id(word: [u8]) -> u32? {
  claim (result is not none) == is_id(word)
  claim if result is some(id) { id == value_of_digits(word, 10) }

  u32.of(try word.to_u64())
}

// Replaces `ids` with what `plain_parse` would return. Where that would fail, it returns false.
pub fn scan(text: [u8], edit ids: List<u32>) -> Bool {
  claim result == is_list(text)
  claim if result { is_list_of(text, ids) }
  claim if plain_parse(text) returns plain { result and ids == plain } by {
    model.same_ids_are_equal(ids, plain_parse(text))
  }

  claim if plain_parse(text) fails _ { not result }

  ids.clear()
  var at: Size = 0
  while at < text.size {
    at = number_runs.read(text, at, edit ids)

    // The layout changes here, so take enough words singly to get past the change.
    for _ in 0..number_runs.batch_size {
      invariant is_cut(text, at) and has_only_ids(text[..at]) and ids == numbers_in(text[..at])

      spec from = at
      while at < text.size and is_whitespace(text[at]) { at += 1 }
      start = at
      while at < text.size and not is_whitespace(text[at]) { at += 1 }
      proof scan_word(text, from, start, at)
      if at == start { break }
      ids.push(parse_id(text[start..at]) else return false)
    }
  }

  if order.ascends(ids) { return true }
  proof without_repeats(ids)
  ids.dedup()
  order.ascends(ids)
}
