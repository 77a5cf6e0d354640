// The words of a query, which is one line of a search's input.

const separators = ascii_set(" \t")

// `word` doesn't have the minus that leaves it out.
pub data Term { word: List<u8>, is_left_out: Bool }

// Returns the terms in the order of the line, with any repeats.
pub fn parse(line: [u8]) -> List<Term> { line.split_in(separators).filter_map(term_of) }

fn term_of(text: [u8]) -> Term? {
  is_left_out = text.first() == '-'
  word = if is_left_out { text[1..] } else { text }
  if word.is_empty() { none } else { Term { word: copy word, is_left_out } }
}
