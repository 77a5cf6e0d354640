// What separates the ids in a list's text.
import ./text_model { separates }

// The library's `is_space` and `words` leave out the vertical tab.
pub inline fn is_whitespace(byte: u8) -> Bool {
  claim result == separates(byte)

  byte == ' ' or '\t' <= byte <= '\r'
}

// Returns the first position from `from` on that isn't in a word. Text can be cut there.
pub fn word_end(text: [u8], from: Size) -> Size {
  claim min(from, text.size) <= result <= text.size
    and (result == text.size or separates(text[result]))
  claim every at in from..result { not separates(text[at]) }

  if from >= text.size { return text.size }
  from + (text[from..].find_where(byte => is_whitespace(byte)) else text.size - from)
}

pub fn count_line_feeds(text: [u8]) -> Size { text.count(byte => byte == '\n') }
