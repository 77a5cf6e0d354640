// Tells whether a table may be saved in a file's place, without holding a large file in memory.
import io
import ./dispatch

// What JSON counts as whitespace.
const blanks = ascii_set(" \t\r\n")

// A text is first judged by its start at this size, and then each time that it doubles. In a table
// with its whitespace squeezed, no two `}` are anywhere near half of this apart.
const first_look = 4096

// What can finish a table that's cut off after a `}`, which ends the table, a band or a range. The
// range's band may not have given its from_spacing yet, and may be the first band or a later one.
const endings: List<Text> = [
  "",
  "]}",
  "]}]}",
  `],"from_spacing":1}]}`,
  `],"from_spacing":9223372036854775807}]}`,
]

type NotATable {}

// Whether the file is empty, or has a table that `dispatch.parse` accepts.
pub fn is_replaceable(file: io.File) -> Bool {
  var text = List<u8>(), next_look = first_look
  file.read_with(chunk => {
    add_squeezed(edit text, chunk)
    if text.size >= next_look {
      if not may_start_table(text) { fail NotATable {} }
      next_look = 2 * text.size
    }
  }) catch NotATable(_) {
    return false
  }

  text.is_empty() or is_table(text)
}

// Keeps one byte of each run of whitespace. None of a table's strings has any.
fn add_squeezed(edit text: List<u8>, more: [u8]) {
  for byte in more {
    if not (blanks.has(byte) and text.last() is some(last) and blanks.has(last)) { text.push(byte) }
  }
}

fn may_start_table(text: [u8]) -> Bool {
  brace = text.find_last('}') else return false
  brace >= text.size / 2 and endings.any(ending => is_table(concat([text[..brace + 1], ending])))
}

fn is_table(text: [u8]) -> Bool {
  _ = dispatch.parse(text) catch _ { return false }
  true
}
