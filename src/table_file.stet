// Loads the table that --table names, and saves one to --out. The rules for --out are all here.
import cli
import io
import ./dispatch { Table }
import ./failure

// What JSON counts as whitespace.
const blanks = ascii_set(" \t\r\n")

// A text is first judged by its start at this size, and then each time that it doubles. In a table
// with its whitespace squeezed, no two `}` are anywhere near half of this apart.
const first_look = 4096

// What can finish a table that's cut off after a `}`, which ends the table, a band or a range. The
// range's band may not have given its from_spacing yet, and may be the first band or a later one.
const endings: List<Text> = [
  "",
  "]}",
  "]}]}",
  `],"from_spacing":1}]}`,
  `],"from_spacing":9223372036854775807}]}`,
]

type NotATable {}

pub fn load(file: cli.File) -> Table {
  text = io.read(file.path()) catch e { fail failure.unreadable(e) }
  dispatch.parse(text) catch e { fail failure.bad_input("{file.text()}: {e}") }
}

pub fn save(out: cli.File, tuned: Table) {
  // Something else may have been put there during the timing.
  check_out(out)
  io.save(out.path(), tuned.file_text()) catch e { fail failure.unwritable(e) }
}

// Fails if `out` is one of the lists that are to be timed. An empty one would pass `check_out`.
pub fn check_apart_from_lists(out: cli.File, lists: [cli.File]) {
  for list in lists {
    // The list has just been read, so it's --out that can't be looked at.
    is_out = io.is_same_file(list.path(), out.path()) catch e { fail failure.unwritable(e) }
    if is_out {
      fail failure.bad_input("{out.text()}: --out is one of the lists")
    }
  }
}

// Fails if `out` is an ordinary file that may hold anything but a table.
pub fn check_out(out: cli.File) {
  claim if succeeds {
    any io.stat(path) returned stat {
      path == out.path() and (stat?.kind != :file or is_replaceable returned true)
    }
  }

  stat = io.stat(out.path()) catch e { fail failure.unwritable(e) }
  if stat?.kind != :file { return }
  may_replace = is_replaceable(io.open(out.path())) catch e { fail failure.unreadable(e) }

  if not may_replace {
    fail failure.bad_input("{out.text()}: --out can only replace a table or an empty file")
  }
}

// Whether the file is empty, or has a table that `dispatch.parse` accepts. Any other file is
// refused without being held in memory, however large it is.
fn is_replaceable(file: io.File) -> Bool {
  var text = List<u8>(), next_look = first_look
  file.read_with(chunk => {
    add_squeezed(edit text, chunk)
    if text.size >= next_look {
      if not may_start_table(text) { fail NotATable {} }
      next_look = 2 * text.size
    }
  }) catch NotATable(_) {
    return false
  }

  text.is_empty() or is_table(text)
}

// Keeps one byte of each run of whitespace. None of a table's strings has any.
fn add_squeezed(edit text: List<u8>, more: [u8]) {
  for byte in more {
    if not (blanks.has(byte) and text.last() is some(last) and blanks.has(last)) { text.push(byte) }
  }
}

fn may_start_table(text: [u8]) -> Bool {
  brace = text.find_last('}') else return false
  brace >= text.size / 2 and endings.any(ending => is_table(concat([text[..brace + 1], ending])))
}

fn is_table(text: [u8]) -> Bool {
  _ = dispatch.parse(text) catch _ { return false }
  true
}
