// Reads a list's file in order, holding only a window of its text at a time. It can read any list,
// and finds the first mistake in one that's bad.
import cores
import io
import ./list_parser { InvalidList }
import ./model { is_ascending }
import ./pieces { Pieces, can_follow, followed }
import ./text_model {
  cut_at, end_of_word, has_only_ids, is_cut, is_id, is_list, is_list_of, numbers_in, separates,
}
import ./whitespace { count_line_feeds, is_whitespace, word_end }

part proofs/list_stream

// An id has no more digits than this, after any zeros in front.
const max_digits = 10

// Work on a file is split into this many jobs, which is enough for the cores to finish together.
pub const job_count = 48

// Whether the list has the ids before `start`, and that of any word that's there. At 0 it has none.
pub spec fn has_read(contents: [u8], start: Int, list: Pieces) -> Bool {
  is_list_of(contents[..cut_at(contents, start)], list.members())
}

// Adds the ids that the list hasn't read yet.
pub fn read_rest(file: io.File, start: Int, window_size: Size, edit list: Pieces) {
  require start >= 0, window_size > max_digits
  claim never uses files except [files.read]
  claim every contents: List<u8> {
    if io.holds(file.name, contents)
        and start <= contents.size
        and has_read(contents, start, old list) {
      if succeeds {
        is_list_of(contents, list.members())
      } else {
        fails io.Error or not is_list(contents)
      }
    }
  }

  var buffer = List.filled(window_size, u8(0)), ids = List<u32>()
  var at = if start == 0 { 0 } else { skip_word(file, start, edit buffer) }
  spec var from = at
  loop {
    invariant buffer.size == window_size and 0 <= from <= at
    invariant every contents: List<u8> {
      if io.holds(file.name, contents)
          and start <= contents.size
          and has_read(contents, start, old list) {
        is_place(contents, from, at, list.members())
      }
    }

    window = buffer[..file.read_at(at, edit buffer)]
    is_last = window.size < window_size
    end = if is_last { window.size } else { whole_words(window) }
    spec before = list.members()

    // A word that fills the window can only be an id if it begins with zeros.
    if end == 0 and not is_last {
      zeros = window[..window.size - 1].find_where(byte => byte != '0') else window.size - 1
      proof refuse_word(from, at, window, before)
      if zeros == 0 {
        fail InvalidList { line_number: lines_before(file, at) + 1, problem: :not_an_id }
      }

      at += zeros
      continue
    }

    list.parse_more(window[..end], edit ids) catch mistake {
      proof refuse_words(from, at, window[..end], before, ids)
      fail mistake.after_lines(lines_before(file, at))
    }

    proof add_words(from, at, window[..end], before, ids, list.members())
    if is_last { return }
    at += end
    spec from = at
  }
}

// Returns the first position from `from` on that isn't in a word.
fn skip_word(file: io.File, from: Int, edit buffer: [u8]) -> Int {
  require from > 0, buffer.size > 0
  claim never uses files except [files.read]
  claim if succeeds { result >= from }
  claim every contents: List<u8> {
    if succeeds and io.holds(file.name, contents) and from <= contents.size {
      result == cut_at(contents, from)
    }
  }

  var at = from
  loop {
    invariant at >= from and every contents: List<u8> {
      if io.holds(file.name, contents) and from <= contents.size {
        at <= contents.size and cut_at(contents, at) == cut_at(contents, from)
      }
    }

    end = word_end(buffer[..file.read_at(at, edit buffer)], 0)
    at += end
    if end < buffer.size { return at }
  }
}

// Returns the size of the window without its last word, which may go on past it.
fn whole_words(window: [u8]) -> Size {
  1 + (window.find_last_where(byte => is_whitespace(byte)) else return 0)
}

// Counts the line feeds before `end`, on all cores. That's left until a list is known to be bad.
fn lines_before(file: io.File, end: Int) -> Int {
  parts = List.filled_by(job_count, at => (end * at / job_count, end * (at + 1) / job_count))
  counts = cores.map(parts, ((from, to)) => {
    var count = 0
    file.read_with(from, to - from, chunk => { count += count_line_feeds(chunk) })
    count
  })

  counts.sum()
}
