// Reads a list's file, in one of two ways:
// - A long file is read in pieces on all cores, so its text is never all in memory. From any piece
//   that can't be read like that, list_stream reads the rest in order.
// - A pipe, a short file, or one that has changed while its pieces were read, is read whole.
import cores
import io
import ./bitset { Bitset }
import ./list_stream { has_read, job_count }
import ./list_parser
import ./model { is_ascending }
import ./pieces { Pieces, can_follow, followed, piece_bytes }
import ./text_model { cut_at, is_list, is_list_of }
import ./whitespace { word_end }

part proofs/list_file

// How far past its end a piece is read, to finish its last word.
const margin = 64

// The jobs are run in rounds, so that little is read past a mistake. The rounds start with a piece
// for each job, and double up to this many pieces.
const max_round = 8 * job_count

// A piece's text is invalid, or has a word that's longer than the margin.
type MustReadInOrder {}

// Whether these are the file's ids, if nothing has changed it while it was read.
spec fn has_ids(file: io.File, ids: [u32]) -> Bool {
  every contents: List<u8> {
    if io.holds(file.name, contents) { is_list_of(contents, ids) }
  }
}

// Whether it has a mistake, on the same condition.
spec fn has_mistake(file: io.File) -> Bool {
  every contents: List<u8> {
    if io.holds(file.name, contents) { not is_list(contents) }
  }
}

pub fn read(file: io.File, piece_size: Size = piece_bytes) -> Pieces {
  require piece_size > 0
  claim never uses files except [files.read]
  claim if succeeds { has_ids(file, result.members()) } else { fails io.Error or has_mistake(file) }

  // A pipe can only be read once, and in order.
  stat = file.stat()
  if stat.kind is not :file { return pieces.parse(file.read_all()) }
  if stat.size > piece_size and read_if_unchanged(file, stat, piece_size) is some(list) {
    return list
  }

  pieces.parse(whole_text(file, piece_size))
}

// Returns a file's text as it was at one moment. The file may have grown to any size, and a bad
// list mustn't fill the memory. So a long text is only held once the file has passed a check.
fn whole_text(file: io.File, piece_size: Size) -> List<u8> {
  var max_size = piece_size
  loop {
    if text_up_to(file, max_size) is some(text) { return text }
    max_size = 2 * max(max_size, file.size())
    check_is_list(file, piece_size)
  }
}

// Returns none if the file is longer than `max_size`.
fn text_up_to(file: io.File, max_size: Int) -> List<u8>? {
  file.read_all(max_size) catch io.Error { reason: :too_large, .. } { return none }
}

// Fails at the file's first mistake. The ids are dropped, since a changing file's pieces may come
// from different versions of it.
fn check_is_list(file: io.File, piece_size: Size) { _ = read_long(file, piece_size) }

// Returns none if the file has changed since `stat`, since then even a mistake may not be real.
fn read_if_unchanged(file: io.File, stat: io.Stat, piece_size: Size) -> Pieces? {
  list = read_long(file, piece_size) catch e {
    if file.stat() == stat { fail e }
    return none
  }

  if file.stat() == stat { list } else { none }
}

// Reads pieces on all cores for as long as that works, and any of the file that's left in order.
fn read_long(file: io.File, piece_size: Size) -> Pieces {
  require piece_size > 0
  claim never uses files except [files.read]
  claim if succeeds { has_ids(file, result.members()) } else { fails io.Error or has_mistake(file) }

  size = file.size()
  var list = Pieces(), start = 0
  while start < size {
    invariant start >= 0 and every contents: List<u8> {
      if io.holds(file.name, contents) { has_read(contents, start, list) }
    }

    count =
      min((start / piece_size).clamp(job_count, max_round), (size - start).ceil_div(piece_size))
    added = add_round(file, start, count, piece_size, edit list)
    start += added * piece_size
    if added < count {
      list_stream.read_rest(file, start, piece_size + margin, edit list)
      return list
    }
  }

  list
}

// Reads `count` pieces from `start` on, and returns how many of them it could add to the list.
fn add_round(file: io.File, start: Int, count: Size, piece_size: Size, edit list: Pieces) -> Size {
  require start >= 0, count > 0, piece_size > 0
  claim never uses files except [files.read]
  claim every contents: List<u8> {
    if io.holds(file.name, contents) and has_read(contents, start, old list) {
      result <= count and has_read(contents, start + result * piece_size, list)
    }
  }

  starts = List.filled_by(count, at => start + at * piece_size)
  jobs = starts.chunks(count.ceil_div(job_count)).list()

  // If anything goes wrong, reading in order will either succeed or say just what's wrong.
  parts = cores.map(jobs, job => read_pieces(file, job, piece_size)) catch _ { return 0 }
  spec read = parts
  spec before = list.members()
  prove every contents: List<u8> {
    if io.holds(file.name, contents) {
      every at in 0..jobs.size { are_pieces(contents, jobs[at], piece_size, read[at]) }
    }
  }

  added = join(edit list, parts)
  prove every contents: List<u8> {
    if io.holds(file.name, contents) and has_read(contents, start, old list) {
      added <= count and has_read(contents, start + added * piece_size, list)
    }
  } by {
    pieces_of_jobs(contents, jobs, piece_size, read)
    read_so_far(contents, start, piece_size, before, in_turn(read)[..added], list.members())
  }

  added
}

// Adds the pieces up to any that's out of order, and returns how many that is.
fn join(edit list: Pieces, take jobs: List<List<Bitset>>) -> Size {
  claim result <= in_turn(old jobs).size
  claim is_chain((old list).members(), in_turn(old jobs)[..result], list.members())

  var count: Size = 0
  spec all = jobs
  spec before = list.members()
  spec var added = in_turn(all[..0])
  for done, job in take jobs {
    invariant added == in_turn(all[..done])
    invariant count == added.size and is_chain(before, added, list.members())

    for at, piece in take job {
      invariant added == in_turn(all[..done]) + all[done][..at]
      invariant count == added.size and is_chain(before, added, list.members())

      spec next = added + [piece]
      if not list.add(piece) {
        prove in_turn(all) == in_turn(all[..done]) + all[done] + in_turn(all[done + 1..])
        return count
      }

      spec added = next
      count += 1
    }
  }

  count
}

// One job, which reads a run of pieces with one set of buffers. A word that crosses the start of a
// piece, or begins right there, belongs to the piece before.
fn read_pieces(file: io.File, starts: [Int], piece_size: Size) -> List<Bitset> {
  require piece_size > 0
  claim never uses files except [files.read]
  claim every contents: List<u8> {
    if succeeds and io.holds(file.name, contents) {
      are_pieces(contents, starts, piece_size, result)
    }
  }

  var buffer = List.filled(piece_size + margin, u8(0)), ids = List<u32>(), parts = List<Bitset>()
  for start in starts {
    text = buffer[..file.read_at(start, edit buffer)]
    parts.push(read_piece(text, start, piece_size, edit ids))
  }

  parts
}

// `text` is what the file has from `start` on, up to the end of the piece's margin. `ids` is
// scratch space.
fn read_piece(text: [u8], start: Int, piece_size: Size, edit ids: List<u32>) -> Bitset {
  claim every contents: List<u8> {
    if succeeds and is_window(contents, start, piece_size, text) {
      is_piece(contents, start, piece_size, result)
    }
  }

  from = if start == 0 { 0 } else { word_end(text, 0) }
  end = word_end(text, piece_size)
  if end == piece_size + margin or not list_parser.scan(text[from..end], edit ids) {
    fail MustReadInOrder {}
  }

  Bitset.of(ids)
}
