// Reads a list's file, on all cores if it's a long one.
import cores
import io
import ./bitset { Bitset }
import ./list_text
import ./model { is_ascending }
import ./pieces { Pieces, can_follow, followed, piece_bytes }
import ./text_model { end_of_word, is_cut, is_list_of }
import ./whitespace { word_end }

part proofs/list_file

// How far past its end a piece is read, to finish its last word.
const margin = 64

// A job reads a run of pieces with one set of buffers. With this many, the cores finish together.
const job_count = 48

// The text is invalid, or has a word that's longer than the margin.
type Unusual {}

pub fn read(file: io.File, piece_size: Size = piece_bytes) -> Pieces {
  require piece_size > 0
  claim never uses files except [files.read]
  claim every contents: List<u8> {
    if succeeds and io.holds(file.name, contents) { is_list_of(contents, result.members()) }
  }

  // A pipe can only be read once, and in order.
  stat = file.stat()
  if stat.kind is :file and stat.size > piece_size {
    // If anything goes wrong, reading the file whole will either succeed or say just what's wrong.
    if (read_in_pieces(file, piece_size) catch _ { none }) is some(list) { return list }
  }

  pieces.parse(file.read_all())
}

fn read_in_pieces(file: io.File, piece_size: Size) -> Pieces {
  file.fail_if_changed(() => read_open_file(file, piece_size))
}

fn read_open_file(file: io.File, piece_size: Size) -> Pieces {
  require piece_size > 0

  // If nothing changes the file meanwhile, these are its ids, wherever the pieces meet.
  claim never uses files except [files.read]
  claim every contents: List<u8> {
    if succeeds and io.holds(file.name, contents) { is_list_of(contents, result.members()) }
  }

  size = file.size()
  starts = List.filled_by(size.ceil_div(piece_size), at => at * piece_size)
  jobs = starts.chunks(starts.size / job_count + 1).list()
  parts = cores.map(jobs, job => read_pieces(file, job, piece_size))
  spec read = parts
  prove every contents: List<u8> {
    if io.holds(file.name, contents) {
      every at in 0..jobs.size { are_pieces(contents, jobs[at], piece_size, read[at]) }
    }
  }

  list = join(parts)
  prove jobs.flat_map(job => job) == starts
  prove starts.size * piece_size >= size
  prove every contents: List<u8> {
    if io.holds(file.name, contents) { is_list_of(contents, list.members()) }
  } by {
    pieces_of_jobs(contents, jobs, piece_size, read)
    whole_file(contents, starts, piece_size, in_turn(read), list.members())
  }

  list
}

fn join(take jobs: List<List<Bitset>>) -> Pieces {
  claim if succeeds { is_chain(in_turn(old jobs), result.members()) }

  var list = Pieces()
  spec all = jobs
  spec var added = in_turn(all[..0])
  for done, job in take jobs {
    invariant added == in_turn(all[..done]) and is_chain(added, list.members())

    for at, piece in take job {
      invariant added == in_turn(all[..done]) + all[done][..at] and is_chain(added, list.members())

      spec next = added + [piece]
      if not list.add(piece) { fail Unusual {} }
      spec added = next
    }
  }

  list
}

// A word that crosses the start of a piece, or begins right there, belongs to the piece before.
fn read_pieces(file: io.File, starts: [Int], piece_size: Size) -> List<Bitset> {
  require piece_size > 0
  claim never uses files except [files.read]
  claim every contents: List<u8> {
    if succeeds and io.holds(file.name, contents) {
      are_pieces(contents, starts, piece_size, result)
    }
  }

  var buffer = List.filled(piece_size + margin, u8(0)), ids = List<u32>(), parts = List<Bitset>()
  for start in starts {
    text = buffer[..file.read_at(start, edit buffer)]
    parts.push(read_piece(text, start, piece_size, edit ids))
  }

  parts
}

// `text` is what the file has from `start` on, up to the end of the piece's margin. `ids` is
// scratch space.
fn read_piece(text: [u8], start: Int, piece_size: Size, edit ids: List<u32>) -> Bitset {
  claim every contents: List<u8> {
    if succeeds and is_window(contents, start, piece_size, text) {
      is_piece(contents, start, piece_size, result)
    }
  }

  from = if start == 0 { 0 } else { word_end(text, 0) }
  end = word_end(text, piece_size)
  if end == piece_size + margin or not list_text.scan(text[from..end], edit ids) { fail Unusual {} }
  Bitset.of(ids)
}
