// Reads a list's file, on all cores if it's a long one.
import cores
import io
import ./bitset { Bitset }
import ./list_text
import ./pieces { Pieces, piece_bytes, word_end }

// How far past its end a piece is read, to finish its last word.
const margin = 64

// A job reads a run of pieces with one set of buffers. With this many, the cores finish together.
const job_count = 48

// The text is invalid, or has a word that's longer than the margin.
type Unusual {}

pub fn read(path: Path) -> Pieces {
  // A pipe can only be read once, and in order.
  if io.stat(path) is some(stat) and stat.kind is :file and stat.size > piece_bytes {
    // If anything goes wrong, reading the file whole will either succeed or say just what's wrong.
    if (read_in_pieces(path, piece_bytes) catch _ { none }) is some(list) { return list }
  }

  pieces.parse(io.read(path))
}

fn read_in_pieces(path: Path, piece_size: Size) -> Pieces {
  require piece_size > 0

  file = io.open(path)
  file.fail_if_changed(() => {
    size = file.size()
    starts = List.filled_by(size.ceil_div(piece_size), at => at * piece_size)
    jobs = starts.chunks(starts.size / job_count + 1).list()

    var list = Pieces()
    for job in take cores.map(jobs, job => read_pieces(file, job, piece_size)) {
      for piece in take job {
        if not list.add(piece) { fail Unusual {} }
      }
    }

    list
  })
}

// A word that crosses the start of a piece, or begins right there, belongs to the piece before.
fn read_pieces(file: io.File, starts: [Int], piece_size: Size) -> List<Bitset> {
  var buffer = List.filled(piece_size + margin, u8(0)), ids = List<u32>()
  starts.map(start => {
    text = buffer[..file.read_at(start, edit buffer)]
    from = if start == 0 { 0 } else { word_end(text, 0) }
    end = word_end(text, piece_size)
    if end == buffer.size or not list_text.scan(text[from..end], edit ids) { fail Unusual {} }
    Bitset.of(ids)
  })
}
