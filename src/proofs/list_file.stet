// The steps that show that a file can be read in pieces.
part of list_file

spec fn piece_text(contents: [u8], start: Int, piece_size: Int) -> [u8] {
  from = cut_at(contents, start)
  contents[from..max(from, cut_at(contents, start + piece_size))]
}

spec fn is_window(contents: [u8], start: Int, piece_size: Int, text: [u8]) -> Bool {
  piece_size > 0
    and start >= 0
    and text == contents[min(start, contents.size)..min(start + piece_size + margin, contents.size)]
}

spec fn is_piece(contents: [u8], start: Int, piece_size: Int, piece: Bitset) -> Bool {
  is_list_of(piece_text(contents, start, piece_size), piece.members())
}

spec fn are_pieces(contents: [u8], starts: [Int], piece_size: Int, parts: [Bitset]) -> Bool {
  parts.size == starts.size
    and every at in 0..parts.size { is_piece(contents, starts[at], piece_size, parts[at]) }
}

spec fn in_turn(jobs: [List<Bitset>]) -> List<Bitset> { jobs.flat_map(job => job) }

// The ids of a list after these pieces are added to it in turn, or none if one is out of order.
spec fn chained(first: [u32], parts: [Bitset]) -> List<u32>? {
  decreases parts.size

  last = parts.last() else return some(first)
  before = try chained(first, parts[..parts.size - 1])
  ids = followed(before, last.members())
  if can_follow(before, last.members()) and is_ascending(ids) { some(ids) } else { none }
}

spec fn is_chain(first: [u32], parts: [Bitset], ids: [u32]) -> Bool {
  chained(first, parts) is some(found) and found == ids
}

proof fn pieces_of_jobs(contents: [u8], jobs: [List<Int>], piece_size: Int, read: [List<Bitset>]) {
  require jobs.size == read.size
  require every at in 0..jobs.size { are_pieces(contents, jobs[at], piece_size, read[at]) }
  claim are_pieces(contents, jobs.flat_map(job => job), piece_size, in_turn(read))
  decreases jobs.size

  if jobs.size > 0 {
    last = jobs.size - 1
    pieces_of_jobs(contents, jobs[..last], piece_size, read[..last])
  }
}

// Pieces that follow each other give the ids of the text up to where the next one would begin.
proof fn read_so_far(
  contents: [u8],
  start: Int,
  piece_size: Int,
  first: [u32],
  parts: [Bitset],
  ids: [u32],
) {
  require start >= 0, piece_size > 0, is_list_of(contents[..cut_at(contents, start)], first)
  require every at, piece in parts {
    is_piece(contents, start + at * piece_size, piece_size, piece)
  }

  require is_chain(first, parts, ids)
  claim is_list_of(contents[..cut_at(contents, start + parts.size * piece_size)], ids)
  decreases parts.size

  last = parts.size - 1
  if last < 0 {} else if chained(first, parts[..last]) is some(before) {
    read_so_far(contents, start, piece_size, first, parts[..last], before)
    from = cut_at(contents, start + last * piece_size)
    to = cut_at(contents, start + last * piece_size + piece_size)
    pieces.add_text(contents, from, to, before, parts[last].members(), ids)
  }
}
