// The text that a query prints. It's worked out for each two pieces that overlap.
import cores
import ./intersection { Method }
import ./list_printer { text_of }
import ./model { common_ids }
import ./pieces { Pieces }

// The ids that are in both lists, in order, one on each line.
spec fn answer(first: Pieces, second: Pieces) -> [u8] {
  text_of(common_ids(first.members(), second.members()))
}

// Returns the whole answer at once, after all cores have worked on it.
pub fn all_lines(method: Method, first: Pieces, second: Pieces) -> List<u8> {
  claim result == answer(first, second)

  overlaps = pieces.overlaps(first, second)
  proof lines_of_pairs(first, second, overlaps)
  parts = cores.map(overlaps, at => common_lines(method, first, second, at))
  proof flat_map_same(parts, part => part, overlaps, at => lines_of_pair(first, second, at))
  parts.flatten()
}

// Returns the part of the answer for one of `pieces.overlaps`.
pub fn common_lines(method: Method, first: Pieces, second: Pieces, at: (Size, Size)) -> List<u8> {
  claim result == lines_of_pair(first, second, at)
  claim intersection.runs_only(method)

  ids = intersection.intersect_pieces(method, first.all[at.0], second.all[at.1])
  proof model.only_intersection(ids, first.all[at.0].members(), second.all[at.1].members())
  list_printer.lines(ids)
}

spec fn lines_of_pair(first: Pieces, second: Pieces, at: (Size, Size)) -> [u8] {
  if at.0 >= first.all.size or at.1 >= second.all.size { return [] }
  text_of(common_ids(first.all[at.0].members(), second.all[at.1].members()))
}

// Printing those parts in turn prints the answer.
pub proof fn parts_make_the_answer(first: Pieces, second: Pieces) {
  claim pieces.overlaps(first, second).flat_map(at => lines_of_pair(first, second, at))
    == answer(first, second)

  lines_of_pairs(first, second, pieces.overlaps(first, second))
}

proof fn lines_of_pairs(first: Pieces, second: Pieces, pairs: [(Size, Size)]) {
  require pieces.are_pairs(first, second, pairs)
  claim pairs.flat_map(at => lines_of_pair(first, second, at))
    == text_of(pieces.common_to_pairs(first, second, pairs))
  decreases pairs.size

  if pairs.last() is some(at) {
    before = pairs[..pairs.size - 1]
    lines_of_pairs(first, second, before)
    list_printer.text_of_joined(
      pieces.common_to_pairs(first, second, before),
      common_ids(first.all[at.0].members(), second.all[at.1].members()),
    )
  }
}
