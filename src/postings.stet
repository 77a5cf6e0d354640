// A posting list that's ready for any of the methods.
import parallel
import ./bitset { Bitset }
import ./id_list { IdList }
import ./order
import ./pieces { Pieces }
import ./shape { Extent }

// The same ids in two forms. As in a search index, the bitset is built once, and not for each
// query.
pub type Postings { pub readonly list: IdList, pub readonly bits: Bitset }
  tested claim every id: u32 { @bits.holds(id) == @ids().has(id) }

pub fn Postings.of(take ids: List<u32>) -> Postings {
  require order.ascends(ids)
  claim result.ids() == ids

  Postings { bits: Bitset.of(ids), list: IdList.of(ids) }
}

pub fn Postings.of_pieces(list: Pieces) -> Postings {
  var bounds: List<Int> = [0]
  for at, piece in list.all { bounds.push(bounds[at] + piece.size) }

  var ids = List.filled(bounds[list.all.size], u32(0))
  parallel.parts(edit ids, bounds, (at, edit part) => {
    _ = list.all[at].unpack(0, list.all[at].words, edit part)
  })

  Postings { list: IdList.of(ids), bits: Bitset.joined(list.all) }
}

pub fn Postings.ids(self) -> [u32] { @list.ids }

pub fn Postings.size(self) -> Size { @list.ids.size }

pub fn Postings.extent(self) -> Extent {
  first = @ids().first() else return Extent { size: 0, span: 0 }
  Extent { size: @size(), span: Int(@ids()[@size() - 1]) - first + 1 }
}

// Returns the shorter list and then the longer one. If they tie, they keep their order.
pub fn by_size(first: Postings, second: Postings) -> (read Postings, read Postings) {
  if first.size() <= second.size() { (first, second) } else { (second, first) }
}
