// A posting list that's ready for any of the methods.
import ./bitset { Bitset }
import ./id_list { IdList }
import ./order
import ./pieces { Pieces }
import ./shape { Extent }

// The same ids in two forms. As in a search index, the bitset is built once, and not for each
// query.
pub type Postings { pub readonly list: IdList, pub readonly bits: Bitset }
  claim @bits.members() == @list.ids

// A list's bitset has a bit set for each of its ids, and no other.
pub proof fn bitset_holds_its_ids(postings: Postings) {
  claim every id: u32 { postings.bits.holds(id) == postings.ids().has(id) }

  bitset.members_are_held(postings.bits)
}

pub fn Postings.of(take ids: List<u32>) -> Postings {
  require order.ascends(ids)
  claim result.ids() == ids

  Postings { bits: Bitset.of(ids), list: IdList.of(ids) }
}

pub fn Postings.of_pieces(list: Pieces) -> Postings {
  claim result.ids() == list.members()

  Postings { list: IdList.of_pieces(list), bits: Bitset.joined(list.all) }
}

pub fn Postings.ids(self) -> [u32] { @list.ids }

pub fn Postings.size(self) -> Size { @list.ids.size }

pub fn Postings.extent(self) -> Extent {
  claim result.is_of(@ids())

  @list.extent()
}

// Returns the shorter list and then the longer one. If they tie, they keep their order.
pub fn by_size(first: Postings, second: Postings) -> (read Postings, read Postings) {
  if first.size() <= second.size() { (first, second) } else { (second, first) }
}
