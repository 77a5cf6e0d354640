// A posting list, and how it's read from text.
import ./bitset { Bitset }
import ./list_text
import ./model { is_ascending }
import ./order

// The same ids in two forms. As in a search index, the bitset is built once, and not for each
// query.
pub type Postings { pub readonly ids: List<u32>, pub readonly bits: Bitset }
  tested claim is_ascending(@ids)
  tested claim every id: u32 { @bits.holds(id) == @ids.has(id) }

pub fn Postings.of(take ids: List<u32>) -> Postings {
  require order.ascends(ids)
  claim result.ids == ids

  Postings { bits: Bitset.of(ids), ids }
}

pub fn Postings.size(self) -> Size { @ids.size }

// Returns the shorter list and then the longer one. If they tie, they keep their order.
pub fn by_size(first: Postings, second: Postings) -> (read Postings, read Postings) {
  if first.size() <= second.size() { (first, second) } else { (second, first) }
}

// Reads decimal ids with whitespace between them. A repeated id counts once.
pub fn parse(text: [u8]) -> Postings {
  var ids = List<u32>()
  if not list_text.scan(text, edit ids) { ids = list_text.plain_parse(text) }
  Postings.of(ids)
}
