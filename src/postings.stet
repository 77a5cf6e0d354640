// A posting list, and how it's read from text.
import ./bitset { Bitset, word_bits }
import ./list_text
import ./model { is_ascending }

// The same ids in two forms. As in a search index, the bitset is built once, and not for each
// query.
pub type Postings { pub readonly ids: List<u32>, pub readonly bits: Bitset }
  claim is_ascending(@ids)
  claim every id: u32 { @bits.holds(id) == @ids.has(id) }
  claim @bits.last_number() == (@ids.last() else 0) / word_bits

pub fn Postings.new() -> Postings {
  claim result.ids.is_empty()

  Postings { ids: [], bits: Bitset() }
}

pub fn Postings.size(self) -> Size { @ids.size }

// Adds an id at the end. It must be above all the others.
pub fn Postings.push(edit self, id: u32) {
  require @ids.is_empty() or @ids[@ids.size - 1] < id
  claim @ids == old @ids + [id]

  @ids.push(id)
  @bits.add(id)
}

// Returns the shorter list and then the longer one. If they tie, they keep their order.
pub fn by_size(first: Postings, second: Postings) -> (read Postings, read Postings) {
  if first.size() <= second.size() { (first, second) } else { (second, first) }
}

// Reads decimal ids with whitespace between them. A repeated id counts once.
pub fn parse(text: [u8]) -> Postings {
  var ids = List<u32>(), list = Postings()
  if not list_text.scan(text, edit ids) { ids = list_text.plain_parse(text) }
  for id in ids { list.push(id) }
  list
}
