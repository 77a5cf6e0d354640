// Ascending ids, with the last of each block also kept in a list of its own. A search can then pass
// a block without reading it from memory.
import ./model { is_ascending }
import ./order

// A block is one line of the processor's cache.
pub const block_size = 16

// A search looks at this many blocks' ends at once.
pub const window_size = 32

// `ends` has the last id of each whole block, and then a window of the highest id there can be,
// which stops every search.
pub type IdList { pub readonly ids: List<u32>, pub readonly ends: List<u32> }
  tested claim is_ascending(@ids)
  tested claim @ends == ends_of(@ids)

pub fn IdList.of(take ids: List<u32>) -> IdList {
  require order.ascends(ids)
  claim result.ids == ids

  IdList { ends: ends_of(ids), ids }
}

fn ends_of(ids: [u32]) -> List<u32> {
  whole_blocks = ids.size / block_size
  var ends = List.filled(whole_blocks + window_size, u32.max_value())
  for block in 0..whole_blocks { ends[block] = ids[(block + 1) * block_size - 1] }
  ends
}
