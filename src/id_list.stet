// Ascending ids, with the last of each block also kept in a list of its own. A search can then pass
// a block without reading it from memory.
import parallel
import ./model { is_ascending }
import ./order
import ./pieces { Pieces }

// A block is one line of the processor's cache.
pub const block_size = 16

// A search looks at this many blocks' ends at once.
pub const window_size = 32

// `ends` has the last id of each whole block, and then a window of the highest id there can be,
// which stops every search.
pub type IdList { pub readonly ids: List<u32>, pub readonly ends: List<u32> }
  tested claim is_ascending(@ids)
  claim @ends == ends_of(@ids)

pub fn IdList.of(take ids: List<u32>) -> IdList {
  require order.ascends(ids)
  claim result.ids == ids

  IdList { ends: ends_of(ids), ids }
}

// Unpacks the pieces on all cores.
pub fn IdList.of_pieces(list: Pieces) -> IdList {
  tested claim result.ids == list.all.flat_map(piece => piece.ids())

  var bounds: List<Int> = [0]
  for at, piece in list.all { bounds.push(bounds[at] + piece.size) }

  var ids = List.filled(bounds[list.all.size], u32(0))
  parallel.parts(edit ids, bounds, (at, edit part) => {
    _ = list.all[at].unpack(0, list.all[at].words, edit part)
  })

  IdList { ends: ends_of(ids), ids }
}

fn ends_of(ids: [u32]) -> List<u32> {
  whole_blocks = ids.size / block_size
  var ends = List.filled(whole_blocks + window_size, u32.max_value())
  ends[..whole_blocks].parallel_chunks(1 << 14, (first, edit part) => {
    for at, edit end in part { end = ids[(first + at + 1) * block_size - 1] }
  })

  ends
}
