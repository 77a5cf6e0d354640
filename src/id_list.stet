// Ascending ids, with the last of each block also kept in a list of its own. A lookup can then pass
// a block without reading it from memory.
import parallel
import ./bitset { members_of }
import ./model { is_ascending }
import ./order
import ./pieces { Pieces }
import ./shape { Extent }

// A block is one line of the processor's cache.
pub const block_size = 16

// A lookup compares this many blocks' ends at once.
pub const window_size = 32

// `ends` has the last id of each whole block, and then a window of the highest id there can be,
// which stops every lookup.
pub type IdList { pub readonly ids: List<u32>, pub readonly ends: List<u32> }
  claim is_ascending(@ids)
  claim are_ends(@ends, @ids)

pub spec fn are_ends(ends: [u32], ids: [u32]) -> Bool {
  whole_blocks = ids.size / block_size
  ends.size == whole_blocks + window_size and every at in 0..ends.size {
    ends[at] == if at < whole_blocks { ids[(at + 1) * block_size - 1] } else { u32.max_value() }
  }
}

pub fn IdList.of(take ids: List<u32>) -> IdList {
  require order.ascends(ids)
  claim result.ids == ids

  IdList { ends: ends_of(ids), ids }
}

// Unpacks the pieces on all cores.
pub fn IdList.of_pieces(list: Pieces) -> IdList {
  claim result.ids == list.members()

  var bounds: List<Int> = [0]
  for at, piece in list.all {
    invariant bounds.size == at + 1
    invariant every done in 0..at + 1 { bounds[done] == members_of(list.all[..done]).size }

    proof bitset.place_of_part(list.all, at)
    bounds.push(bounds[at] + piece.size)
  }

  var ids = List.filled(bounds[list.all.size], u32(0))
  parallel.parts(edit ids, bounds, (at, edit part) => {
    invariant ids.size == list.members().size and bounds[at] <= ids.size
    invariant ids[..bounds[at]] == members_of(list.all[..at])

    proof bitset.place_of_part(list.all, at)
    _ = list.all[at].unpack(0, list.all[at].words, edit part)
  })

  IdList { ends: ends_of(ids), ids }
}

pub fn IdList.extent(self) -> Extent {
  claim result.is_of(@ids)

  first = @ids.first() else return Extent.empty()
  Extent.between(first, @ids[@ids.size - 1], @ids.size)
}

fn ends_of(ids: [u32]) -> List<u32> {
  claim are_ends(result, ids)

  whole_blocks = ids.size / block_size
  var ends = List.filled(whole_blocks + window_size, u32.max_value())
  ends[..whole_blocks].parallel_chunks(1 << 14, (first, edit part) => {
    for at, edit end in part { end = ids[(first + at + 1) * block_size - 1] }
  })

  ends
}
