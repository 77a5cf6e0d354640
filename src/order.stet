// Tests a list's order, a vector of ids at a time.
import masks
import ./model { is_ascending }

const row_size = 32

pub simd fn ascends(ids: [u32]) -> Bool {
  claim result == is_ascending(ids)

  var at: Size = 0
  while at + row_size < ids.size {
    if masks.bitmask_x32(k => ids[at + k] >= ids[at + k + 1]) != 0 { return false }
    at += row_size
  }

  for last in at + 1..ids.size {
    if ids[last - 1] >= ids[last] { return false }
  }

  true
}
