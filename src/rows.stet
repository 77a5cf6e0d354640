// Intersects a row of the shorter list with a row of the longer one, in vector registers.
import masks
import ./words

pub const short_size = 16
pub const long_size = 32

// For each mask of 8 lanes, the lanes that it has, lowest first.
const lanes_of: List<[u32; 8]> = List.filled_by(256, mask => widened(words.positions_in(u64(mask))))

fn widened(lanes: [u8; 8]) -> [u32; 8] {
  var wide = [u32(0); 8]
  for k in 0..8 { wide[k] = lanes[k] }
  wide
}

// Writes the common ids to the start of `out`, and returns how many there are.
pub inline fn intersect(short: [u32], long: [u32], edit out: [u32]) -> Size {
  require short.size == short_size, long.size == long_size, out.size == short_size

  var wanted = [u32(0); short_size], row = [u32(0); long_size], at = [u32(0); short_size]
  for k in 0..short_size { wanted[k] = short[k] }
  for k in 0..long_size { row[k] = long[k] }

  // Each lane does a binary search for the only pair of ids that can have its own.
  var firsts = [u32(0); 16], seconds = [u32(0); 16]
  for k in 0..16 { (firsts[k], seconds[k]) = (row[2 * k], row[2 * k + 1]) }
  for k in 0..short_size {
    at[k] = if long[15] < wanted[k] { 8 } else { 0 }
  }

  for halving in 0..3 {
    step = u32(4) >> halving
    for k in 0..short_size {
      at[k] = if seconds[Int((at[k] | (step - 1)) % 16)] < wanted[k] { at[k] | step } else { at[k] }
    }
  }

  var distance = [u32(0); short_size]
  for k in 0..short_size {
    pair = Int(at[k] % 16)
    distance[k] = min(firsts[pair] ^ wanted[k], seconds[pair] ^ wanted[k])
  }

  matches = masks.bitmask_x16(k => distance[k] == 0)
  low = keep(short[..8], u8.wrap(matches), edit out[..8])
  low + keep(short[8..], u8.wrap(matches >> 8), edit out[low..low + 8])
}

// Moves the ids that have a bit in `mask` to the start of `out`, and returns how many there are.
inline fn keep(ids: [u32], mask: u8, edit out: [u32]) -> Size {
  require ids.size == 8, out.size == 8

  var row = [u32(0); 8], kept = [u32(0); 8]
  for k in 0..8 { row[k] = ids[k] }
  for k in 0..8 { kept[k] = row[Int(lanes_of[mask][k] % 8)] }
  for k in 0..8 { out[k] = kept[k] }
  mask.count_ones()
}
