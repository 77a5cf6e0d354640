// Intersects a row of the shorter list with a row of the longer one, in vector registers.
import masks
import ./bit_model { nth_bit }
import ./model { is_ascending, is_intersection }
import ./words

part proofs/rows

pub const short_size = 16
pub const long_size = 32

// For each mask of 8 lanes, the lanes that it has, lowest first.
type Lanes { of: List<[u32; 8]> }
  claim @of.size == 256
  claim every mask: u8 {
    every k in 0..mask.count_ones() { @of[mask][k] == nth_bit(mask, k) }
  }

fn Lanes.new() -> Lanes {
  Lanes { of: List.filled_by(256, mask => widened(words.positions_in(u64(mask)))) }
}

const mask_lanes: Lanes = Lanes()

fn widened(lanes: [u8; 8]) -> [u32; 8] {
  claim every k in 0..8 { result[k] == lanes[k] }

  var wide = [u32(0); 8]
  for k in 0..8 { wide[k] = lanes[k] }
  wide
}

// Writes the common ids to the start of `out`, and returns how many there are.
pub inline fn intersect(short: [u32], long: [u32], edit out: [u32]) -> Size {
  require short.size == short_size, long.size == long_size, out.size == short_size
  proved require is_ascending(short), is_ascending(long)
  claim result <= short_size and is_intersection(out[..result], short, long)
  claim never panics

  var wanted = [u32(0); short_size], row = [u32(0); long_size], at = [u32(0); short_size]
  for k in 0..short_size { wanted[k] = short[k] }
  for k in 0..long_size { row[k] = long[k] }

  // Each lane does a binary search for the only pair of ids that can have its own.
  var firsts = [u32(0); 16], seconds = [u32(0); 16]
  for k in 0..16 { (firsts[k], seconds[k]) = (row[2 * k], row[2 * k + 1]) }
  for k in 0..short_size {
    at[k] = if long[15] < wanted[k] { 8 } else { 0 }
  }

  for halving in 0..3 {
    invariant every k in 0..short_size { is_stretch_for(long, at[k], 8 >> halving, short[k]) }

    step = u32(4) >> halving
    for k in 0..short_size {
      invariant every lane in 0..short_size {
        is_stretch_for(long, at[lane], if lane < k { step } else { 2 * step }, short[lane])
      }

      proof halve_stretch(long, at[k], step, short[k])
      at[k] = if seconds[Int((at[k] | (step - 1)) % 16)] < wanted[k] { at[k] | step } else { at[k] }
    }
  }

  prove every k in 0..short_size { is_stretch_for(long, at[k], 1, short[k]) }

  var distance = [u32(0); short_size]
  for k in 0..short_size {
    invariant every done in 0..k { (distance[done] == 0) == long.has(short[done]) }

    proof only_pair(long, at[k], short[k])
    pair = Int(at[k] % 16)
    distance[k] = min(firsts[pair] ^ wanted[k], seconds[pair] ^ wanted[k])
  }

  matches = masks.bitmask_x16(k => distance[k] == 0)
  low = keep(short[..8], u8.wrap(matches), edit out[..8])
  spec lower = out[..low]
  proof kept_are_common(lower, short[..8], u8.wrap(matches), long)
  high = keep(short[8..], u8.wrap(matches >> 8), edit out[low..low + 8])
  proof kept_are_common(out[low..low + high], short[8..], u8.wrap(matches >> 8), long)
  proof model.join_intersections(lower, out[low..low + high], short, 8, long)
  low + high
}

// Moves the ids that have a bit in `mask` to the start of `out`, and returns how many there are.
inline fn keep(ids: [u32], mask: u8, edit out: [u32]) -> Size {
  require ids.size == 8, out.size == 8
  claim result == mask.count_ones() and result <= 8 and are_kept(out[..result], ids, mask)
  claim never panics

  proof lanes_are_low(mask)
  var row = [u32(0); 8], kept = [u32(0); 8]
  for k in 0..8 { row[k] = ids[k] }
  for k in 0..8 { kept[k] = row[Int(mask_lanes.of[mask][k] % 8)] }
  for k in 0..8 { out[k] = kept[k] }
  mask.count_ones()
}
