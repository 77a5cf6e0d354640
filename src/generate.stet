// Makes random pairs of lists to time, at each size ratio that's a power of two.
import random { Rng }
import ./postings { Postings }
import ./shape { Positive }
import ./tuning { Pair }

const id_count = 1 << 32

// These decide how many pairs each ratio gets, in `pair_count`.
const short_ids_per_ratio = 200_000
const long_ids_per_ratio = 25_600_000
const max_pairs_per_ratio = 256

// A list needs two ids to have any spacing but 1.
pub type LongSize = Int where 2 <= it <= id_count

// The long list spans this many ids, which puts its spacing halfway to the next power of two.
fn range_of(size: LongSize, spacing: Positive) -> i128 { i128(size) * spacing * 3 / 2 }

// Whether there are enough ids for a long list of this size and spacing.
pub fn fits(size: LongSize, spacing: Positive) -> Bool { range_of(size, spacing) <= id_count }

// 1, 2, 4 and so on, as far as `limit`.
pub fn powers_of_two(limit: Positive) -> List<Int> {
  List.filled_by(u64(limit).bit_width(), exponent => 1 << exponent)
}

// A processor learns the branches of a small input that's repeated, which flatters galloping, so a
// ratio needs many short lists. But the merge walks the whole long list for each, so a very long
// list can afford only a few.
fn pair_count(short_size: Int, long_size: LongSize) -> Int {
  wanted = min(short_ids_per_ratio.ceil_div(short_size), max_pairs_per_ratio)
  min(wanted, long_ids_per_ratio.ceil_div(long_size))
}

// Pairs one long list of `size` ids with short lists, from its own size down to a single id.
pub fn pairs(edit rng: Rng, size: LongSize, spacing: Positive) -> List<Pair> {
  require fits(size, spacing)

  range = Int(range_of(size, spacing))
  long = Frozen.of(long_list(edit rng, size, range))
  var made = List<Pair>()
  for ratio in powers_of_two(size) {
    largest = size / ratio
    for _ in 0..pair_count(largest, size) {
      // Any of these sizes gives a ratio that rounds down to this one.
      short_size = rng.between(largest / 2 + 1, largest)
      short = short_list(edit rng, short_size, long.value.ids(), range)
      made.push(Pair { first: long, second: Frozen.of(short) })
    }
  }

  made
}

// It has the first and last ids of the range, so that its density is exact.
fn long_list(edit rng: Rng, size: LongSize, range: Int) -> Postings {
  // How many ids are left out before each one that's taken.
  var skipped = List.filled_by(size, _ => rng.between(0, range - size))
  skipped[0] = 0
  skipped[1] = range - size
  skipped.sort_by_int(count => count)

  Postings.of(List.filled_by(size, at => u32(at + skipped[at])))
}

// About a quarter of its ids are drawn from the long list, so that even sparse pairs have matches.
fn short_list(edit rng: Rng, size: Size, long: [u32], range: Int) -> Postings {
  var chosen = Set<u32>()
  while chosen.size < size {
    chosen.add(if rng.below(4) == 0 { long[rng.below(long.size)] } else { u32(rng.below(range)) })
  }

  var ids = chosen.keys()
  ids.sort_by_int(id => id)
  Postings.of(ids)
}
