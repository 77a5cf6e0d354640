// A set of ids with one bit for each id of the range. Words with no bit set are left out, so that
// the memory depends on how many ids there are, and not on how far apart they lie.
import ./model { is_ascending }
import ./order
import ./words { word_bits }

// Bit b of `words[i]` stands for the id `numbers[i] * word_bits + b`.
pub type Bitset { pub readonly numbers: List<u32>, pub readonly words: List<u64> }
  where numbers.size == words.size
  tested claim is_ascending(@numbers)

pub spec fn Bitset.holds(self, id: u32) -> Bool {
  any at in 0..@numbers.size {
    @numbers[at] == id / word_bits and has_bit(@words[at], id % word_bits)
  }
}

pub fn Bitset.of(ids: [u32]) -> Bitset {
  require order.ascends(ids)
  tested claim every id: u32 { result.holds(id) == ids.has(id) }

  (numbers, packed) = words.pack(ids)
  Bitset { numbers, words: packed }
}
