// A set of ids with one bit for each id of the range. Words with no bit set are left out, so that
// the memory depends on how many ids there are, and not on how far apart they lie.
import ./model { is_ascending }

pub const word_bits = 64

// Bit b of `words[i]` stands for the id `numbers[i] * word_bits + b`.
pub type Bitset { pub readonly numbers: List<u32>, pub readonly words: List<u64> }
  claim @numbers.size == @words.size and is_ascending(@numbers)

pub spec fn Bitset.holds(self, id: u32) -> Bool {
  any at in 0..@numbers.size {
    @numbers[at] == id / word_bits and has_bit(@words[at], id % word_bits)
  }
}

pub spec fn Bitset.last_number(self) -> u32 { @numbers.last() else 0 }

pub fn Bitset.new() -> Bitset {
  claim result.numbers.is_empty()

  Bitset { numbers: [], words: [] }
}

// Adds an id that belongs in the last word or after it.
pub fn Bitset.add(edit self, id: u32) {
  proved require @last_number() <= id / word_bits
  claim @last_number() == id / word_bits
  claim every other: u32 { @holds(other) == (other == id or (old self).holds(other)) }

  number = id / word_bits
  if @numbers.last() != number {
    @numbers.push(number)
    @words.push(0)
  }

  @words[@words.size - 1] |= u64(1) << (id % word_bits)
}
