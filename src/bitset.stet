// A set of ids with one bit for each id of the range. Words with no bit set are left out, so that
// the memory depends on how many ids there are, and not on how far apart they lie.
import ./model { is_ascending }
import ./order
import ./words { word_bits }

// Bit b of `words[i]` stands for the id `numbers[i] * word_bits + b`. `size` counts the ids.
pub type Bitset {
  pub readonly numbers: List<u32>,
  pub readonly words: List<u64>,
  pub readonly size: Size,
} where numbers.size == words.size
  tested claim is_ascending(@numbers)
    and every number in @numbers { number < (1 << 32) / word_bits }
  tested claim not @words.has(0) and @size == words.count_ids(@words)

pub Bitset is Equal

pub spec fn Bitset.holds(self, id: u32) -> Bool {
  any at in 0..@numbers.size {
    @numbers[at] == id / word_bits and has_bit(@words[at], id % word_bits)
  }
}

pub fn Bitset.of(ids: [u32]) -> Bitset {
  require order.ascends(ids)
  tested claim every id: u32 { result.holds(id) == ids.has(id) }

  (numbers, packed) = words.pack(ids)
  Bitset { numbers, words: packed, size: ids.size }
}

// Joins bitsets, of which each has only ids above those of the one before.
pub fn Bitset.joined(parts: [Bitset]) -> Bitset {
  require every part in parts { part.size > 0 }
  require every at in 1..parts.size { parts[at - 1].last() < parts[at].first() }

  var numbers = List<u32>(), joined = List<u64>()
  numbers.reserve_exact(parts.sum(part => part.words.size))
  joined.reserve_exact(parts.sum(part => part.words.size))
  for part in parts {
    shares_word = numbers.last() == part.numbers[0]
    if shares_word { joined[joined.size - 1] |= part.words[0] }
    numbers.extend(part.numbers[Int(shares_word)..])
    joined.extend(part.words[Int(shares_word)..])
  }

  Bitset { numbers, words: joined, size: parts.sum(part => part.size) }
}

// The lowest id. There must be one.
pub fn Bitset.first(self) -> u32 { @numbers[0] * word_bits + u32(@words[0].trailing_zeros()) }

// The highest id. There must be one.
pub fn Bitset.last(self) -> u32 {
  at = @words.size - 1
  @numbers[at] * word_bits + u32(@words[at].bit_width() - 1)
}

pub fn Bitset.ids(self) -> List<u32> {
  var ids = List.filled(@size, u32(0))
  _ = words.unpack(@numbers, @words, edit ids)
  ids
}
