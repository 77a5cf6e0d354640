// A set of ids with one bit for each id of the range. If most words have no bit set, those are left
// out, so that the memory depends on how many ids there are, and not on how far apart they lie.
import ./directory { Directory }
import ./model { is_ascending }
import ./order
import ./words { word_bits }

// The number of each word. Bit b of a word stands for the id `number * word_bits + b`.
pub type Numbering = consecutive(first: u32) | listed(numbers: List<u32>, directory: Directory?)

// `size` counts the ids.
pub type Bitset {
  pub readonly words: List<u64>,
  pub readonly numbering: Numbering,
  pub readonly size: Size,
}
  tested claim @size == @words.sum(word => word.count_ones())
  tested claim @words.first() != 0 and @words.last() != 0
  tested claim match @numbering {
    :consecutive(first) => @words.size > 0 and first + @words.size <= (1 << 32) / word_bits
    :listed(numbers, directory) => numbers.size == @words.size
      and is_ascending(numbers)
      and (numbers.last() else 0) < (1 << 32) / word_bits
      and directory == Directory.of(numbers, @size)
  }

pub spec fn Bitset.holds(self, id: u32) -> Bool {
  any at in 0..@words.size {
    @number_at(at) == id / word_bits and has_bit(@words[at], id % word_bits)
  }
}

// Whether at least half of the words from one id's to the other's are used.
fn is_dense(used_words: Size, first: u32, last: u32) -> Bool {
  Int(last / word_bits - first / word_bits) < 2 * used_words
}

fn listing(take numbers: List<u32>, id_count: Size) -> Numbering {
  directory = Directory.of(numbers, id_count)
  :listed(numbers, directory)
}

pub fn Bitset.of(ids: [u32]) -> Bitset {
  proved require is_ascending(ids)
  tested claim every id: u32 { result.holds(id) == ids.has(id) }
  tested claim result.ids() == ids

  used_words = words.count_words(ids)
  if ids.size > 0 and is_dense(used_words, ids[0], ids[ids.size - 1]) {
    return Bitset {
      words: words.pack_consecutive(ids),
      numbering: :consecutive(ids[0] / word_bits),
      size: ids.size,
    }
  }

  (numbers, packed) = words.pack_listed(ids, used_words)
  Bitset { words: packed, numbering: listing(numbers, ids.size), size: ids.size }
}

// Joins bitsets, of which each has only ids above those of the one before.
pub fn Bitset.joined(parts: [Bitset]) -> Bitset {
  require every part in parts { part.size > 0 }
  require every at in 1..parts.size { parts[at - 1].last() < parts[at].first() }
  tested claim result.ids() == parts.flat_map(part => part.ids())

  size = parts.sum(part => part.size)
  used_words = parts.sum(part => part.words.count(word => word != 0))
  if parts.size > 0 and is_dense(used_words, parts[0].first(), parts[parts.size - 1].last()) {
    first = parts[0].first() / word_bits
    var joined = List.filled(Int(parts[parts.size - 1].last() / word_bits - first) + 1, u64(0))
    for part in parts {
      part.each_word((number, word) => { joined[number - first] |= word })
    }

    return Bitset { words: joined, numbering: :consecutive(first), size }
  }

  var numbers = List<u32>(), joined = List<u64>()
  numbers.reserve_exact(used_words)
  joined.reserve_exact(used_words)
  for part in parts {
    part.each_word((number, word) => if numbers.last() == number {
      joined[joined.size - 1] |= word
    } else if word != 0 {
      numbers.push(number)
      joined.push(word)
    })
  }

  Bitset { words: joined, numbering: listing(numbers, size), size }
}

inline fn Bitset.each_word(self, visit: fn(u32, u64)) {
  match @numbering {
    :consecutive(first) => for at, word in @words { visit(u32(first + at), word) }
    :listed(numbers, _) => for at, word in @words { visit(numbers[at], word) }
  }
}

pub fn Bitset.number_at(self, at: Size) -> u32 {
  match @numbering {
    :consecutive(first) => u32(first + at)
    :listed(numbers, _) => numbers[at]
  }
}

// The lowest id. There must be one.
pub fn Bitset.first(self) -> u32 { @number_at(0) * word_bits + u32(@words[0].trailing_zeros()) }

// The highest id. There must be one.
pub fn Bitset.last(self) -> u32 {
  at = @words.size - 1
  @number_at(at) * word_bits + u32(@words[at].bit_width() - 1)
}

fn Bitset.count_words_below(self, limit: Int) -> Size {
  match @numbering {
    :consecutive(first) => (limit - first).clamp(0, @words.size)
    :listed(numbers, _) => numbers.partition_point(number => number < limit)
  }
}

// Returns where the words start and end that lie between the other bitset's first word and its
// last.
pub fn Bitset.words_within(self, other: Bitset) -> (Size, Size) {
  if other.size == 0 { return (0, 0) }
  low = other.number_at(0)
  high = other.number_at(other.words.size - 1)
  (@count_words_below(low), @count_words_below(Int(high) + 1))
}

// Writes the ids of `bits`, which stand in for this set's words from position `from` on, to the
// start of `out`. Returns how many there are. What it leaves in the rest of `out` means nothing.
pub fn Bitset.unpack(self, from: Size, bits: [u64], edit out: [u32]) -> Size {
  match @numbering {
    :consecutive(first) => words.unpack_consecutive(u32(first + from), bits, edit out)
    :listed(numbers, _) => words.unpack_listed(numbers[from..from + bits.size], bits, edit out)
  }
}

pub fn Bitset.ids(self) -> List<u32> { @ids_of_words(0, @words.size) }

pub fn Bitset.without_first(self) -> Bitset {
  rest = @ids()[1..]
  if not order.ascends(rest) { panic("a bitset's ids come out in order") }
  Bitset.of(rest)
}

// Returns the ids of the words that lie between the other bitset's first word and its last.
pub fn Bitset.ids_within(self, other: Bitset) -> List<u32> {
  (from, to) = @words_within(other)
  @ids_of_words(from, to)
}

fn Bitset.ids_of_words(self, from: Size, to: Size) -> List<u32> {
  var ids = List.filled(words.count_ids(@words[from..to]), u32(0))
  _ = @unpack(from, @words[from..to], edit ids)
  ids
}
