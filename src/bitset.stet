// A set of ids with one bit for each id of the range. If most words have no bit set, those are left
// out, so that the memory depends on how many ids there are, and not on how far apart they lie.
import masks
import ./bit_model {
  are_numbers, counting, first_id_of, is_word_for, number_limit, unpacked, word_ids,
}
import ./directory { Directory }
import ./model { is_ascending }
import ./shape { Extent }
import ./words { is_packed, word_bits }

part proofs/bitset

// A builder looks at this many words at once.
const row_size = 64

// The number of each word. Bit b of a word stands for the id `number * word_bits + b`.
pub type Numbering = consecutive(first: u32) | listed(numbers: List<u32>, directory: Directory?)

// `size` counts the ids.
pub type Bitset {
  pub readonly words: List<u64>,
  pub readonly numbering: Numbering,
  pub readonly size: Size,
}
  claim @size == @words.sum(word => word.count_ones())
  claim @words.first() != 0 and @words.last() != 0
  claim match @numbering {
    :consecutive(first) => @words.size > 0 and first + @words.size <= number_limit
    :listed(numbers, directory) => numbers.size == @words.size
      and are_numbers(numbers)
      and if directory is some(found) { found.is_for(numbers) }
  }

// Whether listed words have a directory, unless they're too far apart for one.
pub spec fn Bitset.has_its_directory(self) -> Bool {
  if @numbering is :listed(numbers, directory) { directory == Directory.of(numbers, @size) }
}

// The number of each word.
pub spec fn Bitset.numbers(self) -> [u32] {
  claim result.size == @words.size and are_numbers(result)

  match @numbering {
    :consecutive(first) => counting(first, @words.size)
    :listed(numbers, _) => numbers
  }
}

pub spec fn Bitset.holds(self, id: u32) -> Bool { bit_model.holds(@numbers(), @words, id) }

// The ids that it holds, lowest first.
pub spec fn Bitset.members(self) -> [u32] {
  claim is_ascending(result) by { bit_model.unpacked_are_held(@numbers(), @words) }
  claim result.size == @size by { bit_model.unpacked_size(@numbers(), @words) }
  claim (result.size == 0) == (@words.size == 0) by {
    if @words.size > 0 { bit_model.first_of_words(@numbers(), @words) }
  }

  unpacked(@numbers(), @words)
}

pub proof fn members_are_held(bits: Bitset) {
  claim every id: u32 { bits.members().has(id) == bits.holds(id) }

  bit_model.unpacked_are_held(bits.numbers(), bits.words)
}

// The ids of each bitset in turn.
pub spec fn members_of(parts: [Bitset]) -> [u32] {
  decreases parts.size

  last = parts.last() else return []
  members_of(parts[..parts.size - 1]) + last.members()
}

// Whether at least half of the words from one id's to the other's are used.
fn is_dense(used_words: Size, first: u32, last: u32) -> Bool {
  Int(last / word_bits - first / word_bits) < 2 * used_words
}

// These make the two kinds of bitset, from the words of `ids`.
inline fn consecutive(
  ids: ProofOnly<List<u32>>,
  first: u32,
  take packed: List<u64>,
  size: Size,
) -> Bitset {
  proved require size == ids.size > 0, is_ascending(ids), first == ids[0] / word_bits
  proved require first + packed.size == ids[size - 1] / word_bits + 1
  proved require unpacked(counting(first, packed.size), packed) == ids
  claim result.members() == ids

  proof ends_are_used(ids, first, packed)
  proof bit_model.unpacked_size(counting(first, packed.size), packed)
  Bitset { words: packed, numbering: :consecutive(first), size }
}

inline fn listed(
  ids: ProofOnly<List<u32>>,
  take numbers: List<u32>,
  take packed: List<u64>,
  size: Size,
) -> Bitset {
  proved require size == ids.size, is_packed(numbers, packed, ids)
  claim result.members() == ids

  proof bit_model.unpacked_size(numbers, packed)
  directory = Directory.of(numbers, size)
  Bitset { words: packed, numbering: :listed(numbers, directory), size }
}

pub fn Bitset.of(ids: [u32]) -> Bitset {
  proved require is_ascending(ids)
  claim every id: u32 { result.holds(id) == ids.has(id) } by { members_are_held(result) }
  claim result.members() == ids
  claim result.has_its_directory()

  used_words = words.count_words(ids)
  if ids.size > 0 and is_dense(used_words, ids[0], ids[ids.size - 1]) {
    return consecutive(proof_only(ids), ids[0] / word_bits, words.pack_consecutive(ids), ids.size)
  }

  (numbers, packed) = words.pack_listed(ids, used_words)
  listed(proof_only(ids), numbers, packed, ids.size)
}

// Joins bitsets, of which each has only ids above those of the one before.
pub fn Bitset.joined(parts: [Bitset]) -> Bitset {
  require every part in parts { part.size > 0 }
  proved require is_ascending(members_of(parts))
  claim result.members() == members_of(parts)
  claim result.has_its_directory()

  spec ids = members_of(parts)
  size = parts.sum(part => part.size)
  used_words = parts.sum(part => part.words.count(word => word != 0))
  proof size_of_parts(parts)
  if parts.size > 0 and is_dense(used_words, parts[0].first(), parts[parts.size - 1].last()) {
    proof ends_of_parts(parts)
    first = parts[0].first() / word_bits
    count = Int(parts[parts.size - 1].last() / word_bits - first) + 1
    joined = join_consecutive(parts, first, count)
    proof words.consecutive_unpack(ids, joined)
    return consecutive(proof_only(ids), first, joined, size)
  }

  (numbers, joined) = join_listed(parts, used_words)
  listed(proof_only(ids), numbers, joined, size)
}

// Returns the `count` words from number `first` on.
fn join_consecutive(parts: [Bitset], first: u32, count: Size) -> List<u64> {
  proved require first + count <= number_limit
  claim result.size == count and are_words_for(members_of(parts), first, result)

  var joined = List.filled(count, u64(0))
  for done, part in parts {
    invariant joined.size == count and are_words_for(members_of(parts[..done]), first, joined)

    for at, word in part.words {
      invariant joined.size == count and are_words_for(ids_so_far(parts, done, at), first, joined)

      number = part.number_at(at)
      spec before = joined
      joined[number - first] |= word
      proof past_word(parts, done, at)
      proof or_word(ids_so_far(parts, done, at), first, before, number, word)
    }
  }

  joined
}

// Returns the numbers of the words that have an id, and those words.
fn join_listed(parts: [Bitset], room: Size) -> (List<u32>, List<u64>) {
  proved require is_ascending(members_of(parts))
  claim is_packed(result.0, result.1, members_of(parts))

  var numbers = List<u32>(), joined = List<u64>()
  numbers.reserve_exact(room)
  joined.reserve_exact(room)
  for done, part in parts {
    invariant is_packed(numbers, joined, members_of(parts[..done]))

    for at, word in part.words {
      invariant is_packed(numbers, joined, ids_so_far(parts, done, at))

      number = part.number_at(at)
      proof past_word(parts, done, at)
      proof ascends_so_far(parts, done, at + 1)
      if numbers.last() == number {
        proof share_word(numbers, joined, ids_so_far(parts, done, at), word)
        joined[joined.size - 1] |= word
      } else if word != 0 {
        proof push_word(numbers, joined, ids_so_far(parts, done, at), number, word)
        numbers.push(number)
        joined.push(word)
      }
    }
  }

  (numbers, joined)
}

// Collects a bitset's words in order, and leaves out the empty ones.
pub type Builder { numbers: List<u32>, words: List<u64> }
  claim is_packed(@numbers, @words, @members())

pub spec fn Builder.members(self) -> [u32] { unpacked(@numbers, @words) }

// Whether the words of `source` can be added from position `at` on.
pub spec fn Builder.is_before(self, source: Bitset, at: Int) -> Bool {
  every number in @numbers {
    every later in max(at, 0)..source.words.size { number < source.numbers()[later] }
  }
}

pub fn Builder.new(room: Size) -> Builder {
  claim result.members().size == 0 and every source: Bitset { result.is_before(source, 0) }

  var builder = Builder { numbers: [], words: [] }
  builder.numbers.reserve_exact(room)
  builder.words.reserve_exact(room)
  builder
}

// Adds `bits`, which stand in for the words of `source` from position `from` on.
pub simd fn Builder.add(edit self, source: Bitset, from: Size, bits: [u64]) {
  spec numbers = source.numbers()[from..from + bits.size]
  spec before = (old self).members()
  proved require from + bits.size <= source.words.size, @is_before(source, from)
  claim @members() == before + unpacked(numbers, bits) and @is_before(source, from + bits.size)

  for start in 0..bits.size by row_size {
    spec done = min(start, bits.size)

    invariant is_packed(@numbers, @words, before + unpacked(numbers[..done], bits[..done]))
    invariant @is_before(source, from + done)

    row = bits[start..]
    used = if row.size >= row_size {
      masks.bitmask_x64(k => row[k] != 0)
    } else {
      masks.bitmask_x64(k => k < row.size and row[k] != 0)
    }

    prove every k in 0..row_size { has_bit(used, k) == (k < row.size and row[k] != 0) }

    var left = used
    spec var next = start
    while left != 0 {
      invariant next <= bits.size and words.are_left(left, used, next - start)
      invariant is_packed(@numbers, @words, before + unpacked(numbers[..next], bits[..next]))
      invariant @is_before(source, from + next)

      at = start + masks.first_set_bit(left)
      proof bit_model.skip_empty_words(numbers, bits, next, at)
      proof bit_model.unpack_one_more(numbers, bits, at)
      @numbers.push(source.number_at(from + at))
      @words.push(bits[at])
      left = masks.clear_first_set_bit(left)
      spec next = at + 1
    }

    proof bit_model.skip_empty_words(numbers, bits, next, min(start + row_size, bits.size))
  }
}

// It has no directory, which would take as long to make as the rest. A search seldom needs one for
// its result, since that has fewer ids than the next list.
pub fn Builder.finish(take self) -> Bitset {
  claim result.members() == (old self).members()

  Builder { numbers, words: packed } = take self
  size = words.count_ids(packed)
  Bitset { words: packed, numbering: :listed(numbers, none), size }
}

pub fn Bitset.number_at(self, at: Size) -> u32 {
  proved require at < @words.size
  claim result == @numbers()[at]
  claim never panics

  match @numbering {
    :consecutive(first) => u32(first + at)
    :listed(numbers, _) => numbers[at]
  }
}

// The lowest id.
pub fn Bitset.first(self) -> u32 {
  proved require @size > 0
  claim result == @members()[0]
  claim never panics

  proof bit_model.first_of_words(@numbers(), @words)
  @number_at(0) * word_bits + u32(@words[0].trailing_zeros())
}

// The highest id.
pub fn Bitset.last(self) -> u32 {
  proved require @size > 0
  claim result == @members()[@size - 1]
  claim never panics

  proof bit_model.last_of_words(@numbers(), @words)
  at = @words.size - 1
  @number_at(at) * word_bits + u32(@words[at].bit_width() - 1)
}

// Whether a word can be found from its number, with no search.
pub fn Bitset.is_direct(self) -> Bool { @numbering is not :listed(_, none) }

// Returns the word that has this number, or 0 if there's none.
pub inline fn Bitset.word_for(self, number: u32) -> u64 {
  proved require @is_direct()
  claim result == bit_model.word_numbered(@numbers(), @words, number)

  match @numbering {
    :consecutive(first) => @words.get(Int(number) - first) else 0
    :listed(numbers, some(directory)) if numbers[0] <= number <= numbers[numbers.size - 1] => {
      (at, is_present) = directory.locate(proof_only(numbers), number)
      @words[at] & (0 -% u64(is_present))
    }
    :listed(..) => 0
  }
}

pub fn Bitset.extent(self) -> Extent {
  claim result.is_of(@members())

  if @size == 0 { Extent.empty() } else { Extent.between(@first(), @last(), @size) }
}

fn Bitset.count_words_below(self, limit: Int) -> Size {
  proved require 0 <= limit <= number_limit
  claim result <= @words.size
  claim every at in 0..@words.size { (at < result) == (@numbers()[at] < limit) }
  claim never panics

  match @numbering {
    :consecutive(first) => (limit - first).clamp(0, @words.size)
    :listed(numbers, _) => numbers.partition_point(number => number < limit)
  }
}

// Whether the words at `from..to` are those that lie between the other bitset's first word and its
// last.
pub spec fn Bitset.is_range_within(self, other: Bitset, from: Int, to: Int) -> Bool {
  0 <= from <= to <= @words.size and every at in 0..@words.size {
    (from <= at < to)
      == (other.words.size > 0
        and other.numbers()[0] <= @numbers()[at] <= other.numbers()[other.words.size - 1])
  }
}

pub fn Bitset.words_within(self, other: Bitset) -> (Size, Size) {
  claim @is_range_within(other, result.0, result.1)
  claim never panics

  prove (other.members().size == 0) == (other.words.size == 0)
  if other.size == 0 { return (0, 0) }
  low = other.number_at(0)
  high = other.number_at(other.words.size - 1)
  (from, to) = (@count_words_below(low), @count_words_below(Int(high) + 1))
  (from, to)
}

// Writes the ids of `bits`, which stand in for this set's words from position `from` on, to the
// start of `out`. Returns how many there are. What it leaves in the rest of `out` means nothing.
pub fn Bitset.unpack(self, from: Size, bits: [u64], edit out: [u32]) -> Size {
  spec ids = unpacked(@numbers()[from..from + bits.size], bits)
  proved require from + bits.size <= @words.size, out.size >= ids.size
  claim result <= out.size and out[..result] == ids
  claim never panics

  match @numbering {
    :consecutive(first) => words.unpack_consecutive(u32(first + from), bits, edit out)
    :listed(numbers, _) => words.unpack_listed(numbers[from..from + bits.size], bits, edit out)
  }
}

pub fn Bitset.ids(self) -> List<u32> {
  claim result == @members()

  @ids_of_words(0, @words.size)
}

// Returns the lowest `count` ids, and unpacks only the words that have them.
pub fn Bitset.first_ids(self, count: Size) -> List<u32> {
  proved require count <= @size
  claim result == @members()[..count]

  var end: Size = 0, passed: Size = 0
  proof bit_model.unpacked_prefix(@numbers(), @words, @words.size)
  while passed < count {
    passed += @words[end].count_ones()
    end += 1
  }

  proof bit_model.unpacked_prefix(@numbers(), @words, end)
  var lowest = @ids_of_words(0, end)
  lowest.truncate(count)
  lowest
}

pub fn Bitset.without_first(self) -> Bitset {
  require @size > 0
  claim result.members() == @members()[1..]

  Bitset.of(@ids()[1..])
}

// Returns the ids of the words that lie between the other bitset's first word and its last.
pub fn Bitset.ids_within(self, other: Bitset) -> List<u32> {
  claim is_ascending(result)
  claim every id: u32 {
    if result.has(id) { @members().has(id) }
  }

  claim every id: u32 {
    if @members().has(id) and other.members().has(id) { result.has(id) }
  }

  (from, to) = @words_within(other)
  proof ids_in_range(self, other, from, to)
  @ids_of_words(from, to)
}

fn Bitset.ids_of_words(self, from: Size, to: Size) -> List<u32> {
  proved require from <= to <= @words.size
  claim result == unpacked(@numbers()[from..to], @words[from..to])

  proof bit_model.unpacked_size(@numbers()[from..to], @words[from..to])
  var ids = List.filled(words.count_ids(@words[from..to]), u32(0))
  _ = @unpack(from, @words[from..to], edit ids)
  ids
}
