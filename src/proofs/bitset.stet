// The steps that show that a bitset has just the ids that it was made from.
part of bitset

proof fn ends_are_used(ids: [u32], first: u32, packed: [u64]) {
  require ids.size > 0, is_ascending(ids), first == ids[0] / word_bits
  require first + packed.size == ids[ids.size - 1] / word_bits + 1
  require unpacked(counting(first, packed.size), packed) == ids
  claim packed.size > 0 and packed[0] != 0 and packed[packed.size - 1] != 0

  numbers = counting(first, packed.size)
  bit_model.unpacked_are_held(numbers, packed)
  prove numbers[0] == ids[0] / word_bits
    and numbers[packed.size - 1] == ids[ids.size - 1] / word_bits
}

proof fn ids_in_range(bits: Bitset, other: Bitset, from: Int, to: Int) {
  spec ids = unpacked(bits.numbers()[from..to], bits.words[from..to])

  require bits.is_range_within(other, from, to)

  claim is_ascending(ids)
  claim every id: u32 {
    if ids.has(id) { bits.members().has(id) }
  }

  claim every id: u32 {
    if bits.members().has(id) and other.members().has(id) { ids.has(id) }
  }

  numbers = bits.numbers()
  bit_model.unpacked_are_held(numbers[from..to], bits.words[from..to])
  members_are_held(bits)
  members_are_held(other)
}

spec fn are_words_for(ids: [u32], first: Int, words: [u64]) -> Bool {
  every at in 0..words.size { is_word_for(ids, first + at, words[at]) }
}

// The ids of the first `done` parts, and of `count` words of the next.
spec fn ids_so_far(parts: [Bitset], done: Int, count: Int) -> [u32] {
  opaque

  part = parts.get(done) else return []
  if not (0 <= count <= part.words.size) { return [] }
  members_of(parts[..done]) + unpacked(part.numbers()[..count], part.words[..count])
}

proof fn past_word(parts: [Bitset], done: Int, at: Int) {
  require 0 <= done < parts.size, 0 <= at < parts[done].words.size
  claim ids_so_far(parts, done, at + 1)
    == ids_so_far(parts, done, at)
      + word_ids(first_id_of(parts[done].numbers()[at]), parts[done].words[at])
}

proof fn ascends_so_far(parts: [Bitset], done: Int, count: Int) {
  require is_ascending(members_of(parts)),
    0 <= done < parts.size,
    0 <= count <= parts[done].words.size
  claim is_ascending(ids_so_far(parts, done, count))

  bit_model.unpacked_prefix(parts[done].numbers(), parts[done].words, count)
  place_of_part(parts, done)
}

proof fn or_word(ids: [u32], first: Int, words: [u64], number: u32, word: u64) {
  spec at = number - first

  require are_words_for(ids, first, words), 0 <= at < words.size

  claim are_words_for(
    ids + word_ids(first_id_of(number), word),
    first,
    words.with_item_at(at, words[at] | word),
  )

  own = word_ids(first_id_of(number), word)
  bit_model.word_ids_are_its_bits(first_id_of(number), word)
  prove every id: u32 { (ids + own).has(id) == (ids.has(id) or own.has(id)) }
}

proof fn push_word(numbers: [u32], words: [u64], ids: [u32], number: u32, word: u64) {
  spec own = word_ids(first_id_of(number), word)

  require is_packed(numbers, words, ids), is_ascending(ids + own)
  require number < number_limit, numbers.last() != number, word != 0

  claim is_packed(numbers + [number], words + [word], ids + own)

  if words.size > 0 {
    bit_model.last_of_words(numbers, words)
    bit_model.word_ids_are_its_bits(first_id_of(number), word)
    prove own.has(own[0]) and (ids + own)[ids.size - 1] < (ids + own)[ids.size]
    prove numbers[numbers.size - 1] < number
  }
}

proof fn share_word(numbers: [u32], words: [u64], ids: [u32], word: u64) {
  spec last = words.size - 1
  spec own = word_ids(first_id_of(numbers[last]), word)

  require words.size > 0, is_packed(numbers, words, ids), is_ascending(ids + own)

  claim is_packed(numbers, words.with_item_at(last, words[last] | word), ids + own)

  first_id = first_id_of(numbers[last])
  or_of_words(first_id, words[last], word)
}

proof fn or_of_words(first_id: u32, one: u64, other: u64) {
  spec lower = word_ids(first_id, one)
  spec upper = word_ids(first_id, other)

  require first_id % 64 == 0, is_ascending(lower + upper)

  claim word_ids(first_id, one | other) == lower + upper

  bit_model.word_ids_are_its_bits(first_id, one)
  bit_model.word_ids_are_its_bits(first_id, other)
  bit_model.word_ids_are_its_bits(first_id, one | other)
  model.same_ids_are_equal(word_ids(first_id, one | other), lower + upper)
}

pub proof fn split_parts(parts: [Bitset], at: Int) {
  require 0 <= at <= parts.size
  claim members_of(parts) == members_of(parts[..at]) + members_of(parts[at..])
  decreases parts.size

  if at < parts.size { split_parts(parts[..parts.size - 1], at) }
}

// Where one part's ids are among all the ids.
pub proof fn place_of_part(parts: [Bitset], at: Int) {
  require 0 <= at < parts.size
  claim members_of(parts[..at + 1]) == members_of(parts[..at]) + parts[at].members()
  claim members_of(parts) == members_of(parts[..at + 1]) + members_of(parts[at + 1..])
}

pub proof fn size_of_parts(parts: [Bitset]) {
  claim members_of(parts).size == parts.sum(part => part.size)
  decreases parts.size

  if parts.size > 0 { size_of_parts(parts[..parts.size - 1]) }
}

pub proof fn ends_of_parts(parts: [Bitset]) {
  spec ids = members_of(parts)
  spec last = parts[parts.size - 1]

  require parts.size > 0, every part in parts { part.size > 0 }

  claim ids.size > 0 and ids[0] == parts[0].members()[0]
  claim ids[ids.size - 1] == last.members()[last.size - 1]
}
