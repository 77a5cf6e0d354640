// The steps that show that ANDing two bitsets gives their common ids.
part of bitset_and

// Whether each number lies between the first of the others and the last.
spec fn are_within(numbers: [u32], others: [u32]) -> Bool {
  others.size > 0 and every number in numbers { others[0] <= number <= others[others.size - 1] }
}

// Whether each word of `common` is its `own` word AND the other word with the same number.
spec fn are_common(
  common: [u64],
  numbers: [u32],
  own: [u64],
  other_numbers: [u32],
  others: [u64],
) -> Bool {
  common.size == numbers.size == own.size and every k in 0..common.size {
    common[k] == own[k] & word_numbered(other_numbers, others, numbers[k])
  }
}

spec fn common_words(few: Bitset, many: Bitset) -> [u64] {
  opaque

  claim are_common(result, few.numbers(), few.words, many.numbers(), many.words)

  range_list(0, few.words.size)
    .map(at => few.words[at] & word_numbered(many.numbers(), many.words, few.numbers()[at]))
}

proof fn bits_of_and(one: u64, other: u64, bit: Int) {
  claim has_bit(one & other, bit) == (has_bit(one, bit) and has_bit(other, bit))
}

// ANDing the words gives the common ids.
proof fn and_gives_common_ids(few: Bitset, many: Bitset) {
  spec ids = unpacked(few.numbers(), common_words(few, many))
  claim is_intersection(ids, few.members(), many.members())
  claim ids.size <= min(few.size, many.size)

  all = common_words(few, many)
  bit_model.unpacked_are_held(few.numbers(), all)
  bitset.members_are_held(few)
  bitset.members_are_held(many)
  prove every id: u32 {
    ids.has(id) == (few.members().has(id) and many.members().has(id))
  } by {
    one = word_numbered(few.numbers(), few.words, id / 64)
    other = word_numbered(many.numbers(), many.words, id / 64)
    prove word_numbered(few.numbers(), all, id / 64) == one & other
    bits_of_and(one, other, id % 64)
  }

  model.intersection_fits(ids, few.members(), many.members())
}

proof fn outside_is_empty(few: Bitset, many: Bitset, from: Int, to: Int) {
  spec all = common_words(few, many)

  require few.is_range_within(many, from, to)

  claim unpacked(few.numbers()[..from], all[..from]).size == 0
  claim unpacked(few.numbers()[..to], all[..to]) == unpacked(few.numbers(), all)

  prove every at in 0..all.size { from <= at < to or all[at] == 0 }
  bit_model.skip_empty_words(few.numbers(), all, 0, from)
  bit_model.skip_empty_words(few.numbers(), all, to, all.size)
}

spec fn selected_words(own: Bitset, other: Bitset, keeps_common: Bool) -> [u64] {
  opaque

  claim result.size == own.words.size
  claim if keeps_common {
    result == common_words(own, other)
  } else {
    every at in 0..result.size { result[at] == common_words(own, other)[at] ^ own.words[at] }
  }

  anded = common_words(own, other)
  if keeps_common {
    anded
  } else {
    range_list(0, anded.size).map(at => anded[at] ^ own.words[at])
  }
}

proof fn bits_of_xor(one: u64, other: u64, bit: Int) {
  claim has_bit(one ^ other, bit) == (has_bit(one, bit) != has_bit(other, bit))
}

proof fn words_give_selection(own: Bitset, other: Bitset, keeps_common: Bool) {
  spec ids = unpacked(own.numbers(), selected_words(own, other, keeps_common))
  claim is_selection(ids, own.members(), other.members(), keeps_common)

  if keeps_common {
    and_gives_common_ids(own, other)
    return
  }

  all = selected_words(own, other, false)
  bit_model.unpacked_are_held(own.numbers(), all)
  bitset.members_are_held(own)
  bitset.members_are_held(other)
  prove every id: u32 {
    ids.has(id) == (own.members().has(id) and not other.members().has(id))
  } by {
    word = word_numbered(own.numbers(), own.words, id / 64)
    partner = word_numbered(other.numbers(), other.words, id / 64)
    prove word_numbered(own.numbers(), all, id / 64) == (word & partner) ^ word
    bits_of_and(word, partner, id % 64)
    bits_of_xor(word & partner, word, id % 64)
  }
}

proof fn outside_is_unchanged(own: Bitset, other: Bitset, from: Int, to: Int) {
  spec all = selected_words(own, other, false)

  require own.is_range_within(other, from, to)

  claim all[..from] == own.words[..from] and all[to..] == own.words[to..]

  prove every at in 0..all.size { from <= at < to or common_words(own, other)[at] == 0 }
}
