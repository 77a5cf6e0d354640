// The method that ANDs two lists' bitsets, and so compares 64 ids at once.
import ./bit_model { unpacked, word_numbered }
import ./bitset { Bitset }
import ./bitset_walk
import ./directory { Directory }
import ./model { has_passed_only_lower, is_ascending, is_intersection, is_selection }
import ./words { word_bits }

part proofs/bitset_and

// This many words are ANDed before any is unpacked, so that their reads from memory overlap.
const batch_size = 256

// With a directory, this many words are passed at once if none of them can have a partner.
const stretch_size = 32

// Writes the common ids to the start of `out`, and returns how many there are.
pub fn intersect(first: Bitset, second: Bitset, edit out: [u32]) -> Size {
  require out.size >= min(first.size, second.size)
  claim result <= out.size and is_intersection(out[..result], first.members(), second.members())
  claim never panics

  if first.words.size <= second.words.size {
    intersect_in_order(first, second, edit out)
  } else {
    intersect_in_order(second, first, edit out)
  }
}

// Goes through the words of `few` that are in the range of `many`, and finds the partner of each.
// It isn't `simd` itself, so that each of its loops gets the widest vectors that suit that loop.
fn intersect_in_order(few: Bitset, many: Bitset, edit out: [u32]) -> Size {
  proved require out.size >= min(few.size, many.size)
  claim result <= out.size and is_intersection(out[..result], few.members(), many.members())
  claim never panics

  (from, to) = few.words_within(many)
  var batch = [u64(0); batch_size], counted = [u32(0); batch_size]
  var count: Size = 0, walked: Size = 0
  spec all = common_words(few, many)
  spec var done = from
  proof and_gives_common_ids(few, many)
  proof outside_is_empty(few, many, from, to)
  for at in from..to by batch_size {
    invariant done == min(at, to) and count <= out.size
    invariant out[..count] == unpacked(few.numbers()[..done], all[..done])
    invariant done == to or has_passed_only_lower(many.numbers(), walked, few.numbers()[done])

    own = few.words[at..min(at + batch_size, to)]
    edit common = batch[..own.size]
    and_batch(few, at, many, edit counted, edit walked, edit common)
    spec done = at + own.size
    prove common == all[at..done]
    proof bit_model.unpack_more(few.numbers(), all, at, done)
    proof bit_model.unpacked_prefix(few.numbers(), all, done)
    count += few.unpack(at, common, edit out[count..])
  }

  count
}

// Returns the common ids as a bitset, which can be ANDed again with no need to pack it.
pub fn common(first: Bitset, second: Bitset) -> Bitset {
  claim is_intersection(result.members(), first.members(), second.members())

  few = if first.words.size <= second.words.size { first } else { second }
  many = if first.words.size <= second.words.size { second } else { first }
  select(few, many, keeps_common: true)
}

// Returns the ids of `first` that aren't in `second`.
pub fn difference(first: Bitset, second: Bitset) -> Bitset {
  claim is_selection(result.members(), first.members(), second.members(), false)

  select(first, second, keeps_common: false)
}

// Returns the ids of `own` that are in `other`, or else those that aren't.
fn select(own: Bitset, other: Bitset, keeps_common: Bool) -> Bitset {
  claim is_selection(result.members(), own.members(), other.members(), keeps_common)

  (from, to) = own.words_within(other)
  var built = bitset.Builder(if keeps_common { to - from } else { own.words.size })
  var batch = [u64(0); batch_size], counted = [u32(0); batch_size], walked: Size = 0
  spec all = selected_words(own, other, keeps_common)
  spec var done = from
  proof words_give_selection(own, other, keeps_common)
  proof outside_is_empty(own, other, from, to)
  proof outside_is_unchanged(own, other, from, to)
  if not keeps_common { built.add(own, 0, own.words[..from]) }
  for at in from..to by batch_size {
    invariant done == min(at, to) and built.is_before(own, done)
    invariant built.members() == unpacked(own.numbers()[..done], all[..done])

    edit kept = batch[..min(batch_size, to - at)]
    and_batch(own, at, other, edit counted, edit walked, edit kept)
    if not keeps_common {
      for k, edit word in kept { word ^= own.words[at + k] }
    }

    spec done = at + kept.size
    prove kept == all[at..done]
    proof bit_model.unpack_more(own.numbers(), all, at, done)
    built.add(own, at, kept)
  }

  proof bit_model.unpack_more(own.numbers(), all, to, all.size)
  if not keeps_common { built.add(own, to, own.words[to..]) }
  built.finish()
}

// The same for a list of ids, each of which is ANDed with its word. Unless they're very dense,
// that's quicker than packing them first.
pub simd fn select_ids(ids: [u32], other: Bitset, keeps_common: Bool) -> List<u32> {
  proved require other.is_direct(), is_ascending(ids)
  claim is_selection(result, ids, other.members(), keeps_common)

  var kept = List.filled(ids.size, u32(0)), count: Size = 0
  proof bitset.members_are_held(other)
  for done, id in ids {
    invariant is_selection(kept[..count], ids[..done], other.members(), keeps_common)

    proof model.extend_ascending(kept[..count], id)

    // Every id is written, whether or not it's kept, so that there's no branch to mispredict.
    is_common = (other.word_for(id / word_bits) >> (id % word_bits)) & 1 != 0
    kept[count] = id
    count += Int(is_common == keeps_common)
  }

  kept.truncate(count)
  kept
}

// Sets `common` to the words of `few` from position `at` on, each ANDed with its partner. `counted`
// is scratch space, and `walked` is how many words of `many` have been passed.
inline fn and_batch(
  few: Bitset,
  at: Size,
  many: Bitset,
  edit counted: [u32; batch_size],
  edit walked: Size,
  edit common: [u64],
) {
  spec end = at + (old common).size
  proved require 0 < common.size <= batch_size, end <= few.words.size
  proved require are_within(few.numbers()[at..end], many.numbers())
  proved require has_passed_only_lower(many.numbers(), walked, few.numbers()[at])
  claim are_common(common, few.numbers()[at..end], few.words[at..end], many.numbers(), many.words)
  claim end == few.words.size or has_passed_only_lower(many.numbers(), walked, few.numbers()[end])
  claim never panics

  own = few.words[at..at + common.size]
  numbers = match few.numbering {
    :listed(listed, _) => listed[at..at + own.size]
    :consecutive(first) => {
      for k in 0..batch_size { counted[k] = u32(first + at) + u32(k) }
      counted[..own.size]
    }
  }

  prove numbers == few.numbers()[at..end]
  spec partners = many.numbers()
  match many.numbering {
    :consecutive(first) if few.numbering is :consecutive(_) => {
      start = Int(numbers[0]) - first
      prove every k in 0..own.size {
        start + k < partners.size and partners[start + k] == numbers[k]
      }

      and_in_line(few.words[at..], many.words[start..], edit common)
    }
    :consecutive(first) => and_by_number(numbers, own, first, many.words, edit common)
    :listed(_, some(directory)) =>
      and_by_directory(numbers, own, directory, proof_only(partners), many.words, edit common)
    :listed(others, none) =>
      and_by_walking(numbers, own, others, many.words, edit walked, edit common)
  }
}

// Each of these sets `common[k]` to `own[k]` AND the other bitset's word with the same number.
simd fn and_in_line(own: [u64], others: [u64], edit common: [u64]) {
  require own.size >= common.size, others.size >= common.size
  claim every k in 0..common.size { common[k] == own[k] & others[k] }
  claim never panics

  for k in 0..common.size { common[k] = own[k] & others[k] }

  // The next batch is fetched while this one is unpacked.
  for ahead in batch_size..2 * batch_size by 8 {
    own.prefetch(ahead)
    others.prefetch(ahead)
  }
}

simd fn and_by_number(numbers: [u32], own: [u64], first: u32, others: [u64], edit common: [u64]) {
  require numbers.size == own.size, common.size == own.size
  proved require every number in numbers { first <= number < first + others.size }
  claim every k in 0..common.size { common[k] == own[k] & others[Int(numbers[k]) - first] }
  claim never panics

  for k in 0..own.size { common[k] = own[k] & others[Int(numbers[k]) - first] }
}

simd fn and_by_directory(
  numbers: [u32],
  own: [u64],
  directory: Directory,
  other_numbers: ProofOnly<List<u32>>,
  others: [u64],
  edit common: [u64],
) {
  require numbers.size == own.size, common.size == own.size
  proved require is_ascending(numbers), are_within(numbers, other_numbers)
  proved require is_ascending(other_numbers), other_numbers.size == others.size
  proved require directory.is_for(other_numbers)
  claim are_common(common, numbers, own, other_numbers, others)
  claim never panics

  for start in 0..own.size by stretch_size {
    invariant every k in 0..min(start, own.size) {
      common[k] == own[k] & word_numbered(other_numbers, others, numbers[k])
    }

    end = min(start + stretch_size, own.size)
    if directory.locate(other_numbers, numbers[end - 1])
        == (directory.locate(other_numbers, numbers[start]).0, false) {
      // The other bitset has no word from the stretch's first number to its last.
      prove every k in start..end { word_numbered(other_numbers, others, numbers[k]) == 0 }

      common[start..end].fill(0)
      continue
    }

    for k in start..end {
      invariant every done in 0..k {
        common[done] == own[done] & word_numbered(other_numbers, others, numbers[done])
      }

      (partner, is_present) = directory.locate(other_numbers, numbers[k])
      common[k] = own[k] & others[partner] & (0 -% u64(is_present))
    }
  }
}

// `walked` is how many of the other bitset's words have been passed.
simd fn and_by_walking(
  numbers: [u32],
  own: [u64],
  other_numbers: [u32],
  others: [u64],
  edit walked: Size,
  edit common: [u64],
) {
  require numbers.size == own.size, common.size == own.size
  proved require is_ascending(numbers),
    is_ascending(other_numbers),
    other_numbers.size == others.size
  proved require numbers.size > 0, has_passed_only_lower(other_numbers, walked, numbers[0])
  claim are_common(common, numbers, own, other_numbers, others)
  claim has_passed_only_lower(other_numbers, walked, numbers[numbers.size - 1])
  claim never panics

  var at = walked
  for k, number in numbers {
    invariant has_passed_only_lower(other_numbers, at, numbers[min(k, numbers.size - 1)])
    invariant every done in 0..k {
      common[done] == own[done] & word_numbered(other_numbers, others, numbers[done])
    }

    at = bitset_walk.walk(other_numbers, at, number)
    common[k] = if bitset_walk.find(other_numbers, at, number) is some(partner) {
      own[k] & others[partner]
    } else {
      0
    }
  }

  walked = at
}
