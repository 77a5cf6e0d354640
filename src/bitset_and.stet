// The method that ANDs two lists' bitsets, and so compares 64 ids at once.
import masks
import ./blocks
import ./model { has_passed_only_lower, is_ascending, is_intersection }
import ./postings { Postings }
import ./words { word_bits }

// Whether `found` is the part of the intersection that's below `limit`.
spec fn is_done_below(found: [u32], short: [u32], long: [u32], limit: Int) -> Bool {
  is_ascending(found) and every id: u32 {
    found.has(id) == (id < limit and short.has(id) and long.has(id))
  }
}

// Whether `word` has the bits of just those common ids that are in word `number`.
spec fn is_common_word(word: u64, number: u32, short: [u32], long: [u32]) -> Bool {
  (number < 1 << 26 or word == 0) and every id: u32 {
    if id / word_bits == number {
      has_bit(word, id % word_bits) == (short.has(id) and long.has(id))
    }
  }
}

// Writes the common ids to the start of `out`, and returns how many there are.
pub simd fn intersect(short: Postings, long: Postings, edit out: [u32]) -> Size {
  require out.size >= short.size()
  claim result <= out.size and is_intersection(out[..result], short.ids, long.ids)

  numbers = short.bits.numbers
  var at: Size = 0, count: Size = 0
  for done, number in numbers {
    invariant count <= out.size
    invariant is_done_below(
      out[..count],
      short.ids,
      long.ids,
      if done < numbers.size { Int(numbers[done]) * word_bits } else { 1 << 32 },
    )
    invariant done == numbers.size or has_passed_only_lower(long.bits.numbers, at, numbers[done])

    at = blocks.walk(long.bits.numbers, at, number)
    common = if blocks.find(long.bits.numbers, at, number) is some(partner) {
      short.bits.words[done] & long.bits.words[partner]
    } else {
      0
    }

    count = write_ids(common, number, edit out, count, proof_only(short.ids), proof_only(long.ids))
  }

  count
}

// Writes the id of each bit in `word` after the first `written` ids, and returns the new count.
inline fn write_ids(
  word: u64,
  number: u32,
  edit out: [u32],
  written: Size,
  short: ProofOnly<List<u32>>,
  long: ProofOnly<List<u32>>,
) -> Size {
  proved require is_ascending(short), short.size <= out.size, written <= out.size
  proved require is_common_word(word, number, short, long)
  proved require is_done_below(out[..written], short, long, Int(number) * word_bits)
  claim result <= out.size
    and is_done_below(out[..result], short, long, (Int(number) + 1) * word_bits)

  first_id = Int(number) * word_bits
  var left = word, count = written
  spec var from = 0
  while left != 0 {
    invariant 0 <= from <= word_bits and count <= out.size
    invariant every bit in 0..word_bits {
      has_bit(left, bit) == (bit >= from and has_bit(word, bit))
    }

    invariant is_done_below(out[..count], short, long, first_id + from)

    bit = masks.first_set_bit(left)
    id = u32(first_id + bit)
    spec found = out[..count]
    proof model.extend_ascending(found, id)
    proof model.subset_is_no_longer(found + [id], short)

    out[count] = id
    count += 1
    prove out[..count] == found + [id]
    left = masks.clear_first_set_bit(left)
    spec from = bit + 1
  }

  count
}
