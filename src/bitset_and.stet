// The method that ANDs two lists' bitsets, and so compares 64 ids at once.
import ./bitset { Bitset }
import ./blocks
import ./directory { Directory }
import ./model { is_intersection }

// This many words are ANDed before any is unpacked, so that their reads from memory overlap.
const batch_size = 256

// With a directory, this many words are passed at once if none of them can have a partner.
const stretch_size = 32

// Writes the common ids to the start of `out`, and returns how many there are.
pub fn intersect(first: Bitset, second: Bitset, edit out: [u32]) -> Size {
  require out.size >= min(first.size, second.size)
  tested claim result <= out.size and is_intersection(out[..result], first.ids(), second.ids())

  if first.words.size <= second.words.size {
    intersect_in_order(first, second, edit out)
  } else {
    intersect_in_order(second, first, edit out)
  }
}

// Goes through the words of `few` that are in the range of `many`, and finds the partner of each.
// It isn't `simd` itself, so that each of its loops gets the widest vectors that suit that loop.
fn intersect_in_order(few: Bitset, many: Bitset, edit out: [u32]) -> Size {
  (from, to) = few.words_within(many)
  var batch = [u64(0); batch_size], counted = [u32(0); batch_size]
  var count: Size = 0, walked: Size = 0
  for at in from..to by batch_size {
    own = few.words[at..min(at + batch_size, to)]
    edit common = batch[..own.size]
    numbers = match few.numbering {
      :listed(listed, _) => listed[at..at + own.size]
      :consecutive(first) => {
        for k in 0..batch_size { counted[k] = u32(first + at) + u32(k) }
        counted[..own.size]
      }
    }

    match many.numbering {
      :consecutive(first) if few.numbering is :consecutive(_) => {
        start = Int(numbers[0]) - first
        and_in_line(few.words[at..], many.words[start..], edit common)
      }
      :consecutive(first) => and_by_number(numbers, own, first, many.words, edit common)
      :listed(_, some(directory)) =>
        and_by_directory(numbers, own, directory, many.words, edit common)
      :listed(others, none) =>
        and_by_walking(numbers, own, others, many.words, edit walked, edit common)
    }

    count += few.unpack(at, common, edit out[count..])
  }

  count
}

// Each of these sets `common[k]` to `own[k]` AND the other bitset's word with the same number.
simd fn and_in_line(own: [u64], others: [u64], edit common: [u64]) {
  require own.size >= common.size, others.size >= common.size

  for k in 0..common.size { common[k] = own[k] & others[k] }

  // The next batch is fetched while this one is unpacked.
  for ahead in batch_size..2 * batch_size by 8 {
    own.prefetch(ahead)
    others.prefetch(ahead)
  }
}

simd fn and_by_number(numbers: [u32], own: [u64], first: u32, others: [u64], edit common: [u64]) {
  require numbers.size == own.size, common.size == own.size

  for k in 0..own.size { common[k] = own[k] & others[Int(numbers[k]) - first] }
}

simd fn and_by_directory(
  numbers: [u32],
  own: [u64],
  directory: Directory,
  others: [u64],
  edit common: [u64],
) {
  require numbers.size == own.size, common.size == own.size

  for start in 0..own.size by stretch_size {
    end = min(start + stretch_size, own.size)
    if directory.locate(numbers[end - 1]) == (directory.locate(numbers[start]).0, false) {
      common[start..end].fill(0)
      continue
    }

    for k in start..end {
      (partner, is_present) = directory.locate(numbers[k])
      common[k] = own[k] & others[partner] & (0 -% u64(is_present))
    }
  }
}

// `walked` is how many of the other bitset's words have been passed.
simd fn and_by_walking(
  numbers: [u32],
  own: [u64],
  other_numbers: [u32],
  others: [u64],
  edit walked: Size,
  edit common: [u64],
) {
  require numbers.size == own.size, common.size == own.size

  var at = walked
  for k, number in numbers {
    at = blocks.walk(other_numbers, at, number)
    common[k] = if blocks.find(other_numbers, at, number) is some(partner) {
      own[k] & others[partner]
    } else {
      0
    }
  }

  walked = at
}
