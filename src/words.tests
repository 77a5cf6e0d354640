import random
import ./samples { random_ids }

// Sets one bit at a time.
fn plain_pack(ids: [u32]) -> (List<u32>, List<u64>) {
  var numbers = List<u32>(), words = List<u64>()
  for id in ids {
    if numbers.last() != id / word_bits {
      numbers.push(id / word_bits)
      words.push(0)
    }

    words[words.size - 1] |= u64(1) << (id % word_bits)
  }

  (numbers, words)
}

fn check_round_trip(ids: [u32], spare_room: Size) {
  (numbers, words) = pack(ids)
  expect (numbers, words) == plain_pack(ids)

  var out = List.filled(ids.size + spare_room, u32(0))
  expect unpack(numbers, words, edit out) == ids.size
  expect out[..ids.size] == ids
}

test "ids of any density are packed as one at a time would be, and come back" (seed: u32) {
  var rng = random.new(seed)
  check_round_trip(random_ids(edit rng, 2000), rng.below(16))
}

test "evenly spaced ids, from either end of the range" {
  size = each(0, 1, 511, 513, 17_000)
  step = each(1, 15, 32, 33, 64)
  first = each(0, (1 << 32) - 1 - max(size - 1, 0) * step)
  check_round_trip(List.filled_by(size, at => u32(first + at * step)), 8)
}
