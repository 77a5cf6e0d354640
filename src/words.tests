import random
import ./samples { random_ids }

// Sets one bit at a time.
fn plain_pack(ids: [u32]) -> (List<u32>, List<u64>) {
  var numbers = List<u32>(), words = List<u64>()
  for id in ids {
    if numbers.last() != id / word_bits {
      numbers.push(id / word_bits)
      words.push(0)
    }

    words[words.size - 1] |= u64(1) << (id % word_bits)
  }

  (numbers, words)
}

fn check_round_trip(ids: [u32], spare_room: Size) {
  (numbers, words) = pack_listed(ids, count_words(ids))
  expect (numbers, words) == plain_pack(ids)

  var out = List.filled(ids.size + spare_room, u32(0))
  expect unpack_listed(numbers, words, edit out) == ids.size
  expect out[..ids.size] == ids

  if ids.size > 0 and numbers[numbers.size - 1] - numbers[0] < 5000 {
    out.fill(0)
    expect unpack_consecutive(numbers[0], pack_consecutive(ids), edit out) == ids.size
    expect out[..ids.size] == ids
  }
}

test "ids of any density are packed as one at a time would be, and come back" (seed: u32) {
  var rng = random.new(seed)
  check_round_trip(random_ids(edit rng, 2000), rng.below(20))
}

test "a dense list that fills several windows, at either end of the range" {
  step = each(1, 15, 32, 33, 64)
  size = 17_000 / step + 600
  first = each(0, (1 << 32) - 1 - (size - 1) * step)
  check_round_trip(List.filled_by(size, at => u32(first + at * step)), 16)
}

test "a few words have many more ids than the rest of their row" {
  usual = each(0, 1, 4, 8, 16, 17)
  ids = List
    .filled_by(130 * word_bits, id => u32(id))
    .filter(id => id / word_bits % 21 == 0 or id % word_bits >= word_bits - usual)
  check_round_trip(ids, each(0, 15, 16))
}
