import random
import ./samples { random_table }

// Otherwise a long table would be refused, if a read happened to end there.
test "wherever a long table is cut, it may start a table" (seed: u32) {
  var rng = random.new(seed), text = List<u8>()
  add_squeezed(edit text, random_table(edit rng))
  for _ in 0..20 {
    end = text.size - rng.below(min(text.size, 1 << rng.below(16)))
    if end >= first_look { expect may_start_table(text[..end]) }
  }
}

test "a long text that has stopped being a table is known by its start" {
  band = `{"from_spacing": 1, "ranges": [{"from_ratio": 1, "method": "merge"}]}`
  start = each("", "[", `{"text": "`, `{"bands": [`, `{"bands": [` + band + "]}")
  repeated = each("\0", "1 ", "1,", "[", "}", `{"text": "the cat"}`, band + ",")
  expect not may_start_table(start + repeated.repeat(first_look))
}
