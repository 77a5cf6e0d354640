import ./shape { Shape }

type SmallSize = Int where 2 <= it <= 20
type Exponent = Int where 0 <= it <= 26

fn groups_of(made: [Pair]) -> List<Shape> {
  var groups = made.map(pair => pair.group() else panic("no generated list is empty"))
  groups.dedup()
  groups
}

test "powers of two stop at the limit" {
  expect powers_of_two(1) == [1]
  expect powers_of_two(each(8, 15)) == [1, 2, 4, 8]
}

test "the pairs have every ratio, and the spacing that was asked for" (
  seed: u8,
  size: SmallSize,
  exponent: Exponent,
) {
  var rng = random.new(seed)
  spacing = 1 << exponent
  expect groups_of(pairs(edit rng, size, spacing))
    == powers_of_two(size).map(ratio => Shape { ratio, spacing })
}

test "a long list may reach the highest id, and no further" {
  expect fits(2, 1_431_655_765) and not fits(2, 1_431_655_766)
  expect not fits(1 << 32, Int.max_value())

  var rng = random.new(1)
  expect long_list(edit rng, 2, 1 << 32).ids() == [0, 4_294_967_295]
}

test "a seed repeats its lists" {
  var one = random.new(7), other = random.new(7)
  expect pairs(edit one, 10, 4).map(pair => pair.second.value.ids().list())
    == pairs(edit other, 10, 4).map(pair => pair.second.value.ids().list())
}

test "a short list comes in many pairs, unless the long one is very long" {
  expect pair_count(100_000, 100_000) == 2
  expect pair_count(1, 100_000) == 256
  expect pair_count(1, 10_000_000) == 3
  expect pair_count(1, 1 << 32) == 1
}
