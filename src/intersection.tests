import random
import ./pieces
import ./samples { lines_of, list_of, random_pair, spaced }

// Compares each method, on both orders of the pair, with the slow and obvious answer. So they also
// agree with each other.
fn check_pair(first: Postings, second: Postings) {
  in_second = Set.of(second.ids())
  expected = first.ids().filter(id => in_second.has(id))
  for method in Method.all {
    expect intersect(method, first, second) == expected
    expect intersect(method, second, first) == expected
  }
}

test "the common ids are found" {
  expect intersect(each(Method.all), list_of([1, 3, 5, 7]), list_of([3, 4, 7, 8, 9])) == [3, 7]
}

test "an empty list has nothing in common with any other" {
  check_pair(list_of([]), spaced(each(0, 1, 100), 3))
}

test "the lowest and highest ids are ordinary ones" {
  check_pair(list_of([0, 4_294_967_295]), list_of([0, 1, 4_294_967_294, 4_294_967_295]))
  check_pair(spaced(100, 1, 4_294_967_196), spaced(50, 2, 4_294_967_197))
}

test "any two lists" (first: List<u32>, second: List<u32>, shared: List<u32>) {
  check_pair(list_of(first + shared), list_of(second + shared))
}

test "lists that end on either side of a block's edge" {
  long = spaced(each(31, 32, 33, 63, 64, 65, 97), 2, 1)
  check_pair(spaced(each(1, 16, 31), each(1, 7)), long)
  for id in 0..200 { check_pair(list_of([u32(id)]), long) }
}

test "a search that lands on, just before or past the end of a long list" {
  size = each(95, 96, 97, 223, 224, 225, 480, 1000)
  long = spaced(size, 2)
  for id in 2 * size - 70..2 * size + 3 { check_pair(list_of([u32(id)]), long) }
}

// Generated lists are too short to fill many blocks, so this makes its own.
test "long lists of any density and size ratio" (seed: u32) {
  var rng = random.new(seed)
  range = 1 << rng.between(4, 20)
  first_id = rng.below(2) * ((1 << 32) - range)
  long = List.filled_by(rng.below(1000), _ => u32(first_id + rng.below(range)))
  others = List.filled_by(rng.below(1 << rng.below(9)), _ => u32(first_id + rng.below(range)))
  check_pair(list_of(others + rng.sample(long, others.size)), list_of(long))
}

test "lists with dense and sparse stretches" (seed: u32) {
  var rng = random.new(seed)
  (first, second) = random_pair(edit rng, 1500)
  check_pair(Postings.of(first), Postings.of(second))
}

// The steps give each form of bitset: with every word, with a directory, and with neither.
test "evenly spaced lists that only partly overlap" {
  check_pair(spaced(700, each(1, 40, 400, 4000), 3000), spaced(600, each(3, 60, 600, 6000)))
}

test "a stretch of words that all lie in a gap of the other list" {
  gapped = spaced(200, 200).ids().list() + spaced(200, 200, 100_000).ids().list()
  check_pair(spaced(100, 600, 39_800), list_of(gapped))
}

test "a match isn't repeated when the longer list ends in the middle of a row" {
  check_pair(spaced(33, 3), spaced(each(33..70), 1))
}

test "a few ids, at any distance apart, in a list of many windows" {
  long = spaced(20_000, 2)
  for step in [17, 333, 1025, 9999, 39_998] {
    check_pair(spaced(min(70, 45_000 / step + 1), step), long)
  }

  // The gallop stops just before, on or just past the end of each span that it tries.
  for size in [512, 1024, 2048, 16_384, 20_000] {
    for id in [2 * size - 4, 2 * size - 2, 2 * size] { check_pair(list_of([6, u32(id)]), long) }
  }
}

test "the overlapping pieces of two lists give the lists' common ids" (seed: u32) {
  var rng = random.new(seed)
  (first_ids, second_ids) = random_pair(edit rng, 600)
  first = pieces.parse(lines_of(first_ids), rng.between(1, 2000))
  second = pieces.parse(lines_of(second_ids), rng.between(1, 2000))
  expect first.extent() == Postings.of(first_ids).extent()

  in_second = Set.of(second_ids)
  for method in Method.all {
    found = pieces.overlaps(first, second)
      .flat_map(((one, other)) => intersect_pieces(method, first.all[one], second.all[other]))
    expect found == first_ids.filter(id => in_second.has(id))
  }
}
