import random
import ./samples { list_of, random_pair, spaced }

// The same ids in each form.
fn forms_of(list: Postings) -> List<Matches> {
  [:whole(Frozen.of(list)), :listed(list.list), :packed(list.bits)]
}

fn check_ids(matches: Matches, expected: [u32]) {
  expect matches.with_list(list => list.ids.list()) == expected
  expect matches.with_bits(bits => bits.ids()) == expected
  expect matches.extent() == list_of(expected).extent()
  for count in [0, expected.size / 3, expected.size] {
    expect matches.first_ids(count) == expected[..count]
  }
}

fn check_steps(first: Postings, second: Postings) {
  in_second = Set.of(second.ids())
  for matches in forms_of(first) {
    check_ids(matches.without(second), first.ids().filter(id => not in_second.has(id)))
    for method in Method.all {
      check_ids(matches.within(method, second), first.ids().filter(id => in_second.has(id)))
    }
  }
}

test "empty lists, equal lists, and the lowest and highest ids" {
  lists = [list_of([]), list_of([0]), list_of([0, 6, 4_294_967_295]), spaced(100, 3)]
  check_steps(lists[each(0..4)], lists[each(0..4)])
}

// The steps give each form of bitset: with every word, with a directory, and with neither.
test "evenly spaced lists that only partly overlap" {
  check_steps(spaced(700, each(1, 40, 400, 4000), 3000), spaced(600, each(3, 60, 600, 6000)))
}

test "lists with dense and sparse stretches" (seed: u32) {
  var rng = random.new(seed)
  (first, second) = random_pair(edit rng, 600)
  check_steps(Postings.of(first), Postings.of(second))
  check_steps(Postings.of(second), Postings.of(first))
}

test "a result whose first or last words have no id left" {
  around = list_of([0, 100_000] + spaced(500, 2, each(2, 64, 200)).ids().list())
  check_steps(spaced(each(1100, 1300), 1, 1), around)
}

test "a few ids, and a list that's far longer" {
  step = each(2, 400, 4000)
  check_steps(list_of([0, 1, 4000, 4001, u32(1999 * step)]), spaced(2000, step))
  check_steps(list_of([1, 4000, 4001]), spaced(3000, step))
}
