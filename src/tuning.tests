import ./samples { spaced }

fn pair_of(take first: Postings, take second: Postings) -> Pair {
  Pair { first: Frozen.of(first), second: Frozen.of(second) }
}

test "a method that returns another list is caught" {
  pair = pair_of(spaced(2, 1), spaced(3, 1))
  check_agreement(pair, _ => [0, 1])

  faulty = each(Method.gallop, Method.bitset)
  expect check_agreement(pair, method => if method == faulty {
    [0, 2]
  } else {
    [0, 1]
  }) fails Disagreement { first_size: 2, second_size: 3, .. }
}

test "pairs are grouped by powers of two, in order, and empty ones aren't timed" {
  pairs = [
    pair_of(spaced(70, 20), spaced(10, 1)),
    pair_of(spaced(0, 1), spaced(10, 1)),
    pair_of(spaced(10, 1), spaced(80, 1)),
    pair_of(spaced(10, 1), spaced(40, 30)),
    pair_of(spaced(10, 1), spaced(19, 30)),
  ]
  groups =
    measure(pairs, 1ms).map(row => (Int(row.spacing), row.cells.map(cell => Int(cell.ratio))))
  expect groups == [(1, [8]), (16, [1, 4])]
}
