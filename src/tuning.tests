import ./samples { spaced }

fn pair_of(take first: Postings, take second: Postings) -> Pair {
  Pair { first: Frozen.of(first), second: Frozen.of(second) }
}

test "a method that returns another list is caught" {
  pair = pair_of(spaced(2, 1), spaced(3, 1))
  check_agreement(pair, _ => [0, 1])

  faulty = each(Method.gallop, Method.bitset)
  expect check_agreement(pair, method => if method == faulty {
    [0, 2]
  } else {
    [0, 1]
  }) fails Disagreement { first_size: 2, second_size: 3, .. }
}

test "pairs are grouped by powers of two, in order, and empty ones aren't timed" {
  pairs = [
    pair_of(spaced(70, 20), spaced(10, 1)),
    pair_of(spaced(0, 1), spaced(10, 1)),
    pair_of(spaced(10, 1), spaced(80, 1)),
    pair_of(spaced(10, 1), spaced(40, 30)),
    pair_of(spaced(10, 1), spaced(19, 30)),
  ]
  groups =
    measure(pairs, 1ms).map(row => (Int(row.spacing), row.cells.map(cell => Int(cell.ratio))))
  expect groups == [(1, [8]), (16, [1, 4])]
}

test "loaded lists are grouped in the same way, though they're timed in another order" {
  lists = ["", "5", "1 2 3 4", "10 30 50 70 90 110 130 150 170", "0 100"].map(
    text => pieces.parse(text, 4)
  )
  rows = measure_pieces(lists, [(3, 1), (0, 3), (2, 4), (1, 2), (2, 3), (4, 3), (2, 2)], 1ms)
  expect rows.map(row => (Int(row.spacing), row.cells.map(cell => Int(cell.ratio))))
    == [(1, [1, 2, 4]), (16, [2, 4, 8])]
}
