fn won_by(winner: Method, ratio: Int) -> Cell {
  Cell {
    ratio,
    merge_ns: if winner is :merge { 1 } else { 2 },
    gallop_ns: if winner is :gallop { 1 } else { 2 },
    bitset_ns: if winner is :bitset { 1 } else { 2 },
  }
}

test "a tie goes to the method that's listed first" {
  expect Cell { ratio: 1, merge_ns: 5, gallop_ns: 5, bitset_ns: 5 }.fastest() == :merge
  expect Cell { ratio: 1, merge_ns: 6, gallop_ns: 5, bitset_ns: 5 }.fastest() == :gallop
}

test "the table starts at 1, and joins neighbors with the same winner" {
  dense = Row { spacing: 2, cells: [won_by(:bitset, 4), won_by(:bitset, 8), won_by(:gallop, 64)] }
  sparse = Row { spacing: 32, cells: [won_by(:merge, 16)] }
  expect Timings { rows: [dense, sparse] }.dispatch_table().bands == [
    Band {
      from_spacing: 1,
      ranges: [Range { from_ratio: 1, method: :bitset }, Range { from_ratio: 64, method: :gallop }],
    },
    Band { from_spacing: 32, ranges: [Range { from_ratio: 1, method: :merge }] },
  ]
}

test "any run of winners makes a valid table that names each of them" (
  first: Method,
  rest: List<Method>,
) {
  var winners: List<Method> = [first]
  winners.extend(rest)
  cells = List.filled_by(winners.size, at => won_by(winners[at], 3 * at + 1))
  built = Timings { rows: [Row { spacing: 1, cells }] }.dispatch_table()
  for at in 0..3 * winners.size {
    expect built.method_for(Shape { ratio: at + 1, spacing: 9 }) == winners[at / 3]
  }
}

test "the report has a line for each cell" {
  cell = Cell { ratio: 64, merge_ns: 12_345, gallop_ns: 7, bitset_ns: 1_000_000 }
  expect Timings { rows: [Row { spacing: 8, cells: [cell] }] }.report().lines() == [
    "density  ratio  merge us  gallop us  bitset us  fastest",
    "    1/8     64    12.345      0.007   1000.000  gallop",
  ]
}
