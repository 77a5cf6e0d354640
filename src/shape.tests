import ./postings { Postings }
import ./samples { list_of, spaced }

fn shape_of(first: Postings, second: Postings) -> Shape? {
  of_pair(first.extent(), second.extent())
}

test "the ratio and the spacing are rounded down, and the spacing is the longer list's" {
  short = spaced(10, 1000)
  long = spaced(39, 8, 5000)
  expect shape_of(short, long) == Shape { ratio: 3, spacing: 7 }
  expect shape_of(long, short) == Shape { ratio: 3, spacing: 7 }
}

test "the extremes of density" {
  expect shape_of(list_of([7]), list_of([7])) == Shape { ratio: 1, spacing: 1 }
  expect shape_of(list_of([7]), list_of([0, 4_294_967_295])) == Shape { ratio: 2, spacing: 1 << 31 }
}

test "a pair with an empty list has no shape" {
  expect shape_of(list_of([]), spaced(each(0, 5), 1)) is none
}

test "of two lists of one size, the sparser gives the spacing" {
  expect shape_of(list_of([0, 1]), list_of([0, 5])) == Shape { ratio: 1, spacing: 3 }
  expect shape_of(list_of([0, 5]), list_of([0, 1])) == Shape { ratio: 1, spacing: 3 }
}
