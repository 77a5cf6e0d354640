// The two numbers about a pair of lists that decide which method is fastest.

pub type Positive = Int where it >= 1

// How many ids a list has, and how many there could be from its first id to its last.
pub data Extent { size: Size, span: Size } where size <= span

pub fn Extent.empty() -> Extent { Extent { size: 0, span: 0 } }

// The extent of a list that has `size` ids, from `first` to `last`.
pub fn Extent.between(first: u32, last: u32, size: Size) -> Extent {
  require size <= Int(last) - first + 1

  Extent { size, span: Int(last) - first + 1 }
}

pub spec fn Extent.is_of(self, ids: [u32]) -> Bool {
  @size == ids.size and @span == if ids.size == 0 { 0 } else { Int(ids[ids.size - 1]) - ids[0] + 1 }
}

// `ratio` is how many times as many ids the longer list has. `spacing` is the inverse of its
// density: it has one id in every `spacing`, from its first id to its last. Both are rounded down.
pub data Shape { ratio: Positive, spacing: Positive }

// The longer list's spacing. If neither is longer, it's the sparser one's.
pub spec fn spacing_of_pair(first: Extent, second: Extent) -> Int {
  require first.size > 0, second.size > 0

  (of_first, of_second) = (first.span / first.size, second.span / second.size)
  if first.size > second.size { return of_first }
  if second.size > first.size { return of_second }
  max(of_first, of_second)
}

// Returns none if either list is empty, since there's no size ratio then.
pub fn of_pair(first: Extent, second: Extent) -> Shape? {
  claim (result is none) == (first.size == 0 or second.size == 0)
  claim if result is some(shape) {
    shape.ratio == max(first.size, second.size) / min(first.size, second.size)
  }

  claim if result is some(shape) { shape.spacing == spacing_of_pair(first, second) }

  (short, long) = if first.size <= second.size { (first, second) } else { (second, first) }
  if short.size == 0 { return none }

  // If neither is longer, the sparser one counts, so that the pair's order makes no difference.
  span = if short.size == long.size { max(short.span, long.span) } else { long.span }
  Shape { ratio: long.size / short.size, spacing: span / long.size }
}
