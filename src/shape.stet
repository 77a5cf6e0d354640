// The two numbers about a pair of lists that decide which method is fastest.
import ./postings { Postings, by_size }

pub type Positive = Int where it >= 1

// `ratio` is how many times as many ids the longer list has. `spacing` is the inverse of its
// density: it has one id in every `spacing`, from its first id to its last. Both are rounded down.
pub data Shape { ratio: Positive, spacing: Positive }

// Returns none if either list is empty, since there's no size ratio then.
pub fn of_pair(first: Postings, second: Postings) -> Shape? {
  claim (result is none) == (first.ids().is_empty() or second.ids().is_empty())
  claim if result is some(shape) {
    shape.ratio == max(first.size(), second.size()) / min(first.size(), second.size())
  }

  (short, long) = by_size(first, second)
  if short.ids().is_empty() { return none }

  // If neither is longer, the sparser one counts, so that the pair's order makes no difference.
  spacing = if short.size() == long.size() {
    max(spacing_of(short), spacing_of(long))
  } else {
    spacing_of(long)
  }

  Shape { ratio: long.size() / short.size(), spacing }
}

fn spacing_of(list: Postings) -> Positive {
  require list.size() > 0
  claim never panics

  last = list.size() - 1
  prove every at in 0..=last { Int(list.ids()[at]) - list.ids()[0] >= at }
  (Int(list.ids()[last]) - list.ids()[0] + 1) / list.size()
}
