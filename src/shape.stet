// The two numbers about a pair of lists that decide which method is fastest.
import ./postings { Postings, by_size }

pub type Positive = Int where it >= 1

// `ratio` is how many times as many ids the longer list has. `spacing` is the inverse of its
// density: it has one id in every `spacing`, from its first id to its last. Both are rounded down.
pub data Shape { ratio: Positive, spacing: Positive }

// Returns none if either list is empty, since there's no size ratio then.
pub fn of_pair(first: Postings, second: Postings) -> Shape? {
  claim (result is none) == (first.ids.is_empty() or second.ids.is_empty())
  claim if result is some(shape) {
    shape.ratio == max(first.size(), second.size()) / min(first.size(), second.size())
  }

  (short, long) = by_size(first, second)
  if short.ids.is_empty() { return none }

  last = long.size() - 1
  prove every at in 0..=last { Int(long.ids[at]) - long.ids[0] >= at }
  range = Int(long.ids[last]) - long.ids[0] + 1
  Shape { ratio: long.size() / short.size(), spacing: range / long.size() }
}
