// What it means to intersect two lists. The claims of every method are stated in these terms.

// Sorted, with no duplicates.
pub spec fn is_ascending(ids: [u32]) -> Bool {
  every later in 0..ids.size {
    every earlier in 0..later { ids[earlier] < ids[later] }
  }
}

pub spec fn is_intersection(answer: [u32], first: [u32], second: [u32]) -> Bool {
  is_ascending(answer) and every id: u32 { answer.has(id) == (first.has(id) and second.has(id)) }
}

// Whether `answer` has the ids of `own` that are in `other`, or else those that aren't.
pub spec fn is_selection(answer: [u32], own: [u32], other: [u32], keeps_common: Bool) -> Bool {
  is_ascending(answer) and every id: u32 {
    answer.has(id) == (own.has(id) and other.has(id) == keeps_common)
  }
}

// The intersection, as a list.
pub spec fn common_ids(first: [u32], second: [u32]) -> [u32] {
  opaque

  claim if is_ascending(first) { is_intersection(result, first, second) }

  first.filter(id => second.has(id))
}

// Whether every id before position `at` is below `id`.
pub spec fn has_passed_only_lower(ids: [u32], at: Int, id: u32) -> Bool {
  0 <= at <= ids.size and every before in 0..at { ids[before] < id }
}

// An ascending list stays so if it's extended by an id above all that it has.
pub proof fn extend_ascending(ids: [u32], next: u32) {
  require is_ascending(ids),
    every id: u32 {
      if ids.has(id) { id < next }
    }

  claim is_ascending(ids + [next])
}

pub proof fn subset_is_no_longer(part: [u32], whole: [u32]) {
  require is_ascending(part), is_ascending(whole), every id in part { whole.has(id) }
  claim part.size <= whole.size
  decreases part.size

  if part.last() is some(last) and whole.find(last) is some(at) {
    subset_is_no_longer(part[..part.size - 1], whole[..at])
  }
}

pub proof fn same_ids_are_equal(one: [u32], other: [u32]) {
  require is_ascending(one), is_ascending(other), every id: u32 { one.has(id) == other.has(id) }
  claim one == other
}

// Two ascending lists make a third, if the ids of one are below those of the other.
pub proof fn join_ascending(lower: [u32], upper: [u32]) {
  require is_ascending(lower), is_ascending(upper)
  require every one in lower {
    every other in upper { one < other }
  }

  claim is_ascending(lower + upper)
  claim every id: u32 { (lower + upper).has(id) == (lower.has(id) or upper.has(id)) }
}

pub proof fn ids_spread(ids: [u32], from: Int, to: Int) {
  require is_ascending(ids), 0 <= from <= to < ids.size
  claim ids[to] >= ids[from] + (to - from)
  decreases to

  if from < to { ids_spread(ids, from, to - 1) }
}

// How many ids of an ascending list are below the limit, which is also where the limit would go.
pub spec fn count_below(ids: [u32], limit: Int) -> Int {
  opaque

  claim 0 <= result <= ids.size
  claim if is_ascending(ids) {
    every at in 0..ids.size { (ids[at] < limit) == (at < result) }
  }

  claim result == 0 or ids[result - 1] < limit
  claim result == ids.size or ids[result] >= limit

  ids.find_where(id => id >= limit) else ids.size
}

pub proof fn intersection_fits(answer: [u32], first: [u32], second: [u32]) {
  require is_ascending(first), is_ascending(second), is_intersection(answer, first, second)
  claim answer.size <= min(first.size, second.size)

  subset_is_no_longer(answer, first)
  subset_is_no_longer(answer, second)
}

// A list can be intersected with another in two parts.
pub proof fn join_intersections(lower: [u32], upper: [u32], first: [u32], at: Int, second: [u32]) {
  require is_ascending(first), 0 <= at <= first.size
  require is_intersection(lower, first[..at], second), is_intersection(upper, first[at..], second)
  claim is_intersection(lower + upper, first, second)
}

// The id before this position, or -1 if there's none.
pub spec fn id_before(ids: [u32], at: Int) -> Int {
  if 0 < at <= ids.size { ids[at - 1] } else { -1 }
}

pub proof fn only_intersection(answer: [u32], first: [u32], second: [u32]) {
  require is_ascending(first), is_intersection(answer, first, second)
  claim answer == common_ids(first, second)
}
