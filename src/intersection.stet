// Intersects two posting lists, whichever of them is shorter.
import ./model { is_intersection }
import ./search
import ./postings { Postings }

// Writes the ids that are in both lists to the start of `out`, and returns how many there are.
// What it leaves in the rest of `out` means nothing.
pub fn intersect_into(first: Postings, second: Postings, edit out: [u32]) -> Size {
  require out.size >= min(first.size(), second.size())
  claim result <= out.size and is_intersection(out[..result], first.ids, second.ids)
  claim if first.ids.is_empty() or second.ids.is_empty() { result == 0 }
  claim never allocates
  claim never frees
  claim never panics
  claim terminates

  if first.size() <= second.size() {
    search.merge(first.ids, second.ids, edit out)
  } else {
    search.merge(second.ids, first.ids, edit out)
  }
}

// The same, into a new list.
pub fn intersect(first: Postings, second: Postings) -> List<u32> {
  claim is_intersection(result, first.ids, second.ids)

  var out = List.filled(min(first.size(), second.size()), u32(0))
  count = intersect_into(first, second, edit out)
  out.truncate(count)
  out
}
