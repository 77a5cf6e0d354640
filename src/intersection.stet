// Intersects two posting lists, by the method that the caller chooses.
import ./bitset { Bitset }
import ./bitset_and
import ./id_list { IdList }
import ./model { is_intersection }
import ./merge_gallop
import ./postings { Postings, by_size }

pub type Method = merge | gallop | bitset

// Whether this method has been run, and no other. They all give the same answer, so no claim about
// that would notice if they were mixed up.
pub spec fn runs_only(method: Method) -> Bool {
  match method {
    :merge => merge_gallop.merge called
      and merge_gallop.gallop never called
      and bitset_and.intersect never called
    :gallop => merge_gallop.gallop called
      and merge_gallop.merge never called
      and bitset_and.intersect never called
    :bitset => bitset_and.intersect called
      and merge_gallop.merge never called
      and merge_gallop.gallop never called
  }
}

// Writes the ids that are in both lists to the start of `out`, and returns how many there are.
// What it leaves in the rest of `out` means nothing.
pub fn intersect_into(method: Method, first: Postings, second: Postings, edit out: [u32]) -> Size {
  require out.size >= min(first.size(), second.size())
  claim result <= out.size and is_intersection(out[..result], first.ids(), second.ids())
  claim if first.ids().is_empty() or second.ids().is_empty() { result == 0 }
  claim runs_only(method)
  claim never allocates
  claim never frees
  claim never panics
  claim terminates

  (short, long) = by_size(first, second)
  count = match method {
    :merge => merge_gallop.merge(short.list, long.list, edit out)
    :gallop => merge_gallop.gallop(short.list, long.list, edit out)
    :bitset => bitset_and.intersect(short.bits, long.bits, edit out)
  }

  prove count == 0 or out[..count].has(out[0])
  count
}

// The same, into a new list.
pub fn intersect(method: Method, first: Postings, second: Postings) -> List<u32> {
  claim is_intersection(result, first.ids(), second.ids())
  claim runs_only(method)

  collect(
    min(first.size(), second.size()),
    (edit out) => intersect_into(method, first, second, edit out),
  )
}

// The same, for two pieces of lists as they're loaded. Only what the method needs is unpacked.
pub fn intersect_pieces(method: Method, first: Bitset, second: Bitset) -> List<u32> {
  claim is_intersection(result, first.members(), second.members())
  claim runs_only(method)

  if method is :bitset {
    return collect(
      min(first.size, second.size),
      (edit out) => bitset_and.intersect(first, second, edit out),
    )
  }

  intersect_lists(method, IdList.of(first.ids_within(second)), IdList.of(second.ids_within(first)))
}

// The same, by a method that needs only the lists' ids.
pub fn intersect_lists(method: Method, first: IdList, second: IdList) -> List<u32> {
  require method is not :bitset
  claim is_intersection(result, first.ids, second.ids)
  claim runs_only(method)

  short = if first.ids.size <= second.ids.size { first } else { second }
  long = if first.ids.size <= second.ids.size { second } else { first }
  collect(short.ids.size, (edit out) => if method is :merge {
    merge_gallop.merge(short, long, edit out)
  } else {
    merge_gallop.gallop(short, long, edit out)
  })
}

// Returns the ids that `write` puts at the start of a buffer, and counts.
inline fn collect(room: Size, write: fn(edit [u32]) -> Size) -> List<u32> {
  var out = List.filled(room, u32(0))
  count = write(edit out)
  out.truncate(count)
  out
}

// Any two methods return the same list, whichever way round they're given the pair.
pub proof fn methods_agree(one: Method, other: Method, first: Postings, second: Postings) {
  claim intersect(one, first, second) == intersect(other, first, second)
  claim intersect(one, first, second) == intersect(other, second, first)

  answer = intersect(one, first, second)
  model.same_ids_are_equal(answer, intersect(other, first, second))
  model.same_ids_are_equal(answer, intersect(other, second, first))
}
