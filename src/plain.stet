// The merge that looks at one id at a time. The faster methods are defined by what it does.
import ./model { has_passed_only_lower, is_ascending, is_intersection }

// Writes the common ids to the start of `out`, and returns how many there are. What it leaves in
// the rest of `out` means nothing.
pub fn merge(short: [u32], long: [u32], edit out: [u32]) -> Size {
  require out.size >= short.size
  proved require is_ascending(short), is_ascending(long)
  claim result <= short.size and is_intersection(out[..result], short, long)
  claim never panics
  claim terminates

  var at: Size = 0, count: Size = 0
  for done, id in short {
    // What's written so far is the answer for the part of the short list that's done.
    invariant count <= done and is_intersection(out[..count], short[..done], long)
    invariant done == short.size or has_passed_only_lower(long, at, short[done])

    at = step_to(long, at, id)

    proof model.extend_ascending(out[..count], id)

    // Every id is written, and only a match is kept, so that there's no branch to mispredict.
    out[count] = id
    count += Int(at < long.size and long[at] == id)
  }

  count
}

// Returns the first position from `from` on whose id isn't below `id`, or else the list's size.
fn step_to(ids: [u32], from: Size, id: u32) -> Size {
  claim if has_passed_only_lower(ids, from, id) { has_passed_only_lower(ids, result, id) }
  claim result >= ids.size or ids[result] >= id

  var at = from
  while at < ids.size and ids[at] < id { at += 1 }
  at
}
