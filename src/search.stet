// The methods that search the longer list for each id of the shorter one. Each gives just what the
// step-by-step merge does.
import ./blocks
import ./model { has_passed_only_lower, is_ascending }
import ./plain

// A linear merge, which passes over the longer list a block at a time.
pub simd fn merge(short: [u32], long: [u32], edit out: [u32]) -> Size {
  require out.size >= short.size
  proved require is_ascending(short), is_ascending(long)
  claim same as plain.merge

  var at: Size = 0, count: Size = 0
  for done, id in short {
    invariant count == plain.merge.after(done).count and out == plain.merge.after(done).out
    invariant done == short.size or has_passed_only_lower(long, at, short[done])
    invariant done == short.size
      or has_passed_only_lower(long, plain.merge.after(done).at, short[done])

    prove plain.merge.after(done + 1).count == count + Int(long.has(id))

    at = blocks.walk(long, at, id)
    out[count] = id
    count += Int(blocks.has(long, at, id))
  }

  count
}

// A galloping search, whose probes grow with the logarithm of the gap between the shorter list's
// ids.
pub simd fn gallop(short: [u32], long: [u32], edit out: [u32]) -> Size {
  require out.size >= short.size
  proved require is_ascending(short), is_ascending(long)
  claim same as plain.merge

  var at: Size = 0, count: Size = 0
  for done, id in short {
    invariant count == plain.merge.after(done).count and out == plain.merge.after(done).out
    invariant done == short.size or has_passed_only_lower(long, at, short[done])
    invariant done == short.size
      or has_passed_only_lower(long, plain.merge.after(done).at, short[done])

    prove plain.merge.after(done + 1).count == count + Int(long.has(id))

    at = blocks.gallop(long, at, id)
    out[count] = id
    count += Int(blocks.has(long, at, id))
  }

  count
}
