import ./model { is_ascending, is_intersection }

// The merge that looks at one id at a time. It writes the common ids to the start of `out`, and
// returns how many there are. What it leaves in the rest of `out` means nothing.
pub fn merge(short: [u32], long: [u32], edit out: [u32]) -> Size {
  require out.size >= short.size
  proved require is_ascending(short), is_ascending(long)
  claim result <= short.size and is_intersection(out[..result], short, long)

  var at: Size = 0, count: Size = 0
  for done, id in short {
    invariant count <= done and is_intersection(out[..count], short[..done], long)
    invariant at <= long.size
      and (done == short.size or long[..at].all(passed => passed < short[done]))

    while at < long.size and long[at] < id { at += 1 }

    spec found = out[..count]
    proof model.extend_ascending(found, id)
    prove long.has(id) == (at < long.size and long[at] == id)

    // Every id is written, and only a match is kept, so that there's no branch to mispredict.
    out[count] = id
    count += Int(at < long.size and long[at] == id)
    prove out[..count] == if long.has(id) { found + [id] } else { found }
    prove short[..done + 1] == short[..done] + [id]
  }

  count
}
