// The methods that search the longer list for the ids of the shorter one. They differ in how they
// get across the gap from one id to the next. Where there's no gap to speak of, both compare the
// lists a row at a time.
import masks
import ./id_list { IdList, block_size, window_size }
import ./plain
import ./rows

// The blocks for this many ids are found before any is read, so that their reads from memory
// overlap.
const batch_size = 32

// The lists are close if a row of the shorter one lies within this many blocks of the longer one.
const close_blocks = 20

// What the step-by-step merge finds.
spec fn plain_answer(short: [u32], long: [u32]) -> List<u32> {
  var out = List.filled(short.size, u32(0))
  count = plain.merge(short, long, edit out)
  copy out[..count]
}

// A linear merge, which passes over the longer list a window of blocks at a time.
pub simd fn merge(short: IdList, long: IdList, edit out: [u32]) -> Size {
  require out.size >= short.ids.size
  tested claim result <= out.size and out[..result] == plain_answer(short.ids, long.ids)

  intersect(
    short.ids,
    long,
    edit out,
    (batch, from, edit blocks) => walk(long, batch, from, edit blocks),
  )
}

// A galloping search, whose probes grow with the logarithm of the gap between the shorter list's
// ids. It gallops to the last id of a batch, and then searches that stretch for all of its ids.
pub simd fn gallop(short: IdList, long: IdList, edit out: [u32]) -> Size {
  require out.size >= short.ids.size
  tested claim result <= out.size and out[..result] == plain_answer(short.ids, long.ids)

  intersect(short.ids, long, edit out, (batch, from, edit blocks) => {
    span = gallop_span(long.ends[from..], batch[batch.size - 1])
    if span <= batch.size * window_size {
      // That's at most one step for each id.
      walk(long, batch, from, edit blocks)
    } else {
      bisect(long, batch, from, span, edit blocks)
    }
  })
}

// Finds each id's block by looking at each window on the way from block `from`.
inline fn walk(long: IdList, batch: [u32], from: Size, edit blocks: [Size]) {
  require blocks.size == batch.size

  var at = from
  for k, id in batch {
    while long.ends[at + window_size - 1] < id { at += window_size }
    blocks[k] = block_in_window(long, at, id)
  }
}

// Finds each id's block among the `span` blocks from `from`. It halves that for all the ids in
// step, so that no probe waits for the one before.
inline fn bisect(long: IdList, batch: [u32], from: Size, span: Size, edit blocks: [Size]) {
  require blocks.size == batch.size

  blocks.fill(from)
  var left = span
  while left > window_size {
    half = left / 2
    middles = long.ends[half - 1..]
    for k, id in batch {
      at = blocks[k]
      blocks[k] = at + half * Int(middles[at] < id)
    }

    left -= half
  }

  for k, id in batch { blocks[k] = block_in_window(long, blocks[k], id) }
}

// Returns a number of blocks that reaches `id`, by doubling it until it does.
inline fn gallop_span(ends: [u32], id: u32) -> Size {
  require ends.size >= window_size

  // None of these probes is past the end, since such a read would panic.
  claim never panics
  claim 0 < result <= ends.size - window_size + 1

  // The last window's ends are only there to stop a search, so one of them is enough.
  limit = ends.size - window_size + 1
  var span: Size = window_size
  while span < limit and ends[span - 1] < id { span *= 2 }
  min(span, limit)
}

// Returns the only block that can have `id`, which is in the window from `at`, and starts to fetch
// it.
inline fn block_in_window(long: IdList, at: Size, id: u32) -> Size {
  // Compared in place, the ends would be read one at a time.
  ends = long.ends[at..at + window_size]
  var window = [u32(0); window_size]
  for k in 0..window_size { window[k] = ends[k] }
  block = at + masks.bitmask_x32(k => window[k] < id).count_ones()
  long.ids.prefetch(block * block_size)
  block
}

// `find_blocks` gives the block for each id of a batch, none of which is in a block before `from`.
inline fn intersect(
  short: [u32],
  long: IdList,
  edit out: [u32],
  find_blocks: fn([u32], Size, edit [Size]),
) -> Size {
  require out.size >= short.size

  ids = long.ids[..]
  if ids.size < block_size { return intersect_tiny(short, ids, edit out) }

  var blocks: [Size; batch_size] = [0; batch_size]
  var done: Size = 0, block: Size = 0, count: Size = 0
  while done < short.size and short[done] <= ids[ids.size - 1] {
    (done, block, count) = intersect_while_close(short, long, edit out, done, block, count)

    batch = short[done..].first_items(batch_size)
    find_blocks(batch, block, edit blocks[..batch.size])
    for k, id in batch {
      // A last block that isn't whole is made up from the one before.
      start = min(blocks[k] * block_size, ids.size - block_size)
      candidates = ids[start..start + block_size]

      // Every id is written, and only a match is kept, so that there's no branch to mispredict.
      out[count] = id
      count += Int(masks.bitmask_x16(lane => candidates[lane] == id) != 0)
    }

    done += batch.size
    block = blocks[batch.size - 1]
  }

  count
}

// The longer list doesn't fill a block.
inline fn intersect_tiny(short: [u32], long: [u32], edit out: [u32]) -> Size {
  require out.size >= short.size

  var count: Size = 0
  for id in short {
    out[count] = id
    count += Int(long.has(id))
  }

  count
}

// Takes and returns the position in the shorter list, the block of the longer one, and the number
// of ids in `out`. It never reaches the end of either list.
inline fn intersect_while_close(
  short: [u32],
  long: IdList,
  edit out: [u32],
  from: Size,
  from_block: Size,
  written: Size,
) -> (Size, Size, Size) {
  ids = long.ids[..]
  ends = long.ends[..]
  var done = from, block = from_block, count = written
  while done + 2 * rows.short_size <= short.size
      and block * block_size + rows.long_size <= ids.size {
    wanted = short[done..done + rows.short_size]
    row = ids[block * block_size..block * block_size + rows.long_size]
    last = wanted[rows.short_size - 1]
    if last > ends[block + close_blocks - 1] { break }
    if last < row[0] {
      done += rows.short_size
      continue
    }

    short.prefetch(done + 256)
    ids.prefetch(block * block_size + 512)
    ids.prefetch(block * block_size + 512 + block_size)
    count += rows.intersect(wanted, row, edit out[count..count + rows.short_size])

    // Whatever can't match anything further on is passed.
    done += rows.short_size * Int(last <= row[rows.long_size - 1])
    block += Int(row[block_size - 1] <= last) + Int(row[rows.long_size - 1] <= last)
  }

  // Part of the last row may be done with. It mustn't be looked for again.
  while block > 0 and short[done] <= ends[block - 1] { done += 1 }
  (done, block, count)
}
