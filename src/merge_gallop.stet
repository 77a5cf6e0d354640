// The merge and galloping, which both look through the longer list for the ids of the shorter one.
// They differ in how they get across the gap from one id to the next. Where there's no gap to speak
// of, both compare the lists a row at a time.
import masks
import ./id_list { IdList, block_size, window_size }
import ./model { is_ascending, is_intersection }
import ./plain
import ./rows

part proofs/merge_gallop

// The blocks for this many ids are found before any is read, so that their reads from memory
// overlap.
const batch_size = 32

// The lists are close if a row of the shorter one lies within this many blocks of the longer one.
const close_blocks = 20

// How a method gets from one batch of ids to the next.
type Stride = walking | galloping

// What the step-by-step merge finds.
spec fn plain_answer(short: [u32], long: [u32]) -> List<u32> {
  require is_ascending(short), is_ascending(long)
  claim is_intersection(result, short, long)

  var out = List.filled(short.size, u32(0))
  count = plain.merge(short, long, edit out)
  copy out[..count]
}

// A linear merge, which passes over the longer list a window of blocks at a time.
pub simd fn merge(short: IdList, long: IdList, edit out: [u32]) -> Size {
  require out.size >= short.ids.size
  claim result <= out.size and is_intersection(out[..result], short.ids, long.ids)
  claim out[..result] == plain_answer(short.ids, long.ids) by {
    model.same_ids_are_equal(out[..result], plain_answer(short.ids, long.ids))
  }

  claim never panics

  intersect(:walking, short.ids, long, edit out)
}

// A galloping search, whose probes grow with the logarithm of the gap between the shorter list's
// ids. It gallops to the last id of a batch, and then searches that stretch for all of its ids.
pub simd fn gallop(short: IdList, long: IdList, edit out: [u32]) -> Size {
  require out.size >= short.ids.size
  claim result <= out.size and is_intersection(out[..result], short.ids, long.ids)
  claim out[..result] == plain_answer(short.ids, long.ids) by {
    model.same_ids_are_equal(out[..result], plain_answer(short.ids, long.ids))
  }

  // No probe is past the end of either list, since such a read would panic.
  claim never panics

  intersect(:galloping, short.ids, long, edit out)
}

// Finds the block for each id of a batch, none of which is in a block before `from`.
inline fn find_blocks(stride: Stride, long: IdList, batch: [u32], from: Size, edit blocks: [Size]) {
  require blocks.size == batch.size
  proved require batch.size > 0, is_ascending(batch), is_past(long, from, batch[0])
  claim are_blocks_for(long, blocks, batch)
  claim never panics

  if stride is :galloping {
    span = gallop_span(long.ends[from..], batch[batch.size - 1])

    // Walking a shorter span takes at most one step for each id.
    if span > batch.size * window_size { return bisect(long, batch, from, span, edit blocks) }
  }

  walk(long, batch, from, edit blocks)
}

// Finds each id's block by looking at each window on the way from block `from`.
inline fn walk(long: IdList, batch: [u32], from: Size, edit blocks: [Size]) {
  require blocks.size == batch.size
  proved require batch.size > 0, is_ascending(batch), is_past(long, from, batch[0])
  claim are_blocks_for(long, blocks, batch)
  claim never panics

  var at = from
  for k, id in batch {
    invariant is_past(long, at, batch[min(k, batch.size - 1)])

    while long.ends[at + window_size - 1] < id { at += window_size }

    blocks[k] = block_in_window(long, at, id)
  }
}

// Finds each id's block among the `span` blocks from `from`. It halves that for all the ids in
// step, so that no probe waits for the one before.
inline fn bisect(long: IdList, batch: [u32], from: Size, span: Size, edit blocks: [Size]) {
  require blocks.size == batch.size
  proved require span > 0, from + span <= last_block(long) + 1
  proved require every id in batch { is_among(long, from, span, id) }
  claim are_blocks_for(long, blocks, batch)
  claim never panics

  blocks.fill(from)
  var left = span
  while left > window_size {
    invariant every k in 0..batch.size {
      is_among(long, blocks[k], left, batch[k]) and blocks[k] + left <= last_block(long) + 1
    }

    half = left / 2
    middles = long.ends[half - 1..]
    for k, id in batch {
      at = blocks[k]
      blocks[k] = at + half * Int(middles[at] < id)
    }

    left -= half
  }

  for k, id in batch {
    invariant every other in 0..batch.size {
      is_among(long, blocks[other], if other < k { 1 } else { left }, batch[other])
    }

    blocks[k] = block_in_window(long, blocks[k], id)
  }
}

// Returns a number of blocks that reaches `id`, by doubling it until it does.
inline fn gallop_span(ends: [u32], id: u32) -> Size {
  require ends.size >= window_size
  claim 0 < result <= ends.size - window_size + 1
  claim result == ends.size - window_size + 1 or id <= ends[result - 1]
  claim never panics

  // The last window's ends are only there to stop a lookup, so one of them is enough.
  limit = ends.size - window_size + 1
  var span: Size = window_size
  while span < limit and ends[span - 1] < id { span *= 2 }
  min(span, limit)
}

// Returns the only block that can have `id`, which is in the window from `at`, and starts to fetch
// it.
inline fn block_in_window(long: IdList, at: Size, id: u32) -> Size {
  proved require is_among(long, at, window_size, id)
  claim is_among(long, result, 1, id)
  claim never panics

  // Compared in place, the ends would be read one at a time.
  ends = long.ends[at..at + window_size]
  var window = [u32(0); window_size]
  for k in 0..window_size { window[k] = ends[k] }
  passed = masks.bitmask_x32(k => window[k] < id)
  proof count_passed(long, at, id, passed)
  block = at + passed.count_ones()
  long.ids.prefetch(block * block_size)
  block
}

inline fn intersect(stride: Stride, short: [u32], long: IdList, edit out: [u32]) -> Size {
  require out.size >= short.size
  proved require is_ascending(short)
  claim result <= out.size and is_intersection(out[..result], short, long.ids)
  claim never panics

  ids = long.ids[..]
  if ids.size < block_size { return intersect_tiny(short, ids, edit out) }

  var blocks: [Size; batch_size] = [0; batch_size]
  var done: Size = 0, block: Size = 0, count: Size = 0
  while done < short.size and short[done] <= ids[ids.size - 1] {
    invariant count <= done <= short.size and is_intersection(out[..count], short[..done], ids)
    invariant done == short.size or is_past(long, block, short[done])

    (done, block, count) = intersect_while_close(short, long, edit out, done, block, count)

    batch = short[done..].first_items(batch_size)
    find_blocks(stride, long, batch, block, edit blocks[..batch.size])
    for k, id in batch {
      invariant count <= done + k and is_intersection(out[..count], short[..done + k], ids)

      proof one_more_id(out[..count], short, done + k, ids)

      // Every id is written, and only a match is kept, so that there's no branch to mispredict.
      is_match = is_in_block(long, blocks[k], id)
      out[count] = id
      count += Int(is_match)
    }

    done += batch.size
    block = blocks[batch.size - 1]
  }

  count
}

inline fn is_in_block(long: IdList, block: Size, id: u32) -> Bool {
  proved require long.ids.size >= block_size, is_among(long, block, 1, id)
  claim result == long.ids.has(id)
  claim never panics

  // A last block that isn't whole is made up from the one before.
  start = min(block * block_size, long.ids.size - block_size)
  candidates = long.ids[start..start + block_size]

  // No other block can have the id.
  prove long.ids.has(id) == candidates.has(id)

  masks.bitmask_x16(lane => candidates[lane] == id) != 0
}

// The longer list doesn't fill a block.
inline fn intersect_tiny(short: [u32], long: [u32], edit out: [u32]) -> Size {
  require out.size >= short.size
  proved require is_ascending(short)
  claim result <= out.size and is_intersection(out[..result], short, long)
  claim never panics

  var count: Size = 0
  for done, id in short {
    // What's written so far is the answer for the part of the short list that's done.
    invariant count <= done and is_intersection(out[..count], short[..done], long)

    proof one_more_id(out[..count], short, done, long)
    out[count] = id
    count += Int(long.has(id))
  }

  count
}

// Takes and returns the position in the shorter list, the block of the longer one, and the number
// of ids in `out`. It never reaches the end of either list.
inline fn intersect_while_close(
  short: [u32],
  long: IdList,
  edit out: [u32],
  from: Size,
  from_block: Size,
  written: Size,
) -> (Size, Size, Size) {
  proved require is_ascending(short), written <= from < short.size <= out.size
  proved require is_past(long, from_block, short[from])
  proved require is_intersection(out[..written], short[..from], long.ids)
  claim from <= result.0 < short.size and is_past(long, result.1, short[result.0])
  claim result.2 <= result.0 and is_intersection(out[..result.2], short[..result.0], long.ids)
  claim never panics

  ids = long.ids[..]
  ends = long.ends[..]
  var done = from, block = from_block, count = written
  while done + 2 * rows.short_size <= short.size
      and block * block_size + rows.long_size <= ids.size {
    invariant are_passed_common(out[..count], short, done, long, block)

    proof rows_are_inside(out[..count], short, done, long, block)
    wanted = short[done..done + rows.short_size]
    row = ids[block * block_size..block * block_size + rows.long_size]
    last = wanted[rows.short_size - 1]
    if last > ends[block + close_blocks - 1] { break }
    if last < row[0] {
      done += rows.short_size
      continue
    }

    short.prefetch(done + 256)
    ids.prefetch(block * block_size + 512)
    ids.prefetch(block * block_size + 512 + block_size)
    spec before = out[..count]
    count += rows.intersect(wanted, row, edit out[count..count + rows.short_size])
    proof pass_rows(before, out[before.size..count], short, done, long, block)

    // Whatever can't match anything further on is passed.
    done += rows.short_size * Int(last <= row[rows.long_size - 1])
    block += Int(row[block_size - 1] <= last) + Int(row[rows.long_size - 1] <= last)
  }

  // Part of the last row may be done with. It mustn't be looked for again.
  spec row_start = done
  while block > 0 and short[done] <= ends[block - 1] { done += 1 }

  proof end_rows(out[..count], short, row_start, done, long, block)
  (done, block, count)
}
