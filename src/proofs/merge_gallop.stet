// The steps that show that the merge and galloping find just the common ids.
part of merge_gallop

// The block after the whole ones, where every lookup stops.
spec fn last_block(long: IdList) -> Int { long.ids.size / block_size }

// Whether the blocks before this one have only ids below `id`.
spec fn is_past(long: IdList, block: Int, id: u32) -> Bool {
  0 <= block <= last_block(long) and (block == 0 or long.ends[block - 1] < id)
}

// Whether `id` can only be in the `count` blocks from this one on.
spec fn is_among(long: IdList, block: Int, count: Int, id: u32) -> Bool {
  is_past(long, block, id)
    and 0 < count <= long.ends.size - block
    and id <= long.ends[block + count - 1]
}

spec fn are_blocks_for(long: IdList, blocks: [Size], batch: [u32]) -> Bool {
  blocks.size == batch.size and every k in 0..batch.size { is_among(long, blocks[k], 1, batch[k]) }
}

proof fn count_low_bits(mask: u32) {
  require every k in 1..32 {
    if has_bit(mask, k) { has_bit(mask, k - 1) }
  }

  claim every k in 0..32 { has_bit(mask, k) == (k < mask.count_ones()) }
}

// The ends that are below an id come first, so counting them finds its block.
proof fn count_passed(long: IdList, at: Int, id: u32, passed: u32) {
  require is_among(long, at, window_size, id)
  require every k in 0..window_size { has_bit(passed, k) == (long.ends[at + k] < id) }
  claim is_among(long, at + passed.count_ones(), 1, id)

  count_low_bits(passed)
  count = passed.count_ones()
  prove not has_bit(passed, window_size - 1) and not has_bit(passed, count)
  prove count == 0 or has_bit(passed, count - 1)
}

proof fn one_more_id(answer: [u32], short: [u32], done: Int, long: [u32]) {
  require is_ascending(short), 0 <= done < short.size, is_intersection(answer, short[..done], long)
  claim if long.has(short[done]) {
    is_intersection(answer + [short[done]], short[..done + 1], long)
  } else {
    is_intersection(answer, short[..done + 1], long)
  }
}

// The highest id that's been passed in either list.
spec fn highest_passed(short: [u32], done: Int, long: IdList, block: Int) -> Int {
  max(model.id_before(short, done), model.id_before(long.ids, block * block_size))
}

// While the lists go a row at a time, the answer so far has the common ids that either list has
// passed. The longer one is never more than a row ahead.
spec fn are_passed_common(
  answer: [u32],
  short: [u32],
  done: Int,
  long: IdList,
  block: Int,
) -> Bool {
  opaque

  0 <= done < short.size
    and is_past(long, block, short[min(done + rows.short_size, short.size - 1)])
    and is_ascending(answer)
    and every id: u32 {
      answer.has(id)
        == (id <= highest_passed(short, done, long, block) and short.has(id) and long.ids.has(id))
    }
}

proof fn rows_are_inside(answer: [u32], short: [u32], done: Int, long: IdList, block: Int) {
  require is_ascending(short), are_passed_common(answer, short, done, long, block)
  claim 0 <= done < short.size and is_past(long, block, short[short.size - 1])
  claim answer.size <= done + rows.short_size

  end = min(done + rows.short_size, short.size)
  model.subset_is_no_longer(answer, short[..end])
}

proof fn pass_rows(answer: [u32], found: [u32], short: [u32], done: Int, long: IdList, block: Int) {
  spec wanted = short[done..done + rows.short_size]
  spec row = long.ids[block * block_size..block * block_size + rows.long_size]
  spec last = wanted[rows.short_size - 1]
  spec next_done = done + rows.short_size * Int(last <= row[rows.long_size - 1])
  spec next_block = block + Int(row[block_size - 1] <= last) + Int(row[rows.long_size - 1] <= last)

  require is_ascending(short), are_passed_common(answer, short, done, long, block)
  require 0 <= done, done + 2 * rows.short_size <= short.size
  require 0 <= block, block * block_size + rows.long_size <= long.ids.size
  require is_intersection(found, wanted, row)

  claim are_passed_common(answer + found, short, next_done, long, next_block)
}

proof fn end_rows(answer: [u32], short: [u32], from: Int, done: Int, long: IdList, block: Int) {
  require is_ascending(short), are_passed_common(answer, short, from, long, block)
  require 0 <= from <= done < short.size, is_past(long, block, short[done])
  require done == from or block > 0 and short[done - 1] <= long.ends[block - 1]
  claim is_intersection(answer, short[..done], long.ids) and answer.size <= done

  model.intersection_fits(answer, short[..done], long.ids)
}
