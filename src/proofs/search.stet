// The steps that show that the searches find just the common ids.
part of search

// The block after the whole ones, where every search stops.
spec fn last_block(long: IdList) -> Int { long.ids.size / block_size }

// Whether the blocks before this one have only ids below `id`.
spec fn is_past(long: IdList, block: Int, id: u32) -> Bool {
  0 <= block <= last_block(long) and (block == 0 or long.ends[block - 1] < id)
}

// Whether `id` can only be in the `count` blocks from this one on.
spec fn is_among(long: IdList, block: Int, count: Int, id: u32) -> Bool {
  is_past(long, block, id)
    and 0 < count <= long.ends.size - block
    and id <= long.ends[block + count - 1]
}

spec fn are_blocks_for(long: IdList, blocks: [Size], batch: [u32]) -> Bool {
  blocks.size == batch.size and every k in 0..batch.size { is_among(long, blocks[k], 1, batch[k]) }
}

proof fn ends_ascend(long: IdList, one: Int, other: Int) {
  require 0 <= one <= other < long.ends.size
  claim long.ends[one] <= long.ends[other]
}

proof fn count_low_bits(mask: u32) {
  require every k in 1..32 {
    if has_bit(mask, k) { has_bit(mask, k - 1) }
  }

  claim every k in 0..32 { has_bit(mask, k) == (k < mask.count_ones()) }
}

// The ends that are below an id come first, so counting them finds its block.
proof fn count_passed(long: IdList, at: Int, id: u32, passed: u32) {
  require is_among(long, at, window_size, id)
  require every k in 0..window_size { has_bit(passed, k) == (long.ends[at + k] < id) }
  claim is_among(long, at + passed.count_ones(), 1, id)

  prove every k in 1..window_size { long.ends[at + k - 1] <= long.ends[at + k] } by {
    ends_ascend(long, at + k - 1, at + k)
  }

  count_low_bits(passed)
  count = passed.count_ones()
  prove not has_bit(passed, window_size - 1) and not has_bit(passed, count)
  prove count == 0 or has_bit(passed, count - 1)
}

proof fn only_block(long: IdList, block: Int, id: u32) {
  spec start = min(block * block_size, long.ids.size - block_size)

  require long.ids.size >= block_size, is_among(long, block, 1, id)

  claim long.ids.has(id) == long.ids[start..start + block_size].has(id)

  if long.ids.find(id) is some(at) {
    prove start <= at < start + block_size
    prove long.ids[start..start + block_size][at - start] == id
  }
}

proof fn one_more_id(answer: [u32], short: [u32], done: Int, long: [u32]) {
  require is_ascending(short), 0 <= done < short.size, is_intersection(answer, short[..done], long)
  claim if long.has(short[done]) {
    is_intersection(answer + [short[done]], short[..done + 1], long)
  } else {
    is_intersection(answer, short[..done + 1], long)
  }

  model.extend_ascending(answer, short[done])
}

proof fn rest_is_too_high(answer: [u32], short: [u32], done: Int, long: [u32]) {
  require is_ascending(short), is_ascending(long), long.size > 0, 0 <= done <= short.size
  require done == short.size or long[long.size - 1] < short[done]
  require is_intersection(answer, short[..done], long)
  claim is_intersection(answer, short, long)

  if done < short.size { model.split_at(short, done) }
  prove every id in long { id <= long[long.size - 1] }
}

// The highest id that's been passed in either list.
spec fn highest_passed(short: [u32], done: Int, long: IdList, block: Int) -> Int {
  max(model.id_before(short, done), model.id_before(long.ids, block * block_size))
}

// While the lists go a row at a time, the answer so far has the common ids that either list has
// passed. The longer one is never more than a row ahead.
spec fn are_passed_common(
  answer: [u32],
  short: [u32],
  done: Int,
  long: IdList,
  block: Int,
) -> Bool {
  opaque

  0 <= done < short.size
    and is_past(long, block, short[min(done + rows.short_size, short.size - 1)])
    and is_ascending(answer)
    and every id: u32 {
      answer.has(id)
        == (id <= highest_passed(short, done, long, block) and short.has(id) and long.ids.has(id))
    }
}

proof fn start_rows(answer: [u32], short: [u32], done: Int, long: IdList, block: Int) {
  require is_ascending(short), 0 <= done < short.size, is_past(long, block, short[done])
  require is_intersection(answer, short[..done], long.ids)
  claim are_passed_common(answer, short, done, long, block)

  unfold are_passed_common(answer, short, done, long, block)
  model.split_at(short, done)
}

proof fn rows_are_inside(answer: [u32], short: [u32], done: Int, long: IdList, block: Int) {
  require is_ascending(short), are_passed_common(answer, short, done, long, block)
  claim 0 <= done < short.size and is_past(long, block, short[short.size - 1])
  claim answer.size <= done + rows.short_size

  unfold are_passed_common(answer, short, done, long, block)
  end = min(done + rows.short_size, short.size)
  model.split_at(short, end)
  prove every id in answer { short[..end].has(id) } by { prove answer.has(id) }
  model.subset_is_no_longer(answer, short[..end])
}

proof fn skip_row(answer: [u32], short: [u32], done: Int, long: IdList, block: Int) {
  require is_ascending(short), are_passed_common(answer, short, done, long, block)
  require 0 <= done,
    done + 2 * rows.short_size <= short.size,
    0 <= block * block_size < long.ids.size
  require short[done + rows.short_size - 1] < long.ids[block * block_size]
  claim are_passed_common(answer, short, done + rows.short_size, long, block)

  unfold are_passed_common(answer, short, done, long, block)
  unfold are_passed_common(answer, short, done + rows.short_size, long, block)
  model.split_at(long.ids, block * block_size)
}

proof fn pass_rows(answer: [u32], found: [u32], short: [u32], done: Int, long: IdList, block: Int) {
  spec wanted = short[done..done + rows.short_size]
  spec row = long.ids[block * block_size..block * block_size + rows.long_size]
  spec last = wanted[rows.short_size - 1]
  spec next_done = done + rows.short_size * Int(last <= row[rows.long_size - 1])
  spec next_block = block + Int(row[block_size - 1] <= last) + Int(row[rows.long_size - 1] <= last)

  require is_ascending(short), are_passed_common(answer, short, done, long, block)
  require 0 <= done, done + 2 * rows.short_size <= short.size
  require 0 <= block, block * block_size + rows.long_size <= long.ids.size
  require is_intersection(found, wanted, row)

  claim are_passed_common(answer + found, short, next_done, long, next_block)

  unfold are_passed_common(answer, short, done, long, block)
  unfold are_passed_common(answer + found, short, next_done, long, next_block)
  low = highest_passed(short, done, long, block)
  high = min(last, row[rows.long_size - 1])
  model.ids_between(short, done, done + rows.short_size)
  model.ids_between(long.ids, block * block_size, block * block_size + rows.long_size)
  prove every id: u32 {
    found.has(id) == (low < id <= high and short.has(id) and long.ids.has(id))
  }

  prove highest_passed(short, next_done, long, next_block) == max(low, high)
  prove every id in answer { id <= low } by { prove answer.has(id) }
  prove every id in found { low < id } by { prove found.has(id) }
  model.join_ascending(answer, found)
}

proof fn end_rows(answer: [u32], short: [u32], from: Int, done: Int, long: IdList, block: Int) {
  require is_ascending(short), are_passed_common(answer, short, from, long, block)
  require 0 <= from <= done < short.size, is_past(long, block, short[done])
  require done == from or block > 0 and short[done - 1] <= long.ends[block - 1]
  claim is_intersection(answer, short[..done], long.ids) and answer.size <= done

  unfold are_passed_common(answer, short, from, long, block)
  model.split_at(short, done)
  prove is_intersection(answer, short[..done], long.ids)
  model.intersection_fits(answer, short[..done], long.ids)
}
