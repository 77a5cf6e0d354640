// Searches an ascending list a block of ids at a time, with one vector comparison for each block.
import masks
import ./model { has_passed_only_lower, is_ascending }

const block_size = 32

// Whether `id` can only be in the block that starts at `at`. The list's end may cut that short.
pub spec fn is_block_for(ids: [u32], at: Int, id: u32) -> Bool {
  has_passed_only_lower(ids, at, id)
    and every after in at + block_size..ids.size { ids[after] > id }
}

// Whether there are `step` more ids from position `at`, and all of them are below `id`.
inline fn can_pass(ids: [u32], at: Size, step: Size, id: u32) -> Bool {
  require step > 0

  at + step <= ids.size and ids[at + step - 1] < id
}

// Returns the start of the block for `id`, after looking at each block on the way from `from`.
pub inline fn walk(ids: [u32], from: Size, id: u32) -> Size {
  proved require is_ascending(ids), has_passed_only_lower(ids, from, id)
  claim is_block_for(ids, result, id)
  claim never panics

  var at = from
  while can_pass(ids, at, block_size, id) { at += block_size }
  at
}

// Returns the position of `id` in the list, given the start of the block for it.
pub inline fn find(ids: [u32], at: Size, id: u32) -> Size? {
  require at <= ids.size
  proved require is_block_for(ids, at, id)
  claim if result is some(found) { found < ids.size and ids[found] == id } else { not ids.has(id) }
  claim never panics

  if at + block_size > ids.size { return at + try ids[at..].find(id) }
  matches = masks.bitmask_x32(lane => ids[at + lane] == id)
  if matches == 0 { none } else { at + masks.first_set_bit(matches) }
}
