// The steps that show that two rows are intersected correctly.
part of rows

// Whether `id` can only be in the `size` pairs of the row from pair `at` on.
spec fn is_stretch_for(row: [u32], at: Int, size: Int, id: u32) -> Bool {
  row.size == long_size
    and (size == 1
      or size == 2 and at % 2 == 0
      or size == 4 and at % 4 == 0
      or size == 8 and at % 8 == 0)
    and 0 <= at <= 16 - size
    and (at == 0 or row[2 * at - 1] < id)
    and (at + size == 16 or id <= row[2 * (at + size) - 1])
}

proof fn halve_stretch(row: [u32], at: u32, step: u32, id: u32) {
  require step >= 1, is_stretch_for(row, at, 2 * step, id)
  claim at | (step - 1) == at + step - 1 and at | step == at + step
  claim is_stretch_for(row, if row[2 * (at + step) - 1] < id { at + step } else { at }, step, id)
}

proof fn only_pair(row: [u32], at: Int, id: u32) {
  require is_ascending(row), is_stretch_for(row, at, 1, id)
  claim (min(row[2 * at] ^ id, row[2 * at + 1] ^ id) == 0) == row.has(id)
}

proof fn lanes_are_low(mask: u8) {
  claim mask.count_ones() <= 8 and u64(mask).count_ones() == mask.count_ones()
  claim every k in 0..mask.count_ones() { nth_bit(mask, k) < 8 }

  bit_model.bits_in_order(mask)
}

// Whether `kept` has just the ids that have a bit in `mask`, in order.
spec fn are_kept(kept: [u32], ids: [u32], mask: u8) -> Bool {
  kept.size == mask.count_ones() and every k in 0..kept.size {
    nth_bit(mask, k) < ids.size and kept[k] == ids[nth_bit(mask, k)]
  }
}

proof fn kept_are_common(kept: [u32], ids: [u32], mask: u8, long: [u32]) {
  require ids.size == 8, is_ascending(ids), are_kept(kept, ids, mask)
  require every k in 0..8 { has_bit(mask, k) == long.has(ids[k]) }
  claim is_intersection(kept, ids, long)

  lanes_are_low(mask)
  bit_model.bits_in_order(mask)
  prove every k in 0..8 {
    if has_bit(mask, k) { kept.has(ids[k]) }
  }
}
