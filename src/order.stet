// The test of a list's order that runs, a vector of ids at a time.

// Whether each id is above the one before.
pub simd fn ascends(ids: [u32]) -> Bool {
  var falls: u32 = 0
  for at in 1..ids.size {
    falls |= if ids[at - 1] >= ids[at] { 1 } else { 0 }
  }

  falls == 0
}
