// Lists and tables for the tests of several modules.
import random { Rng }
import ./intersection { Method }
import ./postings { Postings }

// The ids may be in any order, and may repeat.
pub fn list_of(ids: [u32]) -> Postings { Postings.of(Set.of(ids).keys().sorted()) }

// `size` ids that start at `first` and are `step` apart.
pub fn spaced(size: Size, step: Int, first: Int = 0) -> Postings {
  list_of(List.filled_by(size, index => u32(first + index * step)))
}

// The ids as text, one on each line.
pub fn lines_of(ids: [u32]) -> Text { ids.map(id => "{id}\n").join("") }

// The text of the list that has every id below `end`.
pub fn lines_below(end: Int) -> Text { lines_of(List.filled_by(end, id => u32(id))) }

// Up to `max_size` ascending ids, and at least one. They come in stretches of different densities,
// and often pass a power of ten or end at the highest id.
pub fn random_ids(edit rng: Rng, max_size: Size) -> List<u32> {
  size = rng.between(1, max_size)
  landmark = if rng.below(4) == 0 { 1 << 32 } else { 10.pow(rng.below(10)) }
  var ids = List<u32>(), next = max(landmark - rng.between(1, 1 << rng.below(20)), 0), max_gap = 1
  while ids.size < size and next < 1 << 32 {
    if ids.is_empty() or rng.below(100) == 0 { max_gap = 1 << rng.below(rng.between(1, 24)) }
    ids.push(u32(next))
    next += rng.between(1, max_gap)
  }

  ids
}

// Two such lists in the same part of the range. Stretches of ids go to one of them, or to both.
pub fn random_pair(edit rng: Rng, max_size: Size) -> (List<u32>, List<u32>) {
  var first = List<u32>(), second = List<u32>(), first_odds = 1, second_odds = 1
  for at, id in random_ids(edit rng, max_size) {
    if at == 0 or rng.below(300) == 0 {
      (first_odds, second_odds) = (1 << (2 * rng.below(5)), 1 << rng.below(rng.between(1, 10)))
    }

    if rng.below(first_odds) == 0 { first.push(id) }
    if rng.below(second_odds) == 0 { second.push(id) }
  }

  (first, second)
}

// Random ids, and a valid text for them. Its layout changes now and then, and it may repeat ids.
pub fn random_text(edit rng: Rng, max_size: Size) -> (List<u32>, List<u8>) {
  ids = random_ids(edit rng, max_size)
  gaps = ["\n", " ", "\r\n", "\t ", "\n\n     ", "                 ", "\u{b}", "\u{c}\u{b}"]
  var text = "", gap = 0, width = 1
  for at, id in ids {
    if at == 0 or rng.below(150) == 0 {
      gap = rng.below(gaps.size)
      width = if rng.below(3) == 0 { rng.between(1, 24) } else { 1 }
    }

    for _ in 0..=Int(rng.below(200) == 0) { text.add("{id.zero_pad(width)}{gaps[gap]}") }
  }

  (ids, concat([if rng.below(2) == 0 { text.trim_end() } else { text[..] }]))
}

// A table of any length and layout, with any amount of whitespace at one place.
pub fn random_table(edit rng: Rng) -> Text {
  ranges = List.filled_by(rng.between(1, 1 << rng.below(8)), at => {
    members = [`"from_ratio":` + "{1 + at * at}", `"method":"` + "{Method.all[at % 3].name}\""]
    "\{{(if rng.below(2) == 0 { members.list() } else { members.reversed() }).join(",")}}"
  })

  bands = List.filled_by(rng.between(1, 1 << rng.below(4)), at => {
    members = [`"from_spacing":` + "{1 + at}", `"r\u0061nges":[` + "{ranges.join(",")}]"]
    "\{{(if rng.below(2) == 0 { members.list() } else { members.reversed() }).join(",")}}"
  })

  text = `{"bands":[` + bands.join(",") + "]}"
  gap = " \r\n\t".repeat(rng.below(1 << rng.below(15)))
  match rng.below(4) {
    0 => gap + text
    1 => text + gap
    2 => text.replace(`"bands":`, `"bands":` + gap)
    else => "\u{feff}" + text.replace(",", ",\n  ")
  }
}
