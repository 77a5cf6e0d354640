// The other tests would pass even if every word were left to be read singly.
test "ordinary lists are read in batches" {
  first = each(100, 1_000_000, 20_000_000, 300_000_000, 4_000_000_000)
  gap = each("\n", "\r\n", " ", "\u{b}")
  text = " ".repeat(16) + List.filled_by(70, at => "{gap}{first + 7 * at}").join("")

  var numbers = List<u32>()
  expect read(text, 16, edit numbers) == 16 + 64 * "{gap}{first}".size
  expect numbers == List.filled_by(64, at => u32(first + 7 * at))
}
