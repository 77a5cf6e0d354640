test "only the words that have an id are kept" {
  bits = Bitset.of([0, 63, 64, 1000, 4_294_967_295])
  expect bits.numbering == :listed([0, 1, 15, 67_108_863], none)
  expect bits.words == [0x8000_0000_0000_0001, 1, 0x100_0000_0000, 0x8000_0000_0000_0000]
}

test "every word is kept if at least half of them have an id" {
  bits = Bitset.of([64, 65, 319])
  expect bits.numbering == :consecutive(1) and bits.words == [3, 0, 0, 0x8000_0000_0000_0000]
  expect (bits.first(), bits.last(), bits.size) == (64, 319, 3)
}
