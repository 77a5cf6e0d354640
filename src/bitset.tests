test "only the words that have an id are kept" {
  bits = Bitset.of([0, 63, 64, 1000, 4_294_967_295])
  expect bits.numbers == [0, 1, 15, 67_108_863]
  expect bits.words == [0x8000_0000_0000_0001, 1, 0x100_0000_0000, 0x8000_0000_0000_0000]
}
