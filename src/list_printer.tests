import ./samples { lines_of }

test "ids are written as they'd be printed" (others: List<u32>) {
  edges = List.filled_by(20, at => u32(10.pow(at / 2) - at % 2))
  for chosen in [others, others + edges + [4_294_967_295]] {
    ids = Set.of(chosen).keys().sorted()
    expect lines(ids) == lines_of(ids).bytes
  }
}

test "every four digits are written right" {
  for number in 0..10_000 {
    expect four_digits(u32(number)) == number.zero_pad(4).bytes.load_le32(0)
  }
}
