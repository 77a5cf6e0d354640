test "a directory finds each word, and the place of each that's missing" (
  chosen: List<u8>,
  base: u16,
) {
  numbers = Set.of(chosen.map(number => u32(base) + number)).keys().sorted()
  directory = Directory.of(numbers, 100) else {
    expect numbers.is_empty()
    return
  }

  for number in numbers[0]..=numbers[numbers.size - 1] {
    expect directory.locate(proof_only(numbers), u32(number))
      == (numbers.count(other => other < number), numbers.has(u32(number)))
  }
}

test "a sparse list gets no directory" {
  expect Directory.of([0, 32], 4) is not none and Directory.of([0, 32], 3) is none
}
