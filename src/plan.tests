import ./samples { list_of, spaced }

fn words(line: Str) -> List<Word> {
  line.words().map(text => Word {
    text: copy text.bytes,
    list: Frozen.of(match text {
      "the" => spaced(12, 1, 1)
      "cat" | "Cat" | "cats" | "çat" => spaced(6, 2, 2)
      "dog" => spaced(4, 3, 3)
      "fox" => list_of([4, 7, 12])
      "ant" => list_of([1, 3])
      "ends" | "far" => list_of([1, 12, 500])
      else => list_of([])
    }),
  })
}

// Returns the matches and the plan.
fn outcome(choice: Choice, wanted: Str, left_out: Str = "") -> (List<u32>, Text) {
  (matches, plan) = run(choice, words(wanted), words(left_out))
  (matches.first_ids(matches.size()), plan.line())
}

test "lists are taken from the fewest ids to the most" {
  expect outcome(:named(:merge), "the cat fox dog")
    == ([12], "plan: fox merge dog merge cat merge the")
}

test "ties are in byte order, and a repeated word counts once" {
  expect outcome(:named(:bitset), "çat cat cats Cat cat").1
    == "plan: Cat bitset cat bitset cats bitset çat"
  expect outcome(:named(:bitset), "dog dog") == ([3, 6, 9, 12], "plan: dog")
}

test "the work stops once the result is empty" {
  expect outcome(:named(:gallop), "the fox ant") == ([], "plan: ant gallop fox")
  expect outcome(:named(:gallop), "fox owl") == ([], "plan: owl")
}

test "left-out ids are removed last" {
  expect outcome(:named(:merge), "the cat dog", "dog") == ([], "plan: dog merge cat merge the")
  expect outcome(:named(each(Method.all)), "the", "cat dog owl cat").0 == [1, 5, 7, 11]
}

const small_table = `
  {"bands": [
    {"from_spacing": 1, "ranges": [{"from_ratio": 1, "method": "merge"},
      {"from_ratio": 3, "method": "bitset"}, {"from_ratio": 4, "method": "gallop"}]},
    {"from_spacing": 100, "ranges": [{"from_ratio": 1, "method": "bitset"}]}]}
  `

test "the table is given the size of the result so far" {
  expect outcome(:by_table(dispatch.parse(small_table)), "the cat dog").1
    == "plan: dog merge cat gallop the"
}

// Of two lists of one size, the sparser one gives the density.
test "the table is given its density too" {
  expect outcome(:by_table(dispatch.parse(small_table)), "fox far ends cat").1
    == "plan: ends bitset far bitset fox gallop cat"
}
