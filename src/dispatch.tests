import ./samples { list_of, spaced }

const sample_text = `
  {"bands": [
    {"from_spacing": 1, "ranges": [{"from_ratio": 1, "method": "bitset"}]},
    {"from_spacing": 16, "ranges": [
      {"from_ratio": 1, "method": "merge"}, {"from_ratio": 100, "method": "gallop"}]}]}
  `

fn sample_table() -> Table { parse(sample_text) }

fn method_at(ratio: Int, spacing: Int) -> Method {
  sample_table().method_for(Shape { ratio, spacing })
}

// A table whose bands and ranges have these starts.
fn table_text(spacings: [Int], ratios: [Int]) -> Text {
  ranges = ratios.map(ratio => `{"method":"merge","from_ratio":` + "{ratio}}").join(",")
  bands = spacings.map(spacing => `{"ranges":[` + ranges + `],"from_spacing":` + "{spacing}}")
  `{"bands":[` + bands.join(",") + "]}"
}

test "a range runs up to the next one, and the last has no end" {
  expect method_at(each(1, 100, Int.max_value()), each(1, 15)) == :bitset
  expect method_at(each(1, 99), each(16, Int.max_value())) == :merge
  expect method_at(each(100, Int.max_value()), each(16, Int.max_value())) == :gallop
}

test "a pair gets the method for its shape" {
  expect sample_table().choose(spaced(200, 2).extent(), spaced(2, 1000).extent()) == :bitset
  expect sample_table().choose(spaced(3, 1).extent(), spaced(200, 20).extent()) == :merge
  expect sample_table().choose(spaced(2, 1).extent(), spaced(200, 20).extent()) == :gallop
  expect sample_table().choose(list_of([]).extent(), spaced(200, 2).extent()) == :merge
}

test "a table with a gap or an overlap is refused" {
  expect parse(table_text([1, 2], [1, 2])).bands.size == 2

  bad_starts: List<List<Int>> = [[], [2], [0, 1], [1, 1], [1, 8, 4]]
  starts = bad_starts[each(0..bad_starts.size)]
  expect parse(table_text([1], starts)) fails json.Error { .. }
  expect parse(table_text(starts, [1])) fails json.Error { .. }
}

test "a saved table reads back" { expect parse(sample_table().file_text()) == sample_table() }
