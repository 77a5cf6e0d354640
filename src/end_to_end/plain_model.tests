// What `query` and `search` should answer, worked out the slow and obvious way.
import /src/dispatch { Table }
import /src/intersection { Method }

// Every band has the same starts, and no two neighbors have the same method.
const starts: List<Int> = [1, 2, 3, 8, 100, 5000]

fn method_in(band: Int, range: Int) -> Method { Method.all[(band + range) % 3] }

pub fn checkered_table() -> Text {
  bands = List.filled_by(starts.size, band => dispatch.Band {
    from_spacing: starts[band],
    ranges: List.filled_by(starts.size, range => dispatch.Range {
      from_ratio: starts[range],
      method: method_in(band, range),
    }),
  })

  Table { bands }.file_text()
}

// Follows README.md and NOTES.md, and shares no code with the program.
pub fn method_for_pair(first: [u32], second: [u32]) -> Method {
  if first.is_empty() or second.is_empty() { return :merge }
  longest = max(first.size, second.size)
  ratio = longest / min(first.size, second.size)
  var spacing = 0
  for ids in [first, second] {
    if ids.size == longest {
      spacing = max(spacing, (Int(ids[longest - 1]) - ids[0] + 1) / longest)
    }
  }

  method_in(starts.count(start => start <= spacing) - 1, starts.count(start => start <= ratio) - 1)
}

// A word's ids, as README.md gives them. `lists` has each file's, by its path in the folder.
fn model_list(lists: Map<Text, List<u32>>, word: Str) -> List<u32> {
  if lists.get(word) is some(ids) { return ids }
  colon = word.find(':') else return []
  lists.get("{word[..colon]}/{word[colon + 1..]}") else []
}

// A line's answer and what goes to standard error, as README.md gives them. It shares no code with
// the program. The list of `bad` is damaged.
pub fn model_answer(lists: Map<Text, List<u32>>, line: Str, limit: Int) -> (Text, Text) {
  words = line.words().filter(word => word != "-")
  wanted = Set.of(words.filter(word => not word.starts_with("-")).map(word => "{word}")).keys()
  if wanted.is_empty() { return ("error: no word to look for\n", "") }
  if words.has("bad") or words.has("-bad") {
    return (
      "error: bad list for bad\n",
      "postings: index/bad: line 2: the ids aren't in ascending order\n",
    )
  }

  order = wanted.map(word => (model_list(lists, word).size, word)).sorted()
  var ids = model_list(lists, order[0].1), steps = "plan: {order[0].1}"
  for (_, word) in order[1..] {
    if ids.is_empty() { break }
    other = model_list(lists, word)
    steps.add(" {method_for_pair(ids, other).name} {word}")
    ids.retain(id => other.has(id))
  }

  for word in words.filter(word => word.starts_with("-")) {
    other = model_list(lists, word[1..])
    ids.retain(id => not other.has(id))
  }

  shown = ids.first_items(limit).map(id => " {id}").join("")
  ("{ids.size}:{shown}\n", "{steps}\n")
}
