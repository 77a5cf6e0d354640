// Works out one query of many words, from lists that are already loaded.
import system
import ./dispatch { Table }
import ./intersection { Method }
import ./matches { Matches }
import ./postings { Postings }
import ./shape { Extent }

// How each step gets its method.
pub type Choice = named(Method) | by_table(Table)

pub data Word { text: List<u8>, list: Frozen<Postings> }

pub data Step { method: Method, word: List<u8> }

// The intersections that were run.
pub data Plan { first_word: List<u8>, steps: List<Step> }

fn Choice.method_for(self, first: Extent, second: Extent) -> Method {
  match self {
    :named(method) => method
    :by_table(dispatch) => dispatch.choose(first, second)
  }
}

// Returns the ids that are in every wanted list and in no left-out one, and how they were found.
pub fn run(choice: Choice, wanted: [Word], left_out: [Word]) -> (Matches, Plan) {
  require wanted.size > 0

  words = in_order(wanted)
  var matches = Matches.whole(words[0].list), steps = List<Step>()
  for word in words[1..] {
    if matches.size() == 0 { break }
    method = choice.method_for(matches.extent(), word.list.value.extent())
    matches = matches.within(method, word.list.value)
    steps.push(Step { method, word: word.text })
  }

  for word in in_order(left_out) {
    if word.list.value.size() > 0 { matches = matches.without(word.list.value) }
  }

  (matches, Plan { first_word: words[0].text, steps })
}

// Returns each word once, from the fewest ids to the most, with ties in byte order.
fn in_order(words: [Word]) -> List<Word> {
  var ordered = words.sorted_by(word => (word.list.value.size(), word.text[..]))
  ordered.dedup_by(word => word.text[..])
  ordered
}

pub fn Plan.line(self) -> Text {
  var line = "plan: {system.decode_file_name(@first_word)}"
  for step in @steps {
    line.add(" {step.method.name} {system.decode_file_name(step.word)}")
  }

  line
}
