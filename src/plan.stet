// Works out one query of many words, from lists that are already loaded.
import system
import ./dispatch { Choice, Table }
import ./intersection { Method }
import ./matches { Matches }
import ./postings { Postings }

pub data Word { text: List<u8>, list: Frozen<Postings> }

pub data Step { method: Method, word: List<u8> }

// The intersections that were run.
pub data Plan { first_word: List<u8>, steps: List<Step> }

pub spec fn Word.ids(self) -> [u32] { @list.value.list.ids }

// Whether a word that's repeated has the same list each time.
pub spec fn are_consistent(words: [Word]) -> Bool {
  every one in words {
    every other in words {
      if one.text == other.text { one.ids() == other.ids() }
    }
  }
}

spec fn is_in_all(words: [Word], id: u32) -> Bool {
  every word in words { word.ids().has(id) }
}

spec fn is_in_any(words: [Word], id: u32) -> Bool {
  any word in words { word.ids().has(id) }
}

pub spec fn is_match(wanted: [Word], left_out: [Word], id: u32) -> Bool {
  is_in_all(wanted, id) and not is_in_any(left_out, id)
}

// Returns the ids that are in every wanted list and in no left-out one, and how they were found.
pub fn run(choice: Choice, wanted: [Word], left_out: [Word]) -> (Matches, Plan) {
  require wanted.size > 0
  proved require are_consistent(wanted), are_consistent(left_out)
  claim every id: u32 { result.0.members().has(id) == is_match(wanted, left_out, id) }

  var (matches, plan) = intersect_all(choice, in_order(wanted))
  unwanted = in_order(left_out)
  spec common = matches.members()
  for done, word in unwanted {
    invariant every id: u32 {
      matches.members().has(id) == (common.has(id) and not is_in_any(unwanted[..done], id))
    }

    if word.list.value.size() > 0 { matches = matches.without(word.list.value) }
  }

  (matches, plan)
}

fn intersect_all(choice: Choice, words: [Word]) -> (Matches, Plan) {
  require words.size > 0
  claim every id: u32 { result.0.members().has(id) == is_in_all(words, id) }

  // Each step is on a result that isn't empty, by the method that was named, or that the table
  // gives for that result and the next list.
  claim before Matches.within(so_far, method, other) {
    so_far.members().size > 0 and match choice {
      :named(named) => method == named
      :by_table(_) => last Table.choose(_, one, next) returned chosen
        and chosen == method
        and one.is_of(so_far.members())
        and next.is_of(other.ids())
    }
  }

  var matches = Matches.whole(words[0].list), steps = List<Step>()
  for at in 1..words.size {
    invariant every id: u32 { matches.members().has(id) == is_in_all(words[..at], id) }

    if matches.size() == 0 { break }
    list = words[at].list.value
    method = choice.method_for(matches.extent(), list.extent())
    matches = matches.within(method, list)
    steps.push(Step { method, word: words[at].text })
  }

  (matches, Plan { first_word: words[0].text, steps })
}

// Returns each word once, from the fewest ids to the most, with ties in byte order.
fn in_order(words: [Word]) -> List<Word> {
  proved require are_consistent(words)
  claim every word in result {
    any given in words { identical(word, given) }
  }

  claim every given in words {
    any word in result { word.ids() == given.ids() }
  }

  claim every at in 1..result.size { result[at - 1].ids().size <= result[at].ids().size }

  var ordered = words.sorted_by(word => (word.list.value.size(), word.text[..]))
  ordered.dedup_by(word => word.text[..])
  ordered
}

pub fn Plan.line(self) -> Text {
  var line = "plan: {system.decode_file_name(@first_word)}"
  for step in @steps {
    line.add(" {step.method.name} {system.decode_file_name(step.word)}")
  }

  line
}
