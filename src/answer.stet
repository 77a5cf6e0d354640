// Answers one line of a search's input.
import io
import ./dispatch { Choice }
import ./index { Index }
import ./list_printer
import ./matches { Matches }
import ./plan { Plan, Word }
import ./terms { Term }

part proofs/answer

// A long answer is written in parts of this many ids, so that it's never all in memory as text.
const ids_per_write = 16_384

// `message` says what's wrong with the word's list.
pub type Answer = found(Matches, Plan) | no_word | bad_list(word: List<u8>, message: Text)

spec fn is_bad(index: Index, term: Term) -> Bool { index.entries.get(term.word) is some(:bad(_)) }

// Whether the term's list has the id, or if it's left out, doesn't have it.
spec fn allows(index: Index, term: Term, id: u32) -> Bool {
  index.entries.get(term.word) is some(:list(list)) and list.value.ids().has(id) != term.is_left_out
}

spec fn is_loaded(index: Index, word: Word) -> Bool {
  index.entries.get(word.text) is some(:list(list)) and list.value.ids() == word.ids()
}

pub fn of_query(edit index: Index, choice: Choice, query: [Term]) -> Answer {
  claim (result is :no_word) == every term in query { term.is_left_out }
  claim if result is :no_word { Index.load never called }
  claim if result is :bad_list(word, _) {
    any at, term in query {
      term.word == word
        and is_bad(index, term)
        and every earlier in 0..at { not is_bad(index, query[earlier]) }
    }
  }

  claim if result is :found(matches, _) {
    (every term in query { not is_bad(index, term) }) and every id: u32 {
      matches.members().has(id) == every term in query { allows(index, term, id) }
    }
  }

  if query.all(term => term.is_left_out) { return :no_word }
  for term in query { index.load(term.word) }

  var wanted = List<Word>(), left_out = List<Word>()
  for done, term in query {
    invariant every earlier in query[..done] { not is_bad(index, earlier) }
    invariant every word in wanted + left_out { is_loaded(index, word) }
    invariant every id: u32 {
      plan.is_match(wanted, left_out, id)
        == every earlier in query[..done] { allows(index, earlier, id) }
    }

    match index.entries.get(term.word) else panic("it was just loaded") {
      :bad(message) => return :bad_list(term.word, message)
      :list(list) if term.is_left_out => left_out.push(Word { text: term.word, list })
      :list(list) => wanted.push(Word { text: term.word, list })
    }
  }

  (matches, steps) = plan.run(choice, wanted, left_out)
  :found(matches, steps)
}

// Each id in decimal, after a space.
spec fn spaced(ids: [u32]) -> [u8] {
  decreases ids.size
  claim not result.has('\n')

  last = ids.last() else return []
  spaced(ids[..ids.size - 1]) + [' '] + signed_decimal(last)
}

spec fn ids_line(count: Int, ids: [u32]) -> [u8] {
  signed_decimal(count) + [':'] + spaced(ids) + ['\n']
}

// Writes the answer's line at once, with no more than `limit` ids.
pub fn Answer.print(self, limit: Int?) {
  claim if succeeds and self is :found(matches, _) {
    ids = matches.members()
    io.printed() == ids_line(ids.size, ids[..min(limit else ids.size, ids.size)])
  }

  claim if succeeds and not (self is :bad_list(word, _) and word.has('\n')) {
    io.printed() is some(out) and out.last() == '\n' and not out[..out.size - 1].has('\n')
  }

  match self {
    :found(matches, _) => {
      count = matches.size()
      print_ids(count, matches.first_ids(min(limit else count, count)))
    }
    :no_word => io.write_stdout("error: no word to look for\n")
    :bad_list(word, _) => io.write_stdout(concat(["error: bad list for ", word, "\n"]))
  }
}

fn print_ids(count: Size, ids: [u32]) {
  claim if succeeds { io.printed() == ids_line(count, ids) }

  var text = concat(["{count}:"]), rest = ids
  while rest.size > ids_per_write {
    spec done = ids.size - rest.size

    invariant 0 <= done and rest == ids[done..]
    invariant io.printed() is some(out)
      and out + text == signed_decimal(count) + [':'] + spaced(ids[..done])

    proof spaced_joined(ids[..done], rest[..ids_per_write])
    add_ids(edit text, rest[..ids_per_write])
    io.write_stdout(text)
    text.clear()
    rest = rest[ids_per_write..]
  }

  proof spaced_joined(ids[..ids.size - rest.size], rest)
  add_ids(edit text, rest)
  text.push('\n')
  io.write_stdout(text)
}

// Adds each id after a space. They're written as lines first, since that's tuned for speed.
fn add_ids(edit text: List<u8>, ids: [u32]) {
  claim text == old text + spaced(ids)

  var lines = list_printer.lines(ids)
  for edit byte in lines {
    byte = if byte == '\n' { ' ' } else { byte }
  }

  proof spaces_move(ids)
  text.push(' ')
  text.extend(lines)
  text.truncate(text.size - 1)
}
