// Answers one line of a search's input.
import io
import ./index { Index }
import ./list_text
import ./matches { Matches }
import ./plan { Choice, Plan, Word }
import ./terms { Term }

// A long answer is written in parts of this many ids, so that it's never all in memory as text.
const ids_per_write = 16_384

// `message` says what's wrong with the word's list.
pub type Answer = found(Matches, Plan) | no_word | bad_list(word: List<u8>, message: Text)

pub fn of_query(edit index: Index, choice: Choice, query: [Term]) -> Answer {
  if query.all(term => term.is_left_out) { return :no_word }
  for term in query { index.load(term.word) }

  var wanted = List<Word>(), left_out = List<Word>()
  for term in query {
    match index.entries.get(term.word) else panic("it was just loaded") {
      :bad(message) => return :bad_list(term.word, message)
      :list(list) if term.is_left_out => left_out.push(Word { text: term.word, list })
      :list(list) => wanted.push(Word { text: term.word, list })
    }
  }

  (matches, steps) = plan.run(choice, wanted, left_out)
  :found(matches, steps)
}

// Writes the answer's line at once, with no more than `limit` ids.
pub fn Answer.print(self, limit: Int?) {
  match self {
    :found(matches, _) => {
      count = matches.size()
      print_ids(count, matches.first_ids(min(limit else count, count)))
    }
    :no_word => io.write_stdout("error: no word to look for\n")
    :bad_list(word, _) => io.write_stdout(concat(["error: bad list for ", word, "\n"]))
  }
}

fn print_ids(count: Size, ids: [u32]) {
  var text = concat(["{count}:"]), rest = ids
  while rest.size > ids_per_write {
    add_ids(edit text, rest[..ids_per_write])
    io.write_stdout(text)
    text.clear()
    rest = rest[ids_per_write..]
  }

  add_ids(edit text, rest)
  text.push('\n')
  io.write_stdout(text)
}

// Adds each id after a space.
fn add_ids(edit text: List<u8>, ids: [u32]) {
  start = text.size
  text.push(' ')
  text.extend(list_text.lines(ids))
  text.truncate(text.size - 1)
  for edit byte in text[start..] {
    byte = if byte == '\n' { ' ' } else { byte }
  }
}
