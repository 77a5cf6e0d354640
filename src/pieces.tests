import random
import ./list_parser { InvalidList }
import ./postings { Postings }
import ./samples { random_text }

test "generated text reads back, in pieces of any size" (seed: u32) {
  var rng = random.new(seed)
  (ids, text) = random_text(edit rng, 300)
  list = Postings.of_pieces(parse(text, rng.between(1, 1000)))
  expect list.ids() == ids and list.bits.ids() == ids
}

test "a mistake is reported on its own line, wherever the text is cut" {
  expect parse("10\n30\n20\n40", each(1..12)) fails InvalidList {
    line_number: 3,
    problem: :out_of_order,
  }
}
