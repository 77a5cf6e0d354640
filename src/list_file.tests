import random
import system { FakeDisk }
import ./list_parser { InvalidList, mistake_of }
import ./postings { Postings }
import ./samples { random_text }

with Fs, Disk, FileInfo, FileControl = FakeDisk.new()

fn ids_in_pieces(text: [u8], piece_size: Size) -> List<u32> {
  Fs.files["list"] = copy text
  var list = Pieces()
  count = text.size.ceil_div(piece_size)
  if add_round(io.open("list"), 0, count, piece_size, edit list) < count { fail MustReadInOrder {} }
  Postings.of_pieces(list).ids().list()
}

test "a file may be cut anywhere" {
  expect ids_in_pieces("1 22 22\n\n333  333 333 4444", each(1..30)) == [1, 22, 333, 4444]
}

test "generated files read back, in pieces of any size" (seed: u32) {
  var rng = random.new(seed)
  (ids, text) = random_text(edit rng, 300)
  expect ids_in_pieces(text, rng.between(20, 1000)) == ids
}

test "a mistake is noticed wherever the file is cut" {
  expect ids_in_pieces(each("10 30 20 40", "10 20 3x 40"), each(1..12)) fails MustReadInOrder {}
}

test "a word that's longer than the margin isn't cut in two" {
  expect ids_in_pieces("0".repeat(100) + "7 8", 10) fails MustReadInOrder {}
}

// A file of two real pieces, with `middle` starting three bytes before they meet.
fn read_long_file(middle: Str) -> List<u32> {
  Fs.files["list"] = concat(["5\n", " ".repeat(piece_bytes - 5), middle, "\n900000\n"])
  Postings.of_pieces(read(io.open("list"))).ids().list()
}

test "a long file is read in pieces, or in order if a word is too long for that" {
  expect read_long_file(each("", "0".repeat(100)) + "123456") == [5, 123_456, 900_000]
}

test "a mistake where a long file's pieces meet is reported on its line" {
  expect read_long_file("70\n\n6") fails InvalidList { line_number: 4, problem: :out_of_order }
}

// Reading it whole gives the same ids, but takes many times the memory.
test "an ordinary long file is never read whole" {
  expect read_long_file("123456") == [5, 123_456, 900_000]
  expect piece_bytes < reads().sum(((_, size)) => size) < 2 * piece_bytes
}

// Where each read so far began, and how many bytes it got.
fn reads() -> List<(Int, Int)> {
  Disk.read_at.calls.map(call => (call.args.at, if call.result is some(:ok(n)) { n } else { 0 }))
    + Disk.read_at_yielding.calls.map(call => {
      (call.args.at, if call.result is some(:ok(n)) { n } else { 0 })
    })
}

// A valid text that may have a long stretch of zeros or of whitespace in front.
fn random_start(edit rng: random.Rng) -> List<u8> {
  padding = ["0", " ", "\n", "0 "][rng.below(4)].repeat(rng.below(1 << rng.below(14)))
  concat([padding, random_text(edit rng, 1 << rng.below(12)).1])
}

test "a bad list is refused on its line, and little is read past its mistake" (seed: u32) {
  var rng = random.new(seed)
  piece_size = rng.between(20, 200)
  var text = concat([random_start(edit rng), "\n4294967295"])

  // The mistake may be the first word of a piece, where only the piece before shows that it's one.
  text.extend(
    " ".repeat(if rng.below(2) == 0 { 1 } else { piece_size - text.size % piece_size + 1 })
  )
  text.extend("0".repeat(rng.below(2) * rng.below(1000)))
  text.extend(["7 ", "7x", "x", "\0", "4294967296", "+7"][rng.below(6)])
  mistake_end = text.size
  rest = ["\0", "0", "9", " ", "\n", " 8", " x"][rng.below(7)]
  text.extend(rest.repeat(200_000))
  Fs.files["list"] = text

  mistake = mistake_of(() => list_parser.plain_parse(text))
  expect mistake is not none
  expect mistake_of(() => read(io.open("list"), piece_size)) == mistake
  expect reads().all(((at, size)) => at + size <= 2 * mistake_end + 100 * piece_size)
}

test "a valid list is never refused, however it's padded and cut" (seed: u32) {
  var rng = random.new(seed)
  text = random_start(edit rng)
  Fs.files["list"] = text
  list = read(io.open("list"), rng.between(1, 200))
  expect Postings.of_pieces(list).ids() == list_parser.plain_parse(text)
}

test "a bad list that has grown since it was looked at is still refused early" {
  Fs.files["list"] = concat([each("1", "1 ".repeat(40))])
  file = io.open("list")
  earlier = file.stat()
  Fs.files["list"].extend("\nx" + " 2".repeat(100_000))
  Disk.stat_file.answer_next(:ok(earlier))
  expect read(file, 50) fails InvalidList { line_number: 2, problem: :not_an_id }
  expect reads().all(((at, size)) => at + size <= 5000)
}
