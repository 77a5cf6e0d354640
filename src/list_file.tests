import random
import system { FakeDisk }
import ./list_text { InvalidList }
import ./postings { Postings }
import ./samples { random_text }

with Fs, Disk, FileInfo, FileControl = FakeDisk.new()

fn ids_in_pieces(text: [u8], piece_size: Size) -> List<u32> {
  Fs.files["list"] = copy text
  Postings.of_pieces(read_in_pieces(io.open("list"), piece_size)).ids().list()
}

test "a file may be cut anywhere" {
  expect ids_in_pieces("1 22 22\n\n333  333 333 4444", each(1..30)) == [1, 22, 333, 4444]
}

test "generated files read back, in pieces of any size" (seed: u32) {
  var rng = random.new(seed)
  (ids, text) = random_text(edit rng, 300)
  expect ids_in_pieces(text, rng.between(20, 1000)) == ids
}

test "a mistake is noticed wherever the file is cut" {
  expect ids_in_pieces(each("10 30 20 40", "10 20 3x 40"), each(1..12)) fails Unusual {}
}

test "a word that's longer than the margin isn't cut in two" {
  expect ids_in_pieces("0".repeat(100) + "7 8", 10) fails Unusual {}
}

// A file of two real pieces, with `middle` starting three bytes before they meet.
fn read_long_file(middle: Str) -> List<u32> {
  Fs.files["list"] = concat(["5\n", " ".repeat(piece_bytes - 5), middle, "\n900000\n"])
  Postings.of_pieces(read(io.open("list"))).ids().list()
}

test "a long file is read in pieces, or whole if a word is too long for that" {
  expect read_long_file(each("", "0".repeat(100)) + "123456") == [5, 123_456, 900_000]
}

test "a mistake where a long file's pieces meet is reported on its line" {
  expect read_long_file("70\n\n6") fails InvalidList { line_number: 4, problem: :out_of_order }
}

// Reading it whole gives the same ids, but takes many times the memory.
test "an ordinary long file is never read whole" {
  expect read_long_file("123456") == [5, 123_456, 900_000]
  expect piece_bytes < bytes_read() < 2 * piece_bytes
}

fn bytes_read() -> Int {
  Disk.read_at.calls.sum(call => if call.result is some(:ok(count)) { count } else { 0 })
    + Disk.read_at_yielding.calls.sum(call => if call.result is some(:ok(count)) {
      count
    } else {
      0
    })
}
