import file_details
import system { FakeDisk }
import ./pieces { piece_bytes }

with Fs, Disk, FileInfo, FileControl = FakeDisk.new()

fn sample_index() -> Index {
  for (path, text) in [("index/dog", "3 6"), ("index/sub/cat", "2"), ("secret", "7")] {
    Fs.files[path] = copy text.bytes
  }

  Index.open("index")
}

// Returns the word's ids, or the message for its bad list.
fn Index.look_up(edit self, word: [u8]) -> Text {
  @load(word)
  match @entries.get(word) else panic("it was just loaded") {
    :list(list) => list.value.ids().map(id => "{id}").join(" ")
    :bad(message) => message
  }
}

test "a word's list is the file of that name" {
  var index = sample_index()
  Fs.files["index/.net"] = concat(["5"])
  Fs.files["index/404"] = concat(["4"])
  Fs.files["index/" + system.decode_file_name([0xe9])] = concat(["9"])
  expect index.look_up("dog") == "3 6" and index.look_up(".net") == "5"
  expect index.look_up("404") == "4" and index.look_up([0xe9]) == "9"
}

test "any other word has an empty list" {
  var index = sample_index()
  for word in ["owl", "sub", "sub/cat", "./dog", "dog/", ".", "..", "../secret", "/here/secret"] {
    expect index.look_up(word) == ""
  }

  for word in ["dog\0", "dog\r", "..\\secret", "x".repeat(300)[..], "x".repeat(5000)[..]] {
    expect index.look_up(word) == ""
  }
}

test "a link is never followed" {
  var index = sample_index()
  file_details.make_symlink(each("../secret", "sub/cat", "dog", "link", "nothing"), "index/link")
  expect index.look_up("link") == ""
}

test "case matters, even on a disk that ignores it" {
  Fs.ignores_case = each(false, true)
  var index = sample_index()
  expect index.look_up("Dog") == "" and index.look_up("dog") == "3 6"
  Fs.files["index/Éa"] = concat(["1"])
  expect index.look_up("ÉA") == "" and index.look_up("Éa") == "1"
}

test "a list is read when it's first named, and is then kept" {
  var index = sample_index()
  Fs.files["index/late"] = concat(["1"])
  Fs.files["index/bad"] = concat(["x"])
  words = ["dog", "late", "owl", "bad"]
  before = words.map(word => index.look_up(word))
  expect before == ["3 6", "1", "", "index/bad: line 1: expected an id from 0 to 4294967295"]
  for word in words { Fs.files["index/{word}"] = concat(["8"]) }
  expect words.map(word => index.look_up(word)) == before
}

test "a list that can't be read is a bad one, and not an empty one" {
  var index = sample_index()
  Fs.denied = ["index/dog"]
  expect index.look_up("dog") == "index/dog: access is denied"
}

test "a long list is read whole if it can't be read in pieces" {
  var index = sample_index()
  start = "5" + " ".repeat(piece_bytes - 4)
  Fs.files["index/plain"] = concat([start, "123456"])
  Fs.files["index/padded"] = concat([start, "0".repeat(100), "7"])
  Fs.files["index/bad"] = concat([start, "70\n6"])
  expect index.look_up("plain") == "5 123456" and index.look_up("padded") == "5 7"
  expect index.look_up("bad") == "index/bad: line 2: the ids aren't in ascending order"
}
