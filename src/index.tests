import file_details
import system { FakeDisk }
import ./pieces { piece_bytes }

with Fs, Disk, FileInfo, FileControl = FakeDisk.new()

fn sample_index() -> Index {
  for (path, text) in [("index/dog", "3 6"), ("index/sub/cat", "2"), ("secret", "7")] {
    Fs.files[path] = copy text.bytes
  }

  Index.open("index")
}

// Returns the word's ids, or the message for its bad list.
fn Index.look_up(edit self, word: [u8]) -> Text {
  @load(word)
  match @entries.get(word) else panic("it was just loaded") {
    :list(list) => list.value.ids().map(id => "{id}").join(" ")
    :bad(message) => message
  }
}

test "a word's list is the file of that name" {
  var index = sample_index()
  Fs.files["index/.net"] = concat(["5"])
  Fs.files["index/404"] = concat(["4"])
  Fs.files["index/" + system.decode_file_name([0xe9])] = concat(["9"])
  expect index.look_up("dog") == "3 6" and index.look_up(".net") == "5"
  expect index.look_up("404") == "4" and index.look_up([0xe9]) == "9"
}

test "any other word has an empty list" {
  var index = sample_index()
  for word in ["owl", "sub", "sub/cat", "./dog", "dog/", ".", "..", "../secret", "/here/secret"] {
    expect index.look_up(word) == ""
  }

  for word in ["dog\0", "dog\r", "..\\secret", "x".repeat(300)[..], "x".repeat(5000)[..]] {
    expect index.look_up(word) == ""
  }
}

test "a link is never followed" {
  var index = sample_index()
  file_details.make_symlink(each("../secret", "sub/cat", "dog", "link", "nothing"), "index/link")
  expect index.look_up("link") == ""
}

test "case matters, even on a disk that ignores it" {
  Fs.ignores_case = each(false, true)
  var index = sample_index()
  expect index.look_up("Dog") == "" and index.look_up("dog") == "3 6"
  Fs.files["index/Éa"] = concat(["1"])
  expect index.look_up("ÉA") == "" and index.look_up("Éa") == "1"
}

test "a list is read when it's first named, and is then kept" {
  var index = sample_index()
  Fs.files["index/late"] = concat(["1"])
  Fs.files["index/bad"] = concat(["x"])
  words = ["dog", "late", "owl", "bad"]
  before = words.map(word => index.look_up(word))
  expect before == ["3 6", "1", "", "index/bad: line 1: expected an id from 0 to 4294967295"]
  for word in words { Fs.files["index/{word}"] = concat(["8"]) }
  expect words.map(word => index.look_up(word)) == before
}

test "a list that can't be read is a bad one, and not an empty one" {
  var index = sample_index()
  Fs.denied = ["index/dog"]
  expect index.look_up("dog") == "index/dog: access is denied"
}

test "a long list is read in order if it can't be read in pieces" {
  var index = sample_index()
  start = "5" + " ".repeat(piece_bytes - 4)
  Fs.files["index/plain"] = concat([start, "123456"])
  Fs.files["index/padded"] = concat([start, "0".repeat(100), "7"])
  Fs.files["index/bad"] = concat([start, "70\n6"])
  expect index.look_up("plain") == "5 123456" and index.look_up("padded") == "5 7"
  expect index.look_up("bad") == "index/bad: line 2: the ids aren't in ascending order"
}

test "a field's list is the file after the first colon, in the subfolder before it" {
  var index = sample_index()
  for (path, text) in [("sub/12:30", "4"), ("sub:12/30", "5"), ("sub/:", "6"), ("2027/01", "8")] {
    Fs.files["index/{path}"] = copy text.bytes
  }

  latin = system.decode_file_name([0xe9])
  Fs.files["index/{latin}/{latin}"] = concat(["9"])
  expect index.look_up("sub:cat") == "2" and index.look_up("cat") == ""
  expect index.look_up("sub:12:30") == "4" and index.look_up("sub::") == "6"
  expect index.look_up("2027:01") == "8" and index.look_up([0xe9, ':', 0xe9]) == "9"
}

test "a list with the whole word's name comes first, even if it's empty or bad" {
  var index = sample_index()
  for name in ["own", "empty", "damaged", "denied"] { Fs.files["index/sub/{name}"] = concat(["1"]) }
  for (name, text) in [("own", "5"), ("empty", ""), ("damaged", "5 4"), ("denied", "5")] {
    Fs.files["index/sub:{name}"] = copy text.bytes
  }

  file_details.chmod("index/sub:denied", 0)
  file_details.chmod("index/sub", each(0o755, 0))
  expect index.look_up("sub:own") == "5" and index.look_up("sub:empty") == ""
  expect index.look_up("sub:damaged")
    == "index/sub:damaged: line 1: the ids aren't in ascending order"
  expect index.look_up("sub:denied") == "index/sub:denied: access is denied"
}

test "a folder, a link or a pipe with the whole word's name doesn't hide the field's list" {
  var index = sample_index()
  match each("folder", "link", "pipe") {
    "folder" => io.make_folders("index/sub:cat")
    "link" => file_details.make_symlink("dog", "index/sub:cat")
    else => file_details.make_pipe("index/sub:cat", 0o644)
  }

  expect index.look_up("sub:cat") == "2"
}

test "a field and its file can each have the longest name" {
  var index = sample_index()
  long = "x".repeat(255)
  Fs.files["index/{long}/{long}"] = concat(["1"])
  expect index.look_up("{long}:{long}") == "1"
  expect index.look_up("{long}x:{long}") == "" and index.look_up("{long}:{long}x") == ""
}

test "any other word with a colon has an empty list" {
  var index = sample_index()
  Fs.files["index/sub/deep/cat"] = concat(["4"])
  for word in [
    "sub:owl", "sub:dog", "owl:cat", "dog:dog", "sub:", ":dog", ":", "sub:deep", "sub:deep:cat",
    "sub:deep/cat", "sub/deep:cat", "sub/:cat", "sub:/cat", ".:dog", "..:secret", "/here:secret",
    "sub:.", "sub:..", "sub:../dog", "sub:../../secret", "sub\0:cat", "sub:cat\0",
  ] {
    expect index.look_up(word) == ""
  }
}

test "a link is neither a field nor a field's list" {
  var index = sample_index()
  file_details.make_symlink(each("..", ".", "sub", "link", "nothing"), "index/link")
  file_details.make_symlink(each("../../secret", "../dog", "cat"), "index/sub/link")
  for word in ["link:secret", "link:dog", "link:cat", "sub:link"] {
    expect index.look_up(word) == ""
  }
}

test "case matters in both parts, even on a disk that ignores it" {
  Fs.ignores_case = each(false, true)
  var index = sample_index()
  for path in ["sub/Dog", "other/Cat", "Sub:dog"] { Fs.files["index/{path}"] = concat(["1"]) }

  // Each name is also spelled the other way in a folder that's been listed before.
  expect index.look_up("dog") == "3 6" and index.look_up("sub:dog") == ""
  expect index.look_up("sub:Dog") == "1" and index.look_up("Dog") == ""
  expect index.look_up("sub:cat") == "2" and index.look_up("other:cat") == ""
  expect index.look_up("other:Cat") == "1" and index.look_up("sub:Cat") == ""
  expect index.look_up("Sub:cat") == ""
}

test "a field's list is read when it's first named, and is then kept" {
  var index = sample_index()
  expect index.look_up("sub:cat") == "2" and index.look_up("new:owl") == ""
  for path in ["sub/cat", "sub:cat", "sub/late", "new/owl", "new/late"] {
    Fs.files["index/{path}"] = concat(["8"])
  }

  expect index.look_up("sub:cat") == "2" and index.look_up("new:owl") == ""
  expect index.look_up("sub:late") == "8" and index.look_up("new:late") == "8"
  expect Fs.open_count() == 1 and index.entries.size == 4
}

test "a field's list is bad if it's damaged or can't be read" {
  var index = sample_index()
  Fs.files["index/sub/bad"] = concat(["5\n4\n"])
  file_details.chmod("index/sub/cat", 0)
  expect index.look_up("sub:bad") == "index/sub/bad: line 2: the ids aren't in ascending order"
  expect index.look_up("sub:cat") == "index/sub/cat: access is denied"
}

test "a subfolder that can't be read spoils its own lists, and no others" {
  var index = sample_index()
  mode = each(0, 0o111, 0o444)
  file_details.chmod("index/sub", mode)
  for name in ["cat", "owl"] {
    // With the last mode it can be opened, but nothing in it can be looked at.
    path = if mode == 0o444 { "index/sub/{name}" } else { "index/sub" }
    expect index.look_up("sub:{name}") == "{path}: access is denied"
  }

  for word in ["sub", "cat", "sub:"] { expect index.look_up(word) == "" }
  expect index.look_up("dog") == "3 6"
}

// What can happen to an index during a search.
type Event = ask(u8) | move_away | put_back | put_another | put_file | lose_a_list | remove_opened

const lists: List<(Text, Text)> = [("dog", "3 6"), ("404", "4"), ("sub/cat", "2"), ("a:b", "5")]
const words_with_no_list: List<Text> = ["owl", "sub", "sub:owl", "owl:cat", "sub:", "a/b", ".."]

// `folder` is where the opened one is now, and `left` has the ids of the words that are still in
// it.
test "whatever becomes of the folder, a word has its list there, or is empty only if it's in place" (
  is_link: Bool,
  events: List<Event>,
) {
  home: Path = if is_link { "first" } else { "index" }
  var folder: Path? = home, is_in_place = true, left = Map<Text, Text>(), known = Map<Text, Text>()
  for (path, ids) in lists {
    Fs.files["{home.display()}/{path}"] = copy ids.bytes
    left[path.replace("/", ":")] = ids
  }

  if is_link { file_details.make_symlink("first", "index") }
  words = left.keys() + words_with_no_list
  var index = Index.open("index")
  for event in events {
    match event {
      :ask(number) => {
        word = words[number % words.size]
        otherwise = if is_in_place { "" } else { "index: the index was replaced or removed" }
        expect index.look_up(word) == known.get_or_insert(word, left.get(word) else otherwise)
      }
      :move_away => if is_in_place {
        io.rename("index", "away")
        if not is_link { folder = "away" }
        is_in_place = false
      }
      :put_back => if not is_in_place and folder is not none {
        io.remove_tree("index")
        io.rename("away", "index")
        (folder, is_in_place) = (home, true)
      }
      :put_another => if io.stat_no_follow("index") is none {
        if is_link { file_details.make_symlink("second", "index") }
        other = if is_link { "second" } else { "index" }
        for path in ["dog", "owl", "sub/cat"] { Fs.files["{other}/{path}"] = concat(["9"]) }
      }
      :put_file => if io.stat_no_follow("index") is none { io.save("index", "9") }
      :lose_a_list => if folder is some(path) {
        io.remove("{path}/sub/cat")
        _ = left.swap_remove("sub:cat")
      }
      :remove_opened => if folder is some(path) {
        io.remove_tree(path)
        (folder, is_in_place, left) = (none, false, Map())
      }
    }
  }
}
