// Loads the lists that a command line names. A file or a pipe that's named several times is read
// once. That saves time, and a pipe would have nothing left to give.
import cli
import io
import ./failure
import ./list_file
import ./list_parser { InvalidList }
import ./pieces { Pieces }

// Returns the lists, and each file's position among them.
pub fn load(files: [cli.File]) -> (List<Pieces>, List<Size>) {
  // There can be too many files to keep them all open, or to compare each with every other. So a
  // first look finds the names that are worth comparing.
  inodes = files.map(file => stat_of(file)?.inode)
  alike = List.filled_by(files.size, at => Size(at)).group_by(at => inodes[at])

  var lists = List<Pieces>(), positions = Map<Size, Size>()
  for at, file in files {
    if positions.has(at) { continue }
    (list, same) = load_one(files, at, alike[inodes[at]]) catch e {
      match e {
        io.Error(error) => fail failure.unreadable(error)
        InvalidList(mistake) => fail failure.bad_input(mistake.message(file.text()))
      }
    }

    for name in [at] + same { positions[name] = lists.size }
    lists.push(list)
  }

  (lists, List.filled_by(files.size, at => positions[at]))
}

// Returns the list of the file at `at`, and the later positions in `alike` that name the same file
// or pipe. They're compared while it's open, since a new file can get the inode of one that has
// gone.
fn load_one(files: [cli.File], at: Size, alike: [Size]) -> (Pieces, List<Size>) {
  file = io.open(files[at].path())
  opened = file.stat()

  // Another list can be typed at a terminal each time that it's read.
  if opened.kind is :char_device { return (list_file.read(file), []) }
  same = alike.filter(other => other > at and leads_to(files[other], opened))
  (list_file.read(file), same)
}

fn leads_to(file: cli.File, opened: io.Stat) -> Bool {
  stat_of(file) is some(named) and named.is_same_file(opened)
}

// Describes what has this name now, if it can be looked at.
fn stat_of(file: cli.File) -> io.Stat? {
  io.stat(file.path()) catch _ { none }
}
