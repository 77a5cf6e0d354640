// A folder that has a list for each word. A list is read when it's first needed, and then kept.
import io
import system { FileKind }
import ./list_file
import ./list_text { InvalidList }
import ./postings { Postings }
import ./text_model { is_list_of }

// What a word turned out to have. A bad list holds the message for the user.
pub type Entry = list(Frozen<Postings>) | bad(Text)

// The latest listing of each folder that has needed one, by the folder's name.
type Listings { by_folder: Map<Text, Set<Text>> = Map() }

// All the words that have no file share `empty`.
pub type Index {
  folder: io.Folder,
  pub readonly entries: Map<List<u8>, Entry>,
  empty: Frozen<Postings>,
  listings: Listings,
}

pub fn Index.open(path: Path) -> Index {
  Index {
    folder: io.Folder.open_to_read(path),
    entries: Map(),
    empty: Frozen.of(Postings.of([])),
    listings: Listings {},
  }
}

// Gives the word an entry, unless it has one.
pub fn Index.load(edit self, word: [u8]) {
  // What one query has loaded is never changed by another.
  claim @entries.has(word)
  claim every other, entry in old @entries {
    @entries.has(other) and identical(@entries[other], entry)
  }

  // The only file that's opened has the word's name, which has no slash, in the index's folder.
  claim never uses files except [
    io.Folder.stat,
    io.Folder.exists,
    io.Folder.list_names,
    io.Folder.open,
    io.File.size,
    io.File.read_at,
    io.File.read_all,
    io.File.fail_if_changed,
  ]

  claim before io.Folder.open(folder, opened) {
    folder.name == (old @folder).name
      and opened == system.decode_file_name(word)
      and not opened.has('/')
  }

  if @entries.has(word) { return }
  name = system.decode_file_name(word)
  entry: Entry = :list(@read(name)) catch e {
    :bad(match e {
      io.Error(error) => "{error.unquoted()}"
      InvalidList(invalid) => invalid.message(@folder.name_of(name))
    })
  }

  @entries[copy word] = entry
}

fn Index.read(edit self, name: Str) -> Frozen<Postings> {
  // If there's such a file and nothing changes it meanwhile, these are its ids.
  claim never uses files except [files.read]
  claim every contents: List<u8> {
    if succeeds and io.Folder.open called and io.holds((old @folder).name_of(name), contents) {
      is_list_of(contents, result.value.ids())
    }
  }

  if name.has('/') or not @listings.finds(@folder, name, :file) { return @empty }
  Frozen.of(Postings.of_pieces(list_file.read_opened(@folder.open(name))))
}

// Whether the folder has something of this kind under exactly this name. A link doesn't count,
// since it can lead anywhere.
fn Listings.finds(edit self, folder: io.Folder, name: Str, kind: FileKind) -> Bool {
  // No file can have a name that's invalid, such as `..` or one that's too long.
  stat = folder.stat(name) catch io.Error { reason: :invalid, .. } { none }
  if stat?.kind != kind { return false }

  // A disk that ignores case also finds `dog` by the name `Dog`. Only a listing can tell, but that
  // takes too long to do for every word.
  if not (folder.exists(name.lower_ascii()) and folder.exists(name.upper_ascii())) { return true }
  edit names = @by_folder.get_or_insert(folder.name, Set())
  if not names.has(name) { names = Set.of(folder.list_names()) }
  names.has(name)
}
