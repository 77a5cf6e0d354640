// A folder that has a list for each word, and a subfolder of lists for each field. A list is read
// when it's first needed, and then kept.
import file_details
import io
import system { FileKind }
import unix { Metadata }
import ./list_file
import ./list_parser { InvalidList }
import ./postings { Postings }
import ./text_model { is_list_of }

// What a word turned out to have. A bad list holds the message for the user.
pub type Entry = list(Frozen<Postings>) | bad(Text)

// The latest listing of each folder that has needed one, by the folder's name.
type Listings { by_folder: Map<Text, Set<Text>> = Map() }

// `folder` is the one that `path` named at first, and `opened` describes it as it was then. All the
// words that have no file share `empty`.
pub type Index {
  path: Path,
  folder: io.Folder,
  opened: Metadata,
  pub readonly entries: Map<List<u8>, Entry>,
  empty: Frozen<Postings>,
  listings: Listings,
}

pub fn Index.open(path: Path) -> Index {
  folder = io.Folder.open_to_read(path)
  Index {
    path,
    opened: file_details.metadata_of(folder),
    folder,
    entries: Map(),
    empty: Frozen.of(Postings.of([])),
    listings: Listings {},
  }
}

// Gives the word an entry, unless it has one.
pub fn Index.load(edit self, word: [u8]) {
  // What one query has loaded is never changed by another.
  claim @entries.has(word)
  claim every other, entry in old @entries {
    @entries.has(other) and identical(@entries[other], entry)
  }

  // A file is only opened by `open_file`, for this word.
  claim never uses files except [
    Index.open_file,
    file_details.metadata,
    io.File.stat,
    io.File.size,
    io.File.read_at,
    io.File.read_all,
    io.File.read_with,
  ]

  claim before Index.open_file(index, name) {
    index.folder.name == (old @folder).name and name == system.decode_file_name(word)
  }

  if @entries.has(word) { return }
  entry = @read(system.decode_file_name(word)) catch e { :bad("{e.unquoted()}") }
  @entries[copy word] = entry
}

fn Index.read(edit self, name: Str) -> Entry {
  // If the word has a file and nothing changes it meanwhile, these are its ids.
  claim never uses files except [files.read]
  claim every contents: List<u8> {
    if succeeds and result is :list(list) {
      every io.Folder.open(folder, opened) returned _ {
        if io.holds(folder.name_of(opened), contents) { is_list_of(contents, list.value.ids()) }
      }
    }
  }

  file = @open_file(name) else return @without_file()
  pieces = list_file.read(file) catch InvalidList(e) { return :bad(e.message(file.name)) }
  :list(Frozen.of(Postings.of_pieces(pieces)))
}

// The entry of a word whose file has just been looked for. If the index has gone, the file may have
// gone with it.
fn Index.without_file(self) -> Entry {
  if @is_in_place() { return :list(@empty) }
  :bad("{@folder.name}: the index was replaced or removed")
}

// Whether `path` still names the folder. No other can be taken for it while it's open. But a path
// such as `.` still leads to one that's been removed, so that's compared too.
fn Index.is_in_place(self) -> Bool {
  named = file_details.metadata(@path, follow: true) else return false
  named.is_same_file(@opened) and is_removed(named) == is_removed(@opened)
}

fn is_removed(folder: Metadata) -> Bool { folder.links == 0 }

// Opens the list that has the word's whole name, or else, for `title:cat`, `cat` in `title`.
fn Index.open_file(edit self, name: Str) -> io.File? {
  claim never uses files except [
    io.Folder.stat,
    io.Folder.exists,
    io.Folder.list_names,
    io.Folder.subfolder,
    io.Folder.open,
  ]

  // The only file that's opened has the word's name in the index's folder, or the name after its
  // first colon in the subfolder that's named before it. No name has a slash.
  claim before io.Folder.subfolder(folder, field) {
    folder.name == (old @folder).name
      and field == name.cut(':').0
      and name.has(':')
      and not field.has('/')
  }

  claim before io.Folder.open(folder, opened) {
    not opened.has('/')
      and if io.Folder.subfolder called {
        name.cut(':').1 == opened
          and any io.Folder.subfolder returned subfolder { folder.name == subfolder.name }
      } else {
        folder.name == (old @folder).name and opened == name
      }
  }

  // A field is only tried once the folder is found to have no list of the whole name.
  claim before io.Folder.subfolder(_, _) {
    any Listings.finds(_, folder, sought, kind) returned false {
      folder.name == (old @folder).name and sought == name and kind is :file
    }
  }

  // A word with no colon never looks in a subfolder, by its handle or by a path.
  claim if not name.has(':') { io.Folder.subfolder never called }
  claim before Listings.finds(_, folder, sought, _) {
    name.has(':') or (folder.name == (old @folder).name and sought == name and not name.has('/'))
  }

  if name.has('/') { return none }
  if @listings.finds(@folder, name, :file) { return @folder.open(name) }

  (field, some(rest)) = name.cut(':') else return none
  if field.is_empty() or rest.is_empty() { return none }
  if not @listings.finds(@folder, field, :folder) { return none }

  // It isn't kept open, since an index can have more fields than a process has handles.
  subfolder = @folder.subfolder(field)
  if @listings.finds(subfolder, rest, :file) { subfolder.open(rest) } else { none }
}

// Whether the folder has something of this kind under exactly this name. A link doesn't count,
// since it can lead anywhere.
fn Listings.finds(edit self, folder: io.Folder, name: Str, kind: FileKind) -> Bool {
  // No file can have a name that's invalid, such as `..` or one that's too long.
  stat = folder.stat(name) catch io.Error { reason: :invalid, .. } { none }
  if stat?.kind != kind { return false }

  // A disk that ignores case also finds `dog` by the name `Dog`. Only a listing can tell, but that
  // takes too long to do for every word.
  if not (folder.exists(name.lower_ascii()) and folder.exists(name.upper_ascii())) { return true }
  edit names = @by_folder.get_or_insert(folder.name, Set())
  if not names.has(name) { names = Set.of(folder.list_names()) }
  names.has(name)
}
