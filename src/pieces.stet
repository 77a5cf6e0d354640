// A list in the form that it's loaded in: a bitset for each piece of its text. The pieces can be
// read side by side, and a dense list takes a small fraction of the memory that its ids would.
import ./bitset { Bitset, members_of }
import ./list_parser
import ./model { common_ids, id_before, is_ascending }
import ./shape { Extent }
import ./text_model { is_cut, is_list, is_list_of }
import ./whitespace { count_line_feeds, word_end }

part proofs/pieces

// A piece's text and ids stay in a core's own cache while it's read. The runtime reads up to 256 KB
// in one system call, which leaves room to finish a word.
pub const piece_bytes = 255 * 1024

// No piece is empty, and the ids of each are above those of the one before.
pub type Pieces { pub readonly all: List<Bitset> }
  claim every piece in @all { piece.size > 0 }
  claim every at in 1..@all.size { @all[at - 1].last() < @all[at].first() }
  claim is_ascending(members_of(@all))

// The list's ids.
pub spec fn Pieces.members(self) -> [u32] { members_of(@all) }

pub fn Pieces.new() -> Pieces {
  claim result.members().size == 0

  Pieces { all: [] }
}

pub spec fn can_follow(ids: [u32], more: [u32]) -> Bool {
  ids.size == 0 or more.size == 0 or ids[ids.size - 1] <= more[0]
}

pub spec fn followed(ids: [u32], more: [u32]) -> [u32] {
  if more.size > 0 and ids.last() == more[0] { ids + more[1..] } else { ids + more }
}

// Adds a piece at the end, or returns false if its ids are out of order there. If it starts by
// repeating the last id so far, that counts once.
pub fn Pieces.add(edit self, take piece: Bitset) -> Bool {
  spec before = (old self).members()
  spec added = (old piece).members()
  claim result == can_follow(before, added)
  claim @members() == if result { followed(before, added) } else { before }

  if piece.size == 0 { return true }
  if @all.last()?.last() is some(last) {
    if piece.first() < last { return false }
    if piece.first() == last { return @add(piece.without_first()) }
  }

  @all.push(piece)
  true
}

// Adds a piece for the list's next stretch of text, which has only whole words. A mistake's line is
// counted from the start of that text. `ids` is scratch space.
pub fn Pieces.parse_more(edit self, text: [u8], edit ids: List<u32>) {
  spec before = (old self).members()
  claim if is_list(text) { is_list_of(text, ids) }
  claim succeeds == (is_list(text) and can_follow(before, ids))
  claim if succeeds { @members() == followed(before, ids) }

  if list_parser.scan(text, edit ids) and @add(Bitset.of(ids)) { return }
  fail list_parser.first_mistake(text, last_id: @all.last()?.last() else 0)
}

pub fn Pieces.extent(self) -> Extent {
  claim result.is_of(@members())

  proof bitset.size_of_parts(@all)
  proof if @all.size > 0 { bitset.ends_of_parts(@all) }
  first = @all.first()?.first() else return Extent.empty()
  Extent.between(first, @all[@all.size - 1].last(), @all.sum(piece => piece.size))
}

// The common ids of each of these pairs of pieces, one pair after another.
pub spec fn common_to_pairs(first: Pieces, second: Pieces, pairs: [(Size, Size)]) -> [u32] {
  decreases pairs.size

  (one, other) = pairs.last() else return []
  if one >= first.all.size or other >= second.all.size { return [] }
  common_to_pairs(first, second, pairs[..pairs.size - 1])
    + common_ids(first.all[one].members(), second.all[other].members())
}

pub spec fn are_pairs(first: Pieces, second: Pieces, pairs: [(Size, Size)]) -> Bool {
  every pair in pairs { pair.0 < first.all.size and pair.1 < second.all.size }
}

// Returns the positions of each two pieces whose ranges overlap, from the lowest ids to the
// highest.
pub fn overlaps(first: Pieces, second: Pieces) -> List<(Size, Size)> {
  // No common id is lost or repeated where pieces meet.
  claim are_pairs(first, second, result)
  claim common_to_pairs(first, second, result) == common_ids(first.members(), second.members())
  claim terminates

  var found = List<(Size, Size)>(), first_at: Size = 0, second_at: Size = 0
  while first.all.get(first_at) is some(one) and second.all.get(second_at) is some(other) {
    decreases first.all.size - first_at + second.all.size - second_at
    invariant first_at <= first.all.size
      and second_at <= second.all.size
      and are_pairs(first, second, found)
    invariant are_passed_common(
      common_to_pairs(first, second, found),
      first,
      first_at,
      second,
      second_at,
    )

    spec before = common_to_pairs(first, second, found)
    proof pass_piece(before, first, first_at, second, second_at)
    if one.first() <= other.last() and other.first() <= one.last() {
      found.push((first_at, second_at))
    }

    if one.last() <= other.last() { first_at += 1 } else { second_at += 1 }
  }

  proof all_passed(common_to_pairs(first, second, found), first, first_at, second, second_at)
  found
}

// Reads a list's whole text, about `piece_size` bytes at a time.
pub fn parse(text: [u8], piece_size: Size = piece_bytes) -> Pieces {
  require piece_size > 0
  claim succeeds == is_list(text)
  claim if succeeds { is_list_of(text, result.members()) }

  var list = Pieces(), ids = List<u32>(), rest = text
  while rest.size > 0 {
    spec done = text.size - rest.size

    invariant is_cut(text, done)
      and rest == text[done..]
      and is_list_of(text[..done], list.members())

    end = word_end(rest, piece_size)
    spec before = list.members()
    list.parse_more(rest[..end], edit ids) catch mistake {
      proof refuse_text(text, done, done + end, before, ids)
      fail mistake.after_lines(count_line_feeds(text[..text.size - rest.size]))
    }

    proof add_text(text, done, done + end, before, ids, list.members())
    rest = rest[end..]
  }

  list
}
