// The steps that show that two lists can be intersected a piece at a time.
part of pieces

// How many ids the first `count` pieces have.
spec fn Pieces.size_of(self, count: Int) -> Int {
  if 0 <= count <= @all.size { members_of(@all[..count]).size } else { 0 }
}

spec fn highest_passed(first: Pieces, first_at: Int, second: Pieces, second_at: Int) -> Int {
  max(
    id_before(first.members(), first.size_of(first_at)),
    id_before(second.members(), second.size_of(second_at)),
  )
}

// Whether the answer so far has just the common ids that either list has passed.
spec fn are_passed_common(
  answer: [u32],
  first: Pieces,
  first_at: Int,
  second: Pieces,
  second_at: Int,
) -> Bool {
  opaque

  is_ascending(answer) and every id: u32 {
    answer.has(id)
      == (id <= highest_passed(first, first_at, second, second_at)
        and first.members().has(id)
        and second.members().has(id))
  }
}

// A piece has the list's ids from after the piece before it, up to its own last.
proof fn ids_of_piece(list: Pieces, at: Int) {
  spec ids = list.all[at].members()
  spec low = id_before(list.members(), list.size_of(at))

  require 0 <= at < list.all.size

  claim ids.size > 0 and id_before(list.members(), list.size_of(at + 1)) == ids[ids.size - 1]
  claim every id: u32 {
    ids.has(id) == (list.members().has(id) and low < id <= ids[ids.size - 1])
  }

  bitset.place_of_part(list.all, at)
}

proof fn pass_piece(answer: [u32], first: Pieces, first_at: Int, second: Pieces, second_at: Int) {
  spec one = first.all[first_at].members()
  spec other = second.all[second_at].members()
  spec added = common_ids(one, other)

  require 0 <= first_at < first.all.size, 0 <= second_at < second.all.size
  require are_passed_common(answer, first, first_at, second, second_at)

  claim if other[other.size - 1] < one[0] or one[one.size - 1] < other[0] { added.size == 0 }
  claim if one[one.size - 1] <= other[other.size - 1] {
    are_passed_common(answer + added, first, first_at + 1, second, second_at)
  } else {
    are_passed_common(answer + added, first, first_at, second, second_at + 1)
  }

  unfold are_passed_common(answer, first, first_at, second, second_at)
  unfold are_passed_common(answer + added, first, first_at + 1, second, second_at)
  unfold are_passed_common(answer + added, first, first_at, second, second_at + 1)
  ids_of_piece(first, first_at)
  ids_of_piece(second, second_at)
  prove added.size == 0 or added.has(added[0])
  model.join_ascending(answer, added)
}

proof fn all_passed(answer: [u32], first: Pieces, first_at: Int, second: Pieces, second_at: Int) {
  require first_at == first.all.size or second_at == second.all.size
  require are_passed_common(answer, first, first_at, second, second_at)
  claim answer == common_ids(first.members(), second.members())

  model.only_intersection(answer, first.members(), second.members())
}

// Adding the ids of the next stretch of text gives the ids of all the text so far.
pub proof fn add_text(text: [u8], from: Int, to: Int, ids: [u32], more: [u32], both: [u32]) {
  require from <= to <= text.size, is_cut(text, from)
  require is_list_of(text[..from], ids), is_list_of(text[from..to], more)
  require can_follow(ids, more), both == followed(ids, more), is_ascending(both)
  claim is_list_of(text[..to], both)

  numbers = text_model.numbers_in(text[..from])
  more_numbers = text_model.numbers_in(text[from..to])
  text_model.read_more(text, from, to)
  text_model.join_numbers(ids, numbers, more, more_numbers)
}

pub proof fn refuse_text(text: [u8], from: Int, to: Int, ids: [u32], more: [u32]) {
  require from <= to, is_cut(text, from), is_cut(text, to), is_list_of(text[..from], ids)
  require not is_list(text[from..to])
    or is_list_of(text[from..to], more) and not can_follow(ids, more)
  claim not is_list(text)

  text_model.part_of_list(text, from, to)
  text_model.read_more(text, from, to)
}
