// The ids that match a query so far.
import ./bitset { Bitset }
import ./bitset_and
import ./id_list { IdList }
import ./intersection { Method }
import ./model { is_ascending, is_intersection, is_selection }
import ./postings { Postings }
import ./merge_gallop
import ./shape { Extent }

// Above this size ratio, galloping through a very sparse list is quicker than walking its bitset.
const max_walking_ratio = 512

// They stay in the form that the last step gave, and are only converted if the next needs another.
pub type Matches = whole(Frozen<Postings>) | listed(IdList) | packed(Bitset)

pub spec fn Matches.members(self) -> [u32] {
  claim is_ascending(result)

  match self {
    :whole(postings) => postings.value.list.ids
    :listed(list) => list.ids
    :packed(bits) => bits.members()
  }
}

pub fn Matches.extent(self) -> Extent {
  claim result.is_of(@members())

  match self {
    :whole(postings) => postings.value.extent()
    :listed(list) => list.extent()
    :packed(bits) => bits.extent()
  }
}

pub fn Matches.size(self) -> Size { @extent().size }

pub fn Matches.first_ids(self, count: Size) -> List<u32> {
  require count <= @size()
  claim result == @members()[..count]

  if self is :packed(bits) {
    bits.first_ids(count)
  } else {
    @with_list(list => copy list.ids[..count])
  }
}

inline fn Matches.with_list<R: Owned>(self, use: fn(IdList) -> R) -> R {
  match self {
    :whole(postings) => use(postings.value.list)
    :listed(list) => use(list)
    :packed(bits) => use(IdList.of(bits.ids()))
  }
}

inline fn Matches.with_bits<R: Owned>(self, use: fn(Bitset) -> R) -> R {
  match self {
    :whole(postings) => use(postings.value.bits)
    :listed(list) => use(Bitset.of(list.ids))
    :packed(bits) => use(bits)
  }
}

// As in `intersection.runs_only`, but a step has its own two ways to AND.
pub spec fn runs_only(method: Method) -> Bool {
  has_anded = bitset_and.common called or bitset_and.select_ids called
  if method is :bitset {
    has_anded and merge_gallop.merge never called and merge_gallop.gallop never called
  } else {
    intersection.runs_only(method) and not has_anded
  }
}

// Returns the matches that are also in `other`.
pub fn Matches.within(self, method: Method, other: Postings) -> Matches {
  claim is_intersection(result.members(), @members(), other.ids())
  claim runs_only(method)

  if method is not :bitset {
    :listed(IdList.of(@with_list(list => intersection.intersect_lists(method, list, other.list))))
  } else if self is :listed(list) and other.bits.is_direct() {
    :listed(IdList.of(bitset_and.select_ids(list.ids, other.bits, keeps_common: true)))
  } else {
    :packed(@with_bits(bits => bitset_and.common(bits, other.bits)))
  }
}

// Returns the matches that aren't in `other`.
pub fn Matches.without(self, other: Postings) -> Matches {
  claim is_selection(result.members(), @members(), other.ids(), false)

  // A bitset that isn't direct is walked from its start, and most of that would be wasted.
  if not other.bits.is_direct() and other.size() / max_walking_ratio > @size() {
    return @within(:gallop, other).with_bits(common => @without_bits(common))
  }

  @without_bits(other.bits)
}

fn Matches.without_bits(self, other: Bitset) -> Matches {
  claim is_selection(result.members(), @members(), other.members(), false)

  if self is :listed(list) and other.is_direct() {
    :listed(IdList.of(bitset_and.select_ids(list.ids, other, keeps_common: false)))
  } else {
    :packed(@with_bits(bits => bitset_and.difference(bits, other)))
  }
}
