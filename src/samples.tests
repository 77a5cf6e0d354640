// Lists for the tests of several modules.
import ./postings { Postings }

// The ids may be in any order, and may repeat.
pub fn list_of(ids: [u32]) -> Postings {
  var list = Postings()
  for id in Set.of(ids).keys().sorted() { list.push(id) }
  list
}

// `size` ids that start at `first` and are `step` apart.
pub fn spaced(size: Size, step: Int, first: Int = 0) -> Postings {
  list_of(List.filled_by(size, index => u32(first + index * step)))
}
