// Checks that the methods agree on pairs of lists, and then times them.
import parallel
import extra/timing
import ./intersection { Method }
import ./pieces { Pieces }
import ./postings { Postings }
import ./shape { Extent, Positive, Shape }
import ./timings { Cell, Row }

// The methods take turns, so that a busy moment slows them all, and the median round counts.
const rounds = 9

// The lists are shared, since one long list is often paired with many short ones.
pub data Pair { first: Frozen<Postings>, second: Frozen<Postings> }

// `method` returned another list than the merge did, for lists of these sizes.
pub data Disagreement { method: Method, first_size: Size, second_size: Size }

fn check_agreement(pair: Pair, intersect: pure fn(Method) -> List<u32>) {
  answers = parallel.map(Method.all, intersect)
  for at, method in Method.all {
    if method is not :merge and answers[at] != answers[Int(Method.merge)] {
      fail Disagreement {
        method,
        first_size: pair.first.value.size(),
        second_size: pair.second.value.size(),
      }
    }
  }
}

// Pairs are timed together if their ratios and their spacings round down to the same powers of two.
// Returns none for a pair with an empty list.
fn group_of(first: Extent, second: Extent) -> Shape? {
  claim match shape.of_pair(first, second) {
    some(pair) => result is some(group)
      and rounds_down_to(pair.ratio, group.ratio)
      and rounds_down_to(pair.spacing, group.spacing)
    none => result is none
  }

  exact = try shape.of_pair(first, second)
  Shape { ratio: power_of_two_at_most(exact.ratio), spacing: power_of_two_at_most(exact.spacing) }
}

pub fn Pair.group(self) -> Shape? { group_of(@first.value.extent(), @second.value.extent()) }

spec fn rounds_down_to(number: Int, power: Int) -> Bool {
  power <= number < 2 * power and any exponent in 0..63 { power == 1 << exponent }
}

fn power_of_two_at_most(number: Positive) -> Int {
  claim rounds_down_to(number, result)

  1 << (u64(number).bit_width() - 1)
}

fn time_group(pairs: [Pair], ratio: Int, time_per_method: Duration) -> Cell {
  require pairs.size > 0

  var room: Size = 0
  for pair in pairs {
    room = max(room, min(pair.first.value.size(), pair.second.value.size()))
  }

  var out = List.filled(room, u32(0))

  inputs = timing.inputs(pairs)
  report = timing.run(timing.Options { time_per_case: time_per_method, rounds }, (edit bench) => {
    for method in Method.all {
      bench.time(
        method.name,
        inputs,
        pair => intersection.intersect_into(method, pair.first.value, pair.second.value, edit out),
      )
    }
  })

  Cell {
    ratio,
    merge_ns: median_ns(report, :merge),
    gallop_ns: median_ns(report, :gallop),
    bitset_ns: median_ns(report, :bitset),
  }
}

fn median_ns(report: timing.Report, method: Method) -> Int {
  timed = report.get(method.name) else panic("every method was timed")
  timed.median().round().to_int() else panic("a time is finite")
}

// Checks every pair, and times those that have a size ratio. The rows are in order of spacing.
pub fn measure(pairs: [Pair], time_per_method: Duration) -> List<Row> {
  var cells = Map<Shape, Cell>()
  for group, members in pairs.group_by(pair => pair.group()) {
    measure_group(group, members, time_per_method, edit cells)
  }

  rows_of(cells)
}

// The same, for pairs of positions in `lists`. A list's ids take many times the memory of its
// pieces, so they're only kept while a group that needs them is timed.
pub fn measure_pieces(
  lists: [Pieces],
  pairs: [(Size, Size)],
  time_per_method: Duration,
) -> List<Row> {
  extents = lists.map(list => list.extent())
  var groups =
    pairs.group_by(((first, second)) => group_of(extents[first], extents[second])).entry_list()

  // Groups that have the same longest list follow each other, so that it's unpacked once.
  groups.sort_by(group => lists_in(group.value).map(at => (extents[at].size, at)).max() else (0, 0))

  var cells = Map<Shape, Cell>(), ready = Map<Size, Frozen<Postings>>()
  for group in groups {
    needed = lists_in(group.value)
    ready.retain((at, _) => needed.has(at))
    missing = needed.keys().filter(at => not ready.has(at))
    for k, list in take parallel.map(missing, at => Postings.of_pieces(lists[at])) {
      ready[missing[k]] = Frozen.of(list)
    }

    members = group.value.map(((first, second)) => Pair {
      first: ready.get(first) else panic("it was just unpacked"),
      second: ready.get(second) else panic("it was just unpacked"),
    })

    measure_group(group.key, members, time_per_method, edit cells)
  }

  rows_of(cells)
}

fn lists_in(pairs: [(Size, Size)]) -> Set<Size> {
  var lists = Set<Size>()
  for (first, second) in pairs { lists.extend([first, second]) }
  lists
}

// Nothing else runs while a group is timed. Timing a group on each core made the methods take about
// half as long again, and changed which of them won.
fn measure_group(
  group: Shape?,
  members: [Pair],
  time_per_method: Duration,
  edit cells: Map<Shape, Cell>,
) {
  // Every pair is checked, and nothing is timed until they've all passed.
  claim if succeeds {
    every pair in members { check_agreement(pair, _) returned _ }
  }

  claim before time_group(timed, _, _) {
    every pair in timed { check_agreement(pair, _) returned _ }
  }

  for pair in members {
    check_agreement(
      pair,
      method => intersection.intersect(method, pair.first.value, pair.second.value),
    )
  }

  if group is some(rounded) {
    cells[rounded] = time_group(members, rounded.ratio, time_per_method)
  }
}

// The report goes by spacing, and then by ratio.
fn rows_of(cells: Map<Shape, Cell>) -> List<Row> {
  cells.entry_list()
    .sorted_by(entry => (entry.key.spacing, entry.key.ratio))
    .chunks_by(entry => entry.key.spacing)
    .map(row => Row { spacing: row[0].key.spacing, cells: row.map(entry => entry.value) })
}
