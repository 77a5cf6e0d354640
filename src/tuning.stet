// Checks that the methods agree on pairs of lists, and then times them.
import extra/timing
import ./intersection { Method }
import ./postings { Postings }
import ./shape { Shape }
import ./timings { Cell, Row }

// The methods take turns, so that a busy moment slows them all, and the median round counts.
const rounds = 9

// The lists are shared, since one long list is often paired with many short ones.
pub data Pair { first: Frozen<Postings>, second: Frozen<Postings> }

// `method` returned another list than the merge did, for lists of these sizes.
pub data Disagreement { method: Method, first_size: Size, second_size: Size }

fn check_agreement(pair: Pair, intersect: fn(Method) -> List<u32>) {
  merged = intersect(:merge)
  for method in Method.all {
    if method is not :merge and intersect(method) != merged {
      fail Disagreement {
        method,
        first_size: pair.first.value.size(),
        second_size: pair.second.value.size(),
      }
    }
  }
}

// Pairs are timed together if their ratios and their spacings round down to the same powers of two.
// Returns none for a pair with an empty list.
pub fn Pair.group(self) -> Shape? {
  exact = try shape.of_pair(@first.value.extent(), @second.value.extent())
  Shape { ratio: power_of_two_at_most(exact.ratio), spacing: power_of_two_at_most(exact.spacing) }
}

fn power_of_two_at_most(number: Int) -> Int { 1 << (u64(number).bit_width() - 1) }

fn time_group(pairs: [Pair], ratio: Int, time_per_method: Duration) -> Cell {
  require pairs.size > 0

  var room: Size = 0
  for pair in pairs {
    room = max(room, min(pair.first.value.size(), pair.second.value.size()))
  }

  var out = List.filled(room, u32(0))

  inputs = timing.inputs(pairs)
  report = timing.run(timing.Options { time_per_case: time_per_method, rounds }, (edit bench) => {
    for method in Method.all {
      bench.time(
        method.name,
        inputs,
        pair => intersection.intersect_into(method, pair.first.value, pair.second.value, edit out),
      )
    }
  })

  Cell {
    ratio,
    merge_ns: median_ns(report, :merge),
    gallop_ns: median_ns(report, :gallop),
    bitset_ns: median_ns(report, :bitset),
  }
}

fn median_ns(report: timing.Report, method: Method) -> Int {
  timed = report.get(method.name) else panic("every method was timed")
  timed.median().round().to_int() else panic("a time is finite")
}

// Checks every pair, and times those that have a size ratio. The rows are in order of spacing.
pub fn measure(pairs: [Pair], time_per_method: Duration) -> List<Row> {
  var groups = Map<(Int, Int), List<Pair>>()
  for pair in pairs {
    check_agreement(
      pair,
      method => intersection.intersect(method, pair.first.value, pair.second.value),
    )
    group = pair.group() else continue
    groups.get_or_insert((group.spacing, group.ratio), []).push(pair)
  }

  var cells_by_spacing = Map<Int, List<Cell>>()
  for (spacing, ratio) in groups.keys().sorted() {
    members = groups.get((spacing, ratio)) else panic("the key came from this map")
    cells_by_spacing.get_or_insert(spacing, []).push(time_group(members, ratio, time_per_method))
  }

  cells_by_spacing.map((spacing, cells) => Row { spacing, cells })
}
