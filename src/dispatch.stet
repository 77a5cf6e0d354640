// The dispatch table, which says what method to use for each size ratio and density.
//
// A band or a range only says where it starts. It runs up to the start of the next, and the last
// has no end. So a table that starts at 1 and ascends can't have a gap or an overlap.
import json { Json }
import ./intersection { Method }
import ./shape { Extent, Shape }

pub data Range { from_ratio: Int, method: Method }

pub data Band { from_spacing: Int, ranges: List<Range> }
  where ranges.size > 0 and ranges[0].from_ratio == 1, "the first from_ratio must be 1",
    every at in 1..ranges.size { ranges[at - 1].from_ratio < ranges[at].from_ratio },
    "each from_ratio must be above the one before"

pub data Table { bands: List<Band> }
  where bands.size > 0 and bands[0].from_spacing == 1, "the first from_spacing must be 1",
    every at in 1..bands.size { bands[at - 1].from_spacing < bands[at].from_spacing },
    "each from_spacing must be above the one before"

pub Table is Json { is_saved = true }

pub spec fn Band.covers(self, at: Int, ratio: Int) -> Bool {
  0 <= at < @ranges.size
    and @ranges[at].from_ratio <= ratio
    and (at + 1 == @ranges.size or ratio < @ranges[at + 1].from_ratio)
}

pub spec fn Table.covers(self, at: Int, spacing: Int) -> Bool {
  0 <= at < @bands.size
    and @bands[at].from_spacing <= spacing
    and (at + 1 == @bands.size or spacing < @bands[at + 1].from_spacing)
}

fn Band.find_range(self, ratio: Int) -> Size {
  require ratio >= 1

  // No gap: a range covers this ratio. No overlap: no other range does.
  claim @covers(result, ratio)
  claim every at in 0..@ranges.size {
    if @covers(at, ratio) { at == result }
  }

  @ranges.partition_point(range => range.from_ratio <= ratio) - 1
}

fn Table.find_band(self, spacing: Int) -> Size {
  require spacing >= 1
  claim @covers(result, spacing)
  claim every at in 0..@bands.size {
    if @covers(at, spacing) { at == result }
  }

  @bands.partition_point(band => band.from_spacing <= spacing) - 1
}

pub fn Table.method_for(self, shape: Shape) -> Method {
  claim every band_at, band in @bands {
    every range_at, range in band.ranges {
      if @covers(band_at, shape.spacing) and band.covers(range_at, shape.ratio) {
        result == range.method
      }
    }
  }

  band = @bands[@find_band(shape.spacing)]
  band.ranges[band.find_range(shape.ratio)].method
}

pub fn Table.choose(self, first: Extent, second: Extent) -> Method {
  // It's the method of the band that has the pair's spacing, in the range that has their ratio.
  claim if first.size > 0 and second.size > 0 {
    ratio = max(first.size, second.size) / min(first.size, second.size)
    spacing = shape.spacing_of_pair(first, second)
    any band_at, band in @bands {
      any range_at, range in band.ranges {
        @covers(band_at, spacing) and band.covers(range_at, ratio) and result == range.method
      }
    }
  }

  claim if first.size == 0 or second.size == 0 { result is :merge }
  claim never allocates
  claim never frees
  claim never panics

  // If a list is empty, every method returns at once.
  @method_for(shape.of_pair(first, second) else return :merge)
}

pub proof fn order_of_pair_is_ignored(dispatch: Table, first: Extent, second: Extent) {
  claim dispatch.choose(first, second) == dispatch.choose(second, first)
}

// How a pair of lists gets its method.
pub type Choice = named(Method) | by_table(Table)

pub fn Choice.method_for(self, first: Extent, second: Extent) -> Method {
  match self {
    :named(method) => method
    :by_table(dispatch) => dispatch.choose(first, second)
  }
}

pub fn parse(text: [u8]) -> Table { json.decode_saved<Table>(text) }

pub fn Table.file_text(self) -> Text { json.pretty(json.encode(self)) + "\n" }
