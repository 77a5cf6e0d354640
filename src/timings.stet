// How long each method took, and the dispatch table that follows from that.
import unicode
import ./dispatch { Band, Range, Table }
import ./intersection { Method }
import ./shape { Positive, Shape }

// The nanoseconds that each method took for a pair of about this size ratio.
pub data Cell { ratio: Positive, merge_ns: Int, gallop_ns: Int, bitset_ns: Int }

pub data Row { spacing: Positive, cells: List<Cell> }
  where cells.size > 0, every at in 1..cells.size { cells[at - 1].ratio < cells[at].ratio }

pub data Timings { rows: List<Row> }
  where rows.size > 0, every at in 1..rows.size { rows[at - 1].spacing < rows[at].spacing }

pub fn Cell.nanoseconds(self, method: Method) -> Int {
  match method {
    :merge => @merge_ns
    :gallop => @gallop_ns
    :bitset => @bitset_ns
  }
}

pub fn Cell.fastest(self) -> Method {
  claim every method: Method { @nanoseconds(result) <= @nanoseconds(method) }

  // A tie goes to the method that's listed first.
  claim every method: Method {
    if @nanoseconds(method) == @nanoseconds(result) { Int(result) <= Int(method) }
  }

  if @merge_ns <= min(@gallop_ns, @bitset_ns) { return :merge }
  if @gallop_ns <= @bitset_ns { :gallop } else { :bitset }
}

// Whether each range that covers one of these cells names that cell's fastest method.
spec fn names_fastest(ranges: [Range], cells: [Cell]) -> Bool {
  every cell in cells {
    every at, range in ranges {
      if range.from_ratio <= cell.ratio
          and (at + 1 == ranges.size or cell.ratio < ranges[at + 1].from_ratio) {
        range.method == cell.fastest()
      }
    }
  }
}

// A range starts wherever the fastest method changes.
fn Row.band(self, from_spacing: Int) -> Band {
  claim result.from_spacing == from_spacing and names_fastest(result.ranges, @cells)

  var ranges: List<Range> = [Range { from_ratio: 1, method: @cells[0].fastest() }]
  for at in 1..@cells.size {
    // A new range starts above every cell so far, so it can't take one from an earlier range.
    invariant names_fastest(ranges, @cells[..at])
    invariant every range in ranges { range.from_ratio <= @cells[at - 1].ratio }

    cell = @cells[at]
    prove every earlier in 0..at { @cells[earlier].ratio < cell.ratio }

    if cell.fastest() != ranges[ranges.size - 1].method {
      ranges.push(Range { from_ratio: cell.ratio, method: cell.fastest() })
    }
  }

  Band { from_spacing, ranges }
}

// A ratio or a spacing that wasn't timed gets the method of the nearest one below it that was. The
// lowest that was timed also stands for all those down to 1.
pub fn Timings.dispatch_table(self) -> Table {
  claim every row in @rows {
    every cell in row.cells {
      result.method_for(Shape { ratio: cell.ratio, spacing: row.spacing }) == cell.fastest()
    }
  }

  var bands = List<Band>()
  for at, row in @rows {
    invariant bands.size == at
    invariant every done in 0..at {
      bands[done].from_spacing == (if done == 0 { 1 } else { @rows[done].spacing })
        and names_fastest(bands[done].ranges, @rows[done].cells)
    }

    bands.push(row.band(if at == 0 { 1 } else { row.spacing }))
  }

  Table { bands }
}

// One line for each cell, with the microseconds that each method took for a pair.
pub fn Timings.report(self) -> Text {
  var lines: List<List<Text>> = [
    ["density", "ratio", "merge us", "gallop us", "bitset us", "fastest"],
  ]
  for row in @rows {
    for cell in row.cells {
      lines.push([
        "1/{row.spacing}",
        "{cell.ratio}",
        microseconds(cell.merge_ns),
        microseconds(cell.gallop_ns),
        microseconds(cell.bitset_ns),
        cell.fastest().name,
      ])
    }
  }

  unicode.format_table(lines, [:right, :right, :right, :right, :right, :left])
}

fn microseconds(nanoseconds: Int) -> Text { (F64(nanoseconds) / 1000.0).to_fixed(3) }
