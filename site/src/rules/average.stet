// The one measurement that stands for several.
import ./grid { point_count }
import ./measurement { Extent, Measurement }

// The plain mean of their decibels, over the points that they all cover. Past those it stays as it
// is at its ends, as a pasted table does.
pub fn average(tables: [Measurement]) -> Measurement {
  claim if tables.size == 1 { identical(result, tables[0]) }
  claim every point in 0..point_count {
    result.span.has(point) == (every table in tables { table.span.has(point) })
  }

  claim every point in result.span.first..=result.span.last {
    result.levels[point] == tables.sum(it => it.levels[point]).floor_div(tables.size)
  }

  if tables is [only] { return only }
  span = grid.overlap(tables.map(it => it.span)) else panic("seats always overlap")
  levels = List.filled_by(point_count, point => {
    tables.sum(it => it.levels[point.clamp(span.first, span.last)]).floor_div(tables.size)
  })

  Measurement {
    name: "Average of {tables.size} seats",
    levels,
    span,
    extent: shared_extent(tables),
  }
}

// This is none if any table is too old to have one, and the span then has to do.
fn shared_extent(tables: [Measurement]) -> Extent? {
  extents = tables.filter_map(it => it.extent)
  if extents.size < tables.size { return none }
  Extent {
    lowest: try extents.map(it => it.lowest).max(),
    highest: try extents.map(it => it.highest).min(),
  }
}
