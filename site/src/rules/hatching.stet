// The narrow dips that the page shows for a project.
part of project

// Whether a table has a narrow dip here, as it's drawn, in its single rows, in those with no
// target, or once it's smoothed.
spec fn Project.has_narrow_dip(self, excess: Excesses, point: Point) -> Bool {
  is_narrow_dip(excess.table, excess.rows.ends, point, @dip_width.points)
    or excess.rows.is_narrow_dip(point, @dip_width.points)
    or excess.own_rows.is_narrow_dip(point, @dip_width.points)
    or is_narrow_dip(
      excess.smoothed,
      excess.rows.ends,
      point,
      @dip_width.points + 2 * @smoothing.reach,
    )
}

// Whatever the target and the smoothing, a null of the average or of a seat is such a dip, so all
// that's claimed of those below holds for it.
pub proof fn nulls_are_narrow_dips(project: Project, point: Point) {
  claim if project.sofa().excesses() returns excesses {
    every index, table in [project.measurement()] + project.seats.on() {
      if table.has_null(point, project.dip_width.points) {
        project.has_narrow_dip(excesses[index], point)
      }
    }
  }
}

// The dips that are hatched on the graph, be they the average's or any seat's.
pub fn Project.narrow_dips(self) -> List<Span> {
  claim every excess in @sofa().excesses() {
    every point in 0..point_count {
      if @has_narrow_dip(excess, point) { dips.covers(result, point) }
    }
  }

  var found = List<Span>()
  excesses = @sofa().excesses()
  for done, excess in excesses {
    invariant every earlier in excesses[..done] {
      every point in 0..point_count {
        if @has_narrow_dip(earlier, point) { dips.covers(found, point) }
      }
    }

    found += @narrow_dips_of(excess)
  }

  dips.join(found)
}

fn Project.narrow_dips_of(self, excess: Excesses) -> List<Span> {
  claim every point in 0..point_count {
    if @has_narrow_dip(excess, point) { dips.covers(result, point) }
  }

  limits = @limits()
  found =
    List.filled_by(point_count, point => excess.narrow_dip_at(point, limits.unsmoothed_dip_width))
  unsmoothed = dips.join(found.filter_map(it => it))

  // The rows have every narrow dip that the table does.
  proof dips.band_keeps_dips(excess.rows, excess.table, @dip_width.points)

  // This runs on every frame while a slider moves, so the same curve isn't searched twice.
  if @smoothing == :off and excess.smoothed == excess.table { return unsmoothed }
  unsmoothed + dips.narrow_dips(excess.smoothed, excess.rows.ends, limits.dip_width)
}

// Whether a hatched dip has its bottom here, be it a table's or its smoothed curve's.
spec fn Project.is_dip_bottom(self, excess: Excesses, point: Point) -> Bool {
  smoothed = Band.of(excess.smoothed, excess.rows.ends)
  excess.rows.is_bottom(point, @dip_width.points)
    or excess.own_rows.is_bottom(point, @dip_width.points)
    or (@smoothing != :off and smoothed.is_bottom(point, @dip_width.points + 2 * @smoothing.reach))
}

// The points at which the owner is warned of a boost.
pub fn Project.dip_bottoms(self) -> Marks {
  claim every point in 0..point_count {
    result[point] == (any excess in @sofa().excesses() { @is_dip_bottom(excess, point) })
  }

  // The owner is never sent to look for a dip that isn't hatched.
  claim if @narrow_dips() returns hatched {
    every point in 0..point_count {
      if result[point] { dips.covers(hatched, point) }
    }
  }

  grid.marked_in_any(@sofa().excesses().map(excess => @dip_bottoms_of(excess)))
}

fn Project.dip_bottoms_of(self, excess: Excesses) -> Marks {
  claim every point in 0..point_count { result[point] == @is_dip_bottom(excess, point) }

  (limits, rows, smoothed) = (@limits(), excess.rows, Band.of(excess.smoothed, excess.rows.ends))
  List.filled_by(point_count, point => {
    rows.has_bottom_at(point, limits.unsmoothed_dip_width)
      or excess.own_rows.has_bottom_at(point, limits.unsmoothed_dip_width)
      or (@smoothing != :off and smoothed.has_bottom_at(point, limits.dip_width))
  })
}
