// The narrow dips that the page shows for a project, be they the average's or any seat's.
part of project

// Whatever the target and the smoothing, a null of the average or of a seat is a narrow dip, so all
// that's claimed of those holds for it.
pub proof fn nulls_are_narrow_dips(project: Project, point: Point) {
  claim if dip_curves(project.sofa()) returns curves {
    every index, table in [project.measurement()] + project.seats.on() {
      if table.has_null(point, project.dip_width.points) {
        curves[index].has_narrow_dip(point, project.dip_widths())
      }
    }
  }
}

// The stretches that are hatched on the graph.
pub fn Project.narrow_dips(self) -> List<Span> {
  claim every table in dip_curves(@sofa()) {
    every point in 0..point_count {
      if table.has_narrow_dip(point, @dip_widths()) { dips.covers(result, point) }
    }
  }

  narrow_dips.stretches(dip_curves(@sofa()), @dip_widths())
}

// The points at which the owner is warned of a boost.
pub fn Project.dip_bottoms(self) -> Marks {
  claim every point in 0..point_count {
    result[point]
      == (any table in dip_curves(@sofa()) { table.has_dip_bottom(point, @dip_widths()) })
  }

  // The owner is never sent to look for a dip that isn't hatched.
  claim if @narrow_dips() returns hatched {
    every point in 0..point_count {
      if result[point] { dips.covers(hatched, point) }
    }
  }

  narrow_dips.bottoms(dip_curves(@sofa()), @dip_widths())
}
