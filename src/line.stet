// Where a load or a support acts, on the grid. A point is a line with no length.
import vectors { vec2 }
import ./grid { Grid, rounded }
import ./ground { Ground }
import ./mask { Mask }
import ./outline { Axis, Point }
import ./part { Place }
import ./side { Side }
import ./snap

// Returns where the allowance puts a place, in millimeters.
pub fn snapped(mask: Mask, place: Place) -> Side {
  snap.to_edge(mask.shapes, mask.bounds.longer_side(), place.as_typed())
}

// A line in pixels, which mostly follows `axis`. Its ends have that axis first.
pub type Line { pub readonly axis: Axis, from: Point, to: Point, pub readonly ground: Ground }

pub fn Line.new(mask: Mask, place: Place) -> Line {
  meant = snapped(mask, place)
  (start, end) = (mask.grid.to_pixels(meant.from), mask.grid.to_pixels(meant.to))
  axis: Axis = if (end - start).dominant_axis() == 0 { :x } else { :y }
  Line {
    axis,
    from: outline.with_axis_first(start, axis),
    to: outline.with_axis_first(end, axis),
    ground: Ground(mask.shapes, meant, mask.grid.pixel_mm),
  }
}

pub fn Line.is_a_point(self) -> Bool { rounded(@from.x) == rounded(@to.x) }

pub fn Line.middle(self) -> Point { outline.with_axis_first(@from.mix(@to, 0.5), @axis) }

// A step is a whole number of pixels along the axis. This leaves out those that are off the grid.
pub fn Line.steps(self, area: Grid) -> List<Int> {
  first = max(rounded(min(@from.x, @to.x)), 0)
  last = min(rounded(max(@from.x, @to.x)), max(area.width, area.height))
  List.filled_by(max(last - first + 1, 0), i => first + i)
}

pub fn Line.slope(self) -> F64 { (@to.y - @from.y) / (@to.x - @from.x) }

pub fn Line.is_slanted(self) -> Bool { @slope() != 0.0 }

// This points up from a line that's mostly level, and otherwise to the right.
pub fn Line.normal(self) -> Point {
  outline.with_axis_first(vec2(-@slope(), 1.0), @axis) / @slope().hypot(1.0)
}

pub fn Line.point_at(self, step: F64) -> Point {
  across = @from.y + (@to.y - @from.y) * (step - @from.x) / (@to.x - @from.x)
  outline.with_axis_first(vec2(step, across), @axis)
}
