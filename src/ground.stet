// Finds where a load or a support really touches the part, whatever the grid makes of it.
//
// A wheel is within a pixel of the floor for dozens of pixels, but it rests on just one point.
import ./boundary
import ./gaps
import ./outline { Point }
import ./part { Shape }
import ./side { Side, meetings, same_place_mm }
import ./straights { straights_of }

// `edge` has the plastic's edge near the line. `slopes` has that too, but for what lies flat on the
// line, and cut into pieces that each only get nearer to it, or only farther.
pub type Ground { line: Side, edge: List<Side>, slopes: List<Side> }

// But for what's left of a lost tip, any pixel that the line touches is within this many of it.
const reach = 7.0

pub fn Ground.new(shapes: [Shape], line: Side, pixel_mm: F64) -> Ground {
  edge = boundary.stretches(shapes, stretch => stretch.gap_to(line) <= reach * pixel_mm)
  slopes = edge
    .flat_map(stretch => stretch.cut_at(stretch.turning_points(line)))
    .filter(piece => not lies_flat(piece, line, pixel_mm))
  Ground { line, edge, slopes }
}

// Returns the ground for just one point of the line, without tracing the edge again.
pub fn Ground.at(self, point: Point) -> Ground {
  Ground { line: Side.straight(point, point), edge: @edge, slopes: [] }
}

// Whether the plastic at a point is across a gap from what the line meets beside it.
pub fn Ground.is_across_gap(self, point: Point) -> Bool {
  gaps.is_across_gap(@edge, @line.nearest_point(point), point)
}

// A slanted side is described by rounded numbers, so its line may stray by this many pixels.
const flat_gap = 1.5
const flat_slant = 0.1

fn lies_flat(edge: Side, line: Side, pixel_mm: F64) -> Bool {
  edge.is_straight()
    and edge.heading.cross(line.heading).abs() < flat_slant
    and max(line.distance_to(edge.from), line.distance_to(edge.to)) < flat_gap * pixel_mm
}

// Whether a straight side of the plastic lies along the line from one of its corners to the other.
pub fn Ground.covers_a_side(self, pixel_mm: F64) -> Bool {
  straights_of(@edge).any(whole => lies_flat(whole, @line, pixel_mm))
}

// Returns where the line crosses or touches the plastic's edge, or misses a tip by under `miss_mm`.
pub fn Ground.meeting_points(self, miss_mm: F64) -> List<Point> {
  near_misses = @slopes
    .flat_map(slope => [slope.from, slope.to])
    .filter(end => same_place_mm < @line.distance_to(end) < miss_mm and @step_down(end) is none)
  @slopes.flat_map(slope => meetings(@line, slope))
    + near_misses.map(tip => @line.nearest_point(tip))
}

// Returns the point of the line that the plastic at `start` rests on, by following its edge
// downhill. Returns none if that plastic lies flat on the line, or reaches straight to it.
pub fn Ground.resting_point(self, start: Point) -> Point? {
  drop = Side.straight(start, @line.nearest_point(start))
  var at =
    try @slopes.flat_map(slope => meetings(drop, slope)).min_by(exit => (exit - start).length())
  while @step_down(at) is some(lower) { at = lower }
  @line.nearest_point(at)
}

fn Ground.step_down(self, at: Point) -> Point? {
  var ends = List<Point>()
  for slope in @slopes {
    if slope.distance_to(at) <= same_place_mm { ends.extend([slope.from, slope.to]) }
  }

  lowest = try ends.min_by(end => @line.distance_to(end))
  if @line.distance_to(lowest) < @line.distance_to(at) { lowest } else { none }
}
