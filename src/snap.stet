// Puts a line that's typed in round numbers onto the straight edge that it was meant for.
import ./boundary
import ./gaps
import ./outline { Point }
import ./part { Shape }
import ./side { Side, same_place_mm }
import ./straights { overlap, straights_of }

// Whole millimeters can miss a point by 0.71. A small part has to be described more finely.
fn allowance_mm(part_length_mm: F64) -> F64 { min(0.75, part_length_mm / 50.0) }

// Returns the line that a load or a support acts along. README.md gives the rule.
pub fn to_edge(shapes: [Shape], part_length_mm: F64, line: Side) -> Side {
  allowance = allowance_mm(part_length_mm)
  if line.length < 4.0 * allowance - same_place_mm { return line }

  reach = allowance + same_place_mm
  edge = boundary.stretches(shapes, stretch => stretch.gap_to(line) <= reach)
  straight = straights_of(edge)
  if straight.any(stretch => overlap(stretch, line) is some(mm) and mm > same_place_mm) {
    return line
  }

  near = straight.filter(stretch => misses(line, stretch).all(mm => mm <= reach))
  if near.all(stretch => is_mostly_in_other_plastic(edge, line, stretch)) { return line }

  // The faces of a cut tie if the line crosses it. Then it goes to the side that has more of it.
  middle = line.point_at(line.length / 2.0)
  best = near.min_by(
    stretch => (misses(line, stretch).sum().round_to(9), stretch.distance_to(middle))
  ) else panic("one of them isn't across a gap")
  Side.straight(moved(line.from, best), moved(line.to, best))
}

fn misses(line: Side, stretch: Side) -> [F64; 2] {
  [stretch.distance_to(line.from), stretch.distance_to(line.to)]
}

// Without its rounding errors, an end goes to the same pixel as one that's typed there.
fn moved(end: Point, stretch: Side) -> Point {
  stretch.nearest_point(end).map(mm => mm.round_to(12))
}

// Whether the line is all outside the stretch, and most of it is in other plastic, beyond a gap.
fn is_mostly_in_other_plastic(edge: [Side], line: Side, stretch: Side) -> Bool {
  for end in [line.from, line.to] {
    if stretch.heading.cross(end - stretch.from) >= -same_place_mm { return false }
  }

  points = List.filled_by(25, i => line.from.mix(line.to, F64(i) / 24.0))
  across =
    points.count(point => gaps.spans_gap(edge, Side.straight(point, stretch.nearest_point(point))))
  2 * across > points.size
}
