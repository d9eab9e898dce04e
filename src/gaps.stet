// Tells whether a straight path stays in the described plastic, or crosses air.
import ./boundary { is_plastic }
import ./outline { Point }
import ./part { Shape }
import ./side { Side, hair_mm, meetings, same_angle, same_place_mm }

// Whether a path between two points of the edge has only plastic in between.
pub fn is_all_plastic(shapes: [Shape], edge: [Side], path: Side) -> Bool {
  // A point that's right on a seam may be in neither shape, so this steps off it at an odd angle.
  middle = path.point_at(path.length / 2.0) + outline.direction(1.0) * same_place_mm
  path.length > hair_mm and not meets_midway(edge, path) and is_plastic(shapes, middle)
}

// Whether a path meets the edge anywhere but at its own ends.
pub fn meets_midway(edge: [Side], path: Side) -> Bool {
  edge.any(stretch => meetings(path, stretch).any(point => {
    min((point - path.from).length(), (point - path.to).length()) > same_place_mm
  }))
}

// Whether there's air between the plastic at `to`, and the plastic that's at or nearest to `from`.
// `edge` has the stretches around them.
pub fn is_across_gap(edge: [Side], from: Point, to: Point) -> Bool {
  enters_plastic(edge, Side.straight(from, to))
    and edge.min_by(stretch => stretch.distance_to(from)) is some(nearest)
    and enters_plastic(edge, Side.straight(nearest.nearest_point(from), to))
}

// Whether a path both leaves the plastic and enters it.
pub fn spans_gap(edge: [Side], path: Side) -> Bool {
  enters_plastic(edge, path) and enters_plastic(edge, path.reversed())
}

fn enters_plastic(edge: [Side], path: Side) -> Bool {
  edge.any(stretch => meetings(path, stretch).any(point => {
    (point - path.from).length() > same_place_mm
      and stretch.heading_at(stretch.nearest_position(point)).cross(path.heading) > same_angle
  }))
}
