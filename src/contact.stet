// Finds where supports and loads touch the plastic.
import vectors { vec2 }
import ./boundary { Boundary }
import ./footprint { Ray, Share }
import ./grid { Pixel, nearest_corner, pixels_per_cell }
import ./ground { Ground }
import ./line { Line }
import ./mask { Mask }
import ./outline { Point }
import ./part { Load, Place, Refusal, Support }
import ./vicinity { Vicinity }

// A contact is at a corner of the pixel grid, and acts through the plastic of `pixel`. The corner
// is the described place rounded, and is never moved toward the plastic. So supports that were
// described as level stay level, and a part that can spin on them is seen to.
pub data Contact { corner: Pixel, pixel: Pixel }

pub fn Contact.step_on(self, line: Line) -> Int { @corner.along(line.axis) }

// Where the grid has lost a long tip, the force acts on the end of what's left. A cell's splines
// would give far too easily so far outside it.
pub fn Contact.share(self, weight: F64) -> Share {
  center = @pixel.point() + vec2(0.5, 0.5)
  is_near = (center - @corner.point()).max_abs_component() < F64(point_reach + 1)
  Share { pixel: @pixel, at: if is_near { @corner.point() } else { center }, weight }
}

// How many pixels a point may miss by, since the grid blunts a sharp tip.
const point_reach = 4

// How many pixels of a tip the grid may lose. That's enough for a taper of 3 degrees.
const tip_reach = 4 * pixels_per_cell

pub fn of_support(mask: Mask, support: Support) -> List<Contact> {
  touching_or_refuse(mask, support.place, support.line, "support")
}

pub fn of_load(mask: Mask, load: Load) -> List<Contact> {
  touching_or_refuse(mask, load.place, load.line, "load")
}

fn touching_or_refuse(mask: Mask, place: Place, line: Int, noun: Str) -> List<Contact> {
  claim fails == touching(mask, place).is_empty()
  claim if succeeds { result == touching(mask, place) }
  claim if succeeds { result.size > 0 }

  found = touching(mask, place)
  if found.is_empty() {
    fail Refusal { line, reason: "this {noun} doesn't touch the plastic" }
  }

  found
}

spec fn is_within(pixels: Int, contact: Contact, mask: Mask) -> Bool {
  mask.is_solid(contact.pixel)
    and -pixels <= contact.pixel.x - contact.corner.x < pixels
    and -pixels <= contact.pixel.y - contact.corner.y < pixels
}

// Whether the described edge is within four pixels of a point, but the grid has left nothing there.
spec fn is_at_lost_tip(point: Point, mask: Mask, line: Line) -> Bool {
  tip = mask.grid.to_mm(point)
  edge_around(mask, tip).nearest(tip) is some(nearest)
    and not (nearest.distance_to(tip) > 4.0 * mask.grid.pixel_mm)
    and contact_near(mask, line.ground.at(tip), point, 4) is none
}

// The limits are written out, so that they don't change with the code's.
spec fn is_on_plastic(contact: Contact, mask: Mask, line: Line) -> Bool {
  if is_within(5, contact, mask) { return true }
  is_within(33, contact, mask) and any point: Point {
    nearest_corner(point) == contact.corner and is_at_lost_tip(point, mask, line)
  }
}

pub fn touching(mask: Mask, place: Place) -> List<Contact> {
  // Nothing holds or pushes the air, or plastic that's far from its contact.
  claim every contact in result { is_on_plastic(contact, mask, Line(mask, place)) }

  line = Line(mask, place)
  match place {
    :at(point) => touching_point(mask, line, mask.grid.to_pixels(point))
    :along(_, _) => touching_line(mask, line)
  }
}

// The point is on the line.
fn touching_point(mask: Mask, line: Line, point: Point) -> List<Contact> {
  claim result.size <= 1 and every contact in result {
    is_on_plastic(contact, mask, line) and contact.corner == nearest_corner(point)
  }

  found = contact_near(mask, line.ground.at(mask.grid.to_mm(point)), point, point_reach)
    else contact_behind_tip(mask, point)
  if found is some(contact) { [contact] } else { [] }
}

// If the point is on a tip that the grid has lost, follows its edge back to what's left.
fn contact_behind_tip(mask: Mask, point: Point) -> Contact? {
  area = mask.grid
  tip = area.to_mm(point)
  edge = edge_around(mask, tip)
  nearest = try edge.nearest(tip)
  if nearest.distance_to(tip) > F64(point_reach) * area.pixel_mm { return none }

  own = edge.joined_to(nearest)
  pixel = try plastic_near(mask, point, tip_reach)
    .first_where(near => edge.nearest(area.center_mm(near)) is some(beside) and own.has(beside))
  Contact { corner: nearest_corner(point), pixel }
}

// This takes in the corners of the square that's searched.
fn edge_around(mask: Mask, tip: Point) -> Boundary {
  Boundary(mask.shapes, Vicinity(tip, 1.5 * F64(tip_reach) * mask.grid.pixel_mm))
}

// Walks a pixel at a time along the axis that the line mostly follows.
fn touching_line(mask: Mask, line: Line) -> List<Contact> {
  claim every contact in result { is_on_plastic(contact, mask, line) }

  if line.is_a_point() { return touching_point(mask, line, line.middle()) }
  with_tips(mask, line, line.steps(mask.grid).filter_map(step => at_step(mask, line, step)))
}

// Returns the contacts that a slanted load is spread over, which take in the steps of the edge that
// fall just short of it. They have no say in whether it touches at all.
pub fn touching_true_edge(mask: Mask, line: Line) -> List<Contact> {
  require not line.is_a_point()

  claim every contact in result { is_on_plastic(contact, mask, line) }

  found = line.steps(mask.grid)
    .filter_map(step => at_step(mask, line, step) else behind_step(mask, line, step))
  with_tips(mask, line, found)
}

// The grid blunts a tip, so where the line truly meets the plastic it reaches as far as a point.
// Returns all the contacts in order along the line.
fn with_tips(mask: Mask, line: Line, take walked: List<Contact>) -> List<Contact> {
  proved require every contact in walked { is_within(5, contact, mask) }

  claim every contact in result { is_on_plastic(contact, mask, line) }

  var found = walked
  for point in line.ground.meeting_points(miss_mm: mask.grid.pixel_mm / 2.0) {
    [tip] = touching_point(mask, line, mask.grid.to_pixels(point)) else continue
    if not found.any(other => other.pixel.is_within(point_reach, tip.pixel)) { found.push(tip) }
  }

  found.sorted_by(contact => contact.step_on(line))
}

pub fn at_step(mask: Mask, line: Line, step: Int) -> Contact? {
  claim if result is some(contact) { is_within(5, contact, mask) }

  contact_near(mask, line.ground, line.point_at(F64(step)), 1)
}

// From about this many pixels off a slanted edge, a line touches half of its steps anyway.
const true_edge_reach = 0.7

// A pixel of a slanted edge can be half a pixel short of the plastic that it stands for. It still
// has to take its share of a load that only just misses the true edge.
fn behind_step(mask: Mask, line: Line, step: Int) -> Contact? {
  claim if result is some(contact) { is_within(5, contact, mask) }

  from = line.point_at(F64(step))
  for heading in [line.normal(), -line.normal()] {
    contact = contact_near(mask, line.ground, from + heading * true_edge_reach, 1) else continue
    ray = Ray { from, heading }
    if ray.through_edge(mask) is some(shares) and ray.mean_depth(shares) < true_edge_reach {
      return contact
    }
  }

  none
}

// Returns the nearest plastic within `reach` that isn't across a gap.
fn contact_near(mask: Mask, ground: Ground, point: Point, reach: Int) -> Contact? {
  claim if result is some(contact) {
    is_within(max(reach, 2) + 1, contact, mask) and contact.corner == nearest_corner(point)
  }

  nearby = plastic_near(mask, point, reach)
  for pixel in nearby {
    if not ground.is_across_gap(mask.grid.center_mm(pixel)) {
      return Contact { corner: nearest_corner(point), pixel }
    }
  }

  // A thin cut takes a whole pixel, which may all be from this side of it.
  if reach == 1 and not nearby.is_empty() { contact_near(mask, ground, point, 2) } else { none }
}

// Returns the plastic whose center is within `reach` each way, nearest first. The slack is for an
// edge through the centers of pixels, which the mask and the corner may round in opposite ways.
fn plastic_near(mask: Mask, point: Point, reach: Int) -> List<Pixel> {
  claim every pixel in result {
    is_within(reach + 1, Contact { corner: nearest_corner(point), pixel }, mask)
  }

  corner = nearest_corner(point)
  var nearby = List<(Pixel, F64)>()
  for y in -reach - 1..=reach {
    invariant every near in nearby {
      is_within(reach + 1, Contact { corner, pixel: near.0 }, mask)
    }

    for x in -reach - 1..=reach {
      pixel = corner.moved(x, y)
      offset = vec2(F64(pixel.x) + 0.5, F64(pixel.y) + 0.5) - point
      if mask.is_solid(pixel) and offset.max_abs_component() < F64(reach) + 0.001 {
        nearby.push((pixel, offset.length()))
      }
    }
  }

  nearby.sorted_by(((_, distance)) => distance).map(near => near.0)
}
