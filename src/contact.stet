// Finds where supports and loads touch the plastic.
import vectors { vec2 }
import ./bearing { Bearing }
import ./boundary { Boundary }
import ./footprint { Footprint, Ray, Share }
import ./grid { Grid, Pixel, nearest_corner, pixels_per_cell }
import ./ground { Ground }
import ./line { Line }
import ./mask { Mask }
import ./outline { Axis, Point }
import ./part { Load, Place, Refusal, Support }

// A contact is at a corner of the pixel grid, and acts through the plastic of `pixel`. The corner
// is the described place rounded, and is never moved toward the plastic. So supports that were
// described as level stay level, and a part that can spin on them is seen to.
pub data Contact { corner: Pixel, pixel: Pixel }

pub fn Contact.step_on(self, line: Line) -> Int { @corner.along(line.axis) }

// Where the grid has lost a long tip, the force acts on the end of what's left. A cell's splines
// would give far too easily so far outside it.
pub fn Contact.share(self, weight: F64) -> Share {
  center = @pixel.point() + vec2(0.5, 0.5)
  is_near = (center - @corner.point()).max_abs_component() < F64(point_reach + 1)
  Share { pixel: @pixel, at: if is_near { @corner.point() } else { center }, weight }
}

// A spring that ties the mean movement of its footprint to the ground.
pub data Spring { footprint: Footprint, stiffness: F64 }

// `anchor` is the corner where it counts in keeping a piece from spinning. That's the contact's
// own, unless its plastic only curves or tapers toward a line, and rests on it somewhere else.
// Plastic that's clear of the line in that way has no `spring`.
pub data Hold { contact: Contact, anchor: Pixel, stops_x: Bool, stops_y: Bool, spring: Spring? }

pub data Push { footprint: Footprint, force: Point }

// How many pixels a point may miss by, since the grid blunts a sharp tip.
const point_reach = 4

// How many pixels of a tip the grid may lose. That's enough for a taper of 3 degrees.
const tip_reach = 4 * pixels_per_cell

pub fn holds(mask: Mask, support: Support) -> List<Hold> {
  claim fails == touching(mask, support.place).is_empty()

  // A support counts wherever it touches, and only in its own directions.
  claim if succeeds {
    result.map(hold => hold.contact) == touching(mask, support.place)
  }

  claim if succeeds {
    every hold in result {
      hold.stops_x == support.stops_x and hold.stops_y == support.stops_y
    }
  }

  // A pin holds at just one point, so it can't stop a spin.
  claim if succeeds and support.place is :at(point) {
    result.size == 1 and result[0].anchor == nearest_corner(mask.grid.to_pixels(point))
  }

  found = of_support(mask, support)
  springs = rollers(mask, support, found) else found.map(contact => contact.spring(line_stiffness))
  anchors = anchors_of(mask, support.place, found)
  List.filled_by(found.size, i => Hold {
    contact: found[i],
    anchor: anchors[i],
    stops_x: support.stops_x,
    stops_y: support.stops_y,
    spring: match rest_of(i, found, anchors) {
      :on_a_point => Contact { ..found[i], corner: anchors[i] }.spring(pin_stiffness)
      :on_a_stretch => springs[i]
      :clear => none
    },
  })
}

fn anchors_of(mask: Mask, place: Place, found: [Contact]) -> List<Pixel> {
  area = mask.grid
  corners = found.map(contact => contact.corner)
  if place is :at(_) { return corners }

  line = Line(mask, place)
  if line.is_a_point() { return corners }

  found.map(contact => {
    rest = line.ground.resting_point(area.center_mm(contact.pixel)) else return contact.corner

    // Without its rounding errors, a point that's right below a pin goes to the same column.
    at = area.to_pixels(rest.map(mm => mm.round_to(9)))
    nearest_corner(line.point_at(outline.with_axis_first(at, line.axis).x))
  })
}

type Rest = on_a_point | on_a_stretch | clear

// Of the contacts that share an anchor, only the nearest bears on it, so a round foot can rock.
fn rest_of(index: Int, found: [Contact], anchors: [Pixel]) -> Rest {
  anchor = anchors[index]
  var sharers = List<Int>(), is_alone = true
  for i, other in anchors {
    if other == anchor {
      sharers.push(i)
    } else if other.is_within(pixels_per_cell, anchor) {
      is_alone = false
    }
  }

  nearest = sharers.min_by(i => (found[i].corner.point() - anchor.point()).length())
  if nearest != index { return :clear }
  if is_alone { :on_a_point } else { :on_a_stretch }
}

const pin_stiffness = 100.0

// A line of these gives about as much as one more pixel of plastic would. Any stiffer, and the
// steps of a slanted line would show up as false stress.
const line_stiffness = 1.0

fn Contact.spring(self, stiffness: F64) -> Spring { Spring { footprint: [@share(1.0)], stiffness } }

// Returns none unless the support is rollers along a whole level or upright side. Only those can
// leave the stress even, since any other support has a real peak at its end.
fn rollers(mask: Mask, support: Support, found: [Contact]) -> List<Spring>? {
  line = try line_through(mask, support.place, found)
  grips = if line.axis is :x { support.stops_x } else { support.stops_y }
  is_slanted = line.slope().abs() * F64(found.size) > 1.0
  if grips or is_slanted { none } else { Bearing(mask, line, found).rollers() }
}

// A line with just one contact acts as a point.
fn line_through(mask: Mask, place: Place, found: [Contact]) -> Line? {
  if found.size > 1 and place is :along(_, _) { Line(mask, place) } else { none }
}

// Spreads the load evenly over the plastic that it touches.
pub fn push(mask: Mask, load: Load) -> Push {
  claim fails == touching(mask, load.place).is_empty()
  claim if succeeds { identical(result.force, load.force) }

  found = of_load(mask, load)
  var shares = List<Share>()
  if line_through(mask, load.place, found) is some(line) {
    contacts = touching_line(mask, line, reaches_steps: line.slope() != 0.0)
    shares = Bearing(mask, line, contacts).load()
  }

  // A point has no width, and nor has a line that only brushes past a tip.
  if footprint.width(shares) < 0.5 { shares = found.map(contact => contact.share(1.0)) }
  Push { footprint: footprint.normalized(shares), force: load.force }
}

pub fn of_support(mask: Mask, support: Support) -> List<Contact> {
  touching_or_refuse(mask, support.place, support.line, "support")
}

pub fn of_load(mask: Mask, load: Load) -> List<Contact> {
  touching_or_refuse(mask, load.place, load.line, "load")
}

fn touching_or_refuse(mask: Mask, place: Place, line: Int, noun: Str) -> List<Contact> {
  claim fails == touching(mask, place).is_empty()
  claim if succeeds { result == touching(mask, place) }
  claim if succeeds { result.size > 0 }

  found = touching(mask, place)
  if found.is_empty() {
    fail Refusal { line, reason: "this {noun} doesn't touch the plastic" }
  }

  found
}

spec fn is_within(pixels: Int, contact: Contact, mask: Mask) -> Bool {
  mask.is_solid(contact.pixel)
    and -pixels <= contact.pixel.x - contact.corner.x < pixels
    and -pixels <= contact.pixel.y - contact.corner.y < pixels
}

// Whether the described edge is within four pixels of a point, but the grid has left nothing there.
spec fn is_at_lost_tip(point: Point, mask: Mask, line: Line) -> Bool {
  tip = mask.grid.to_mm(point)
  edge_around(mask, tip).nearest(tip) is some(nearest)
    and not (nearest.distance_to(tip) > 4.0 * mask.grid.pixel_mm)
    and contact_near(mask, line.ground.at(tip), point, 4) is none
}

// The limits are written out, so that they don't change with the code's.
spec fn is_on_plastic(contact: Contact, mask: Mask, line: Line) -> Bool {
  if is_within(5, contact, mask) { return true }
  is_within(33, contact, mask) and any point: Point {
    nearest_corner(point) == contact.corner and is_at_lost_tip(point, mask, line)
  }
}

pub fn touching(mask: Mask, place: Place) -> List<Contact> {
  // Nothing holds or pushes the air, or plastic that's far from its contact.
  claim every contact in result { is_on_plastic(contact, mask, Line(mask, place)) }

  line = Line(mask, place)
  match place {
    :at(point) => touching_point(mask, line, mask.grid.to_pixels(point))
    :along(_, _) => touching_line(mask, line)
  }
}

// The point is on the line.
fn touching_point(mask: Mask, line: Line, point: Point) -> List<Contact> {
  claim result.size <= 1 and every contact in result {
    is_on_plastic(contact, mask, line) and contact.corner == nearest_corner(point)
  }

  found = contact_near(mask, line.ground.at(mask.grid.to_mm(point)), point, point_reach)
    else contact_behind_tip(mask, point)
  if found is some(contact) { [contact] } else { [] }
}

// If the point is on a tip that the grid has lost, follows its edge back to what's left.
fn contact_behind_tip(mask: Mask, point: Point) -> Contact? {
  area = mask.grid
  tip = area.to_mm(point)
  edge = edge_around(mask, tip)
  nearest = try edge.nearest(tip)
  if nearest.distance_to(tip) > F64(point_reach) * area.pixel_mm { return none }

  own = edge.joined_to(nearest)
  pixel = try plastic_near(mask, point, tip_reach)
    .first_where(near => edge.nearest(area.center_mm(near)) is some(beside) and own.has(beside))
  Contact { corner: nearest_corner(point), pixel }
}

// This takes in the corners of the square that's searched.
fn edge_around(mask: Mask, tip: Point) -> Boundary {
  Boundary.around(mask.shapes, tip, 1.5 * F64(tip_reach) * mask.grid.pixel_mm)
}

// Walks a pixel at a time along the axis that the line mostly follows. `reaches_steps` is for
// spreading a load, and has no say in whether one touches.
fn touching_line(mask: Mask, line: Line, reaches_steps: Bool = false) -> List<Contact> {
  claim every contact in result { is_on_plastic(contact, mask, line) }

  if line.is_a_point() { return touching_point(mask, line, line.middle()) }

  var found = List<Contact>()
  for step in line.steps(mask.grid) {
    invariant every contact in found { is_on_plastic(contact, mask, line) }

    if at_step(mask, line, step) is some(contact) {
      found.push(contact)
    } else if reaches_steps and contact_behind_step(mask, line, step) is some(contact) {
      found.push(contact)
    }
  }

  // The grid blunts a tip, so where the line truly meets the plastic it reaches as far as a point.
  for point in line.ground.meeting_points(miss_mm: mask.grid.pixel_mm / 2.0) {
    [tip] = touching_point(mask, line, mask.grid.to_pixels(point)) else continue
    if not found.any(other => other.pixel.is_within(point_reach, tip.pixel)) { found.push(tip) }
  }

  found.sorted_by(contact => contact.step_on(line))
}

// Returns the nearest plastic within `reach` that isn't across a gap.
fn contact_near(mask: Mask, ground: Ground, point: Point, reach: Int) -> Contact? {
  claim if result is some(contact) {
    is_within(max(reach, 2) + 1, contact, mask) and contact.corner == nearest_corner(point)
  }

  nearby = plastic_near(mask, point, reach)
  for pixel in nearby {
    if not ground.is_across_gap(mask.grid.center_mm(pixel)) {
      return Contact { corner: nearest_corner(point), pixel }
    }
  }

  // A thin cut takes a whole pixel, which may all be from this side of it.
  if reach == 1 and not nearby.is_empty() { contact_near(mask, ground, point, 2) } else { none }
}

// Returns the plastic whose center is within `reach` each way, nearest first. The slack is for an
// edge through the centers of pixels, which the mask and the corner may round in opposite ways.
fn plastic_near(mask: Mask, point: Point, reach: Int) -> List<Pixel> {
  claim every pixel in result {
    is_within(reach + 1, Contact { corner: nearest_corner(point), pixel }, mask)
  }

  corner = nearest_corner(point)
  var nearby = List<(Pixel, F64)>()
  for y in -reach - 1..=reach {
    invariant every near in nearby {
      is_within(reach + 1, Contact { corner, pixel: near.0 }, mask)
    }

    for x in -reach - 1..=reach {
      pixel = corner.moved(x, y)
      offset = vec2(F64(pixel.x) + 0.5, F64(pixel.y) + 0.5) - point
      if mask.is_solid(pixel) and offset.max_abs_component() < F64(reach) + 0.001 {
        nearby.push((pixel, offset.length()))
      }
    }
  }

  nearby.sorted_by(((_, distance)) => distance).map(near => near.0)
}

pub fn at_step(mask: Mask, line: Line, step: Int) -> Contact? {
  claim if result is some(contact) { is_within(5, contact, mask) }

  contact_near(mask, line.ground, line.point_at(F64(step)), 1)
}

// From about this many pixels off a slanted edge, a line touches half of its steps anyway.
const true_edge_reach = 0.7

// A pixel of a slanted edge can be half a pixel short of the plastic that it stands for. It still
// has to take its share of a load that only just misses the true edge.
fn contact_behind_step(mask: Mask, line: Line, step: Int) -> Contact? {
  claim if result is some(contact) { is_within(5, contact, mask) }

  from = line.point_at(F64(step))
  for heading in [line.normal(), -line.normal()] {
    contact = contact_near(mask, line.ground, from + heading * true_edge_reach, 1) else continue
    ray = Ray { from, heading }
    if ray.through_edge(mask) is some(shares) and ray.mean_depth(shares) < true_edge_reach {
      return contact
    }
  }

  none
}
