// Finds where supports and loads touch the plastic.
import vectors { vec2 }
import ./footprint { Footprint, Share }
import ./grid { Pixel }
import ./mask { Mask }
import ./outline { Axis, Point }
import ./part { Load, Place, Refusal, Support }

// A contact is at a corner of the pixel grid, and acts through the plastic of `pixel`. The corner
// is the described place rounded, and is never moved toward the plastic. So supports that were
// described as level stay level, and a part that can spin on them is seen to.
pub data Contact { corner: Pixel, pixel: Pixel }

fn Contact.share(self, weight: F64) -> Share {
  Share { pixel: @pixel, at: @corner.point(), weight }
}

// A spring that ties the mean movement of its footprint to the ground.
pub data Spring { footprint: Footprint, stiffness: F64 }

pub data Hold { contact: Contact, stops_x: Bool, stops_y: Bool, spring: Spring }

pub data Push { footprint: Footprint, force: Point }

// How many pixels a point may miss by, since the grid blunts a sharp tip.
const point_reach = 4

pub fn holds(mask: Mask, support: Support) -> List<Hold> {
  found = touching(mask, support.place)
  if found.is_empty() {
    fail Refusal { line: support.line, reason: "this support doesn't touch the plastic" }
  }

  // A line of springs gives about as much as one more pixel of plastic would. Any stiffer, and the
  // steps of a slanted line would show up as false stress.
  stiffness = if found.size == 1 { 100.0 } else { 1.0 }
  found.map(contact => Hold {
    contact,
    stops_x: support.stops_x,
    stops_y: support.stops_y,
    spring: Spring { footprint: [contact.share(1.0)], stiffness },
  })
}

// Spreads the load evenly over the plastic that it touches.
pub fn push(mask: Mask, load: Load) -> Push {
  found = touching(mask, load.place)
  if found.is_empty() {
    fail Refusal { line: load.line, reason: "this load doesn't touch the plastic" }
  }

  // A contact at the end of a run stands for only half a pixel of edge.
  shares = List.filled_by(found.size, i => {
    is_inner = 0 < i < found.size - 1 and steps_apart(found[i - 1].corner, found[i + 1].corner) == 2
    found[i].share(if is_inner { 1.0 } else { 0.5 })
  })

  Push { footprint: footprint.normalized(shares), force: load.force }
}

fn steps_apart(a: Pixel, b: Pixel) -> Int { max((a.x - b.x).abs(), (a.y - b.y).abs()) }

pub fn touching(mask: Mask, place: Place) -> List<Contact> {
  match place {
    :at(point) => touching_point(mask, mask.grid.to_pixels(point))
    :along(from, to) => touching_line(mask, mask.grid.to_pixels(from), mask.grid.to_pixels(to))
  }
}

fn touching_point(mask: Mask, point: Point) -> List<Contact> {
  if contact_near(mask, point, point_reach) is some(contact) { [contact] } else { [] }
}

// Walks a pixel at a time along the axis that the line mostly follows.
fn touching_line(mask: Mask, start: Point, end: Point) -> List<Contact> {
  axis: Axis = if (end - start).dominant_axis() == 0 { :x } else { :y }
  (from, to) = (outline.with_axis_first(start, axis), outline.with_axis_first(end, axis))
  (first, last) = (nearest_corner(from.min(to)).x, nearest_corner(from.max(to)).x)
  if first == last { return touching_point(mask, start.mix(end, 0.5)) }

  var found = List<Contact>()
  for step in max(first, 0)..=min(last, max(mask.grid.width, mask.grid.height)) {
    across = from.y + (to.y - from.y) * (F64(step) - from.x) / (to.x - from.x)
    point = outline.with_axis_first(vec2(F64(step), across), axis)
    if contact_near(mask, point, 1) is some(contact) { found.push(contact) }
  }

  found
}

fn nearest_corner(point: Point) -> Pixel { Pixel { x: rounded(point.x), y: rounded(point.y) } }

fn rounded(pixels: F64) -> Int {
  pixels.round().to_int() else panic("coordinates have a range")
}

// Looks for plastic whose center is within `reach` each way. The slack is for an edge that runs
// through the centers of pixels, which the mask and the corner may round in opposite directions.
fn contact_near(mask: Mask, point: Point, reach: Int) -> Contact? {
  corner = nearest_corner(point)
  var nearby = List<(Pixel, F64)>()
  for y in -reach - 1..=reach {
    for x in -reach - 1..=reach {
      pixel = corner.moved(x, y)
      offset = vec2(F64(pixel.x) + 0.5, F64(pixel.y) + 0.5) - point
      if mask.is_solid(pixel) and offset.max_abs_component() < F64(reach) + 0.001 {
        nearby.push((pixel, offset.length()))
      }
    }
  }

  nearest = try nearby.min_by(((_, distance)) => distance)
  Contact { corner, pixel: nearest.0 }
}
