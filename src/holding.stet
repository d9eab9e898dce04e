// Turns a support into holds, each of which ties some plastic to the ground.
import ./contact { Contact, of_support, touching }
import ./footprint { Spring }
import ./grid { Pixel, nearest_corner, pixels_per_cell }
import ./line { Line }
import ./mask { Mask }
import ./outline
import ./part { Place, Support }
import ./rail

// `anchor` is the corner where it counts in keeping a piece from spinning. That's the contact's
// own, unless its plastic only curves or tapers toward a line, and rests on it somewhere else.
// Plastic that's clear of the line in that way has no `spring`.
pub data Hold { contact: Contact, anchor: Pixel, stops_x: Bool, stops_y: Bool, spring: Spring? }

pub fn holds(mask: Mask, support: Support) -> List<Hold> {
  claim fails == touching(mask, support.place).is_empty()

  // A support counts wherever it touches, and only in its own directions.
  claim if succeeds {
    result.map(hold => hold.contact) == touching(mask, support.place)
  }

  claim if succeeds {
    every hold in result {
      hold.stops_x == support.stops_x and hold.stops_y == support.stops_y
    }
  }

  // A pin holds at just one point, so it can't stop a spin.
  claim if succeeds and support.place is :at(point) {
    result.size == 1 and result[0].anchor == nearest_corner(mask.grid.to_pixels(point))
  }

  found = of_support(mask, support)
  springs =
    rail.springs(mask, support, found) else found.map(touch => spring_at(touch, line_stiffness))
  anchors = anchors_of(mask, support.place, found)
  List.filled_by(found.size, i => Hold {
    contact: found[i],
    anchor: anchors[i],
    stops_x: support.stops_x,
    stops_y: support.stops_y,
    spring: match rest_of(i, found, anchors) {
      :on_a_point => spring_at(Contact { ..found[i], corner: anchors[i] }, pin_stiffness)
      :on_a_stretch => springs[i]
      :clear => none
    },
  })
}

fn anchors_of(mask: Mask, place: Place, found: [Contact]) -> List<Pixel> {
  area = mask.grid
  corners = found.map(contact => contact.corner)
  if place is :at(_) { return corners }

  line = Line(mask, place)
  if line.is_a_point() { return corners }

  found.map(contact => {
    rest = line.ground.resting_point(area.center_mm(contact.pixel)) else return contact.corner

    // Without its rounding errors, a point that's right below a pin goes to the same column.
    at = area.to_pixels(rest.map(mm => mm.round_to(9)))
    nearest_corner(line.point_at(outline.with_axis_first(at, line.axis).x))
  })
}

type Rest = on_a_point | on_a_stretch | clear

// Of the contacts that share an anchor, only the nearest bears on it, so a round foot can rock.
fn rest_of(index: Int, found: [Contact], anchors: [Pixel]) -> Rest {
  anchor = anchors[index]
  var sharers = List<Int>(), is_alone = true
  for i, other in anchors {
    if other == anchor {
      sharers.push(i)
    } else if other.is_within(pixels_per_cell, anchor) {
      is_alone = false
    }
  }

  nearest = sharers.min_by(i => (found[i].corner.point() - anchor.point()).length())
  if nearest != index { return :clear }
  if is_alone { :on_a_point } else { :on_a_stretch }
}

const pin_stiffness = 100.0

// A line of these gives about as much as one more pixel of plastic would. Any stiffer, and the
// steps of a slanted line would show up as false stress.
const line_stiffness = 1.0

fn spring_at(touch: Contact, stiffness: F64) -> Spring {
  Spring { footprint: [touch.share(1.0)], stiffness }
}
