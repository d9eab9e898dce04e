// The plastic's edge as it's described, whatever the grid makes of it.
import graph
import math { pi, tau }
import vectors { vec2 }
import ./outline { Point }
import ./part { Shape }
import ./side { Side, meetings, same_place_mm }

// The edge within `reach` of `center`. Each stretch has plastic on its left and air on its right.
// Where shapes share an edge, each of them gives a stretch for it.
pub type Boundary { center: Point, reach: F64, stretches: List<Side> }

pub fn Boundary.around(shapes: [Shape], center: Point, radius: F64) -> Boundary {
  reach = radius + same_place_mm

  // This is a little farther, so that a corner at the very limit has all of its stretches.
  gather = reach + hair_mm
  Boundary {
    center,
    reach,
    stretches: stretches(shapes, edge => edge.distance_to(center) <= gather),
  }
}

// Returns the stretches of the plastic's edge that are near enough to matter.
pub fn stretches(shapes: [Shape], is_near: fn(Side) -> Bool) -> List<Side> {
  sides = shapes.flat_map(shape => shape.outline.sides)
  var found = List<Side>()
  for index, whole in sides {
    if not is_near(whole) { continue }

    pieces = cut_by_the_rest(sides, index).filter(piece => is_near(piece))
    found.append(pieces.filter_map(piece => as_stretch(shapes, piece)))
  }

  found
}

// Returns all of the edge, with one stretch where shapes share it.
pub fn whole_edge(shapes: [Shape]) -> List<Side> {
  all = stretches(shapes, _ => true)
  Map
    .of(all, stretch => {
      middle = stretch.point_at(stretch.length / 2.0)
      ((key_of(stretch.from), key_of(middle), key_of(stretch.to)), stretch)
    })
    .values()
}

// Sorts the whole edge into rims, each of which goes around one piece, or around a hole in one.
pub fn rims(edge: [Side]) -> List<List<Side>> {
  var same = graph.UnionFind.new()
  for index, stretch in edge {
    // Where pieces touch at a point, the first way clockwise stays on the same one.
    back = Spoke(stretch.reversed(), arrives: true).bearing
    var ways = List<(F64, Int)>()
    for next, other in edge {
      if (other.from - stretch.to).length() > same_place_mm { continue }

      turn = back - Spoke(other, arrives: false).bearing
      ways.push((if turn < 0.0 { turn + tau } else { turn }, next))
    }

    if ways.min_by(way => way.0) is some((_, next)) { _ = same.union(index, next) }
  }

  var found = Map<Int, List<Side>>()
  for index, stretch in edge { found.get_or_insert(same.find(index), []).push(stretch) }
  found.values()
}

// Returns the bottom left and top right of the plastic, or none if there isn't any.
pub fn bounds(shapes: [Shape]) -> (Point, Point)? {
  (right, up) = (vec2(1.0, 0.0), vec2(0.0, 1.0))
  low = -vec2(try extent(shapes, -right), try extent(shapes, -up))
  high = vec2(try extent(shapes, right), try extent(shapes, up))
  (low, high)
}

// Starting with the side that goes farthest, this seldom has to cut more than a few.
fn extent(shapes: [Shape], way: Point) -> F64? {
  sides = shapes.flat_map(shape => shape.outline.sides).sorted_by(whole => -whole.extent(way))
  var farthest = -F64.infinity()
  for index, whole in sides {
    if whole.extent(way) <= farthest { break }

    for piece in cut_by_the_rest(sides, index) {
      if as_stretch(shapes, piece) is not none { farthest = max(farthest, piece.extent(way)) }
    }
  }

  // This clears an arc's rounding errors, which could add a row of cells.
  if farthest.is_finite() { farthest.round_to(9) } else { none }
}

fn cut_by_the_rest(sides: [Side], index: Int) -> List<Side> {
  whole = sides[index]

  // With the earlier side first, two sides are cut at just the same point, despite rounding.
  whole.cut_at(
    sides[..index].flat_map(earlier => meetings(earlier, whole))
      + sides[index + 1..].flat_map(later => meetings(whole, later))
  )
}

// Returns none if another shape covers the piece, or cuts it away.
fn as_stretch(shapes: [Shape], piece: Side) -> Side? {
  (left, right) = beside(piece)
  match (is_plastic(shapes, left), is_plastic(shapes, right)) {
    (true, false) => piece
    (false, true) => piece.reversed()
    else => none
  }
}

// Returns the points just to the left and right of a side's middle.
fn beside(piece: Side) -> (Point, Point) {
  middle = piece.point_at(piece.length / 2.0)
  left = piece.heading_at(piece.length / 2.0).perpendicular() * same_place_mm
  (middle + left, middle - left)
}

fn is_plastic(shapes: [Shape], point: Point) -> Bool {
  shapes.last_where(shape => shape.outline.encloses(point)) is some(top) and top.is_solid
}

// Whether a path between two points of the edge has only plastic in between.
pub fn is_all_plastic(shapes: [Shape], edge: [Side], path: Side) -> Bool {
  // A point that's right on a seam may be in neither shape, so this steps off it at an odd angle.
  middle = path.point_at(path.length / 2.0) + outline.direction(1.0) * same_place_mm
  path.length > hair_mm and not meets_midway(edge, path) and is_plastic(shapes, middle)
}

// Whether a path meets the edge anywhere but at its own ends.
pub fn meets_midway(edge: [Side], path: Side) -> Bool {
  edge.any(stretch => meetings(path, stretch).any(point => {
    min((point - path.from).length(), (point - path.to).length()) > same_place_mm
  }))
}

// Whether there's air between the plastic at `to`, and the plastic that's at or nearest to `from`.
// `edge` has the stretches around them.
pub fn is_across_gap(edge: [Side], from: Point, to: Point) -> Bool {
  enters_plastic(edge, Side.straight(from, to))
    and edge.min_by(stretch => stretch.distance_to(from)) is some(nearest)
    and enters_plastic(edge, Side.straight(nearest.nearest_point(from), to))
}

// Whether a path both leaves the plastic and enters it.
pub fn spans_gap(edge: [Side], path: Side) -> Bool {
  enters_plastic(edge, path) and enters_plastic(edge, path.reversed())
}

fn enters_plastic(edge: [Side], path: Side) -> Bool {
  edge.any(stretch => meetings(path, stretch).any(point => {
    (point - path.from).length() > same_place_mm
      and stretch.heading_at(stretch.nearest_position(point)).cross(path.heading) > same_angle
  }))
}

// Returns the stretch that's nearest to a point.
pub fn Boundary.nearest(self, point: Point) -> Side? {
  @stretches.min_by(stretch => stretch.distance_to(point))
}

// Returns the stretches that the edge leads to from `first`, either way, within reach.
pub fn Boundary.joined_to(self, first: Side) -> List<Side> {
  var joined: List<Side> = [first], ends: List<Point> = [first.from, first.to]
  while ends.pop() is some(end) {
    if (end - @center).length() > @reach { continue }

    for stretch in @stretches {
      if stretch.distance_to(end) <= same_place_mm and not joined.has(stretch) {
        joined.push(stretch)
        ends.extend([stretch.from, stretch.to])
      }
    }
  }

  joined
}

// With the plastic on its left, the edge of a round hole or a fillet turns right.
fn is_inward_under(radius: F64, stretch: Side) -> Bool {
  stretch.curvature < 0.0 and stretch.radius() < radius - same_place_mm
}

pub fn Boundary.has_inward_curve_under(self, radius: F64) -> Bool {
  @stretches.any(
    stretch => is_inward_under(radius, stretch) and stretch.distance_to(@center) <= @reach
  )
}

// What one circle or one rounded corner makes of the edge, and the line that describes its shape.
pub type InwardCurve { pub readonly line: Int, stretches: List<Side> }

pub fn InwardCurve.is_within(self, mm: F64, point: Point) -> Bool {
  @stretches.any(stretch => stretch.distance_to(point) <= mm + same_place_mm)
}

// Returns the curves in the order of their shapes.
pub fn inward_curves_under(radius: F64, shapes: [Shape]) -> List<InwardCurve> {
  sides = shapes.flat_map(shape => shape.outline.sides)
  var curves = List<InwardCurve>(), first_side = 0
  for layer, shape in shapes {
    var own = Map<Int, List<Side>>()
    for index, whole in shape.outline.sides {
      if whole.radius() >= radius { continue }

      for piece in cut_by_the_rest(sides, first_side + index) {
        stretch = as_stretch(shapes, piece) else continue
        if is_inward_under(radius, stretch) and not is_undone(shapes, layer, stretch) {
          // A circle's two halves are one curve.
          own.get_or_insert(if shape.outline.is_circle { 0 } else { index }, []).push(stretch)
        }
      }
    }

    for _, found in own {
      curves.push(InwardCurve { line: shape.line, stretches: found })
    }

    first_side += shape.outline.sides.size
  }

  curves
}

// Whether a shape has been cut away or filled in at a stretch, which a later one happens to share.
fn is_undone(shapes: [Shape], layer: Int, stretch: Side) -> Bool {
  own = shapes[layer]
  (plastic, air) = beside(stretch)
  inside = if own.outline.encloses(plastic) { plastic } else { air }
  shapes[layer + 1..].any(
    later => later.is_solid != own.is_solid and later.outline.encloses(inside)
  )
}

pub fn Boundary.has_sharp_inside_corner(self) -> Bool {
  @stretches.any(stretch => {
    (stretch.from - @center).length() <= @reach and is_sharp_inside(@wedges_of_air(stretch.from))
  })
}

// Returns each point where sides meet, once, but for where one only leads on to the next.
pub fn junctions(shapes: [Shape]) -> List<Point> {
  sides = shapes.flat_map(shape => shape.outline.sides)
  var found = List<Point>(), seen = Set<(u64, u64)>()
  for index, earlier in sides {
    for gap, later in sides[index + 1..] {
      for point in meetings(earlier, later) {
        is_joint = gap == 0
          and (point - earlier.to).length() + (point - later.from).length() <= same_place_mm
        if is_joint or seen.has(key_of(point)) { continue }

        seen.add(key_of(point))
        found.push(point)
      }
    }
  }

  found
}

// Adding 0 turns -0 into 0.
fn key_of(point: Point) -> (u64, u64) {
  rounded = point.map(mm => mm.round_to(9) + 0.0)
  (rounded.x.bits(), rounded.y.bits())
}

// Whether plastic touches plastic at just this point, with air on both sides.
pub fn is_pinched(shapes: [Shape], point: Point) -> Bool {
  Boundary.around(shapes, point, 0.0).wedges_of_air(point).size > 1
}

// Whether round plastic lies in a round hollow, and touches it at just a point.
pub fn has_nested_pinch(shapes: [Shape]) -> Bool {
  arcs = shapes.flat_map(shape => shape.outline.sides).filter(whole => not whole.is_straight())
  arcs.any(outer => arcs.any(inner => {
    play = outer.radius() - inner.radius()
    play > same_place_mm
      and ((outer.center() - inner.center()).length() - play).abs() <= same_place_mm
      and meetings(outer, inner).any(point => {
        is_pinched(shapes, point) and Boundary.around(shapes, point, 0.0).has_sharp_inside_corner()
      })
  }))
}

const least_sharp_turn = 20.0 * pi / 180.0

// Two angles this close together differ only by rounding.
const same_angle = 1e-6

// A point has several wedges of air around it where shapes touch at just that point.
fn is_sharp_inside(wedges_of_air: [F64]) -> Bool {
  is_mostly_plastic = wedges_of_air.sum() < pi - same_angle
  is_mostly_plastic and wedges_of_air.any(wedge => pi - wedge >= least_sharp_turn - same_angle)
}

// A stretch as it's seen from one of its ends. Going counterclockwise around that point, air starts
// at a stretch that arrives there, and stops at one that leaves.
data Spoke { bearing: F64, veer: F64, arrives: Bool }

// A bearing is taken this far along, so that curves which set off together are in their true order.
// `veer` is how far the stretch has turned by then.
const hair_mm = 10.0 * same_place_mm

fn Spoke.new(outward: Side, arrives: Bool) -> Spoke {
  heading = outward.heading_at(hair_mm)
  Spoke { bearing: heading.y.atan2(heading.x), veer: outward.curvature * hair_mm, arrives }
}

// Returns the angle of each wedge of air that has its tip at the point.
fn Boundary.wedges_of_air(self, point: Point) -> List<F64> {
  var spokes = List<Spoke>()
  for stretch in @stretches {
    if (stretch.from - point).length() <= same_place_mm {
      spokes.push(Spoke(stretch, arrives: false))
    }

    if (stretch.to - point).length() <= same_place_mm {
      spokes.push(Spoke(stretch.reversed(), arrives: true))
    }
  }

  spokes.sort_by(spoke => spoke.bearing)
  var wedges = List<F64>()
  for index, spoke in spokes {
    next = spokes.get(index + 1) else Spoke { ..spokes[0], bearing: spokes[0].bearing + tau }
    if spoke.arrives and not next.arrives {
      wedges.push((next.bearing - next.veer) - (spoke.bearing - spoke.veer))
    }
  }

  wedges
}
