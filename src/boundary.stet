// Traces the plastic's edge as it's described, whatever the grid makes of it.
//
// The edge comes in stretches, each with plastic on its left and air on its right. Where shapes
// share an edge, each of them gives a stretch for it.
import vectors { vec2 }
import ./outline { Point }
import ./part { Shape, sides_of }
import ./rect { Rect }
import ./side { Side, meetings, same_place_mm }
import ./vicinity { Vicinity }

// `layer` is the position of a stretch's shape, and `side` is that of its side in the shape.
pub data Traced { stretch: Side, layer: Int, side: Int }

// Returns the wanted stretches, in the order of their shapes. `is_wanted` is asked of each whole
// side, and then of its pieces, which may run either way.
pub fn trace_edge(shapes: [Shape], is_wanted: fn(Side) -> Bool) -> List<Traced> {
  sides = sides_of(shapes)
  var found = List<Traced>(), first_side = 0
  for layer, shape in shapes {
    for index, whole in shape.outline.sides {
      if not is_wanted(whole) { continue }

      for piece in cut_by_the_rest(sides, first_side + index) {
        if is_wanted(piece) and as_stretch(shapes, piece) is some(stretch) {
          found.push(Traced { stretch, layer, side: index })
        }
      }
    }

    first_side += shape.outline.sides.size
  }

  found
}

// Returns the stretches that are near enough to matter.
pub fn stretches(shapes: [Shape], is_near: fn(Side) -> Bool) -> List<Side> {
  trace_edge(shapes, is_near).map(traced => traced.stretch)
}

// Returns all of the edge, with one stretch where shapes share it.
pub fn whole_edge(shapes: [Shape]) -> List<Side> {
  all = stretches(shapes, _ => true)
  Map
    .of(all, stretch => {
      middle = stretch.point_at(stretch.length / 2.0)
      ((key_of(stretch.from), key_of(middle), key_of(stretch.to)), stretch)
    })
    .values()
}

// Points that differ only by rounding share a key. Adding 0 turns -0 into 0.
pub fn key_of(point: Point) -> (u64, u64) {
  rounded = point.map(mm => mm.round_to(9) + 0.0)
  (rounded.x.bits(), rounded.y.bits())
}

// Returns the box around the plastic, or none if there isn't any.
pub fn bounds(shapes: [Shape]) -> Rect? {
  (right, up) = (vec2(1.0, 0.0), vec2(0.0, 1.0))
  low = -vec2(try extent(shapes, -right), try extent(shapes, -up))
  high = vec2(try extent(shapes, right), try extent(shapes, up))
  Rect { low, high }
}

// Starting with the side that goes farthest, this seldom has to cut more than a few.
fn extent(shapes: [Shape], way: Point) -> F64? {
  sides = sides_of(shapes).sorted_by(whole => -whole.extent(way))
  var farthest = -F64.infinity()
  for index, whole in sides {
    if whole.extent(way) <= farthest { break }

    for piece in cut_by_the_rest(sides, index) {
      if as_stretch(shapes, piece) is not none { farthest = max(farthest, piece.extent(way)) }
    }
  }

  // This clears an arc's rounding errors, which could add a row of cells.
  if farthest.is_finite() { farthest.round_to(9) } else { none }
}

fn cut_by_the_rest(sides: [Side], index: Int) -> List<Side> {
  whole = sides[index]

  // With the earlier side first, two sides are cut at just the same point, despite rounding.
  whole.cut_at(
    sides[..index].flat_map(earlier => meetings(earlier, whole))
      + sides[index + 1..].flat_map(later => meetings(whole, later))
  )
}

// Returns none if another shape covers the piece, or cuts it away.
fn as_stretch(shapes: [Shape], piece: Side) -> Side? {
  (left, right) = beside(piece)
  match (is_plastic(shapes, left), is_plastic(shapes, right)) {
    (true, false) => piece
    (false, true) => piece.reversed()
    else => none
  }
}

// Returns the points just to the left and right of a side's middle.
pub fn beside(piece: Side) -> (Point, Point) {
  middle = piece.point_at(piece.length / 2.0)
  left = piece.heading_at(piece.length / 2.0).perpendicular() * same_place_mm
  (middle + left, middle - left)
}

pub fn is_plastic(shapes: [Shape], point: Point) -> Bool {
  shapes.last_where(shape => shape.outline.encloses(point)) is some(top) and top.is_solid
}

// The edge in a vicinity. `traced` has the stretches again, with where each comes from.
pub type Boundary {
  pub readonly vicinity: Vicinity,
  pub readonly stretches: List<Side>,
  pub readonly traced: List<Traced>,
}

pub fn Boundary.new(shapes: [Shape], vicinity: Vicinity) -> Boundary {
  // This goes a little farther, so that a corner at the very limit has all of its stretches.
  traced = trace_edge(shapes, edge => vicinity.nearly_meets(edge))
  Boundary { vicinity, stretches: traced.map(found => found.stretch), traced }
}

// Returns the stretch that's nearest to a point.
pub fn Boundary.nearest(self, point: Point) -> Side? {
  @stretches.min_by(stretch => stretch.distance_to(point))
}

// Returns the stretches that the edge leads to from `first`, either way, within the vicinity.
pub fn Boundary.joined_to(self, first: Side) -> List<Side> {
  var joined: List<Side> = [first], ends: List<Point> = [first.from, first.to]
  while ends.pop() is some(end) {
    if not @vicinity.has(end) { continue }

    for stretch in @stretches {
      if stretch.distance_to(end) <= same_place_mm and not joined.has(stretch) {
        joined.push(stretch)
        ends.extend([stretch.from, stretch.to])
      }
    }
  }

  joined
}
