// Closed outlines in millimeters, with y pointing up. Curves are drawn as many short sides.
import math { pi, tau }
import vectors { Vec2, vec2 }

pub type Point = Vec2<F64>

// A corner whose radius is 0 is sharp.
pub data Corner { point: Point, radius: F64 = 0.0 }

pub type Outline { pub readonly points: List<Point> }

// Each case holds the position of the corner where the faulty side starts.
pub type BadSide = no_length(Int) | too_short_to_round(Int)

// With a side for each degree, a curve strays by under a tenth of a pixel on the finest grid.
const sides_per_turn = 360

pub fn direction(angle: F64) -> Point { vec2(angle.cos(), angle.sin()) }

pub fn circle(center: Point, radius: F64) -> Outline {
  step = tau / F64(sides_per_turn)
  Outline {
    points: List.filled_by(sides_per_turn, i => center + direction(F64(i) * step) * radius),
  }
}

// `from` and `to` are opposite corners.
pub fn rectangle(from: Point, to: Point, radius: F64 = 0.0) -> Outline {
  polygon([from, vec2(to.x, from.y), to, vec2(from.x, to.y)].map(point => Corner { point, radius }))
}

pub fn polygon(corners: [Corner]) -> Outline {
  require corners.size >= 3

  count = corners.size
  sides = List.filled_by(count, i => corners[(i + 1) % count].point - corners[i].point)
  var headings = List<Point>()
  for i, side in sides {
    headings.push(side.normalize() else fail BadSide.no_length(i))
  }

  bends =
    List.filled_by(count, i => Bend(corners[i], headings[(i + count - 1) % count], headings[i]))
  for i, side in sides {
    // The slack lets two arcs meet exactly, as they do at the end of a slot.
    needed = bends[i].setback() + bends[(i + 1) % count].setback()
    if needed > side.length() * (1.0 + 1e-9) { fail BadSide.too_short_to_round(i) }
  }

  Outline { points: bends.flat_map(bend => bend.points()) }
}

// The outline arrives at the corner along `heading`, and turns left by `turn` radians.
type Bend { corner: Corner, heading: Point, turn: F64 }

fn Bend.new(corner: Corner, heading: Point, next_heading: Point) -> Bend {
  Bend { corner, heading, turn: heading.cross(next_heading).atan2(heading.dot(next_heading)) }
}

// How far from the corner its arc meets each side.
fn Bend.setback(self) -> F64 { @corner.radius * (@turn.abs() / 2.0).tan() }

fn Bend.points(self) -> List<Point> {
  if @corner.radius == 0.0 { return [@corner.point] }

  to_center =
    @heading.perpendicular() * (if @turn > 0.0 { @corner.radius } else { -@corner.radius })
  center = @corner.point - @heading * @setback() + to_center
  steps = (@turn.abs() / tau * F64(sides_per_turn)).ceil().to_int_clamped(1, sides_per_turn)
  List.filled_by(steps + 1, i => center - to_center.rotate(direction(@turn * F64(i) / F64(steps))))
}

pub type Axis = x | y

// Returns where the outline crosses the line that runs along `axis`, at `level` on the other axis.
// A corner that's on the line counts as just below it, so there's always an even number.
pub fn Outline.crossings(self, axis: Axis, level: F64) -> List<F64> {
  var found = List<F64>()
  for i, point in @points {
    from = with_axis_first(point, axis)
    to = with_axis_first(@points[(i + 1) % @points.size], axis)
    if (from.y <= level) != (to.y <= level) {
      found.push(from.x + (to.x - from.x) * (level - from.y) / (to.y - from.y))
    }
  }

  found
}

pub fn with_axis_first(point: Point, axis: Axis) -> Point {
  if axis is :x { point } else { vec2(point.y, point.x) }
}
