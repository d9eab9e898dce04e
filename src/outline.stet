// Closed outlines in millimeters, with y pointing up.
import math { pi, tau }
import vectors { Vec2, vec2 }
import ./side { Side, angle_between, same_place_mm }

pub type Point = Vec2<F64>

// A corner whose radius is 0 is sharp.
pub data Corner { point: Point, radius: F64 = 0.0 }

// `sides` is the exact shape. `points` is for drawing it, with each curve as many short lines.
pub type Outline { pub readonly points: List<Point>, pub readonly sides: List<Side> }

// Each case holds the position of the corner where the faulty side starts.
pub type BadSide = no_length(Int) | too_short_to_round(Int)

// With a side for each degree, a curve strays by under a tenth of a pixel on the finest grid.
const sides_per_turn = 360

// A tighter curve is given this radius, so that rounding errors can't shrink it to a sharp point.
const tightest_radius_mm = 100.0 * same_place_mm

fn traceable(radius: F64) -> F64 {
  if radius == 0.0 { 0.0 } else { max(radius, tightest_radius_mm) }
}

pub fn direction(angle: F64) -> Point { vec2(angle.cos(), angle.sin()) }

pub fn circle(center: Point, radius: F64) -> Outline {
  step = tau / F64(sides_per_turn)
  Outline {
    points: List.filled_by(sides_per_turn, i => center + direction(F64(i) * step) * radius),
    sides: half_circles(center, traceable(radius)),
  }
}

fn half_circles(center: Point, radius: F64) -> List<Side> {
  if radius == 0.0 { return [] }
  [vec2(1.0, 0.0), vec2(-1.0, 0.0)].map(
    outward => Side.arc(center + outward * radius, outward.perpendicular(), radius, pi)
  )
}

// `from` and `to` are opposite corners.
pub fn rectangle(from: Point, to: Point, radius: F64 = 0.0) -> Outline {
  polygon([from, vec2(to.x, from.y), to, vec2(from.x, to.y)].map(point => Corner { point, radius }))
}

pub fn polygon(corners: [Corner]) -> Outline {
  require corners.size >= 3

  count = corners.size
  sides = List.filled_by(count, i => corners[(i + 1) % count].point - corners[i].point)
  var headings = List<Point>()
  for i, side in sides {
    headings.push(side.normalize() else fail BadSide.no_length(i))
  }

  bends =
    List.filled_by(count, i => Bend(corners[i], headings[(i + count - 1) % count], headings[i]))
  for i, side in sides {
    // The slack lets two arcs meet exactly, as they do at the end of a slot.
    needed = bends[i].setback() + bends[(i + 1) % count].setback()
    if needed > side.length() * (1.0 + 1e-9) { fail BadSide.too_short_to_round(i) }
  }

  var exact = List<Side>()
  for i, bend in bends {
    if bend.arc() is some(arc) { exact.push(arc) }
    if bend.line_to(bends[(i + 1) % count]) is some(line) { exact.push(line) }
  }

  Outline { points: bends.flat_map(bend => bend.points()), sides: exact }
}

// The outline arrives at the corner along `heading`, and turns left by `turn` radians.
type Bend { corner: Corner, heading: Point, turn: F64 }

fn Bend.new(corner: Corner, heading: Point, next_heading: Point) -> Bend {
  Bend { corner, heading, turn: angle_between(heading, next_heading) }
}

// How far from the corner its arc meets each side.
fn Bend.setback(self) -> F64 { @corner.radius * (@turn.abs() / 2.0).tan() }

fn Bend.traceable_setback(self) -> F64 { traceable(@corner.radius) * (@turn.abs() / 2.0).tan() }

fn Bend.start(self) -> Point { @corner.point - @heading * @traceable_setback() }

fn Bend.arc(self) -> Side? {
  if @corner.radius == 0.0 { return none }
  Side.arc(@start(), @heading, traceable(@corner.radius), @turn)
}

// There's no line between two arcs that meet.
fn Bend.line_to(self, next: Bend) -> Side? {
  from = @corner.point + next.heading * @traceable_setback()
  length = (next.start() - from).dot(next.heading)
  if length <= 0.0 { return none }
  Side { from, to: next.start(), heading: next.heading, length }
}

fn Bend.points(self) -> List<Point> {
  if @corner.radius == 0.0 { return [@corner.point] }

  to_center =
    @heading.perpendicular() * (if @turn > 0.0 { @corner.radius } else { -@corner.radius })
  center = @corner.point - @heading * @setback() + to_center
  steps = (@turn.abs() / tau * F64(sides_per_turn)).ceil().to_int_clamped(1, sides_per_turn)
  List.filled_by(steps + 1, i => center - to_center.rotate(direction(@turn * F64(i) / F64(steps))))
}

// Where an outline loops over itself twice, it encloses nothing, just as its crossings say.
pub fn Outline.encloses(self, point: Point) -> Bool {
  loops = (@sides.sum(each => each.angle_seen_from(point)) / tau).round()
  (loops.to_int() else panic("an angle is finite")) % 2 != 0
}

pub type Axis = x | y

// Returns where the outline crosses the line that runs along `axis`, at `level` on the other axis.
// A corner that's on the line counts as just below it, so there's always an even number.
pub fn Outline.crossings(self, axis: Axis, level: F64) -> List<F64> {
  var found = List<F64>()
  for i, point in @points {
    from = with_axis_first(point, axis)
    to = with_axis_first(@points[(i + 1) % @points.size], axis)
    if (from.y <= level) != (to.y <= level) {
      found.push(from.x + (to.x - from.x) * (level - from.y) / (to.y - from.y))
    }
  }

  found
}

pub fn with_axis_first(point: Point, axis: Axis) -> Point {
  if axis is :x { point } else { vec2(point.y, point.x) }
}
