// Closed outlines in millimeters, with y pointing up.
import math { pi, tau }
import vectors { Vec2, vec2 }
import ./side { Side, angle_between, same_place_mm }

pub type Point = Vec2<F64>

// A corner whose radius is 0 is sharp.
pub data Corner { point: Point, radius: F64 = 0.0 }

// `runs` has the sides again, cut wherever they turn back along either axis.
pub type Outline { pub readonly sides: List<Side>, runs: List<Side>, pub readonly is_circle: Bool }

fn Outline.new(take sides: List<Side>, is_circle: Bool = false) -> Outline {
  Outline { runs: sides.flat_map(whole => whole.quarters()), sides, is_circle }
}

// Each case holds the position of the corner where the faulty side starts.
pub type BadSide = no_length(Int) | too_short_to_round(Int)

// A tighter curve is given this radius, so that rounding errors can't shrink it to a sharp point.
const tightest_radius_mm = 100.0 * same_place_mm

fn traceable(radius: F64) -> F64 {
  if radius == 0.0 { 0.0 } else { max(radius, tightest_radius_mm) }
}

pub fn direction(angle: F64) -> Point { vec2(angle.cos(), angle.sin()) }

pub fn circle(center: Point, radius: F64) -> Outline {
  Outline(half_circles(center, traceable(radius)), is_circle: true)
}

fn half_circles(center: Point, radius: F64) -> List<Side> {
  if radius == 0.0 { return [] }
  [vec2(1.0, 0.0), vec2(-1.0, 0.0)].map(
    outward => Side.arc(center + outward * radius, outward.perpendicular(), radius, pi)
  )
}

// `from` and `to` are opposite corners.
pub fn rectangle(from: Point, to: Point, radius: F64 = 0.0) -> Outline {
  polygon([from, vec2(to.x, from.y), to, vec2(from.x, to.y)].map(point => Corner { point, radius }))
}

pub fn polygon(corners: [Corner]) -> Outline {
  require corners.size >= 3

  count = corners.size
  sides = List.filled_by(count, i => corners[(i + 1) % count].point - corners[i].point)
  var headings = List<Point>()
  for i, side in sides {
    headings.push(side.normalize() else fail BadSide.no_length(i))
  }

  bends =
    List.filled_by(count, i => Bend(corners[i], headings[(i + count - 1) % count], headings[i]))
  for i, side in sides {
    // The slack lets two arcs meet exactly, as they do at the end of a slot.
    needed = bends[i].setback() + bends[(i + 1) % count].setback()
    if needed > side.length() * (1.0 + 1e-9) { fail BadSide.too_short_to_round(i) }
  }

  var exact = List<Side>()
  for i, bend in bends {
    if bend.arc() is some(arc) { exact.push(arc) }
    if bend.line_to(bends[(i + 1) % count]) is some(line) { exact.push(line) }
  }

  Outline(exact)
}

// The outline arrives at the corner along `heading`, and turns left by `turn` radians.
type Bend { corner: Corner, heading: Point, turn: F64 }

fn Bend.new(corner: Corner, heading: Point, next_heading: Point) -> Bend {
  Bend { corner, heading, turn: angle_between(heading, next_heading) }
}

// How far from the corner its arc meets each side.
fn Bend.setback(self) -> F64 { traceable(@corner.radius) * (@turn.abs() / 2.0).tan() }

fn Bend.start(self) -> Point { @corner.point - @heading * @setback() }

fn Bend.arc(self) -> Side? {
  if @corner.radius == 0.0 { return none }
  Side.arc(@start(), @heading, traceable(@corner.radius), @turn)
}

// There's no line between two arcs that meet.
fn Bend.line_to(self, next: Bend) -> Side? {
  from = @corner.point + next.heading * @setback()
  length = (next.start() - from).dot(next.heading)
  if length <= 0.0 { return none }
  Side { from, to: next.start(), heading: next.heading, length }
}

// Where an outline loops over itself twice, it encloses nothing, just as its crossings say.
pub fn Outline.encloses(self, point: Point) -> Bool {
  loops = (@sides.sum(each => each.angle_seen_from(point)) / tau).round()
  (loops.to_int() else panic("an angle is finite")) % 2 != 0
}

pub type Axis = x | y

// Returns where the outline crosses the line that runs along `axis`, at `level` on the other axis.
// A corner that's on the line counts as just below it, so there's always an even number. A curve
// may be off by `stray_mm`.
pub fn Outline.crossings(self, axis: Axis, level: F64, stray_mm: F64 = 0.0) -> List<F64> {
  var found = List<F64>()
  for i, run in @runs {
    // A run's own end may differ by rounding from the start of the next.
    from = with_axis_first(run.from, axis)
    to = with_axis_first(@runs[(i + 1) % @runs.size].from, axis)
    if (from.y <= level) == (to.y <= level) { continue }

    if run.is_straight() {
      found.push(crossing_between(from, to, level))
    } else {
      center = with_axis_first(run.center(), axis)
      aside = drawn_half_chord(run, (level - center.y).abs(), stray_mm)
      found.push(if from.mix(to, 0.5).x < center.x { center.x - aside } else { center.x + aside })
    }
  }

  found
}

const degree = pi / 180.0

// Where it's near enough, a circle is drawn with a corner at each whole degree. Drawing it exactly
// would move listed spots whose stresses nearly tie, as in the test "a scooped bar is worst at the
// scoop". An arc follows its whole circle, so shapes that share one agree.
fn drawn_half_chord(arc: Side, apart: F64, stray_mm: F64) -> F64 {
  exact = arc.half_chord(apart)
  if exact == 0.0 or arc.radius() * (1.0 - (degree / 2.0).cos()) > stray_mm { return exact }

  below = (apart.atan2(exact) / degree).floor() * degree
  (from, to) = (direction(below) * arc.radius(), direction(below + degree) * arc.radius())
  crossing_between(from, to, apart)
}

fn crossing_between(from: Point, to: Point, y: F64) -> F64 {
  from.x + (to.x - from.x) * (y - from.y) / (to.y - from.y)
}

pub fn with_axis_first(point: Point, axis: Axis) -> Point {
  if axis is :x { point } else { vec2(point.y, point.x) }
}
