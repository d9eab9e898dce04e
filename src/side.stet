// Straight lines and arcs, kept exact, so that a small curve can be told from a corner.
import math { tau }
import vectors { vec2 }
import ./outline { Point, direction }

// Two points or edges this close together are the same one, and differ only by rounding.
pub const same_place_mm = 1e-9

// This is too short to see, but too long to come from rounding.
pub const hair_mm = 10.0 * same_place_mm

// Two angles this close together differ only by rounding.
pub const same_angle = 1e-6

// A side leaves `from` along the unit vector `heading`, and turns left by `curvature` radians in
// each millimeter. It turns by at most a half circle in all.
pub data Side { from: Point, to: Point, heading: Point, length: F64, curvature: F64 = 0.0 }

pub fn Side.straight(from: Point, to: Point) -> Side {
  Side { from, to, heading: (to - from).normalize_or_zero(), length: (to - from).length() }
}

// Returns the arc that turns left by `turn` radians.
pub fn Side.arc(from: Point, heading: Point, radius: F64, turn: F64) -> Side {
  require radius > 0.0

  curvature = (if turn > 0.0 { 1.0 } else { -1.0 }) / radius
  arc = Side { from, to: from, heading, length: radius * turn.abs(), curvature }
  Side { ..arc, to: arc.point_at(arc.length) }
}

pub fn Side.is_straight(self) -> Bool { @curvature == 0.0 }

// A straight side's is infinite.
pub fn Side.radius(self) -> F64 { 1.0 / @curvature.abs() }

pub fn Side.center(self) -> Point { @from + @heading.perpendicular() / @curvature }

// A position is a distance along the side from its start.
pub fn Side.heading_at(self, position: F64) -> Point {
  @heading.rotate(direction(@curvature * position))
}

pub fn Side.point_at(self, position: F64) -> Point {
  if @is_straight() { return @from + @heading * position }
  @center() - @heading_at(position).perpendicular() / @curvature
}

pub fn Side.reversed(self) -> Side {
  Side { ..self, from: @to, to: @from, heading: -@heading_at(@length), curvature: -@curvature }
}

pub fn Side.nearest_position(self, point: Point) -> F64 {
  if @is_straight() { return (point - @from).dot(@heading).clamp(0.0, @length) }

  middle = @length / 2.0
  to_middle = -@heading_at(middle).perpendicular() / @curvature
  (middle + angle_between(to_middle, point - @center()) / @curvature).clamp(0.0, @length)
}

pub fn Side.nearest_point(self, point: Point) -> Point { @point_at(@nearest_position(point)) }

pub fn Side.distance_to(self, point: Point) -> F64 { (point - @nearest_point(point)).length() }

// Returns how far the side goes in the direction of a unit vector.
pub fn Side.extent(self, way: Point) -> F64 {
  ends = max(@from.dot(way), @to.dot(way))
  if @is_straight() {
    ends
  } else {
    max(ends, @nearest_point(@center() + way * @radius()).dot(way))
  }
}

// Returns points of this side between which it only gets nearer to a straight one, or only farther.
pub fn Side.turning_points(self, line: Side) -> List<Point> {
  var targets: List<Point> = [line.from, line.to]
  if not @is_straight() {
    across = line.heading.perpendicular() * @radius()
    targets.extend(
      [across, -across, @center() - line.from, @center() - line.to].map(way => @center() + way)
    )
  }

  meetings(line, self) + targets.map(target => @nearest_point(target)) + [@from, @to]
}

// Returns how near this side comes to a straight one.
pub fn Side.gap_to(self, line: Side) -> F64 {
  var gap = F64.infinity()
  for point in @turning_points(line) { gap = min(gap, line.distance_to(point)) }
  gap
}

// Returns how far to the left of one vector another is, from -pi to pi.
pub fn angle_between(from: Point, to: Point) -> F64 { from.cross(to).atan2(from.dot(to)) }

// Returns how far someone at `point` turns to the left, in looking along the whole side.
pub fn Side.angle_seen_from(self, point: Point) -> F64 {
  angle = angle_between(@from - point, @to - point)

  // From inside its circle, an arc is always seen to go the way that it turns.
  is_long_way = angle * @curvature < 0.0 and (point - @center()).length() < @radius()
  if not is_long_way { return angle }
  if angle < 0.0 { angle + tau } else { angle - tau }
}

// A quick test, which is false only for sides that are farther apart than this.
pub fn Side.may_be_within(self, mm: F64, other: Side) -> Bool {
  (@from - other.from).length() <= @length + other.length + mm
}

// Returns where two sides cross or touch, and the ends of any stretch that they share. A point may
// be given more than once.
pub fn meetings(a: Side, b: Side) -> List<Point> {
  // Most pairs are too far apart to need the slower work below.
  if not a.may_be_within(2.0 * same_place_mm, b) { return [] }

  var points = match (a.is_straight(), b.is_straight()) {
    (true, true) => line_and_line(a, b)
    (true, false) => line_and_circle(a, b)
    (false, true) => line_and_circle(b, a)
    (false, false) => circle_and_circle(a, b)
  }

  points.extend([a.from, a.to, b.from, b.to])
  points.filter(point => max(a.distance_to(point), b.distance_to(point)) <= same_place_mm)
}

fn line_and_line(a: Side, b: Side) -> List<Point> {
  slant = a.heading.cross(b.heading)
  if slant.abs() < F64.epsilon() { return [] }
  [a.point_at((b.from - a.from).cross(b.heading) / slant)]
}

// Returns half the chord that a line cuts from an arc's circle, this far from its center. A line
// that just touches cuts none, since the square root would turn a rounding error into a gap.
pub fn Side.half_chord(self, apart: F64) -> F64 {
  overlap = @radius() - apart
  if overlap <= same_place_mm { 0.0 } else { (overlap * (@radius() + apart)).sqrt() }
}

fn line_and_circle(line: Side, arc: Side) -> List<Point> {
  foot = line.point_at((arc.center() - line.from).dot(line.heading))
  half_chord = line.heading * arc.half_chord((arc.center() - foot).length())
  [foot - half_chord, foot + half_chord]
}

fn circle_and_circle(a: Side, b: Side) -> List<Point> {
  // Measuring from the smaller circle loses less to rounding.
  (small, large) = if a.radius() <= b.radius() { (a, b) } else { (b, a) }
  apart = (large.center() - small.center()).length()
  if apart <= same_place_mm { return [] }

  toward = (large.center() - small.center()) / apart
  outside = apart - large.radius()
  if small.radius() - outside.abs() <= same_place_mm { return [small.center() + toward * outside] }

  to_chord = (outside * (apart + large.radius()) + small.radius().powi(2)) / (2.0 * apart)
  foot = small.center() + toward * to_chord
  half_chord = toward.perpendicular() * (small.radius().powi(2) - to_chord.powi(2)).sqrt()
  [foot - half_chord, foot + half_chord]
}

// Cuts the side at points that lie on it, and returns the pieces that have a length.
pub fn Side.cut_at(self, points: [Point]) -> List<Side> {
  var pieces = List<Side>(), from = @from, start = 0.0
  for to in points.sorted_by(point => @nearest_position(point)) + [@to] {
    end = @nearest_position(to)
    if end - start <= same_place_mm { continue }

    pieces.push(Side { ..self, from, to, heading: @heading_at(start), length: end - start })
    (from, start) = (to, end)
  }

  pieces
}

// Cuts an arc at the top, bottom, left and right of its circle.
pub fn Side.quarters(self) -> List<Side> {
  if @is_straight() { return [self] }

  ways = [vec2(1.0, 0.0), vec2(0.0, 1.0), vec2(-1.0, 0.0), vec2(0.0, -1.0)]
  @cut_at(ways.map(way => @nearest_point(@center() + way * @radius())))
}
