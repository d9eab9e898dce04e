import math { pi }
import vectors { vec2 }

fn line(from: Point, to: Point) -> Side { Side.straight(from, to) }

// The top half of a circle, which runs counterclockwise.
fn arch(x: F64, y: F64, radius: F64) -> Side {
  Side.arc(vec2(x + radius, y), vec2(0.0, 1.0), radius, pi)
}

fn is_at(point: Point, x: F64, y: F64) -> Bool { (point - vec2(x, y)).length() < 1e-12 }

fn meet_just_at(a: Side, b: Side, expected: [(F64, F64)]) -> Bool {
  [meetings(a, b), meetings(b, a)].all(found => {
    found.all(point => expected.any(((x, y)) => is_at(point, x, y)))
      and expected.all(((x, y)) => found.any(point => is_at(point, x, y)))
  })
}

test "an arc turns either way" {
  expect is_at(Side.arc(vec2(1.0, 1.0), vec2(1.0, 0.0), 2.0, pi / 2.0).to, 3.0, 3.0)
  expect is_at(Side.arc(vec2(1.0, 1.0), vec2(1.0, 0.0), 2.0, -pi / 2.0).to, 3.0, -1.0)
}

test "a distance is to the side, and not to the rest of its line or circle" {
  flat = line(vec2(0.0, 0.0), vec2(10.0, 0.0))
  expect flat.distance_to(vec2(3.0, 4.0)) == 4.0 and flat.distance_to(vec2(13.0, 4.0)) == 5.0
  expect (arch(0.0, 0.0, 4.0).distance_to(vec2(-6.0, 8.0)) - 6.0).abs() < 1e-12
  expect (arch(0.0, 0.0, 4.0).distance_to(vec2(-1.0, -4.0)) - 5.0).abs() < 1e-12
}

test "lines meet where they cross, or at the ends of what they share" {
  flat = line(vec2(0.0, 0.0), vec2(10.0, 0.0))
  expect meet_just_at(flat, line(vec2(1.0, -1.0), vec2(5.0, 1.0)), [(3.0, 0.0)])
  expect meet_just_at(flat, line(vec2(1.0, 1.0), vec2(5.0, 9.0)), [])
  expect meet_just_at(flat, line(vec2(12.0, 0.0), vec2(7.0, 0.0)), [(7.0, 0.0), (10.0, 0.0)])
}

test "an arc is crossed only where it runs" {
  curve = arch(0.0, 0.0, 5.0)
  expect meet_just_at(curve, line(vec2(-9.0, 3.0), vec2(9.0, 3.0)), [(-4.0, 3.0), (4.0, 3.0)])
  expect meet_just_at(curve, line(vec2(3.0, -9.0), vec2(3.0, 9.0)), [(3.0, 4.0)])
  expect meet_just_at(curve, arch(3.0, 0.0, 4.0), [(3.0, 4.0)])
  expect meet_just_at(curve, arch(each(0.0, 1.0, 20.0), 0.0, 2.0), [])
}

test "sides that just touch meet at one point, whatever the rounding" (tenths: u8) {
  radius = F64(tenths) / 10.0 + 0.1
  (curve, top) = (arch(0.3, 0.7, radius), 0.7 + radius)
  expect meet_just_at(curve, line(vec2(-9.0, top), vec2(9.0, top)), [(0.3, top)])
  expect meet_just_at(curve, arch(0.3, -0.4, radius + 1.1), [(0.3, top)])
}

test "an arc is seen the long way round only from under it" {
  curve = arch(0.0, 0.0, 1.0)
  expect (curve.angle_seen_from(vec2(0.0, 0.0)) - pi).abs() < 1e-12
  expect (curve.angle_seen_from(vec2(0.0, 0.999)) - 1.5 * pi).abs() < 0.01
  expect (curve.angle_seen_from(vec2(0.0, 1.001)) + 0.5 * pi).abs() < 0.01
}

test "a side is cut in order, and once at each point" {
  cuts = [vec2(-3.0, 4.0), vec2(0.0, 5.0), vec2(5.0, 0.0), vec2(0.0, 5.0)]
  [first, second, third] = arch(0.0, 0.0, 5.0).cut_at(cuts) else panic("expected three pieces")
  expect is_at(first.to, 0.0, 5.0) and is_at(second.to, -3.0, 4.0) and is_at(third.to, -5.0, 0.0)
  expect is_at(second.heading, -1.0, 0.0) and is_at(third.center(), 0.0, 0.0)
}
