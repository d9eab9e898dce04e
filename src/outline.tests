import random
import ./random_parts { between }

// This adds up thin slices, for an outline that's between -20 and 20.
fn Outline.area(self) -> F64 {
  var total = 0.0
  for slice in -4000..4000 {
    ends = @crossings(:x, (F64(slice) + 0.5) / 200.0).sorted_by(at => at)
    for i in 0..ends.size by 2 { total += (ends[i + 1] - ends[i]) / 200.0 }
  }

  total
}

fn corner(x: F64, y: F64, radius: F64 = 0.0) -> Corner { Corner { point: vec2(x, y), radius } }

test "a circle has a circle's area" {
  expect (circle(vec2(3.0, 4.0), 10.0).area() - 100.0 * pi).abs() < 0.02
}

test "a rectangle that's rounded as far as it goes is a slot" {
  slot = rectangle(vec2(30.0, 10.0), vec2(0.0, 0.0), 5.0)
  expect (slot.area() - (200.0 + 25.0 * pi)).abs() < 0.01
}

test "rounding an inside corner adds a fillet, whichever way the outline runs" {
  var corners: List<Corner> = [
    corner(0.0, 0.0),
    corner(20.0, 0.0),
    corner(20.0, 10.0),
    corner(10.0, 10.0, 4.0),
    corner(10.0, 20.0),
    corner(0.0, 20.0),
  ]
  if each(false, true) { corners.reverse() }
  expect (polygon(corners).area() - (300.0 + 16.0 - 4.0 * pi)).abs() < 0.01
}

test "a side has to have a length, and room for its arcs" {
  expect rectangle(vec2(0.0, 0.0), vec2(5.0, 0.0)) fails BadSide.no_length(1)
  expect rectangle(vec2(0.0, 0.0), vec2(30.0, 10.0), 5.1) fails BadSide.too_short_to_round(1)
}

test "a line crosses a rectangle at its sides" {
  shape = rectangle(vec2(1.0, 2.0), vec2(5.0, 9.0))
  expect shape.crossings(:x, 3.0).sorted_by(at => at) == [1.0, 5.0]
  expect shape.crossings(:y, 3.0).sorted_by(at => at) == [2.0, 9.0]
  expect shape.crossings(:x, 10.0).is_empty()
}

test "a line that enters an outline leaves it" (points: List<(i8, i8)>, axis: Axis, level: i8) {
  corners = points.map(((x, y)) => vec2(F64(x), F64(y)))
  sides =
    List.filled_by(corners.size, i => Side.straight(corners[i], corners[(i + 1) % corners.size]))
  for shape in samples() + [Outline(sides)] {
    expect shape.crossings(axis, F64(level)).size % 2 == 0
  }
}

fn samples() -> List<Outline> {
  star = [(0.0, 20.0), (12.0, -16.0), (-19.0, 6.0), (19.0, 6.0), (-12.0, -16.0)]
  [
    circle(vec2(3.0, 4.0), 10.0),
    rectangle(vec2(15.0, -5.0), vec2(-15.0, 5.0), 5.0),
    polygon([
      corner(-20.0, -20.0),
      corner(20.0, 0.0, 1.0),
      corner(0.0, 0.0, 6.0),
      corner(0.0, 20.0),
    ]),
    polygon(star.map(((x, y)) => corner(x, y, 1e-30))),
  ]
}

test "the exact sides join end to end" {
  for shape in samples() {
    for i, before in shape.sides {
      expect (shape.sides[(i + 1) % shape.sides.size].from - before.to).length() < 1e-12
    }
  }
}

test "the exact sides enclose what's drawn" (x: i8, y: i8) {
  point = vec2(F64(x), F64(y)) / 5.0
  for shape in samples() {
    if shape.sides.any(near => near.distance_to(point) < same_place_mm) { continue }
    expect shape.encloses(point)
      == (shape.crossings(:x, point.y).count(at => at > point.x) % 2 == 1)
  }
}

test "a drawn outline of any size is crossed just where its exact sides are" (
  seed: u64,
  axis: Axis,
) {
  var rng = random.new(seed)
  scale = 10.0.pow(between(edit rng, -2.0, 3.3))
  star =
    random_parts.star(edit rng).map(point => Corner { point: point * scale, radius: scale * 0.3 })
  for shape in [
    polygon(star),
    circle(random_parts.near_middle(edit rng, 9.0 * scale), 30.0 * scale),
  ] {
    for whole in shape.sides {
      point = with_axis_first(whole.point_at(whole.length * between(edit rng, 0.1, 0.9)), axis)
      found = shape.crossings(axis, point.y)
      expect found.size % 2 == 0 and found.any(at => (at - point.x).abs() < 0.01 * scale)
      for stray_mm in [0.0, 0.001] {
        for at in shape.crossings(axis, point.y, stray_mm) {
          crossing = with_axis_first(vec2(at, point.y), axis)
          expect shape.sides.any(near => near.distance_to(crossing) < stray_mm + 1e-8)
        }
      }
    }
  }
}
