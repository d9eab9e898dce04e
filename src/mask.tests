import math { pi }
import random
import vectors { vec2 }
import ./description
import ./fixtures { mask_of }
import ./outline { direction }
import ./random_parts { Frame, between, pair }

fn area_of(text: Str) -> Int { mask_of(text).solid.count(is_solid => is_solid) }

fn pieces_of(text: Str) -> Int { mask_of(text).pieces().seeds.size }

test "later shapes lie on top of earlier ones" {
  expect area_of("solid rect 0,0 80,20") == 1600
  expect area_of("solid rect 0,0 80,20\nhole rect 10,10 20,500") == 1500
  expect area_of("solid rect 0,0 80,20\nhole rect 10,10 20,500\nsolid rect 0,10 15,20") == 1550
  expect area_of("hole rect 10,10 20,500\nsolid rect 0,0 80,20") == 1600
  expect (F64(area_of("solid circle -7,3 40\nhole circle -7,3 20")) - 1200.0 * pi).abs() < 20.0
}

test "shapes that share a side are one piece, and those that share a corner are two" {
  expect pieces_of("solid rect 0,0 33.3,20\nsolid rect 33.3,0 80,20") == 1
  expect area_of("solid polygon 0,0 80,0 80,31\nsolid polygon 0,0 80,31 0,31") == 80 * 31
  expect pieces_of("solid rect 0,0 40,40\nsolid rect 40,40 80,80") == 2
}

// At a half, a row or a column of pixels is scanned right through the point.
test "shapes that touch at a point are two pieces, wherever the grid falls" {
  (x, y) = (each(40.0, 40.3, 40.5), each(20.0, 20.3, 20.5))
  rail = "solid rect 0,0 80,{y}"
  for shapes in [
    "{rail}\nsolid polygon {x},{y} 60,50 20,50",
    "{rail}\nsolid circle {x},{y + 15.0} 15",
    "solid rect 0,0 {x},80\nsolid circle {x + 15.0},{y} 15",
    "solid rect 0,0 {x},{y}\nsolid rect {x},{y} 80,40",
    "solid rect 0,{y} {x},40\nsolid rect {x},0 80,{y}",
    "solid rect 0,0 80,40\nhole polygon {x},{y} 0,-9 80,-9\nhole polygon {x},{y} 0,49 80,49",
    "solid polygon 0,0 80,0 {x},{y} 80,40 0,40 {x},{y}",
    "solid polygon 0,0 80,0 {1.5 * x - 40.0},{1.5 * y} {1.5 * x},{1.5 * y}",
  ] {
    expect pieces_of(shapes) == 2
  }

  expect pieces_of("{rail}\nsolid circle {x},{y + 14.9} 15") == 1
}

test "a flat curve that touches a rail just beside a scan is still a piece of its own" {
  trim = "hole rect -9000,0 0,11000\nhole rect 80,0 9000,11000\nhole rect 0,40 80,11000"
  expect pieces_of("solid circle 40.502,5020 5000\n{trim}\nsolid rect 0,0 80,20") == 2
}

test "a drawn disk is a piece of its own, whatever kind of edge it touches" (seed: u64) {
  var rng = random.new(seed)
  at = Frame.draw(edit rng)
  (radius, bend) = (between(edit rng, 3.0, 15.0), between(edit rng, 16.0, 99.0))
  for base in [
    "solid {at.rect(-15.0, -5.0, 15.0, 0.0)}",
    "solid {at.circle(0.0, -bend / 9.0, bend / 9.0)}",
    "solid {at.rect(-15.0, -5.0, 15.0, 9.0)}\nhole {at.circle(0.0, bend, bend)}",
  ] {
    described = description.parse("{base}\nsolid {at.circle(0.0, radius, radius)}")
    expect Mask(described.shapes, 10 + rng.below(20)).pieces().seeds.size == 2
  }
}

test "a hairline cut parts the plastic at any slant" (bottom: u8, top: u8) {
  (a, b) = (10.0 + F64(bottom) / 5.0, 10.0 + F64(top) / 5.0)
  cut = "hole polygon {a},-1 {a + 0.001},-1 {b + 0.001},21 {b},21"
  expect pieces_of("solid rect 0,0 80,20\n{cut}") == 2
}

test "a sharp wedge stays in one piece" (tip: u8) {
  expect pieces_of("solid polygon 0,0 0,8 80,{F64(tip) / 4.0}") == 1
}

test "a part with no plastic is refused" {
  expect mask_of(each("", "hole circle 0,0 5")) fails Refusal {
    reason: "the part has no solid shape",
    ..,
  }

  expect mask_of("solid circle 0,0 0") fails Refusal {
    reason: "the part is under 0.01 mm across",
    ..,
  }

  expect mask_of(
    each("solid circle 0,0 5\nhole circle 0,0 6", "solid rect 0,0 80,1")
  ) fails Refusal { reason: "no plastic is left, or it's all too thin for the grid", .. }
}

test "a hole that just misses the plastic takes none of it" {
  expect area_of("solid rect 0,0 80,19.7\nhole rect 10,19.8 20,30") == 1600
}

fn bulk_of(text: Str) -> F64 {
  mask = mask_of(text)
  pixels = List.filled_by(mask.grid.size(), index => mask.grid.pixel(index))
  F64(pixels.filter(pixel => mask.is_solid(pixel)).sum(pixel => mask.bulk(pixel)))
    / F64(full_coverage)
}

test "the pixels' bulk adds up to the true area" {
  height = each(19.7, 20.0, 20.4)
  expect (bulk_of("solid rect 0,0 80,{height}") - 80.0 * height).abs() < 0.01
  expect (bulk_of("solid rect 0,0 80,20\nhole circle {height},10 5") - (1600.0 - 25.0 * pi)).abs()
    < 0.5
}

test "the grid fits the plastic that's left, whatever was cut away" (seed: u64) {
  var rng = random.new(seed)
  at = Frame {
    origin: random_parts.near_middle(edit rng, 99.0),
    slant: direction(between(edit rng, -pi, pi)),
  }

  (radius, spread) = (between(edit rng, 20.0, 200.0), between(edit rng, 0.8, 3.0))

  // A cap is cut from a disk, and a star may be added. `rim` has points all around what's left.
  chord = radius * spread.cos()
  cut = at.points([(chord, -999.0), (chord, 999.0), (-999.0, 999.0), (-999.0, -999.0)])
  var text = "solid {at.circle(0.0, 0.0, radius)}\nhole polygon {cut}"
  var rim = List.filled_by(2001, i => {
    at.placed(direction(spread * (F64(i) / 1000.0 - 1.0)) * radius)
  })

  if rng.below(2) == 0 {
    corners = random_parts.star(edit rng)
    text.add("\nsolid polygon {corners.map(pair).join(" ")}")
    rim.extend(corners)
  }

  var low = rim[0], high = rim[0]
  for point in rim { (low, high) = (low.min(point), high.max(point)) }
  area = mask_of(text).grid
  expect (area.longer_side_mm() - (high - low).max_abs_component()).abs() < 0.001
  expect (area.corner_mm(Pixel { x: 16, y: 16 }) - low).length() < 0.001

  spare = area.corner_mm(Pixel { x: area.width - 16, y: area.height - 16 }) - high
  expect [spare.x, spare.y].all(mm => -0.001 < mm < area.cell_mm() + 0.001)
}

test "a shallow scoop of a large radius is as deep as it's described" {
  // Such a flat arc is a parabola, which leaves a third of its rise on average.
  expected = 80.0 * (5.0 + 40.0 * 40.0 / (2.0 * 5000.0) / 3.0)
  expect (bulk_of("solid rect 0,0 80,10\nhole circle 40,5005 5000") - expected).abs() < 1.0
}

test "a disk that fills the round end of a slanted slot leaves no crack" {
  slot = "hole polygon 38,6 round 10 54,18 round 10 42,34 round 10 26,22 round 10"
  expect area_of("solid rect 0,0 80,40\n{slot}\nsolid circle 40,20 10") == 3200
}

test "shapes that share a drawn curve have no crack between them" (seed: u64) {
  var rng = random.new(seed)
  at = Frame {
    origin: random_parts.near_middle(edit rng, 9.0),
    slant: direction(between(edit rng, -pi, pi)),
  }

  size = between(edit rng, 1.0, 30.0)
  corners = [(-size, -size), (size, -size), (size, size), (-size, size)].map(
    ((x, y)) => "{at.point(x, y)} round {size}"
  )
  plugged = "hole polygon {corners.join(" ")}\nsolid {at.circle(0.0, 0.0, size)}"
  expect area_of("solid rect -40,-40 40,40\n{plugged}") == 6400
}

test "a shape that's given a hundred times is drawn without delay" {
  set_time_limit(20s)
  expect pieces_of("solid rect 0,0 80,20.5\n".repeat(100)) == 1
}

test "designs keep their coordinates on one grid, which fits the box around them all" {
  designs = ["solid rect 0,0 30,10", "solid circle 60,-10 20\nhole rect 0,-40 90,-10"].map(
    text => description.parse(text).shapes
  )
  boxes = designs.map(shapes => bounds_of(shapes))
  (bar, dome) = (Mask(designs[0], 10, boxes), Mask(designs[1], 10, boxes.reversed()))
  expect bar.grid == Grid { width: 112, height: 56, origin: vec2(-16.0, -26.0), pixel_mm: 1.0 }
  expect dome.grid == bar.grid
  expect bar.bounds.longer_side() == 30.0 and dome.bounds.longer_side() == 40.0

  (in_bar, in_dome) = (Pixel { x: 16, y: 26 }, Pixel { x: 76, y: 16 })
  expect bar.is_solid(in_bar) and not bar.is_solid(in_dome)
  expect dome.is_solid(in_dome) and not dome.is_solid(in_bar)
}
