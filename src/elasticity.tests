// The expected values come from Timoshenko's Theory of Elasticity and Peterson's charts.
import math { pi }
import random
import ./description
import ./fixtures { solved }
import ./random_parts { Frame, between, pair }

fn Solution.stress_near(self, x: F64, y: F64) -> Stress {
  at = @mask.grid.to_pixels(vec2(x, y))
  @stress(Pixel { x: at.x.to_int_clamped(), y: at.y.to_int_clamped() })
}

fn Solution.peak(self) -> F64 {
  var peak = 0.0
  for index in 0..@mask.grid.size() {
    peak = max(peak, @stress(@mask.grid.pixel(index)).von_mises())
  }

  peak
}

fn percent_off(actual: F64, expected: F64) -> F64 { (actual / expected - 1.0).abs() * 100.0 }

const pulled_bar = """
  thickness 5
  solid rect 0,-10 80,10
  hold x along 0,-10 0,10
  hold y at 0,0
  load 700,0 along 80,-10 80,10
  """

test "a pulled bar has force over area, and stretches by Hooke's law" {
  bar = solved(pulled_bar, 20)
  for x in [20.0, 40.0, 70.0] {
    for y in [-9.9, 0.0, 9.9] {
      expect (bar.stress_near(x, y) - Stress { xx: 7.0, yy: 0.0, xy: 0.0 }).von_mises() < 0.01
    }
  }

  expect percent_off(bar.band_count(bar.stress_near(40.0, 0.0)), 5.0) < 0.1
  expect percent_off(bar.largest_movement_mm(), 7.0 * 80.0 / 2400.0) < 0.5
}

test "each plastic stretches and narrows by README.md's numbers" {
  (name, modulus, narrowing) =
    each(("polycarbonate", 2400.0, 0.38), ("epoxy", 3300.0, 0.37), ("acrylic", 3000.0, 0.38))
  bar = solved("material {name}\n{pulled_bar}", 20)
  expect percent_off(bar.largest_movement_mm(), 7.0 * 80.0 / modulus) < 0.5

  // This is at 70,7.
  corner = Pixel { x: 156, y: 50 }
  moved = bar.movement(touched(bar.mesh, corner), corner)
  expect percent_off(-10.0 * moved.y / moved.x, narrowing) < 0.1
}

// How far the worst pixel is from an even stress, either as it's listed or by its bands.
fn Solution.percent_uneven(self, expected: F64) -> F64 {
  bands = expected * @thickness / @material.fringe_value
  var worst = 0.0
  for index in 0..@mask.grid.size() {
    pixel = @mask.grid.pixel(index)
    if not @mask.is_solid(pixel) { continue }

    stress = @stress(pixel)
    worst = max(worst, percent_off(stress.von_mises(), expected))
    worst = max(worst, percent_off(@band_count(stress), bands))
  }

  worst
}

// A bar runs from `corner` along `heading`, and its depth is to the left.
data Bar { corner: Point, heading: Point, length: F64, depth: F64 }

fn Bar.at(self, along: F64, across: F64) -> Text {
  pair(@corner + vec2(along, across).rotate(@heading))
}

fn Bar.line_across(self, along: F64, overshoot: F64) -> Text {
  "along {@at(along, -overshoot)} {@at(along, @depth + overshoot)}"
}

// The force that gives this stress, in the default thickness.
fn Bar.force(self, stress: F64) -> Text { pair(@heading * (stress * @depth * 6.0)) }

// Returns a bar that's `cells` along its longer side, and at least four along the other.
fn Bar.draw_unslanted(edit rng: random.Rng, cells: Int, cell_mm: F64) -> Bar {
  var sides = [F64(cells) * cell_mm, between(edit rng, 4.0, F64(cells)) * cell_mm]
  rng.shuffle(edit sides)
  Bar {
    corner: vec2(between(edit rng, -999.0, 999.0), between(edit rng, -999.0, 999.0)),
    heading: [vec2(1.0, 0.0), vec2(0.0, 1.0), vec2(-1.0, 0.0), vec2(0.0, -1.0)][rng.below(4)],
    length: sides[0],
    depth: sides[1],
  }
}

test "a level or upright bar on rollers has force over area in every pixel" (seed: u64) {
  var rng = random.new(seed)
  cells = 4 + rng.below(9)
  cell_mm = between(edit rng, 0.1, 30.0)
  bar = Bar.draw_unslanted(edit rng, cells, cell_mm)
  (lengthwise, sideways) = if bar.heading.y == 0.0 { ("x", "y") } else { ("y", "x") }
  overshoot = F64(rng.below(2)) * between(edit rng, 0.0, 3.0 * cell_mm)
  text = """
    material {Material.all[rng.below(3)].name}
    solid rect {bar.at(0.0, 0.0)} {bar.at(bar.length, bar.depth)}
    hold {lengthwise} {bar.line_across(0.0, overshoot)}
    hold {sideways} at {bar.at(0.0, bar.depth * F64(rng.below(3)) / 2.0)}
    load {bar.force([5.0, -5.0][rng.below(2)])} {bar.line_across(bar.length, overshoot)}
    """
  expect solved(text, cells).percent_uneven(5.0) < 1.5

  // Two specks that are too small to show move the grid, so that no side is on a pixel's border.
  spare = List.filled_by(4, _ => between(edit rng, 0.0, cell_mm))
  specks = """
    solid circle {bar.at(-spare[0], -spare[1])} 1e-6
    solid circle {bar.at(bar.length + spare[2], bar.depth + spare[3])} 1e-6
    """
  expect solved("{specks}\n{text}", cells + 2).percent_uneven(5.0) < 3.0

  // So does another design that shares the grid.
  described = description.parse(text)
  own = mask.bounds_of(described.shapes)
  other = Rect {
    low: own.low - vec2(spare[0], spare[1]),
    high: own.high + vec2(spare[2], spare[3]),
  }

  expect solve(described, cells + 2, [other]).percent_uneven(5.0) < 3.0
}

// Returns stretches that cover 0 to `whole` and overshoot it, in any order and direction. Some are
// under a pixel long, and some overlap or repeat others.
fn divided(edit rng: random.Rng, whole: F64, overshoot: F64) -> List<(F64, F64)> {
  var cuts: List<F64> = [-overshoot, whole + overshoot]
  for _ in 0..=rng.below(5) {
    share = rng.float().powi([1, 6][rng.below(2)])
    cuts.push(whole * [share, 1.0 - share, 0.5 + share / 2.0][rng.below(3)])
  }

  cuts.sort_by(cut => cut)
  var stretches = List.filled_by(cuts.size - 1, i => (cuts[i], cuts[i + 1]))
  for _ in 0..rng.below(3) {
    stretches.push([(0.0, whole), (whole * rng.float(), whole * rng.float())][rng.below(2)])
  }

  rng.shuffle(edit stretches)
  stretches.map(((from, to)) => [(from, to), (to, from)][rng.below(2)])
}

test "a bar is even however its rollers are divided, just as it is on one line" (seed: u64) {
  var rng = random.new(seed)
  (cells, cell_mm) = (4 + rng.below(9), 10.0.pow(between(edit rng, -1.0, 1.5)))
  bar = Bar.draw_unslanted(edit rng, cells, cell_mm)

  // The lines may overshoot the side, or else miss it by up to the allowance.
  allowance = min(0.75, F64(cells) * cell_mm / 50.0)
  (overshoot, miss) = [
    (0.0, 0.0),
    (between(edit rng, 0.0, 3.0 * cell_mm), 0.0),
    (0.0, between(edit rng, -allowance, allowance)),
  ][rng.below(3)]
  (lengthwise, sideways) = if bar.heading.y == 0.0 { ("x", "y") } else { ("y", "x") }
  rest = """
    solid rect {bar.at(0.0, 0.0)} {bar.at(bar.length, bar.depth)}
    hold {sideways} at {bar.at(0.0, 0.0)}
    load {bar.force(5.0)} {bar.line_across(bar.length, 0.0)}
    """
  var lines = divided(edit rng, bar.depth, overshoot)
    .map(((from, to)) => "hold {lengthwise} along {bar.at(miss, from)} {bar.at(miss, to)}")
  for _ in 0..rng.below(3) {
    across = bar.depth * [0.0, 1.0, rng.float()][rng.below(3)]
    lines.insert(rng.below(lines.size), "hold {lengthwise} at {bar.at(miss, across)}")
  }

  // Another design may move the grid, so that the side isn't on a pixel's border.
  own = mask.bounds_of(description.parse(rest).shapes)
  spare = vec2(rng.float(), rng.float()) * cell_mm * F64(rng.below(2))
  shared = [Rect { ..own, low: own.low - spare }]
  [split, whole] = [lines.join("\n"), "hold {lengthwise} {bar.line_across(miss, overshoot)}"].map(
    holds => solve(description.parse("{rest}\n{holds}"), cells + 1, shared)
  ) else panic("there are two")
  expect split.percent_uneven(5.0) < 3.0
  for index in 0..whole.mask.grid.size() {
    pixel = whole.mask.grid.pixel(index)
    expect (split.stress(pixel) - whole.stress(pixel)).von_mises() < 1e-4
  }
}

test "a roller at a point among the others leaves a bar even" {
  bar = """
    solid rect 0,0 175,306.9
    hold x along 175,0 175,306.9
    hold x at 175,306.9
    hold y at 175,0
    load -9207,0 along 0,0 0,306.9
    """
  expect solved(bar, 40).percent_uneven(5.0) < 1.5
}

test "a clamp, and rollers that stop short or slant, have a peak at their end" {
  (text, peak) = each(
    ("solid rect 0,0 80,21\nhold along 0,0 0,21", 7.85),
    ("solid rect 0,0 80,21\nhold x along 0,5 0,16", 10.54),
    ("solid rect 0,0 80,21 round 4\nhold x along 0,0 0,21", 9.84),
    ("solid polygon -5,0 80,0 80,21 5,21\nhold x along -5,0 5,21", 5.29),
  )
  bar = solved("{text}\nhold y at 40,10\nload 600,0 along 70,0 70,21", 40)
  expect percent_off(bar.peak(), peak) < 2.0
}

// The two pulls balance, so the pins carry nothing.
fn Bar.pulled_from_both_ends(self, stress: F64, overshoot: F64, miss: F64 = 0.0) -> Text {
  sideways = if @heading.dominant_axis() == 0 { "y" } else { "x" }
  """
    solid polygon {@at(0.0, 0.0)} {@at(@length, 0.0)} {@at(@length, @depth)} {@at(0.0, @depth)}
    hold at {@at(0.25 * @length, @depth / 2.0)}
    hold {sideways} at {@at(0.75 * @length, @depth / 2.0)}
    load {@force(-stress)} {@line_across(-miss, overshoot)}
    load {@force(stress)} {@line_across(@length + miss, overshoot)}
    """
}

test "a slanted bar has no hot spot at its loads" {
  bar = Bar { corner: vec2(0.0, 0.0), heading: vec2(0.8, 0.6), length: 200.0, depth: 50.0 }
  expect percent_off(solved(bar.pulled_from_both_ends(5.0, 0.0), 60).peak(), 5.0) < 3.0
}

test "a slanted bar that's described to a tenth of a millimeter has no hot spot" {
  bar = """
    solid polygon 0,0 200,1.6 199.7,33.2 -0.2,31.6
    hold at 50,16
    hold y at 150,17
    load -948,-7.6 along 0.1,-10 -0.3,41.6
    load 948,7.6 along 200.1,-8.4 199.7,43.2
    """
  expect solved(bar, 60).percent_uneven(5.0) < 5.0
}

test "a slanted load that misses by a third of a pixel still covers the end" {
  bar = Bar {
    corner: vec2(0.0, 0.0),
    heading: outline.direction(1.13146),
    length: 54.6493,
    depth: 30.6629,
  }

  expect solved(bar.pulled_from_both_ends(5.0, 9.0, 0.0883), 23).percent_uneven(5.0) < 5.0
}

test "a step just beside a loaded corner makes no hot spot" {
  bar = Bar {
    corner: vec2(0.0, 0.0),
    heading: outline.direction(1.6524),
    length: 94.14,
    depth: 31.615,
  }

  expect solved(bar.pulled_from_both_ends(5.0, 9.0), 23).percent_uneven(5.0) < 5.0
}

// With whole numbers, an edge often runs through the very centers of pixels.
test "a bar at just 45 degrees is even" {
  (length, depth, cells) = (each(4.0, 5.0, 6.0, 7.0), each(3.0, 4.0), each(9..=16))
  bar = """
    solid polygon 0,0 {length},{length} {length - depth},{length + depth} {-depth},{depth}
    hold at 0,0
    hold y at {length},{length}
    load {-30.0 * depth},{-30.0 * depth} along 0,0 {-depth},{depth}
    load {30.0 * depth},{30.0 * depth} along {length},{length} {length - depth},{length + depth}
    """
  solution = solved(bar, cells)
  expect solution.peak() < 1.05 * 5.0
  expect solution.percent_uneven(5.0) < 7.0
}

test "a bar at any slant is near force over area in every pixel" (seed: u64) {
  var rng = random.new(seed)
  bar = Bar {
    corner: vec2(between(edit rng, -999.0, 999.0), between(edit rng, -999.0, 999.0)),
    heading: outline.direction(between(edit rng, -pi, pi)),
    length: between(edit rng, 50.0, 100.0),
    depth: between(edit rng, 28.0, 50.0),
  }

  miss = between(edit rng, -0.1, 0.1)
  text = bar.pulled_from_both_ends([5.0, -5.0][rng.below(2)], [0.0, 9.0][rng.below(2)], miss)
  solution = solved(text, 16 + rng.below(8))
  expect solution.peak() < 1.06 * 5.0
  expect solution.percent_uneven(5.0) < 9.0
}

test "a cantilever bends as beam theory says" {
  beam =
    solved("thickness 1\nsolid rect 0,-4 80,4\nhold along 0,-4 0,4\nload 0,-1 along 80,-4 80,4", 40)
  inertia = 8.0.powi(3) / 12.0
  expect percent_off(beam.stress_near(40.125, 3.875).xx, 39.875 * 3.875 / inertia) < 0.5
  expect percent_off(beam.stress_near(40.375, 0.375).xy, -(16.0 - 0.375.powi(2)) / (2.0 * inertia))
    < 2.0
  expect percent_off(beam.largest_movement_mm(), 80.0.powi(3) / (3.0 * 2400.0 * inertia)) < 2.0
}

test "a squeezed disk has Hertz's stresses at its center, at any slant" {
  (x, y) = each((0.0, 20.0), (12.0, 16.0))
  disk = solved(
    "solid circle 0,0 20\nhold at {-x},{-y}\nhold x at {x},{y}\nload {-5.0 * x},{-5.0 * y} at {x},{y}",
    40,
  )
  center = disk.stress_near(0.0, 0.0)
  unit = 100.0 / (pi * 40.0 * 6.0)
  expect percent_off(center.principal_difference(), 8.0 * unit) < 0.5
  expect percent_off(center.xx + center.yy, -4.0 * unit) < 0.5
}

test "a hole a quarter as wide as its strip multiplies the stress by 3.23" {
  quarter = """
    thickness 1
    solid rect 0,0 40,20
    hole circle 0,0 5
    hold x along 0,0 0,20
    hold y along 0,0 40,0
    load 20,0 along 40,0 40,20
    """
  expect percent_off(solved(quarter, 48).peak(), 3.23) < 1.0

  // This grid is an unlucky one, which leaves only a sliver of a cell where the stress peaks.
  expect percent_off(solved(quarter, 61).peak(), 3.23) < 1.0
}

test "no force crosses a slit" {
  fork = solved(
    "solid rect 0,0 80,24\nhole rect 10,12 81,12.01\nhold along 0,0 0,24\nload 0,-100 at 80,0",
    10,
  )
  expect fork.stress_near(60.0, 11.5).von_mises() > 10.0
  expect fork.stress_near(60.0, 13.5).von_mises() < 0.1
}

test "a hairline slit can be pried open, and each prong bends as beam theory says" {
  (lower, upper) = each(("at 76,12", "at 76,12.1"), ("along 72,12 80,12", "along 72,12.1 80,12.1"))
  fork = """
    solid rect 0,0 80,24
    hole rect 10,12 81,12.1
    hold along 0,0 0,24
    load 0,-10 {lower}
    load 0,10 {upper}
    """
  pried = solved(fork, 40)
  for (y, depth) in [(0.125, 12.0), (23.875, 11.9)] {
    bending = 10.0 * 35.875 * (depth / 2.0 - 0.125) / (6.0 * depth.powi(3) / 12.0)
    expect percent_off(pried.stress_near(40.125, y).xx, -bending) < 2.0
  }
}

test "an answer that leaves the loads unbalanced is noticed" {
  described = description.parse(pulled_bar)
  bar = solve(described, 10)
  holds = described.supports.flat_map(support => holding.holds(bar.mask, support))
  pushes = [loading.push(bar.mask, described.loads[0])]
  expect not Solution { ..bar, movements: bar.movements.map(moved => moved * 1.02) }.is_balanced(
    holds, pushes,
  )
}

test "an answer that balances the forces, but not their moments, is noticed" {
  described = description.parse("solid rect 0,0 80,20\nhold along 0,0 0,20\nload 30,-40 at 60,10")

  // A grid that a longer design shares makes the check no looser.
  longer = Rect { low: vec2(0.0, 0.0), high: vec2(320.0, 20.0) }
  beam = if each(false, true) { solve(described, 40, [longer]) } else { solve(described, 10) }
  for (x, y, is_balanced) in [
    (60.0, 10.0, true),
    (63.0, 6.0, true),
    (61.0, 10.0, false),
    (60.0, 9.0, false),
  ] {
    moved = loading.push(beam.mask, part.Load { ..described.loads[0], place: :at(vec2(x, y)) })
    expect beam.is_balanced(holds_of(described, beam.mask), [moved]) == is_balanced
  }
}

test "a bench with round feet on a floor of rollers bends as beam theory says" {
  text = """
    solid rect 0,20 200,28
    solid circle 20,20 20
    solid circle 180,20 20
    hold y along -10,0 210,0
    hold x at 100,24
    load 0,-20 along 90,28 110,28
    """
  (moment, inertia) = (10.0 * 80.0 - 10.0 * 5.0, 6.0 * 8.0.powi(3) / 12.0)
  expect percent_off(solved(text, 50).stress_near(100.25, 20.25).xx, moment * 3.75 / inertia) < 2.0
}

// Returns a foot that stands on a floor at the origin, and how far it meets the floor to each side.
fn drawn_foot(edit rng: random.Rng, at: Frame) -> (Text, F64) {
  size = between(edit rng, 3.0, 7.0)
  top = at.points([(10.0, 14.0), (-10.0, 14.0)])
  match rng.below(4) {
    0 => (at.circle(0.0, 5.0 + size, 5.0 + size), 0.0)
    1 => ("polygon {top} {at.points([(-10.0, size), (0.0, 0.0), (10.0, 2.0)])}", 0.0)
    2 => (at.circle(0.0, 10.0, size.hypot(10.0)), size)
    else => {
      heels = [-10.0, 10.0].map(x => "{at.point(x, 0.0)} round {size}")
      ("polygon {top} {heels.join(" ")}", 10.0 - size)
    }
  }
}

test "a floor holds drawn feet as supports would that cover only where they meet it" (seed: u64) {
  var rng = random.new(seed)
  origin = random_parts.near_middle(edit rng, 999.0)
  (hold, slant): (Str, Point) = match rng.below(3) {
    0 => ("hold y", vec2(1.0, 0.0))
    1 => ("hold x", vec2(0.0, 1.0))
    else => ("hold", outline.direction(between(edit rng, -pi, pi)))
  }

  at = Frame { origin, slant }
  var bench = """
    solid {at.rect(-40.0, 13.0, 40.0, 17.0)}
    {if hold == "hold y" { "hold x" } else { "hold y" }} at {at.point(-30.0, 15.0)}
    load {pair(slant.perpendicular() * -20.0)} at {at.point(0.0, 15.0)}
    """
  var one_by_one = ""
  for x in [-30.0, 30.0] {
    (foot, reach) = drawn_foot(edit rng, Frame { ..at, origin: at.placed(vec2(x, 0.0)) })
    bench.add("\nsolid {foot}")
    one_by_one.add("\n{hold} along {at.points([(x - reach, 0.0), (x + reach, 0.0)])}")
  }

  floor = "\n{hold} along {at.points([(-50.0, 0.0), (50.0, 0.0)])}"
  cells = 16 + rng.below(12)
  sags = [floor, one_by_one].map(supports => solved(bench + supports, cells).largest_movement_mm())
  expect percent_off(sags[0], sags[1]) < 3.0
}

test "a slowly tapered leg carries the load that's above it" {
  stool = """
    solid polygon 0,0 10,0 10,70 60,70 66,0 70,70 70,90 0,90
    hold along -10,0 80,0
    load 0,-10 at 66,90
    """

  // Halfway up, the leg is 5 mm wide.
  expect percent_off(solved(stool, 45).stress_near(65.5, 35.0).yy, -10.0 / (5.0 * 6.0)) < 10.0
}
