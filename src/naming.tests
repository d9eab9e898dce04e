import random
import vectors { vec2 }
import ./description
import ./hot_spots { pixel_at }
import ./outline { Point, direction }
import ./random_parts { between }

type FewCells = Int where 4 <= it <= 30

// Tries pixels all over the part. `corners` has each of its sharp inside corners.
fn expect_sharp_just_near(corners: [Point], text: Str, cells: FewCells) {
  described = description.parse(text)
  plastic = Mask(described.shapes, cells)
  area = plastic.grid
  two_cells = 2.0 * area.longer_side_mm() / F64(cells) + 1e-9
  for sample in 0..300 {
    at = area.pixel(sample * 7919 % area.size())
    if not plastic.is_solid(at) { continue }

    is_near = corners.any(corner => (corner - area.corner_mm(at)).length() <= two_cells)
    expect (site_of(described, plastic, at) is :sharp_corner) == is_near
  }
}

// A rectangle on a board of 5 by 5 squares, whose sides are 10 mm. It spares the bottom row.
type Column = Int where 0 <= it <= 4
type Row = Int where 1 <= it <= 4
data Block { is_solid: Bool, columns: (Column, Column), rows: (Row, Row) }

fn span(ends: (Int, Int)) -> (Int, Int) { (min(ends.0, ends.1), max(ends.0, ends.1) + 1) }

test "blocks at any slant are sharp just where three squares of four are plastic" (
  blocks: [Block; 4],
  degrees: u8,
  cells: FewCells,
) {
  slant = direction(F64(degrees).to_radians()) * 10.0
  var text = "", is_plastic = Map<(Int, Int), Bool>()
  var layers: List<(Bool, (Int, Int), (Int, Int))> = [(true, (0, 5), (0, 3))]
  for block in blocks {
    layers.push((block.is_solid, span(block.columns), span(block.rows)))
  }

  for (is_solid, (left, right), (bottom, top)) in layers {
    text.add(if is_solid { "\nsolid polygon" } else { "\nhole polygon" })
    for (x, y) in [(left, bottom), (right, bottom), (right, top), (left, top)] {
      point = vec2(F64(x), F64(y)).rotate(slant)
      text.add(" {point.x},{point.y}")
    }

    for x in left..right {
      for y in bottom..top { is_plastic[(x, y)] = is_solid }
    }
  }

  var corners = List<Point>()
  for x in 0..=5 {
    for y in 0..=5 {
      squares = [(x, y), (x - 1, y), (x, y - 1), (x - 1, y - 1)]
      if squares.count(square => is_plastic.get(square) == true) == 3 {
        corners.push(vec2(F64(x), F64(y)).rotate(slant))
      }
    }
  }

  expect_sharp_just_near(corners, text, cells)
}

type Turn = Int where 1 <= it <= 120

// The top of each part has a valley at 0,0, where its edge turns by this much.
fn expect_valleys_named(degrees: Turn, cells: FewCells) {
  rim = direction(F64(degrees).to_radians() / 2.0) * 20.0
  (left, right) = ("{-rim.x},{rim.y}", "{rim.x},{rim.y}")
  corners: List<Point> = if degrees >= 20 { [vec2(0.0, 0.0)] } else { [] }
  for (before, after) in [
    ("solid polygon -20,-20 20,-20 {right}", left),
    ("solid polygon 20,-20 -20,-20 {left}", right),
    ("solid rect -20,-20 20,{rim.y}\nhole polygon {left}", right),
  ] {
    expect_sharp_just_near(corners, "{before} 0,0 {after}", cells)
    for radius in ["1e-12", "0.5"] {
      expect_sharp_just_near([], "{before} 0,0 round {radius} {after}", cells)
    }
  }

  hills = """
    solid circle {-rim.y},{-rim.x} 20
    solid circle {rim.y},{-rim.x} 20
    hole rect -50,-50 50,{-rim.x}
    """
  expect_sharp_just_near(corners, hills, cells)
  expect_sharp_just_near([], "{hills}\nhole circle 0,0 1", cells)
}

test "a valley is sharp just if it's unrounded and turns by 20 degrees or more" (
  degrees: Turn,
  cells: FewCells,
) {
  expect_valleys_named(degrees, cells)
}

test "a turn of exactly 20 degrees is sharp, and one of 19 isn't" {
  expect_valleys_named(each(19, 20), 10)
}

test "a line of load names nothing within two cells of an inward curve, and the rest as ever" (
  seed: u64,
) {
  var rng = random.new(seed)
  (fillet, hole) = (between(edit rng, 0.1, 24.0), between(edit rng, 0.1, 9.0))

  // The first corner curves outward. The last two lines run through the hole.
  described = description.parse("""
    solid polygon 0,0 round 5 60,0 60,25 20,25 round {fillet} 20,50 0,50
    hole circle 40,12 {hole}
    load 0,-9 along 20,25 60,25
    load 0,0 along 0,0 60,0
    load 9,0 along 40,0 40,25
    hold along 0,12 60,12
    """)
  plastic = Mask(described.shapes, 10 + rng.below(20))
  area = plastic.grid
  for _ in 0..12 {
    load = described.loads[rng.below(3)]
    touches = contact.touching(plastic, load.place)
    at = touches[rng.below(touches.size)].pixel
    point = area.corner_mm(at)

    // Past either end of the fillet's quarter circle, that end is the nearest.
    center = vec2(20.0 + fillet, 25.0 + fillet)
    way = (point - center).min(vec2(0.0, 0.0)).normalize_or_zero()
    to_fillet = (center + way * fillet - point).length()
    to_hole = ((point - vec2(40.0, 12.0)).length() - hole).abs()
    site = site_of(described, plastic, at)
    if min(to_fillet, to_hole) <= 2.0 * area.cell_mm() {
      expect site == site_of(Part { ..described, loads: [] }, plastic, at)
    } else {
      expect site is :load(line) and line <= load.line
    }
  }
}

test "a load at a point still names a spot on a curve" {
  described = description.parse(
    "solid rect 0,0 80,40\nhole circle 40,20 8\nload 0,-9 along 40,0 40,40\nload 0,-9 at 40,12"
  )
  expect site_of(described, Mask(described.shapes, 40), pixel_at(40, 11)) == :load(4)
}

// A load or a pin, at whole millimeters beside a hole and an edge.
type Offset = Int where 0 <= it <= 6
data Prod { is_load: Bool, x: Offset, y: Offset }

test "points name what nothing else does within two cells: loads first, then by line" (
  prods: [Prod; 3],
) {
  var text = "solid rect 0,0 80,16\nhole circle 36,5 3\nhold along 44,0 50,0"
  for prod in prods {
    text.add("\n{if prod.is_load { "load 0,-9" } else { "hold" }} at {40 + prod.x},{prod.y}")
  }

  described = description.parse(text)
  plastic = Mask(described.shapes, 40)
  var contacts = described.loads.map(load => (Site.load(load.line), load.place))
  for support in described.supports { contacts.push((:support(support.line), support.place)) }

  touches = contacts.map(((_, place)) => contact.touching(plastic, place))
  for x in 35..=51 {
    for y in 0..=11 {
      at = pixel_at(x, y)
      named = touches.find_where(own => own.any(touch => touch.pixel.is_within(8, at)))
        else contacts.find_where(
          ((_, place)) => place is :at(point) and (point - vec2(F64(x), F64(y))).length() <= 4.0
        )
      expect site_of(described, plastic, at)
        == if named is some(index) {
          contacts[index].0
        } else {
          site_of(Part { shapes: described.shapes }, plastic, at)
        }
    }
  }
}
