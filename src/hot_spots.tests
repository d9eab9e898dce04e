import random
import vectors { vec2 }
import ./description
import ./drawn { between, near_middle, pair }
import ./outline { Point, direction }

// At 40 cells, a pixel is a quarter of a millimeter.
fn spots_of(text: Str, apart_mm: F64) -> List<HotSpot> {
  described = description.parse(text)
  find(described, elasticity.solve(described, 40), 8, apart_mm).spots
}

fn pixel_at(x_mm: Int, y_mm: Int) -> Pixel { Pixel { x: 16 + 4 * x_mm, y: 16 + 4 * y_mm } }

fn bracket(radius: Int) -> Text {
  """
    solid polygon 0,0 80,0 80,20 24,20 round {radius} 24,50 0,50
    hold along 0,50 24,50
    load 0,-40 at 78,20
    """
}

test "a sharp corner comes first and only once, however close the spots may be" {
  spots = spots_of(bracket(0), each(0.001, 6.0))
  expect spots[0].site == :sharp_corner and spots[0].kind == :tension

  // The splines peak where cells meet, so they place a sharp corner only to within a cell.
  expect spots[0].peak.at.is_within(pixels_per_cell, pixel_at(24, 20))

  // The only other peak within 15 mm is the shear in the middle of the joint.
  around = spots.filter(spot => spot.peak.at.is_within(60, pixel_at(24, 20)))
  expect around.map(spot => spot.site) == [:sharp_corner, :interior] and around[1].kind == :shear
  expect spots.any(spot => spot.site == :load(3) and spot.kind == :compression)
  expect spots.any(spot => spot.site == :support(2))
}

fn notched_bar(tip: F64, mouth: F64, force: F64) -> Text {
  """
    solid rect -40,0 40,40
    hole polygon 0,{tip} {mouth},41 {-mouth},41
    hold along -2,0 2,0
    load {force},0 along 40,0 40,40
    load {-force},0 along -40,0 -40,40
    """
}

test "a notch whose two sides tie exactly takes one place" {
  (tip, force, cells) = each((34.0, 100.0, 15), (29.0, 10.0, 12))
  described = description.parse(notched_bar(tip, 10.0, force))
  spots = find(described, elasticity.solve(described, cells), 2, 0.1).spots
  expect spots.count(spot => spot.site is :sharp_corner) == 1
}

test "spots are ranked, and as many millimeters apart as was asked" {
  spots = spots_of(bracket(0), 28.0)
  expect spots.size >= 3
  for j, later in spots {
    for earlier in spots[..j] {
      expect earlier.peak.stress >= later.peak.stress
      expect not earlier.peak.at.is_within(4 * 28, later.peak.at)
    }
  }
}

test "a fillet eases the corner" {
  sharp = spots_of(bracket(0), 6.0)[0]
  eased = spots_of(bracket(12), 6.0)
      .first_where(spot => spot.peak.at.is_within(48, pixel_at(24, 20)))
    else panic("the fillet isn't listed")
  expect eased.site == :edge and eased.peak.stress < 0.7 * sharp.peak.stress
}

test "stress gathers at both sides of a hole" {
  spots = spots_of(
    "solid rect 0,0 80,30\nhole circle 40,15 6\nhold along 0,0 0,30\nload 300,0 along 80,0 80,30",
    6.0,
  )
  expect spots[..2].all(spot => spot.site == :hole(2) and spot.kind == :tension)
  for y_mm in [9, 21] {
    expect spots[..2].any(spot => spot.peak.at.is_within(4, pixel_at(40, y_mm)))
  }
}

test "a real hot spot at a load or a support is listed, however deep the bar is" {
  depth = each(20.0, 20.14, 20.36, 21.0)
  rollers = "hold x along 0,0 0,{depth}\nhold y at 0,10"
  pull = "load 600,0 along 80,0 80,{depth}"
  for (lines, site) in [
    ("load 600,0 at 80,10\n{rollers}", Site.load(2)),
    ("load 600,0 along 80,8 80,12\n{rollers}", :load(2)),
    ("hold along 0,0 0,{depth}\n{pull}", :support(2)),
    ("hold at 0,10\nhold y at 40,10\n{pull}", :support(2)),
    ("hold x along 0,8 0,12\nhold y at 40,10\n{pull}", :support(2)),
  ] {
    worst = spots_of("solid rect 0,0 80,{depth}\n{lines}", 5.0)[0]
    expect worst.site == site and worst.peak.stress > 1.4 * 100.0 / depth
  }
}

test "with no load there are no hot spots" {
  expect spots_of("solid rect 0,0 80,10\nhold along 0,0 0,10", 6.0).is_empty()
}

type FewCells = Int where 4 <= it <= 30

// Tries pixels all over the part. `corners` has each of its sharp inside corners.
fn expect_sharp_just_near(corners: [Point], text: Str, cells: FewCells) {
  described = description.parse(text)
  plastic = Mask(described.shapes, cells)
  area = plastic.grid
  two_cells = 2.0 * area.longer_side_mm() / F64(cells) + 1e-9
  for sample in 0..300 {
    at = area.pixel(sample * 7919 % area.size())
    if not plastic.is_solid(at) { continue }

    is_near = corners.any(corner => (corner - area.corner_mm(at)).length() <= two_cells)
    expect (site_of(described, plastic, at) is :sharp_corner) == is_near
  }
}

// A rectangle on a board of 5 by 5 squares, whose sides are 10 mm. It spares the bottom row.
type Column = Int where 0 <= it <= 4
type Row = Int where 1 <= it <= 4
data Block { is_solid: Bool, columns: (Column, Column), rows: (Row, Row) }

fn span(ends: (Int, Int)) -> (Int, Int) { (min(ends.0, ends.1), max(ends.0, ends.1) + 1) }

test "blocks at any slant are sharp just where three squares of four are plastic" (
  blocks: [Block; 4],
  degrees: u8,
  cells: FewCells,
) {
  slant = direction(F64(degrees).to_radians()) * 10.0
  var text = "", is_plastic = Map<(Int, Int), Bool>()
  var layers: List<(Bool, (Int, Int), (Int, Int))> = [(true, (0, 5), (0, 3))]
  for block in blocks {
    layers.push((block.is_solid, span(block.columns), span(block.rows)))
  }

  for (is_solid, (left, right), (bottom, top)) in layers {
    text.add(if is_solid { "\nsolid polygon" } else { "\nhole polygon" })
    for (x, y) in [(left, bottom), (right, bottom), (right, top), (left, top)] {
      point = vec2(F64(x), F64(y)).rotate(slant)
      text.add(" {point.x},{point.y}")
    }

    for x in left..right {
      for y in bottom..top { is_plastic[(x, y)] = is_solid }
    }
  }

  var corners = List<Point>()
  for x in 0..=5 {
    for y in 0..=5 {
      squares = [(x, y), (x - 1, y), (x, y - 1), (x - 1, y - 1)]
      if squares.count(square => is_plastic.get(square) == true) == 3 {
        corners.push(vec2(F64(x), F64(y)).rotate(slant))
      }
    }
  }

  expect_sharp_just_near(corners, text, cells)
}

type Turn = Int where 1 <= it <= 120

// The top of each part has a valley at 0,0, where its edge turns by this much.
fn expect_valleys_named(degrees: Turn, cells: FewCells) {
  rim = direction(F64(degrees).to_radians() / 2.0) * 20.0
  (left, right) = ("{-rim.x},{rim.y}", "{rim.x},{rim.y}")
  corners: List<Point> = if degrees >= 20 { [vec2(0.0, 0.0)] } else { [] }
  for (before, after) in [
    ("solid polygon -20,-20 20,-20 {right}", left),
    ("solid polygon 20,-20 -20,-20 {left}", right),
    ("solid rect -20,-20 20,{rim.y}\nhole polygon {left}", right),
  ] {
    expect_sharp_just_near(corners, "{before} 0,0 {after}", cells)
    for radius in ["1e-12", "0.5"] {
      expect_sharp_just_near([], "{before} 0,0 round {radius} {after}", cells)
    }
  }

  hills = """
    solid circle {-rim.y},{-rim.x} 20
    solid circle {rim.y},{-rim.x} 20
    hole rect -50,-50 50,{-rim.x}
    """
  expect_sharp_just_near(corners, hills, cells)
  expect_sharp_just_near([], "{hills}\nhole circle 0,0 1", cells)
}

test "a valley is sharp just if it's unrounded and turns by 20 degrees or more" (
  degrees: Turn,
  cells: FewCells,
) {
  expect_valleys_named(degrees, cells)
}

test "a turn of exactly 20 degrees is sharp, and one of 19 isn't" {
  expect_valleys_named(each(19, 20), 10)
}

// The list as NOTES.md words it, by going down all the pixels from the worst.
fn plain_list(solution: Solution, count: Int, apart_mm: F64) -> List<Peak> {
  area = solution.mask.grid
  var pixels = List<Peak>(), listed = List<Peak>()
  for y in 0..area.height {
    for x in 0..area.width {
      at = Pixel { x, y }
      pixels.push(Peak { at, stress: solution.stress(at).von_mises() })
    }
  }

  pixels.sort_by(pixel => -pixel.stress)
  for rank, pixel in pixels {
    if listed.size == count or pixel.stress < max(0.01, pixels[0].stress / 100.0) { break }

    is_beaten =
      pixels[..rank].any(other => other.stress > pixel.stress and gap(other, pixel) < 24.0)
    is_crowded =
      listed.any(other => gap(other, pixel) < max((apart_mm / area.pixel_mm).ceil(), 24.0))
    if not is_beaten and not is_crowded { listed.push(pixel) }
  }

  listed
}

fn gap(a: Peak, b: Peak) -> F64 { (a.at.point() - b.at.point()).length() }

// Returns a part with sharp corners, and where they are. Some are mirrored, so that peaks tie.
fn cornered_part(edit rng: random.Rng) -> (Text, List<Point>) {
  force = 10.0.pow(between(edit rng, -1.0, 4.0))
  if rng.below(2) == 0 {
    (tip, mouth) = (between(edit rng, 10.0, 35.0), 10.0.pow(between(edit rng, -2.0, 1.5)))
    return (notched_bar(tip, mouth, force), [vec2(0.0, tip)])
  }

  corners = drawn.star(edit rng)
  star = """
    solid polygon {corners.map(pair).join(" ")}
    hold along {pair(corners[0])} {pair(corners[1])}
    load {pair(near_middle(edit rng, force))} along {pair(corners[3])} {pair(corners[4])}
    """
  (star, corners)
}

test "a drawn part's list starts at its worst pixel, and has each corner at most once" (seed: u64) {
  var rng = random.new(seed)
  (text, corners) = cornered_part(edit rng)
  described = description.parse(text)
  solution = elasticity.solve(described, 6 + rng.below(10))
  area = solution.mask.grid
  (count, apart_mm) = (1 + rng.below(12), [0.001, between(edit rng, 1.0, 60.0)][rng.below(2)])
  listed = find(described, solution, count, apart_mm).spots.map(spot => spot.peak)
  expect listed == plain_list(solution, count, apart_mm)

  places = listed.map(peak => area.corner_mm(peak.at))
  for i, place in places {
    expect places[..i].all(other => (other - place).length() >= apart_mm)
  }

  for corner in corners {
    expect places.count(place => (place - corner).length() <= 2.0 * area.cell_mm()) <= 1
  }
}

// Returns the old numbers of the spots that are kept, and whether any is said to be left out.
fn kept_of(sites: [(ranking.Megapascals, Site)], count: Int) -> (List<Int>, Bool) {
  spots = List.filled_by(sites.size, index => HotSpot {
    peak: Peak { at: Pixel { x: index + 1, y: 0 }, stress: sites[index].0 },
    bands: 1.0,
    kind: :tension,
    site: sites[index].1,
    is_on_tight_curve: false,
  })

  listing = without_contacts(spots, count)
  (listing.spots.map(spot => spot.peak.at.x), listing.has_skipped)
}

test "spots move up past the contacts, which are missed only if they'd have been listed" {
  sites: List<(ranking.Megapascals, Site)> = [
    (9.0, :sharp_corner),
    (8.0, :hole(2)),
    (7.0, :load(3)),
    (6.0, :support(4)),
    (5.0, :edge),
    (4.0, :interior),
  ]
  expect kept_of(sites, 2) == ([1, 2], false)
  expect kept_of(sites, 3) == ([1, 2, 5], true)
  expect kept_of(sites, 9) == ([1, 2, 5, 6], true)
  expect kept_of([], 9) == ([], false)
}

test "the worst spot stays at a contact, unless one that ties with it is elsewhere" {
  sites: List<(ranking.Megapascals, Site)> = [(9.0, :support(3)), (9.0, :load(4)), (8.0, :edge)]
  expect kept_of(sites, 1) == ([1], false)
  expect kept_of(sites, 2) == ([1, 3], true)
  expect kept_of([(9.0, :load(3)), (9.0, :support(4)), (9.0, :edge)], each(1, 9)) == ([3], true)
}

// The list with no limit, less its spots at loads and supports, as README.md words it.
fn plain_skipping(unlimited: [HotSpot], count: Int) -> Listing {
  var others = unlimited.filter(spot => spot.site is :sharp_corner | :hole(_) | :edge | :interior)
  if unlimited.first() is some(worst) and others.first()?.peak.stress != worst.peak.stress {
    others.insert(0, worst)
  }

  others.truncate(count)
  Listing {
    spots: others,
    has_skipped: unlimited.first_items(count).any(spot => not others.has(spot)),
  }
}

test "skipping a drawn part's contacts leaves the rest of its whole list as it was" (seed: u64) {
  var rng = random.new(seed)
  described = description.parse(cornered_part(edit rng).0)
  solution = elasticity.solve(described, 8 + rng.below(20))
  apart_mm = [0.001, between(edit rng, 1.0, 40.0)][rng.below(2)]
  unlimited = find(described, solution, Int.max_value(), apart_mm)
  expect not unlimited.has_skipped
  for count in [1, 2 + rng.below(3), Int.max_value()] {
    expect find(described, solution, count, apart_mm, skips_contacts: true)
      == plain_skipping(unlimited.spots, count)
  }
}

test "a line of load names nothing within two cells of an inward curve, and the rest as ever" (
  seed: u64,
) {
  var rng = random.new(seed)
  (fillet, hole) = (between(edit rng, 0.1, 24.0), between(edit rng, 0.1, 9.0))

  // The first corner curves outward. The last two lines run through the hole.
  described = description.parse("""
    solid polygon 0,0 round 5 60,0 60,25 20,25 round {fillet} 20,50 0,50
    hole circle 40,12 {hole}
    load 0,-9 along 20,25 60,25
    load 0,0 along 0,0 60,0
    load 9,0 along 40,0 40,25
    hold along 0,12 60,12
    """)
  plastic = Mask(described.shapes, 10 + rng.below(20))
  area = plastic.grid
  for _ in 0..12 {
    load = described.loads[rng.below(3)]
    touches = contact.touching(plastic, load.place)
    at = touches[rng.below(touches.size)].pixel
    point = area.corner_mm(at)

    // Past either end of the fillet's quarter circle, that end is the nearest.
    center = vec2(20.0 + fillet, 25.0 + fillet)
    way = (point - center).min(vec2(0.0, 0.0)).normalize_or_zero()
    to_fillet = (center + way * fillet - point).length()
    to_hole = ((point - vec2(40.0, 12.0)).length() - hole).abs()
    site = site_of(described, plastic, at)
    if min(to_fillet, to_hole) <= 2.0 * area.cell_mm() {
      expect site == site_of(Part { ..described, loads: [] }, plastic, at)
    } else {
      expect site is :load(line) and line <= load.line
    }
  }
}

test "a load at a point still names a spot on a curve" {
  described = description.parse(
    "solid rect 0,0 80,40\nhole circle 40,20 8\nload 0,-9 along 40,0 40,40\nload 0,-9 at 40,12"
  )
  expect site_of(described, Mask(described.shapes, 40), pixel_at(40, 11)) == :load(4)
}

test "the peak that a drawn point makes is named for it" (seed: u64) {
  var rng = random.new(seed)
  point =
    vec2(between(edit rng, 30.0, 50.0), [0.0, 40.0, between(edit rng, 0.0, 40.0)][rng.below(3)])
  force = pair(direction(between(edit rng, 0.0, 7.0)) * 100.0)
  (lines, site): (Text, Site) = if rng.below(2) == 0 {
    ("load {force} at {pair(point)}\nhold along 0,0 0,40", :load(2))
  } else {
    ("hold at {pair(point)}\nhold y at 0,20\nload {force} along 80,0 80,40", :support(2))
  }

  described = description.parse("solid rect 0,0 80,40\n{lines}")
  solution = elasticity.solve(described, 16 + rng.below(10))
  area = solution.mask.grid
  for spot in find(described, solution, 99, 0.001).spots {
    expect (spot.site == site)
      == ((area.corner_mm(spot.peak.at) - point).length() <= 2.0 * area.cell_mm())
  }
}

// A load or a pin, at whole millimeters beside a hole and an edge.
type Offset = Int where 0 <= it <= 6
data Prod { is_load: Bool, x: Offset, y: Offset }

test "points name what nothing else does within two cells: loads first, then by line" (
  prods: [Prod; 3],
) {
  var text = "solid rect 0,0 80,16\nhole circle 36,5 3\nhold along 44,0 50,0"
  for prod in prods {
    text.add("\n{if prod.is_load { "load 0,-9" } else { "hold" }} at {40 + prod.x},{prod.y}")
  }

  described = description.parse(text)
  plastic = Mask(described.shapes, 40)
  var contacts = described.loads.map(load => (Site.load(load.line), load.place))
  for support in described.supports { contacts.push((:support(support.line), support.place)) }

  touches = contacts.map(((_, place)) => contact.touching(plastic, place))
  for x in 35..=51 {
    for y in 0..=11 {
      at = pixel_at(x, y)
      named = touches.find_where(own => own.any(touch => touch.pixel.is_within(8, at)))
        else contacts.find_where(
          ((_, place)) => place is :at(point) and (point - vec2(F64(x), F64(y))).length() <= 4.0
        )
      expect site_of(described, plastic, at)
        == if named is some(index) {
          contacts[index].0
        } else {
          site_of(Part { shapes: described.shapes }, plastic, at)
        }
    }
  }
}
