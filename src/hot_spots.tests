import random
import vectors { vec2 }
import ./description
import ./naming { Site }
import ./outline { Point, direction }
import ./random_parts { between, near_middle, pair }
import ./ranking { Peak }
import ./spot { HotSpot }

// At 40 cells, a pixel is a quarter of a millimeter.
fn spots_of(text: Str, apart_mm: F64) -> List<HotSpot> {
  described = description.parse(text)
  find(described, elasticity.solve(described, 40), 8, apart_mm).spots
}

pub fn pixel_at(x_mm: Int, y_mm: Int) -> Pixel { Pixel { x: 16 + 4 * x_mm, y: 16 + 4 * y_mm } }

fn bracket(radius: Int) -> Text {
  """
    solid polygon 0,0 80,0 80,20 24,20 round {radius} 24,50 0,50
    hold along 0,50 24,50
    load 0,-40 at 78,20
    """
}

test "a sharp corner comes first and only once, however close the spots may be" {
  spots = spots_of(bracket(0), each(0.001, 6.0))
  expect spots[0].site == :sharp_corner and spots[0].kind == :tension

  // The splines peak where cells meet, so they place a sharp corner only to within a cell.
  expect spots[0].peak.at.is_within(pixels_per_cell, pixel_at(24, 20))

  // The only other peak within 15 mm is the shear in the middle of the joint.
  around = spots.filter(spot => spot.peak.at.is_within(60, pixel_at(24, 20)))
  expect around.map(spot => spot.site) == [:sharp_corner, :interior] and around[1].kind == :shear
  expect spots.any(spot => spot.site == :load(3) and spot.kind == :compression)
  expect spots.any(spot => spot.site == :support(2))
}

fn notched_bar(tip: F64, mouth: F64, force: F64) -> Text {
  """
    solid rect -40,0 40,40
    hole polygon 0,{tip} {mouth},41 {-mouth},41
    hold along -2,0 2,0
    load {force},0 along 40,0 40,40
    load {-force},0 along -40,0 -40,40
    """
}

test "a notch whose two sides tie exactly takes one place" {
  (tip, force, cells) = each((34.0, 100.0, 15), (29.0, 10.0, 12))
  described = description.parse(notched_bar(tip, 10.0, force))
  spots = find(described, elasticity.solve(described, cells), 2, 0.1).spots
  expect spots.count(spot => spot.site is :sharp_corner) == 1
}

test "spots are ranked, and as many millimeters apart as was asked" {
  spots = spots_of(bracket(0), 28.0)
  expect spots.size >= 3
  for j, later in spots {
    for earlier in spots[..j] {
      expect earlier.peak.stress >= later.peak.stress
      expect not earlier.peak.at.is_within(4 * 28, later.peak.at)
    }
  }
}

test "a fillet eases the corner" {
  sharp = spots_of(bracket(0), 6.0)[0]
  eased = spots_of(bracket(12), 6.0)
      .first_where(spot => spot.peak.at.is_within(48, pixel_at(24, 20)))
    else panic("the fillet isn't listed")
  expect eased.site == :edge and eased.peak.stress < 0.7 * sharp.peak.stress
}

test "stress gathers at both sides of a hole" {
  spots = spots_of(
    "solid rect 0,0 80,30\nhole circle 40,15 6\nhold along 0,0 0,30\nload 300,0 along 80,0 80,30",
    6.0,
  )
  expect spots[..2].all(spot => spot.site == :hole(2) and spot.kind == :tension)
  for y_mm in [9, 21] {
    expect spots[..2].any(spot => spot.peak.at.is_within(4, pixel_at(40, y_mm)))
  }
}

test "a real hot spot at a load or a support is listed, however deep the bar is" {
  depth = each(20.0, 20.14, 20.36, 21.0)
  rollers = "hold x along 0,0 0,{depth}\nhold y at 0,10"
  pull = "load 600,0 along 80,0 80,{depth}"
  for (lines, site) in [
    ("load 600,0 at 80,10\n{rollers}", Site.load(2)),
    ("load 600,0 along 80,8 80,12\n{rollers}", :load(2)),
    ("hold along 0,0 0,{depth}\n{pull}", :support(2)),
    ("hold at 0,10\nhold y at 40,10\n{pull}", :support(2)),
    ("hold x along 0,8 0,12\nhold y at 40,10\n{pull}", :support(2)),
  ] {
    worst = spots_of("solid rect 0,0 80,{depth}\n{lines}", 5.0)[0]
    expect worst.site == site and worst.peak.stress > 1.4 * 100.0 / depth
  }
}

test "with no load there are no hot spots" {
  expect spots_of("solid rect 0,0 80,10\nhold along 0,0 0,10", 6.0).is_empty()
}

// The list as NOTES.md words it, by going down all the pixels from the worst.
fn plain_list(solution: Solution, count: Int, apart_mm: F64) -> List<Peak> {
  area = solution.mask.grid
  var pixels = List<Peak>(), listed = List<Peak>()
  for y in 0..area.height {
    for x in 0..area.width {
      at = Pixel { x, y }
      pixels.push(Peak { at, stress: solution.stress(at).von_mises() })
    }
  }

  pixels.sort_by(pixel => -pixel.stress)
  for rank, pixel in pixels {
    if listed.size == count or pixel.stress < max(0.01, pixels[0].stress / 100.0) { break }

    is_beaten =
      pixels[..rank].any(other => other.stress > pixel.stress and gap(other, pixel) < 24.0)
    is_crowded =
      listed.any(other => gap(other, pixel) < max((apart_mm / area.pixel_mm).ceil(), 24.0))
    if not is_beaten and not is_crowded { listed.push(pixel) }
  }

  listed
}

fn gap(a: Peak, b: Peak) -> F64 { (a.at.point() - b.at.point()).length() }

// Returns a part with sharp corners, and where they are. Some are mirrored, so that peaks tie.
fn cornered_part(edit rng: random.Rng) -> (Text, List<Point>) {
  force = 10.0.pow(between(edit rng, -1.0, 4.0))
  if rng.below(2) == 0 {
    (tip, mouth) = (between(edit rng, 10.0, 35.0), 10.0.pow(between(edit rng, -2.0, 1.5)))
    return (notched_bar(tip, mouth, force), [vec2(0.0, tip)])
  }

  corners = random_parts.star(edit rng)
  (random_parts.loaded_star(corners, near_middle(edit rng, force)), corners)
}

test "a drawn part's list starts at its worst pixel, and has each corner at most once" (seed: u64) {
  var rng = random.new(seed)
  (text, corners) = cornered_part(edit rng)
  described = description.parse(text)
  solution = elasticity.solve(described, 6 + rng.below(10))
  area = solution.mask.grid
  (count, apart_mm) = (1 + rng.below(12), [0.001, between(edit rng, 1.0, 60.0)][rng.below(2)])
  listed = find(described, solution, count, apart_mm).spots.map(spot => spot.peak)
  expect listed == plain_list(solution, count, apart_mm)

  places = listed.map(peak => area.corner_mm(peak.at))
  for i, place in places {
    expect places[..i].all(other => (other - place).length() >= apart_mm)
  }

  for corner in corners {
    expect places.count(place => (place - corner).length() <= 2.0 * area.cell_mm()) <= 1
  }
}

// The list with no limit, less its spots at loads and supports, as README.md words it.
fn plain_skipping(unlimited: [HotSpot], count: Int) -> Listing {
  var others = unlimited.filter(spot => spot.site is :sharp_corner | :hole(_) | :edge | :interior)
  if unlimited.first() is some(worst) and others.first()?.peak.stress != worst.peak.stress {
    others.insert(0, worst)
  }

  others.truncate(count)
  Listing {
    spots: others,
    has_skipped: unlimited.first_items(count).any(spot => not others.has(spot)),
  }
}

test "skipping a drawn part's contacts leaves the rest of its whole list as it was" (seed: u64) {
  var rng = random.new(seed)
  described = description.parse(cornered_part(edit rng).0)
  solution = elasticity.solve(described, 8 + rng.below(20))
  apart_mm = [0.001, between(edit rng, 1.0, 40.0)][rng.below(2)]
  unlimited = find(described, solution, Int.max_value(), apart_mm)
  expect not unlimited.has_skipped
  for count in [1, 2 + rng.below(3), Int.max_value()] {
    expect find(described, solution, count, apart_mm, skips_contacts: true)
      == plain_skipping(unlimited.spots, count)
  }
}

test "the peak that a drawn point makes is named for it" (seed: u64) {
  var rng = random.new(seed)
  point =
    vec2(between(edit rng, 30.0, 50.0), [0.0, 40.0, between(edit rng, 0.0, 40.0)][rng.below(3)])
  force = pair(direction(between(edit rng, 0.0, 7.0)) * 100.0)
  (lines, site): (Text, Site) = if rng.below(2) == 0 {
    ("load {force} at {pair(point)}\nhold along 0,0 0,40", :load(2))
  } else {
    ("hold at {pair(point)}\nhold y at 0,20\nload {force} along 80,0 80,40", :support(2))
  }

  described = description.parse("solid rect 0,0 80,40\n{lines}")
  solution = elasticity.solve(described, 16 + rng.below(10))
  area = solution.mask.grid
  for spot in find(described, solution, 99, 0.001).spots {
    expect (spot.site == site)
      == ((area.corner_mm(spot.peak.at) - point).length() <= 2.0 * area.cell_mm())
  }
}
