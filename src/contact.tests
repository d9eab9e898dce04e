import random
import ./description
import ./fixtures { mask_of }
import ./holding { holds }
import ./loading { Push, push }
import ./random_parts { Frame, between }
import ./side { Side }

// A pixel is 1 mm, and the margin is 16 pixels.
const arch = "solid rect 0,0 80,40\nhole rect 10,0 70,30"

pub fn push_on_arch(place: Str) -> Push {
  described = description.parse("{arch}\nload 0,-100 {place}")
  push(Mask(described.shapes, 10), described.loads[0])
}

test "a load or a support in the air is refused" {
  place = each("at 40,10", "at 900,900", "along 20,0 60,0", "along 0,42 80,42")
  expect push_on_arch(place) fails Refusal {
    line: some(3),
    reason: "this load doesn't touch the plastic",
  }

  described = description.parse("{arch}\nhold {place}")
  expect holds(Mask(described.shapes, 10), described.supports[0]) fails Refusal {
    line: some(3),
    reason: "this support doesn't touch the plastic",
  }
}

test "a point may miss any side by four pixels, and no more" {
  plastic = mask_of(arch)
  miss = each(0.0, 3.6, 4.0, 4.01, 5.0, 8.0, 14.0)
  for point in [
    vec2(-miss, 20.0),
    vec2(80.0 + miss, 20.3),
    vec2(40.5, 40.0 + miss),
    vec2(40.0, 30.0 - miss),
  ] {
    expect touching(plastic, :at(point)).is_empty() == (miss > 4.0)
  }
}

test "a line touches an edge that runs through the centers of pixels" {
  described = description.parse("solid rect 0,0 80,25.5\nhold along 0,25.5 80,25.5")
  expect holds(Mask(described.shapes, 10), described.supports[0]).size == 81
}

test "a load or a support on one side of a drawn gap acts on that side alone" (seed: u64) {
  var rng = random.new(seed)
  at = Frame.draw_square_or_slanted(edit rng)
  (gap, depth) = (10.0.pow(between(edit rng, -3.0, 0.3)), between(edit rng, 20.0, 40.0))
  shapes = """
    solid {at.rect(0.0, 0.0, 40.0, depth)}
    solid {at.rect(0.0, -gap, 60.0, -20.0)}
    """
  plastic = mask_of(shapes, 8 + rng.below(8))
  x = between(edit rng, 5.0, 35.0)
  places: List<List<(F64, F64)>> = [
    [(0.0, 0.0)],
    [(40.0, 0.0)],
    [(x, 0.0)],
    [(x, 0.1)],
    [(0.0, 0.0), (40.0, 0.0)],
    [(x, 0.0), (20.0, 0.0)],
    [(0.0, 0.0), (0.0, depth)],
    [(40.0, 0.0), (40.0, depth)],
    [(x, 0.0), (20.0, 10.0)],
  ]
  for points in places {
    place = "{if points.size == 1 { "at" } else { "along" }} {at.points(points)}"
    described = description.parse("hold {["", "x", "y"][rng.below(3)]} {place}\nload 1,1 {place}")
    var shares = push(plastic, described.loads[0]).footprint
    for hold in holds(plastic, described.supports[0]) {
      shares.push(hold.contact.share(0.0))
      if hold.spring is some(spring) { shares.extend(spring.footprint) }
    }

    strays = shares.filter(share => at.height_of(plastic.grid.center_mm(share.pixel)) < 0.0)
    expect (points, strays) == (points, [])
  }
}

// The faces run from x = 0 to `length`, at y = 0 and `gap`. Both ends are near the lower one.
fn means_lower_face(ends: [Point], length: F64, gap: F64, allowance: F64) -> Bool {
  misses = [0.0, gap].map(y => ends.map(end => (end - vec2(end.x.clamp(0.0, length), y)).length()))
  if misses[1].any(mm => mm > allowance) { return true }

  lead = misses[1].sum() - misses[0].sum()
  if lead.abs() < 1e-9 { ends[0].y + ends[1].y < gap } else { lead > 0.0 }
}

// Two planks face each other across a gap. The lower one is described in two overlapping parts.
test "a line that's typed near a drawn edge acts as one that's on it" (seed: u64) {
  var rng = random.new(seed)
  at = Frame.draw_level_or_slanted(edit rng)
  (length, gap) = (between(edit rng, 10.0, 60.0), 10.0.pow(between(edit rng, -2.0, 0.5)))
  (seam, depth) = (length * between(edit rng, 0.2, 0.7), length * between(edit rng, 0.1, 0.2))
  shapes = [
    (0.0, seam + F64(rng.below(2)), 0.0, -depth),
    (seam, length, 0.0, -depth),
    (0.0, length, gap, gap + depth),
  ].map(((left, right, face, back)) => "solid {at.rect(left, face, right, back)}")
  plastic = mask_of(shapes.join("\n"), 8 + rng.below(30))
  allowance = min(0.75, plastic.grid.longer_side_mm() / 50.0)
  var typed = [max(between(edit rng, -0.2, 0.4), 0.0), min(between(edit rng, 0.6, 1.2), 1.0)].map(
    share => vec2(share * length, 0.0) + random_parts.near_middle(edit rng, allowance)
  )
  rng.shuffle(edit typed)
  is_lower = means_lower_face(typed, length, gap, allowance)
  exact = typed.map(end => vec2(end.x.clamp(0.0, length), if is_lower { 0.0 } else { gap }))
  ends = at.points(typed.map(end => (end.x, end.y)))
  described = description.parse("hold along {ends}\nload 1,1 along {ends}")
  [from, to] =
    exact.map(end => plastic.grid.to_pixels(at.placed(end))) else panic("a line has two ends")

  // Both act on the nearer plank alone.
  shares = push(plastic, described.loads[0]).footprint
  held = holds(plastic, described.supports[0]).filter(hold => hold.spring is not none)
  for pixel in shares.map(share => share.pixel) + held.map(hold => hold.contact.pixel) {
    expect (at.height_of(plastic.grid.center_mm(pixel)) < gap / 2.0) == is_lower
  }

  on_edge = at.points(exact.map(end => (end.x, end.y)))
  meant = push(plastic, description.parse("load 1,1 along {on_edge}").loads[0]).footprint
  expect (footprint.center(shares) - footprint.center(meant)).length() < 1e-6

  // They reach from end to end, and no farther.
  expect held.all(hold => Side.straight(from, to).distance_to(hold.anchor.point()) < 1.5)
  for i in 0..=20 {
    point = from.mix(to, F64(i) / 20.0)
    expect held.any(hold => (hold.anchor.point() - point).length() < 2.5)
    expect shares.any(share => (share.at - point).length() < 2.5)
  }
}

test "a line's allowance goes by its own design's size, on a grid that a larger one shares" {
  // This part's allowance is 0.4 mm, and the other's is 0.75.
  (miss, touches) = each((0.39, true), (0.41, false))
  described = description.parse("solid rect 0,0 20,5\nhold along 5,{-miss} 15,{-miss}")
  larger = mask.bounds_of(description.parse("solid rect 0,0 40,5").shapes)
  found = touching(Mask(described.shapes, 40, [larger]), described.supports[0].place)
  expect found.is_empty() != touches
}
