// Sets the spread of a load beside the stretches of its line that are really on the plastic.
import random
import ./description
import ./grid { Cells }
import ./loading
import ./part { Refusal }
import ./random_parts { Frame, between, near_middle, pair }

// A polygon with a round hole, and a load along a line.
data Loaded { corners: List<Point>, hole: Point, radius: F64, from: Point, to: Point, cells: Cells }

fn Loaded.text(self) -> Text {
  """
    solid polygon {@corners.map(pair).join(" ")}
    hole circle {pair(@hole)} {@radius}
    load 0,-1 along {pair(@from)} {pair(@to)}
    """
}

// The edge counts as plastic. This uses none of the program's geometry.
fn Loaded.is_plastic(self, point: Point) -> Bool {
  if (point - @hole).length() < @radius { return false }

  var is_inside = false
  for i, corner in @corners {
    (a, b) = (corner - point, @corners[(i + 1) % @corners.size] - point)
    if a.cross(b).abs() < 1e-9 and a.dot(b) <= 0.0 { return true }
    if (a.y > 0.0) != (b.y > 0.0) and (a.cross(b) > 0.0) == (b.y > 0.0) {
      is_inside = not is_inside
    }
  }

  is_inside
}

fn Loaded.draw(seed: u64) -> Loaded {
  var rng = random.new(seed)
  var corners = random_parts.star(edit rng)
  if rng.below(3) == 0 {
    (x, y) = (between(edit rng, 15.0, 40.0), between(edit rng, 15.0, 40.0))
    corners = [vec2(x, y), vec2(-x, y), vec2(-x, -y), vec2(x, -y)]
  }

  first = rng.below(corners.size)
  (a, b) = (corners[first], corners[(first + 1) % corners.size])
  middle = near_middle(edit rng, 8.0)
  heading =
    [outline.direction(between(edit rng, 0.0, 7.0)), vec2(1.0, 0.0), vec2(0.0, 1.0)][rng.below(3)]
  (from, to) = match rng.below(3) {
    0 => (a, b)
    1 => (a.mix(b, between(edit rng, -0.3, 0.3)), a.mix(b, between(edit rng, 0.7, 1.3)))
    else => (
      middle + heading * between(edit rng, 8.0, 60.0),
      middle - heading * between(edit rng, 8.0, 60.0),
    )
  }

  radius = F64(rng.below(2)) * between(edit rng, 1.0, 5.0)
  Loaded {
    corners,
    hole: from.mix(to, rng.float()) + near_middle(edit rng, 5.0),
    radius,
    from,
    to,
    cells: 10 + rng.below(20),
  }
}

// Returns the footprint of a part's first load in millimeters, and the size of a pixel.
fn spread_of(text: Str, cells: Cells) -> (Footprint, F64) {
  described = description.parse(text)
  plastic = Mask(described.shapes, cells)
  area = plastic.grid
  shares = loading.push(plastic, described.loads[0]).footprint
  expect shares.all(share => plastic.is_solid(share.pixel))
  expect (footprint.width(shares) - 1.0).abs() < 1e-9
  (
    shares.map(share => Share { ..share, at: area.origin + share.at * area.pixel_mm }),
    area.pixel_mm,
  )
}

// The grid may go either way on a near miss, or on plastic that's under two pixels thick.
fn Loaded.is_doubtful(self, point: Point, pixel_aside: Point) -> Bool {
  ways = [pixel_aside, -pixel_aside].filter(way => @is_plastic(point + way))
  if not @is_plastic(point) { return not ways.is_empty() }
  not ways.any(way => @is_plastic(point + way * 2.0))
}

fn Loaded.has_plastic_within(self, mm: F64, point: Point) -> Bool {
  offsets.any(offset => @is_plastic(point + offset.point() * mm / 10.0))
}

const offsets: List<Pixel> = grid.disk(10)

const in_the_air = Refusal { line: 3, reason: "this load doesn't touch the plastic" }

fn expect_even_spread(loaded: Loaded) {
  length = (loaded.to - loaded.from).length()
  heading = (loaded.to - loaded.from) / length

  step = length / 2000.0
  samples = List.filled_by(2000, i => loaded.from + heading * ((F64(i) + 0.5) * step))
  met = samples.filter(point => loaded.is_plastic(point))

  // The hole may take all that a line would meet. Then it's refused, unless it only just misses.
  (shares, pixel_mm) = spread_of(loaded.text(), loaded.cells) catch refusal {
    expect met.is_empty() and refusal == in_the_air
    return
  }

  expect samples.any(point => loaded.has_plastic_within(2.5 * pixel_mm, point))

  width = step * F64(met.size)
  doubt = step
    * F64(samples.count(point => loaded.is_doubtful(point, heading.perpendicular() * pixel_mm)))

  // Wherever the line is cut, the force before the cut goes with the plastic before it.
  for i in 0..=20 {
    cut = loaded.from.mix(loaded.to, F64(i) / 20.0)
    force = footprint.width(shares.filter(share => (share.at - cut).dot(heading) < 0.0))
    plastic = step * F64(met.count(point => (point - cut).dot(heading) < 0.0))
    expect (force * width - plastic).abs() < 3.0 * pixel_mm + doubt
  }

  // A slanted load fades along a side, so a sliver's share may act up to two cells behind the line.
  off_line = heading.cross(footprint.center(shares) - loaded.from).abs() / pixel_mm
  expect off_line * width <= 0.6 * width + 16.0 * doubt
}

test "a drawn load is spread evenly over just the plastic that its line meets" (seed: u64) {
  expect_even_spread(Loaded.draw(seed))
}

test "a load stays near its line where a hole leaves a sliver at its corner" {
  expect_even_spread(Loaded.draw(30540))
}

test "a load whose line is all in the hole is refused, unless it only just misses the plastic" {
  (missed, grazed) = (Loaded.draw(12001), Loaded.draw(126025))
  expect spread_of(missed.text(), missed.cells) fails in_the_air
  expect not spread_of(grazed.text(), grazed.cells).0.is_empty()
  for loaded in [missed, grazed] { expect_even_spread(loaded) }
}

test "a load is centered where it should be on a curve, a post, a zigzag and two feet" (seed: u64) {
  var rng = random.new(seed)
  at = Frame.draw_level_or_slanted(edit rng)
  line = "load 0,-1 along {at.points([(-70.0, 0.0), (90.0, 0.0)])}"
  base = "solid {at.rect(-40.0, -20.0, 0.0, 0.0)}"

  // A disk that only touches the line leaves it so slowly that the grid blurs where the load ends.
  for (shapes, middle, pixels) in [
    ("solid {at.circle(7.0, -20.0, 20.0)}", 7.0, 4.0),
    ("solid {at.circle(7.0, -17.0, 20.0)}", 7.0, 2.0),
    ("{base}\nsolid {at.rect(0.0, -20.0, 10.0, 20.0)}", -15.0, 1.0),
    ("{base}\nsolid {at.rect(0.0, -20.0, 60.0, 20.0)}", 10.0, 1.0),
    ("{base}\nsolid {at.rect(-10.0, 0.0, 30.0, 20.0)}", -5.0, 0.5),
    ("{base}\nsolid {at.rect(30.0, -20.0, 40.0, 0.0)}", -9.0, 0.5),
  ] {
    (shares, pixel_mm) = spread_of("{shapes}\n{line}", 10 + rng.below(20))
    expect (footprint.center(shares) - at.placed(vec2(middle, 0.0))).length() < pixels * pixel_mm
  }
}
