// Helpers for the tests that draw their parts at random.
import math { tau }
import random
import vectors { vec2 }
import ./elasticity { Solution }
import ./grid { Pixel }
import ./outline { Point, direction }

pub fn pair(point: Point) -> Text { "{point.x},{point.y}" }

pub fn between(edit rng: random.Rng, low: F64, high: F64) -> F64 {
  low + (high - low) * rng.float()
}

// Turns some points by `slant`, moves them to `origin`, and writes them as a description would.
pub fn placed(points: [(F64, F64)], origin: Point, slant: Point) -> Text {
  points.map(((x, y)) => pair(origin + vec2(x, y).rotate(slant))).join(" ")
}

// Returns the corners of a ragged star, which has plastic for at least 8 mm around 0,0.
pub fn star(edit rng: random.Rng) -> List<Point> {
  count = 5 + rng.below(6)
  List.filled_by(count, i => {
    angle = (F64(i) + between(edit rng, -0.3, 0.3)) * tau / F64(count)
    direction(angle) * between(edit rng, 16.0, 40.0)
  })
}

pub fn near_middle(edit rng: random.Rng, mm: F64) -> Point {
  direction(between(edit rng, 0.0, tau)) * between(edit rng, 0.0, mm)
}

// A place and a slant to draw shapes at.
pub data Frame { origin: Point, slant: Point }

pub fn Frame.draw(edit rng: random.Rng) -> Frame {
  angles = [0.0, tau / 8.0, between(edit rng, 0.0, tau)]
  Frame { origin: near_middle(edit rng, 999.0), slant: direction(angles[min(rng.below(4), 2)]) }
}

pub fn Frame.polygon(self, corners: [(F64, F64)]) -> Text {
  "polygon {placed(corners, @origin, @slant)}"
}

pub fn Frame.rect(self, left: F64, bottom: F64, right: F64, top: F64) -> Text {
  @polygon([(left, bottom), (right, bottom), (right, top), (left, top)])
}

pub fn Frame.circle(self, x: F64, y: F64, radius: F64) -> Text {
  "circle {placed([(x, y)], @origin, @slant)} {radius}"
}

// Returns a star that may overlap the others, and may have too light a load to be listed.
pub fn design(edit rng: random.Rng) -> Text {
  middle = near_middle(edit rng, 20.0)
  corners = star(edit rng).map(corner => pair(middle + corner))
  force = near_middle(edit rng, 10.0.pow(between(edit rng, -1.0, 3.0))) * F64(min(rng.below(6), 1))
  """
    solid polygon {corners.join(" ")}
    hold along {corners[0]} {corners[1]}
    load {pair(force)} along {corners[3]} {corners[4]}
    """
}

// Returns a drilled star, whose bands may be crowded nowhere, in places, or nearly everywhere.
pub fn banded(edit rng: random.Rng) -> Text {
  corners = star(edit rng).map(pair)
  force = near_middle(edit rng, 10.0.pow(between(edit rng, 2.0, 4.0)))
  """
    solid polygon {corners.join(" ")}
    hole circle 0,0 {between(edit rng, 0.0, 5.0)}
    hold along {corners[0]} {corners[1]}
    load {pair(force)} along {corners[3]} {corners[4]}
    """
}

// This goes by README.md's words, and marks both pixels of each pair that differs too much.
pub fn crowded_pixels(solution: Solution) -> Set<Pixel> {
  var crowded = Set<Pixel>()
  for index in 0..solution.mask.grid.size() {
    at = solution.mask.grid.pixel(index)
    for both in [[at, at.moved(1, 0)], [at, at.moved(0, 1)]] {
      if not both.all(pixel => solution.mask.is_solid(pixel)) { continue }

      bands = both.map(pixel => solution.band_count(solution.stress(pixel)))
      if (bands[0] - bands[1]).abs() > 0.4 { crowded.extend(both) }
    }
  }

  crowded
}
