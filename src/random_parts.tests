// Helpers for the tests that make up their parts. In a test's title, "drawn" means drawn at random.
import math { tau }
import random
import vectors { vec2 }
import ./outline { Point, direction }

pub fn pair(point: Point) -> Text { "{point.x},{point.y}" }

pub fn between(edit rng: random.Rng, low: F64, high: F64) -> F64 {
  low + (high - low) * rng.float()
}

// Returns the corners of a ragged star, which has plastic for at least 8 mm around 0,0.
pub fn star(edit rng: random.Rng) -> List<Point> {
  count = 5 + rng.below(6)
  List.filled_by(count, i => {
    angle = (F64(i) + between(edit rng, -0.3, 0.3)) * tau / F64(count)
    direction(angle) * between(edit rng, 16.0, 40.0)
  })
}

pub fn near_middle(edit rng: random.Rng, mm: F64) -> Point {
  direction(between(edit rng, 0.0, tau)) * between(edit rng, 0.0, mm)
}

// A place and a slant to draw shapes at.
pub data Frame { origin: Point, slant: Point }

// A quarter of these are level, and a quarter at just 45 degrees.
pub fn Frame.draw(edit rng: random.Rng) -> Frame {
  angles = [0.0, tau / 8.0, between(edit rng, 0.0, tau)]
  Frame { origin: near_middle(edit rng, 999.0), slant: direction(angles[min(rng.below(4), 2)]) }
}

// A quarter of these are level too, and no other slant is favored.
pub fn Frame.draw_level_or_slanted(edit rng: random.Rng) -> Frame {
  Frame {
    origin: vec2(between(edit rng, -999.0, 999.0), between(edit rng, -999.0, 999.0)),
    slant: direction(between(edit rng, -4.0, 4.0) * F64(min(rng.below(4), 1))),
  }
}

// Half of these are level or upright, and may face either way.
pub fn Frame.draw_square_or_slanted(edit rng: random.Rng) -> Frame {
  origin = near_middle(edit rng, 999.0)
  slants = [vec2(1.0, 0.0), vec2(0.0, 1.0), direction(between(edit rng, 0.0, 4.0))]
  Frame { origin, slant: slants[min(rng.below(4), 2)] * [1.0, -1.0][rng.below(2)] }
}

// Turns a point by the slant, and moves it to the origin.
pub fn Frame.placed(self, point: Point) -> Point { @origin + point.rotate(@slant) }

// Returns the y that a placed point had in the frame.
pub fn Frame.height_of(self, point: Point) -> F64 { @slant.cross(point - @origin) }

// This and the rest write what they place as a description would.
pub fn Frame.point(self, x: F64, y: F64) -> Text { pair(@placed(vec2(x, y))) }

pub fn Frame.points(self, points: [(F64, F64)]) -> Text {
  points.map(((x, y)) => @point(x, y)).join(" ")
}

pub fn Frame.polygon(self, corners: [(F64, F64)]) -> Text { "polygon {@points(corners)}" }

pub fn Frame.rect(self, left: F64, bottom: F64, right: F64, top: F64) -> Text {
  @polygon([(left, bottom), (right, bottom), (right, top), (left, top)])
}

pub fn Frame.circle(self, x: F64, y: F64, radius: F64) -> Text { "circle {@point(x, y)} {radius}" }

// Describes a star that's clamped on one side, and loaded on another.
pub fn loaded_star(corners: [Point], force: Point) -> Text {
  """
    solid polygon {corners.map(pair).join(" ")}
    hold along {pair(corners[0])} {pair(corners[1])}
    load {pair(force)} along {pair(corners[3])} {pair(corners[4])}
    """
}

// Returns a star that may overlap the others, and may have too light a load to be listed.
pub fn design(edit rng: random.Rng) -> Text {
  middle = near_middle(edit rng, 20.0)
  corners = star(edit rng).map(corner => middle + corner)
  force = near_middle(edit rng, 10.0.pow(between(edit rng, -1.0, 3.0))) * F64(min(rng.below(6), 1))
  loaded_star(corners, force)
}

// Returns a drilled star, whose bands may be crowded nowhere, in places, or nearly everywhere.
pub fn banded(edit rng: random.Rng) -> Text {
  corners = star(edit rng)
  force = near_middle(edit rng, 10.0.pow(between(edit rng, 2.0, 4.0)))
  "{loaded_star(corners, force)}\nhole circle 0,0 {between(edit rng, 0.0, 5.0)}"
}
