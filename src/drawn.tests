// Helpers for the tests that draw their parts at random.
import random
import vectors { vec2 }
import ./outline { Point }

pub fn pair(point: Point) -> Text { "{point.x},{point.y}" }

pub fn between(edit rng: random.Rng, low: F64, high: F64) -> F64 {
  low + (high - low) * rng.float()
}

// Turns some points by `slant`, moves them to `origin`, and writes them as a description would.
pub fn placed(points: [(F64, F64)], origin: Point, slant: Point) -> Text {
  points.map(((x, y)) => pair(origin + vec2(x, y).rotate(slant))).join(" ")
}
