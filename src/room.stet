// Finds room on a sheet for numbers and labels.
import math { tau }
import vectors { vec2 }
import ./outline { Point, direction }
import ./rect { Rect }

// A label would rather move this far than cover such a thing. For an arrow, that's any distance.
pub table Obstacle | detour: F64 {
  plastic          | 60.0
  symbol           | 300.0
  arrow            | 1e6
}

// `detours` has the worst obstacle in each small square of the frame, row by row.
pub type Room { frame: Rect, columns: Int, detours: List<F64> }

const square = 2.0

// How far apart the places that are tried are.
const stride = 4.0

pub fn Room.new(frame: Rect, is_plastic: fn(Point) -> Bool) -> Room {
  (last_column, last_row) = square_at(frame.high - frame.low)
  columns = last_column + 1
  detours = List.filled_by(columns * (last_row + 1), index => {
    corner = frame.low + vec2(F64(index % columns), F64(index / columns)) * square
    if is_plastic(corner) { Obstacle.plastic.detour } else { 0.0 }
  })

  Room { frame, columns, detours }
}

fn square_at(offset: Point) -> (Int, Int) {
  ((offset.x / square).to_int_clamped(), (offset.y / square).to_int_clamped())
}

// Returns the left, top, right and bottom squares that an area has in the frame.
fn Room.squares(self, area: Rect) -> (Int, Int, Int, Int) {
  (left, top) = square_at(area.low.max(@frame.low) - @frame.low)
  (right, bottom) = square_at(area.high.min(@frame.high) - @frame.low)
  (left, top, right, bottom)
}

pub fn Room.block(edit self, area: Rect, obstacle: Obstacle) {
  (left, top, right, bottom) = @squares(area)
  for y in top..=bottom {
    for x in left..=right {
      edit detour = @detours[y * @columns + x]
      detour = max(detour, obstacle.detour)
    }
  }
}

// Takes the best place in the frame that's near `wanted`, and returns its middle.
pub fn Room.place(edit self, size: Point, wanted: Point) -> Point {
  var best = wanted, least_cost = F64.infinity(), strides = 0
  while F64(strides) * stride < min(least_cost, (@frame.high - @frame.low).length()) {
    (distance, count) = (F64(strides) * stride, max(8 * strides, 1))
    for i in 0..count {
      at = wanted + direction(tau * F64(i) / F64(count)) * distance
      detour = @detour_under(least_cost - distance, Rect.centered(at, size)) else continue
      (best, least_cost) = (at, distance + detour)
    }

    strides += 1
  }

  @block(Rect.centered(best, size), :symbol)
  best
}

// Returns the worst detour in an area, if that's under a limit and the area is in the frame.
fn Room.detour_under(self, limit: F64, area: Rect) -> F64? {
  if not @frame.encloses(area) { return none }

  (left, top, right, bottom) = @squares(area)
  var worst = 0.0
  for y in top..=bottom {
    for x in left..=right {
      worst = max(worst, @detours[y * @columns + x])
      if worst >= limit { return none }
    }
  }

  worst
}
