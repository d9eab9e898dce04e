// A level box, such as the one around a part's plastic.
import ./outline { Point }

pub data Rect { low: Point, high: Point }

// Returns the box around both.
pub fn Rect.union(self, other: Rect) -> Rect {
  Rect { low: @low.min(other.low), high: @high.max(other.high) }
}

pub fn Rect.middle(self) -> Point { (@low + @high) / 2.0 }

pub fn Rect.longer_side(self) -> F64 { (@high - @low).max_abs_component() }

pub fn Rect.centered(middle: Point, size: Point) -> Rect {
  Rect { low: middle - size / 2.0, high: middle + size / 2.0 }
}

pub fn Rect.encloses(self, other: Rect) -> Bool { @union(other) == self }
