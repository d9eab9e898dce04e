// Terms for proving that no load means no light.
import ./element { Stress }
import ./outline { Point }

// A blank number is 0 or NaN. Unlike 0 alone, it stays blank when it's multiplied or divided by
// anything at all, so the proof needs no limits on a part's stiffness. Both are drawn as black.
pub spec fn is_blank(number: F64) -> Bool { not (number < 0.0 or number > 0.0) }

pub spec fn are_blank(numbers: [F64]) -> Bool {
  every number in numbers { is_blank(number) }
}

pub spec fn is_blank_pair(pair: Point) -> Bool { is_blank(pair.x) and is_blank(pair.y) }

pub spec fn is_blank_stress(stress: Stress) -> Bool {
  is_blank(stress.xx) and is_blank(stress.yy) and is_blank(stress.xy)
}
