// Terms for proving that a joined line stays with the described rollers.
//
// A roller is given by its position among the supports, and is where the allowance puts it.
import ./contact { touching }
import ./line { snapped }
import ./mask { Mask }
import ./outline { Point }
import ./part { Place, Support }
import ./side { meetings }

pub spec fn is_same_kind_of_roller(a: Support, b: Support) -> Bool {
  a.stops_x != a.stops_y and a.stops_x == b.stops_x and a.stops_y == b.stops_y
}

// Rollers meet if they do as typed, or if they touch the same pixel.
pub spec fn do_meet(mask: Mask, a: Support, b: Support) -> Bool {
  if not is_same_kind_of_roller(a, b) { return false }
  meetings(a.place.as_typed(), b.place.as_typed()).size > 0 or any ours in touching(mask, a.place) {
    any theirs in touching(mask, b.place) { ours.pixel == theirs.pixel }
  }
}

// Whether no roller in a group meets one outside it.
spec fn is_cut_off(mask: Mask, supports: [Support], group: [Int]) -> Bool {
  every i in 0..supports.size {
    every j in 0..supports.size {
      if do_meet(mask, supports[i], supports[j]) { group.has(i) == group.has(j) }
    }
  }
}

// Whether rollers that meet lead all the way from one to another.
pub spec fn are_linked(mask: Mask, supports: [Support], i: Int, j: Int) -> Bool {
  every group: List<Int> {
    if is_cut_off(mask, supports, group) { group.has(i) == group.has(j) }
  }
}

spec fn along(roller: Support, point: Point) -> F64 {
  if roller.stops_x { point.y } else { point.x }
}

spec fn across(roller: Support, point: Point) -> F64 {
  if roller.stops_x { point.x } else { point.y }
}

// Unlike `==` alone, this needs no proof that a coordinate isn't NaN.
spec fn is_same(a: F64, b: F64) -> Bool { a == b or identical(a, b) }

// Whether a point is on the level or upright line through a roller's middle.
pub spec fn is_in_line(point: Point, mask: Mask, roller: Support) -> Bool {
  own = snapped(mask, roller.place)
  is_same(across(roller, point), (across(roller, own.from) + across(roller, own.to)) / 2.0)
}

pub spec fn is_abreast_of_an_end(point: Point, mask: Mask, roller: Support) -> Bool {
  own = snapped(mask, roller.place)
  is_same(along(roller, point), along(roller, own.from))
    or is_same(along(roller, point), along(roller, own.to))
}

pub spec fn spans(from: Point, to: Point, mask: Mask, roller: Support) -> Bool {
  own = snapped(mask, roller.place)
  every end in [own.from, own.to] {
    not (along(roller, end) < along(roller, from) or along(roller, end) > along(roller, to))
  }
}

// Whether a line spans a roller, is in line with one that it's linked to, and ends where they do.
pub spec fn is_joined_line(line: Place, mask: Mask, supports: [Support], index: Int) -> Bool {
  :along(from, to) = line else return false
  0 <= index < supports.size
    and spans(from, to, mask, supports[index])
    and (any i in 0..supports.size {
      are_linked(mask, supports, index, i)
        and is_in_line(from, mask, supports[i])
        and is_in_line(to, mask, supports[i])
    })
    and (any i in 0..supports.size {
      are_linked(mask, supports, index, i) and is_abreast_of_an_end(from, mask, supports[i])
    })
    and any i in 0..supports.size {
      are_linked(mask, supports, index, i) and is_abreast_of_an_end(to, mask, supports[i])
    }
}

// Whether a support acts as it's described, or is a roller on its joined line.
pub spec fn stands_for(acting: Support, mask: Mask, supports: [Support], index: Int) -> Bool {
  described = supports.get(index) else return false
  identical(acting, described)
    or (is_same_kind_of_roller(acting, described)
      and is_joined_line(acting.place, mask, supports, index))
}

// Lines can be equal without being identical, since 0 equals -0.
pub proof fn equal_lines_serve_alike(
  a: Place,
  b: Place,
  mask: Mask,
  supports: [Support],
  index: Int,
) {
  require a == b and is_joined_line(b, mask, supports, index)

  claim is_joined_line(a, mask, supports, index)
}
