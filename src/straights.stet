// Pieces together the straight sides of the plastic, each from one of its corners to the next.
//
// The edge comes cut wherever another side meets it, even if it goes straight on.
import ./side { Side, same_place_mm }

pub fn straights_of(edge: [Side]) -> List<Side> {
  var stretches = List<Side>()
  for piece in edge {
    if not piece.is_straight() { continue }

    var whole = piece
    while stretches.find_where(other => runs_into(whole, other)) is some(index) {
      whole = spanning(whole, stretches.remove(index))
    }

    stretches.push(whole)
  }

  stretches
}

fn runs_into(a: Side, b: Side) -> Bool {
  a.heading.dot(b.heading) > 0.0 and overlap(a, b) is some(mm) and mm >= -same_place_mm
}

fn spanning(a: Side, b: Side) -> Side {
  from = if (b.from - a.from).dot(a.heading) < 0.0 { b.from } else { a.from }
  to = if (b.to - a.to).dot(a.heading) > 0.0 { b.to } else { a.to }
  Side.straight(from, to)
}

// Returns the length that two straight sides share, which is negative if there's a gap between
// them, or none if they aren't in line.
pub fn overlap(a: Side, b: Side) -> F64? {
  (short, long) = if a.length < b.length { (a, b) } else { (b, a) }
  for end in [short.from, short.to] {
    if long.heading.cross(end - long.from).abs() > same_place_mm { return none }
  }

  [long.heading, -long.heading].sum(way => min(a.extent(way), b.extent(way)))
}
