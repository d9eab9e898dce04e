// Finds sharp inside corners, from the wedges of air around the points where stretches meet.
import math { pi, tau }
import ./boundary { Boundary }
import ./outline { Point }
import ./side { Side, hair_mm, same_angle, same_place_mm }

pub fn has_sharp_inside_corner(edge: Boundary) -> Bool {
  edge.stretches.any(stretch => {
    edge.vicinity.has(stretch.from) and is_sharp_inside(wedges_of_air(edge, stretch.from))
  })
}

const least_sharp_turn = 20.0 * pi / 180.0

// A point has several wedges of air around it where shapes touch at just that point.
fn is_sharp_inside(wedges_of_air: [F64]) -> Bool {
  is_mostly_plastic = wedges_of_air.sum() < pi - same_angle
  is_mostly_plastic and wedges_of_air.any(wedge => pi - wedge >= least_sharp_turn - same_angle)
}

// A stretch as it's seen from one of its ends. Going counterclockwise around that point, air starts
// at a stretch that arrives there, and stops at one that leaves.
pub data Spoke { bearing: F64, veer: F64, arrives: Bool }

// The bearing is taken a hair along, so that curves which set off together are in their true order.
// `veer` is how far the stretch has turned by then.
pub fn Spoke.new(outward: Side, arrives: Bool) -> Spoke {
  heading = outward.heading_at(hair_mm)
  Spoke { bearing: heading.y.atan2(heading.x), veer: outward.curvature * hair_mm, arrives }
}

// Returns the angle of each wedge of air that has its tip at the point.
pub fn wedges_of_air(edge: Boundary, point: Point) -> List<F64> {
  var spokes = List<Spoke>()
  for stretch in edge.stretches {
    if (stretch.from - point).length() <= same_place_mm {
      spokes.push(Spoke(stretch, arrives: false))
    }

    if (stretch.to - point).length() <= same_place_mm {
      spokes.push(Spoke(stretch.reversed(), arrives: true))
    }
  }

  spokes.sort_by(spoke => spoke.bearing)
  var wedges = List<F64>()
  for index, spoke in spokes {
    next = spokes.get(index + 1) else Spoke { ..spokes[0], bearing: spokes[0].bearing + tau }
    if spoke.arrives and not next.arrives {
      wedges.push((next.bearing - next.veer) - (spoke.bearing - spoke.veer))
    }
  }

  wedges
}
