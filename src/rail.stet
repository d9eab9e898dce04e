// Puts a line of rollers on a straight rail, so that an even stress stays even.
//
// That suits only a level or upright line that runs along the edge from corner to corner, since any
// other support has a real peak at its end. The springs are measured from the pixels, so the pixels
// decide this, and all of the line has to pass. rollers.stet says why it asks less to join rollers.
import ./bearing { Bearing }
import ./contact { Contact }
import ./footprint { Ray, Spring }
import ./line { Line }
import ./mask { Mask }
import ./part { Support }

// How many pixels the rail is behind the plastic that juts out farthest. Much more would give
// enough to ease a real peak, such as at a hole on a line of symmetry.
const rail_gap = 0.05

// Returns a spring for each of the support's contacts, or none if it gets no rail. Each gives as
// plastic would that reached from its footprint to the rail.
pub fn springs(mask: Mask, support: Support, contacts: [Contact]) -> List<Spring>? {
  if contacts.size <= 1 { return none }

  line = Line(mask, support.place)
  rise = line.slope().abs() * F64(contacts.size)
  if support.rolling_axis() != line.axis or rise > 1.0 { return none }

  bearing = Bearing(mask, line, contacts)
  if not bearing.ends_at_corners() { return none }

  var found = List<Spring>(), depths = List<F64>()
  for index in 0..contacts.size {
    inward = try bearing.inward(index)
    shares = bearing.stretch(index, follows_sides: false)
    width = footprint.width(shares)
    if width <= 0.0 { return none }

    found.push(Spring { footprint: footprint.normalized(shares), stiffness: width })
    depths.push(Ray { from: line.point_at(0.0), heading: inward }.mean_depth(shares))
  }

  rail = (try depths.min_by(depth => depth)) - rail_gap
  for index, depth in depths { found[index].stiffness /= depth - rail }
  found
}
