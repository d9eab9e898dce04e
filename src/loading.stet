// Turns a load into a push on the plastic.
import ./bearing { Bearing }
import ./contact { of_load, touching, touching_true_edge }
import ./footprint { Footprint, Share }
import ./line { Line }
import ./mask { Mask }
import ./outline { Point }
import ./part { Load }

pub data Push { footprint: Footprint, force: Point }

// Spreads the load evenly over the plastic that it touches.
pub fn push(mask: Mask, load: Load) -> Push {
  claim fails == touching(mask, load.place).is_empty()
  claim if succeeds { identical(result.force, load.force) }

  found = of_load(mask, load)
  var shares = List<Share>()
  if found.size > 1 {
    line = Line(mask, load.place)
    shares = if line.is_slanted() {
      Bearing(mask, line, touching_true_edge(mask, line)).load()
    } else {
      Bearing(mask, line, found).load()
    }
  }

  // A point has no width, and nor has a line that only brushes past a tip.
  if footprint.width(shares) < 0.5 { shares = found.map(contact => contact.share(1.0)) }
  Push { footprint: footprint.normalized(shares), force: load.force }
}
