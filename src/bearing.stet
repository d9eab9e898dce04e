// Spreads a line of force over the plastic that it touches.
import vectors { vec2 }
import ./contact { Contact }
import ./footprint { Footprint, Ray, Share }
import ./grid { Pixel }
import ./line { Line }
import ./mask { Mask }
import ./outline { Point }

// A line that's mostly inside the plastic acts where it is. Any other acts on the edge beside it.
pub type Bearing { mask: read Mask, line: Line, contacts: [Contact], is_mostly_inside: Bool }

pub fn Bearing.new(mask: Mask, line: Line, contacts: [Contact]) -> Bearing {
  inside = contacts.count(touch => facing(mask, line, touch) == 0)
  Bearing { mask, line, contacts, is_mostly_inside: 2 * inside > contacts.size }
}

// Returns 1 if the plastic goes on only above the line or to its right, -1 if it goes on only the
// other way, and otherwise 0.
fn facing(mask: Mask, line: Line, touch: Contact) -> Int {
  // On a slant this looks diagonally, or it could land on the next step of the same edge.
  lean = Int(line.slope() < 0.0) - Int(line.slope() > 0.0)
  (x, y) = if line.axis is :x { (lean, 1) } else { (1, lean) }
  Int(mask.is_solid(touch.pixel.moved(x, y))) - Int(mask.is_solid(touch.pixel.moved(-x, -y)))
}

// A pixel at a slanted corner can't tell which way its edge faces, so those this near have a say.
const voting_reach = 4

// Returns the way into the plastic, if the line acts on an edge at this contact.
pub fn Bearing.inward(self, index: Int) -> Point? {
  if @is_mostly_inside { return none }

  votes = @contacts[max(index - voting_reach, 0)..].first_items(2 * voting_reach + 1)
    .filter(voter => (voter.step_on(@line) - @contacts[index].step_on(@line)).abs() <= voting_reach)
    .sum(voter => facing(@mask, @line, voter))
  if votes == 0 { none } else { @line.normal() * F64(votes.sign()) }
}

const rays_per_pixel = 8

// Returns the shares of the stretch of line that a contact stands for, which goes halfway to each
// of its neighbors. Their weights add up to the width of plastic there, in pixels. Only a slanted
// load needs to follow the sides that it ends at.
pub fn Bearing.stretch(self, index: Int, follows_sides: Bool) -> Footprint {
  touch = @contacts[index]
  if not @goes_on(index, -1) and not @goes_on(index, 1) { return [touch.share(0.5)] }

  middle = touch.step_on(@line)
  inward = @inward(index)
  var shares = List<Share>()
  for way in [-1, 1] {
    // Where the plastic ends, the steps of its side can reach two pixels past the last contact.
    goes_on = @goes_on(index, way)
    if not goes_on and contact.at_step(@mask, @line, middle + 2 * way) is not none { continue }

    rays = if goes_on { rays_per_pixel / 2 } else { 2 * rays_per_pixel }
    for i in 0..rays {
      step = F64(middle) + F64(way) * (F64(i) + 0.5) / F64(rays_per_pixel)
      if follows_sides and @side_shares_at(step, inward) is some(on_side) {
        shares.extend(on_side)
      } else if goes_on {
        shares.append(@shares_at(step, touch, inward))
      }
    }
  }

  shares
    .filter(share => not @line.ground.is_across_gap(@mask.grid.center_mm(share.pixel)))
    .map(share => Share { ..share, weight: share.weight / F64(rays_per_pixel) })
}

fn Bearing.goes_on(self, index: Int, way: Int) -> Bool {
  @contacts.get(index + way) is some(next)
    and next.step_on(@line) == @contacts[index].step_on(@line) + way
}

fn Bearing.side_shares_at(self, step: F64, inward: Point?) -> Footprint? {
  ray = Ray { from: @line.point_at(step), heading: try inward }
  if ray.grazes_side(@mask) { ray.along_side(@mask) } else { none }
}

// Where there's no edge to act on, the force stays on the line, at the nearest border of a pixel.
fn Bearing.shares_at(self, step: F64, touch: Contact, inward: Point?) -> Footprint {
  from = @line.point_at(step)
  pixel = Pixel.under(from)
  is_solid = @mask.is_solid(pixel)
  if inward is some(heading) {
    if Ray { from, heading }.through_edge(@mask) is some(shares) { return shares }
    if not is_solid { return [] }
  } else if not is_solid or facing(@mask, @line, touch) != 0 {
    return [touch.share(1.0)]
  }

  across = outline.with_axis_first(touch.corner.point(), @line.axis).y
  at = outline.with_axis_first(vec2(step, across), @line.axis)
  [Share { pixel, at, weight: footprint.fullness(@mask, pixel) }]
}

pub fn Bearing.load(self) -> Footprint {
  var shares = List<Share>()
  for index in 0..@contacts.size {
    shares.append(@stretch(index, follows_sides: @line.is_slanted()))
  }

  shares
}

// Whether the edge turns a corner at both ends of the line's contacts.
pub fn Bearing.ends_at_corners(self) -> Bool {
  not @spreads_past(0, -1) and not @spreads_past(@contacts.size - 1, 1)
}

// Whether the edge goes on past a contact, or only curves away, in place of turning a corner.
fn Bearing.spreads_past(self, index: Int, way: Int) -> Bool {
  beyond = @line.point_at(F64(@contacts[index].step_on(@line)) + 1.5 * F64(way))
  @inward(index) is some(inward) and @mask.is_solid(Pixel.under(beyond + inward * 2.5))
}
