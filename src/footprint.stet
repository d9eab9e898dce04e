// Where a force enters the plastic.
//
// A pixel is as stiff as its bulk, which at an edge may be half or twice a plain pixel's. So for
// the stress to be even, each pixel has to carry force in proportion to its bulk, and the force has
// to come in just where the bulk changes. Any other spread shows up as false stress, and most of
// all in a cell that has only a sliver of plastic.
import vectors { vec2 }
import ./grid { Pixel, pixels_per_cell }
import ./mask { Mask, full_coverage }
import ./outline { Point }

// A part of a force acts at a point, in pixels, through the plastic of `pixel`.
pub data Share { pixel: Pixel, at: Point, weight: F64 }

pub type Footprint = List<Share>

// A spring that ties the mean movement of its footprint to the ground.
pub data Spring { footprint: Footprint, stiffness: F64 }

pub fn width(shares: [Share]) -> F64 { shares.sum(share => share.weight) }

// Returns the one point that the force could act at, and turn the part just as much.
pub fn center(shares: [Share]) -> Point {
  var total = vec2(0.0, 0.0)
  for share in shares { total += share.at * share.weight }
  total / width(shares)
}

// Scales the weights to add up to 1.
pub fn normalized(shares: [Share]) -> Footprint {
  total = width(shares)
  shares.map(share => Share { ..share, weight: share.weight / total })
}

// A ray starts on the line of a load or a support, and heads squarely into the plastic.
pub data Ray { from: Point, heading: Point }

// How far from the line an edge may be, since the line may miss and the edge has steps.
const edge_reach = 2.0

// Returns the shares of a force that's one pixel wide, or none if the ray comes in by no edge.
pub fn Ray.through_edge(self, mask: Mask) -> Footprint? {
  // This is deep enough to pass the pixels whose bulk makes up for the steps of the edge.
  skin = 1.5 * (@heading.x.abs() + @heading.y.abs())
  path = @path(-edge_reach, edge_reach + skin)
  air = try path.find_where(entry => not mask.is_solid(entry.pixel))
  inside = path[air + try path[air..].find_where(entry => mask.is_solid(entry.pixel))..]
  edge = inside[0].depth
  if edge > edge_reach { return none }

  end = inside.find_where(entry => entry.depth > edge + skin or not mask.is_solid(entry.pixel))
  @changes_in_bulk(mask, inside[..(end else inside.size)])
}

pub fn Ray.mean_depth(self, shares: [Share]) -> F64 {
  shares.sum(share => share.weight * @depth_of(share.at)) / width(shares)
}

// Along a side, a force is felt in full to a depth of `edge_reach`, and not at all beyond this.
const side_depth = F64(2 * pixels_per_cell)

// A ray that's this far from a straight side misses its steps, and the pixels that make up for
// them.
const side_clearance = 2.2

// Whether the ray runs along a side of the plastic, as it does at the corner of a bar.
pub fn Ray.grazes_side(self, mask: Mask) -> Bool {
  [side_clearance, -side_clearance].any(distance => {
    aside = @heading.perpendicular() * distance
    [0.25, 0.5, 0.75, 1.0].all(part => {
      point = @point_at(part * side_depth)
      mask.is_solid(Pixel.under(point + aside)) and not mask.is_solid(Pixel.under(point - aside))
    })
  })
}

// On a slant, the steps of a loaded end run on into those of its side, and there's no one place
// where the force can stop without making a notch. So it fades out, over steps that cancel.
pub fn Ray.along_side(self, mask: Mask) -> Footprint {
  @changes_in_bulk(mask, @path(-edge_reach, side_depth)).map(share => {
    fade = min((side_depth - @depth_of(share.at)) / (side_depth - edge_reach), 1.0)
    Share { ..share, weight: share.weight * fade }
  })
}

// Where a ray enters a pixel.
data Entry { depth: F64, pixel: Pixel }

fn Ray.point_at(self, depth: F64) -> Point { @from + @heading * depth }

fn Ray.depth_of(self, point: Point) -> F64 { (point - @from).dot(@heading) }

fn Ray.path(self, start: F64, end: F64) -> List<Entry> {
  var depths: List<F64> = [start, end]
  for axis in 0..2 {
    (from, to) = (@point_at(start).component(axis), @point_at(end).component(axis))
    var border = min(from, to).floor() + 1.0
    while border < max(from, to) {
      depths.push(start + (end - start) * (border - from) / (to - from))
      border += 1.0
    }
  }

  depths.sort_by(depth => depth)
  List.filled_by(depths.size - 1, i => Entry {
    depth: depths[i],
    pixel: Pixel.under(@point_at((depths[i] + depths[i + 1]) / 2.0)),
  })
}

// Returns a share for each change in bulk along a path that comes out of the air.
fn Ray.changes_in_bulk(self, mask: Mask, path: [Entry]) -> Footprint {
  var shares = List<Share>(), before = 0.0
  for i, entry in path {
    bulk = fullness(mask, entry.pixel)
    if bulk != before {
      pixel = if bulk > 0.0 { entry.pixel } else { path[i - 1].pixel }
      shares.push(Share { pixel, at: @point_at(entry.depth), weight: bulk - before })
    }

    before = bulk
  }

  shares
}

// A pixel's bulk, where a plain one has 1.
pub fn fullness(mask: Mask, pixel: Pixel) -> F64 {
  if mask.is_solid(pixel) { F64(mask.bulk(pixel)) / F64(full_coverage) } else { 0.0 }
}
