// Finds plastic that's too thin for the grid, by setting its described edge beside its pixels.
import vectors { vec2 }
import ./boundary
import ./gaps
import ./grid { Pixel }
import ./mask { Mask, curve_stray }
import ./outline { Axis, Point }
import ./rims { rims_of }
import ./side { Side, same_place_mm }

// Whether the grid may have broken a neck, or has lost a piece. A tip that's blunted is neither.
pub fn is_too_thin(mask: Mask) -> Bool {
  edge = boundary.whole_edge(mask.shapes)
  edge.any(stretch => has_thin_neck(mask, edge, stretch))
    or rims_of(edge).any(rim => not rim.any(stretch => has_pixel_behind(mask, edge, stretch)))
}

// A neck breaks if the air on its two sides clears pixels that touch. Air clears a pixel by lying
// on its middle row or column, so the sides are at most the root of 5 apart, plus two strays.
const least_neck_pixels = 2.5

// But where a curve barely overlaps other plastic, one of its drawn sides can miss that entirely.
// No such side is longer than this.
const longest_side_pixels = 46.0

// A neck is narrowest at the end of a stretch, or in line with the center of a curve.
fn has_thin_neck(mask: Mask, edge: [Side], stretch: Side) -> Bool {
  reach = longest_side_pixels * mask.grid.pixel_mm
  near = edge.filter(other => stretch.may_be_within(reach, other))
  near.any(other => {
    var starts: List<Point> = [stretch.from]
    if not other.is_straight() { starts.push(stretch.nearest_point(other.center())) }
    starts.any(start => {
      across = Side.straight(start, other.nearest_point(start))
      is_thin = across.length < least_neck_pixels * mask.grid.pixel_mm
        or (across.length < reach and is_chord(across, stretch) and is_cut_through(mask, across))
      is_thin and is_narrowest(near, across) and gaps.is_all_plastic(mask.shapes, near, across)
    })
  })
}

// Whether neither end can get nearer to the other by sliding along the edge, as it can at a tip.
fn is_narrowest(edge: [Side], across: Side) -> Bool {
  not edge.any(stretch => {
    (from, to) = (stretch.distance_to(across.from), stretch.distance_to(across.to))
    min(from, to) <= same_place_mm and max(from, to) < across.length - same_place_mm
  })
}

// Whether a path that starts on an outward curve ends on the same circle.
fn is_chord(path: Side, curve: Side) -> Bool {
  curve.curvature > 0.0
    and ((path.to - curve.center()).length() - curve.radius()).abs() <= same_place_mm
}

// Whether the grid has air on a path in every column that it crosses, or every row if it's steep.
fn is_cut_through(mask: Mask, path: Side) -> Bool {
  axis: Axis = if path.heading.dominant_axis() == 0 { :x } else { :y }
  from = outline.with_axis_first(mask.grid.to_pixels(path.from), axis)
  to = outline.with_axis_first(mask.grid.to_pixels(path.to), axis)
  var x = min(from.x, to.x).round() + 0.5
  while x < max(from.x, to.x) {
    y = from.mix(to, (x - from.x) / (to.x - from.x)).y
    beside = [vec2(x, y - curve_stray), vec2(x, y + curve_stray)]
    if beside.all(at => mask.is_solid(Pixel.under(outline.with_axis_first(at, axis)))) {
      return false
    }

    x += 1.0
  }

  true
}

// A piece that has any pixels has one this near to its edge.
const nearby: List<Pixel> = grid.disk(4)

// Whether a solid pixel can be reached from the stretch, without leaving the plastic.
fn has_pixel_behind(mask: Mask, edge: [Side], stretch: Side) -> Bool {
  area = mask.grid
  var position = min(stretch.length, area.pixel_mm) / 2.0
  while position < stretch.length - same_place_mm {
    start = stretch.point_at(position)
    for offset in nearby {
      pixel = Pixel.under(area.to_pixels(start)).moved(offset.x, offset.y)
      path = Side.straight(start, area.center_mm(pixel))
      is_inward = stretch.heading_at(position).cross(path.to - start) > same_place_mm
      if mask.is_solid(pixel) and is_inward and not gaps.meets_midway(edge, path) { return true }
    }

    position += area.pixel_mm
  }

  false
}
