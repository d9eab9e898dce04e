// Which pixels are plastic.
import ./boundary
import ./grid { Cells, Grid, Pixel }
import ./outline { Axis }
import ./part { Refusal, Shape }
import ./side { same_place_mm }

// `coverage` says how much of each pixel the true `shapes` cover, out of `full_coverage`.
pub type Mask {
  pub readonly shapes: List<Shape>,
  pub readonly grid: Grid,
  solid: List<Bool>,
  coverage: List<u8>,
}

pub const full_coverage = 240

const smallest_part_mm = 0.01

pub fn Mask.new(shapes: [Shape], cells: Cells) -> Mask {
  area = grid_around(shapes, cells)
  var mask = Mask {
    shapes: copy shapes,
    grid: area,
    solid: List.filled(area.size(), true),
    coverage: List.filled(area.size(), u8(0)),
  }

  mask.scan(shapes, :x)
  mask.scan(shapes, :y)
  mask.clear_pinches()
  mask.clear_crumbs()
  if not mask.solid.has(true) {
    fail Refusal { reason: "no plastic is left, or it's all too thin for the grid" }
  }

  mask
}

pub fn Mask.is_solid(self, pixel: Pixel) -> Bool { @grid.has(pixel) and @solid[@grid.index(pixel)] }

fn grid_around(shapes: [Shape], cells: Cells) -> Grid {
  points = shapes.filter(shape => shape.is_solid).flat_map(shape => shape.outline.points)
  first = points.first() else fail Refusal { reason: "the part has no solid shape" }
  var low = first, high = first
  for point in points { (low, high) = (low.min(point), high.max(point)) }
  if (high - low).max_abs_component() < smallest_part_mm {
    fail Refusal { reason: "the part is under {smallest_part_mm} mm across" }
  }

  Grid.around(low, high, cells)
}

// Scans the middle of each row or column. A gap that's too thin to hold a pixel's center still
// clears a pixel, or a hairline cut would heal and a loose piece would seem to be held.
fn Mask.scan(edit self, shapes: [Shape], axis: Axis) {
  (length, lines) = if axis is :x {
    (@grid.width, @grid.height)
  } else {
    (@grid.height, @grid.width)
  }

  origin = outline.with_axis_first(@grid.origin, axis)
  for line in 0..lines {
    var is_plastic = List.filled(length, true), share = List.filled(length, 1.0)
    for (from_mm, to_mm) in gaps(shapes, axis, origin.y + (F64(line) + 0.5) * @grid.pixel_mm) {
      from = ((from_mm - origin.x) / @grid.pixel_mm).clamp(0.0, F64(length))
      to = ((to_mm - origin.x) / @grid.pixel_mm).clamp(0.0, F64(length))
      middle = ((from + to) / 2.0).to_int_clamped(0, length - 1)
      first = from.round().to_int_clamped(0, middle)
      end = to.round().to_int_clamped(middle + 1, length)
      for at in first..end { is_plastic[at] = false }
      for at in from.to_int_clamped(0, length)..to.ceil().to_int_clamped(0, length) {
        share[at] -= min(to, F64(at + 1)) - max(from, F64(at))
      }
    }

    for at in 0..length {
      pixel = if axis is :x { Pixel { x: at, y: line } } else { Pixel { x: line, y: at } }
      @record(pixel, is_plastic[at], share[at])
    }
  }
}

// Each pixel is scanned twice. The scan that crosses an edge more squarely measures the pixel
// better, and that's the one whose share is nearer to a half.
fn Mask.record(edit self, pixel: Pixel, is_plastic: Bool, share: F64) {
  index = @grid.index(pixel)
  if not is_plastic { @solid[index] = false }
  coverage = (share * F64(full_coverage)).round().to_int_clamped(0, full_coverage)
  half = full_coverage / 2
  if (coverage - half).abs() <= (Int(@coverage[index]) - half).abs() {
    @coverage[index] = u8(coverage)
  }
}

// Returns how much plastic a solid pixel stands for, out of `full_coverage`: its own, and a share
// of what spills into the air beside it. Without this, each step of a curve would act as a notch.
pub fn Mask.bulk(self, pixel: Pixel) -> Int {
  var total = Int(@coverage[@grid.index(pixel)])
  for next in pixel.neighbors() {
    if not @is_solid(next) {
      total += Int(@coverage[@grid.index(next)]) / next.neighbors().count(other => @is_solid(other))
    }
  }

  total
}

// Returns the stretches of an endless line that have no plastic.
fn gaps(shapes: [Shape], axis: Axis, level: F64) -> List<(F64, F64)> {
  var crossings = List<(F64, Int)>()
  for index, shape in shapes {
    for at in shape.outline.crossings(axis, level) { crossings.push((at, index)) }
  }

  crossings.sort_by(crossing => crossing.0)

  var found = List<(F64, F64)>(), is_inside = List.filled(shapes.size, false)
  var from = -F64.infinity(), plastic_ended = -F64.infinity()
  for (to, index) in crossings {
    is_plastic = is_inside.find_last_where(inside => inside) is some(top) and shapes[top].is_solid
    if is_plastic and to - from > same_place_mm {
      if from - plastic_ended > same_place_mm { found.push((plastic_ended, from)) }
      plastic_ended = to
    }

    is_inside[index] = not is_inside[index]
    from = to
  }

  found.push((plastic_ended, F64.infinity()))
  found
}

// A scan that goes right through the point where two shapes touch finds no gap, and would join
// them.
fn Mask.clear_pinches(edit self) {
  for point in boundary.junctions(@shapes) {
    pixel = Pixel.under(@grid.to_pixels(point))
    offset = (point - @grid.center_mm(pixel)).abs()
    is_scanned = min(offset.x, offset.y) < @grid.pixel_mm / 1000.0
    if is_scanned and boundary.is_pinched(@shapes, point) { @solid[@grid.index(pixel)] = false }
  }
}

// The tip of a sharp wedge breaks up into stray pixels, which mustn't be taken for loose pieces.
// So this clears each piece that's nowhere two pixels thick.
fn Mask.clear_crumbs(edit self) {
  pieces = @pieces()
  var is_thick = List.filled(pieces.seeds.size, false)
  for index in 0..@grid.size() {
    pixel = @grid.pixel(index)
    piece = pieces.at(pixel) else continue
    if [(1, 0), (0, 1), (1, 1)].all(((x, y)) => @is_solid(pixel.moved(x, y))) {
      is_thick[piece] = true
    }
  }

  for index in 0..@grid.size() {
    @solid[index] = pieces.at(@grid.pixel(index)) is some(piece) and is_thick[piece]
  }
}

// Numbered patches of plastic. A patch's pixels are joined by their sides, and not just by corners.
// `seeds` has the lowest pixel of each.
pub type Patches { grid: Grid, numbers: List<i32>, pub readonly seeds: List<Pixel> }

const no_patch: i32 = -1

pub fn Patches.at(self, pixel: Pixel) -> Int? {
  if not @grid.has(pixel) { return none }
  number = @numbers[@grid.index(pixel)]
  if number == no_patch { none } else { Int(number) }
}

// Returns the separate pieces that the part is in.
pub fn Mask.pieces(self) -> Patches { @patches(max(@grid.width, @grid.height)) }

// Returns the pieces that there would be if the part were diced into squares of `tile` pixels.
pub fn Mask.patches(self, tile: Int) -> Patches {
  var numbers = List.filled(@solid.size, no_patch), seeds = List<Pixel>(), waiting = List<Pixel>()
  for index, is_solid in @solid {
    if not is_solid or numbers[index] != no_patch { continue }

    seed = @grid.pixel(index)
    low = seed.moved(-(seed.x % tile), -(seed.y % tile))
    numbers[index] = i32(seeds.size)
    waiting.push(seed)
    while waiting.pop() is some(pixel) {
      for next in pixel.neighbors() {
        is_in_tile = 0 <= next.x - low.x < tile and 0 <= next.y - low.y < tile
        if is_in_tile and @is_solid(next) and numbers[@grid.index(next)] == no_patch {
          numbers[@grid.index(next)] = i32(seeds.size)
          waiting.push(next)
        }
      }
    }

    seeds.push(seed)
  }

  Patches { grid: @grid, numbers, seeds }
}
