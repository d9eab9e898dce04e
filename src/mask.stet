// Which pixels are plastic.
import ./boundary
import ./grid { Cells, Grid, Pixel }
import ./outline { Axis }
import ./part { Refusal, Shape }
import ./pinches
import ./rect { Rect }
import ./side { same_place_mm }

// `bounds` is the box around this part's own plastic, which may be only a corner of the grid.
// `coverage` says how much of each pixel the true `shapes` cover, out of `full_coverage`.
pub type Mask {
  pub readonly shapes: List<Shape>,
  pub readonly bounds: Rect,
  pub readonly grid: Grid,
  solid: List<Bool>,
  coverage: List<u8>,
}
  claim @grid.width > 0 and @solid.size == @grid.width * @grid.height

pub const full_coverage = 240

// How many pixels a drawn curve may be from the true one.
pub const curve_stray = 0.1

const smallest_part_mm = 0.01

const no_plastic = "no plastic is left, or it's all too thin for the grid"

// The grid covers each box in `shared` too. So designs that are given each other's have one grid.
pub fn Mask.new(shapes: [Shape], cells: Cells, shared: [Rect] = []) -> Mask {
  bounds = bounds_of(shapes)
  var whole = bounds
  for other in shared { whole = whole.union(other) }

  area = Grid.around(whole.low, whole.high, cells)
  var mask = Mask {
    shapes: copy shapes,
    bounds,
    grid: area,
    solid: List.filled(area.size(), true),
    coverage: List.filled(area.size(), u8(0)),
  }

  // The straight sides that a hollow is drawn with would cut into a disk that lies in it.
  stray_mm = if pinches.has_nested_pinch(shapes) { 0.0 } else { curve_stray * area.pixel_mm }
  mask.scan(shapes, :x, stray_mm)
  mask.scan(shapes, :y, stray_mm)
  mask.clear_pinches()
  mask.clear_crumbs()
  if not mask.solid.has(true) { fail Refusal { reason: no_plastic } }
  mask
}

pub fn Mask.is_solid(self, pixel: Pixel) -> Bool { @grid.has(pixel) and @solid[@grid.index(pixel)] }

pub fn bounds_of(shapes: [Shape]) -> Rect {
  solids = shapes.filter(shape => shape.is_solid)
  if solids.is_empty() { fail Refusal { reason: "the part has no solid shape" } }

  too_small = Refusal { reason: "the part is under {smallest_part_mm} mm across" }
  if solids.all(shape => shape.outline.sides.is_empty()) { fail too_small }

  bounds = boundary.bounds(shapes) else fail Refusal { reason: no_plastic }
  if bounds.longer_side() < smallest_part_mm { fail too_small }
  bounds
}

// Scans the middle of each row or column. A gap that's too thin to hold a pixel's center still
// clears a pixel, or a hairline cut would heal and a loose piece would seem to be held.
fn Mask.scan(edit self, shapes: [Shape], axis: Axis, stray_mm: F64) {
  (length, lines) = if axis is :x {
    (@grid.width, @grid.height)
  } else {
    (@grid.height, @grid.width)
  }

  origin = outline.with_axis_first(@grid.origin, axis)
  for line in 0..lines {
    var is_plastic = List.filled(length, true), share = List.filled(length, 1.0)
    level = origin.y + (F64(line) + 0.5) * @grid.pixel_mm
    for (from_mm, to_mm) in gaps(shapes, axis, level, stray_mm) {
      from = ((from_mm - origin.x) / @grid.pixel_mm).clamp(0.0, F64(length))
      to = ((to_mm - origin.x) / @grid.pixel_mm).clamp(0.0, F64(length))
      middle = ((from + to) / 2.0).to_int_clamped(0, length - 1)
      first = from.round().to_int_clamped(0, middle)
      end = to.round().to_int_clamped(middle + 1, length)
      for at in first..end { is_plastic[at] = false }
      for at in from.to_int_clamped(0, length)..to.ceil().to_int_clamped(0, length) {
        share[at] -= min(to, F64(at + 1)) - max(from, F64(at))
      }
    }

    for at in 0..length {
      pixel = if axis is :x { Pixel { x: at, y: line } } else { Pixel { x: line, y: at } }
      @record(pixel, is_plastic[at], share[at])
    }
  }
}

// Each pixel is scanned twice. The scan that crosses an edge more squarely measures the pixel
// better, and that's the one whose share is nearer to a half.
fn Mask.record(edit self, pixel: Pixel, is_plastic: Bool, share: F64) {
  index = @grid.index(pixel)
  if not is_plastic { @solid[index] = false }
  coverage = (share * F64(full_coverage)).round().to_int_clamped(0, full_coverage)
  half = full_coverage / 2
  if (coverage - half).abs() <= (Int(@coverage[index]) - half).abs() {
    @coverage[index] = u8(coverage)
  }
}

// Returns how much plastic a solid pixel stands for, out of `full_coverage`: its own, and a share
// of what spills into the air beside it. Without this, each step of a curve would act as a notch.
pub fn Mask.bulk(self, pixel: Pixel) -> Int {
  var total = Int(@coverage[@grid.index(pixel)])
  for next in pixel.neighbors() {
    if not @is_solid(next) {
      total += Int(@coverage[@grid.index(next)]) / next.neighbors().count(other => @is_solid(other))
    }
  }

  total
}

// Returns the stretches of an endless line that have no plastic.
fn gaps(shapes: [Shape], axis: Axis, level: F64, stray_mm: F64) -> List<(F64, F64)> {
  var crossings = List<(F64, Int)>()
  for index, shape in shapes {
    for at in shape.outline.crossings(axis, level, stray_mm) { crossings.push((at, index)) }
  }

  crossings.sort_by(crossing => crossing.0)

  var found = List<(F64, F64)>(), is_inside = List.filled(shapes.size, false)
  var from = -F64.infinity(), plastic_ended = -F64.infinity()
  for (to, index) in crossings {
    is_plastic = is_inside.find_last_where(inside => inside) is some(top) and shapes[top].is_solid
    if is_plastic and to - from > same_place_mm {
      if from - plastic_ended > same_place_mm { found.push((plastic_ended, from)) }
      plastic_ended = to
    }

    is_inside[index] = not is_inside[index]
    from = to
  }

  found.push((plastic_ended, F64.infinity()))
  found
}

// A scan that goes right through the point where two shapes touch finds no gap, and would join
// them. So would one just beside it, since curves part so slowly.
fn Mask.clear_pinches(edit self) {
  for point in pinches.junctions(@shapes) {
    pixel = Pixel.under(@grid.to_pixels(point))
    offset = (point - @grid.center_mm(pixel)).abs()
    is_scanned = min(offset.x, offset.y) < @grid.pixel_mm / 10.0
    if is_scanned and pinches.is_pinched(@shapes, point) { @solid[@grid.index(pixel)] = false }
  }
}

// The tip of a sharp wedge breaks up into stray pixels, which mustn't be taken for loose pieces.
// So this clears each piece that's nowhere two pixels thick.
fn Mask.clear_crumbs(edit self) {
  pieces = @pieces()
  var is_thick = List.filled(pieces.seeds.size, false)
  for index in 0..@grid.size() {
    pixel = @grid.pixel(index)
    piece = pieces.at(pixel) else continue
    if [(1, 0), (0, 1), (1, 1)].all(((x, y)) => @is_solid(pixel.moved(x, y))) {
      is_thick[piece] = true
    }
  }

  for index in 0..@grid.size() {
    @solid[index] = pieces.at(@grid.pixel(index)) is some(piece) and is_thick[piece]
  }
}

// Numbered patches of plastic. A patch's pixels are joined by their sides, and not just by corners.
// `seeds` has the lowest pixel of each.
pub type Patches { grid: Grid, numbers: List<i32>, pub readonly seeds: List<Pixel> }
  claim @numbers.size == @grid.width * @grid.height

const no_patch: i32 = -1

fn Patches.new(area: Grid) -> Patches {
  claim identical(result.grid, area) and result.seeds.is_empty()
  claim every pixel: Pixel { result.at(pixel) is none }

  Patches { grid: area, numbers: List.filled(area.size(), no_patch), seeds: [] }
}

fn Patches.mark(edit self, pixel: Pixel, patch: Size) {
  proved require @grid.has(pixel)

  claim identical(@grid, old @grid) and @seeds == old @seeds
  claim every other: Pixel {
    if other == pixel { @at(other) == patch } else { @at(other) == (old self).at(other) }
  }

  @numbers[@grid.index(pixel)] = i32(patch)
}

pub fn Patches.at(self, pixel: Pixel) -> Int? {
  if not @grid.has(pixel) { return none }
  number = @numbers[@grid.index(pixel)]
  if number == no_patch { none } else { Int(number) }
}

// Whether two pixels are both plastic, and share a side.
pub spec fn Mask.joins(self, a: Pixel, b: Pixel) -> Bool {
  @is_solid(a) and @is_solid(b) and (a.x - b.x).abs() + (a.y - b.y).abs() == 1
}

// Whether no plastic leads out of a region.
pub spec fn Mask.is_cut_off(self, region: [Pixel]) -> Bool {
  every a: Pixel, b: Pixel {
    if @joins(a, b) and region.has(a) { region.has(b) }
  }
}

// Whether plastic leads all the way from one pixel to another.
pub spec fn Mask.leads(self, from: Pixel, to: Pixel) -> Bool {
  every region: List<Pixel> {
    if @is_cut_off(region) { region.has(from) == region.has(to) }
  }
}

// The pieces have all the plastic and no air, no two are joined, and none is in two parts.
pub spec fn Mask.falls_into(self, pieces: Patches) -> Bool {
  (every pixel: Pixel { (pieces.at(pixel) is not none) == @is_solid(pixel) })
    and (every a: Pixel, b: Pixel {
      if @joins(a, b) { pieces.at(a) == pieces.at(b) }
    })
    and (every piece, seed in pieces.seeds { pieces.at(seed) == piece })
    and every pixel: Pixel {
      if pieces.at(pixel) is some(piece) {
        0 <= piece < pieces.seeds.size and @leads(pieces.seeds[piece], pixel)
      }
    }
}

// Returns the separate pieces that the part is in.
pub fn Mask.pieces(self) -> Patches {
  claim @falls_into(result)

  @patches(max(@grid.width, @grid.height))
}

// Returns the pieces that there would be if the part were diced into squares of `tile` pixels.
pub fn Mask.patches(self, tile: Int) -> Patches {
  claim if @fits_in(tile) { @falls_into(result) }

  var found = Patches(@grid)
  for y in 0..@grid.height {
    invariant identical(found.grid, @grid) and @is_sound(found)
    invariant if @fits_in(tile) { @is_filled(found, []) }
    invariant every pixel: Pixel {
      if pixel.y < y and @is_solid(pixel) { found.at(pixel) is not none }
    }

    for x in 0..@grid.width {
      invariant every pixel: Pixel {
        if (pixel.y < y or (pixel.y == y and pixel.x < x)) and @is_solid(pixel) {
          found.at(pixel) is not none
        }
      }

      seed = Pixel { x, y }
      if @is_solid(seed) and found.at(seed) is none { @flood(edit found, seed, tile) }
    }
  }

  found
}

spec fn Mask.fits_in(self, tile: Int) -> Bool { tile >= max(@grid.width, @grid.height) }

// Each pixel that has a number is plastic, and can be reached from its patch's seed.
spec fn Mask.is_sound(self, found: Patches) -> Bool {
  (every patch, seed in found.seeds { found.at(seed) == patch }) and every pixel: Pixel {
    if found.at(pixel) is some(patch) {
      @is_solid(pixel) and 0 <= patch < found.seeds.size and @leads(found.seeds[patch], pixel)
    }
  }
}

// Each pixel that has a number has passed it on to its neighbors, or is waiting to.
spec fn Mask.is_filled(self, found: Patches, waiting: [Pixel]) -> Bool {
  every a: Pixel, b: Pixel {
    if @joins(a, b) and found.at(a) is not none and not waiting.has(a) {
      found.at(a) == found.at(b)
    }
  }
}

// Adds a patch, with all the plastic in its tile that can be reached from `seed`.
fn Mask.flood(self, edit found: Patches, seed: Pixel, tile: Int) {
  proved require identical(found.grid, @grid) and @is_sound(found)
  proved require @is_solid(seed) and found.at(seed) is none
  proved require if @fits_in(tile) { @is_filled(found, []) }

  claim identical(found.grid, @grid) and @is_sound(found)
  claim every pixel: Pixel {
    if pixel == seed or (old found).at(pixel) is not none { found.at(pixel) is not none }
  }

  claim if @fits_in(tile) { @is_filled(found, []) }

  low = seed.moved(-(seed.x % tile), -(seed.y % tile))
  patch = found.seeds.size
  found.seeds.push(seed)
  found.mark(seed, patch)
  var waiting: List<Pixel> = [seed]
  while waiting.pop() is some(pixel) {
    invariant if @fits_in(tile) { @is_filled(found, waiting) }

    neighbors = pixel.neighbors()
    for done, next in neighbors {
      invariant identical(found.grid, @grid) and @is_sound(found) and found.seeds.get(patch) == seed
      invariant every other: Pixel {
        if (old found).at(other) is not none {
          found.at(other) == (old found).at(other)
        } else {
          found.at(other) is none or found.at(other) == patch
        }
      }

      invariant found.at(pixel) == patch and every other in waiting { found.at(other) == patch }
      invariant if @fits_in(tile) {
        @is_filled(found, waiting + [pixel]) and every i in 0..done {
          if @is_solid(neighbors[i]) { found.at(neighbors[i]) == patch }
        }
      }

      is_in_tile = 0 <= next.x - low.x < tile and 0 <= next.y - low.y < tile
      prove if @is_solid(next) {
        @joins(pixel, next) and @joins(next, pixel) and @leads(seed, next)
      }

      if is_in_tile and @is_solid(next) and found.at(next) is none {
        found.mark(next, patch)
        waiting.push(next)
      }
    }
  }
}
