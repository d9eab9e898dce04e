// The square pixels that a part is drawn on, and the larger cells that it's solved on.
import vectors { vec2 }
import ./outline { Axis, Point }

pub const pixels_per_cell = 8
const margin_cells = 2

// How many cells there are along the plastic's longer side. At 400, a square takes over 1 GB.
pub type Cells = Int where 4 <= it <= 400

// A pixel, counted from the bottom left of the picture. It also names its own bottom left corner.
pub data Pixel { x: Int, y: Int }

pub fn Pixel.moved(self, x: Int, y: Int) -> Pixel { Pixel { x: @x + x, y: @y + y } }

pub fn Pixel.point(self) -> Point { vec2(F64(@x), F64(@y)) }

pub fn Pixel.under(point: Point) -> Pixel { Pixel { x: floored(point.x), y: floored(point.y) } }

fn floored(pixels: F64) -> Int {
  pixels.floor().to_int() else panic("coordinates have a range")
}

pub fn nearest_corner(point: Point) -> Pixel { Pixel { x: rounded(point.x), y: rounded(point.y) } }

pub fn rounded(pixels: F64) -> Int {
  pixels.round().to_int() else panic("coordinates have a range")
}

pub fn Pixel.along(self, axis: Axis) -> Int {
  if axis is :x { @x } else { @y }
}

pub fn Pixel.neighbors(self) -> [Pixel; 4] {
  [@moved(1, 0), @moved(0, 1), @moved(-1, 0), @moved(0, -1)]
}

pub fn Pixel.is_within(self, radius: Int, other: Pixel) -> Bool {
  (x, y) = (@x - other.x, @y - other.y)
  x * x + y * y < radius * radius
}

// Returns the offsets that are within a radius, nearest first.
pub fn disk(radius: Int) -> List<Pixel> {
  require radius >= 0

  claim every at: Pixel {
    result.has(at) == (at.x * at.x + at.y * at.y < radius * radius)
  }

  var offsets = List<Pixel>()
  for y in -radius..radius {
    for x in -radius..radius {
      invariant every at: Pixel {
        offsets.has(at) == ((at.y, at.x) < (y, x) and at.x * at.x + at.y * at.y < radius * radius)
      }

      if x * x + y * y < radius * radius { offsets.push(Pixel { x, y }) }
    }
  }

  offsets.sorted_by(at => at.x * at.x + at.y * at.y)
}

pub data Grid { width: Int, height: Int, origin: Point, pixel_mm: F64 }

// Returns a grid of whole cells that covers the box, with a margin.
pub fn Grid.around(low: Point, high: Point, cells: Cells) -> Grid {
  size = high - low
  longest = size.max_abs_component()
  margin = longest / F64(cells) * F64(margin_cells)
  Grid {
    width: pixels_across(size.x / longest, cells),
    height: pixels_across(size.y / longest, cells),
    origin: low - vec2(margin, margin),
    pixel_mm: longest / F64(cells * pixels_per_cell),
  }
}

fn pixels_across(share: F64, cells: Cells) -> Int {
  covered = (share * F64(cells)).ceil().to_int(0, cells) else panic("the box has no size")
  (covered + 2 * margin_cells) * pixels_per_cell
}

pub fn Grid.size(self) -> Int { @width * @height }

pub fn Grid.cell_mm(self) -> F64 { F64(pixels_per_cell) * @pixel_mm }

// The longer side of the box that the grid was made to cover.
pub fn Grid.longer_side_mm(self) -> F64 {
  F64(max(@width, @height) - 2 * margin_cells * pixels_per_cell) * @pixel_mm
}

pub fn Grid.has(self, pixel: Pixel) -> Bool { 0 <= pixel.x < @width and 0 <= pixel.y < @height }

// A list with an item for each pixel goes row by row, from the bottom.
pub fn Grid.index(self, pixel: Pixel) -> Int { pixel.y * @width + pixel.x }

pub fn Grid.pixel(self, index: Int) -> Pixel { Pixel { x: index % @width, y: index / @width } }

pub fn Grid.to_pixels(self, point: Point) -> Point { (point - @origin) / @pixel_mm }

pub fn Grid.to_mm(self, point: Point) -> Point { @origin + point * @pixel_mm }

pub fn Grid.corner_mm(self, corner: Pixel) -> Point { @to_mm(corner.point()) }

pub fn Grid.center_mm(self, pixel: Pixel) -> Point { @to_mm(pixel.point() + vec2(0.5, 0.5)) }

// Returns a pixel's corner as a description would give it, to about the nearest pixel.
pub fn Grid.corner_text(self, corner: Pixel) -> Text {
  point = @corner_mm(corner)
  places = (-@pixel_mm.log10()).ceil().to_int_clamped(1, 9)

  // Adding 0 turns -0 into 0.
  [point.x, point.y].map(mm => (mm.round_to(places) + 0.0).to_fixed(places)).join(",")
}
