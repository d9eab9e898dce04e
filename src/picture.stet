// Pictures of a solved part between crossed filters.
import parallel
import ./banding { Banding }
import ./elasticity { Solution }
import ./grid { Cells, Grid, Pixel }
import ./optics { Filters, Rgb }
import ./part { Part }
import ./rect { Rect }

// The pixels go row by row from the top, as picture files have them.
pub data Picture { width: Int, height: Int, pixels: List<Rgb> }

pub spec fn Picture.is_black(self) -> Bool {
  every pixel in @pixels { pixel == [0, 0, 0] }
}

spec fn Picture.at(self, pixel: Pixel) -> Rgb? {
  @pixels.get((@height - 1 - pixel.y) * @width + pixel.x)
}

pub fn fringes(solution: Solution, filters: Filters) -> Picture {
  claim if solution.is_at_rest() { result.is_black() }

  render(solution.mask.grid, pixel => {
    stress = solution.stress(pixel)
    optics.rainbow(solution.band_count(stress), filters.brightness(stress))
  })
}

// This always has circular filters, since a plain filter's dark brushes would be counted as bands.
pub fn bands(solution: Solution) -> Picture {
  claim if solution.is_at_rest() { result.is_black() }

  // No band is shown where the pixels can't follow them, and none is hidden anywhere else.
  claim every pixel: Pixel {
    if banding.bands_at(solution, pixel) is some(count) {
      is_crowded = banding.is_crowded_in(solution, pixel)
      result.at(pixel) == if is_crowded { optics.blended_sodium } else { optics.sodium(count) }
    }
  }

  counted = Banding(solution)
  render(solution.mask.grid, pixel => {
    if counted.is_crowded(pixel) { return optics.blended_sodium }

    // Air delays no light.
    optics.sodium(counted.at(pixel) else 0.0)
  })
}

// With no load, every pixel of both pictures is exactly black, between any filters and on any grid.
pub proof fn no_load_is_black(part: Part, cells: Cells, shared: [Rect], filters: Filters) {
  require part.is_unloaded()

  claim if elasticity.solve(part, cells, shared) returns solution {
    (if fringes(solution, filters) returns shown { shown.is_black() })
      and (if bands(solution) returns shown { shown.is_black() })
  }
}

fn render(area: Grid, color_at: pure fn(Pixel) -> Rgb) -> Picture {
  claim result.pixels.size == result.width * result.height
  claim every pixel: Pixel {
    if area.has(pixel) { result.at(pixel) == color_at(pixel) }
  }

  (width, height) = (area.width, area.height)
  pixels = parallel.filled_by(width * height, index => {
    color_at(Pixel { x: index % width, y: height - 1 - index / width })
  })

  Picture { width, height, pixels }
}

// Joins pictures of one size, from left to right.
pub fn side_by_side(pictures: [Picture]) -> Picture {
  require pictures.size > 0
  require pictures.all(
    shown => shown.width == pictures[0].width and shown.height == pictures[0].height
  )

  claim if every shown in pictures { shown.is_black() } { result.is_black() }

  (each_width, height) = (pictures[0].width, pictures[0].height)
  width = each_width * pictures.size
  pixels = parallel.filled_by(width * height, index => {
    (x, y) = (index % width, index / width)
    pictures[x / each_width].pixels[y * each_width + x % each_width]
  })

  Picture { width, height, pixels }
}

pub fn Picture.ppm(self) -> List<u8> {
  var bytes = "P6\n{@width} {@height}\n255\n".into_bytes()
  for pixel in @pixels { bytes.extend(pixel) }
  bytes
}
