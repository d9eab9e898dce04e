// Pictures of a solved part between crossed filters.
import parallel
import ./elasticity { Solution }
import ./grid { Cells, Pixel }
import ./optics { Filters, Rgb }
import ./part { Part }
import ./rect { Rect }

// The pixels go row by row from the top, as picture files have them.
pub data Picture { width: Int, height: Int, pixels: List<Rgb> }

pub spec fn Picture.is_black(self) -> Bool {
  every pixel in @pixels { pixel == [0, 0, 0] }
}

type Light = white(Filters) | sodium

pub fn fringes(solution: Solution, filters: Filters) -> Picture {
  render(solution, :white(filters))
}

// This always has circular filters, since a plain filter's dark brushes would be counted as bands.
pub fn bands(solution: Solution) -> Picture { render(solution, :sodium) }

// With no load, every pixel of both pictures is exactly black, between any filters and on any grid.
pub proof fn no_load_is_black(part: Part, cells: Cells, shared: [Rect], filters: Filters) {
  require part.is_unloaded()

  claim if elasticity.solve(part, cells, shared) returns solution {
    (if fringes(solution, filters) returns shown { shown.is_black() })
      and (if bands(solution) returns shown { shown.is_black() })
  }
}

fn render(solution: Solution, light: Light) -> Picture {
  claim result.pixels.size == result.width * result.height
  claim if solution.is_at_rest() { result.is_black() }

  (width, height) = (solution.mask.grid.width, solution.mask.grid.height)
  pixels = parallel.filled_by(width * height, index => {
    stress = solution.stress(Pixel { x: index % width, y: height - 1 - index / width })
    match light {
      :white(filters) => optics.rainbow(solution.band_count(stress), filters.brightness(stress))
      :sodium => optics.sodium(solution.band_count(stress))
    }
  })

  Picture { width, height, pixels }
}

// Joins pictures of one size, from left to right.
pub fn side_by_side(pictures: [Picture]) -> Picture {
  require pictures.size > 0
  require pictures.all(
    shown => shown.width == pictures[0].width and shown.height == pictures[0].height
  )

  claim if every shown in pictures { shown.is_black() } { result.is_black() }

  (each_width, height) = (pictures[0].width, pictures[0].height)
  width = each_width * pictures.size
  pixels = parallel.filled_by(width * height, index => {
    (x, y) = (index % width, index / width)
    pictures[x / each_width].pixels[y * each_width + x % each_width]
  })

  Picture { width, height, pixels }
}

pub fn Picture.ppm(self) -> List<u8> {
  var bytes = "P6\n{@width} {@height}\n255\n".into_bytes()
  for pixel in @pixels { bytes.extend(pixel) }
  bytes
}
