// Pictures of a solved part between crossed filters.
import parallel
import ./elasticity { Solution }
import ./grid { Pixel }
import ./optics { Filters, Rgb }

// The pixels go row by row from the top, as picture files have them.
pub data Picture { width: Int, height: Int, pixels: List<Rgb> }

type Light = white(Filters) | sodium

pub fn fringes(solution: Solution, filters: Filters) -> Picture {
  render(solution, :white(filters))
}

// This always has circular filters, since a plain filter's dark brushes would be counted as bands.
pub fn bands(solution: Solution) -> Picture { render(solution, :sodium) }

fn render(solution: Solution, light: Light) -> Picture {
  (width, height) = (solution.mask.grid.width, solution.mask.grid.height)
  pixels = parallel.filled_by(width * height, index => {
    stress = solution.stress(Pixel { x: index % width, y: height - 1 - index / width })
    match light {
      :white(filters) => optics.rainbow(solution.band_count(stress), filters.brightness(stress))
      :sodium => optics.sodium(solution.band_count(stress))
    }
  })

  Picture { width, height, pixels }
}

pub fn Picture.ppm(self) -> List<u8> {
  var bytes = "P6\n{@width} {@height}\n255\n".into_bytes()
  for pixel in @pixels { bytes.extend(pixel) }
  bytes
}
