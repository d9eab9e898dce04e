// How many bands each pixel has, and where they're too close together for pixels to show.
import parallel
import ./elasticity { Solution }
import ./grid { Grid, Pixel }

// `counts` has an item for each pixel, which is none in the air.
pub type Banding { grid: Grid, counts: List<F64?> }

pub fn Banding.new(solution: Solution) -> Banding {
  area = solution.mask.grid
  counts: List<F64?> = parallel.filled_by(area.size(), index => {
    pixel = area.pixel(index)
    if solution.has_plastic(pixel) { solution.band_count(solution.stress(pixel)) } else { none }
  })

  Banding { grid: area, counts }
}

pub fn Banding.at(self, pixel: Pixel) -> F64? {
  if @grid.has(pixel) { @counts[@grid.index(pixel)] } else { none }
}

// Past half a band in each pixel, a picture would show broad bands that aren't there.
const most_bands_per_pixel = 0.4

pub fn Banding.is_crowded(self, pixel: Pixel) -> Bool {
  own = @at(pixel) else return false
  pixel.neighbors()
    .any(next => @at(next) is some(other) and (other - own).abs() > most_bands_per_pixel)
}

// Whether over 2% of the plastic is crowded. A few pixels often are, beside a pin or a corner.
pub fn Banding.is_hard_to_count(self) -> Bool {
  var crowded = 0
  for index in 0..@counts.size {
    if @is_crowded(@grid.pixel(index)) { crowded += 1 }
  }

  100 * crowded > 2 * @counts.count(bands => bands is not none)
}
