// How many bands each pixel has, and where they're too close together for pixels to show.
import parallel
import ./blank { is_blank }
import ./elasticity { Solution }
import ./grid { Grid, Pixel }

// `counts` has an item for each pixel, which is none in the air.
pub type Banding { grid: Grid, counts: List<F64?> }
  claim @counts.size == @grid.width * @grid.height

pub spec fn bands_at(solution: Solution, pixel: Pixel) -> F64? {
  if not solution.mask.grid.has(pixel) or not solution.has_plastic(pixel) { return none }
  solution.band_count(solution.stress(pixel))
}

spec fn share_a_side(a: Pixel, b: Pixel) -> Bool { (a.x - b.x).abs() + (a.y - b.y).abs() == 1 }

spec fn differ_too_much(a: F64?, b: F64?) -> Bool {
  a is some(ours) and b is some(theirs) and (theirs - ours).abs() > 0.4
}

pub spec fn is_crowded_in(solution: Solution, pixel: Pixel) -> Bool {
  any other: Pixel {
    share_a_side(pixel, other)
      and differ_too_much(bands_at(solution, pixel), bands_at(solution, other))
  }
}

pub spec fn Banding.has_no_bands(self) -> Bool {
  every count in @counts {
    if count is some(bands) { is_blank(bands) }
  }
}

pub fn Banding.new(solution: Solution) -> Banding {
  claim every pixel: Pixel { identical(result.at(pixel), bands_at(solution, pixel)) }
  claim if solution.is_at_rest() { result.has_no_bands() }

  area = solution.mask.grid
  counts: List<F64?> = parallel.filled_by(area.size(), index => {
    pixel = area.pixel(index)
    if solution.has_plastic(pixel) { solution.band_count(solution.stress(pixel)) } else { none }
  })

  Banding { grid: area, counts }
}

pub fn Banding.at(self, pixel: Pixel) -> F64? {
  if @grid.has(pixel) { @counts[@grid.index(pixel)] } else { none }
}

// Past half a band in each pixel, a picture would show broad bands that aren't there.
const most_bands_per_pixel = 0.4

pub fn Banding.is_crowded(self, pixel: Pixel) -> Bool {
  claim result == any other: Pixel {
    share_a_side(pixel, other) and differ_too_much(@at(pixel), @at(other))
  }

  claim if @has_no_bands() { not result }

  own = @at(pixel) else return false
  pixel.neighbors()
    .any(next => @at(next) is some(other) and (other - own).abs() > most_bands_per_pixel)
}

// Whether over 2% of the plastic is crowded. A few pixels often are, beside a pin or a corner.
pub fn Banding.is_hard_to_count(self) -> Bool {
  var crowded = 0
  for index in 0..@counts.size {
    if @is_crowded(@grid.pixel(index)) { crowded += 1 }
  }

  100 * crowded > 2 * @counts.count(bands => bands is not none)
}
