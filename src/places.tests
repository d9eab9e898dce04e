import random
import ./fixtures { designs_of }
import ./hot_spots
import ./random_parts { between }

const bar = "solid rect 0,0 80,20\nhold along 0,0 0,20"

test "spots that tie start their rows in the order of the designs" {
  low = "{bar}\nload 0,-9 at 80,20"
  high = "solid rect 0,40 80,60\nhold along 0,40 0,60\nload 0,-9 at 80,60"
  designs = designs_of(each([low, high], [high, low]), 20, 1, 1.0)
  spots = designs.map(design => design.findings.spots[0].peak)
  expect spots[0].stress == spots[1].stress
  expect rows(designs, 24).map(row => row.at) == spots.map(peak => peak.at)
}

test "a design with no stress has its figure at the row's position" {
  designs = designs_of([bar, "{bar}\nload 0,-9 at 80,20"], 20, 1, 1.0)
  [row] = rows(designs, 24) else panic("there's one spot")
  expect row.figures[0]?.peak == Peak { at: row.at, stress: 0.0 }
}

// The rows as README.md words them. Each has its position, and each design's highest stress.
fn plain_rows(designs: [Design], apart: Int) -> List<(Pixel, List<F64?>)> {
  var spots = List<(Int, Peak)>()
  for index, design in designs {
    for spot in design.findings.spots { spots.push((index, spot.peak)) }
  }

  area = designs[0].solution.mask.grid
  var is_covered = List.filled(area.size(), false), found = List<(Pixel, List<F64?>)>()
  for (_, spot) in spots.sorted_by(((index, peak)) => (-peak.stress, index)) {
    if is_covered[area.index(spot.at)] { continue }

    var pixels = List<Pixel>()
    for index in 0..area.size() {
      is_near = (area.pixel(index).point() - spot.at.point()).length() < F64(apart)
      if is_near and not is_covered[index] {
        is_covered[index] = true
        pixels.push(area.pixel(index))
      }
    }

    found.push((spot.at, designs.map(design => highest_of(design.solution, pixels))))
  }

  found
}

fn highest_of(solution: Solution, pixels: [Pixel]) -> F64? {
  stresses =
    pixels.filter(at => solution.mask.is_solid(at)).map(at => solution.stress(at).von_mises())
  try stresses.max_by(stress => stress)
}

fn expect_drawn_rows(seed: u64, skips_contacts: Bool) {
  var rng = random.new(seed)
  texts = List.filled_by(2 + rng.below(3), _ => random_parts.design(edit rng))
  apart_mm = [0.001, between(edit rng, 1.0, 90.0)][rng.below(2)]
  designs = designs_of(texts, 10 + rng.below(8), 1 + rng.below(6), apart_mm, skips_contacts)
  area = designs[0].solution.mask.grid
  apart = max((apart_mm / area.pixel_mm).ceil().to_int() else panic("it's finite"), 24)
  found = rows(designs, hot_spots.least_gap(area, apart_mm))
  expect found.map(
    row => (row.at, row.figures.map(figure => figure.map(spot => F64(spot.peak.stress))))
  ) == plain_rows(designs, apart)

  everywhere = List.filled_by(area.size(), index => area.pixel(index))
  for index, design in designs {
    worst = highest_of(design.solution, everywhere) else panic("it has plastic")
    expect worst < 0.01 or found.any(row => row.figures[index]?.peak.stress == worst)
  }
}

test "drawn designs have the rows of a slow search, and their worst stresses" (seed: u64) {
  expect_drawn_rows(seed, skips_contacts: false)
}

test "drawn designs still have those when their contacts are skipped" (seed: u64) {
  expect_drawn_rows(seed, skips_contacts: true)
}
