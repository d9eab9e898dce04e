import random
import vectors { vec2 }
import ./fixtures { solved }
import ./random_parts

fn in_a_row(counts: List<F64?>) -> Banding {
  Banding {
    grid: Grid { width: counts.size, height: 1, origin: vec2(0.0, 0.0), pixel_mm: 1.0 },
    counts,
  }
}

test "a step of just 0.4 isn't crowded, and nor is one across the air" {
  row = in_a_row([0.0, 0.4, none, 9.0, 9.401, 9.5])
  expect List.filled_by(6, x => row.is_crowded(Pixel { x, y: 0 }))
    == [false, false, false, true, true, false]
}

test "two crowded pixels are too many among 99 of plastic, but not among 100" {
  plastic = each(99, 100)
  var counts: List<F64?> = [none, none, 1.0]
  counts.grow_by(plastic - 1, 0.0)
  expect in_a_row(counts).is_hard_to_count() == (plastic == 99)
}

// This goes by README.md's words, and marks both pixels of each pair that differs too much.
pub fn crowded_pixels(solution: Solution) -> Set<Pixel> {
  var crowded = Set<Pixel>()
  for index in 0..solution.mask.grid.size() {
    at = solution.mask.grid.pixel(index)
    for both in [[at, at.moved(1, 0)], [at, at.moved(0, 1)]] {
      if not both.all(pixel => solution.mask.is_solid(pixel)) { continue }

      bands = both.map(pixel => solution.band_count(solution.stress(pixel)))
      if (bands[0] - bands[1]).abs() > 0.4 { crowded.extend(both) }
    }
  }

  crowded
}

test "a drawn part is hard to count just if over 2% of it is crowded" (seed: u64) {
  var rng = random.new(seed)
  solution = solved(random_parts.banded(edit rng), 6 + rng.below(6))
  area = solution.mask.grid
  plastic = List.filled_by(area.size(), i => area.pixel(i)).count(at => solution.mask.is_solid(at))
  share = F64(crowded_pixels(solution).size) / F64(plastic)
  expect Banding(solution).is_hard_to_count() == (share > 0.02)
}
