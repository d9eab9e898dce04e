import random
import vectors { vec2 }
import ./description
import ./drawn

fn in_a_row(counts: List<F64?>) -> Banding {
  Banding {
    grid: Grid { width: counts.size, height: 1, origin: vec2(0.0, 0.0), pixel_mm: 1.0 },
    counts,
  }
}

test "a step of just 0.4 isn't crowded, and nor is one across the air" {
  row = in_a_row([0.0, 0.4, none, 9.0, 9.401, 9.5])
  expect List.filled_by(6, x => row.is_crowded(Pixel { x, y: 0 }))
    == [false, false, false, true, true, false]
}

test "two crowded pixels are too many among 99 of plastic, but not among 100" {
  plastic = each(99, 100)
  var counts: List<F64?> = [none, none, 1.0]
  counts.grow_by(plastic - 1, 0.0)
  expect in_a_row(counts).is_hard_to_count() == (plastic == 99)
}

test "a drawn part is hard to count just if over 2% of it is crowded" (seed: u64) {
  var rng = random.new(seed)
  solution = elasticity.solve(description.parse(drawn.banded(edit rng)), 6 + rng.below(6))
  area = solution.mask.grid
  plastic = List.filled_by(area.size(), i => area.pixel(i)).count(at => solution.mask.is_solid(at))
  share = F64(drawn.crowded_pixels(solution).size) / F64(plastic)
  expect Banding(solution).is_hard_to_count() == (share > 0.02)
}
