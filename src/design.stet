// A solved part, and what was found in it.
import ./elasticity { Solution }
import ./hot_spots
import ./part { Part }
import ./report { Report }
import ./thinness

pub type Design { pub readonly solution: Solution, pub readonly findings: Report }

pub fn Design.new(take part: Part, take solution: Solution, count: Int, apart_mm: F64) -> Design {
  require count >= 1, apart_mm > 0.0

  spots = hot_spots.find(part, solution, count, apart_mm)
  findings = Report {
    part,
    grid: solution.mask.grid,
    length_mm: solution.mask.bounds.longer_side(),
    movement_mm: solution.largest_movement_mm(),
    spots,
    is_too_thin: thinness.is_too_thin(solution.mask),
  }

  Design { solution, findings }
}
