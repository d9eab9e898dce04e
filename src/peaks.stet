// Finds the peaks of stress.
//
// Only true peaks can be hot spots. The slope around a bad corner is often higher than any other
// peak, and would otherwise fill the list from just beyond the required distance.
import ./grid { Grid, Pixel, pixels_per_cell }
import ./ranking { Peak }

// The answer ripples for a few cells around a sharp corner, so a peak has to beat all of those.
pub const radius = 3 * pixels_per_cell

// Under this many MPa, there's no stress to speak of.
pub const least_stress = 0.01

const least_share_of_worst = 0.01

// Whether a pixel within three cells has a higher stress.
spec fn is_topped(area: Grid, stresses: [F64], at: Pixel, stress: F64) -> Bool {
  any other: Pixel {
    area.has(other)
      and ranking.distance_squared(at, other) < 24 * 24
      and stresses.get(other.y * area.width + other.x) is some(theirs)
      and theirs > stress
  }
}

// `stresses` has an item for each pixel.
pub fn find(area: Grid, stresses: [F64]) -> List<Peak> {
  proved require area.width > 0 and stresses.size == area.width * area.height

  claim every peak in result {
    stresses.get(peak.at.y * area.width + peak.at.x) == peak.stress
  }

  // The slope of a peak is never taken for another.
  claim every peak in result { not is_topped(area, stresses, peak.at, peak.stress) }

  // The worst pixel is always a peak.
  claim every stress in stresses {
    if stress >= 0.01 {
      any peak in result { peak.stress >= stress }
    }
  }

  worst = highest(stresses)
  floor = max(least_stress, worst * least_share_of_worst)
  prove if worst >= 0.01 { worst >= floor }

  around = grid.disk(radius)
  var found = List<Peak>()
  for index, stress in stresses {
    invariant if worst >= 0.01 and any i in 0..index { stresses[i] == worst } {
      any peak in found { peak.stress >= worst }
    }

    if stress < floor { continue }

    at = area.pixel(index)
    is_beaten = around.any(offset => {
      other = at.moved(offset.x, offset.y)
      area.has(other) and stresses[area.index(other)] > stress
    })

    prove every other: Pixel {
      if ranking.distance_squared(at, other) < 24 * 24 {
        around.has(Pixel { x: other.x - at.x, y: other.y - at.y })
      }
    }

    if not is_beaten { found.push(Peak { at, stress }) }
  }

  found
}

fn highest(stresses: [F64]) -> F64 {
  claim result >= 0.0 and every stress in stresses { not (stress > result) }
  claim result == 0.0 or any stress in stresses { stress == result }

  var worst = 0.0
  for stress in stresses {
    if stress > worst { worst = stress }
  }

  worst
}
