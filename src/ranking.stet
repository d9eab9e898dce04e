// Chooses which peaks of stress go in the list of hot spots.
import ./grid { Pixel }

pub type Megapascals = F64 where it >= 0.0

pub data Peak { at: Pixel, stress: Megapascals }

pub spec fn distance_squared(a: Pixel, b: Pixel) -> Int {
  (a.x - b.x) * (a.x - b.x) + (a.y - b.y) * (a.y - b.y)
}

pub spec fn is_ranked(spots: [Peak]) -> Bool {
  every j in 0..spots.size {
    every i in 0..j { spots[i].stress >= spots[j].stress }
  }
}

pub spec fn is_spread_out(spots: [Peak], apart: Int) -> Bool {
  every j in 0..spots.size {
    every i in 0..j { distance_squared(spots[i].at, spots[j].at) >= apart * apart }
  }
}

spec fn is_covered(peak: Peak, spots: [Peak], apart: Int) -> Bool {
  any spot in spots {
    spot.stress >= peak.stress and distance_squared(spot.at, peak.at) < apart * apart
  }
}

// Returns peaks that are at least `apart` pixels from each other, worst first, until `count` of
// them are counted. One that isn't counted still keeps others away.
pub fn choose(peaks: [Peak], count: Int, apart: Int, is_counted: fn(Peak) -> Bool) -> List<Peak> {
  require count >= 1, apart >= 1

  claim is_ranked(result)
  claim is_spread_out(result, apart)
  claim result.count(is_counted) <= count
  claim every spot in result { peaks.has(spot) }

  // A peak is left out only if one as bad is listed nearby, or the list is full of ones as bad.
  claim every peak in peaks {
    is_covered(peak, result, apart)
      or (result.count(is_counted) == count and every spot in result { spot.stress >= peak.stress })
  }

  // The list never makes a part look safer than it is.
  claim every peak in peaks { result.size > 0 and result[0].stress >= peak.stress }

  var spots = List<Peak>(), counted = 0
  while counted < count {
    invariant counted == spots.count(is_counted)
    invariant every peak in peaks {
      is_covered(peak, spots, apart) or every spot in spots { spot.stress >= peak.stress }
    }

    spot = worst_remaining(peaks, spots, apart) else break
    spots.push(spot)
    if is_counted(spot) { counted += 1 }
  }

  spots
}

spec fn is_clear(peak: Peak, spots: [Peak], apart: Int) -> Bool {
  every spot in spots { distance_squared(spot.at, peak.at) >= apart * apart }
}

fn worst_remaining(peaks: [Peak], spots: [Peak], apart: Int) -> Peak? {
  claim if result is some(found) { peaks.has(found) and is_clear(found, spots, apart) }
  claim every peak in peaks {
    if is_clear(peak, spots, apart) { result is some(found) and found.stress >= peak.stress }
  }

  var worst: Peak? = none
  for peak in peaks {
    if worst is some(found) and found.stress >= peak.stress { continue }
    if not spots.any(spot => spot.at.is_within(apart, peak.at)) { worst = peak }
  }

  worst
}
