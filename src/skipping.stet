// Leaves out the spots at loads and supports, for --skip-contacts.
import ./grid { pixels_per_cell }
import ./ranking
import ./spot { HotSpot }

// `has_skipped` says that a spot which would have been listed was passed over.
pub data Listing { spots: List<HotSpot>, has_skipped: Bool = false }

pub spec fn has_no_later_contact(spots: [HotSpot]) -> Bool {
  every i in 1..spots.size {
    spots[i].site is :sharp_corner | :hole(_) | :edge | :interior
  }
}

pub spec fn is_ranked_and_apart(spots: [HotSpot]) -> Bool {
  listed = spots.map(spot => spot.peak)
  ranking.is_ranked(listed) and ranking.is_spread_out(listed, 3 * pixels_per_cell)
}

// Passes over the spots at loads and supports, but never so that the worst stress goes unlisted.
pub fn without_contacts(spots: [HotSpot], count: Int) -> Listing {
  proved require count >= 1 and is_ranked_and_apart(spots)

  claim result.spots.size <= count and has_no_later_contact(result.spots)
  claim is_ranked_and_apart(result.spots)
  claim every spot in result.spots {
    any given in spots { identical(spot, given) }
  }

  // Skipping never makes a part look safer than it is.
  claim if spots.size > 0 {
    result.spots.size > 0 and result.spots[0].peak.stress >= spots[0].peak.stress
  }

  // The list never changes without the reader being told.
  claim result.has_skipped or identical(result.spots[..], spots.first_items(count))

  var kept = List<HotSpot>(), has_skipped = false
  for index, spot in spots {
    invariant every listed in kept {
      any i in 0..index { identical(listed, spots[i]) }
    }

    invariant if kept.size > 0 {
      kept[0].peak.stress >= spots[0].peak.stress
    } else {
      index == 0 or any later in index..spots.size {
        not spots[later].site.is_contact() and spots[later].peak.stress >= spots[0].peak.stress
      }
    }

    if kept.size == count { break }

    if not spot.site.is_contact() or (index == 0 and is_worst_only_at_contacts(spots)) {
      kept.push(spot)
    } else if index < count {
      has_skipped = true
    }
  }

  Listing { spots: kept, has_skipped }
}

fn is_worst_only_at_contacts(spots: [HotSpot]) -> Bool {
  spots.all(spot => spot.site.is_contact() or spot.peak.stress < spots[0].peak.stress)
}
