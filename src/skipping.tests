import ./fixtures { spot_at }
import ./naming { Site }
import ./ranking

// Returns the old numbers of the spots that are kept, and whether any is said to be left out.
fn kept_of(sites: [(ranking.Megapascals, Site)], count: Int) -> (List<Int>, Bool) {
  spots =
    List.filled_by(sites.size, index => spot_at(index + 1, 0, sites[index].0, site: sites[index].1))
  listing = without_contacts(spots, count)
  (listing.spots.map(spot => spot.peak.at.x), listing.has_skipped)
}

test "spots move up past the contacts, which are missed only if they'd have been listed" {
  sites: List<(ranking.Megapascals, Site)> = [
    (9.0, :sharp_corner),
    (8.0, :hole(2)),
    (7.0, :load(3)),
    (6.0, :support(4)),
    (5.0, :edge),
    (4.0, :interior),
  ]
  expect kept_of(sites, 2) == ([1, 2], false)
  expect kept_of(sites, 3) == ([1, 2, 5], true)
  expect kept_of(sites, 9) == ([1, 2, 5, 6], true)
  expect kept_of([], 9) == ([], false)
}

test "the worst spot stays at a contact, unless one that ties with it is elsewhere" {
  sites: List<(ranking.Megapascals, Site)> = [(9.0, :support(3)), (9.0, :load(4)), (8.0, :edge)]
  expect kept_of(sites, 1) == ([1], false)
  expect kept_of(sites, 2) == ([1, 3], true)
  expect kept_of([(9.0, :load(3)), (9.0, :support(4)), (9.0, :edge)], each(1, 9)) == ([3], true)
}
