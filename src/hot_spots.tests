import ./description

// At 40 cells, a pixel is a quarter of a millimeter.
fn spots_of(text: Str, apart_mm: F64) -> List<HotSpot> {
  described = description.parse(text)
  find(described, elasticity.solve(described, 40), 8, apart_mm)
}

fn pixel_at(x_mm: Int, y_mm: Int) -> Pixel { Pixel { x: 16 + 4 * x_mm, y: 16 + 4 * y_mm } }

fn bracket(radius: Int) -> Text {
  """
    solid polygon 0,0 80,0 80,20 24,20 round {radius} 24,50 0,50
    hold along 0,50 24,50
    load 0,-40 at 78,20
    """
}

test "a sharp corner comes first and only once, however close the spots may be" {
  spots = spots_of(bracket(0), each(0.001, 6.0))
  expect spots[0].site == :sharp_corner and spots[0].kind == :tension

  // The splines peak where cells meet, so they place a sharp corner only to within a cell.
  expect spots[0].peak.at.is_within(pixels_per_cell, pixel_at(24, 20))

  // The only other peak within 15 mm is the shear in the middle of the joint.
  around = spots.filter(spot => spot.peak.at.is_within(60, pixel_at(24, 20)))
  expect around.map(spot => spot.site) == [:sharp_corner, :interior] and around[1].kind == :shear
  expect spots.any(spot => spot.site == :load(3) and spot.kind == :compression)
  expect spots.any(spot => spot.site == :support(2))
}

test "spots are ranked, and as many millimeters apart as was asked" {
  spots = spots_of(bracket(0), 28.0)
  expect spots.size >= 3
  for j, later in spots {
    for earlier in spots[..j] {
      expect earlier.peak.stress >= later.peak.stress
      expect not earlier.peak.at.is_within(4 * 28, later.peak.at)
    }
  }
}

test "a fillet eases the corner" {
  sharp = spots_of(bracket(0), 6.0)[0]
  eased = spots_of(bracket(12), 6.0)
      .first_where(spot => spot.peak.at.is_within(48, pixel_at(24, 20)))
    else panic("the fillet isn't listed")
  expect eased.site == :edge and eased.peak.stress < 0.7 * sharp.peak.stress
}

test "stress gathers at both sides of a hole" {
  spots = spots_of(
    "solid rect 0,0 80,30\nhole circle 40,15 6\nhold along 0,0 0,30\nload 300,0 along 80,0 80,30",
    6.0,
  )
  expect spots[..2].all(spot => spot.site == :hole(2) and spot.kind == :tension)
  for y_mm in [9, 21] {
    expect spots[..2].any(spot => spot.peak.at.is_within(4, pixel_at(40, y_mm)))
  }
}

test "with no load there are no hot spots" {
  expect spots_of("solid rect 0,0 80,10\nhold along 0,0 0,10", 6.0).is_empty()
}
