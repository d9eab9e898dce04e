import vectors { vec2 }
import ./description
import ./design { Design }
import ./elasticity
import ./fixtures { spot_at }
import ./hot_spots
import ./outline { Point, direction }

fn report_of(movement_mm: F64, spots: List<HotSpot>) -> Report {
  Report {
    part: Part { title: "Shelf" },
    grid: Grid.around(vec2(0.0, 0.0), vec2(80.0, 40.0), 10),
    length_mm: 80.0,
    movement_mm,
    spots,
  }
}

test "the list has a row for each spot" {
  corner = spot_at(40, 36, 12.345, bands: 10.58, site: :sharp_corner)
  foot = spot_at(16, 16, 3.0, bands: 2.0, kind: :compression, site: :support(4))
  expect report_of(0.5, [corner, foot]).text() == """
    Shelf
    6 mm polycarbonate, which moves by up to 0.50 mm

    #    MPa  bands  at (mm)    kind         where
    1  12.35   10.6  24.0,20.0  tension      sharp inside corner
    2   3.00    2.0  0.0,0.0    compression  support on line 4

    A sharp corner's stress keeps rising as the grid gets finer. Try rounding it.

    """
}

test "an empty list says why" {
  expect report_of(0.0, []).remarks() == ["No hot spots: there's no stress to speak of."]
}

test "a part that bends by over a tenth of its length gets a warning" {
  expect report_of(8.1, []).text().contains("bends too far")
  expect not report_of(7.9, []).text().contains("bends too far")
}

test "the warning about bending goes by the part's own length, and not by its grid's" {
  expect Report { ..report_of(2.1, []), length_mm: 20.0 }.text().contains("bends too far")
}

test "one warning about curves comes between the remarks on corners and on bending" {
  tight = spot_at(40, 36, 3.0, bands: 2.0, site: :sharp_corner, is_on_tight_curve: true)
  expect report_of(9.0, [tight, HotSpot { ..tight, is_on_tight_curve: false }, tight]).remarks()
    == [
      "A sharp corner's stress keeps rising as the grid gets finer. Try rounding it.",
      "The grid is too coarse for the curve at #1, #3, so the stress there may be far off.",
      "The part bends too far for these numbers to be trusted. Try a lighter load.",
    ]
}

test "the remark on missed curves follows that warning, and needs a hot spot" {
  tight = spot_at(40, 36, 3.0, bands: 2.0, is_on_tight_curve: true)
  findings = Report { ..report_of(9.0, [tight]), missed_curve_lines: [2] }
  expect findings.remarks() == [
    "The grid is too coarse for the curve at #1, so the stress there may be far off.",
    "The grid is too coarse for a curve on line 2, so a hot spot may be missing.",
    "The part bends too far for these numbers to be trusted. Try a lighter load.",
  ]
  expect not Report { ..findings, spots: [] }.text().contains("too coarse")
}

test lines_text {
  [2]                => "line 2"
  [3, 6]             => "lines 3, 6"
  [2, 3, 4, 5, 6]    => "lines 2, 3, 4, 5, 6"
  [2, 3, 4, 5, 6, 7] => "lines 2, 3, 4, 5, 6 and more"
}

test "the warning of thin plastic follows the one on bending" {
  expect Report { ..report_of(9.0, []), is_too_thin: true }.text()
    .ends_with("load.\n\nSome plastic is too thin for the grid, so the stresses may be far off.\n")
}

test "the remark that spots are left out comes after all the others" {
  expect Report { ..report_of(9.0, []), is_too_thin: true, has_skipped_contacts: true }.text()
    .ends_with("stresses may be far off.\n\nSome spots at loads and supports are left out.\n")
}

test "the remark on crowded bands comes between those on thin plastic and on skipped spots" {
  findings = Report {
    ..report_of(9.0, []),
    is_too_thin: true,
    has_crowded_bands: true,
    has_skipped_contacts: true,
  }

  expect findings.remarks().last_items(3) == [
    "Some plastic is too thin for the grid, so the stresses may be far off.",
    "Some bands are too close to count. Try a lighter load or more cells.",
    "Some spots at loads and supports are left out.",
  ]
}

// An arc that runs counterclockwise between two angles, in degrees.
data Curve { center: Point, radius: F64, from: Int, to: Int }

fn Curve.is_within(self, distance: F64, point: Point) -> Bool {
  for tenths in 10 * @from..=10 * @to {
    on_curve = @center + direction((F64(tenths) / 10.0).to_radians()) * @radius
    if (on_curve - point).length() <= distance + 1e-5 { return true }
  }

  false
}

type Halves = Int where 1 <= it <= 20
type FewCells = Int where 10 <= it <= 30

test "the warning names just the spots near a tight inward curve" (
  radii: [Halves; 4],
  cells: FewCells,
) {
  [fillet, hole, notch, boss] = radii.map(halves => F64(halves) / 2.0) else panic("there are four")

  // The top half of the hole is filled in again, and the boss curves outward.
  described = description.parse("""
    solid polygon 0,0 60,0 60,25 20,25 round {fillet} 20,50 0,50
    hole circle 40,15 {hole}
    solid rect 30,15 50,25
    hole circle 0,30 {notch}
    solid circle 20,0 {boss}
    hold along 0,50 20,50
    load 0,-40 along 60,0 60,25
    """)
  curves = [
    Curve { center: vec2(20.0 + fillet, 25.0 + fillet), radius: fillet, from: 180, to: 270 },
    Curve { center: vec2(40.0, 15.0), radius: hole, from: 180, to: 360 },
    Curve { center: vec2(0.0, 30.0), radius: notch, from: -90, to: 90 },
  ]

  solution = elasticity.solve(described, cells)
  area = solution.mask.grid
  spots = hot_spots.find(described, solution, 20, 1.0).spots
  cell_mm = 60.0 / F64(cells)
  tight = curves.filter(curve => curve.radius * F64(cells) < 3.0 * 60.0)
  var numbers = List<Text>()
  for index, spot in spots {
    if tight.any(curve => curve.is_within(2.0 * cell_mm, area.corner_mm(spot.peak.at))) {
      numbers.push("#{index + 1}")
    }
  }

  findings = Report { part: described, grid: area, length_mm: 60.0, movement_mm: 0.0, spots }
  warnings = findings.remarks().filter(remark => remark.contains("too coarse"))
  expect warnings.size == min(numbers.size, 1)
  expect warnings.all(warning => warning.contains("the curve at {numbers.join(", ")}, so"))
}

test "each tight inward curve has a listed spot's warning, or else its line is given" (
  radii: [Halves; 5],
  cells: FewCells,
  count: u8,
  skips_contacts: Bool,
) {
  [fillet, hole, window, notch, boss] =
    radii.map(halves => F64(halves) / 2.0) else panic("there are five")

  // The grid may lose the hole. The notch's top half is filled in again.
  described = description.parse("""
    solid polygon 0,0 60,0 60,25 20,25 round {fillet} 20,50 0,50
    hole circle 10,10 {hole * hole / 20.0}
    hole rect 30,7 50,18 round {window / 2.0}
    hole circle 0,30 {notch}
    solid rect 0,30 10,40
    solid circle 20,0 {boss / 2.0}
    hold along 0,50 20,50
    load 0,-40 along 60,0 60,25
    load 0,-20 at 45,7
    """)
  var curves: List<(Int, Curve)> = [
    (1, Curve { center: vec2(20.0 + fillet, 25.0 + fillet), radius: fillet, from: 180, to: 270 }),
    (2, Curve { center: vec2(10.0, 10.0), radius: hole * hole / 20.0, from: 0, to: 360 }),
    (4, Curve { center: vec2(0.0, 30.0), radius: notch, from: -90, to: 0 }),
  ]
  for quarter, (x, y) in [(1.0, 1.0), (-1.0, 1.0), (-1.0, -1.0), (1.0, -1.0)] {
    radius = window / 2.0
    center = vec2(40.0 + x * (10.0 - radius), 12.5 + y * (5.5 - radius))
    curves.push((3, Curve { center, radius, from: 90 * quarter, to: 90 * quarter + 90 }))
  }

  solution = elasticity.solve(described, cells)
  findings = Design(described, solution, 1 + Int(count) % 12, 1.0, skips_contacts).findings
  var lines = List<Int>()
  for (line, curve) in curves {
    if curve.radius * F64(cells) >= 3.0 * 60.0 { continue }

    near = findings.spots.filter(
      spot => curve.is_within(2.0 * 60.0 / F64(cells), findings.grid.corner_mm(spot.peak.at))
    )
    expect near.all(spot => spot.is_on_tight_curve)
    if near.is_empty() { lines.push_unique(line) }
  }

  warnings = findings.remarks().filter(remark => remark.contains("may be missing"))
  expect warnings.size == min(lines.size, 1)
  for warning in warnings {
    expect warning.words().filter_map(word => word.trim_suffix(",").to_int()) == lines.sorted()
  }
}
