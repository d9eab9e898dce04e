import vectors { vec2 }
import ./grid { Pixel }
import ./ranking { Peak }

fn report_of(movement_mm: F64, spots: List<HotSpot>) -> Report {
  Report {
    part: Part { title: "Shelf" },
    grid: Grid.around(vec2(0.0, 0.0), vec2(80.0, 40.0), 10),
    movement_mm,
    spots,
  }
}

test "the list has a row for each spot" {
  corner = HotSpot {
    peak: Peak { at: Pixel { x: 40, y: 36 }, stress: 12.345 },
    bands: 10.58,
    kind: :tension,
    site: :sharp_corner,
  }

  foot = HotSpot {
    peak: Peak { at: Pixel { x: 16, y: 16 }, stress: 3.0 },
    bands: 2.0,
    kind: :compression,
    site: :support(4),
  }

  expect report_of(0.5, [corner, foot]).text() == """
    Shelf
    6 mm polycarbonate, which moves by up to 0.50 mm

    #    MPa  bands  at (mm)    kind         where
    1  12.35   10.6  24.0,20.0  tension      sharp inside corner
    2   3.00    2.0  0.0,0.0    compression  support on line 4

    A sharp corner's stress keeps rising as the grid gets finer. Try rounding it.

    """
}

test "an empty list says why" {
  expect report_of(0.0, []).remarks() == ["No hot spots: there's no stress to speak of."]
}

test "a part that bends by over a tenth of its length gets a warning" {
  expect report_of(8.1, []).text().contains("bends too far")
  expect not report_of(7.9, []).text().contains("bends too far")
}
