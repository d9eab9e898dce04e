import vectors { vec2 }
import ./description
import ./fixtures { spot_at }
import ./grid { Pixel }
import ./ranking { Megapascals }

const place = Pixel { x: 40, y: 36 }

fn figure_of(stress: Megapascals) -> HotSpot { spot_at(place.x, place.y, stress) }

fn report_of(text: Str) -> Report {
  Report {
    part: description.parse(text),
    grid: Grid.around(vec2(0.0, 0.0), vec2(80.0, 40.0), 10),
    length_mm: 80.0,
    movement_mm: 0.0,
    spots: [],
  }
}

fn with_row(a: HotSpot?, b: HotSpot?) -> Comparison {
  Comparison {
    reports: [report_of(""), report_of("")],
    rows: [Row { at: place, figures: [a, b] }],
    apart: 24,
  }
}

test "a change is worked from the unrounded figures, to the nearest percent" {
  (a, b, figures) = each(
    (2.0, 2.1, "A 2.00, B 2.10 (+5%)"),
    (11.62, 5.09, "A 11.62, B 5.09 (-56%)"),
    (2.0, 1.995, "A 2.00, B 2.00 (0%)"),
    (0.01, 0.014, "A 0.01, B 0.01 (+40%)"),
    (8.0, 7.0, "A 8.00, B 7.00 (-13%)"),
    (8.0, 0.0, "A 8.00, B 0.00 (-100%)"),
    (0.0099, 3.0, "A 0.01, B 3.00"),
  )
  expect with_row(figure_of(a), figure_of(b)).row_lines() == ["1. at 24.0,20.0: {figures}"]
}

test "a design with no plastic in a row has no figure and no change" {
  expect with_row(none, figure_of(3.0)).row_lines() == ["1. at 24.0,20.0: A -, B 3.00"]
  expect with_row(figure_of(3.0), none).row_lines() == ["1. at 24.0,20.0: A 3.00, B -"]
}

test "a figure at a sharp corner or on a tight curve has a star, which is explained" {
  plain = figure_of(3.0)
  starred =
    each(HotSpot { ..plain, site: :sharp_corner }, HotSpot { ..plain, is_on_tight_curve: true })
  expect with_row(plain, starred)
    .text()
    .ends_with("A 3.00, B 3.00* (0%)\n\nA figure with * depends on the grid.\n")
  expect with_row(plain, plain).remarks() == []
}

test "loads are the same if their nonzero forces match one for one" {
  (first, last, is_same) = each(
    ("1,2 3,4", "3,4 1,2", true),
    ("0,-5", "0,0 -0,-5.0", true),
    ("0,-5 0,-5", "0,-10", false),
    ("1,2", "2,1", false),
    ("1,2", "1,2 3,4", false),
    ("1,2 1,2 3,4", "1,2 3,4 3,4", false),
  )
  reports = [(first, "0,0"), (first, "5,5"), (last, "9,9")].map(
    ((forces, at)) => report_of(forces.words().map(force => "load {force} at {at}").join("\n"))
  )
  expect Comparison { reports, rows: [], apart: 24 }.text()
      .ends_with("speak of.\n\nThese designs don't carry the same loads.\n")
    != is_same
}

test "a design's warning about curves can name the rows that cover its spots" {
  spots = [(100, true), (50, false), (10, true), (80, true)].map(
    ((x, is_tight)) => spot_at(x, 0, 1.0, is_on_tight_curve: is_tight)
  )
  compared = Comparison {
    reports: [report_of(""), Report { ..report_of(""), spots }],
    rows: [50, 0, 90].map(x => Row { at: Pixel { x, y: 0 }, figures: [] }),
    apart: 24,
  }

  expect compared.design_remarks() == [
    "A: No hot spots: there's no stress to speak of.",
    "B: The grid is too coarse for the curve at #2, #3, so the stress there may be far off.",
  ]
}
