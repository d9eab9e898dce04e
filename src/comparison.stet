// Designs side by side, in words.
import ./design { Design }
import ./grid { Grid }
import ./hot_spots
import ./outline { Point }
import ./part { Part }
import ./peaks { least_stress }
import ./places { Row }
import ./report { Report }
import ./spot { HotSpot }

pub const letters = ["A", "B", "C", "D"]

pub const heading = "Place by place, in MPa"

// `apart` is how near spots may be to each other, in pixels.
pub data Comparison { reports: List<Report>, rows: List<Row>, apart: Int }

// The designs are on one grid.
pub fn Comparison.new(designs: [Design], apart_mm: F64) -> Comparison {
  apart = hot_spots.least_gap(designs[0].findings.grid, apart_mm)
  Comparison {
    reports: designs.map(design => design.findings),
    rows: places.rows(designs, apart),
    apart,
  }
}

pub fn Comparison.text(self) -> Text {
  var sections =
    List.filled_by(@reports.size, index => "{letters[index]}: {@reports[index].text()}")
  if not @rows.is_empty() { sections.push("{heading}\n{@row_lines().join("\n")}\n") }
  for remark in @remarks() { sections.push("{remark}\n") }
  sections.join("\n")
}

pub fn Comparison.row_lines(self) -> List<Text> {
  List.filled_by(@rows.size, index => "{index + 1}. {row_text(@rows[index], @reports[0].grid)}")
}

fn row_text(row: Row, area: Grid) -> Text {
  var entries = List<Text>()
  for index, figure in row.figures {
    var entry = "{letters[index]} {figure_text(figure)}"
    if index > 0 and change(row.figures[0], figure) is some(percent) { entry.add(" ({percent})") }
    entries.push(entry)
  }

  "at {area.corner_text(row.at)}: {entries.join(", ")}"
}

fn figure_text(figure: HotSpot?) -> Text {
  spot = figure else return "-"
  "{spot.peak.stress.to_fixed(2)}{if depends_on_grid(spot) { "*" } else { "" }}"
}

fn depends_on_grid(spot: HotSpot) -> Bool { spot.site is :sharp_corner or spot.is_on_tight_curve }

fn change(from: HotSpot?, to: HotSpot?) -> Text? {
  (before, after) = ((try from).peak.stress, (try to).peak.stress)
  if before < least_stress { return none }

  // Adding 0 turns -0 into 0.
  percent = (100.0 * (after - before) / before).round() + 0.0
  "{if percent > 0.0 { "+" } else { "" }}{percent.to_fixed(0)}%"
}

// Each design's own remarks, with its letter, and with the rows' numbers in place of its spots'.
pub fn Comparison.design_remarks(self) -> List<Text> {
  starts = @rows.map(row => row.at)
  var remarks = List<Text>()
  for index, findings in @reports {
    numbers = findings.spots.map(
      spot => 1 + (places.row_of(spot.peak.at, starts, @apart) else panic("a row covers each spot"))
    )
    for remark in findings.remarks_numbered(numbers) { remarks.push("{letters[index]}: {remark}") }
  }

  remarks
}

// The remarks that are about the designs together.
pub fn Comparison.remarks(self) -> List<Text> {
  var remarks = List<Text>()
  if @rows.any(row => row.figures.any(figure => figure is some(spot) and depends_on_grid(spot))) {
    remarks.push("A figure with * depends on the grid.")
  }

  if not @reports.all(other => has_same_loads(@reports[0].part, other.part)) {
    remarks.push("These designs don't carry the same loads.")
  }

  remarks
}

fn has_same_loads(a: Part, b: Part) -> Bool {
  (ours, theirs) = (nonzero_forces(a), nonzero_forces(b))
  (ours + theirs).all(
    force => ours.count(other => other == force) == theirs.count(other => other == force)
  )
}

fn nonzero_forces(part: Part) -> List<Point> {
  part.loads.map(load => load.force).filter(force => force.x != 0.0 or force.y != 0.0)
}
