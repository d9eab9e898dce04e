// The list of hot spots, in words.
import printf
import unicode
import ./grid { Grid }
import ./naming { Site }
import ./part { Part }
import ./spot { HotSpot }

// `length_mm` is this part's own longer side, whatever else is on its grid.
pub data Report {
  part: Part,
  grid: Grid,
  length_mm: F64,
  movement_mm: F64,
  spots: List<HotSpot>,
  missed_curve_lines: List<Int> = [],
  is_too_thin: Bool = false,
  has_crowded_bands: Bool = false,
  has_skipped_contacts: Bool = false,
}

pub fn Report.title(self) -> Text {
  printf.replace_control_chars(@part.title else "Untitled part")
}

pub fn Report.summary(self) -> Text {
  "{@part.thickness} mm {@part.material.name}, which moves by up to {@movement_mm.to_fixed(2)} mm"
}

// What a reader should know before trusting the numbers.
pub fn Report.remarks(self) -> List<Text> {
  @remarks_numbered(List.filled_by(@spots.size, index => index + 1))
}

// The same, where the reader knows the spots by these numbers. Some may share one.
pub fn Report.remarks_numbered(self, numbers: [Int]) -> List<Text> {
  require numbers.size == @spots.size

  var remarks = List<Text>()
  if @spots.is_empty() { remarks.push("No hot spots: there's no stress to speak of.") }
  if @spots.any(spot => spot.site is :sharp_corner) {
    remarks.push("A sharp corner's stress keeps rising as the grid gets finer. Try rounding it.")
  }

  var on_tight_curves = List<Int>()
  for index, spot in @spots {
    if spot.is_on_tight_curve { on_tight_curves.push_unique(numbers[index]) }
  }

  if not on_tight_curves.is_empty() {
    named = on_tight_curves.sorted().map(number => "#{number}").join(", ")
    remarks.push(
      "The grid is too coarse for the curve at {named}, so the stress there may be far off."
    )
  }

  if not @spots.is_empty() and not @missed_curve_lines.is_empty() {
    named = lines_text(@missed_curve_lines)
    remarks.push("The grid is too coarse for a curve on {named}, so a hot spot may be missing.")
  }

  if @movement_mm > @length_mm / 10.0 {
    remarks.push("The part bends too far for these numbers to be trusted. Try a lighter load.")
  }

  if @is_too_thin {
    remarks.push("Some plastic is too thin for the grid, so the stresses may be far off.")
  }

  if @has_crowded_bands {
    remarks.push("Some bands are too close to count. Try a lighter load or more cells.")
  }

  if @has_skipped_contacts {
    remarks.push("Some spots at loads and supports are left out.")
  }

  remarks
}

const most_lines_named = 5

fn lines_text(lines: [Int]) -> Text {
  if lines is [only] { return "line {only}" }

  named = lines.first_items(most_lines_named).map(line => "{line}").join(", ")
  "lines {named}{if lines.size > most_lines_named { " and more" } else { "" }}"
}

pub fn site_text(site: Site) -> Text {
  match site {
    :sharp_corner => "sharp inside corner"
    :load(line) => "load on line {line}"
    :support(line) => "support on line {line}"
    :hole(line) => "hole on line {line}"
    :edge => "edge"
    :interior => "interior"
  }
}

pub fn Report.text(self) -> Text {
  var rows: List<List<Text>> = [["#", "MPa", "bands", "at (mm)", "kind", "where"]]
  for index, spot in @spots {
    rows.push([
      "{index + 1}",
      spot.peak.stress.to_fixed(2),
      spot.bands.to_fixed(1),
      @grid.corner_text(spot.peak.at),
      spot.kind.name,
      site_text(spot.site),
    ])
  }

  var text = "{@title()}\n{@summary()}\n"
  if not @spots.is_empty() {
    text.add("\n{unicode.format_table(rows, [:right, :right, :right])}")
  }

  for remark in @remarks() { text.add("\n{remark}\n") }
  text
}
