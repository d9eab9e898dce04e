// A page to show a class: the fringe picture with its hot spots ringed, and a key to the colors.
import codec
import markup
import unicode
import vectors { vec2 }
import unicode/wrapping
import ./comparison { Comparison }
import ./design { Design }
import ./drawing { Drawing, Ring, badge }
import ./mask { Mask }
import ./optics
import ./outline { Point }
import ./part { Part }
import ./picture { Picture }
import ./report { Report }

const page_width = 1560
const panel_left = 1140
const row_height = 56
const remark_columns = 150.0

const legend = "Arrows are loads, and triangles are supports. A hollow triangle is a roller, which holds in one direction only."

pub fn svg(findings: Report, mask: Mask, fringes: Picture) -> Text {
  drawn = Drawing(mask, vec2(0.0, 90.0), width: 1100.0, picture_height: 900.0)
  list_top = 310
  bottom = max(drawn.frame.high.y + 20.0, F64(list_top + row_height * findings.spots.size + 10))
  remarks = findings.remarks()
    .flat_map(remark => wrapping.at_spaces(remark, remark_columns, word => F64(word.size)))
  height = (bottom + 26.0 * F64(remarks.size) + 10.0).ceil()

  rings = List.filled_by(findings.spots.size, index => Ring {
    at: findings.spots[index].peak.at,
    number: index + 1,
  })

  var items = drawn.items(findings.part, fringes, rings)
  items.push(color_key(findings.part, vec2(F64(panel_left), 130.0), scale: 1.0))
  for index, spot in findings.spots {
    top = list_top + row_height * index
    items.push("""
      {badge(vec2(F64(panel_left + 12), F64(top)), index + 1)}
      <text x="{panel_left + 38}" y="{top}" font-size="19" fill="white">{spot.peak.stress.to_fixed(2)} MPa, {spot.kind.name}</text>
      <text x="{panel_left + 38}" y="{top + 20}">{spot.bands.to_fixed(1)} bands, {report.site_text(spot.site)}</text>
      """)
  }

  for index, remark in remarks {
    items.push("<text x='40' y='{bottom + 26.0 * F64(index)}'>{remark}</text>")
  }

  items.push("""
    <text x="40" y="56" font-size="30" fill="white">{findings.title()}</text>
    <text x="40" y="84">{findings.summary()}. {legend}</text>
    """)
  page(items, height, fits_window: true)
}

const design_width = 780.0

// Shows the designs two across, and then the rows and the remarks.
pub fn of_comparison(compared: Comparison, designs: [Design], fringes: [Picture]) -> Text {
  var items = List<Html>(), top = add_text(edit items, vec2(40.0, 20.0), legend, :note) + 20.0
  for first in 0..designs.size by 2 {
    pair = designs[first..].first_items(2)

    // Both pictures start below the longer title, so that they're level.
    var picture_top = top
    for column, design in pair {
      left = design_width * F64(column) + 40.0
      title = "{comparison.letters[first + column]}: {design.findings.title()}"
      below = add_text(edit items, vec2(left, top), title, :title)
      picture_top =
        max(picture_top, add_text(edit items, vec2(left, below), design.findings.summary(), :note))
    }

    for column, design in pair {
      corner = vec2(design_width * F64(column), picture_top)
      drawn = Drawing(design.solution.mask, corner, design_width, picture_height: 700.0)
      part = design.findings.part
      items.append(drawn.items(part, fringes[first + column], rings_of(compared, first + column)))
      items.push(color_key(part, vec2(corner.x + 156.0, drawn.frame.high.y + 14.0), scale: 1.3))
      top = drawn.frame.high.y + 200.0
    }
  }

  if not compared.rows.is_empty() {
    for line in [Text(comparison.heading)] + compared.row_lines() {
      top = add_text(edit items, vec2(40.0, top), line, :row)
    }
  }

  for remark in compared.design_remarks() + compared.remarks() {
    top = add_text(edit items, vec2(40.0, top + 10.0), remark, :note)
  }

  page(items, (top + 40.0).ceil(), fits_window: false)
}

fn rings_of(compared: Comparison, design: Int) -> List<Ring> {
  var rings = List<Ring>()
  for index, row in compared.rows {
    if row.figures[design] is some(figure) {
      rings.push(Ring { at: figure.peak.at, number: index + 1 })
    }
  }

  rings
}

// A title has half of the page, and the others have all of it.
table Style | size: F64 | columns: F64 | color: Str {
  title     | 30.0      | 36.0         | "white"
  row       | 28.0      | 86.0         | "white"
  note      | 22.0      | 115.0        | "#aab"
}

// Wraps some text, and returns how far down the page it ends.
fn add_text(edit items: List<Html>, top_left: Point, text: Str, style: Style) -> F64 {
  var y = top_left.y
  for line in wrapping.at_spaces(text, style.columns, word => F64(unicode.display_width(word))) {
    items.push(
      "<text x='{top_left.x}' y='{y + style.size}' font-size='{style.size}' fill='{style.color}'>{line}</text>"
    )
    y += 1.5 * style.size
  }

  y
}

// A page that only fills the window's width can be scrolled, and stays large however long it is.
fn page(items: [Html], height: F64, fits_window: Bool) -> Text {
  least_height = if fits_window { 0.0 } else { (100.0 * height / F64(page_width)).ceil() }
  whole: Html = """
    <svg xmlns="http://www.w3.org/2000/svg" viewBox="0 0 {page_width} {height}" style="background: black; height: max(100%, {least_height}vw)" font-family="sans-serif" font-size="16" fill="#aab">
    <rect width="100%" height="100%" fill="black"/>
    {items}
    </svg>

    """
  whole.xml()
}

fn color_key(part: Part, at: Point, scale: F64) -> Html {
  (bands, band_width) = (6, 60)
  var items = List<Html>()
  for x in 0..bands * band_width by 2 {
    color = optics.rainbow(F64(x) / F64(band_width))
    items.push("<rect x='{x}' y='40' width='3' height='30' fill='#{codec.hex(color)}'/>")
  }

  for band in 0..=bands {
    stress = F64(band) * part.material.fringe_value / part.thickness
    items.push("""
      <text x="{band * band_width}" y="32" text-anchor="middle">{band}</text>
      <text x="{band * band_width}" y="90" text-anchor="middle">{stress.to_fixed(1)}</text>
      """)
  }

  """
    <g transform="translate({at.x} {at.y}) scale({scale})">
    <text y="8" fill="white">Bands</text>{items}<text y="114" fill="white">Principal stress difference, MPa</text>
    </g>
    """
}
