// A page to show a class: the fringe picture with its hot spots ringed, and a key to the colors.
import codec
import markup
import vectors { vec2 }
import unicode/wrapping
import ./drawing { Drawing, Ring, badge }
import ./mask { Mask }
import ./optics
import ./part { Part }
import ./picture { Picture }
import ./report { Report }

const page_width = 1560
const panel_left = 1140
const row_height = 56
const remark_columns = 150.0

const legend = "Arrows are loads, and triangles are supports. A hollow triangle is a roller, which holds in one direction only."

pub fn svg(findings: Report, mask: Mask, fringes: Picture) -> Text {
  drawn = Drawing(mask, vec2(0.0, 90.0), width: 1100.0, picture_height: 900.0)
  list_top = 310
  bottom = max(drawn.frame.high.y + 20.0, F64(list_top + row_height * findings.spots.size + 10))
  remarks = findings.remarks()
    .flat_map(remark => wrapping.at_spaces(remark, remark_columns, word => F64(word.size)))
  height = (bottom + 26.0 * F64(remarks.size) + 10.0).ceil()

  rings = List.filled_by(findings.spots.size, index => Ring {
    at: findings.spots[index].peak.at,
    number: index + 1,
  })

  var items = drawn.items(findings.part, fringes, rings)
  items.push(color_key(findings.part))
  for index, spot in findings.spots {
    top = list_top + row_height * index
    items.push("""
      {badge(vec2(F64(panel_left + 12), F64(top)), index + 1)}
      <text x="{panel_left + 38}" y="{top}" font-size="19" fill="white">{spot.peak.stress.to_fixed(2)} MPa, {spot.kind.name}</text>
      <text x="{panel_left + 38}" y="{top + 20}">{spot.bands.to_fixed(1)} bands, {report.site_text(spot.site)}</text>
      """)
  }

  for index, remark in remarks {
    items.push("<text x='40' y='{bottom + 26.0 * F64(index)}'>{remark}</text>")
  }

  page: Html = """
    <svg xmlns="http://www.w3.org/2000/svg" viewBox="0 0 {page_width} {height}" style="background: black" font-family="sans-serif" font-size="16" fill="#aab">
    <rect width="100%" height="100%" fill="black"/>
    <text x="40" y="56" font-size="30" fill="white">{findings.title()}</text>
    <text x="40" y="84">{findings.summary()}. {legend}</text>
    {items}
    </svg>

    """
  page.xml()
}

fn color_key(part: Part) -> Html {
  (bands, band_width) = (6, 60)
  var items = List<Html>()
  for x in 0..bands * band_width by 2 {
    color = optics.rainbow(F64(x) / F64(band_width))
    items.push("<rect x='{x}' y='40' width='3' height='30' fill='#{codec.hex(color)}'/>")
  }

  for band in 0..=bands {
    stress = F64(band) * part.material.fringe_value / part.thickness
    items.push("""
      <text x="{band * band_width}" y="32" text-anchor="middle">{band}</text>
      <text x="{band * band_width}" y="90" text-anchor="middle">{stress.to_fixed(1)}</text>
      """)
  }

  """
    <g transform="translate({panel_left} 130)">
    <text y="8" fill="white">Bands</text>{items}<text y="114" fill="white">Principal stress difference, MPa</text>
    </g>
    """
}
