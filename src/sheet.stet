// A page to show a class: the fringe picture with its hot spots ringed, and a key to the colors.
import codec
import markup
import vectors { vec2 }
import unicode/wrapping
import ./contact { Contact }
import ./grid { Pixel }
import ./mask { Mask }
import ./optics
import ./outline { Point }
import ./part { Load, Part, Support }
import ./picture { Picture }
import ./png
import ./report { Report }

const page_width = 1500
const figure_size = 900.0
const figure_top_center = vec2(530.0, 170.0)
const panel_left = 1080
const row_height = 56
const remark_columns = 150.0

pub fn svg(findings: Report, mask: Mask, fringes: Picture) -> Text {
  figure = Figure { mask, scale: figure_size / F64(max(fringes.width, fringes.height)) }
  list_top = 310
  bottom = max(
    figure.position(Pixel { x: 0, y: 0 }).y + 80.0,
    F64(list_top + row_height * findings.spots.size + 10),
  )
  remarks = findings.remarks()
    .flat_map(remark => wrapping.at_spaces(remark, remark_columns, word => F64(word.size)))
  height = (bottom + 26.0 * F64(remarks.size) + 10.0).ceil()

  var items: List<Html> = [figure.image(fringes), figure.edges(), color_key(findings.part)]
  for support in findings.part.supports { items.append(figure.support(support)) }
  for load in findings.part.loads { items.append(figure.load(load)) }
  for index, spot in findings.spots {
    top = list_top + row_height * index
    items.push(figure.ring(spot.peak.at, index + 1))
    items.push("""
      {badge(vec2(F64(panel_left + 12), F64(top)), index + 1)}
      <text x="{panel_left + 38}" y="{top}" font-size="19" fill="white">{spot.peak.stress.to_fixed(2)} MPa, {spot.kind.name}</text>
      <text x="{panel_left + 38}" y="{top + 20}">{spot.bands.to_fixed(1)} bands, {report.site_text(spot.site)}</text>
      """)
  }

  for index, remark in remarks {
    items.push("<text x='40' y='{bottom + 26.0 * F64(index)}'>{remark}</text>")
  }

  page: Html = """
    <svg xmlns="http://www.w3.org/2000/svg" viewBox="0 0 {page_width} {height}" style="background: black" font-family="sans-serif" font-size="16" fill="#aab">
    <rect width="100%" height="100%" fill="black"/>
    <text x="40" y="56" font-size="30" fill="white">{findings.title()}</text>
    <text x="40" y="84">{findings.summary()}. Arrows are loads, and triangles are supports.</text>
    {items}
    </svg>

    """
  page.xml()
}

fn badge(at: Point, number: Int) -> Html {
  """
    <circle cx="{at.x}" cy="{at.y}" r="12" fill="white" stroke="black"/>
    <text x="{at.x}" y="{at.y + 5.5}" text-anchor="middle" font-weight="bold" fill="black">{number}</text>
    """
}

fn color_key(part: Part) -> Html {
  (bands, band_width) = (6, 60)
  var items = List<Html>()
  for x in 0..bands * band_width by 2 {
    color = optics.rainbow(F64(x) / F64(band_width))
    items.push("<rect x='{x}' y='40' width='3' height='30' fill='#{codec.hex(color)}'/>")
  }

  for band in 0..=bands {
    stress = F64(band) * part.material.fringe_value / part.thickness
    items.push("""
      <text x="{band * band_width}" y="32" text-anchor="middle">{band}</text>
      <text x="{band * band_width}" y="90" text-anchor="middle">{stress.to_fixed(1)}</text>
      """)
  }

  """
    <g transform="translate({panel_left} 130)">
    <text y="8" fill="white">Bands</text>{items}<text y="114" fill="white">Principal stress difference, MPa</text>
    </g>
    """
}

// The part as it lies on the page, where y points down.
type Figure { mask: read Mask, scale: F64 }

fn Figure.position(self, corner: Pixel) -> Point {
  figure_top_center
    + vec2(F64(corner.x - @mask.grid.width / 2), F64(@mask.grid.height - corner.y)) * @scale
}

fn Figure.image(self, shown: Picture) -> Html {
  url = Url.picture("data:image/png;base64,{codec.base64(png.encode(shown))}")
    else panic("it's a PNG")
  corner = @position(Pixel { x: 0, y: shown.height })
  size = vec2(F64(shown.width), F64(shown.height)) * @scale
  "<image x='{corner.x}' y='{corner.y}' width='{size.x}' height='{size.y}' href='{url}'/>"
}

// Plastic with no stress is as black as air, so the part needs an outline.
fn Figure.edges(self) -> Html {
  var path = ""
  for index in 0..@mask.grid.size() {
    at = @mask.grid.pixel(index)
    if @mask.is_solid(at) != @mask.is_solid(at.moved(-1, 0)) { path.add("M{at.x} {at.y}v1") }
    if @mask.is_solid(at) != @mask.is_solid(at.moved(0, -1)) { path.add("M{at.x} {at.y}h1") }
  }

  origin = @position(Pixel { x: 0, y: 0 })
  """
    <path transform="translate({origin.x} {origin.y}) scale({@scale} {-@scale})" stroke="#889" stroke-width="{1.0 / @scale}" stroke-linecap="round" d="{path}"/>
    """
}

// Returns the direction on the page that leads away from the plastic, or down if none does.
fn Figure.outward(self, at: Pixel) -> Point {
  var total = vec2(0.0, 0.0)
  for y in -12..=12 {
    for x in -12..=12 {
      if not @mask.is_solid(at.moved(x, y)) { total += vec2(F64(x), F64(-y)) }
    }
  }

  total.normalize() else vec2(0.0, 1.0)
}

fn Figure.ring(self, at: Pixel, number: Int) -> Html {
  center = @position(at)
  """
    <circle cx="{center.x}" cy="{center.y}" r="18" fill="none" stroke="black" stroke-width="4"/>
    <circle cx="{center.x}" cy="{center.y}" r="18" fill="none" stroke="white" stroke-width="2"/>
    {badge(center + @outward(at) * 30.0, number)}
    """
}

// Returns a few evenly spaced contacts to draw a symbol at.
fn Figure.marks(self, all: [Contact]) -> List<Contact> {
  proved require all.size > 0

  count = (F64(all.size) * @scale / 18.0).to_int_clamped(1, all.size)
  List.filled_by(count, i => all[(2 * i + 1) * all.size / (2 * count)])
}

fn Figure.support(self, support: Support) -> List<Html> {
  color = if support.stops_x and support.stops_y { "#aab" } else { "black" }
  @marks(contact.of_support(@mask, support))
    .map(mark => triangle(@position(mark.corner), -@outward(mark.pixel), color))
}

fn Figure.load(self, load: Load) -> List<Html> {
  heading = vec2(load.force.x, -load.force.y).normalize() else return []
  marks = @marks(contact.of_load(@mask, load))
  var items = List<Html>()
  for index, mark in marks {
    // A push ends at the plastic and a pull starts there, so that neither hides the fringes.
    is_pull = heading.dot(@outward(mark.pixel)) > 0.5
    away = if is_pull { heading } else { -heading }
    near = @position(mark.corner)
    far = near + away * 42.0
    items.push(
      "<line x1='{near.x}' y1='{near.y}' x2='{far.x}' y2='{far.y}' stroke='white' stroke-width='2'/>"
    )
    items.push(triangle(if is_pull { far } else { near }, heading * 0.8, "white"))
    if index == marks.size / 2 {
      label = far + away.times(vec2(32.0, 14.0))
      items.push(
        "<text x='{label.x}' y='{label.y + 5.0}' text-anchor='middle' fill='white'>{load.force.length().round_to(2)} N</text>"
      )
    }
  }

  items
}

fn triangle(tip: Point, heading: Point, color: Str) -> Html {
  (base, side) = (tip - heading * 13.0, heading.perpendicular() * 6.5)
  points = [tip, base + side, base - side].map(at => "{at.x.to_fixed(1)},{at.y.to_fixed(1)}")
  "<polygon points='{points.join(" ")}' fill='{color}' stroke='#aab'/>"
}
