// A part as it lies on a sheet, where y points down: its fringes, supports, loads and rings.
import codec
import markup
import vectors { vec2 }
import ./contact { Contact }
import ./grid { Pixel }
import ./mask { Mask }
import ./outline { Point }
import ./part { Load, Part, Support }
import ./picture { Picture }
import ./png

// A pixel that's pointed out.
pub data Ring { at: Pixel, number: Int }

// A pixel is `scale` wide on the page.
pub data Drawing { mask: read Mask, top_center: Point, scale: F64 }

pub fn Drawing.items(self, part: Part, fringes: Picture, rings: [Ring]) -> List<Html> {
  var items: List<Html> = [@image(fringes), @edges()]
  for support in part.supports { items.append(@support(support)) }
  for load in part.loads { items.append(@load(load)) }
  for ring in rings { items.push(@ring(ring.at, ring.number)) }
  items
}

pub fn Drawing.bottom(self) -> F64 { @position(Pixel { x: 0, y: 0 }).y }

fn Drawing.position(self, corner: Pixel) -> Point {
  @top_center
    + vec2(F64(corner.x - @mask.grid.width / 2), F64(@mask.grid.height - corner.y)) * @scale
}

fn Drawing.image(self, shown: Picture) -> Html {
  url = Url.picture("data:image/png;base64,{codec.base64(png.encode(shown))}")
    else panic("it's a PNG")
  corner = @position(Pixel { x: 0, y: shown.height })
  size = vec2(F64(shown.width), F64(shown.height)) * @scale
  "<image x='{corner.x}' y='{corner.y}' width='{size.x}' height='{size.y}' href='{url}'/>"
}

// Plastic with no stress is as black as air, so the part needs an outline.
fn Drawing.edges(self) -> Html {
  var path = ""
  for index in 0..@mask.grid.size() {
    at = @mask.grid.pixel(index)
    if @mask.is_solid(at) != @mask.is_solid(at.moved(-1, 0)) { path.add("M{at.x} {at.y}v1") }
    if @mask.is_solid(at) != @mask.is_solid(at.moved(0, -1)) { path.add("M{at.x} {at.y}h1") }
  }

  origin = @position(Pixel { x: 0, y: 0 })
  """
    <path transform="translate({origin.x} {origin.y}) scale({@scale} {-@scale})" stroke="#889" stroke-width="{1.0 / @scale}" stroke-linecap="round" d="{path}"/>
    """
}

// Returns the direction on the page that leads away from the plastic, or down if none does.
fn Drawing.outward(self, at: Pixel) -> Point {
  var total = vec2(0.0, 0.0)
  for y in -12..=12 {
    for x in -12..=12 {
      if not @mask.is_solid(at.moved(x, y)) { total += vec2(F64(x), F64(-y)) }
    }
  }

  total.normalize() else vec2(0.0, 1.0)
}

fn Drawing.ring(self, at: Pixel, number: Int) -> Html {
  center = @position(at)
  """
    <circle cx="{center.x}" cy="{center.y}" r="18" fill="none" stroke="black" stroke-width="4"/>
    <circle cx="{center.x}" cy="{center.y}" r="18" fill="none" stroke="white" stroke-width="2"/>
    {badge(center + @outward(at) * 30.0, number)}
    """
}

// Where to draw an arrow or a triangle.
data Mark { at: Point, outward: Point }

const mark_spacing = 20.0

// Spaces an odd number of marks evenly over each stretch of plastic that a line meets, so that one
// is at its middle.
fn Drawing.marks(self, all: [Contact]) -> List<Mark> {
  proved require all.size > 0

  var marks = List<Mark>(), first = 0
  for last, touch in all {
    if all.get(last + 1) is some(next) and not @has_gap(touch, next) { continue }

    (from, to) = (@position(all[first].corner), @position(touch.corner))
    count = 2 * ((to - from).length() / (2.0 * mark_spacing)).to_int_clamped() + 1
    for i in 0..count {
      nearest = all[first + (2 * i + 1) * (last + 1 - first) / (2 * count)]
      at = from.mix(to, (F64(i) + 0.5) / F64(count))
      marks.push(Mark { at, outward: @outward(nearest.pixel) })
    }

    first = last + 1
  }

  marks
}

// A gap that's narrower than a mark doesn't count, and nor does a step of a slanted edge.
fn Drawing.has_gap(self, a: Contact, b: Contact) -> Bool {
  (@position(a.corner) - @position(b.corner)).length() > max(mark_spacing / 2.0, 2.0 * @scale)
}

fn Drawing.support(self, support: Support) -> List<Html> {
  color = if support.stops_x and support.stops_y { "#aab" } else { "black" }
  @marks(contact.of_support(@mask, support)).map(mark => triangle(mark.at, -mark.outward, color))
}

fn Drawing.load(self, load: Load) -> List<Html> {
  heading = vec2(load.force.x, -load.force.y).normalize() else return []
  marks = @marks(contact.of_load(@mask, load))
  var items = List<Html>()
  for index, mark in marks {
    // A push ends at the plastic and a pull starts there, so that neither hides the fringes.
    is_pull = heading.dot(mark.outward) > 0.5
    away = if is_pull { heading } else { -heading }
    near = mark.at
    far = near + away * 42.0
    items.push(
      "<line x1='{near.x}' y1='{near.y}' x2='{far.x}' y2='{far.y}' stroke='white' stroke-width='2'/>"
    )
    items.push(triangle(if is_pull { far } else { near }, heading * 0.8, "white"))
    if index == marks.size / 2 {
      label = far + away.times(vec2(32.0, 14.0))
      items.push(
        "<text x='{label.x}' y='{label.y + 5.0}' text-anchor='middle' fill='white'>{load.force.length().round_to(2)} N</text>"
      )
    }
  }

  items
}

fn triangle(tip: Point, heading: Point, color: Str) -> Html {
  (base, side) = (tip - heading * 13.0, heading.perpendicular() * 6.5)
  points = [tip, base + side, base - side].map(at => "{at.x.to_fixed(1)},{at.y.to_fixed(1)}")
  "<polygon points='{points.join(" ")}' fill='{color}' stroke='#aab'/>"
}

pub fn badge(at: Point, number: Int) -> Html {
  """
    <circle cx="{at.x}" cy="{at.y}" r="12" fill="white" stroke="black"/>
    <text x="{at.x}" y="{at.y + 5.5}" text-anchor="middle" font-weight="bold" fill="black">{number}</text>
    """
}
