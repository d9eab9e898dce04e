// A part as it lies on a sheet, where y points down: its fringes, supports, loads and rings.
import codec
import markup
import vectors { vec2 }
import ./contact { Contact }
import ./grid { Pixel }
import ./mask { Mask }
import ./outline { Point }
import ./part { Load, Part, Support }
import ./picture { Picture }
import ./png
import ./rect { Rect }
import ./rollers
import ./room { Room }

// A pixel that's pointed out.
pub data Ring { at: Pixel, number: Int }

// Nothing is drawn outside `frame`. A pixel is `scale` wide on the page.
pub type Drawing { mask: read Mask, pub readonly frame: Rect, scale: F64 }

// The frame leaves room around the picture for an arrow, and for a label beyond that.
const margin = vec2(100.0, 80.0)

// Makes the picture as large as fits in a frame of this width, up to `picture_height`.
pub fn Drawing.new(mask: Mask, top_left: Point, width: F64, picture_height: F64) -> Drawing {
  pixels = vec2(F64(mask.grid.width), F64(mask.grid.height))
  scale = min((width - 2.0 * margin.x) / pixels.x, picture_height / pixels.y)
  size = vec2(width, pixels.y * scale + 2.0 * margin.y)
  Drawing { mask, frame: Rect { low: top_left, high: top_left + size }, scale }
}

// `leaders` tie labels to their places, and go under all of the `labels`.
type Layers {
  room: Room,
  symbols: List<Html> = [],
  leaders: List<Html> = [],
  labels: List<Html> = [],
}

pub fn Drawing.items(self, part: Part, fringes: Picture, rings: [Ring]) -> List<Html> {
  var layers = Layers { room: Room(@frame, point => @mask.is_solid(@pixel_under(point))) }
  for ring in rings { layers.add_ring(@position(ring.at)) }
  for support in rollers.joined(@mask, part.supports) { @add_support(edit layers, support) }
  middle_arrows = part.loads.map(load => @add_load(edit layers, load))

  // The labels go in whatever room the symbols have left.
  for index, load in part.loads {
    if middle_arrows[index] is some(arrow) {
      layers.add_label(arrow, "{load.force.length().round_to(2)} N")
    }
  }

  for ring in rings {
    layers.add_number(@position(ring.at), @outward(ring.at), ring.number)
  }

  [@image(fringes), @edges()] + layers.symbols + layers.leaders + layers.labels
}

fn Drawing.position(self, corner: Pixel) -> Point {
  vec2(@frame.middle().x, @frame.low.y + margin.y)
    + vec2(F64(corner.x - @mask.grid.width / 2), F64(@mask.grid.height - corner.y)) * @scale
}

fn Drawing.pixel_under(self, point: Point) -> Pixel {
  Pixel.under((point - @position(Pixel { x: 0, y: 0 })).over(vec2(@scale, -@scale)))
}

fn Drawing.image(self, shown: Picture) -> Html {
  url = Url.picture("data:image/png;base64,{codec.base64(png.encode(shown))}")
    else panic("it's a PNG")
  corner = @position(Pixel { x: 0, y: shown.height })
  size = vec2(F64(shown.width), F64(shown.height)) * @scale
  "<image x='{corner.x}' y='{corner.y}' width='{size.x}' height='{size.y}' href='{url}'/>"
}

// Plastic with no stress is as black as air, so the part needs an outline.
fn Drawing.edges(self) -> Html {
  var path = ""
  for index in 0..@mask.grid.size() {
    at = @mask.grid.pixel(index)
    if @mask.is_solid(at) != @mask.is_solid(at.moved(-1, 0)) { path.add("M{at.x} {at.y}v1") }
    if @mask.is_solid(at) != @mask.is_solid(at.moved(0, -1)) { path.add("M{at.x} {at.y}h1") }
  }

  origin = @position(Pixel { x: 0, y: 0 })
  """
    <path transform="translate({origin.x} {origin.y}) scale({@scale} {-@scale})" stroke="#889" stroke-width="{1.0 / @scale}" stroke-linecap="round" d="{path}"/>
    """
}

// Returns the direction on the page that leads away from the plastic, or down if none does.
fn Drawing.outward(self, at: Pixel) -> Point {
  var total = vec2(0.0, 0.0)
  for y in -12..=12 {
    for x in -12..=12 {
      if not @mask.is_solid(at.moved(x, y)) { total += vec2(F64(x), F64(-y)) }
    }
  }

  total.normalize() else vec2(0.0, 1.0)
}

// Where to draw an arrow or a triangle.
data Mark { at: Point, outward: Point }

const mark_spacing = 20.0

// Spaces an odd number of marks evenly over each stretch of plastic that a line meets, so that one
// is at its middle.
fn Drawing.marks(self, all: [Contact]) -> List<Mark> {
  proved require all.size > 0

  var marks = List<Mark>(), first = 0
  for last, touch in all {
    if all.get(last + 1) is some(next) and not @has_gap(touch, next) { continue }

    (from, to) = (@position(all[first].corner), @position(touch.corner))
    count = 2 * ((to - from).length() / (2.0 * mark_spacing)).to_int_clamped() + 1
    for i in 0..count {
      nearest = all[first + (2 * i + 1) * (last + 1 - first) / (2 * count)]
      at = from.mix(to, (F64(i) + 0.5) / F64(count))
      marks.push(Mark { at, outward: @outward(nearest.pixel) })
    }

    first = last + 1
  }

  marks
}

// A gap that's narrower than a mark doesn't count, and nor does a step of a slanted edge.
fn Drawing.has_gap(self, a: Contact, b: Contact) -> Bool {
  (@position(a.corner) - @position(b.corner)).length() > max(mark_spacing / 2.0, 2.0 * @scale)
}

fn Drawing.add_support(self, edit layers: Layers, support: Support) {
  color = if support.stops_x and support.stops_y { "#aab" } else { "black" }
  for mark in @marks(contact.of_support(@mask, support)) {
    layers.symbols.push(triangle(mark.at, -mark.outward, color))
    layers.room.block(Rect.centered(mark.at + mark.outward * 7.0, vec2(18.0, 18.0)), :symbol)
  }
}

// `near` is the end that's at the plastic.
data Arrow { near: Point, far: Point }

const arrow_length = 42.0

// Returns the middle arrow, or none for a load of nothing.
fn Drawing.add_load(self, edit layers: Layers, load: Load) -> Arrow? {
  heading = try vec2(load.force.x, -load.force.y).normalize()
  var arrows = List<Arrow>()
  for mark in @marks(contact.of_load(@mask, load)) {
    // A push ends at the plastic and a pull starts there, so that neither hides the fringes.
    is_pull = heading.dot(mark.outward) > 0.5
    near = mark.at
    far = near + heading * if is_pull { arrow_length } else { -arrow_length }
    layers.symbols.push(
      "<line x1='{near.x}' y1='{near.y}' x2='{far.x}' y2='{far.y}' stroke='white' stroke-width='2'/>"
    )
    layers.symbols.push(triangle(if is_pull { far } else { near }, heading * 0.8, "white"))
    for step in 0..=6 {
      layers.room.block(Rect.centered(near.mix(far, F64(step) / 6.0), vec2(12.0, 12.0)), :arrow)
    }

    arrows.push(Arrow { near, far })
  }

  arrows[arrows.size / 2]
}

const ring_radius = 18.0

fn Layers.add_ring(edit self, center: Point) {
  @symbols.push("""
    <circle cx="{center.x}" cy="{center.y}" r="{ring_radius}" fill="none" stroke="black" stroke-width="4"/>
    <circle cx="{center.x}" cy="{center.y}" r="{ring_radius}" fill="none" stroke="white" stroke-width="2"/>
    """)
  @room.block(Rect.centered(center, vec2(ring_radius, ring_radius) * 1.8), :symbol)
}

// The digits of the widest common typefaces are this wide, in a label or a badge.
const digit_width = 11.5

fn Layers.add_label(edit self, arrow: Arrow, text: Str) {
  size = vec2(digit_width * F64(text.size), 22.0)
  away = arrow.far - arrow.near
  wanted = arrow.far + away / away.over(size / 2.0 + vec2(9.0, 9.0)).max_abs_component()
  at = @room.place(size, wanted)
  if (at - wanted).length() > size.y { @leaders.push(leader(arrow.far, at)) }

  corner = at - size / 2.0
  @labels.push("""
    <rect x="{corner.x}" y="{corner.y}" width="{size.x}" height="{size.y}" fill="black"/>
    <text x="{at.x}" y="{at.y + 6.5}" text-anchor="middle" font-size="18" fill="white">{text}</text>
    """)
}

fn Layers.add_number(edit self, center: Point, outward: Point, number: Int) {
  radius = badge_radius(number)
  at = @room.place(vec2(radius, radius) * 2.0, center + outward * ring_radius)
  @leaders.push(leader(center + (at - center).normalize_or_zero() * ring_radius, at))
  @labels.push(badge(at, number))
}

// It's dotted, so that it isn't taken for an arrow.
fn leader(from: Point, to: Point) -> Html {
  path = "M{from.x} {from.y}L{to.x} {to.y}"
  """
    <path d="{path}" stroke="black" stroke-width="4"/>
    <path d="{path}" stroke="white" stroke-width="2" stroke-dasharray="2 3"/>
    """
}

fn triangle(tip: Point, heading: Point, color: Str) -> Html {
  (base, side) = (tip - heading * 13.0, heading.perpendicular() * 6.5)
  points = [tip, base + side, base - side].map(at => "{at.x.to_fixed(1)},{at.y.to_fixed(1)}")
  "<polygon points='{points.join(" ")}' fill='{color}' stroke='#aab'/>"
}

fn badge_radius(number: Int) -> F64 { max(14.0, digit_width * F64("{number}".size) / 2.0 + 3.0) }

pub fn badge(at: Point, number: Int) -> Html {
  """
    <circle cx="{at.x}" cy="{at.y}" r="{badge_radius(number)}" fill="white" stroke="black"/>
    <text x="{at.x}" y="{at.y + 6.5}" text-anchor="middle" font-size="18" font-weight="bold" fill="black">{number}</text>
    """
}
