// Reads the text that describes a part. README.md gives the format.
import vectors { vec2 }
import ./outline { Corner, Outline, Point }
import ./part { Load, Material, Part, Place, Refusal, Shape, Support }

// The ranges are far wider than any real part needs. They keep the arithmetic finite.
table Quantity | noun: Str      | low: F64      | high: F64 {
  coordinate   | "a coordinate" | -100_000.0    | 100_000.0
  radius       | "a radius"     | 0.0           | 100_000.0
  thickness    | "a thickness"  | 0.01          | 1000.0
  force        | "a force"      | -10_000_000.0 | 10_000_000.0
}

pub fn parse(text: Str) -> Part {
  var described = Part {}, settings = Set<Text>()
  for index, whole_line in text.trim_prefix("\u{feff}").lines() {
    var words = Words { line: index + 1, items: words_before_comment(whole_line) }
    if words.is_done() { continue }

    line = words.line
    keyword = words.next("a keyword")
    if keyword is "title" | "material" | "thickness" {
      if settings.has(keyword) { fail words.refusal("the {keyword} is given twice") }
      settings.add(keyword)
    }

    match keyword {
      "title" => described.title = words.rest("a title")
      "material" => described.material = words.material()
      "thickness" => described.thickness = words.number(:thickness)
      "solid" | "hole" =>
        described.shapes.push(Shape { line, is_solid: keyword == "solid", outline: words.shape() })
      "hold" => described.supports.push(words.support())
      "load" => described.loads.push(words.load())
      else =>
        fail words.unexpected("title, material, thickness, solid, hole, hold or load", keyword)
    }

    if words.peek() is some(extra) { fail words.unexpected("the end of the line", extra) }
  }

  described
}

// In a title, a # starts a comment only if it's a word by itself.
fn words_before_comment(line: Str) -> List<Str> {
  var words = line.words().list()
  if words.first() != "title" { return line.cut('#').0.words().list() }
  if words.find("#") is some(comment) { words.truncate(comment) }
  words
}

// The words of one line, and how many have been read.
type Words { line: Int, items: List<Str>, used: Size = 0 }

fn Words.peek(self) -> Str? { @items.get(@used) }

fn Words.is_done(self) -> Bool { @peek() is none }

fn Words.refusal(self, reason: Str) -> Refusal { Refusal { line: @line, reason } }

fn Words.unexpected(self, wanted: Str, found: Str) -> Refusal {
  @refusal("expected {wanted}, but found '{found}'")
}

fn Words.next(edit self, wanted: Str) -> Text {
  word: Text = @peek() else fail @refusal("expected {wanted}, but the line ends")
  @used += 1
  word
}

// Reads the next word only if it's this one.
fn Words.accept(edit self, word: Str) -> Bool {
  if @peek() != word { return false }
  @used += 1
  true
}

fn Words.rest(edit self, wanted: Str) -> Text {
  var text = @next(wanted)
  while not @is_done() { text.add(" {@next(wanted)}") }
  text
}

fn Words.to_number(self, word: Str, quantity: Quantity) -> F64 {
  number = word.to_float() else fail @unexpected(quantity.noun, word)
  if not (quantity.low <= number <= quantity.high) {
    fail @unexpected("{quantity.noun} from {quantity.low} to {quantity.high}", word)
  }

  number
}

fn Words.number(edit self, quantity: Quantity) -> F64 {
  word = @next(quantity.noun)
  @to_number(word, quantity)
}

fn Words.pair(edit self, quantity: Quantity = :coordinate) -> Point {
  wanted = "a pair such as 10,-20"
  word = @next(wanted)
  (x, some(y)) = word.cut(',') else fail @unexpected(wanted, word)
  if x.is_empty() or y.is_empty() { fail @unexpected("{wanted} with no space in it", word) }
  vec2(@to_number(x, quantity), @to_number(y, quantity))
}

fn Words.material(edit self) -> Material {
  wanted = "one of {Material.all.map(material => material.name).join(", ")}"
  word = @next(wanted)
  Material.from_name(word) else fail @unexpected(wanted, word)
}

fn Words.rounding(edit self) -> F64 {
  if @accept("round") { @number(:radius) } else { 0.0 }
}

fn Words.corners(edit self) -> List<Corner> {
  var corners = List<Corner>()
  while corners.size < 3 or not @is_done() {
    corners.push(Corner { point: @pair(), radius: @rounding() })
  }

  corners
}

fn Words.shape(edit self) -> Outline {
  wanted = "rect, circle or polygon"
  kind = @next(wanted)
  match kind {
    "rect" => outline.rectangle(@pair(), @pair(), @rounding())
    "circle" => outline.circle(@pair(), @number(:radius))
    "polygon" => outline.polygon(@corners())
    else => fail @unexpected(wanted, kind)
  } catch outline.BadSide(side) {
    fail @refusal(match side {
      :no_length(i) => "the side after corner {i + 1} has no length"
      :too_short_to_round(i) => "the side after corner {i + 1} is too short for that rounding"
    })
  }
}

fn Words.place(edit self) -> Place {
  wanted = "'at' or 'along'"
  word = @next(wanted)
  match word {
    "at" => :at(@pair())
    "along" => :along(@pair(), @pair())
    else => fail @unexpected(wanted, word)
  }
}

fn Words.support(edit self) -> Support {
  only_x = @accept("x")
  only_y = not only_x and @accept("y")
  Support { line: @line, place: @place(), stops_x: not only_y, stops_y: not only_x }
}

fn Words.load(edit self) -> Load {
  force = @pair(:force)
  Load { line: @line, place: @place(), force }
}
