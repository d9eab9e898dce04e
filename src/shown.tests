// Helpers for the tests that read back what a sheet shows.
import vectors { vec2 }
import ./outline { Point }

// `text` is what follows the tag, up to the next one.
pub data Tag { attributes: Text, text: Text }

pub fn tags(page: Str, name: Str) -> List<Tag> {
  page.split('<').filter(piece => piece.starts_with("{name} ")).map(piece => {
    (attributes, text) = piece.cut('>')
    Tag { attributes: attributes.replace("'", "\""), text: (text else "").replace("&#39;", "'") }
  })
}

pub fn Tag.value(self, name: Str) -> Text? { (try @attributes.cut_text(" {name}=\"").1).cut('"').0 }

pub fn Tag.number(self, name: Str) -> F64 {
  (@value(name) else "").to_float() else panic("it has that number")
}

pub fn Tag.point(self, x: Str, y: Str) -> Point { vec2(@number(x), @number(y)) }

// A triangle's tip comes first.
pub fn Tag.corners(self) -> List<Point> {
  (@value("points") else "").words().map(pair => {
    [x, y] = pair.split(',').filter_map(number => number.to_float()) else panic("it's a pair")
    vec2(x, y)
  })
}
