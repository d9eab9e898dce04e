import random
import ./description
import ./fixtures { mask_of }
import ./random_parts { between, near_middle, pair }
import ./shown { Tag, tags }

// The grid's top center is at 500,100, and its longer side is 900 long.
fn page_of(text: Str, cells: grid.Cells, rings: [Ring] = []) -> Text {
  described = description.parse(text)
  plastic = Mask(described.shapes, cells)
  (width, height) = (plastic.grid.width, plastic.grid.height)
  blank = Picture { width, height, pixels: List.filled(width * height, [u8(0); 3]) }
  items = Drawing(plastic, vec2(-50.0, 20.0), 1100.0, 900.0).items(described, blank, rings)
  items.map(item => item.xml()).join("")
}

fn tips(page: Str, fill: Str) -> List<F64> {
  tags(page, "polygon").filter(tag => tag.value("fill") == fill).map(tag => tag.corners()[0].x)
}

test "the ring's arrows, label and triangles are centered on their lines" {
  ring = """
    solid circle 0,0 40
    hole circle 0,0 18
    hold along -2,-39.9 2,-39.9
    load 0,-300 along -2,39.9 2,39.9
    """
  page = page_of(ring, each(10, 23, 57, 150))
  for found in [tips(page, "white"), tips(page, "#aab")] {
    expect found.has(500.0)
    expect found.all(x => found.any(other => (x + other - 1000.0).abs() < 0.11))
  }

  expect tags(page, "text").map(tag => (tag.text, tag.number("x"))) == [("300 N", 500.0)]
}

test "each foot on a floor has its own triangles" {
  // A millimeter is 10 long on the page, and x = 41 is at 500.
  stool = "solid rect 0,0 82,40\nhole rect 1,-1 76,30\nhold along -9,0 99,0"
  expect tips(page_of(stool, 41), "#aab") == [95.0, 860.0, 880.0, 900.0]
}

test "a label that has room is just beyond its middle arrow" {
  (load, x, y) = each(
    ("900,0 along 82,0 82,40", 989.75, 346.5),
    ("900,0 along 0,0 0,40", 10.25, 346.5),
    ("0,-900 at 41,40", 500.0, 84.5),
  )
  page = page_of("solid rect 0,0 82,40\nload {load}", 41)
  expect (tags(page, "text")[0].point("x", "y") - vec2(x, y)).length() < 0.01
}

// This is what the text covers in a wide typeface.
fn box_of(text: Tag) -> Rect {
  Rect.centered(text.point("x", "y") - vec2(0.0, 6.5), vec2(11.4 * F64(text.text.size), 18.0))
}

fn overlap(a: Rect, b: Rect) -> Bool {
  a.low.x < b.high.x and b.low.x < a.high.x and a.low.y < b.high.y and b.low.y < a.high.y
}

test "drawn numbers and labels are in the frame, and off the arrows and each other" (seed: u64) {
  var rng = random.new(seed)
  size = vec2(between(edit rng, 20.0, 80.0), between(edit rng, 20.0, 80.0))
  corners = [vec2(0.0, 0.0), vec2(size.x, 0.0), size, vec2(0.0, size.y), size / 2.0]
  var text = "solid rect 0,0 {pair(size)}", rings = List<Ring>()
  plastic = mask_of(text)
  loads = 1 + rng.below(8)
  for _ in 0..loads {
    (from, to) = (corners[rng.below(5)], corners[rng.below(5)])
    force = near_middle(edit rng, 10.0.pow(between(edit rng, 0.0, 7.0)))
    text.add("\nload {pair(force)} along {pair(from)} {pair(to)}")
    for _ in 0..rng.below(4) {
      at = Pixel.under(plastic.grid.to_pixels(from.mix(to, rng.float())))
      rings.push(Ring { at, number: rings.size + 1 })
    }
  }

  page = page_of(text, 10, rings)
  boxes = tags(page, "text").map(tag => box_of(tag))
  expect boxes.size == loads + rings.size

  frame = Drawing(plastic, vec2(-50.0, 20.0), 1100.0, 900.0).frame
  for index, box in boxes {
    expect frame.encloses(box) and not boxes[..index].any(other => overlap(box, other))
  }

  var ink = tags(page, "polygon").flat_map(head => head.corners())
  for line in tags(page, "line") {
    (near, far) = (line.point("x1", "y1"), line.point("x2", "y2"))
    ink.append(List.filled_by(11, i => near.mix(far, F64(i) / 10.0)))
  }

  for point in ink {
    dot = Rect.centered(point, vec2(2.0, 2.0))
    expect frame.encloses(dot) and not boxes.any(box => overlap(box, dot))
  }
}
