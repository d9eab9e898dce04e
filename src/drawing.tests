import ./description
import ./shown { tags }

// The grid's top center is at 500,100, and its longer side is 900 long.
fn page_of(text: Str, cells: grid.Cells, rings: [Ring] = []) -> Text {
  described = description.parse(text)
  plastic = Mask(described.shapes, cells)
  (width, height) = (plastic.grid.width, plastic.grid.height)
  blank = Picture { width, height, pixels: List.filled(width * height, [u8(0); 3]) }
  scale = 900.0 / F64(max(width, height))
  items =
    Drawing { mask: plastic, top_center: vec2(500.0, 100.0), scale }.items(described, blank, rings)
  items.map(item => item.xml()).join("")
}

fn tips(page: Str, fill: Str) -> List<F64> {
  tags(page, "polygon").filter(tag => tag.value("fill") == fill).map(tag => tag.corners()[0].x)
}

test "the ring's arrows, label and triangles are centered on their lines" {
  ring = """
    solid circle 0,0 40
    hole circle 0,0 18
    hold along -2,-39.9 2,-39.9
    load 0,-300 along -2,39.9 2,39.9
    """
  page = page_of(ring, each(10, 23, 57, 150))
  for found in [tips(page, "white"), tips(page, "#aab")] {
    expect found.has(500.0)
    expect found.all(x => found.any(other => (x + other - 1000.0).abs() < 0.11))
  }

  expect tags(page, "text").map(tag => (tag.text, tag.number("x"))) == [("300 N", 500.0)]
}

test "each foot on a floor has its own triangles" {
  // A millimeter is 10 long on the page, and x = 41 is at 500.
  stool = "solid rect 0,0 82,40\nhole rect 1,-1 76,30\nhold along -9,0 99,0"
  expect tips(page_of(stool, 41), "#aab") == [95.0, 860.0, 880.0, 900.0]
}
