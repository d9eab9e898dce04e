import ./description
import ./fixtures { designs_of, spot_at }
import ./shown { tags }
import ./spot { HotSpot }

// The picture is 72 pixels by 56, so each is 12.5 wide on the page.
fn page_of(rest: Str, spots: List<HotSpot>) -> Text {
  described = description.parse("solid rect 0,0 40,24\n{rest}")
  plastic = Mask(described.shapes, 5)
  blank = Picture { width: 72, height: 56, pixels: List.filled(72 * 56, [u8(0); 3]) }
  svg(
    Report { part: described, grid: plastic.grid, length_mm: 40.0, movement_mm: 0.0, spots },
    plastic,
    blank,
  )
}

test "a hot spot is ringed where it is, and listed" {
  spot = spot_at(20, 16, 7.0, bands: 6.0)
  page = page_of("", [spot])
  expect page.contains(`<circle cx="350" cy="670" r="18"`)
  expect page.contains(">7.00 MPa, tension<") and page.contains(">6.0 bands, edge<")
}

test "a warning about many spots is wrapped, so that it stays on the page" {
  spot = spot_at(20, 16, 7.0, bands: 6.0, site: :hole(2), is_on_tight_curve: true)
  page = page_of("", List.filled(30, spot))
  expect page.contains("#23, #24,</text>") and page.contains(">#25, #26,")
  expect page.contains("#30, so the stress there may be far off.</text>")
}

test "a load shows its size, and a load of nothing has no arrow" {
  page = page_of("load 30,-40 at 40,24\nload 0,0 at 0,24\nhold at 0,0", [])
  expect page.contains(">50 N<") and page.count("<line") == 1 and page.count("<polygon") == 2
}

test "the hollow triangles are explained" {
  page = page_of("hold y at 0,0", [])
  expect page.contains("fill='black' stroke='#aab'/>")
    and page.contains("hollow triangle is a roller")
}

test "a title can't break the page" {
  expect page_of("title <Tom & Ann>", []).contains(">&lt;Tom &amp; Ann&gt;<")
}

test "a load or a support that touches nothing is refused here too" {
  (keyword, noun) = each(("load 0,-10", "load"), ("hold", "support"))
  expected = part.Refusal { line: 2, reason: "this {noun} doesn't touch the plastic" }
  expect page_of("{keyword} {each("at 90,90", "along 0,30 40,30")}", []) fails expected
}

const shelf =
  "solid rect 0,0 80,16\nsolid rect 0,0 16,40\nhold along 0,40 16,40\nload 0,-30 at 80,8"

fn compare(texts: [Text]) -> (Comparison, Text) {
  designs = designs_of(texts, 20, 2, 1.0)
  compared = Comparison(designs, 1.0)
  fringes = designs.map(design => picture.fringes(design.solution, :circular))
  (compared, of_comparison(compared, designs, fringes))
}

fn three_designs() -> (Comparison, Text) {
  compare([
    "title A shelf whose title is much too long for one line\n{shelf}",
    "title Drilled\nthickness 2\n{shelf}\nhole circle 40,10 4",
    "title Post\nmaterial epoxy\nsolid rect 0,0 16,40\nhold along 0,40 16,40\nload 5,0 at 0,0",
  ])
}

test "designs are two across at one scale, and each has its own title, loads and key" {
  (_, shown) = three_designs()
  [a, b, c] = tags(shown, "image") else panic("there are three")
  expect a.point("width", "height") == b.point("width", "height")
  expect a.point("width", "height") == c.point("width", "height")
  expect b.point("x", "y") == a.point("x", "y") + vec2(780.0, 0.0)
  expect c.number("x") == a.number("x") and c.number("y") > a.number("y") + a.number("height")

  words = tags(shown, "text").map(tag => tag.text)
  for title in [
    "A: A shelf whose title is much too",
    "long for one line",
    "B: Drilled",
    "C: Post",
  ] {
    expect words.has(title)
  }

  expect words.filter(text => text.contains(", which moves")).map(text => text.cut(',').0)
    == ["6 mm polycarbonate", "2 mm polycarbonate", "6 mm epoxy"]
  expect words.filter(text => text.ends_with(" N")) == ["30 N", "30 N", "5 N"]

  // Each key ends with the stress of six bands.
  expect words
      .split_where(text => text.starts_with("Principal"))
      .first_items(3)
      .map(key => key.last())
    == ["7.0", "21.0", "11.0"]
}

test "each figure's pixel is ringed in its own design, with its row's number" {
  (compared, shown) = three_designs()
  expect compared.rows.any(row => row.figures[2] is none)

  area = compared.reports[0].grid
  for design, panel in shown.split_text("<image").list()[1..] {
    image = tags("<image{panel}", "image")[0]
    rings = tags(panel, "circle").filter(circle => circle.value("stroke") == "white")
    numbers = tags(panel, "text").filter(text => text.value("fill") == "black")
    var count = 0
    for index, row in compared.rows {
      figure = row.figures[design] else continue
      offset = vec2(F64(figure.peak.at.x), F64(area.height - figure.peak.at.y))
      center = image.point("x", "y") + offset * image.number("width") / F64(area.width)
      expect (rings[count].point("cx", "cy") - center).length() < 0.001
      expect numbers[count].text == "{index + 1}"
      expect (numbers[count].point("x", "y") - center).length() < 100.0
      count += 1
    }

    expect rings.size == count and numbers.size == count
  }
}

test "a comparison's sheet ends with the rows and every remark" {
  (compared, shown) = three_designs()
  words = tags(shown, "text").map(tag => tag.text)
  expect words[0].contains("hollow triangle")

  heading = words.find("Place by place, in MPa") else panic("it has the heading")
  expect words[heading + 1..]
    == compared.row_lines() + [
      "A: A sharp corner's stress keeps rising as the grid gets finer. Try rounding it.",
      "A: Some bands are too close to count. Try a lighter load or more cells.",
      "B: A sharp corner's stress keeps rising as the grid gets finer. Try rounding it.",
      "B: The grid is too coarse for the curve at #2, so the stress there may be far off.",
      "B: Some bands are too close to count. Try a lighter load or more cells.",
      "A figure with * depends on the grid.",
      "These designs don't carry the same loads.",
    ]
}
