import ./description
import ./grid { Pixel }
import ./hot_spots { HotSpot }
import ./ranking { Peak }

// The picture is 72 pixels by 56, so each is 12.5 wide on the page.
fn page_of(rest: Str, spots: List<HotSpot>) -> Text {
  described = description.parse("solid rect 0,0 40,24\n{rest}")
  plastic = Mask(described.shapes, 5)
  blank = Picture { width: 72, height: 56, pixels: List.filled(72 * 56, [u8(0); 3]) }
  svg(
    Report { part: described, grid: plastic.grid, length_mm: 40.0, movement_mm: 0.0, spots },
    plastic,
    blank,
  )
}

test "a hot spot is ringed where it is, and listed" {
  spot = HotSpot {
    peak: Peak { at: Pixel { x: 20, y: 16 }, stress: 7.0 },
    bands: 6.0,
    kind: :tension,
    site: :edge,
    is_on_tight_curve: false,
  }

  page = page_of("", [spot])
  expect page.contains(`<circle cx="350" cy="670" r="18"`)
  expect page.contains(">7.00 MPa, tension<") and page.contains(">6.0 bands, edge<")
}

test "a warning about many spots is wrapped, so that it stays on the page" {
  spot = HotSpot {
    peak: Peak { at: Pixel { x: 20, y: 16 }, stress: 7.0 },
    bands: 6.0,
    kind: :tension,
    site: :hole(2),
    is_on_tight_curve: true,
  }

  page = page_of("", List.filled(30, spot))
  expect page.contains("#23, #24,</text>") and page.contains(">#25, #26,")
  expect page.contains("#30, so the stress there may be far off.</text>")
}

test "a load shows its size, and a load of nothing has no arrow" {
  page = page_of("load 30,-40 at 40,24\nload 0,0 at 0,24\nhold at 0,0", [])
  expect page.contains(">50 N<") and page.count("<line") == 1 and page.count("<polygon") == 2
}

test "the hollow triangles are explained" {
  page = page_of("hold y at 0,0", [])
  expect page.contains("fill='black' stroke='#aab'/>")
    and page.contains("hollow triangle is a roller")
}

test "a title can't break the page" {
  expect page_of("title <Tom & Ann>", []).contains(">&lt;Tom &amp; Ann&gt;<")
}

test "a load or a support that touches nothing is refused here too" {
  (keyword, noun) = each(("load 0,-10", "load"), ("hold", "support"))
  expected = part.Refusal { line: 2, reason: "this {noun} doesn't touch the plastic" }
  expect page_of("{keyword} {each("at 90,90", "along 0,30 40,30")}", []) fails expected
}
