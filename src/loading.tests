import vectors { vec2 }
import ./contact { push_on_arch }
import ./description
import ./grid { Pixel }

test "a point on the part's far corner touches it" {
  share = Share { pixel: Pixel { x: 95, y: 55 }, at: vec2(96.0, 56.0), weight: 1.0 }
  expect push_on_arch(each("at 80,40", "along 80,40 80,40"))
    == Push { footprint: [share], force: vec2(0.0, -100.0) }
}

test "a line bears only on the plastic that it meets" {
  found = push_on_arch("along 100000,0 -100000,0").footprint
  for x in 0..112 {
    force = found.filter(share => share.pixel.x == x).sum(share => -100.0 * share.weight)
    expect force == if 16 <= x < 26 or 86 <= x < 96 { -5.0 } else { 0.0 }
  }

  expect found.all(share => share.at.y == 16.0 and not (26.0 < share.at.x < 86.0))
}

test "a row takes force by its bulk, at an end or inside the plastic" {
  (depth, top_row, bulk) = each((20.25, 35, 1.25), (20.75, 36, 0.75))
  x = each(0, 40, 80)
  described = description.parse("solid rect 0,0 80,{depth}\nload 1,0 along {x},0 {x},{depth}")
  found = push(Mask(described.shapes, 10), described.loads[0]).footprint
  on_top = footprint.width(found.filter(share => share.pixel.y == top_row))
  expect (on_top - bulk / depth).abs() < 1e-12
}

test "a sliver that the grid has lost takes nothing from the corner beside it" {
  bar = "solid rect 0,0 80,20.75\nload 1,0 along 80,-5 80,25"
  pushes = ["", "solid rect 79.9,20.9 80,21"].map(sliver => {
    described = description.parse("{bar}\n{sliver}")
    push(Mask(described.shapes, 10), described.loads[0])
  })

  expect pushes[0] == pushes[1]
}

test "none of a load is lost" (x: i8, y: i8) {
  found = push_on_arch("along 5,35 {x},{y}")
  total = found.footprint.sum(share => found.force.y * share.weight)
  expect (total + 100.0).abs() < 1e-9
}
