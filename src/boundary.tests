import vectors { vec2 }
import ./description

// Each test puts shapes on a rail whose top is at y = 20, and looks within 2 mm of 50,20.
fn on_rail(shapes: Str) -> Boundary {
  Boundary.around(
    description.parse("solid rect 0,0 100,20\n{shapes}").shapes,
    vec2(50.0, 20.0),
    2.0,
  )
}

fn is_sharp(shapes: Str) -> Bool { on_rail(shapes).has_sharp_inside_corner() }

test "a hole's corner is sharp, as far away as the limit" {
  expect is_sharp("hole rect 50,5 60,18")
  expect not is_sharp("hole rect 50,5 60,17.999")
}

test "a circle or a rounded corner isn't sharp, however small" {
  radius = each("1", "0.001", "1e-6", "1e-9", "1e-300")
  expect not is_sharp("hole circle 50,18.5 {radius}")
  expect not is_sharp("hole rect 50,5 60,19 round {radius}")
}

test "shapes make a sharp corner where they meet at an angle" {
  expect is_sharp(
    each(
      "solid rect 50,10 60,40",
      "solid rect 50,20 60,40",
      "solid circle 55,20 5",
      "hole circle 47,15 4.5\nsolid circle 53,15 4.5",
      "hole rect 40,5 60,19\nsolid rect 50,0 55,20",
    )
  )
}

test "the tip of a crack is sharp" {
  expect is_sharp(
    each(
      "hole rect 50,19 50.000001,30",
      "solid polygon 30,20 50,20 90,20.0001 30,40",
      "solid rect 45,20 80,60 round 5",
    )
  )
}

test "a corner that's covered or cut away doesn't count" {
  expect not is_sharp(
    each(
      "solid polygon 30,5 60,5 60,19 50,19 50,20 30,20",
      "hole rect 50,5 60,19\nsolid rect 50,5 60,19",
      "hole rect 50,20 60,30",
      "solid rect 50,0 60,40\nhole circle 50,20 0.1",
      "solid rect 50,0 60,40\nhole rect 0,20 100,50",
    )
  )
}

test "shapes that run smoothly into each other make no corner" {
  expect not is_sharp(
    each(
      "solid rect 50,0 120,20",
      "solid circle 50,10 10",
      "hole rect 50,12.7 70,19.3\nhole circle 50,16 3.3",
      "solid rect 49.3,0 60,20.7\nsolid rect 50,0 60,40\nhole circle 49.3,20.7 0.7",
      "hole circle 50,15 4\nhole circle 50,17 2\nhole circle 50,15 4",
    )
  )
}

test "an outside corner isn't an inside one" {
  expect not is_sharp(each("hole rect 50,10 60,30", "hole circle 51,20 1", "hole circle 50,15 5"))
  expect not is_sharp("hole circle 47,15 4.5\nhole circle 53,15 4.5")
}

test "shapes that touch at a point are sharp only if there's more plastic than air" {
  expect is_sharp(each("solid polygon 50,20 60,40 40,40", "solid circle 50,25 5"))
  expect not is_sharp("hole rect 40,10 50,19\nhole rect 50,19 60,30")
}

fn is_tight(shapes: Str) -> Bool { on_rail(shapes).has_inward_curve_under(3.0) }

test "a curve is tight if its radius is under the limit, however small it is" {
  radius = each("2.999", "0.001", "1e-9", "1e-300")
  expect is_tight("hole circle 51.5,19.5 {radius}")
  expect is_tight("hole rect 50,19.5 60,30 round {radius}")
  expect not is_tight("hole circle 50,18.5 {each(0, 3)}")
}

test "a tight curve counts as far away as the limit" {
  expect is_tight("hole circle 50,17 1") and not is_tight("hole circle 50,16.999 1")
}

test "a curve doesn't count where it's outward, covered, cut away or straight" {
  expect not is_tight(
    each(
      "solid circle 50,20 1",
      "hole circle 50,17 2\nsolid rect 40,17 60,20",
      "hole circle 50,18 1\nhole rect 40,10 60,19",
      "hole circle 50,21 1",
      "hole polygon 40,19 50,19 round 1 60,19 50,30",
    )
  )
}

test "a small hole's curve doesn't tip an even split of plastic and air" {
  expect not is_sharp("solid circle 50,25 5\nhole circle 50.01,20 0.01")
}

// Returns the line of each tight curve. The rail is on line 1.
fn tight_lines(shapes: Str) -> List<Int> {
  inward_curves_under(3.0, description.parse("solid rect 0,0 100,20\n{shapes}").shapes)
    .map(curve => curve.line)
}

test "a circle is one curve however it's cut up, and so is each rounded corner" {
  expect tight_lines("hole circle 50,10 {each("2.999", "1e-300")}") == [2]
  expect tight_lines("hole circle 50,10 2\nsolid rect 49.5,0 50.5,20") == [2]
  expect tight_lines("hole rect 40,8 60,12 round 2\nhole rect 70,15 80,30 round 1")
    == [2, 2, 2, 2, 3, 3]
  expect tight_lines("hole circle 50,10 3\nhole circle 50,21 1\nsolid circle 9,20 1").is_empty()
}

test "a shape that's cut away or filled in has no curve, even along a later one's edge" {
  hole = "hole circle 50,10 2"
  expect tight_lines("solid circle 50,10 2\n{hole}") == [3]
  expect tight_lines("{hole}\nsolid rect 40,0 60,20\n{hole}") == [4]
  expect tight_lines("{hole}\n{hole}") == [2, 3]
}

type Mark = Int where 0 <= it <= 3

test "each junction is found once, however many shapes meet there" (corners: [(Mark, Mark); 8]) {
  text =
    corners.map(((x, y)) => "solid rect {x},{y} {x + 2},{y + 2}\nsolid circle {x},{y} 1").join("\n")
  found = junctions(description.parse(text).shapes)
  for i, point in found {
    expect found[..i].all(other => (other - point).length() > 1e-12)
  }
}
