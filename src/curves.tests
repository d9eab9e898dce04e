import vectors { vec2 }
import ./description

// Each test puts shapes on a rail, which is on line 1 and has its top at y = 20.
fn on_rail(shapes: Str) -> List<Shape> {
  description.parse("solid rect 0,0 100,20\n{shapes}").shapes
}

fn is_tight(shapes: Str) -> Bool {
  layers = on_rail(shapes)
  has_inward_curve(layers, Boundary(layers, Vicinity(vec2(50.0, 20.0), 2.0)), under_mm: 3.0)
}

test "a curve is tight if its radius is under the limit, however small it is" {
  radius = each("2.999", "0.001", "1e-9", "1e-300")
  expect is_tight("hole circle 51.5,19.5 {radius}")
  expect is_tight("hole rect 50,19.5 60,30 round {radius}")
  expect not is_tight("hole circle 50,18.5 {each(0, 3)}")
}

test "a tight curve counts as far away as the limit" {
  expect is_tight("hole circle 50,17 1") and not is_tight("hole circle 50,16.999 1")
}

test "a curve doesn't count where it's outward, covered, cut away or straight" {
  expect not is_tight(
    each(
      "solid circle 50,20 1",
      "hole circle 50,17 2\nsolid rect 40,17 60,20",
      "hole circle 50,18 1\nhole rect 40,10 60,19",
      "hole circle 50,21 1",
      "hole polygon 40,19 50,19 round 1 60,19 50,30",
    )
  )
}

// Returns the line of each tight curve.
fn tight_lines(shapes: Str) -> List<Int> {
  layers = on_rail(shapes)
  surviving_curves(layers, 3.0).map(curve => layers[curve.layer].line)
}

test "a circle is one curve however it's cut up, and so is each rounded corner" {
  expect tight_lines("hole circle 50,10 {each("2.999", "1e-300")}") == [2]
  expect tight_lines("hole circle 50,10 2\nsolid rect 49.5,0 50.5,20") == [2]
  expect tight_lines("hole rect 40,8 60,12 round 2\nhole rect 70,15 80,30 round 1")
    == [2, 2, 2, 2, 3, 3]
  expect tight_lines("hole circle 50,10 3\nhole circle 50,21 1\nsolid circle 9,20 1").is_empty()
}

test "a shape that's cut away or filled in has no curve, even along a later one's edge" {
  hole = "hole circle 50,10 2"
  expect tight_lines("solid circle 50,10 2\n{hole}") == [3]
  expect tight_lines("{hole}\nsolid rect 40,0 60,20\n{hole}") == [4]
  expect tight_lines("{hole}\n{hole}") == [2, 3]
}
