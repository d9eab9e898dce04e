import ./description
import ./random_parts { pair }

fn snapped(shapes: Str, ends: Str, part_length_mm: F64 = 80.0) -> Text {
  described = description.parse("{shapes}\nhold along {ends}")
  :along(from, to) = described.supports[0].place else panic("it's a line")
  line = to_edge(described.shapes, part_length_mm, Side.straight(from, to))
  "{pair(line.from)} {pair(line.to)}"
}

fn stays(shapes: Str, ends: Str, part_length_mm: F64 = 80.0) -> Bool {
  snapped(shapes, ends, part_length_mm) == ends
}

const rail = "solid rect 0,0 80,20"

test "each end may miss by just the allowance, inside, outside or past a corner" {
  expect snapped(rail, "10.3,20.75 70,19.25") == "10.3,20 70,20"
  expect snapped(rail, "80.45,20.6 10,20") == "80,20 10,20"
  expect stays(rail, each("10,20.751 70,20", "10,20 70,19.249", "80.46,20.6 10,20"))
}

test "a small part's allowance is a fiftieth of its length" {
  expect snapped("solid rect 0,0 10,4", "1,4.2 1.8,4.2", 10.0) == "1,4 1.8,4"
  expect stays("solid rect 0,0 10,4", "1,4.21 9,4", 10.0)
}

test "a line that's under four allowances long stays put" {
  expect snapped(rail, "10.1,20.5 13.1,20.5") == "10.1,20 13.1,20"
  expect stays(rail, each("10,20.5 12.99,20.5", "10,20.5 10,20.5"))
}

test "a stretch goes on across a seam, but ends at a notch, a post or a curve" {
  seams = each(
    "solid rect 0,0 30,20\nsolid rect 50,0 80,20\nsolid rect 30,5 50,20",
    "solid polygon 0,0 80,0 80,20 40,20 0,20",
    "{rail}\nhole rect 30,20 50,30",
    "{rail}\nsolid circle 40,30 10",
  )
  expect snapped(seams, "10,20.5 70,20.5") == "10,20 70,20"
  for shapes in [
    "{rail}\nhole rect 40,10 40.001,30",
    "{rail}\nsolid rect 40,10 45,30",
    "solid rect 0,-20 80,20 round 11",
    "solid rect 0,0 40,20\nsolid rect 40,20 80,40",
    "solid circle 40,-4980 5000",
  ] {
    expect stays(shapes, "10,20.5 70,20.5")
  }
}

test "a side that's covered or cut away isn't an edge" {
  expect stays("{rail}\n{each("solid", "hole")} rect 0,10 80,30", "10,20.5 70,20.5")
}

test "a line goes to the stretch with the least sum" {
  split = "{rail}\nsolid rect 0,20.5 80,40"
  expect snapped(split, "10,20 70,20.45") == "10,20 70,20"
  expect snapped(split, "10,20.1 70,20.45") == "10,20.5 70,20.5"

  // Most of this line is nearer to the rail.
  wedge = "{rail}\nsolid polygon 10,20.01 70,20.5 70,40 10,40"
  expect snapped(wedge, "10,19.6 70,20.5") == "10,20.01 70,20.5"
}

test "a line that crosses a cut goes to the side that has more of it" {
  split = "{rail}\nsolid rect 0,20.1 80,40"
  expect snapped(split, "10,19.5 70,20.3") == "10,20 70,20"
  expect snapped(split, "10,19.8 70,20.6") == "10,20.1 70,20.1"
}

test "a line that's exactly along an edge stays put, though it overshoots" {
  expect stays(rail, "-0.5,20 80.5,20")
  expect stays("{rail}\nsolid rect 30,20.5 50,40", "5,20.5 75,20.5")
}

test "a line isn't moved across a gap from plastic that has no stretch for it" {
  above = each("solid rect 10,20.1 60,40", "solid circle 40,5020.1 5000")
  expect stays("{rail}\n{above}", "10,20.3 70,20.3")
}

test "a line that's in or over a gap goes to the only face that's near both of its ends" {
  expect snapped("{rail}\nsolid rect 0,20.1 80,40", "10,20.7 80.7,19.8") == "10,20 80,20"
  expect snapped("{rail}\nsolid rect 0,20.6 80,40", "10,20.63 80.6,20.14") == "10,20 80,20"
}
