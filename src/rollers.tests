import ./description
import ./elasticity
import ./rail

// At 80 cells, a pixel is an eighth of a millimeter.
const bar = "solid rect 0,0 80,30"

fn acting_places(lines: Str) -> List<Place> {
  described = description.parse("{bar}\n{lines}")
  joined(Mask(described.shapes, 80), described.supports).map(support => support.place)
}

fn typed_places(lines: Str) -> List<Place> {
  description.parse(lines).supports.map(support => support.place)
}

test "each side's rollers are joined, in the place of the first of them" {
  expect acting_places("""
    hold x along 0,30 0,9
    hold y along 0,0 50,0
    hold at 0,9
    hold x along 0,0 0,9
    hold y along 80,0 40,0
    """)
    == typed_places("hold x along 0,0 0,30\nhold y along 0,0 80,0\nhold at 0,9")
}

test "lines meet if the allowance or the grid brings them together" {
  second = each("0.5,9 0.5,30", "-0.7,9 0.3,30", "0,9.01 0,30")
  expect acting_places("hold x along 0,0 0,9\nhold x along {second}")
    == typed_places("hold x along 0,0 0,30")
}

test "a line that's too short for the allowance moves with those that it meets" {
  x = each(-0.5, 0.5)
  expect acting_places("hold x along {x},0 {x},2\nhold x along {x},2 {x},30")
    == typed_places("hold x along 0,0 0,30")
}

test "one whole side is enough, though the rollers stop partway along the next" {
  expect acting_places("hole circle 0,15 5\nhold x along 0,0 0,4\nhold x along 0,4 0,25")
    == typed_places("hold x along 0,0 0,25")
}

test "joined rollers get a rail only if all of their line runs from corner to corner" {
  (shapes, top, has_rail) = each(
    (bar, 30, true),
    ("solid rect 0,0 80,30 round 2", 30, false),
    ("solid rect 0,0 80,30\nhole circle 0,15 5", 25, false),
  )
  described = description.parse("{shapes}\nhold x along 0,0 0,4\nhold x along 0,4 0,{top}")
  plastic = Mask(described.shapes, 80)
  [whole] = joined(plastic, described.supports) else panic("they're joined")
  found = contact.of_support(plastic, whole)
  expect (rail.springs(plastic, whole, found) is not none) == has_rail
}

test "supports stay as they are unless they're rollers that meet and cover a side" {
  lines = each(
    "hold x along 0,0 0,9\nhold x along 0,9.2 0,30",
    "hold x along 0,0 0,9\nhold x along 0,9 0,29",
    "solid rect 0,0 9,20\nhold x along 0,0 0,9\nhold x along 0,9 0,20",
    "hold x along 9,0 9,9\nhold x along 9,9 9,30",
    "hold x along 0,0 0,9\nhold along 0,9 0,30",
    "hold along 0,0 0,9\nhold along 0,9 0,30",
    "hold y along 0,0 0,9\nhold y along 0,9 0,30",
    "hold x along 0,0 0,30\nhold x along 0,0 80,0",
    "hold x along 0,0 0,30\nhold x at 1,9\nhold y at 0,9",
    "hold x at 0,0\nhold x at 0,0\nhold x at 0,30",
    "hole polygon 0,0 2,30 0,30\nhold x along 0,0 1,15\nhold x along 1,15 2,30",
    "hole rect 40,0 40.01,30\nhold x along 40,0 40,30\nhold x along 40.01,0 40.01,30",
    "hole rect 0,20 0.5,30\nhold x along 0,0 0,20\nhold x along 0,20 0,30",
  )
  expect acting_places(lines) == typed_places(lines)
}

test "a line that's all beyond the plastic is refused, though it meets other rollers" {
  described =
    description.parse("{bar}\nhold x along 0,0 0,35\nhold x along 0,35 0,40\nhold y at 0,0")
  expect elasticity.solve(described, 10) fails part.Refusal {
    line: 3,
    reason: "this support doesn't touch the plastic",
  }
}

test "joined rollers still let the part slide along them" {
  described = description.parse("{bar}\nhold x along 0,0 0,9\nhold x along 0,9 0,30")
  expect elasticity.solve(described, 10) fails part.Refusal {
    line: none,
    reason: "the part is free to slide up and down",
  }
}
