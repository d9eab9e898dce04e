import vectors { vec2 }
import ./description
import ./vicinity { Vicinity }

// Puts shapes on a rail whose top is at y = 20, and looks within 2 mm of 50,20.
fn is_sharp(shapes: Str) -> Bool {
  described = description.parse("solid rect 0,0 100,20\n{shapes}")
  has_sharp_inside_corner(Boundary(described.shapes, Vicinity(vec2(50.0, 20.0), 2.0)))
}

test "a hole's corner is sharp, as far away as the limit" {
  expect is_sharp("hole rect 50,5 60,18")
  expect not is_sharp("hole rect 50,5 60,17.999")
}

test "a circle or a rounded corner isn't sharp, however small" {
  radius = each("1", "0.001", "1e-6", "1e-9", "1e-300")
  expect not is_sharp("hole circle 50,18.5 {radius}")
  expect not is_sharp("hole rect 50,5 60,19 round {radius}")
}

test "shapes make a sharp corner where they meet at an angle" {
  expect is_sharp(
    each(
      "solid rect 50,10 60,40",
      "solid rect 50,20 60,40",
      "solid circle 55,20 5",
      "hole circle 47,15 4.5\nsolid circle 53,15 4.5",
      "hole rect 40,5 60,19\nsolid rect 50,0 55,20",
    )
  )
}

test "the tip of a crack is sharp" {
  expect is_sharp(
    each(
      "hole rect 50,19 50.000001,30",
      "solid polygon 30,20 50,20 90,20.0001 30,40",
      "solid rect 45,20 80,60 round 5",
    )
  )
}

test "a corner that's covered or cut away doesn't count" {
  expect not is_sharp(
    each(
      "solid polygon 30,5 60,5 60,19 50,19 50,20 30,20",
      "hole rect 50,5 60,19\nsolid rect 50,5 60,19",
      "hole rect 50,20 60,30",
      "solid rect 50,0 60,40\nhole circle 50,20 0.1",
      "solid rect 50,0 60,40\nhole rect 0,20 100,50",
    )
  )
}

test "shapes that run smoothly into each other make no corner" {
  expect not is_sharp(
    each(
      "solid rect 50,0 120,20",
      "solid circle 50,10 10",
      "hole rect 50,12.7 70,19.3\nhole circle 50,16 3.3",
      "solid rect 49.3,0 60,20.7\nsolid rect 50,0 60,40\nhole circle 49.3,20.7 0.7",
      "hole circle 50,15 4\nhole circle 50,17 2\nhole circle 50,15 4",
    )
  )
}

test "an outside corner isn't an inside one" {
  expect not is_sharp(each("hole rect 50,10 60,30", "hole circle 51,20 1", "hole circle 50,15 5"))
  expect not is_sharp("hole circle 47,15 4.5\nhole circle 53,15 4.5")
}

test "shapes that touch at a point are sharp only if there's more plastic than air" {
  expect is_sharp(each("solid polygon 50,20 60,40 40,40", "solid circle 50,25 5"))
  expect not is_sharp("hole rect 40,10 50,19\nhole rect 50,19 60,30")
}

test "a small hole's curve doesn't tip an even split of plastic and air" {
  expect not is_sharp("solid circle 50,25 5\nhole circle 50.01,20 0.01")
}
