import random
import ./fixtures { mask_of }
import ./random_parts { Frame, between }

fn is_thin_rail(shapes: Str) -> Bool { is_too_thin(mask_of("solid rect 0,0 80,20\n{shapes}")) }

test "a neck or a fin is too thin if it's under two and a half pixels" {
  (width, is_thin) = each((1e-6, true), (2.49, true), (2.51, false))
  for shapes in [
    "hole circle 40,{15.0 - width} 5",
    "hole circle 30,10 5\nhole circle {40.0 + width},10 5",
    "hole rect 30,5 50,{20.0 - width}",
    "solid rect 40,10 {40.0 + width},40",
    "solid circle 40,50 20\nhole circle 43,54 {15.0 - width}",
    "solid circle 40,50 20\nhole circle 40,50 {20.0 - width}",
  ] {
    expect (shapes, is_thin_rail(shapes)) == (shapes, is_thin)
  }
}

test "a neck is found on a seam, or right under a wheel" {
  expect is_thin_rail("solid polygon 40,20 40.1,20 60,40 20,40")
  expect is_thin_rail("hole circle 40,14.9 5\nsolid circle 40,30 10")
}

test "thin air isn't thin plastic, and nor is a shape that's covered or cut away" {
  expect not is_thin_rail(
    each(
      "hole polygon 30,-1 30.001,-1 50.001,21 50,21",
      "hole rect 40,10 40.001,21",
      "hole circle 40.5,10.5 0.01",
      "hole circle 40,10 1e-9",
      "solid circle 40.5,30 10",
      "solid polygon 40,20 60,40 20,40",
      "solid polygon 40,20.5 42,40 38,40",
      "solid polygon 40,20.1 50,5 30,5",
      "solid rect 40,0 80,20.1",
      "hole rect 0,0 40,10\nhole rect 40,10 80,20",
      "solid rect 10,10 70,10.1",
      "solid rect 10,30 70,30.1\nhole rect 0,25 80,35",
    )
  )
}

test "a piece that's three pixels thick is too thin only if the cut around it takes it" {
  expect not is_thin_rail("hole circle 40.5,10.5 4\nsolid circle 40.5,10.5 1.5")
  expect is_thin_rail("hole circle 40.5,10.5 1.501\nsolid circle 40.5,10.5 1.5")
}

test "a wide neck is too thin if the sides of a drawn curve miss it" {
  // The disk's lowest point on this slant is halfway between two of its drawn corners.
  at = Frame { origin: vec2(0.0, 0.0), slant: outline.direction(20.5.to_radians()) }
  (sunk, pieces) = each((0.0007, 2), (0.002, 1))
  wheel = "solid {at.rect(-9.0, -5.0, 9.0, 0.0)}\nsolid {at.circle(0.0, 20.0 - sunk, 20.0)}"
  plastic = mask_of(wheel, 60)
  expect plastic.pieces().seeds.size == pieces and is_too_thin(plastic) == (pieces == 2)
}

test "a drawn tip of 5 degrees or more isn't too thin" (seed: u64) {
  var rng = random.new(seed)
  at = Frame.draw(edit rng)
  slope = (2.5 * 12.0.pow(rng.float().powi(3))).to_radians().tan()
  blunt = 10.0.pow(between(edit rng, -7.0, -0.5))
  point = at.point(0.0, 0.0)
  tip: Text = match rng.below(3) {
    0 => point
    1 => "{point} round {blunt}"
    else => at.points([(-blunt, blunt / slope), (blunt, blunt / slope)])
  }

  var text = "solid {at.polygon([(80.0 * slope, 80.0), (-80.0 * slope, 80.0)])} {tip}"
  if rng.below(2) == 0 { text.add("\nsolid {at.rect(-50.0, 75.0, 50.0, 90.0)}") }
  if rng.below(2) == 0 { text.add("\nsolid {at.rect(-20.0, -10.0, 20.0, 0.0)}") }
  expect not is_too_thin(mask_of(text, 8 + rng.below(20)))
}
