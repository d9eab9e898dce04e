import random
import ./description
import ./grid { Cells }
import ./random_parts { Frame, between }

fn verdict(text: Str, cells: Cells = 10) -> Text {
  described = description.parse(text)
  plastic = Mask(described.shapes, cells)
  holds = described.supports.flat_map(support => holding.holds(plastic, support))
  check_held(plastic, holds) catch refusal { return refusal.message() }
  "held"
}

fn bar(rest: Str) -> Text { verdict("solid rect 0,0 80,20\n{rest}") }

test "a part that can slide is refused" {
  expect bar(each("", "hold y along 0,0 80,0")) == "the part is free to slide left and right"
  expect bar("hold x along 0,0 0,20") == "the part is free to slide up and down"
}

test "a part that can spin is refused" {
  expect bar("hold at 10,5\nhold at 10,5") == "the part is free to spin about 10.0,5.0"
  expect bar("hold at 0,0\nhold x at 80,0\nhold y at 0,20")
    == "the part is free to spin about 0.0,0.0"
  expect bar("hold x along 0,20 80,20\nhold y along 30,0 30,9")
    == "the part is free to spin about 30.0,20.0"
}

test "level supports stay level where the plastic is above one and below the other" (level: u8) {
  y = 10.0 + F64(level) / 16.0
  zigzag = "solid polygon 0,{y} 30,{y} 30,0 80,0 80,{y} 50,{y} 50,40 0,40"
  expect verdict("{zigzag}\nhold at 5,{y}\nhold x along 60,{y} 75,{y}").contains("free to spin")
}

test "the usual ways to hold a beam are accepted" {
  expect bar("hold along 0,0 0,20") == "held"
  expect bar("hold at 0,0\nhold y at 80,0") == "held"
  expect bar("hold x along 0,0 0,20\nhold y at 40,0") == "held"
}

test "each piece has to be held by itself" {
  cut = "hole rect 40.1,-1 40.101,21\nhold along 0,0 0,20"
  second = "the part is in 2 pieces on this grid, and the one at 41.0,0.0"
  expect bar(cut) == "{second} is free to slide left and right"
  expect bar("{cut}\nhold at 80,0") == "{second} is free to spin about 80.0,0.0"
  expect bar("{cut}\nhold along 80,0 80,20") == "held"
}

test "a clamp on one face of a hairline cut doesn't hold the other" {
  cut = "hole rect 40,-1 40.1,21\nhold along 40.1,0 40.1,20"
  expect bar("{cut}\nhold along 80,0 80,20").contains("the one at 0.0,0.0 is free to slide")
  expect bar("{cut}\nhold along 0,0 0,20") == "held"
}

test "a piece that hangs by a corner is refused" {
  expect verdict("solid rect 0,0 40,40\nsolid rect 40,40 80,80\nhold along 0,0 40,0")
    .contains("is free")
}

fn wheel(rest: Str, cells: Cells) -> Text { verdict("solid circle 0,0 20\n{rest}", cells) }

test "a wheel on the floor can spin on its axle" {
  supports = "hold y along -30,-20 30,-20\nhold at 0,0"
  expect wheel(supports, 150) == "the part is free to spin about 0.00,0.00"
  expect wheel(supports, each(4..=20)) == "the part is free to spin about 0.0,0.0"
}

test "a line that touches at one point is a pin there" {
  pinned = "the part is free to spin about 0.0,-20.0"
  for ends in ["-30,-20 30,-20", "0,-20 30,-20", "-1,-20 1,-20", "100000,-20 -100000,-20"] {
    expect wheel("hold along {ends}", 20) == pinned
    expect verdict("solid polygon 0,-20 20,-16 0,20 -20,-16\nhold along {ends}", 20) == pinned
  }

  expect verdict("solid rect -20,-20 20,0\nhold along -20,-21 0,-20", 20) == pinned
}

test "a wheel is held by a line that cuts into it, or by one more point" {
  cells = each(4, 20, 40)
  expect wheel("hold along -30,-19.9 30,-19.9", cells) == "held"
  expect wheel("hold along -30,-20 30,-20\nhold at 0,0", cells) == "held"
  expect wheel("hold y along -30,-20 30,-20\nhold at 2,0", cells) == "held"
}

test "one line holds a part that rests on it at two points, however low the arch between" {
  for shapes in [
    "solid circle -3,20 20\nsolid circle 3,20 20",
    "solid polygon -20,0 0,0.1 20,0 40,5 -40,5",
    "solid polygon 0,-5 40,5 -40,5\nhole circle 0,-999.9 1000.1",
  ] {
    expect verdict("{shapes}\nhold along -50,0 50,0") == "held"
  }
}

test "a floor holds two pointed legs, though the grid blunts them" {
  stool = "solid polygon 0,20 7.3,0 20,20 60,20 71,0 80,20 40,30"
  expect verdict("{stool}\nhold along 0,0 80,0", each(4..=30)) == "held"
}

test "a floor or two pins hold legs that taper slowly to their points" {
  stool = "solid polygon 0,70 4,0 10,70 60,70 66,0 70,70 70,90 0,90"
  supports = each("hold along -10,0 80,0", "hold at 4,0\nhold at 66,0")
  expect verdict("{stool}\n{supports}", 150) == "held"
}

test "supports hold drawn legs at their tips, down to a taper of 5 degrees" (seed: u64) {
  var rng = random.new(seed)
  at = Frame.draw_level_or_slanted(edit rng)
  var stool = "solid {at.rect(-40.0, 50.0, 40.0, 70.0)}", pins = ""
  for x in [-20.0, 20.0] {
    (foot, half) = (x + between(edit rng, -12.0, 12.0), 2.75 * 4.0.pow(rng.float()))
    top = at.points([(x + half, 60.0), (x - half, 60.0)])
    point = at.point(foot, 0.0)
    tip: Text = match rng.below(3) {
      0 => point
      1 => "{point} round 0.002"
      else => at.points([(foot - 0.02, 0.0), (foot + 0.02, 0.0)])
    }

    stool.add("\nsolid polygon {top} {tip}")
    pins.add("\nhold at {point}")
  }

  // Rounded numbers may put a floor a little above or below the tips.
  level = F64(rng.below(2)) * between(edit rng, -0.1, 0.1)
  floor = "\nhold along {at.points([(-50.0, level), (50.0, level)])}"
  cells = 10 + rng.below(15)
  for supports in [pins, floor] { expect verdict(stool + supports, cells) == "held" }
}

test "a floor or two pins hold the cusps of an arch" {
  arch = "solid rect 0,0 80,50\nhole circle 40,0 40"
  supports = each("hold along -10,0 90,0", "hold at 0,0\nhold at 80,0")
  expect verdict("{arch}\n{supports}", each(4, 10, 25, 40)) == "held"
}

test "a wheel gets no hold from a rail on the other side of its line" {
  y = each(-20, 20)
  rail = "solid rect -40,{y} 40,{2 * y}\nhold along -40,{2 * y} 40,{2 * y}"
  expect wheel("{rail}\nhold y along -40,{y} 40,{y}\nhold at 0,0", 10)
    .ends_with("spin about 0.0,0.0")
}

// The plank sets the grid, so that the axle is at times just halfway between two corners of pixels.
test "a foot right below a pin has no leverage on it, wherever the grid falls" {
  x = F64(each(600..=640)) / 20.0
  rocker = "solid rect 0,10 80,20\nsolid circle {x},9.3 9.3\nhold y along -7.7,0 90,0"
  expect verdict("{rocker}\nhold at {x},15", 20).contains("free to spin")
  expect verdict("{rocker}\nhold at {x + 1.0},15", 20) == "held"
}

test "at any slant, a clamp holds a flat or sunken foot, or two feet, but not one point" (
  seed: u64,
) {
  var rng = random.new(seed)
  at = Frame.draw_level_or_slanted(edit rng)
  (cells, size) = (8 + rng.below(12), between(edit rng, 8.0, 15.0))
  var text = "solid {at.polygon([(-40.0, 7.0), (40.0, 7.0), (0.0, 40.0)])}"
  text.add("\nhold along {at.points([(-50.0, 0.0), (50.0, 0.0)])}")

  var points = 0
  for x in [-20.0, 20.0] {
    (shape, corners, radius, touches): (Str, List<(F64, F64)>, Text, Int) = match rng.below(4) {
      0 => ("circle", [(x, size)], "{size}", 1)
      1 => ("polygon", [(x, 0.0), (x + size, 2.0), (x, 25.0), (x - size, 2.0)], "", 1)
      2 => ("circle", [(x, size - 0.5)], "{size}", 2)
      else => ("polygon", [(x - size, 0.0), (x + size, 0.0), (x, 25.0)], "", 2)
    }

    text.add("\nsolid {shape} {at.points(corners)} {radius}")
    points += touches
    expect verdict(text, cells)
      .starts_with(if points > 1 { "held" } else { "the part is free to spin" })
  }
}

test "a disk that only rests on a rail is refused, even at the middle of a pixel" {
  expect bar("solid circle {each(40.0, 40.5)},35 15\nhold along 0,0 80,0")
    .contains("is in 2 pieces")
}

test "a disk that only lies in a round hole is refused" {
  ring = "solid circle 0,0 40\nhole circle 0,0 30\nhold along -9,-39 9,-39"
  expect verdict("{ring}\nsolid circle 0,-10 20", 30).contains("is in 2 pieces")
}
