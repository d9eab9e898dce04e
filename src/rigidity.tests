import ./description

fn verdict(text: Str) -> Text {
  described = description.parse(text)
  plastic = Mask(described.shapes, 10)
  holds = described.supports.flat_map(support => contact.holds(plastic, support))
  check_held(plastic, holds) catch refusal { return refusal.message() }
  "held"
}

fn bar(rest: Str) -> Text { verdict("solid rect 0,0 80,20\n{rest}") }

test "a part that can slide is refused" {
  expect bar(each("", "hold y along 0,0 80,0")) == "the part is free to slide left and right"
  expect bar("hold x along 0,0 0,20") == "the part is free to slide up and down"
}

test "a part that can spin is refused" {
  expect bar("hold at 10,5\nhold at 10,5") == "the part is free to spin about 10.0,5.0"
  expect bar("hold at 0,0\nhold x at 80,0\nhold y at 0,20")
    == "the part is free to spin about 0.0,0.0"
  expect bar("hold x along 0,20 80,20\nhold y along 30,0 30,9")
    == "the part is free to spin about 30.0,20.0"
}

test "level supports stay level where the plastic is above one and below the other" (level: u8) {
  y = 10.0 + F64(level) / 16.0
  zigzag = "solid polygon 0,{y} 30,{y} 30,0 80,0 80,{y} 50,{y} 50,40 0,40"
  expect verdict("{zigzag}\nhold at 5,{y}\nhold x along 60,{y} 75,{y}").contains("free to spin")
}

test "the usual ways to hold a beam are accepted" {
  expect bar("hold along 0,0 0,20") == "held"
  expect bar("hold at 0,0\nhold y at 80,0") == "held"
  expect bar("hold x along 0,0 0,20\nhold y at 40,0") == "held"
}

test "each piece has to be held by itself" {
  cut = "hole rect 40.1,-1 40.101,21\nhold along 0,0 0,20"
  second = "the part is in 2 pieces on this grid, and the one at 41.0,0.0"
  expect bar(cut) == "{second} is free to slide left and right"
  expect bar("{cut}\nhold at 80,0") == "{second} is free to spin about 80.0,0.0"
  expect bar("{cut}\nhold along 80,0 80,20") == "held"
}

test "a piece that hangs by a corner is refused" {
  expect verdict("solid rect 0,0 40,40\nsolid rect 40,40 80,80\nhold along 0,0 40,0")
    .contains("is free")
}
