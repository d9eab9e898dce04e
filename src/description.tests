const every_statement = """
  title A   test piece  # with a comment
  material epoxy
  thickness 4.5

  solid polygon 0,0 40,0 40,20 round 3 0,20
  hole circle 20,10 4
  hole rect 5,5 9,9 round 1
  hold along 0,0 0,20
  hold y at 40,0
  load 3,-50 at 30,20
  """

fn mistake(text: Str) -> Text {
  _ = parse(text) catch refusal { return refusal.message() }
  "no mistake"
}

test "every statement is read" {
  described = parse(every_statement)
  expect described.title == "A test piece"
  expect described.material == :epoxy and described.thickness == 4.5
  expect described.shapes.map(shape => (shape.line, shape.is_solid))
    == [(5, true), (6, false), (7, false)]
  expect described.shapes[1].outline == outline.circle(vec2(20.0, 10.0), 4.0)
  expect described.shapes[2].outline == outline.rectangle(vec2(5.0, 5.0), vec2(9.0, 9.0), 1.0)
  expect described.supports == [
    Support {
      line: 8,
      place: :along(vec2(0.0, 0.0), vec2(0.0, 20.0)),
      stops_x: true,
      stops_y: true,
    },
    Support { line: 9, place: :at(vec2(40.0, 0.0)), stops_x: false, stops_y: true },
  ]
  expect described.loads
    == [Load { line: 10, place: :at(vec2(30.0, 20.0)), force: vec2(3.0, -50.0) }]
}

test "a file from Windows is read" {
  expect parse("\u{feff}thickness 3\r\nmaterial acrylic\r\n").thickness == 3.0
}

test "a mistake is pointed out by its line" {
  expect mistake("\nsolid blob") == "line 2: expected rect, circle or polygon, but found 'blob'"
  expect mistake("thickness 0") == "line 1: expected a thickness from 0.01 to 1000, but found '0'"
  expect mistake("thickness nan") == "line 1: expected a thickness, but found 'nan'"
  expect mistake("thickness 3 mm") == "line 1: expected the end of the line, but found 'mm'"
  expect mistake("thickness 3\nthickness 4") == "line 2: the thickness is given twice"
  expect mistake("material oak")
    == "line 1: expected one of polycarbonate, epoxy, acrylic, but found 'oak'"
  expect mistake("hold x y at 0,0") == "line 1: expected 'at' or 'along', but found 'y'"
  expect mistake("hold at 1, 2")
    == "line 1: expected a pair such as 10,-20 with no space in it, but found '1,'"
  expect mistake("solid polygon 0,0 1,1")
    == "line 1: expected a pair such as 10,-20, but the line ends"
  expect mistake("solid rect 0,0 0,5") == "line 1: the side after corner 1 has no length"
  expect mistake("solid rect 0,0 9,5 round 3")
    == "line 1: the side after corner 2 is too short for that rounding"
}

test "damage is refused on the line where it is" (position: u16, new_byte: u8) {
  var damaged = copy every_statement.bytes
  at = Int(position) % damaged.size
  line = damaged[..at].count(byte => byte == '\n') + 1
  damaged[at] = new_byte
  _ = parse(damaged.utf8_lossy()) catch refusal {
    expect refusal.line == line or (new_byte == '\n' and refusal.line == line + 1)
    return
  }
}

type Pick = Int where 0 <= it <= 6

test "a title has every word before a # that's by itself" (picks: List<Pick>) {
  words = ["#1"] + picks.map(pick => ["oak", "#", "#2", "C#", "a#b", "##", "title"][pick])
  kept = words[..(words.find("#") else words.size)]
  for space in [" ", "\t"] {
    expect parse("{space}title{space}{words.join(space)}").title == kept.join(" ")
  }
}

test "outside a title, any # starts a comment" {
  expect parse("#title A\nthickness 3#mm\nmaterial epoxy #2")
    == Part { thickness: 3.0, material: :epoxy }
  expect mistake(each("title # none", "title#2")) == "line 1: expected a title, but the line ends"
}
