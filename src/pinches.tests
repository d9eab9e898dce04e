import ./description

type Mark = Int where 0 <= it <= 3

test "each junction is found once, however many shapes meet there" (corners: [(Mark, Mark); 8]) {
  text =
    corners.map(((x, y)) => "solid rect {x},{y} {x + 2},{y + 2}\nsolid circle {x},{y} 1").join("\n")
  found = junctions(description.parse(text).shapes)
  for i, point in found {
    expect found[..i].all(other => (other - point).length() > 1e-12)
  }
}
