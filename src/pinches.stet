// Finds where plastic touches plastic at just a point, which mustn't join the two.
import ./boundary { Boundary, key_of }
import ./corners { has_sharp_inside_corner, wedges_of_air }
import ./outline { Point }
import ./part { Shape, sides_of }
import ./side { meetings, same_place_mm }
import ./vicinity { Vicinity }

// Returns each point where sides meet, once, but for where one only leads on to the next.
pub fn junctions(shapes: [Shape]) -> List<Point> {
  sides = sides_of(shapes)
  var found = List<Point>(), seen = Set<(u64, u64)>()
  for index, earlier in sides {
    for gap, later in sides[index + 1..] {
      for point in meetings(earlier, later) {
        is_joint = gap == 0
          and (point - earlier.to).length() + (point - later.from).length() <= same_place_mm
        if is_joint or seen.has(key_of(point)) { continue }

        seen.add(key_of(point))
        found.push(point)
      }
    }
  }

  found
}

// Whether plastic touches plastic at just this point, with air on both sides.
pub fn is_pinched(shapes: [Shape], point: Point) -> Bool {
  wedges_of_air(edge_at(shapes, point), point).size > 1
}

// Whether round plastic lies in a round hollow, and touches it at just a point.
pub fn has_nested_pinch(shapes: [Shape]) -> Bool {
  arcs = sides_of(shapes).filter(whole => not whole.is_straight())
  arcs.any(outer => arcs.any(inner => {
    play = outer.radius() - inner.radius()
    play > same_place_mm
      and ((outer.center() - inner.center()).length() - play).abs() <= same_place_mm
      and meetings(outer, inner).any(point => {
        is_pinched(shapes, point) and has_sharp_inside_corner(edge_at(shapes, point))
      })
  }))
}

fn edge_at(shapes: [Shape], point: Point) -> Boundary { Boundary(shapes, Vicinity(point, 0.0)) }
