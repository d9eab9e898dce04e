// Joins rollers that cover a whole side together, so that they serve as one line does.
//
// Judged alone, each would seem to stop partway along the side, and so would make false stress.
//
// Joining doesn't decide whether the line gets a rail (rail.stet), and the two tests have to
// differ. This one follows README.md's promise about the part as it's described, so one covered
// side is enough, even if it ends in a rounded corner or the line stops partway along the next.
// Such a line has a real peak at its end and gets no rail, just as if it had been typed as one.
import graph
import vectors { vec2 }
import ./contact
import ./grid { Pixel }
import ./ground { Ground }
import ./line { snapped }
import ./mask { Mask }
import ./outline { Axis, Point, with_axis_first }
import ./part { Place, Support }
import ./side { Side, meetings }

spec fn is_line_for_roller(acting: Support, described: Support) -> Bool {
  acting.place is :along(_, _)
    and described.stops_x != described.stops_y
    and acting.stops_x == described.stops_x
    and acting.stops_y == described.stops_y
}

spec fn stands_for(acting: Support, described: Support) -> Bool {
  identical(acting, described) or is_line_for_roller(acting, described)
}

// Returns the supports as they act. A joined line takes the place of the first that went into it.
pub fn joined(mask: Mask, supports: [Support]) -> List<Support> {
  // No support is made up or lost, and none but a roller is changed.
  claim every acting in result {
    any described in supports { stands_for(acting, described) }
  }

  claim every described in supports {
    any acting in result { stands_for(acting, described) }
  }

  places = joined_places(mask, supports)
  var found = List<Support>()
  for index, support in supports {
    if support.rolling_axis() is not none and places.get(index) is some(line) {
      whole = Support { ..support, place: line }
      if not found.any(earlier => earlier == Support { ..whole, line: earlier.line }) {
        found.push(whole)
      }
    } else {
      found.push(support)
    }
  }

  found
}

// A roller at a point, or a line of them that runs the way that they roll. `index` is its position
// among the supports, and `meant` is where the allowance puts it.
data Track { index: Int, axis: Axis, typed: Side, meant: Side, touched: Set<Pixel> }

// Returns the one line that each support is joined into, by its position, for those that are.
fn joined_places(mask: Mask, supports: [Support]) -> Map<Int, Place> {
  var places = Map<Int, Place>()
  for group in meeting_groups(tracks_of(mask, supports)) {
    if group.size > 1 and one_line(mask, group) is some(line) {
      for track in group { places[track.index] = line }
    }
  }

  places
}

fn tracks_of(mask: Mask, supports: [Support]) -> List<Track> {
  var tracks = List<Track>()
  for index, support in supports {
    axis = support.rolling_axis() else continue
    (typed, meant) = (support.place.as_typed(), snapped(mask, support.place))
    if with_axis_first(meant.to - meant.from, axis).y.abs() <= mask.grid.pixel_mm {
      tracks.push(Track { index, axis, typed, meant, touched: touched_by(mask, support.place) })
    }
  }

  tracks
}

fn touched_by(mask: Mask, place: Place) -> Set<Pixel> {
  Set.of(contact.touching(mask, place).map(touch => touch.pixel))
}

fn meeting_groups(tracks: [Track]) -> List<List<Track>> {
  var same = graph.UnionFind.new()
  for i, track in tracks {
    for j, earlier in tracks[..i] {
      if track.meets(earlier) { _ = same.union(i, j) }
    }
  }

  var groups = Map<Int, List<Track>>()
  for i, track in tracks { groups.get_or_insert(same.find(i), []).push(track) }
  groups.values()
}

// The allowance can part lines that meet as they're typed, since it leaves a short one behind.
fn Track.meets(self, other: Track) -> Bool {
  @axis == other.axis
    and (not meetings(@typed, other.typed).is_empty() or @touched.has_any(other.touched))
}

// Returns the line that spans them all, if it covers a whole side and does the work of each.
fn one_line(mask: Mask, group: [Track]) -> Place? {
  longest = try group.max_by(track => track.touched.size)
  var ends = List<Point>()
  for track in group {
    (from, to) = (longest.abreast_of(track.meant.from), longest.abreast_of(track.meant.to))
    ends.extend([from, to])

    // A line that's all beyond the plastic is a mistake, which joining would hide.
    if track.touched.is_empty() and touched_by(mask, :along(from, to)).is_empty() { return none }
  }

  ends.sort_by(end => with_axis_first(end, longest.axis).x)
  line = Place.along(ends[0], ends[ends.size - 1])

  // The allowance may have put one of them on another edge, which this line would miss.
  held = Set.of(touched_by(mask, line).map(pixel => pixel.along(longest.axis)))
  holds_all = group.all(track => track.touched.all(pixel => held.has(pixel.along(track.axis))))
  ground = Ground(mask.shapes, snapped(mask, line), mask.grid.pixel_mm)
  if holds_all and ground.covers_a_side(mask.grid.pixel_mm) { line } else { none }
}

// Moves a point squarely across, until it's in line with this track.
fn Track.abreast_of(self, point: Point) -> Point {
  level = with_axis_first(@meant.from + @meant.to, @axis).y / 2.0
  with_axis_first(vec2(with_axis_first(point, @axis).x, level), @axis)
}
