// Joins rollers that cover a whole side together, so that they serve as one line does.
//
// Judged alone, each would seem to stop partway along the side, and so would make false stress.
//
// Joining doesn't decide whether the line gets a rail (rail.stet), and the two tests have to
// differ. This one follows README.md's promise about the part as it's described, so one covered
// side is enough, even if it ends in a rounded corner or the line stops partway along the next.
// A rail would hide the real peak there, so the joined line is judged as if it were typed as one.
part proofs/rollers

import graph
import vectors { vec2 }
import ./contact
import ./grid { Pixel }
import ./ground { Ground }
import ./line { snapped }
import ./mask { Mask }
import ./outline { Axis, Point, with_axis_first }
import ./part { Place, Support }
import ./roller_terms { is_joined_line, stands_for }
import ./side { Side, meetings }

// Returns the supports as they act. A joined line takes the place of the first that went into it.
pub fn joined(mask: Mask, supports: [Support]) -> List<Support> {
  // No support is made up or lost. Only a roller can change, by joining those that it meets.
  claim every acting in result {
    any index in 0..supports.size { stands_for(acting, mask, supports, index) }
  }

  claim every index in 0..supports.size {
    any acting in result { stands_for(acting, mask, supports, index) }
  }

  places = joined_places(mask, supports)
  var found = List<Support>()
  for index, support in supports {
    invariant every done in 0..index {
      any acting in found { stands_for(acting, mask, supports, done) }
    }

    if support.rolling_axis() is not none and places.get(index) is some(line) {
      whole = Support { ..support, place: line }
      prove every earlier in found {
        if earlier.place == line { is_joined_line(earlier.place, mask, supports, index) }
      } by {
        roller_terms.equal_lines_serve_alike(earlier.place, line, mask, supports, index)
      }

      if not found.any(earlier => earlier == Support { ..whole, line: earlier.line }) {
        found.push(whole)
      }
    } else {
      found.push(support)
    }
  }

  found
}

// A roller at a point, or a line of them that runs the way that they roll. `index` is its position
// among the supports, and `meant` is where the allowance puts it.
data Track { index: Int, axis: Axis, typed: Side, meant: Side, touched: Set<Pixel> }

// Returns the one line that each support is joined into, by its position, for those that are.
fn joined_places(mask: Mask, supports: [Support]) -> Map<Int, Place> {
  claim every index, line in result { is_joined_line(line, mask, supports, index) }

  var places = Map<Int, Place>()
  for group in meeting_groups(mask, supports) {
    if group.size > 1 and one_line(mask, group) is some(line) {
      proof span_is_joined_line(line, group, mask, supports)
      for track in group { places[track.index] = line }
    }
  }

  places
}

fn tracks_of(mask: Mask, supports: [Support]) -> List<Track> {
  claim every track in result { track.is_from(mask, supports) }

  var tracks = List<Track>()
  for index, support in supports {
    axis = support.rolling_axis() else continue
    (typed, meant) = (support.place.as_typed(), snapped(mask, support.place))
    if with_axis_first(meant.to - meant.from, axis).y.abs() <= mask.grid.pixel_mm {
      tracks.push(Track { index, axis, typed, meant, touched: touched_by(mask, support.place) })
    }
  }

  tracks
}

fn touched_by(mask: Mask, place: Place) -> Set<Pixel> {
  Set.of(contact.touching(mask, place).map(touch => touch.pixel))
}

fn meeting_groups(mask: Mask, supports: [Support]) -> List<List<Track>> {
  claim every group in result { is_group(group, mask, supports) }

  tracks = tracks_of(mask, supports)
  var same = graph.UnionFind.new()
  for i, track in tracks {
    for j, earlier in tracks[..i] {
      invariant are_sets_linked(same, tracks, mask, supports)

      if track.meets(earlier) { _ = same.union(i, j) }
    }
  }

  var groups = Map<Int, List<Track>>()
  for i, track in tracks {
    invariant are_sets_linked(same, tracks, mask, supports)
    invariant every root, group in groups {
      0 <= root < tracks.size and every member in group {
        member.is_from(mask, supports) and member.goes_with(tracks[root], mask, supports)
      }
    }

    groups.get_or_insert(same.find(i), []).push(track)
  }

  groups.values()
}

// The allowance can part lines that meet as they're typed, since it leaves a short one behind.
fn Track.meets(self, other: Track) -> Bool {
  @axis == other.axis
    and (not meetings(@typed, other.typed).is_empty() or @touched.has_any(other.touched))
}

// Returns the line that spans them all, if it covers a whole side and does the work of each.
fn one_line(mask: Mask, group: [Track]) -> Place? {
  claim if result is some(line) { is_span_of(group, line) }

  longest = try group.max_by(track => track.touched.size)
  for track in group {
    // A line that's all beyond the plastic is a mistake, which joining would hide.
    moved = Place.along(longest.abreast_of(track.meant.from), longest.abreast_of(track.meant.to))
    if track.touched.is_empty() and touched_by(mask, moved).is_empty() { return none }
  }

  (from, to) = longest.span(group)
  line = Place.along(from, to)

  // The allowance may have put one of them on another edge, which this line would miss.
  held = Set.of(touched_by(mask, line).map(pixel => pixel.along(longest.axis)))
  holds_all = group.all(track => track.touched.all(pixel => held.has(pixel.along(track.axis))))
  ground = Ground(mask.shapes, snapped(mask, line), mask.grid.pixel_mm)
  if holds_all and ground.covers_a_side(mask.grid.pixel_mm) { line } else { none }
}

// Returns the ends that this track would have, if it were stretched to span the group.
fn Track.span(self, group: [Track]) -> (Point, Point) {
  claim @is_span(result.0, result.1, group)

  ends = group.map(track => track.meant.from) + group.map(track => track.meant.to)
  first = ends.min_by(end => @position_of(end)) else panic("a group has a track")
  last = ends.max_by(end => @position_of(end)) else panic("a group has a track")
  (@abreast_of(first), @abreast_of(last))
}

fn Track.position_of(self, point: Point) -> F64 { with_axis_first(point, @axis).x }

// Moves a point squarely across, until it's in line with this track.
fn Track.abreast_of(self, point: Point) -> Point {
  level = with_axis_first(@meant.from + @meant.to, @axis).y / 2.0
  with_axis_first(vec2(@position_of(point), level), @axis)
}
