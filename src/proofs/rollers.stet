// The steps that lead from tracks to the terms of roller_terms.stet.
part of rollers

spec fn Track.is_from(self, mask: Mask, supports: [Support]) -> Bool {
  roller = supports.get(@index) else return false
  roller.stops_x == (@axis is :y)
    and roller.stops_y == (@axis is :x)
    and identical(@typed, roller.place.as_typed())
    and identical(@meant, snapped(mask, roller.place))
    and every pixel in @touched {
      any touch in contact.touching(mask, roller.place) { touch.pixel == pixel }
    }
}

spec fn Track.goes_with(self, other: Track, mask: Mask, supports: [Support]) -> Bool {
  @axis == other.axis and roller_terms.are_linked(mask, supports, @index, other.index)
}

spec fn are_sets_linked(
  same: graph.UnionFind,
  tracks: [Track],
  mask: Mask,
  supports: [Support],
) -> Bool {
  every i in 0..tracks.size {
    root = same.smallest_in_set(i)
    0 <= root <= i and tracks[i].goes_with(tracks[root], mask, supports)
  }
}

spec fn is_group(tracks: [Track], mask: Mask, supports: [Support]) -> Bool {
  every a in tracks {
    a.is_from(mask, supports) and every b in tracks { a.goes_with(b, mask, supports) }
  }
}

spec fn Track.is_abreast_of_one(self, end: Point, group: [Track]) -> Bool {
  any track in group {
    identical(end, @abreast_of(track.meant.from)) or identical(end, @abreast_of(track.meant.to))
  }
}

spec fn Track.is_span(self, from: Point, to: Point, group: [Track]) -> Bool {
  @is_abreast_of_one(from, group) and @is_abreast_of_one(to, group) and every track in group {
    every end in [track.meant.from, track.meant.to] {
      not (@position_of(end) < @position_of(from) or @position_of(end) > @position_of(to))
    }
  }
}

spec fn is_span_of(group: [Track], line: Place) -> Bool {
  line is :along(from, to) and any track in group { track.is_span(from, to, group) }
}

proof fn span_is_joined_line(line: Place, group: [Track], mask: Mask, supports: [Support]) {
  require is_group(group, mask, supports) and is_span_of(group, line)

  claim every track in group { is_joined_line(line, mask, supports, track.index) }

  if line is :along(from, to)
      and group.first_where(track => track.is_span(from, to, group)) is some(longest) {
    prove roller_terms.is_in_line(from, mask, supports[longest.index])
    prove roller_terms.is_in_line(to, mask, supports[longest.index])
    prove any track in group {
      roller_terms.is_abreast_of_an_end(from, mask, supports[track.index])
    }

    prove any track in group {
      roller_terms.is_abreast_of_an_end(to, mask, supports[track.index])
    }

    prove every track in group { roller_terms.spans(from, to, mask, supports[track.index]) }
  }
}
