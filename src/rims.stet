// Sorts the whole edge into rims, each of which goes around one piece, or around a hole in one.
import graph
import math { tau }
import ./corners { Spoke }
import ./side { Side, same_place_mm }

pub fn rims_of(edge: [Side]) -> List<List<Side>> {
  var same = graph.UnionFind.new()
  for index, stretch in edge {
    // Where pieces touch at a point, the first way clockwise stays on the same one.
    back = Spoke(stretch.reversed(), arrives: true).bearing
    var ways = List<(F64, Int)>()
    for next, other in edge {
      if (other.from - stretch.to).length() > same_place_mm { continue }

      turn = back - Spoke(other, arrives: false).bearing
      ways.push((if turn < 0.0 { turn + tau } else { turn }, next))
    }

    if ways.min_by(way => way.0) is some((_, next)) { _ = same.union(index, next) }
  }

  var found = Map<Int, List<Side>>()
  for index, stretch in edge { found.get_or_insert(same.find(index), []).push(stretch) }
  found.values()
}
