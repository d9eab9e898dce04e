// Joins a part's cells together at their nodes.
//
// Each separate patch of plastic in a cell is an element of its own, and two elements share nodes
// only where their plastic meets. So no force crosses a slit, even one that's thinner than a cell.
import graph
import vectors { vec2 }
import ./element { node_count }
import ./grid { Pixel, pixels_per_cell }
import ./mask { Mask, Patches }
import ./outline { Point }

// `corner` is the bottom left of its cell.
pub data Element { corner: Pixel, nodes: [Int; node_count] }

pub type Mesh {
  patches: Patches,
  pub readonly elements: List<Element>,
  pub readonly total_nodes: Int,
}

pub fn Mesh.new(mask: Mask) -> Mesh {
  patches = mask.patches(pixels_per_cell)

  // Every element starts with nine nodes of its own. Neighbors have six in common.
  var same = graph.UnionFind.new()
  for index in 0..mask.grid.size() {
    pixel = mask.grid.pixel(index)
    here = patches.at(pixel) else continue
    if patches.at(pixel.moved(1, 0)) is some(right) and right != here {
      for node in [0, 1, 3, 4, 6, 7] { _ = same.union(slot(here, node + 1), slot(right, node)) }
    }

    if patches.at(pixel.moved(0, 1)) is some(above) and above != here {
      for node in 0..6 { _ = same.union(slot(here, node + 3), slot(above, node)) }
    }
  }

  var numbers = Map<Int, Int>(), elements = List<Element>()
  for patch, seed in patches.seeds {
    var nodes = [0; node_count]
    for node in 0..node_count {
      unused = numbers.size
      nodes[node] = numbers.get_or_insert(same.find(slot(patch, node)), unused)
    }

    corner = seed.moved(-(seed.x % pixels_per_cell), -(seed.y % pixels_per_cell))
    elements.push(Element { corner, nodes })
  }

  Mesh { patches, elements, total_nodes: numbers.size }
}

fn slot(patch: Int, node: Int) -> Size { patch * node_count + node }

pub fn Mesh.element_at(self, pixel: Pixel) -> Element? { @elements[try @patches.at(pixel)] }

// Returns the bulk that an element has in each pixel of its cell, row by row from the bottom.
pub fn Mesh.bulks(self, mask: Mask, index: Int) -> List<Int> {
  corner = @elements[index].corner
  List.filled_by(pixels_per_cell * pixels_per_cell, i => {
    pixel = corner.moved(i % pixels_per_cell, i / pixels_per_cell)
    if @patches.at(pixel) == index { mask.bulk(pixel) } else { 0 }
  })
}

// Returns where a pixel's corner is within this element's cell.
pub fn Element.locate(self, corner: Pixel) -> Point {
  vec2(F64(corner.x - @corner.x), F64(corner.y - @corner.y))
}
