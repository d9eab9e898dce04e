// Solves how a part stretches under its loads, and gives the stress at each pixel.
import vectors { vec2 }
import ./blank { are_blank, is_blank, is_blank_pair, is_blank_stress }
import ./contact { Contact }
import ./element { PixelStiffness, Stress }
import ./footprint { Share }
import ./grid { Cells, Pixel }
import ./holding { Hold }
import ./loading { Push }
import ./mask { Mask, full_coverage }
import ./mesh { Element, Mesh }
import ./outline { Point }
import ./part { Material, Part, Refusal, Support }
import ./rect { Rect }
import ./rigidity
import ./rollers
import ./solver { Block, System }
import ./thinness

// `movements` has each node's movement, times the part's modulus and thickness.
pub type Solution {
  pub readonly mask: Mask,
  mesh: Mesh,
  movements: List<Point>,
  material: Material,
  thickness: F64,
}

pub spec fn Solution.is_at_rest(self) -> Bool {
  every movement in @movements { is_blank_pair(movement) }
}

const too_slender = "the part is too slender, or too weakly held, to solve accurately"

// `shared` has the boxes of any designs that this part shares its grid with.
pub fn solve(part: Part, cells: Cells, shared: [Rect] = []) -> Solution {
  // No part is solved unless its own supports hold all of its plastic.
  claim if succeeds { rigidity.is_held(result.mask, holds_of(part, result.mask)) }

  // None is called loose because a support was overlooked.
  claim before rigidity.check_held(plastic, counted) { identical(counted, holds_of(part, plastic)) }

  claim if succeeds and part.is_unloaded() { result.is_at_rest() }

  mask = Mask(part.shapes, cells, shared)
  holds = holds_of(part, mask) catch refusal { fail explained(refusal, mask) }
  pushes = part.loads.map(load => loading.push(mask, load)) catch refusal {
    fail explained(refusal, mask)
  }

  rigidity.check_held(mask, holds) catch refusal { fail explained(refusal, mask) }

  mesh = Mesh(mask)
  system = equations(mask, mesh, part.material, holds, pushes)
  values = solver.solve(system) catch _ { fail Refusal { reason: too_slender } }
  movements = List.filled_by(mesh.total_nodes, node => vec2(values[2 * node], values[2 * node + 1]))
  solution = Solution { mask, mesh, movements, material: part.material, thickness: part.thickness }
  if not solution.is_balanced(holds, pushes) { fail Refusal { reason: too_slender } }
  solution
}

// A part may be loose, or out of a load's reach, only because of what the grid has left out.
fn explained(refusal: Refusal, mask: Mask) -> Refusal {
  if not thinness.is_too_thin(mask) { return refusal }
  Refusal { ..refusal, reason: "{refusal.reason}; some plastic is too thin for the grid" }
}

spec fn has_hold(holds: [Hold], support: Support, touch: Contact) -> Bool {
  any hold in holds {
    hold.contact == touch and hold.stops_x == support.stops_x and hold.stops_y == support.stops_y
  }
}

spec fn comes_from(hold: Hold, support: Support, mask: Mask) -> Bool {
  holding.holds(mask, support) returns own and any other in own { identical(other, hold) }
}

fn holds_of(part: Part, mask: Mask) -> List<Hold> {
  claim if succeeds {
    every support in rollers.joined(mask, part.supports) {
      every touch in contact.touching(mask, support.place) { has_hold(result, support, touch) }
    }
  }

  // Nothing holds a part but its own supports.
  claim if succeeds {
    every hold in result {
      any support in rollers.joined(mask, part.supports) { comes_from(hold, support, mask) }
    }
  }

  var holds = List<Hold>()
  for support in rollers.joined(mask, part.supports) { holds.append(holding.holds(mask, support)) }
  holds
}

fn equations(mask: Mask, mesh: Mesh, material: Material, holds: [Hold], pushes: [Push]) -> System {
  claim if every push in pushes { is_blank_pair(push.force) } { are_blank(result.forces) }

  var system = System { blocks: [], matrices: [], forces: List.filled(2 * mesh.total_nodes, 0.0) }

  // Elements with the same pixels share a matrix.
  stiffness = PixelStiffness(material.poissons_ratio)
  var patterns = Map<List<Int>, Int>()
  for index, cell in mesh.elements {
    bulks = mesh.bulks(mask, index)
    matrix = patterns.get_or_insert(bulks, system.matrices.size)
    if matrix == system.matrices.size {
      system.matrices.push(stiffness.of_cell(bulks.map(bulk => F64(bulk) / F64(full_coverage))))
    }

    system.blocks.push(block(cell, cell.nodes, matrix))
  }

  for hold in holds {
    spring = hold.spring else continue
    weights = node_weights(mesh, spring.footprint)
    system.blocks.push(
      block(touched(mesh, hold.contact.pixel), weights.keys(), system.matrices.size)
    )
    system.matrices.push(element.springs(weights.values(), stopped_ways(hold) * spring.stiffness))
  }

  for push in pushes {
    for node, weight in node_weights(mesh, push.footprint) {
      system.forces[2 * node] += push.force.x * weight
      system.forces[2 * node + 1] += push.force.y * weight
    }
  }

  system
}

fn block(cell: Element, nodes: [Int], matrix: Int) -> Block {
  unknowns = List.filled_by(2 * nodes.size, i => 2 * nodes[i / 2] + i % 2)
  Block { x: cell.corner.x, y: cell.corner.y, unknowns, matrix }
}

fn touched(mesh: Mesh, pixel: Pixel) -> Element {
  mesh.element_at(pixel) else panic("a force acts through plastic")
}

// Returns how much of each node's movement is felt over a footprint.
fn node_weights(mesh: Mesh, shares: [Share]) -> Map<Int, F64> {
  var weights = Map<Int, F64>()
  for share in shares {
    cell = touched(mesh, share.pixel)
    for i, node in cell.nodes {
      weights.get_or_insert(node, 0.0) += share.weight
        * element.weight(i, share.at - cell.corner.point())
    }
  }

  weights
}

fn stopped_ways(hold: Hold) -> Point {
  vec2(if hold.stops_x { 1.0 } else { 0.0 }, if hold.stops_y { 1.0 } else { 0.0 })
}

// Whether the supports push back as hard as the loads push, and twist back as hard as they twist.
// They don't if rounding has swamped the answer.
fn Solution.is_balanced(self, holds: [Hold], pushes: [Push]) -> Bool {
  area = @mask.grid
  middle = area.to_pixels(@mask.bounds.middle())
  var force = vec2(0.0, 0.0), moment = 0.0
  for push in pushes + holds.filter_map(hold => @reaction(hold)) {
    force += push.force
    moment += (footprint.center(push.footprint) - middle).cross(push.force) * area.pixel_mm
  }

  allowed = 0.01 * pushes.sum(push => push.force.length()) + 1e-12
  force.length() <= allowed and moment.abs() <= allowed * @mask.bounds.longer_side() / 2.0
}

fn Solution.reaction(self, hold: Hold) -> Push? {
  spring = try hold.spring
  var force = vec2(0.0, 0.0)
  for node, weight in node_weights(@mesh, spring.footprint) {
    force -= @movements[node].times(stopped_ways(hold) * spring.stiffness) * weight
  }

  Push { footprint: spring.footprint, force }
}

fn Solution.movement(self, cell: Element, corner: Pixel) -> Point {
  var total = vec2(0.0, 0.0)
  for i, node in cell.nodes {
    total += @movements[node] * element.weight(i, cell.locate(corner))
  }

  total
}

pub fn Solution.largest_movement_mm(self) -> F64 {
  var largest = 0.0
  for index in 0..@mask.grid.size() {
    pixel = @mask.grid.pixel(index)
    cell = @mesh.element_at(pixel) else continue
    largest = max(largest, @movement(cell, pixel).length())
  }

  largest / (@material.youngs_modulus * @thickness)
}

pub fn Solution.has_plastic(self, pixel: Pixel) -> Bool { @mesh.element_at(pixel) is not none }

// Returns the stress at a pixel's center, in MPa. Air has none.
pub fn Solution.stress(self, pixel: Pixel) -> Stress {
  claim if @is_at_rest() { is_blank_stress(result) }
  claim if not @has_plastic(pixel) { result.von_mises() == 0.0 }

  cell = @mesh.element_at(pixel) else return element.no_stress
  center = cell.locate(pixel) + vec2(0.5, 0.5)
  var total = element.no_stress
  for i, node in cell.nodes {
    total += element.stress_from(i, @movements[node], center, @material.poissons_ratio)
  }

  total / (@mask.grid.pixel_mm * @thickness)
}

// Returns how many bands of sodium light a stress makes. This is the stress-optic law.
pub fn Solution.band_count(self, stress: Stress) -> F64 {
  claim if is_blank_stress(stress) { is_blank(result) }

  stress.principal_difference() * @thickness / @material.fringe_value
}
