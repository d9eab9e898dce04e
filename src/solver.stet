// Solves a symmetric, positive definite system that's a sum of small blocks laid out on a plane.
//
// This is Cholesky's method with nested dissection. The blocks are halved again and again, and each
// half eliminates the unknowns that only it uses. Unlike an iterative method, it isn't slowed by
// slender legs or by cells with only a sliver of plastic.
import math
import parallel
import ./blank { are_blank, is_blank }

// A symmetric matrix. Row i has columns 0 to i.
pub type Triangle = List<List<F64>>

pub fn zeros(size: Int) -> Triangle { List.filled_by(size, i => List.filled(i + 1, 0.0)) }

// `matrix` is a position in the system's matrices, since most blocks are alike. `x` and `y` only
// affect speed: blocks that share unknowns should be near each other.
pub data Block { x: Int, y: Int, unknowns: List<Int>, matrix: Int }

// There's a force for each unknown.
pub data System { blocks: List<Block>, matrices: List<Triangle>, forces: List<F64> }

pub data Singular {}

pub fn solve(system: System) -> List<F64> {
  // With no force, nothing moves.
  claim if succeeds and are_blank(system.forces) { are_blank(result) }

  var uses = List.filled(system.forces.size, 0)
  for block in system.blocks {
    for unknown in block.unknowns { uses[unknown] += 1 }
  }

  if uses.has(0) { fail Singular {} }

  whole = reduce(system, uses, List.filled_by(system.blocks.size, i => i)) else fail Singular {}
  var values = List.filled(system.forces.size, 0.0)
  for step in reverse whole.steps { step.substitute(edit values) }
  values
}

// Some blocks, reduced to the unknowns that they share with the rest. `uses` counts how many of
// these blocks use each of those, and `steps` can recover the unknowns that are gone.
type Region {
  unknowns: List<Int>,
  uses: List<Int>,
  matrix: Triangle,
  forces: List<F64>,
  steps: List<Step>,
}

// The columns of the Cholesky factor for the first `forces.size` of `unknowns`.
type Step { unknowns: List<Int>, factor: List<List<F64>>, forces: List<F64> }

spec fn Region.is_unloaded(self) -> Bool {
  are_blank(@forces) and every step in @steps { are_blank(step.forces) }
}

const blocks_in_a_leaf = 16

// Returns none if it's singular. A proof can't follow a parallel call that may fail.
fn reduce(system: System, all_uses: [Int], members: [Int]) -> Region? {
  claim if result is some(region) and are_blank(system.forces) { region.is_unloaded() }

  (low, high) = halves(system.blocks, members)
  var parts = List<Region>()
  if members.size <= blocks_in_a_leaf or high.is_empty() {
    parts = members.map(member => region_of(system, system.blocks[member]))
  } else {
    reduced = parallel.map([low, high], half => reduce(system, all_uses, half))

    for half in take reduced {
      invariant if are_blank(system.forces) {
        every region in parts { region.is_unloaded() }
      }

      parts.push(try half)
    }
  }

  join(system, all_uses, parts) catch _ { none }
}

// Cuts across the longer side, which keeps the seam short.
fn halves(blocks: [Block], members: [Int]) -> (List<Int>, List<Int>) {
  (left, right) = extent(members.map(member => blocks[member].x))
  (bottom, top) = extent(members.map(member => blocks[member].y))
  var low = List<Int>(), high = List<Int>()
  for member in members {
    block = blocks[member]
    is_low = if right - left >= top - bottom {
      2 * block.x <= left + right
    } else {
      2 * block.y <= bottom + top
    }

    if is_low { low.push(member) } else { high.push(member) }
  }

  (low, high)
}

fn extent(numbers: [Int]) -> (Int, Int) { (numbers.min() else 0, numbers.max() else 0) }

fn region_of(system: System, block: Block) -> Region {
  claim result.is_unloaded()

  size = block.unknowns.size
  Region {
    unknowns: block.unknowns,
    uses: List.filled(size, 1),
    matrix: system.matrices[block.matrix],
    forces: List.filled(size, 0.0),
    steps: [],
  }
}

// Adds the parts together, and eliminates each unknown that no other block uses.
fn join(system: System, all_uses: [Int], take parts: List<Region>) -> Region {
  spec is_unloaded = are_blank(system.forces) and every region in old parts { region.is_unloaded() }
  claim if succeeds and is_unloaded { result.is_unloaded() }

  var uses = Map<Int, Int>()
  for region in parts {
    for i, unknown in region.unknowns { uses.get_or_insert(unknown, 0) += region.uses[i] }
  }

  var inner = List<Int>(), outer = List<Int>(), outer_uses = List<Int>()
  for unknown, count in uses {
    if count == all_uses[unknown] {
      inner.push(unknown)
    } else {
      outer.push(unknown)
      outer_uses.push(count)
    }
  }

  unknowns = inner + outer
  rows = Map.of_pairs(List.filled_by(unknowns.size, row => (unknowns[row], row)))
  var matrix = zeros(unknowns.size), steps = List<Step>()
  var forces = inner.map(unknown => system.forces[unknown]) + List.filled(outer.size, 0.0)
  for region in take parts {
    invariant if is_unloaded {
      are_blank(forces) and every step in steps { are_blank(step.forces) }
    }

    at = region.unknowns.map(unknown => rows.get(unknown) else panic("each unknown has a row"))
    for i, row in region.matrix {
      forces[at[i]] += region.forces[i]
      for j, entry in row { matrix[max(at[i], at[j])][min(at[i], at[j])] += entry }
    }

    steps.append(take region.steps)
  }

  count = inner.size
  eliminate(edit matrix, edit forces, count)
  steps.push(Step {
    unknowns,
    factor: matrix.map(row => copy row.first_items(count)),
    forces: forces[..count],
  })

  Region {
    unknowns: outer,
    uses: outer_uses,
    matrix: matrix[count..].map(row => copy row[count..]),
    forces: forces[count..],
    steps,
  }
}

// Turns the first `count` columns into the Cholesky factor's, and the rest into the system that
// remains for the other unknowns.
simd fn eliminate(edit matrix: Triangle, edit forces: [F64], count: Int) {
  claim if are_blank(old forces) { are_blank(forces) }

  for i in 0..matrix.size {
    invariant if are_blank(old forces) { are_blank(forces) }

    var row = replace(edit matrix[i], [])
    for j in 0..i {
      above = matrix[j]
      known = min(j, count)
      row[j] -= math.dot(row[..known], above[..known])
      if j < count { row[j] /= above[j] }
    }

    done = min(i, count)
    row[i] -= math.dot(row[..done], row[..done])
    forces[i] -= passed_on(row[..done], forces[..done])
    if i < count {
      if not (row[i] > 0.0) { fail Singular {} }
      row[i] = row[i].sqrt()
      forces[i] /= row[i]
    }

    matrix[i] = row
  }
}

// The test changes no answer. It's here because the prover can't follow zeros through `math.dot`.
inline fn passed_on(row: [F64], forces: [F64]) -> F64 {
  claim if are_blank(forces) { is_blank(result) }

  if forces.any(force => force.abs() > 0.0) { math.dot(row, forces) } else { 0.0 }
}

// Works out this step's own unknowns, once the later steps' are in `values`.
fn Step.substitute(self, edit values: [F64]) {
  claim if are_blank(@forces) and are_blank(old values) { are_blank(values) }

  var remaining = copy @forces
  for i, row in reverse @factor {
    invariant if are_blank(@forces) and are_blank(old values) {
      are_blank(values) and are_blank(remaining)
    }

    if i < remaining.size { values[@unknowns[i]] = remaining[i] / row[i] }
    value = values[@unknowns[i]]
    for j in 0..min(i, remaining.size) { remaining[j] -= row[j] * value }
  }
}
