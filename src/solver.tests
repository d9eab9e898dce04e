import random

const spring: Triangle = [[1.0], [-1.0, 1.0]]
const anchor: Triangle = [[1.0]]

// Returns the total force that the values leave unbalanced.
fn System.imbalance(self, values: [F64]) -> F64 {
  var left = copy @forces
  for block in @blocks {
    for i, a in block.unknowns {
      for j, b in block.unknowns {
        left[a] -= @matrices[block.matrix][max(i, j)][min(i, j)] * values[b]
      }
    }
  }

  left.sum(force => force.abs())
}

fn chain(links: Int) -> System {
  System {
    blocks: List.filled_by(links, i => Block { x: i, y: 0, unknowns: [i, i + 1], matrix: 0 }),
    matrices: [spring, anchor],
    forces: List.filled(links, 0.0) + [1.0],
  }
}

test "each spring of an anchored chain stretches alike" {
  var system = chain(100)
  system.blocks.push(Block { x: 0, y: 0, unknowns: [0], matrix: 1 })
  for i, value in solve(system) { expect (value - F64(i + 1)).abs() < 1e-9 }
}

test "a spring with no anchor has no answer" { expect solve(chain(1)) fails Singular {} }

test "any web of anchored springs ends up in balance" (seed: u64, springs: u8) {
  var rng = random.new(seed)
  size = 2 + rng.below(60)
  spread = 1 + rng.below(12)
  var blocks = List.filled_by(size, i => Block { x: i % spread, y: 0, unknowns: [i], matrix: 1 })
  for _ in 0..Int(springs) {
    from = rng.below(size)
    to = (from + 1 + rng.below(size - 1)) % size
    blocks.push(Block {
      x: rng.below(spread),
      y: rng.below(spread),
      unknowns: [from, to],
      matrix: 0,
    })
  }

  system = System {
    blocks,
    matrices: [spring, anchor],
    forces: List.filled_by(size, _ => rng.float() - 0.5),
  }

  expect system.imbalance(solve(system)) < 1e-10
}
