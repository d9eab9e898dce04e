// A node sits at the middle of this cell or of one beside it.
fn position_of(node: Int) -> Point { vec2(F64(node % 3) - 0.5, F64(node / 3) - 0.5) * 8.0 }

// Returns twice the energy that it takes to move the nodes.
fn work(matrix: Triangle, movement: fn(Point) -> Point) -> F64 {
  values = List.filled_by(unknown_count, i => movement(position_of(i / 2)).component(i % 2))
  var total = 0.0
  for i, a in values {
    for j, b in values { total += a * matrix[max(i, j)][min(i, j)] * b }
  }

  total
}

test "the nodes blend into the point itself" (x: u8, y: u8) {
  at = vec2(F64(x), F64(y)) / 32.0
  var blend = vec2(0.0, 0.0)
  for node in 0..node_count { blend += position_of(node) * weight(node, at) }
  expect (blend - at).length() < 1e-12
}

test "sliding and turning are free, and stretching costs by the area of plastic" {
  solid = each(1, 20, 64)
  matrix = PixelStiffness(0.25).of_cell(List.filled_by(64, pixel => F64(Int(pixel < solid))))
  expect work(matrix, point => vec2(3.0, -2.0) + point.perpendicular()).abs() < 1e-9
  expect (work(matrix, point => vec2(point.x, -0.25 * point.y)) - F64(solid)).abs() < 0.01
  expect (work(matrix, point => vec2(point.y, 0.0)) - F64(solid) / 2.5).abs() < 0.01
}

test "a spring resists only in its own direction" {
  matrix =
    springs(List.filled_by(node_count, node => weight(node, vec2(2.0, 7.0))), vec2(0.0, 10.0))
  expect (work(matrix, point => point) - 490.0).abs() < 1e-9
}

test "the measures of stress" {
  pull = Stress { xx: 0.0, yy: -5.0, xy: 0.0 }
  expect pull.von_mises() == 5.0 and pull.principal_difference() == 5.0

  all_round = Stress { xx: 5.0, yy: 5.0, xy: 0.0 }
  expect all_round.von_mises() == 5.0 and all_round.principal_difference() == 0.0

  shear = Stress { xx: 0.0, yy: 0.0, xy: 1.0 }
  expect shear.von_mises() == 3.0.sqrt() and shear.principal_difference() == 2.0
}
