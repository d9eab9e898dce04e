// One square cell of a sheet in plane stress. Its movement is a blend of nine nodes by quadratic
// B-splines, so stress is continuous from cell to cell and the bands need no smoothing.
//
// Here a length is in pixels from the cell's bottom left corner, and the sheet's modulus and
// thickness are both 1.
import vectors { vec2 }
import ./blank { is_blank_pair, is_blank_stress }
import ./grid { pixels_per_cell }
import ./outline { Point }
import ./solver { Triangle }

// The nodes go in rows of three from the bottom. Node n moves by unknown 2n in x and 2n + 1 in y.
pub const node_count = 9
const unknown_count = 2 * node_count

pub data Stress { xx: F64, yy: F64, xy: F64 }

pub Stress is vector

pub const no_stress = Stress { xx: 0.0, yy: 0.0, xy: 0.0 }

// The gap between the two principal stresses, which is what polarized light shows.
pub fn Stress.principal_difference(self) -> F64 { (@xx - @yy).hypot(2.0 * @xy) }

pub fn Stress.von_mises(self) -> F64 {
  (((@xx + @yy).powi(2) + 3.0 * (@xx - @yy).powi(2)) / 4.0 + 3.0 * @xy * @xy).sqrt()
}

fn splines(position: F64) -> [F64; 3] {
  t = position / F64(pixels_per_cell)
  [(1.0 - t) * (1.0 - t) / 2.0, 0.5 + t - t * t, t * t / 2.0]
}

fn slopes(position: F64) -> [F64; 3] {
  size = F64(pixels_per_cell)
  t = position / size
  [(t - 1.0) / size, (1.0 - 2.0 * t) / size, t / size]
}

// How much of a node's movement is felt at a point.
pub fn weight(node: Int, at: Point) -> F64 { splines(at.x)[node % 3] * splines(at.y)[node / 3] }

fn gradient(node: Int, at: Point) -> Point {
  (column, row) = (node % 3, node / 3)
  vec2(slopes(at.x)[column] * splines(at.y)[row], splines(at.x)[column] * slopes(at.y)[row])
}

// Returns the stress at a point when just one node moves. This is Hooke's law.
pub fn stress_from(node: Int, movement: Point, at: Point, poissons_ratio: F64) -> Stress {
  claim if is_blank_pair(movement) { is_blank_stress(result) }

  slope = gradient(node, at)
  stretch = slope.times(movement)
  shear = slope.y * movement.x + slope.x * movement.y
  Stress {
    xx: stretch.x + poissons_ratio * stretch.y,
    yy: stretch.y + poissons_ratio * stretch.x,
    xy: shear * (1.0 - poissons_ratio) / 2.0,
  } / (1.0 - poissons_ratio * poissons_ratio)
}

// Gauss's three points and weights on 0..1, which integrate these splines exactly.
const gauss_points = [
  (0.5 - 0.15.sqrt(), 5.0 / 18.0),
  (0.5, 8.0 / 18.0),
  (0.5 + 0.15.sqrt(), 5.0 / 18.0),
]

// The stiffness that each of a cell's pixels gives it, row by row from the bottom.
pub type PixelStiffness { matrices: List<Triangle> }

pub fn PixelStiffness.new(poissons_ratio: F64) -> PixelStiffness {
  var matrices = List.filled(pixels_per_cell * pixels_per_cell, solver.zeros(unknown_count))
  for pixel in 0..matrices.size {
    corner = vec2(F64(pixel % pixels_per_cell), F64(pixel / pixels_per_cell))
    for (x, width) in gauss_points {
      for (y, height) in gauss_points {
        add_stiffness(edit matrices[pixel], corner + vec2(x, y), width * height, poissons_ratio)
      }
    }
  }

  PixelStiffness { matrices }
}

fn add_stiffness(edit matrix: Triangle, at: Point, area: F64, poissons_ratio: F64) {
  gradients = List.filled_by(node_count, node => gradient(node, at))
  for i in 0..unknown_count {
    movement = if i % 2 == 0 { vec2(1.0, 0.0) } else { vec2(0.0, 1.0) }
    stress = stress_from(i / 2, movement, at, poissons_ratio)
    for j in 0..=i {
      pull = if j % 2 == 0 { vec2(stress.xx, stress.xy) } else { vec2(stress.xy, stress.yy) }
      matrix[i][j] += area * pull.dot(gradients[j / 2])
    }
  }
}

// Air gets a trace of stiffness, so that a cell with only a sliver of plastic can't flap about.
const air_stiffness = 1e-4

// `plastic` has 1 for a full pixel, and 0 for air.
pub fn PixelStiffness.of_cell(self, plastic: [F64]) -> Triangle {
  var total = solver.zeros(unknown_count)
  for pixel, matrix in @matrices {
    share = max(plastic[pixel], air_stiffness)
    for i, row in matrix {
      for j, entry in row { total[i][j] += share * entry }
    }
  }

  total
}

// Returns the stiffness of springs that tie a blend of nodes to the ground, one in x and one in y.
pub fn springs(weights: [F64], stiffness: Point) -> Triangle {
  var matrix = solver.zeros(2 * weights.size)
  for i in 0..matrix.size {
    for j in i % 2..=i by 2 {
      matrix[i][j] = stiffness.component(i % 2) * weights[i / 2] * weights[j / 2]
    }
  }

  matrix
}
