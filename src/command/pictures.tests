// The fringes and the bands.
import colors
import math { pi }
import vectors { vec2 }
import server/scenarios { run_command }
import ../main { expect_list, saved, with_designs }
import ../outline { Point, direction }
import ./parts { loaded_shelf, shelf }

const long_shelf =
  "solid rect 0,0 600,20\nhold at 0,0\nhold y at 600,0\nload 0,-120 along 0,20 600,20"

// A disk of radius 20 is squeezed by 100 N between `top` and the point opposite. Hertz's stress is
// a push that spreads from each, and an even pull that doesn't show. Returns the difference between
// the stresses along and across `axis`, and twice the shear, both times the thickness.
fn hertz(point: Point, top: Point, axis: Point) -> Point {
  var total = vec2(0.0, 0.0)
  for ray in [point - top, point + top] {
    push = 2.0 * 100.0 / pi * (ray.dot(top) / 20.0).abs() / ray.length_squared()
    (along, across) = (axis.dot(ray), axis.cross(ray))
    total -= vec2(along * along - across * across, 2.0 * along * across) * push
      / ray.length_squared()
  }

  total
}

// Returns the red, green and blue light in each pixel of the disk's fringes, row by row from the
// top.
fn disk_light(options: Str) -> List<F64> {
  expect run_command("a -o out --cells 40 {options}").exit_code == 0
  file = saved("fringes.ppm")
  pixels = file.strip_prefix("P6\n352 352\n255\n") else panic("it has another size")
  pixels.map(level => colors.srgb_to_linear(F64(level) / 255.0))
}

test "with no load, both pictures are black" with scenarios {
  with_designs([shelf], () => {
    expect run_command("a -o out --cells 10 {each("", "--angle 30")}").exit_code == 0
    black = concat(["P6\n112 72\n255\n", List.filled(112 * 72 * 3, u8(0))])
    expect saved("fringes.ppm") == black and saved("bands.ppm") == black
  })
}

test "each picture joins those of the designs, and one with no load is black" with scenarios {
  name = each("fringes.ppm", "bands.ppm")
  with_designs([loaded_shelf, "solid rect 8,8 24,24\nhold along 8,8 24,8"], () => {
    expect run_command("a -o out --cells 10 --angle 30").exit_code == 0
    alone = saved(name)
    expect run_command("a --against b --against a -o out --cells 10 --angle 30").exit_code == 0

    var joined = copy "P6\n336 72\n255\n".bytes
    for row in alone.last_items(112 * 72 * 3).chunks(112 * 3) {
      joined.append(concat([row, List.filled(112 * 3, u8(0)), row]))
    }

    expect saved(name) == joined
  })
}

test "plain filters change the fringes, but not the bands for counting" with scenarios {
  with_designs([loaded_shelf], () => {
    expect run_command("a -o out --cells 10").exit_code == 0
    (fringes, bands) = (saved("fringes.ppm"), saved("bands.ppm"))
    expect run_command("a -o out --cells 10 --angle 0").exit_code == 0
    expect saved("fringes.ppm") != fringes and saved("bands.ppm") == bands
  })
}

test "the brushes fall where a squeezed disk's stress lines up with the filters" with scenarios {
  with_designs(
    ["solid circle 0,0 20\nhold at -12,-16\nhold x at 12,16\nload -60,-80 at 12,16"],
    () => {
      circular = disk_light("")
      for degrees in [0.0, 20.0, -35.0, 170.0] {
        for index, light in disk_light("--angle {degrees}") {
          point = vec2(F64(index / 3 % 352) - 175.5, 175.5 - F64(index / 3 / 352)) / 8.0

          // The grid can't follow the stress beside a point load, and the brightest colors are
          // clipped.
          if point.length() > 14.0 or circular[index] > 0.999 { continue }

          stress = hertz(point, vec2(12.0, 16.0), direction(degrees.to_radians()))
          share = stress.y.powi(2) / stress.length_squared()
          expect (light - share * circular[index]).abs() < 0.015
        }
      }
    },
  )
}

test "an acrylic strap shows few bands, with plain filters too" with scenarios {
  text = """
    title Acrylic strap
    material acrylic
    thickness 5
    solid rect 0,0 120,60
    hole circle 0,0 15
    hold x along 0,0 0,60
    hold y along 0,0 120,0
    load 1200,0 along 120,0 120,60
    """
  expect_list(
    [text],
    "--spots 1 --angle 30",
    """
      Acrylic strap
      5 mm acrylic, which moves by up to 0.17 mm

      #    MPa  bands  at (mm)   kind     where
      1  13.01    0.5  1.2,14.9  tension  hole on line 5
      """,
  )
}

test "a long shelf's bands are said to be too close to count" with scenarios {
  expect_list(
    [long_shelf],
    "--spots 1",
    """
      Untitled part
      6 mm polycarbonate, which moves by up to 35.32 mm

      #    MPa  bands  at (mm)    kind     where
      1  21.94   18.8  300.0,0.0  tension  edge

      Some bands are too close to count. Try a lighter load or more cells.
      """,
  )
}

test "with more cells, that shelf's bands can be counted" with scenarios {
  expect_list(
    [long_shelf],
    "--spots 1 --cells 400",
    """
      Untitled part
      6 mm polycarbonate, which moves by up to 35.33 mm

      #    MPa  bands  at (mm)    kind         where
      1  36.43   33.0  599.8,0.0  compression  support on line 3
      """,
  )
}
