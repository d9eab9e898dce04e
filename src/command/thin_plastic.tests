// The warning about plastic that's too thin for the grid.
import random
import server/scenarios { run_command, write_file }
import ../fixtures { mask_of }
import ../grid
import ../main { expect_list, expect_refusal, with_designs }
import ../random_parts { Frame, between }
import ./parts { rail }

// It's told in the list or in the refusal, whichever the part gets.
fn is_told_of_thin_plastic(text: Str, cells: grid.Cells) -> Bool {
  write_file("a", text)
  ran = run_command("a -o out --cells {cells}")
  (ran.stdout + ran.stderr).contains("too thin for the grid")
}

// Returns plastic that leads from x = -10 to 10, and is `width` thick where it's thinnest.
fn drawn_neck(edit rng: random.Rng, at: Frame, width: F64) -> Text {
  y = between(edit rng, -3.0, 0.0)
  (top, radius) = (y + width, between(edit rng, 3.0, 9.0))
  match rng.below(7) {
    0 => "solid {at.rect(-10.0, y, 10.0, top)}"
    1 => "solid {at.polygon([(-10.0, y), (10.0, y), (10.0, top + radius), (-10.0, top)])}"
    2 =>
      "solid {at.rect(-10.0, y, 10.0, top + 2.0)}\nhole {at.circle(y / 3.0, top + radius, radius)}"
    3 => "solid {at.rect(-10.0, -12.0, y, top)}\nsolid {at.rect(y, y, 10.0, 12.0)}"
    4 => [-10.0, 10.0].map(x => "solid {at.circle(x, y, x.hypot(width / 2.0))}").join("\n")
    5 => """
      solid {at.rect(-10.0, -12.0, 10.0, 12.0)}
      hole {at.rect(y, -13.0, y + 0.001, y)}
      hole {at.rect(y, top, y + 0.001, 13.0)}
      """
    else => """
      solid {at.rect(-10.0, -12.0, 9.999, 12.0)}
      hole {at.rect(-10.0, y - 0.001, 10.0, top + 0.001)}
      solid {at.rect(-10.0, y, 10.0, top)}
      """
  }
}

// Returns a separate piece that's `width` thick, by the plastic that's below y = 0.
fn drawn_piece(edit rng: random.Rng, at: Frame, width: F64) -> Text {
  (x, y) = (between(edit rng, 0.0, 5.0), between(edit rng, 0.001, 2.0))
  match rng.below(5) {
    0 => "solid {at.rect(x, y, 20.0, y + width)}"
    1 => "solid {at.circle(x, y + width / 2.0, width / 2.0)}"
    2 => "solid {at.circle(x, width / 2.0, width / 2.0)}"
    3 => "solid {at.polygon([(x, 0.0), (x + width, 2.0 * width), (x - width, 2.0 * width)])}"
    else => """
      hole {at.rect(x - 0.001, -12.001, 15.001, width - 11.999)}
      solid {at.rect(x, -12.0, 15.0, width - 12.0)}
      """
  }
}

test "a neck that the grid breaks brings a warning" with scenarios {
  text = rail("hole circle 225,39.9 20")
  expect_list(
    [text],
    "--spots 1",
    """
      Untitled part
      6 mm polycarbonate, which moves by up to 15.72 mm

      #    MPa  bands  at (mm)     kind     where
      1  64.63   54.7  225.0,19.5  tension  hole on line 2

      Some plastic is too thin for the grid, so the stresses may be far off.

      Some bands are too close to count. Try a lighter load or more cells.
      """,
  )
}

test "a strip that the grid loses brings a warning, after the one on corners" with scenarios {
  text = """
    solid rect 0,0 450,60
    hole rect 100,30 350,70
    solid rect 150,45 300,45.1
    hold at 30,0
    hold y at 420,0
    load 0,-40 at 60,60
    """
  expect_list(
    [text],
    "--spots 1",
    """
      Untitled part
      6 mm polycarbonate, which moves by up to 0.34 mm

      #   MPa  bands  at (mm)     kind         where
      1  2.31    1.7  101.6,29.6  compression  sharp inside corner

      A sharp corner's stress keeps rising as the grid gets finer. Try rounding it.

      Some plastic is too thin for the grid, so the stresses may be far off.
      """,
  )
}

test "a refusal says so if some plastic is too thin for the grid" with scenarios {
  (rest, reason) = each(
    (
      "solid rect 250,0 450,40\nsolid rect 190,20.1 260,20.2\nload 5,0 at 450,20",
      "the part is in 2 pieces on this grid, and the one at 250.1,0.0 is free to slide left and right",
    ),
    (
      "solid rect 250,20.1 450,20.2\nload 5,0 at 450,20",
      "line 4: this load doesn't touch the plastic",
    ),
    (
      "solid rect 250,20.1 450,20.2\nhold at 450,20",
      "line 4: this support doesn't touch the plastic",
    ),
  )
  expect_refusal(
    "solid rect 0,0 200,40\nhold along 0,0 0,40\n{rest}",
    "",
    "{reason}; some plastic is too thin for the grid",
  )
}

test "a drawn neck or tie is told of if it's broken, and not if it's thick" (seed: u64)
    with scenarios {
  var rng = random.new(seed)
  (at, cells) = (Frame.draw(edit rng), 10 + rng.below(6))
  blocks = """
    solid {at.rect(-25.0, -25.0, -10.0, 20.0)}
    solid {at.rect(10.0, -25.0, 25.0, 20.0)}
    hold along {at.points([(-25.0, -25.0), (-25.0, 20.0)])}
    """
  pixel_mm = mask_of(blocks, cells).grid.pixel_mm
  with_designs([], () => {
    for pixels in [0.01 + 2.99 * rng.float().powi(2), 3.0] {
      necked = "{blocks}\n{drawn_neck(edit rng, at, pixels * pixel_mm)}"
      bridge = ["", "\nsolid {at.rect(-10.0, -25.0, 10.0, -20.0)}"][rng.below(2)]
      is_told = is_told_of_thin_plastic(necked + bridge, cells)
      if mask_of(necked, cells).pieces().seeds.size > 1 { expect is_told }
      if pixels == 3.0 { expect not is_told }
    }
  })
}

test "a drawn piece is told of if it's lost, and not if it's thick" (seed: u64) with scenarios {
  var rng = random.new(seed)
  (at, cells) = (Frame.draw(edit rng), 10 + rng.below(6))
  body = """
    solid {at.rect(-25.0, -20.0, 25.0, 0.0)}
    solid {at.rect(-25.0, -20.0, -10.0, 40.0)}
    solid {at.rect(-25.0, 30.0, 25.0, 40.0)}
    hold along {at.points([(-25.0, -20.0), (25.0, -20.0)])}
    """
  pixel_mm = mask_of(body, cells).grid.pixel_mm
  with_designs([], () => {
    for pixels in [between(edit rng, 0.001, 3.0), 3.0] {
      text = "{body}\n{drawn_piece(edit rng, at, pixels * pixel_mm)}"
      is_told = is_told_of_thin_plastic(text, cells)
      is_lost = mask_of(text, cells).pieces().seeds.size != 2
      if is_lost or pixels == 3.0 { expect is_told == is_lost }
    }
  })
}
