// Comparing designs.
import random
import server/scenarios { run_command }
import ../main { expect_list, with_designs }
import ../random_parts
import ./parts { bracket, chair, filleted, loaded_shelf, rounded_corners, sharp_corners }

const unloaded_bracket = "{filleted}\nhold along 0,80 40,80"

// Returns each design's report, without its letter. They have to be untitled.
fn reports(arguments: Str) -> List<Text> {
  ran = run_command("{arguments} -o out")
  expect ran.exit_code == 0
  list = ran.stdout.cut_text("\nPlace by place").0.cut_text("\nThese designs").0
  list.split_text(": Untitled part\n").list()[1..].map(text => Text(text.trim_chars(ends)))
}

// A report is followed by a blank line and the next one's letter.
const ends = ascii_set("\nBCD")

test "a sharp chair is compared with a rounded one" with scenarios {
  expect_list(
    [chair("Sharp", sharp_corners), chair("Rounded", rounded_corners)],
    "--spots 4",
    """
      A: Sharp
      6 mm polycarbonate, which moves by up to 0.81 mm

      #    MPa  bands  at (mm)    kind         where
      1  11.62    8.4  78.1,90.4  tension      sharp inside corner
      2   6.99    5.1  78.1,71.4  compression  sharp inside corner
      3   4.47    3.5  98.9,0.0   compression  support on line 4
      4   4.28    3.7  94.2,92.5  compression  edge

      A sharp corner's stress keeps rising as the grid gets finer. Try rounding it.

      B: Rounded
      6 mm polycarbonate, which moves by up to 0.61 mm

      #   MPa  bands  at (mm)     kind         where
      1  5.09    4.4  79.6,98.5   tension      edge
      2  4.05    3.2  98.9,0.0    compression  support on line 4
      3  4.00    3.4  95.3,100.0  compression  edge
      4  3.28    2.8  28.2,72.0   tension      edge

      Place by place, in MPa
      1. at 78.1,90.4: A 11.62*, B 5.09 (-56%)
      2. at 78.1,71.4: A 6.99*, B 2.66 (-62%)
      3. at 98.9,0.0: A 4.47, B 4.05 (-9%)
      4. at 94.2,92.5: A 4.28, B 4.00 (-7%)
      5. at 28.2,72.0: A 3.11, B 3.28 (+5%)

      A figure with * depends on the grid.
      """,
  )
}

test "on one grid, a taller back leaves the corner as it was" with scenarios {
  taller = """
    title Taller
    solid polygon 0,0 11,0 16,72 78,72 88,0 99,0 93,84 106,170 106,241 96,241 96,170 78,90 0,90 round 5
    hold y along 0,0 11,0
    hold along 88,0 99,0
    load 16,-3 along 90.4,145 94.9,165
    load 0,-130 along 18,90 66,90
    """
  expect_list(
    [chair("Sharp", sharp_corners), taller],
    "--spots 1",
    """
      A: Sharp
      6 mm polycarbonate, which moves by up to 0.80 mm

      #   MPa  bands  at (mm)    kind     where
      1  8.97    6.2  78.1,90.8  tension  sharp inside corner

      A sharp corner's stress keeps rising as the grid gets finer. Try rounding it.

      B: Taller
      6 mm polycarbonate, which moves by up to 1.64 mm

      #   MPa  bands  at (mm)    kind     where
      1  8.97    6.2  78.1,90.8  tension  sharp inside corner

      A sharp corner's stress keeps rising as the grid gets finer. Try rounding it.

      Place by place, in MPa
      1. at 78.1,90.8: A 8.97*, B 8.97* (0%)

      A figure with * depends on the grid.
      """,
  )
}

test "four designs are compared" with scenarios {
  set_time_limit(120s)
  designs = [
    filleted,
    "solid polygon 0,0 150,0 150,20 40,20 round 1 40,80 0,80",
    "thickness 12\n{filleted}",
    "{filleted}\nhole circle 80,13 5",
  ].map(shapes => bracket(shapes))
  expect_list(
    designs,
    "--spots 1",
    """
      A: Untitled part
      6 mm polycarbonate, which moves by up to 1.35 mm

      #   MPa  bands  at (mm)    kind     where
      1  6.73    5.8  49.1,20.3  tension  edge

      B: Untitled part
      6 mm polycarbonate, which moves by up to 1.53 mm

      #    MPa  bands  at (mm)    kind     where
      1  14.23   11.3  40.5,20.0  tension  edge

      The grid is too coarse for the curve at #1, so the stress there may be far off.

      C: Untitled part
      12 mm polycarbonate, which moves by up to 0.68 mm

      #   MPa  bands  at (mm)    kind     where
      1  3.37    5.8  49.1,20.3  tension  edge

      D: Untitled part
      6 mm polycarbonate, which moves by up to 1.44 mm

      #    MPa  bands  at (mm)    kind     where
      1  12.47   10.3  80.0,18.0  tension  hole on line 2

      Place by place, in MPa
      1. at 40.5,20.0: A 6.73, B 14.23* (+111%), C 3.37 (-50%), D 6.73 (0%)
      2. at 80.0,18.0: A 3.92, B 3.93 (0%), C 1.96 (-50%), D 12.47 (+218%)

      A figure with * depends on the grid.
      """,
  )
}

test "a longer design has a row of its own" with scenarios {
  longer = """
    solid polygon 0,0 225,0 225,5 200,5 round 6 200,20 40,20 round 12 40,80 0,80
    hold along 0,80 40,80
    load 0,-30 along 225,0 225,5
    """
  expect_list(
    [bracket(filleted), longer],
    "--spots 2 --apart 21",
    """
      A: Untitled part
      6 mm polycarbonate, which moves by up to 1.35 mm

      #   MPa  bands  at (mm)    kind     where
      1  6.68    5.7  49.9,20.1  tension  edge
      2  3.30    2.5  39.8,79.9  tension  support on line 2

      B: Untitled part
      6 mm polycarbonate, which moves by up to 9.15 mm

      #    MPa  bands  at (mm)    kind     where
      1  27.02   22.7  205.3,4.9  tension  edge
      2  17.41   14.9  49.9,20.1  tension  edge

      Place by place, in MPa
      1. at 205.3,4.9: A -, B 27.02
      2. at 49.9,20.1: A 6.68, B 17.41 (+161%)
      3. at 39.8,79.9: A 3.30, B 7.61 (+131%)

      These designs don't carry the same loads.
      """,
  )
}

test "there's no change from a design with no stress" with scenarios {
  expect_list(
    [unloaded_bracket, bracket(filleted)],
    "--spots 1",
    """
      A: Untitled part
      6 mm polycarbonate, which moves by up to 0.00 mm

      No hot spots: there's no stress to speak of.

      B: Untitled part
      6 mm polycarbonate, which moves by up to 1.35 mm

      #   MPa  bands  at (mm)    kind     where
      1  6.73    5.8  49.1,20.3  tension  edge

      Place by place, in MPa
      1. at 49.1,20.3: A 0.00, B 6.73

      These designs don't carry the same loads.
      """,
  )
}

test "designs with no spots have no rows" with scenarios {
  sharp = """
    solid polygon 0,0 150,0 150,20 40,20 40,80 0,80
    hold along 0,80 40,80
    load 0,0 at 150,10
    """
  expect_list(
    [unloaded_bracket, sharp],
    "--cells 40",
    """
      A: Untitled part
      6 mm polycarbonate, which moves by up to 0.00 mm

      No hot spots: there's no stress to speak of.

      B: Untitled part
      6 mm polycarbonate, which moves by up to 0.00 mm

      No hot spots: there's no stress to speak of.
      """,
  )
}

test "a design is warned of bending by its own length" with scenarios {
  strip = "solid rect 0,0 20,2\nhold along 0,0 0,2\nload 0,-12 along 20,0 20,2"
  with_designs([strip, loaded_shelf], () => {
    [first, second] = reports("a --against b --cells 80") else panic("there are two")
    expect first.contains("up to 3.") and first.contains("bends too far")
    expect not second.contains("bends too far")
  })
}

test "drawn designs read the same in any order, and none differs from itself" (seed: u64)
    with scenarios {
  var rng = random.new(seed)
  texts = List.filled_by(3, _ => random_parts.design(edit rng))
  options = "--cells {8 + rng.below(4)} --spots {1 + rng.below(4)}"
  with_designs(texts, () => {
    [a, b, c] = reports("a --against b --against c {options}") else panic("there are three")
    expect reports("c --against a --against b {options}") == [c, a, b]

    alone = run_command("a -o out {options}").stdout
    twice = run_command("a --against a -o out {options}").stdout
    rest = twice.strip_prefix("A: {alone}\nB: {alone}") else panic("a report has changed")
    expect not rest.contains("same loads")
    for row in rest.lines().filter(line => line.contains(". at ")) {
      [_, _, _, "A", first, "B", second, ..] = row.words().list() else panic("it has two figures")
      expect first == "{second}," and (row.ends_with("(0%)") or second.starts_with("0.01"))
    }
  })
}
