// These tests run the real main on a simulated machine.
import server/scenarios { CommandResult, read_file, read_file_bytes, run_command, write_file }

const shelf = "solid rect 0,0 80,16\nsolid rect 0,0 16,40\nhold along 0,40 16,40\n"
const loaded_shelf = shelf + "load 0,-30 along 80,0 80,16\n"

fn with_part(text: Str, scene: fn()) {
  scenarios.run(main, autostart: false, files: [("part", text)], scene)
}

fn saved(name: Str) -> List<u8> { read_file_bytes("out/{name}") else panic("it wasn't saved") }

test "with no load, both pictures are black" with scenarios {
  with_part(shelf, () => {
    expect run_command("part -o out --cells 10 {each("", "--angle 30")}").exit_code == 0
    black = concat(["P6\n112 72\n255\n", List.filled(112 * 72 * 3, u8(0))])
    expect saved("fringes.ppm") == black and saved("bands.ppm") == black
  })
}

test "plain filters change the fringes, but not the bands for counting" with scenarios {
  with_part(loaded_shelf, () => {
    expect run_command("part -o out --cells 10").exit_code == 0
    (fringes, bands) = (saved("fringes.ppm"), saved("bands.ppm"))
    expect run_command("part -o out --cells 10 --angle 0").exit_code == 0
    expect saved("fringes.ppm") != fringes and saved("bands.ppm") == bands
  })
}

fn rows_listed(options: Str) -> Int {
  printed = run_command("part -o out --cells 20 {options}").stdout
  expect printed.bytes == saved("hot-spots.txt")
  printed.lines().count(line => line.contains("tension") or line.contains("compression"))
}

test "the list is printed and saved, with as many spots as the options allow" with scenarios {
  with_part(loaded_shelf, () => {
    expect rows_listed("--spots 3") == 3
    expect rows_listed("--apart 1e300") == 1
  })
}

test "the sheet holds the picture, and a ring for each spot" with scenarios {
  with_part(loaded_shelf, () => {
    expect run_command("part -o out --cells 20 --spots 2").exit_code == 0
    page = saved("sheet.svg").utf8_lossy()
    expect page.contains("data:image/png;base64,iVBOR")
    expect page.count(`r="18" fill="none" stroke="white"`) == 2
  })
}

test "nothing is saved for a part that's refused" with scenarios {
  (text, reason) = each(
    ("solid rect 0,0 80,20", "the part is free to slide left and right"),
    ("solid rect 0,0 80,20\nhold at 5,5", "the part is free to spin about 5.0,5.0"),
    ("solid rect 0,0 80,twenty", "line 1: expected a coordinate, but found 'twenty'"),
  )
  with_part(text, () => {
    expect run_command("part -o out --cells 10")
      == CommandResult { exit_code: 1, stderr: "fringes: part: {reason}\n" }
    expect read_file_bytes("out/fringes.ppm") is none
  })
}

test "the description is never overwritten" with scenarios {
  with_part(shelf, () => {
    write_file("bands.ppm", shelf)
    expect run_command("bands.ppm -o . --cells 10").exit_code == 1
    expect read_file("bands.ppm") == shelf
  })
}

test "a bad option or file exits with 2" with scenarios {
  with_part(shelf, () => {
    for arguments in [
      "part",
      "missing -o out",
      "part -o part --cells 10",
      "part -o out --cells 401",
      "part -o out --angle 1e99",
      "part -o out --spots 0",
      "part -o out --apart 0",
    ] {
      expect run_command(arguments).exit_code == 2
    }
  })
}

fn rail(holes: Str) -> Text {
  "solid rect 0,0 450,60\n{holes}\nhold x along 0,0 0,60\nhold y at 0,30\nload 900,0 along 450,0 450,60"
}

fn bracket(shapes: Str) -> Text {
  "{shapes}\nhold along 0,80 40,80\nload 0,-20 along 150,0 150,20"
}

test "round isn't called sharp, and sharp is" with scenarios {
  (text, row) = each(
    (rail("hole circle 225,30 3"), "1  6.42    4.9  225.0,33.0  tension  hole on line 2"),
    (rail("hole rect 222,27 228,33"), "1  6.88    5.3  225.0,33.0  tension  sharp inside corner"),
    (
      bracket("solid polygon 0,0 150,0 150,20 40,20 round 1 40,80 0,80"),
      "1  14.23   11.3  40.5,20.0  tension  edge",
    ),
    (
      bracket("solid polygon 0,0 150,0 150,20 57,20 40,30 40,80 0,80"),
      "1  9.22    7.5  56.8,20.0  tension  sharp inside corner",
    ),
  )
  with_part(text, () => {
    printed = run_command("part -o out --spots 1").stdout
    expect printed.lines()[4] == row
    expect printed.contains("Try rounding it.") == row.ends_with("sharp inside corner")
  })
}
