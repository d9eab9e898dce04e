// The options, and the files that are read and saved.
import server/scenarios { CommandResult, read_file, read_file_bytes, run_command, write_file }
import ../main { expect_list, saved, saved_sheet, with_designs }
import ./parts { loaded_shelf, shelf }

fn rows_listed(options: Str) -> Int {
  printed = run_command("a -o out --cells 20 {options}").stdout
  expect printed.bytes == saved("hot-spots.txt")
  printed.lines().count(line => line.contains("tension") or line.contains("compression"))
}

test "the list is printed and saved, with as many spots as the options allow" with scenarios {
  with_designs([loaded_shelf], () => {
    expect rows_listed("--spots 3") == 3
    expect rows_listed("--apart 1e300") == 1
  })
}

test "the sheet holds the picture, and a ring for each spot" with scenarios {
  with_designs([loaded_shelf], () => {
    expect run_command("a -o out --cells 20 --spots 2").exit_code == 0
    page = saved_sheet()
    expect page.contains("data:image/png;base64,iVBOR")
    expect page.count(`r="18" fill="none" stroke="white"`) == 2
  })
}

test "a title keeps its number" with scenarios {
  text = """
    title Stool #2   # pointed legs
    solid polygon 0,0 15,98 79,98 94,0 94,110 0,110
    load 0,-10 at 40,110
    hold along -10,0 104,0
    """
  expect_list(
    [text],
    "--spots 1",
    """
      Stool #2
      6 mm polycarbonate, which moves by up to 0.15 mm

      #    MPa  bands  at (mm)    kind         where
      1  47.55   42.8  0.00,0.27  compression  support on line 4
      """,
  )
}

test "the help describes --skip-contacts" with scenarios {
  with_designs([], () => {
    expect run_command("--help").stdout.contains("--skip-contacts   leave out the spots at loads")
  })
}

test "a bad option or file exits with 2" with scenarios {
  with_designs([shelf], () => {
    for arguments in [
      "a",
      "missing -o out",
      "a -o a --cells 10",
      "a -o out --cells 401",
      "a -o out --angle 1e99",
      "a -o out --spots 0",
      "a -o out --apart 0",
    ] {
      expect run_command(arguments).exit_code == 2
    }
  })
}

test "a fifth design, or one that can't be read, exits with 2" with scenarios {
  with_designs([shelf, "nonsense"], () => {
    for designs in ["a{" --against a".repeat(4)}", "a --against missing", "b --against missing"] {
      ran = run_command("{designs} -o out --cells 10")
      expect ran.exit_code == 2 and ran.stdout == "" and read_file_bytes("out/fringes.ppm") is none
    }
  })
}

test "the description is never overwritten" with scenarios {
  (name, text, cells) = each(
    ("bands.ppm", shelf, 10),
    ("hot-spots.txt", "solid rect 0,0 80,20\nhold along 0,0 0,20\n", 20),
  )
  with_designs([text], () => {
    write_file(name, text)
    expect run_command("{name} -o . --cells {cells}") == CommandResult {
      exit_code: 1,
      stderr: "fringes: {name}: saving {name} would overwrite this description\n",
    }

    expect read_file(name) == text
  })
}

test "no design's description is overwritten" with scenarios {
  name = each("fringes.ppm", "bands.ppm", "hot-spots.txt", "sheet.svg")
  with_designs([shelf], () => {
    write_file(name, shelf)
    expect run_command("a --against a --against {name} -o . --cells 10") == CommandResult {
      exit_code: 1,
      stderr: "fringes: {name}: saving {name} would overwrite this description\n",
    }

    expect read_file(name) == shelf
  })
}
