// Leaving out the spots at loads and supports.
import server/scenarios { run_command }
import ../main { expect_list, saved, saved_sheet, with_designs }
import ../shown { tags }
import ./parts { chair, rounded_corners, sharp_corners, shelf }

test "a chair's foot and its sitter's weight are skipped" with scenarios {
  expect_list(
    [chair("Sharp", sharp_corners)],
    "--skip-contacts",
    """
      Sharp
      6 mm polycarbonate, which moves by up to 0.81 mm

      #    MPa  bands  at (mm)    kind         where
      1  11.62    8.4  78.1,90.4  tension      sharp inside corner
      2   6.99    5.1  78.1,71.4  compression  sharp inside corner
      3   4.28    3.7  94.2,92.5  compression  edge
      4   3.11    2.7  37.3,72.0  tension      edge
      5   1.87    1.8  69.0,81.5  shear        interior
      6   0.46    0.4  0.0,72.4   compression  edge

      A sharp corner's stress keeps rising as the grid gets finer. Try rounding it.

      Some spots at loads and supports are left out.
      """,
  )
}

test "nothing is said to be left out if it wouldn't have been listed" with scenarios {
  expect_list(
    [chair("Sharp", sharp_corners)],
    "--skip-contacts --spots 2",
    """
      Sharp
      6 mm polycarbonate, which moves by up to 0.81 mm

      #    MPa  bands  at (mm)    kind         where
      1  11.62    8.4  78.1,90.4  tension      sharp inside corner
      2   6.99    5.1  78.1,71.4  compression  sharp inside corner

      A sharp corner's stress keeps rising as the grid gets finer. Try rounding it.
      """,
  )
}

test "a skipped spot still keeps others away" with scenarios {
  expect_list(
    [chair("Rounded", rounded_corners)],
    "--skip-contacts --spots 99 --apart 25",
    """
      Rounded
      6 mm polycarbonate, which moves by up to 0.61 mm

      #   MPa  bands  at (mm)    kind         where
      1  5.09    4.4  79.6,98.5  tension      edge
      2  3.28    2.8  28.2,72.0  tension      edge
      3  2.66    2.3  79.3,61.3  compression  edge
      4  0.51    0.4  0.0,70.1   compression  edge

      Some spots at loads and supports are left out.
      """,
  )
}

test "the warning about a curve uses the numbers that are left after skipping" with scenarios {
  expect_list(
    [chair("Drilled", rounded_corners) + "\nhole circle 55,81 2"],
    "--skip-contacts --spots 5",
    """
      Drilled
      6 mm polycarbonate, which moves by up to 0.62 mm

      #   MPa  bands  at (mm)     kind         where
      1  5.09    4.4  79.6,98.5   tension      edge
      2  4.00    3.4  95.3,100.0  compression  edge
      3  3.27    2.8  28.2,72.0   tension      edge
      4  3.27    2.6  56.4,82.3   compression  hole on line 7
      5  2.66    2.3  79.3,61.3   compression  edge

      The grid is too coarse for the curve at #4, so the stress there may be far off.

      Some spots at loads and supports are left out.
      """,
  )
}

test "with no load there's nothing to skip" with scenarios {
  expect_list(
    [chair("Sharp", sharp_corners).cut_text("\nload").0],
    "--skip-contacts --cells 40",
    """
      Sharp
      6 mm polycarbonate, which moves by up to 0.00 mm

      No hot spots: there's no stress to speak of.
      """,
  )
}

test "a sharp corner isn't skipped for having a load on it" with scenarios {
  text = """
    title Pressed in the corner
    solid polygon 0,0 90,0 90,30 30,30 30,80 0,80
    hold along 0,0 90,0
    load -30,0 along 30,60 30,80
    load 0,-20 at 30,30
    """
  expect_list(
    [text],
    "--skip-contacts --spots 3",
    """
      Pressed in the corner
      6 mm polycarbonate, which moves by up to 0.08 mm

      #   MPa  bands  at (mm)      kind         where
      1  7.88    6.1  29.93,30.53  tension      sharp inside corner
      2  1.12    1.0  0.00,28.80   compression  edge
      3  0.26    0.2  25.20,79.95  compression  edge

      A sharp corner's stress keeps rising as the grid gets finer. Try rounding it.

      Some spots at loads and supports are left out.
      """,
  )
}

test "a fillet isn't skipped for a load that reaches it" with scenarios {
  text = """
    solid polygon 0,0 120,0 120,15 20,15 round 5 20,100 0,100
    hold at 10,90
    hold at 10,75
    load 0,-60 along 20,15 120,15
    """
  expect_list(
    [text],
    "--spots 3 --skip-contacts",
    """
      Untitled part
      6 mm polycarbonate, which moves by up to 5.78 mm

      #    MPa  bands  at (mm)    kind         where
      1  22.29   19.9  10.3,89.6  tension      support on line 2
      2  19.89   17.1  23.1,15.3  tension      edge
      3  11.52    9.9  24.8,0.0   compression  edge

      Some spots at loads and supports are left out.
      """,
  )
}

test "the spots at an inner pin and an inner load are named for them, and can be skipped"
    with scenarios {
  text = """
    solid rect 0,0 160,44
    hold at 10,22
    hold at 60,30
    load 0,-100 at 140,30
    """
  expect_list(
    [text],
    "--spots 3 --skip-contacts",
    """
      Untitled part
      6 mm polycarbonate, which moves by up to 0.54 mm

      #    MPa  bands  at (mm)    kind         where
      1  16.04   13.4  60.0,30.9  compression  support on line 3
      2   4.63    4.0  59.7,43.9  tension      edge
      3   4.12    3.5  61.9,0.0   compression  edge

      Some spots at loads and supports are left out.
      """,
  )
}

test "a part that's worst at a load keeps that spot, alone or compared" with scenarios {
  bar = "solid rect 0,0 80,20\nhold along 0,0 0,20\nload 600,0 at 80,10"
  with_designs([bar], () => {
    for designs in ["a", "a --against a"] {
      plain = run_command("{designs} -o out --cells 20 --spots 1")
      expect plain.stdout.contains("load on line 3")
      expect run_command("{designs} -o out --cells 20 --spots 1 --skip-contacts") == plain
    }
  })
}

test "each design skips its own contacts, and rows start from what's listed" with scenarios {
  expect_list(
    [chair("Sharp", sharp_corners), chair("Rounded", rounded_corners)],
    "--skip-contacts --spots 2",
    """
      A: Sharp
      6 mm polycarbonate, which moves by up to 0.81 mm

      #    MPa  bands  at (mm)    kind         where
      1  11.62    8.4  78.1,90.4  tension      sharp inside corner
      2   6.99    5.1  78.1,71.4  compression  sharp inside corner

      A sharp corner's stress keeps rising as the grid gets finer. Try rounding it.

      B: Rounded
      6 mm polycarbonate, which moves by up to 0.61 mm

      #   MPa  bands  at (mm)     kind         where
      1  5.09    4.4  79.6,98.5   tension      edge
      2  4.00    3.4  95.3,100.0  compression  edge

      Some spots at loads and supports are left out.

      Place by place, in MPa
      1. at 78.1,90.4: A 11.62*, B 5.09 (-56%)
      2. at 78.1,71.4: A 6.99*, B 2.66 (-62%)
      3. at 95.3,100.0: A 4.28, B 4.00 (-7%)

      A figure with * depends on the grid.
      """,
  )
}

test "skipping contacts changes neither picture, nor the arrows and triangles" with scenarios {
  arguments = "{each("a", "a --against b")} -o out --cells 30 --spots 99"
  with_designs([chair("Sharp", sharp_corners), chair("Rounded", rounded_corners)], () => {
    expect run_command(arguments).exit_code == 0
    (fringes, bands) = (saved("fringes.ppm"), saved("bands.ppm"))
    page = saved_sheet()
    expect run_command("{arguments} --skip-contacts").stdout.contains("are left out")
    expect saved("fringes.ppm") == fringes and saved("bands.ppm") == bands
    for name in ["line", "polygon"] {
      marks = tags(saved_sheet(), name)
      expect not marks.is_empty() and marks == tags(page, name)
    }
  })
}

test "a sheet numbers just the spots that are listed, and says whose are left out" with scenarios {
  with_designs([chair("Sharp", sharp_corners), shelf], () => {
    options = "-o out --cells 30 --spots 99 --skip-contacts"
    rows = run_command("a {options}").stdout.split_text("\n\n").list()[1].lines().size - 1
    page = saved_sheet()
    badges = tags(page, "text").filter(tag => tag.value("fill") == "black").map(tag => tag.text)

    // Each number is on the picture, and in the list beside it.
    numbers = List.filled_by(rows, index => "{index + 1}")
    expect badges == numbers + numbers and not page.contains(" on line ")

    expect run_command("b --against a {options}").exit_code == 0
    words = tags(saved_sheet(), "text").map(tag => tag.text)
    expect words.filter(text => text.contains("left out"))
      == ["B: Some spots at loads and supports are left out."]
  })
}
