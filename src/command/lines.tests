// Lines of load and support: their allowance, and the even stress that they leave in a bar.
import server/scenarios { run_command }
import ../main { expect_list, saved, saved_sheet, with_designs }
import ../shown { tags }

const raked_back = "solid polygon 0,0 14,0 45,131 31,131"

test "a load that's typed in whole millimeters acts on a raked edge" with scenarios {
  expect_list(
    ["{raked_back}\nhold along 0,0 14,0\nload 20,0 along 12,51 23,99"],
    "--spots 2",
    """
      Untitled part
      6 mm polycarbonate, which moves by up to 2.16 mm

      #    MPa  bands  at (mm)   kind         where
      1  13.22   10.4  14.0,0.1  compression  support on line 2
      2   8.19    6.5  0.0,0.0   tension      support on line 2
      """,
  )
}

test "a load finds a raked edge on a finer grid too" with scenarios {
  expect_list(
    ["{raked_back}\nhold along 0,0 14,0\nload 20,0 along 23,99 13,57"],
    "--spots 2 --cells 300",
    """
      Untitled part
      6 mm polycarbonate, which moves by up to 2.29 mm

      #    MPa  bands  at (mm)     kind         where
      1  16.47   12.7  13.97,0.00  compression  support on line 2
      2   9.67    7.7  0.00,0.00   tension      support on line 2
      """,
  )
}

test "a clamp that's typed in whole millimeters holds a raked edge" with scenarios {
  expect_list(
    ["{raked_back}\nhold along 2,7 9,40\nload 20,0 at 38,131"],
    "--spots 1",
    """
      Untitled part
      6 mm polycarbonate, which moves by up to 2.29 mm

      #    MPa  bands  at (mm)   kind     where
      1  35.74   29.8  9.4,39.8  tension  support on line 2
      """,
  )
}

test "an even bar that's 5% under the least stress has no hot spots" with scenarios {
  (sheet_of, options, text) = each(
    (
      "6 mm polycarbonate",
      "",
      "solid rect 0,0 220,65\nhold x along 0,0 0,65\nhold y at 0,0\nload 3.705,0 along 220,0 220,65",
    ),
    (
      "6 mm polycarbonate",
      "",
      "solid rect 0,0 320,50\nhold y along 0,0 320,0\nhold x at 0,0\nload 0,-18.24 along 0,50 320,50",
    ),
    (
      "6 mm polycarbonate",
      "",
      "solid rect 0,0 55,290\nhold y along -20,0 80,0\nhold x at 0,0\nload 0,-3.135 along 80,290 -20,290",
    ),
    (
      "6 mm polycarbonate",
      "--cells 100",
      "solid rect 0,0 450,60\nhold x along 0,0 0,60\nhold y at 0,30\nload 3.42,0 along 450,0 450,60",
    ),
    (
      "3 mm epoxy",
      "",
      """
        material epoxy
        thickness 3
        solid rect -100,10 290,30
        hold x along 290,10 290,30
        hold y at 290,20
        load -0.57,0 along -100,10 -100,30
        """,
    ),
  )
  expect_list([text], options, """
    Untitled part
    {sheet_of}, which moves by up to 0.00 mm

    No hot spots: there's no stress to speak of.
    """)
}

test "an even bar has no hot spot when its rollers are in two lines" with scenarios {
  text = """
    solid rect 0,0 225,74
    hold x along 0,0 0,18
    hold x along 0,18 0,74
    hold y at 0,0
    load 4.218,0 along 225,0 225,74
    """
  expect_list(
    [text],
    "",
    """
      Untitled part
      6 mm polycarbonate, which moves by up to 0.00 mm

      No hot spots: there's no stress to speak of.
      """,
  )
}

test "an even bar has no hot spot when a roller at a point is among the others" with scenarios {
  text = """
    solid rect 0,0 175,306.9
    hold x along 175,0 175,306.9
    hold x at 175,306.9
    hold y at 175,0
    load -17.4933,0 along 0,0 0,306.9
    """
  expect_list(
    [text],
    "--spots 6 --cells 40",
    """
      Untitled part
      6 mm polycarbonate, which moves by up to 0.00 mm

      No hot spots: there's no stress to speak of.
      """,
  )
}

test "divided rollers give the pictures and the triangles of one line, alone or compared"
    with scenarios {
  rest = "solid rect 0.6,0 80,21\nhole circle 9,9 4\nhold y at 0.6,0\nload 600,0 along 80,0 80,21"
  with_designs(
    ["{rest}\nhold x along 0,0 0,21", "{rest}\nhold x along 0,21 0,2\nhold x along 0,0 0,2"],
    () => {
      options = "-o out --cells 30 {each("", "--against b")}"
      expect run_command("a {options}").exit_code == 0
      (fringes, bands) = (saved("fringes.ppm"), saved("bands.ppm"))
      triangles = tags(saved_sheet(), "polygon")
      expect run_command("b {options}").exit_code == 0
      expect saved("fringes.ppm") == fringes and saved("bands.ppm") == bands
      expect tags(saved_sheet(), "polygon") == triangles
    },
  )
}
