// The warnings about curves that are too tight for the grid.
import server/scenarios { run_command }
import ../main { expect_list, saved_sheet, with_designs }
import ../shown { tags }
import ./parts { bracket, loaded_shelf, rail }

test "a dowel hole is called a hole, with a warning" with scenarios {
  text = rail("hole circle 225,30 3")
  expect_list(
    [text],
    "--spots 1",
    """
      Untitled part
      6 mm polycarbonate, which moves by up to 0.47 mm

      #   MPa  bands  at (mm)     kind     where
      1  6.42    4.9  225.0,33.0  tension  hole on line 2

      The grid is too coarse for the curve at #1, so the stress there may be far off.
      """,
  )
}

test "a small fillet is an edge, with a warning" with scenarios {
  text = bracket("solid polygon 0,0 150,0 150,20 40,20 round 1 40,80 0,80")
  expect_list(
    [text],
    "--spots 1",
    """
      Untitled part
      6 mm polycarbonate, which moves by up to 1.53 mm

      #    MPa  bands  at (mm)    kind     where
      1  14.23   11.3  40.5,20.0  tension  edge

      The grid is too coarse for the curve at #1, so the stress there may be far off.
      """,
  )
}

test "one warning names each spot on a tight curve" with scenarios {
  text = rail("hole circle 150,30 3\nhole circle 300,30 5")
  expect_list(
    [text],
    "--spots 2",
    """
      Untitled part
      6 mm polycarbonate, which moves by up to 0.47 mm

      #   MPa  bands  at (mm)     kind     where
      1  7.36    5.0  299.6,34.9  tension  hole on line 3
      2  6.42    4.9  150.0,33.0  tension  hole on line 2

      The grid is too coarse for the curve at #1, #2, so the stress there may be far off.
      """,
  )
}

test "the warning follows the remark on sharp corners" with scenarios {
  text = bracket("solid rect 0,0 150,20\nsolid rect 0,0 40,80\nhole circle 70,16 1")
  expect_list(
    [text],
    "--spots 2",
    """
      Untitled part
      6 mm polycarbonate, which moves by up to 1.54 mm

      #    MPa  bands  at (mm)    kind     where
      1  14.76   11.0  40.9,19.9  tension  sharp inside corner
      2   7.07    5.5  70.0,17.0  tension  hole on line 3

      A sharp corner's stress keeps rising as the grid gets finer. Try rounding it.

      The grid is too coarse for the curve at #2, so the stress there may be far off.
      """,
  )
}

test "with enough cells, a hole needs no warning" with scenarios {
  set_time_limit(120s)
  text = rail("hole circle 225,30 4")
  expect_list(
    [text],
    "--spots 1 --cells 400",
    """
      Untitled part
      6 mm polycarbonate, which moves by up to 0.47 mm

      #   MPa  bands  at (mm)     kind     where
      1  7.57    6.3  224.9,25.9  tension  hole on line 2
      """,
  )
}

test "a screw hole with no spot brings a warning" with scenarios {
  text = """
    solid rect 0,0 900,60
    hole circle 450,12 1.5
    hold y along 0,0 0,60
    hold y along 900,0 900,60
    hold x at 0,30
    load 0,-200 along 0,60 900,60
    """
  expect_list(
    [text],
    "--spots 2",
    """
      Untitled part
      6 mm polycarbonate, which moves by up to 7.40 mm

      #   MPa  bands  at (mm)     kind         where
      1  6.26    5.4  438.0,0.0   tension      edge
      2  6.17    5.3  450.0,59.3  compression  load on line 6

      The grid is too coarse for a curve on line 2, so a hot spot may be missing.
      """,
  )
}

test "a lost hole and a slot bring that warning, but not a hole that's covered or in the air"
    with scenarios {
  text = """
    solid rect 0,0 600,30
    hole circle 300,7 4
    hole circle 100,15 0.2
    hole circle 200,15 2
    solid rect 190,5 210,25
    hole rect 440,12 470,18 round 3
    hole circle 300,50 2
    hold at 0,0
    hold y at 600,0
    load 0,-250 along 0,30 600,30
    """
  expect_list(
    [text],
    "--spots 1",
    """
      Untitled part
      6 mm polycarbonate, which moves by up to 22.45 mm

      #    MPa  bands  at (mm)    kind     where
      1  43.90   36.3  300.0,2.5  tension  hole on line 2

      The grid is too coarse for the curve at #1, so the stress there may be far off.

      The grid is too coarse for a curve on lines 3, 6, so a hot spot may be missing.

      Some bands are too close to count. Try a lighter load or more cells.
      """,
  )
}

test "that warning gives five lines of six missed curves" with scenarios {
  text = """
    solid rect 0,0 450,60
    hole circle 40,30 0.1
    hole circle 80,30 0.1
    hole circle 120,30 0.1
    hole circle 300,30 0.1
    hole circle 340,30 0.1
    hole circle 380,30 0.1
    hole circle 210,36 12
    hold x along 0,0 0,60
    hold y at 0,30
    load 900,0 along 450,0 450,60
    """
  expect_list(
    [text],
    "--spots 1",
    """
      Untitled part
      6 mm polycarbonate, which moves by up to 0.54 mm

      #    MPa  bands  at (mm)     kind     where
      1  10.51    8.7  210.0,48.0  tension  hole on line 8

      The grid is too coarse for a curve on lines 2, 3, 4, 5, 6 and more, so a hot spot may be missing.
      """,
  )
}

test "in a comparison, a curve is judged on the shared grid, and only for its own design"
    with scenarios {
  drilled = "{loaded_shelf}hole circle 72,8 3"
  with_designs([drilled, "solid rect 0,0 160,16\nhole circle 66,8 1\nhold along 0,0 0,16"], () => {
    options = "-o out --cells 80 --spots 1"
    expect not run_command("a {options}").stdout.contains("too coarse")

    remark = "The grid is too coarse for a curve on line 5, so a hot spot may be missing."
    expect run_command("b --against a {options}").stdout
        .lines()
        .filter(line => line.contains("missing"))
      == [remark]
    words = tags(saved_sheet(), "text").map(tag => tag.text)
    expect words.filter(text => text.contains("missing")) == ["B: {remark}"]
  })
}
