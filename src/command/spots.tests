// Which spots are listed, and how they're named.
import server/scenarios { run_command, write_file }
import ../main { expect_list, with_designs }
import ./parts { bracket, rail }

test "a square hole is sharp" with scenarios {
  text = rail("hole rect 222,27 228,33")
  expect_list(
    [text],
    "--spots 1",
    """
      Untitled part
      6 mm polycarbonate, which moves by up to 0.47 mm

      #   MPa  bands  at (mm)     kind     where
      1  6.88    5.3  225.0,33.0  tension  sharp inside corner

      A sharp corner's stress keeps rising as the grid gets finer. Try rounding it.
      """,
  )
}

test "a brace's 150 degree corner is sharp" with scenarios {
  text = bracket("solid polygon 0,0 150,0 150,20 57,20 40,30 40,80 0,80")
  expect_list(
    [text],
    "--spots 1",
    """
      Untitled part
      6 mm polycarbonate, which moves by up to 1.21 mm

      #   MPa  bands  at (mm)    kind     where
      1  9.22    7.5  56.8,20.0  tension  sharp inside corner

      A sharp corner's stress keeps rising as the grid gets finer. Try rounding it.
      """,
  )
}

test "a scooped bar is worst at the scoop, and not at its loaded end" with scenarios {
  text = """
    solid rect 0,0 220,65
    hole circle 103,363 300
    hold x along 0,0 0,65
    hold y at 0,0
    load 100,0 along 220,0 220,65
    """
  expect_list(
    [text],
    "--spots 1",
    """
      Untitled part
      6 mm polycarbonate, which moves by up to 0.02 mm

      #   MPa  bands  at (mm)     kind     where
      1  0.31    0.3  102.7,62.9  tension  hole on line 2
      """,
  )
}

test "a point load and a pin are hot spots" with scenarios {
  expect_list(
    ["solid rect 0,0 150,40\nhold at 10,0\nhold y at 140,0\nload 0,-40 at 60.3,40"],
    "--spots 2",
    """
      Untitled part
      6 mm polycarbonate, which moves by up to 0.04 mm

      #   MPa  bands  at (mm)    kind         where
      1  6.41    1.7  60.3,39.9  compression  load on line 4
      2  3.06    0.5  9.9,0.0    compression  support on line 2
      """,
  )
}

test "the spot beside a point load is named for it" with scenarios {
  text = """
    solid rect 0,0 100,20
    hold along 0,0 0,20
    load 0,-10 at 100,10
    """
  expect_list(
    [text],
    "--spots 1 --cells 300",
    """
      Untitled part
      6 mm polycarbonate, which moves by up to 0.36 mm

      #   MPa  bands  at (mm)      kind     where
      1  5.88    4.7  99.96,10.29  tension  load on line 3
      """,
  )
}

test "a part that bends too far brings a warning" with scenarios {
  text = """
    solid rect 0,0 200,8
    hold along 0,0 0,8
    load 10,-5 along 200,0 200,8
    """
  expect_list(
    [text],
    "--spots 1",
    """
      Untitled part
      6 mm polycarbonate, which moves by up to 21.74 mm

      #    MPa  bands  at (mm)  kind     where
      1  17.29   12.6  0.0,7.8  tension  support on line 2

      The part bends too far for these numbers to be trusted. Try a lighter load.

      Some bands are too close to count. Try a lighter load or more cells.
      """,
  )
}

test "a slat that's cut from a large disk is listed as one that's cut from a plank" with scenarios {
  rest = """
    hole circle 0,500 494
    hole rect -600,-1 -50,1100
    hole rect 50,-1 600,1100
    hole rect -600,10 600,1100
    hole rect -600,-1 600,3
    hold along -50,0 -50,10
    load 0,-5 along 50,0 50,10
    """
  with_designs(["solid circle 0,500 500\n{rest}"], () => {
    write_file("plank", "solid rect -50,3 50,10\n{rest}")
    from_plank = run_command("plank -o out --spots 1")
    expect from_plank.stdout.contains("The part bends too far")
    expect run_command("a -o out --spots 1") == from_plank
  })
}
