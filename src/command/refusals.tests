// Parts that are loose, or whose descriptions have a mistake.
import server/scenarios { CommandResult, read_file_bytes, run_command }
import ../main { expect_refusal, with_designs }
import ./parts { bracket, chair, filleted, loaded_shelf, sharp_corners }

test "nothing is saved for a part that's refused" with scenarios {
  (text, reason) = each(
    ("solid rect 0,0 80,20", "the part is free to slide left and right"),
    ("solid rect 0,0 80,20\nhold at 5,5", "the part is free to spin about 5.0,5.0"),
    (
      "solid circle 0,0 20\nhold y along -30,-20 30,-20\nhold at 0,0\nload 0,-10 at 20,0",
      "the part is free to spin about 0.0,0.0",
    ),
    ("solid rect 0,0 80,20\nload 0,-1 at 0,90", "line 2: this load doesn't touch the plastic"),
    ("solid rect 0,0 80,twenty", "line 1: expected a coordinate, but found 'twenty'"),
  )
  expect_refusal(text, "--cells 10", reason)
}

test "a cut part, a wheel on an axle and a slot that's rounded too far are refused" with scenarios {
  (text, reason) = each(
    (
      "solid rect 0,0 150,30\nhole rect 90,-1 90.01,31\nhold along 0,0 0,30\nload 0,-10 at 60,30",
      "the part is in 2 pieces on this grid, and the one at 90.1,0.0 is free to slide left and right",
    ),
    (
      "solid circle 50,20 20\nhold y along 0,0 100,0\nhold at 50,20\nload 0,-10 at 70,20",
      "the part is free to spin about 50.00,20.00",
    ),
    (
      "title Slot\nsolid rect 0,0 120,40\nhole rect 40,15 80,25 round 6\nhold along 0,0 0,40",
      "line 3: the side after corner 2 is too short for that rounding",
    ),
  )
  expect_refusal(text, "", reason)
}

test "a load that hangs in the air is refused" with scenarios {
  expect_refusal(
    "solid rect 0,0 150,40\nhold at 10,0\nhold y at 140,0\nload 0,-40 at 60,40.8",
    "",
    "line 4: this load doesn't touch the plastic",
  )
}

test "a loose part is still refused when contacts are skipped" with scenarios {
  expect_refusal(
    chair("Sharp", sharp_corners).replace("hold along", "hold y along"),
    "--skip-contacts",
    "the part is free to slide left and right",
  )
}

test "if any design is refused, its file is named and nothing is listed or saved" with scenarios {
  (text, reason) = each(
    ("solid rect 0,0 80,20\nhold at 5,5", "the part is free to spin about 5.0,5.0"),
    ("solid rect 0,0 80,twenty", "line 1: expected a coordinate, but found 'twenty'"),
    ("hold at 0,0", "the part has no solid shape"),
    (
      "solid rect 0,0 0.1,0.1\nhold along 0,0 0.1,0",
      "no plastic is left, or it's all too thin for the grid",
    ),
  )
  with_designs([loaded_shelf, text], () => {
    for designs in ["a --against b", "b --against a", "a --against a --against b --against a"] {
      expect run_command("{designs} -o out --cells 10")
        == CommandResult { exit_code: 1, stderr: "fringes: b: {reason}\n" }
      expect read_file_bytes("out/fringes.ppm") is none
    }
  })
}

test "a design that spins is refused by name" with scenarios {
  spins = "{filleted}\nhold at 20,80\nload 0,-20 along 150,0 150,20"
  with_designs([bracket(filleted), spins], () => {
    expect run_command("a --against b -o out") == CommandResult {
      exit_code: 1,
      stderr: "fringes: b: the part is free to spin about 20.0,80.0\n",
    }
  })
}
