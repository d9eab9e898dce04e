// Decides whether the supports keep each piece of a part from sliding and spinning.
import ./contact { Hold }
import ./grid { Pixel }
import ./mask { Mask }
import ./part { Refusal }

type Freedom = slides_sideways | slides_vertically | spins_about(Pixel)

// Any small rigid motion is a slide by (x, y) and a turn about the origin.
spec fn allows(holds: [Hold], x: Int, y: Int, turn: Int) -> Bool {
  every hold in holds {
    (not hold.stops_x or x - turn * hold.anchor.y == 0)
      and (not hold.stops_y or y + turn * hold.anchor.x == 0)
  }
}

// Returns a way for one rigid piece to move, if its holds leave it any.
fn freedom(holds: [Hold]) -> Freedom? {
  // A piece that's accepted can't move at all.
  claim if result is none {
    every x: Int, y: Int, turn: Int {
      if allows(holds, x, y, turn) { x == 0 and y == 0 and turn == 0 }
    }
  }

  // A piece that's refused can move in the way that's reported.
  claim if result is some(:slides_sideways) { allows(holds, 1, 0, 0) }
  claim if result is some(:slides_vertically) { allows(holds, 0, 1, 0) }
  claim if result is some(:spins_about(pivot)) { allows(holds, pivot.y, -pivot.x, 1) }

  sideways = holds.first_where(hold => hold.stops_x) else return :slides_sideways
  vertical = holds.first_where(hold => hold.stops_y) else return :slides_vertically

  // Those two leave just one point to spin about. Another hold has to have leverage on it.
  pivot = Pixel { x: vertical.anchor.x, y: sideways.anchor.y }
  has_leverage = holds.any(hold => {
    (hold.stops_x and hold.anchor.y != pivot.y) or (hold.stops_y and hold.anchor.x != pivot.x)
  })

  if has_leverage { none } else { :spins_about(pivot) }
}

pub fn check_held(mask: Mask, holds: [Hold]) {
  pieces = mask.pieces()
  for piece, seed in pieces.seeds {
    motion = freedom(holds.filter(hold => pieces.at(hold.contact.pixel) == piece)) else continue
    subject: Text = if pieces.seeds.size == 1 {
      "the part"
    } else {
      "the part is in {pieces.seeds.size} pieces on this grid, and the one at {mask.grid.corner_text(seed)}"
    }

    how: Text = match motion {
      :slides_sideways => "slide left and right"
      :slides_vertically => "slide up and down"
      :spins_about(pivot) => "spin about {mask.grid.corner_text(pivot)}"
    }

    fail Refusal { reason: "{subject} is free to {how}" }
  }
}
