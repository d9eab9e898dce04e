// Decides whether the supports keep each piece of a part from sliding and spinning.
import ./grid { Pixel }
import ./holding { Hold }
import ./mask { Mask, Patches }
import ./part { Refusal }

type Freedom = slides_sideways | slides_vertically | spins_about(Pixel)

// Any small rigid motion is a slide by (x, y) and a turn about the origin.
spec fn lets_move(hold: Hold, x: Int, y: Int, turn: Int) -> Bool {
  (not hold.stops_x or x - turn * hold.anchor.y == 0)
    and (not hold.stops_y or y + turn * hold.anchor.x == 0)
}

spec fn allows(holds: [Hold], x: Int, y: Int, turn: Int) -> Bool {
  every hold in holds { lets_move(hold, x, y, turn) }
}

// Whether a region with plastic at `pixel` can move without tearing, or straining a hold.
spec fn can_move(
  mask: Mask,
  holds: [Hold],
  region: [Pixel],
  pixel: Pixel,
  x: Int,
  y: Int,
  turn: Int,
) -> Bool {
  mask.is_cut_off(region) and region.has(pixel) and mask.is_solid(pixel) and every hold in holds {
    if region.has(hold.contact.pixel) { lets_move(hold, x, y, turn) }
  }
}

// This doesn't mention pieces, so that it can't share a mistake in finding them.
pub spec fn is_held(mask: Mask, holds: [Hold]) -> Bool {
  every region: List<Pixel>, pixel: Pixel, x: Int, y: Int, turn: Int {
    if can_move(mask, holds, region, pixel, x, y, turn) { x == 0 and y == 0 and turn == 0 }
  }
}

// Whether a piece can slide either way, or spin about some point.
spec fn is_loose(holds: [Hold]) -> Bool {
  allows(holds, 1, 0, 0)
    or allows(holds, 0, 1, 0)
    or any pivot: Pixel { allows(holds, pivot.y, -pivot.x, 1) }
}

spec fn is_fixed(holds: [Hold]) -> Bool {
  every x: Int, y: Int, turn: Int {
    if allows(holds, x, y, turn) { x == 0 and y == 0 and turn == 0 }
  }
}

// Returns a way for one rigid piece to move, if its holds leave it any.
fn freedom(holds: [Hold]) -> Freedom? {
  // A piece that's accepted can't move at all.
  claim if result is none { is_fixed(holds) }

  // A piece that's refused can move in the way that's reported.
  claim if result is some(:slides_sideways) { allows(holds, 1, 0, 0) }
  claim if result is some(:slides_vertically) { allows(holds, 0, 1, 0) }
  claim if result is some(:spins_about(pivot)) { allows(holds, pivot.y, -pivot.x, 1) }

  sideways = holds.first_where(hold => hold.stops_x) else return :slides_sideways
  vertical = holds.first_where(hold => hold.stops_y) else return :slides_vertically

  // Those two leave just one point to spin about. Another hold has to have leverage on it.
  pivot = Pixel { x: vertical.anchor.x, y: sideways.anchor.y }
  has_leverage = holds.any(hold => {
    (hold.stops_x and hold.anchor.y != pivot.y) or (hold.stops_y and hold.anchor.x != pivot.x)
  })

  if has_leverage { none } else { :spins_about(pivot) }
}

spec fn holds_on(piece: Int, pieces: Patches, holds: [Hold]) -> [Hold] {
  holds.filter(hold => pieces.at(hold.contact.pixel) == piece)
}

pub fn check_held(mask: Mask, holds: [Hold]) {
  // Nothing that's accepted can slide or spin, and nothing that's held is refused.
  claim if succeeds { is_held(mask, holds) }
  claim if fails {
    any piece in 0..mask.pieces().seeds.size { is_loose(holds_on(piece, mask.pieces(), holds)) }
  }

  pieces = mask.pieces()
  for piece, seed in pieces.seeds {
    motion = freedom(holds.filter(hold => pieces.at(hold.contact.pixel) == piece)) else continue
    prove is_loose(holds_on(piece, pieces, holds))
    subject: Text = if pieces.seeds.size == 1 {
      "the part"
    } else {
      "the part is in {pieces.seeds.size} pieces on this grid, and the one at {mask.grid.corner_text(seed)}"
    }

    how: Text = match motion {
      :slides_sideways => "slide left and right"
      :slides_vertically => "slide up and down"
      :spins_about(pivot) => "spin about {mask.grid.corner_text(pivot)}"
    }

    fail Refusal { reason: "{subject} is free to {how}" }
  }

  proof held_by_pieces(mask, pieces, holds)
}

proof fn held_by_pieces(mask: Mask, pieces: Patches, holds: [Hold]) {
  require mask.falls_into(pieces)
  require every piece in 0..pieces.seeds.size { is_fixed(holds_on(piece, pieces, holds)) }

  claim is_held(mask, holds)

  prove every region: List<Pixel>, pixel: Pixel, x: Int, y: Int, turn: Int {
    if can_move(mask, holds, region, pixel, x, y, turn) { x == 0 and y == 0 and turn == 0 }
  } by {
    if pieces.at(pixel) is some(piece) {
      // A region that has any of a piece has its seed, and so has all of that piece's holds.
      prove region.has(pieces.seeds[piece])
      prove allows(holds_on(piece, pieces, holds), x, y, turn)
    }
  }
}
