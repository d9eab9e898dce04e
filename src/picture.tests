import random
import ./fixtures { solved }
import ./random_parts

const black: Rgb = [0, 0, 0]
const yellow: Rgb = [255, 196, 39]
const half_yellow: Rgb = [188, 143, 25]

test "with no load, every pixel is exactly black" {
  load = each("", "load 0,0 at 80,20")
  unloaded =
    solved("solid rect 0,0 80,30 round 4\nhole circle 30,12 7\nhold along 0,0 0,30\n{load}", 8)
  for shown in [fringes(unloaded, :circular), fringes(unloaded, :plain(20.0)), bands(unloaded)] {
    expect shown.pixels == List.filled(96 * 56, black)
  }
}

test "counting the bands across a beam gives back its stress" {
  // Halfway along, beam theory gives 6 * 12 * 40 / 8^2 = 45 N/mm at each edge, or 6.4 bands.
  shown = bands(solved("solid rect 0,0 80,8\nhold along 0,0 0,8\nload 0,-12 along 80,0 80,8", 80))
  column = List.filled_by(64, y => shown.pixels[(16 + y) * shown.width + shown.width / 2][0])
  dark_lines = List
    .filled_by(62, y => y + 1)
    .count(y => column[y] < column[y - 1] and column[y] <= column[y + 1])

  // There is no band 0 in the middle, where shear alone makes 0.64 of a band.
  expect dark_lines == 6 + 6
}

test "the picture is the right way up" {
  ell = "solid rect 0,0 80,80\nhole rect 40,40 81,81\nhold along 0,80 40,80\nload 0,-50 at 80,20"
  shown = fringes(solved(ell, 10), :circular)
  expect shown.pixels[36 * shown.width + 76] == black
  expect shown.pixels[36 * shown.width + 20] != black
  expect shown.pixels[76 * shown.width + 76] != black
}

test "a PPM is a header and then the pixels" {
  shown = Picture { width: 2, height: 1, pixels: [['a', 'b', 'c'], ['d', 'e', 'f']] }
  expect shown.ppm() == "P6\n2 1\n255\nabcdef".bytes
}

test "pictures are joined from left to right" {
  pictures = ["abcd", "efgh", "ijkl"].map(levels => Picture {
    width: 2,
    height: 2,
    pixels: levels.bytes.map(level => [level; 3]),
  })

  joined = side_by_side(pictures)
  expect (joined.width, joined.height) == (6, 2)
  expect joined.pixels.map(pixel => pixel[0]) == "abefijcdghkl".bytes
  expect side_by_side(pictures[..1]) == pictures[0]
}

test "with no load, any part is black or else refused" (corners: [(u8, u8); 4], degrees: u8) {
  points = corners.map(((x, y)) => "{x},{y}").join(" ")
  unloaded = solved(
    "solid rect 0,0 255,255\nhole polygon {points}\nhold along 0,0 255,0",
    4,
  ) catch _ {
    return
  }

  expect fringes(unloaded, :plain(F64(degrees))).pixels.all(pixel => pixel == black)
}

// A band takes this many newtons for each millimeter of a bar's depth, however thick it is. These
// numbers are README.md's, and are written out so that a slip in the program's table shows.
const plastics = [("polycarbonate", 7.0), ("epoxy", 11.0), ("acrylic", 130.0)]

fn pulled_bar(material: Str, thickness: Int, force: F64) -> Text {
  """
    material {material}
    thickness {thickness}
    solid rect 0,0 80,20
    hold x along 0,0 0,20
    hold y at 0,0
    load {force},0 along 80,0 80,20
    """
}

test "a pulled bar of each plastic goes dark at each whole band, and is brightest in between" {
  (name, newtons) = each(plastics)
  for (band, thickness, color) in [
    (0.5, 6, yellow),
    (1.0, 6, black),
    (9.0, 2, black),
    (9.5, 2, yellow),
  ] {
    shown = bands(solved(pulled_bar(name, thickness, band * newtons * 20.0), 4))
    expect shown.pixels[20 * shown.width + 32] == color
  }
}

test "a shelf with a band in each pixel is an even tone at midspan" {
  shelf = "solid rect 0,0 600,20\nhold at 0,0\nhold y at 600,0\nload 0,-120 along 0,20 600,20"
  shown = bands(solved(shelf, 150))
  expect List.filled_by(40, y => shown.pixels[(16 + y) * shown.width + 616])
    == List.filled(40, half_yellow)
}

type Depth = Int where 2 <= it <= 5
type WholeBands = Int where 0 <= it <= 60

test "a bent beam shows just the bands that it has, or else an even tone" (
  depth: Depth,
  whole: WholeBands,
  is_upright: Bool,
) {
  // A cell is a millimeter. By beam theory, the outermost pixels have half a band over `whole`.
  pixels = 8 * depth
  bands_per_pixel = F64(2 * whole + 1) / F64(pixels - 1)
  force = 7.0 * (8.0 * bands_per_pixel) * F64(depth * depth) / 12.0
  text: Text = if is_upright {
    """
      solid rect 0,0 {depth},24
      hold along 0,0 {depth},0
      load 0,{force} at 0,24
      load 0,{-force} at {depth},24
      """
  } else {
    """
      solid rect 0,0 24,{depth}
      hold along 0,0 0,{depth}
      load {force},0 at 24,0
      load {-force},0 at 24,{depth}
      """
  }

  shown = bands(solved(text, 24))
  across = List.filled_by(pixels, i => {
    (x, y) = if is_upright { (16 + i, shown.height / 2) } else { (shown.width / 2, 16 + i) }
    shown.pixels[y * shown.width + x][0]
  })

  dark_lines = List
    .filled_by(pixels - 2, i => i + 1)
    .count(i => across[i] < across[i - 1] and across[i] <= across[i + 1])
  if bands_per_pixel > 0.4 {
    expect across == List.filled(pixels, half_yellow[0])
  } else {
    expect dark_lines == 2 * whole + 1
  }
}

test "a drawn part has the even tone in just its crowded pixels" (seed: u64) {
  var rng = random.new(seed)
  solution = solved(random_parts.banded(edit rng), 6 + rng.below(6))
  (shown, crowded) = (bands(solution), banding.crowded_pixels(solution))
  for index, color in shown.pixels {
    at = Pixel { x: index % shown.width, y: shown.height - 1 - index / shown.width }
    own = optics.sodium(solution.band_count(solution.stress(at)))
    expect color == if crowded.has(at) { half_yellow } else { own }
  }
}
