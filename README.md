# Stress in Rainbow Fringes

Loads a flat plastic part, draws the colored bands that it would show between crossed polarizing filters, and points out where the stress gathers.

    stet build
    tmp/main examples/chair.part --out tmp/chair
    tmp/main examples/rounded-chair.part --out tmp/rounded-chair

The first chair is worst at the sharp corner where its back meets its seat, at 11.6 MPa. With its corners rounded, the worst is 5.1. Each run saves four files:

| File | What it shows |
|-|-|
| fringes.ppm | The part in white light. |
| bands.ppm | The part in yellow sodium light. Each dark band is one more equal step of stress. Count from a place that's black in white light too. |
| hot-spots.txt | The hot spots, worst first by von Mises stress. This is also printed. |
| sheet.svg | A page for a browser: the fringes, with the supports, loads, numbered hot spots and a key to the colors. |

| Option | Meaning |
|-|-|
| `--against PART` | Compare it with another design, as shown below. Give this up to three times. |
| `--cells N` | Grid cells along the part's longer side, from 4 to 400 (default 150). A cell is 8 pixels. At 400, a full square takes about 10 seconds and 1.2 GB. |
| `--angle DEGREES` | Use plain crossed filters for the fringes, turned counterclockwise by this much, in place of circular ones. Dark brushes then show where the stress lines up with them. |
| `--spots N` | List at most this many hot spots (default 6). |
| `--apart MM` | Keep them at least this far apart (default a 16th of the longer side). |
| `--skip-contacts` | Leave out the spots at loads and supports, but never the worst spot. See below. |

It exits with 1 if a part is refused, and then names its file and saves nothing. It exits with 2 for a bad option or a file that can't be read or saved.

On the sheet, arrows are loads and triangles are supports. A hollow triangle is a roller.

## Bands that are too close to count

Pixels can't show bands that are nearly as fine as they are, and would make broad false ones. So a pixel of plastic is *crowded* if its bands differ by over 0.4 from those of plastic directly left, right, above or below. In bands.ppm, every crowded pixel has one even tone, with half a bright band's light. Don't count across it. If over 2% of a part's plastic is crowded, the list and the sheet say "Some bands are too close to count. Try a lighter load or more cells."

## Skipping the spots at loads and supports

    tmp/main examples/chair.part --skip-contacts --out tmp/chair

The chair's spots 3 and 6 are a foot and the sitter's weight. This gives their places to spots that come from its shape.

- It takes the list as it would be with no limit, and passes over the spots that are named "load on line N" or "support on line N". The others move up, and `--spots` counts those that are listed. A sharp inside corner stays, even if a load or a support is there too.
- **The worst spot always stays,** so that a part never looks safer than it is. The example ring is worst at its support, so that's still its spot 1.
- A spot that's passed over still keeps others away, as `--apart` says.
- The sheet and the remarks go by the spots that are listed, and use their new numbers. If one is missing that would have been listed without the option, the last remark is "Some spots at loads and supports are left out."
- The two PPM pictures don't change, and the sheet still draws every load and support.
- With `--against`, each design skips its own spots and has its own remark. Rows start from the spots that are listed. A figure is still the highest stress in its row, even if that's at a load or a support.

## Comparing designs

    tmp/main examples/chair.part --against examples/rounded-chair.part --out tmp/chairs

The first description is design A, and the others are B, C and D. The list has each one's usual report, and then this:

    Place by place, in MPa
    1. at 78.1,90.4: A 11.62*, B 5.09 (-56%)
    2. at 78.1,71.4: A 6.99*, B 2.66 (-62%)
    3. at 98.9,0.0: A 4.47, B 4.05 (-9%)
    4. at 94.2,92.5: A 4.28, B 4.00 (-7%)
    5. at 28.2,72.0: A 3.11, B 3.28 (+5%)
    6. at 37.3,89.8: A 2.89, B 2.84 (-2%)

    A figure with * depends on the grid.

- The designs keep their coordinates and share one grid, so draw them in the same place. Every option applies to them all. `--cells` and the default `--apart` go by the box around all their plastic, so a design's numbers may differ from those that it has alone. A line's allowance, and the warning that a part bends too far, go by each design's own size.
- Each listed spot starts a row, unless an earlier row covers it. They go worst first, and the earlier design first in a tie. A row covers the pixels that are nearer to it than spots may be to each other, and that no earlier row covers.
- A figure is that design's highest stress in those pixels, or `-` if it has no plastic there. It has a `*` if its pixel is at a sharp inside corner, or on a curve that's too tight for the grid.
- The change is from A. It's left out if either has no plastic there, or A is under 0.01 MPa.
- A last remark says if the designs don't carry the same loads. Loads are the same if their nonzero forces match one for one, in any order, wherever they act.

The same four files are saved. Each PPM has the designs from left to right. The sheet has them two across at one scale, each with its own key, and rings each figure with its row's number. Its remarks use those numbers too. Four full squares at 400 cells take about 40 seconds and 1.4 GB, and save 420 MB.

## Describing a part

Lengths are in millimeters and forces in newtons. x runs right and y runs up, and a pair is written `x,y` with no space. `#` starts a comment. In a title it has to be a word by itself to do that, so `title Stool #2` keeps its number.

    title Shelf bracket
    material polycarbonate   # the default; or epoxy, or acrylic, which shows few bands
    thickness 6              # the default

    solid polygon 0,0 20,0 20,50 round 10 90,60 90,75 0,75
    hole circle 45,64 4
    hold along 0,0 0,75
    load 0,-60 along 70,75 90,75

| Line | Meaning |
|-|-|
| `solid SHAPE`, `hole SHAPE` | Adds plastic or cuts it away, on top of the shapes before it. |
| `hold PLACE` | Holds the part still there. At a point it's a pin, which the part can turn on. |
| `hold x PLACE`, `hold y PLACE` | Stops movement in that direction only, like a roller. |
| `load FX,FY PLACE` | Pushes with this force in all. |

A SHAPE is `rect CORNER OPPOSITE-CORNER`, `circle CENTER RADIUS` or `polygon CORNER CORNER CORNER …`. Put `round RADIUS` after a rect, or after any corner of a polygon. A PLACE is `at POINT`, or `along POINT POINT` for all the plastic that the line between them meets. A line that only touches a wheel or a tip holds it at one point, which it can turn on. To clamp a curve, sink the line a little way in, as examples/ring.part does. A load across a flat and a wheel presses on both, in shares that depend on the grid. To avoid that, give two loads.

A line may miss a straight edge by an allowance of 0.75 mm, or a fiftieth of the part's longer side if that's less, on any grid. So whole millimeters will do on a part that's 37.5 mm or longer. If both ends are within the allowance of one straight stretch of the plastic's edge, inside or outside, the line acts as if each end were that stretch's nearest point. Of several stretches, it takes the least sum of the two distances. A line stays put if it's under four allowances long, if it already lies exactly along a straight edge, or if it's all outside the stretch and mostly in other plastic, across a gap.

That's all that the allowance covers. It doesn't move a point, a line beside a curve, or one that runs past a corner or a notch by more than the allowance. Such a line acts only where it's within a pixel of the plastic, so give its ends exactly.

A point may miss the plastic by four pixels each way. A support pulls as well as pushes, so a foot never lifts off the floor. The part has no weight of its own, and never yields, buckles or touches itself. The list warns if it moves by over a tenth of its length.

The plastics have these typical values, and a real sheet may differ. Each band is a step in stress of the fringe value over the thickness.

| Material | Fringe value (N/mm) | Young's modulus (MPa) | Poisson's ratio |
|-|-|-|-|
| polycarbonate | 7 | 2,400 | 0.38 |
| epoxy | 11 | 3,300 | 0.37 |
| acrylic | 130 | 3,000 | 0.38 |

A spot is listed at a "sharp inside corner" just when the part as described has one within two cells of it. That's a point where the plastic's edge turns at once by 20 degrees or more, with more plastic than air around it: an unrounded corner of a solid or a hole, or a place where shapes meet. A corner that another shape covers or cuts away doesn't count, and a circle or a rounded corner is never sharp, however small.

Otherwise a spot is named for a load, or else a support, that touches the plastic within a cell of it. But a load `along` a line never names a spot that's within two cells of an inward curve of any radius. That spot is named as if the load weren't there. A spot that would then be named "edge", "interior" or a hole is named for a load or a support `at` a point, if one is within two cells. Of several, loads come first, and then the earliest line.

The stress at a sharp inside corner, at a single point that's loaded or held, at the end of a clamp (`hold along`), and where rollers stop partway along a side keeps rising as the grid gets finer. So compare such spots only on one grid, as `--against` does. A leg or a fillet needs to be a few cells across for its numbers to be good.

The list and the sheet say "Some plastic is too thin for the grid" whenever the grid breaks a neck or a tie, or loses a whole piece. They also do if any neck is under two and a half pixels thick, even if it survives. A neck is a place where the plastic gets no thinner in either direction, so an even strip is one, and a corner or a tapering tip isn't. If such a part is refused as loose, or because something doesn't touch it, the refusal says so too. Thicken the plastic, or raise `--cells`.

A bar's ends make no hot spot if it has rollers along one whole side and a straight push or pull along the whole opposite side. The lines may overshoot the plastic. Such a bar's list still has spots, since some pixel is always the highest, but they're all at force over area.

Rollers that meet or overlap, and together cover a whole level or upright side, are solved and drawn as one line, in any number, order or direction.

## Limits

- A pin inside the plastic can be hard to see on the sheet.
- A long title is cut off on a single part's sheet. The list has all of it.
- The spot at the tip of a slanted notch can fall just over two cells from it, and so miss its name of "sharp inside corner".
- A hole that cuts nothing isn't pointed out, as when it comes before its solid or misses the part.
- A pin (`hold at`) among a side's rollers can make a false hot spot, which was up to a fifth too high in trials. To keep the part from sliding along them, use a roller that holds the other way.

## How far to trust it

What's said here of a part goes for each design in a comparison.

Proved, for every run that finishes:
- **A part that can slide or spin is never solved,** and a part is called loose only if one of its pieces can. Only the described supports count, each in its own directions, and a pin at just one point, but rollers may be joined into one line. That line stays with the described rollers. Whether they are joined, and that the solver then holds the part in the same way are only tested.
- **Nothing is saved or listed if a description is refused,** or its part can't be solved.
- **With no load, every pixel of both pictures is exactly black,** with either kind of filter. Beside a design that has a load, this is only tested.
- **The band picture has the even tone in every crowded pixel,** and each other pixel of plastic has the light for its own bands. That this leaves a beam with no false bands, the lights' colors, and when the remark is given are only tested.
- **The first hot spot has the part's worst stress,** unless that's under 0.01 MPa. The spots go worst first, each has its own pixel's stress, and they're at least three cells apart. All of this holds with `--skip-contacts` too. Which spots follow the first, and that they obey `--spots` and `--apart`, is only tested.
- **With `--skip-contacts`, no spot but the first is named as a load or a support.** That it keeps all the others unchanged, says when some are left out, and leaves the pictures alone is only tested. That each spot has the right name is only tested too.
- **In a comparison, each design's worst stress is among its figures,** unless it's under 0.01 MPa. Each figure is the stress of a pixel in its own design. Where the rows start, and which pixels each covers, is only tested.
- **A load or a support touches only plastic that's near it:** within five pixels each way of where it's placed, or 33 where the grid has lost a tip. Spreading the force from there is only tested.

The proofs cover the middle of the job. For all of them, these steps are only tested:
- Reading the description and the options, and working out which pixels are plastic and where a line acts.
- Getting a loaded part's stresses right. Above, "stress" means the program's own figure.
- Turning the answers into the list, the messages, the PPM files and the sheet.

It isn't proved that a run always finishes, that it never panics, or that a part that's held is always solved. One may be refused as too slender.

Only tested:
- A wheel or a tip rests on a line at one point, at any slant, and a flat side, a chord or two feet are held by it. Shapes that touch at just a point are separate pieces.
- A floor holds feet only where they meet it, so a round or a pointed foot can rock. A floor or a pin holds a leg that tapers by as little as 5 degrees.
- A point may miss a level or upright side by four pixels, and no more.
- A line that's within the allowance of a straight edge acts on it from end to end, at any slant, and on just the nearer face of a cut.
- A load or a support on one side of a cut acts on that side alone, however thin the cut is.
- A broken neck or a lost piece brings the warning. Plastic that's three pixels thick and survives doesn't, and nor does a tip of 5 degrees or more.
- The grid fits the plastic that the holes leave. A curve of any radius is drawn to a tenth of a pixel, and shapes that share one have no crack between them.
- The list of a drawn part matches a slow search of all its pixels, and has at most one spot within two cells of each corner.
- A load along a line is spread evenly over the plastic that the line meets. On drawn polygons with holes, the force on each side of any cut is right to within three pixels' share, and its center is within 0.6 of a pixel of the line. The test allows more where the line misses by under a pixel, or the plastic is under two pixels thick. A load on a line that just touches a disk is centered within half a cell. One on a face of a slanted hairline cut is less even, and was centered within 5 pixels in trials.
- Each plastic shows the bands, the stretch and the narrowing that the table above gives. Nothing checks that table against real plastic.
- The brushes of `--angle` fall where Hertz's formula puts them, in the middle seven tenths of a squeezed disk.
- The stresses match the textbook: within 2% for a pulled bar, a cantilever and a squeezed disk, and within 4% at the edge of a hole with a radius of six cells or more. A beam shows the right number of bands.
- A level or upright bar that's four or more cells across, and is pulled or squeezed against rollers in that way, is within 5% of force over area in every pixel, corners included, however its rollers are divided. That goes for both the list and the bands. Of some 8,000 that were tried, the worst pixels were 0.5% high and 2.2% low.
- A slanted bar that's four or more cells across, with square ends, and is pulled from both, is up to 5% high and 8% low in its worst pixels, at its ends or along its sides. That's the worst of 28,000, and most are within 3%. Give its points and forces to two decimals or more. A pull that's off center really bends a bar, and a line that overshoots the end and misses it by over half a pixel may load only part of it.
- The real hot spots at a point load, a pin and the end of a clamp are listed, unless they're skipped.
- A hole or a fillet needs a radius of at least three cells. Holes that were tried were within 5% at three cells, and up to a third too low at one. The list and the sheet warn of each spot that's within two cells of an inward curve whose radius is under three. If such a circle or rounded corner has no listed spot that near, they give its shape's line and say that a hot spot may be missing, even if the grid has lost the hole. They give at most five lines, and none for a part with no hot spots. What's covered, cut away or in the air doesn't count. More cells help, so raise `--cells`.
- Which spots are at sharp inside corners, and which spots and curves get those warnings.
- The rows of drawn designs match a slow search of all their pixels. A design's report is the same in any order, and one that's compared with itself shows no change.
- The stars, the changes and the remarks of a comparison, and that no description is overwritten.
- Numbers and load labels keep off the arrows and the key, and arrows and triangles are centered on their lines.
- The colors, the messages about mistakes, and the rest of the sheet.

Checked on every run, and the part is refused if not:
- Every load and support touches the plastic, once rollers are joined.
- The supports balance the loads. The force that's left over is at most 1% of the loads' sizes added up, and the moment about the part's middle is at most that force times half its length. This checks the solver, and takes each load to be where it was spread.
