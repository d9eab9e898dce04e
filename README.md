# Stress in Rainbow Fringes

Clear plastic under load shows rainbow bands between polarizing filters, and the bands crowd together where the stress gathers. This program draws those bands for a flat part that you describe, and lists the part's hot spots. You can use it to show a class why a chair cracks at a sharp corner, and how much rounding that corner helps.

## Describing a part and running it

A description is a text file that gives the part's shape, where it's held, and how it's loaded. This one, examples/bracket.part, is a bracket with a hole in it. It's fixed to a wall on its left, and 60 N press down near its tip.

    title Shelf bracket
    material polycarbonate   # the default; or epoxy, or acrylic, which shows few bands
    thickness 6              # the default

    solid polygon 0,0 20,0 20,50 round 10 90,60 90,75 0,75
    hole circle 45,64 4
    hold along 0,0 0,75
    load 0,-60 along 70,75 90,75

Build the program once. Then give it the description, and a folder to save the pictures in.

    stet build
    tmp/main examples/bracket.part --out tmp/bracket

It prints this list.

    Shelf bracket
    6 mm polycarbonate, which moves by up to 0.60 mm

    #   MPa  bands  at (mm)      kind         where
    1  8.52    7.3  26.18,50.55  compression  edge
    2  5.89    5.0  40.28,52.87  compression  edge
    3  5.71    4.9  38.92,74.93  tension      edge
    4  5.38    4.0  0.00,74.93   tension      support on line 7
    5  5.03    4.3  46.20,60.15  compression  hole on line 6
    6  3.85    3.3  46.12,67.80  tension      hole on line 6

In a description, lengths are in millimeters and forces are in newtons. x runs right and y runs up, and a pair is written `x,y` with no space. `#` starts a comment. In a title it has to be a word by itself to do that, so `title Stool #2` keeps its number.

| Line | What it does |
|-|-|
| `solid SHAPE`, `hole SHAPE` | It adds plastic or cuts it away, on top of the shapes before it. |
| `hold PLACE` | It holds the part still there. Along a line it's a clamp, and at a point it's a pin, which the part can turn on. |
| `hold x PLACE`, `hold y PLACE` | It stops movement in that direction only, like a roller. |
| `load FX,FY PLACE` | It pushes with this force in all. |

A SHAPE is `rect CORNER OPPOSITE-CORNER`, `circle CENTER RADIUS` or `polygon CORNER CORNER CORNER …`. To round corners, put `round RADIUS` after a rect, or after any corner of a polygon. A PLACE is `at POINT`, or `along POINT POINT` for all the plastic that the line between them meets.

The program refuses a part that's free to slide or spin, or whose description has a mistake. It then names the file, says why, saves nothing and exits with 1. It exits with 2 for a bad option, or a file that can't be read or saved.

## Reading the result

The list gives the hot spots, worst first. Each row has the von Mises stress in MPa, the number of bands there, the position, whether the plastic is pulled, squeezed or sheared, and what's there. A line number refers to the description. So the bracket is worst on the curve under its arm, where the plastic is squeezed. Read any remarks below the list, since they say when the numbers may be off.

Each run saves four files. Start by opening tmp/bracket/sheet.svg in a browser.

| File | What it shows |
|-|-|
| sheet.svg | It shows the fringes, with numbered hot spots and a key to the colors. Arrows are loads, triangles are supports, and a hollow triangle is a roller. |
| fringes.ppm | It shows the part in white light. |
| bands.ppm | It shows the part in yellow sodium light, where each dark band is one more equal step of stress. Count from a place that's black in white light too. Bands that are too close to count become an even tone, so don't count across that. |
| hot-spots.txt | It has the list that was printed. |

## Options

| Option | What it does |
|-|-|
| `--against PART` | It compares the part with another design. You can give it up to three times. |
| `--cells N` | It sets how many cells the grid has along the part's longer side, from 4 to 400. The default is 150, and a cell is 8 pixels wide. At 400, a full square takes about 10 seconds and 1.2 GB. |
| `--angle DEGREES` | It uses plain crossed filters for the fringes, turned counterclockwise by this much, in place of circular ones. Dark brushes then show where the stress lines up with them. |
| `--spots N` | It lists at most this many hot spots. The default is 6. |
| `--apart MM` | It keeps the spots at least this far apart, and never under three cells. The default is a 16th of the longer side. |
| `--skip-contacts` | It leaves out the spots at loads and supports, but never the worst spot. |

### Comparing designs

    tmp/main examples/chair.part --against examples/rounded-chair.part --out tmp/chairs

The first description is design A, and the others are B, C and D. They keep their coordinates and share one grid, so draw them in the same place. The list has each design's usual report, and then these rows. They show that rounding the corner where the back meets the seat more than halves its stress.

    Place by place, in MPa
    1. at 78.1,90.4: A 11.62*, B 5.09 (-56%)
    2. at 78.1,71.4: A 6.99*, B 2.66 (-62%)
    3. at 98.9,0.0: A 4.47, B 4.05 (-9%)
    4. at 94.2,92.5: A 4.28, B 4.00 (-7%)
    5. at 28.2,72.0: A 3.11, B 3.28 (+5%)
    6. at 37.3,89.8: A 2.89, B 2.84 (-2%)

    A figure with * depends on the grid.

A figure is that design's highest stress near the place, or `-` if it has no plastic there, and the change is from A. Each PPM has the designs from left to right. The sheet has them two across at one scale, each with its own key, and rings each figure with its row's number.

### Skipping loads and supports

    tmp/main examples/chair.part --skip-contacts --out tmp/chair

The chair's spots 3 and 6 are at a foot and under the sitter's weight. This option gives their places to spots that come from its shape. The worst spot always stays, so that a part never looks safer than it is. For example, examples/ring.part is worst at its support, so that's still its spot 1.

## Limits

- A pin inside the plastic can be hard to see on the sheet.
- A long title is cut off on a single part's sheet. The list has all of it.
- The spot at the tip of a slanted notch can fall just over two cells from it, and so miss its name of "sharp inside corner".
- A hole that cuts nothing isn't pointed out, as when it comes before its solid or misses the part.
- A pin (`hold at`) is never joined with a side's rollers, and can make a false hot spot among them. To keep the part from sliding along them, use a roller that holds the other way.

## How far to trust it

The part has no weight of its own, and never yields, buckles or touches itself. A support pulls as well as pushes, so a foot never lifts off the floor. The list warns if the part moves by over a tenth of its length.

The stress keeps rising as the grid gets finer at a sharp inside corner, at a single point that's loaded or held, at the end of a clamp, and where rollers stop partway along a side. So compare such spots only on one grid, as `--against` does. A leg needs to be a few cells across, and a hole or a fillet needs a radius of three cells, or its stress can be a third too low. If the list says that the grid is too coarse, raise `--cells`.

### What is proved

These are proved for every run that finishes, and for each design in a comparison.

- **A part that can slide or spin is never solved,** and a part is called loose only if one of its pieces can. Only the described supports count, each in its own directions, and a pin at just one point, but rollers may be joined into one line. That the solver then holds the part in the same way is only tested.
- **A joined line stays with the described rollers,** as the allowance places them. It spans the roller that it replaces, is in line with one of that roller's group, and ends where rollers of that group do. A group is rollers that hold the same way and meet, directly or through each other. That they're joined just when they cover a side is only tested.
- **Nothing is saved or listed if a description is refused,** or its part can't be solved.
- **With no load, every pixel of both pictures is exactly black,** with either kind of filter. Beside a design that has a load, this is only tested.
- **The band picture has the even tone in every crowded pixel,** and each other pixel of plastic has the light for its own bands. That this leaves a beam with no false bands is only tested.
- **The first hot spot has the part's worst stress,** unless that's under 0.01 MPa. The spots go worst first, each has its own pixel's stress, and they're at least three cells apart. All of this holds with `--skip-contacts` too. Which spots follow the first is only tested.
- **With `--skip-contacts`, no spot but the first is named as a load or a support.** That each spot has the right name is only tested.
- **In a comparison, each design's worst stress is among its figures,** unless it's under 0.01 MPa. Each figure is the stress of a pixel in its own design. Where the rows start, and which pixels each covers, is only tested.
- **A load or a support touches only plastic that's near it.** That's within five pixels each way of where it's placed, or 33 where the grid has lost a tip. Spreading the force from there is only tested.

The proofs cover the middle of the job, and "stress" in them means the program's own figure. Reading the description and the options, working out which pixels are plastic, finding where lines act and meet, getting the stresses right, and writing the messages and the files are only tested. It isn't proved that a run always finishes, that it never panics, or that a part that's held is always solved. One may be refused as too slender.

### What is checked on every run

A part is refused unless every load and support touches the plastic, once rollers are joined. It's also refused unless the supports balance the loads where they were spread. The force that's left over may be 1% of the loads' sizes added up, and the moment about the part's middle may be that force times half its length.

### What is only tested

**Stresses**
- They match the textbook within 2% for a pulled bar, a cantilever and a squeezed disk, and within 4% at the edge of a hole with a radius of six cells or more.
- A level or upright bar that's pulled or squeezed evenly against a whole side of rollers is within 5% of force over area in every pixel, if it's four or more cells across. The lines may overshoot, and the rollers may be divided. Its list still has spots, since some pixel is always the highest.
- A slanted bar of that width that's pulled from both of its square ends is under 6% high and under 9% low. Give its points and forces to two decimals or more, since a pull that's off center really bends a bar.
- Each plastic has the bands, the stretch and the narrowing of the table below. Nothing checks that table against real plastic.

**Shapes**
- The grid fits the plastic that the holes leave. A curve of any radius is drawn to a tenth of a pixel, and shapes that share one have no crack between them.
- Shapes that touch at just a point are separate pieces.
- A broken neck or a lost piece brings a warning. Plastic that's three pixels thick and survives doesn't, and nor does a tip of 5 degrees or more.

**Loads and supports**
- A line holds a wheel or a tip at one point, where it can rock, and holds a flat side, a chord or two feet still, at any slant. A floor or a pin holds a leg that tapers by as little as 5 degrees.
- Points and lines may miss the plastic by just as much as is given below. One that's beside a cut acts on its own side alone, however thin the cut is.
- A load is spread evenly over the plastic that its line meets. On polygons with holes, the force on each side of any cut is right to three pixels' share, and its center is within 0.6 of a pixel of the line. On a disk that it just touches, it's centered within half a cell. It's less even after a near miss, on plastic that's under two pixels thick, and on the face of a slanted hairline cut.

**The list and comparisons**
- The list and the rows of random parts match a slow search of all their pixels, and obey `--spots` and `--apart`. At most one spot is within two cells of each corner.
- The real hot spots at a point load, a pin and the end of a clamp are listed. `--skip-contacts` changes neither the other spots nor the pictures.
- Names, remarks, stars and changes follow the rules below and in NOTES.md.
- A design's report is the same in any order, and one that's compared with itself shows no change.

**Pictures and files**
- A beam shows the right number of bands. The brushes of `--angle` fall where Hertz's formula puts them, in the middle seven tenths of a squeezed disk.
- Numbers and load labels keep off the arrows and the key, and arrows and triangles are centered on their lines. Other tests cover the colors and the rest of the sheet.
- Mistakes get the right messages, and no description is overwritten.

## Fine points

NOTES.md has the rules that must always hold, and some points that are finer still.

### The plastics

These values are typical, and a real sheet may differ. Each band is a step in stress of the fringe value over the thickness.

| Material | Fringe value (N/mm) | Young's modulus (MPa) | Poisson's ratio |
|-|-|-|-|
| polycarbonate | 7 | 2,400 | 0.38 |
| epoxy | 11 | 3,300 | 0.37 |
| acrylic | 130 | 3,000 | 0.38 |

### Lines and their allowance

A line may miss a straight edge by an allowance of 0.75 mm, or a fiftieth of the part's longer side if that's less, on any grid. So whole millimeters will do on a part that's 37.5 mm or longer. If both ends are within the allowance of one straight stretch of the edge, inside or outside, each end moves to that stretch's nearest point. Of several stretches, the line takes the one with the least sum of the two distances. It stays put if it's under four allowances long, if it already lies exactly along a straight edge, or if it's all outside the stretch and mostly in other plastic, across a gap.

The allowance doesn't move a point, which may miss the plastic by four pixels each way. Nor does it move a line beside a curve, or one that runs past a corner or a notch by more than the allowance. Such a line acts only where it's within a pixel of the plastic, so give its ends exactly. On a slant, one that misses by over half a pixel may load only part of the edge.

A line that only touches a wheel or a tip holds it as a pin would. To clamp a curve, sink the line a little way in, as examples/ring.part does. A load across a flat and a wheel presses on both, in shares that depend on the grid. To avoid that, give two loads.

Rollers that meet or overlap, and together cover a whole level or upright side, are solved and drawn as one line, in any number, order or direction.

### How spots are named

A spot gets the first of these names that fits.

1. It's a "sharp inside corner" if the described part has one within two cells of it. That's a point where the edge turns at once by 20 degrees or more, with more plastic than air around it. It may be an unrounded corner of a solid or a hole, or a place where shapes meet. A corner that's covered or cut away doesn't count, and a circle or a rounded corner is never sharp, however small.
2. It's named for a load or a support that touches the plastic within a cell of it. But a load `along` a line never names a spot that's within two cells of an inward curve of any radius.
3. It's named for a load or a support `at` a point that's within two cells of it. Here and in step 2, loads come first, and then the earliest line.
4. It's "interior" if it has a cell of plastic all around it.
5. It's named for the last hole whose outline is within a cell of it, straight across or up and down.
6. Otherwise it's an "edge".

### When the warnings come

The list and the sheet both give these warnings.

- **The grid is too coarse** for an inward curve whose radius is under three cells. The warning names each spot within two cells of one. If such a circle or rounded corner has no listed spot that near, another warning gives its shape's line and says that a hot spot may be missing, even if the grid has lost the hole.
- **Some plastic is too thin for the grid** whenever the grid breaks a neck or a tie, or loses a whole piece, and if any neck is under two and a half pixels thick. Thicken the plastic, or raise `--cells`.
- **Some bands are too close to count** if over 2% of a part's plastic is crowded. A pixel of plastic is crowded if its bands differ by over 0.4 from those of plastic directly left, right, above or below. Such pixels would make broad false bands, so bands.ppm gives them half a bright band's light.

### Which spots are skipped

`--skip-contacts` takes the list as it would be with no limit, and passes over the spots that are named for a load or a support. Those still keep others away. The rest move up, and `--spots` counts them. If a spot is missing that would have been listed, the last remark says so.

### How designs are compared

Every option applies to all the designs. `--cells` and the default `--apart` go by the box around all their plastic, so a design's numbers may differ from those that it has alone. Four full squares at 400 cells take about 40 seconds and 1.4 GB, and save 420 MB.

Each listed spot starts a row, unless an earlier row covers it. The rows go worst first, with the earlier design first in a tie. A row covers the pixels that are nearer to it than spots may be to each other, and that no earlier row covers. A figure is the highest stress in those pixels, and has a `*` if its pixel is at a sharp inside corner, or on a curve that's too tight for the grid. A last remark says if the designs don't carry the same loads.
