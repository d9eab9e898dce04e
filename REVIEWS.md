# Reviews

Each review describes the program as it was at its commit. README.md says what holds today.

## 2027-01-08, at cfe867a

Three bugs, none of them in the stresses. In the descriptions below, `;` stands for a new line.

### Bugs, worst first

1. **The spot that a point load or a pin makes is often named "edge" or "interior", and then `--skip-contacts` lists it.**
   - Input: `solid rect 0,0 100,20; hold along 0,0 0,20; load 0,-10 at 100,10`, with `--skip-contacts`.
   - Right: the spot at the beam's free end is named "load on line 3", as it is at `--cells 75`, and so is skipped. Nothing but the load is there, and `--help` says that the option leaves out the spots at loads.
   - Got: `2  2.93  2.3  99.92,9.33  compression  edge`. At `--cells 300` it's the part's worst spot, 5.88 MPa at 99.96,10.29, under a cell from the load and still "edge". So a figure that doubles with the grid is put down to the shape.
   - Also: `solid rect 0,0 160,44; hold along 0,0 0,44; load 0,-100 at 60,30` lists 5.97 MPa at 60.1,30.9 as "interior". At random places on that plate, on the default grid, it happened to 15 of 40 pins and 10 of 40 loads inside it, 4 of 40 loads along an edge, and none of 40 that pressed squarely on one.
   - The names are older than the option, and its ticket says that nothing changes without it. A fix has to square with that.
2. **A pin inside the plastic can't be seen on the sheet.**
   - Input: `solid rect 0,0 160,44; hold at 10,22; hold at 30,22; load 0,-100 along 150,44 160,44`, with `--skip-contacts`.
   - Right: two triangles show, since the sheet says that "triangles are supports", and README.md that it draws every one.
   - Got: in Chromium, neither can be made out against the gray of the crowded bands. The pin at 30,22 has no ring either, so nothing marks it.
3. **A long title runs off a single part's sheet.**
   - Input: that part, with `title Side frame of the stacking chair for the spring term, second try, with the back leg thickened and a dowel hole added under the seat`.
   - Right: the whole title shows, as it does in the list.
   - Got: in Chromium, it's cut off in "added".

### For the owner to decide

README.md or NOTES.md allows each of these, but each could mislead a class.

- **`--skip-contacts` can hide the spot that the lesson is about.** Try `solid polygon 0,0 120,0 120,15 20,15 round 5 20,100 0,100; hold at 10,90; hold at 10,75; load 0,-60 along 20,15 120,15`. The fillet has 19.89 MPa, but it's named for the load that reaches it, and is skipped. The shape's worst then seems to be 11.52. Against the same bracket with `round 15`, the row "A 19.89, B 12.37 (-38%)" goes, and the fillet's only row reads "+2%". A load of `0,0` hides spots in the same way.
- **The worst spot stays though it's at a support,** which the ticket didn't ask for (the open question in NOTES.md). With `--skip-contacts --spots 1`, the example rail and ring list only a support.
- **A near miss changes the answer several times over, with no warning.**
  - `solid polygon 0,0 100,0 100,19.6 0,20; hold along 0,0 0,20; load 0,-50 along 0,20 100,20` gives 10.97 MPa. Put `round 2` after 100,19.6, or run the load from -5,20 to 105,20, and it gives 4.17, as only the first 10 mm are loaded.
  - `solid polygon 0,0 10,0 10,80 90,80 90,0.4 100,0.4 100,90 0,90; hold along 0,0 100,0; load 0,-20 along 0,90 100,90` is a stool with one leg 0.4 mm short. That leg isn't held, so the stool moves by 8.79 mm and lists 23.69 MPa. With level legs it's 2.54.
- **A comparison gives no `*` to a figure at a pin,** though it depends on the grid. The rail against itself has 19.07 in row 1, and 28.26 at `--cells 300`.
- **Nothing says that a part would buckle or tip over.** `solid rect 0,0 5,200; hold along 0,0 5,0; load 0,-200 along 0,200 5,200` moves by 0.56 mm with no remark, though it would buckle at about 9 N. A table that's loaded on its overhang gets none either.
- **A load across a flat and a wheel is shared by the grid.** `solid rect 0,0 100,10; solid rect 0,10 20,30; solid circle 90,18 12; hold along 0,0 0,30; load 0,-100 along 0,30 100,30` moves by 2.63 mm at 40 cells and 1.08 at 400.
- **A failed save mixes two parts' files.** With a folder in the place of bands.ppm, the rail's fringes were left beside the ring's list. It does exit with 2.

### Tried, and found sound

- The 38 given cases match. The examples' PPMs are the same with `--skip-contacts`, and an unloaded part's are black.
- 2,000 random parts, each also turned, flipped and on other grids, gave no panic and no "too slender". In 28, the verdict changed, or the movement by over a third. I read 12 of those, and put them down to a place that nearly misses the plastic, or to a pin's give.
- 600 parts that can spin, on a wheel, a tip or supports in line, were all refused.
- Descriptions that were empty, cut short, piped in, CR LF or not UTF-8, markup in a title, and options at their limits.
- A description in the output folder, by name or through links, was never overwritten. Three runs at once into one folder left just the four files.
- At 400 cells, a board with 1,600 holes took 12 s, and 40 s with `--skip-contacts --spots 100`. A 3,000-corner outline took 8 s on the default grid.

## 2027-01-08, a second look, at 796fcb4

Three more bugs. This review looked at the band picture, the stresses, notches, and other ways of describing one part. The code is the same as above, so those three bugs still stand.

### Bugs, worst first

1. **bands.ppm shows broad, clean, false bands where the real ones are about a pixel apart, with no warning.**
   - Input: `solid rect 0,0 600,20; hold at 0,0; hold y at 600,0; load 0,-120 along 0,20 600,20`, a shelf with 12 kg on it.
   - Right: about 38 dark bands from top to bottom at midspan, as `--cells 400` shows, or else a sign that they're too close to count. Beam theory gives 22.5 MPa at each face, which is 19 bands each way, and rule 5 says that counting the bands gives the stress back.
   - Got: 2 dark bands at midspan (column 616). They make a smooth oval that's brightest on the neutral axis, which should be dark. A class would count about 1 MPa. The list has 21.94 MPa and 18.8 bands, and no remark.
2. **The spot at the tip of a slanted notch or cut is sometimes not named a sharp corner.**
   - Input: `solid rect 0,0 120,40; hole polygon 57,41 49,29 67,41; hold x along 0,0 0,40; hold y at 0,20; load 1200,0 along 120,0 120,40`.
   - Right: spot 1 is a "sharp inside corner", with the advice to round it, as it is at 75, 149, 151 and 300 cells. That's rule 8, and NOTES.md says that such a spot "can be a cell away".
   - Got: `1  44.01  39.4  50.4,29.9  tension  hole on line 2`, and no remark, though it rises to 61.32 at 300 cells. Against the same part with `round 1` after 49,29, the row is "A 44.01, B 38.78* (-12%)", so only the rounded one is said to depend on the grid.
   - It happened to 7 of 850 notches and cuts. This spot is just over two cells from the tip, so its name meets README.md's definition. What's wrong is that the corner's own spot falls outside that.
3. **An evenly pulled bar gets a false hot spot if its rollers are given in two lines.**
   - Input: `solid rect 0,0 225,74; hold x along 0,0 0,18; hold x along 0,18 0,74; hold y at 0,0; load 2220,0 along 225,0 225,74`.
   - Right: within 5% of 5.00 MPa everywhere, by rule 10, since the rollers cover the whole side. With `hold x along 0,0 0,74`, the worst is 5.00.
   - Got: 5.47 MPa at 0.0,73.9, far from where the lines meet. Of 80 such bars, 33 were over 5% high, and the worst 10%.

### For the owner to decide

- **A screw hole can be the worst place in a part, and get neither a spot nor a warning.** Try `solid rect 0,0 900,60; hole circle 450,12 1.5; hold y along 0,0 0,60; hold y along 900,0 900,60; hold x at 0,30; load 0,-200 along 0,60 900,60`. Its worst spot is 6.26 MPa at an "edge", with no remark. The hole really has about 12, which is three times the bending stress there, and a short piece under the same moment lists 12.24 at 400 cells. README.md says that a hole needs three cells, but the warning only goes with a listed spot, so the holes that the grid follows worst can escape it. Of 40 places near that one, 30 gave no word of this hole, and 17 none of a 6 mm dowel hole.
- **Some likely slips in a description aren't pointed out,** and rule 6 doesn't say which count as mistakes. A `hole` that's written before its `solid`, or that misses the part, cuts nothing. A mortise with its corners out of order, `hole polygon 108,12 128,12 108,32 128,32`, is solved as two triangles.
- **The sheet doesn't show which way a roller holds.** Its triangle always points into the plastic. On `solid rect 0,0 100,20; hold along 0,0 0,20`, adding `hold x at 50,0` or `hold y at 50,0` gives the very same sheet, which looks like the second.

### Tried, and found sound

- 80 chairs, each described in 14 ways, kept their names and remarks, and their stresses within 3%. The ways included the other winding, extra corners in line, each shape twice, a plugged hole, a load in two halves, 99,000 mm from the origin, and scales from 0.01 to 500.
- 80 bars stayed within 3% of force over area with a split load, a pin among the rollers, a pull at both ends, a twin across a gap, or a grid shared with another design.
- Squeezed rings down to half a cell thick were within 7% of the textbook. So was the movement of thin cantilevers at seven slants.
- Of 150 parts with holes, slots, keyholes and rounded notches, 147 had a worst stress within about 5% of that at 400 cells. The lowest was 13% under, on a neck one cell thick.
- 10,000 random descriptions with shapes that touch, cross and coincide, and some 2,200 comparisons of them, at 4 to 40 cells, gave no panic. All 1,495 comparisons that were solved had a well-formed sheet.
- Titles with control characters, emoji or right-to-left text gave well-formed sheets. `nan` and a typographer's minus are refused with their lines.
- A hinge with 480 cuts took 3.5 s at 400 cells. A comb with 100 loads, and four even squares with `--spots 100000` or `--apart 1e9`, took 3 s at most.
