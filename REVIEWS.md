# Reviews

## 2027-01-08, at cfe867a

Three bugs, none of them in the stresses. In the descriptions below, `;` stands for a new line.

### Bugs, worst first

1. **The spot that a point load or a pin makes is often named "edge" or "interior", and then `--skip-contacts` lists it.**
   - Input: `solid rect 0,0 100,20; hold along 0,0 0,20; load 0,-10 at 100,10`, with `--skip-contacts`.
   - Right: the spot at the beam's free end is named "load on line 3", as it is at `--cells 75`, and so is skipped. Nothing but the load is there, and `--help` says that the option leaves out the spots at loads.
   - Got: `2  2.93  2.3  99.92,9.33  compression  edge`. At `--cells 300` it's the part's worst spot, 5.88 MPa at 99.96,10.29, under a cell from the load and still "edge". So a figure that doubles with the grid is put down to the shape.
   - Also: `solid rect 0,0 160,44; hold along 0,0 0,44; load 0,-100 at 60,30` lists 5.97 MPa at 60.1,30.9 as "interior". At random places on that plate, on the default grid, it happened to 15 of 40 pins and 10 of 40 loads inside it, 4 of 40 loads along an edge, and none of 40 that pressed squarely on one.
   - The names are older than the option, and its ticket says that nothing changes without it. A fix has to square with that.
2. **A pin inside the plastic can't be seen on the sheet.**
   - Input: `solid rect 0,0 160,44; hold at 10,22; hold at 30,22; load 0,-100 along 150,44 160,44`, with `--skip-contacts`.
   - Right: two triangles show, since the sheet says that "triangles are supports", and README.md that it draws every one.
   - Got: in Chromium, neither can be made out against the gray of the crowded bands. The pin at 30,22 has no ring either, so nothing marks it.
3. **A long title runs off a single part's sheet.**
   - Input: that part, with `title Side frame of the stacking chair for the spring term, second try, with the back leg thickened and a dowel hole added under the seat`.
   - Right: the whole title shows, as it does in the list.
   - Got: in Chromium, it's cut off in "added".

### For the owner to decide

README.md or NOTES.md allows each of these, but each could mislead a class.

- **`--skip-contacts` can hide the spot that the lesson is about.** Try `solid polygon 0,0 120,0 120,15 20,15 round 5 20,100 0,100; hold at 10,90; hold at 10,75; load 0,-60 along 20,15 120,15`. The fillet has 19.89 MPa, but it's named for the load that reaches it, and is skipped. The shape's worst then seems to be 11.52. Against the same bracket with `round 15`, the row "A 19.89, B 12.37 (-38%)" goes, and the fillet's only row reads "+2%". A load of `0,0` hides spots in the same way.
- **The worst spot stays though it's at a support,** which the ticket didn't ask for (the open question in NOTES.md). With `--skip-contacts --spots 1`, the example rail and ring list only a support.
- **A near miss changes the answer several times over, with no warning.**
  - `solid polygon 0,0 100,0 100,19.6 0,20; hold along 0,0 0,20; load 0,-50 along 0,20 100,20` gives 10.97 MPa. Put `round 2` after 100,19.6, or run the load from -5,20 to 105,20, and it gives 4.17, as only the first 10 mm are loaded.
  - `solid polygon 0,0 10,0 10,80 90,80 90,0.4 100,0.4 100,90 0,90; hold along 0,0 100,0; load 0,-20 along 0,90 100,90` is a stool with one leg 0.4 mm short. That leg isn't held, so the stool moves by 8.79 mm and lists 23.69 MPa. With level legs it's 2.54.
- **A comparison gives no `*` to a figure at a pin,** though it depends on the grid. The rail against itself has 19.07 in row 1, and 28.26 at `--cells 300`.
- **Nothing says that a part would buckle or tip over.** `solid rect 0,0 5,200; hold along 0,0 5,0; load 0,-200 along 0,200 5,200` moves by 0.56 mm with no remark, though it would buckle at about 9 N. A table that's loaded on its overhang gets none either.
- **A load across a flat and a wheel is shared by the grid.** `solid rect 0,0 100,10; solid rect 0,10 20,30; solid circle 90,18 12; hold along 0,0 0,30; load 0,-100 along 0,30 100,30` moves by 2.63 mm at 40 cells and 1.08 at 400.
- **A failed save mixes two parts' files.** With a folder in the place of bands.ppm, the rail's fringes were left beside the ring's list. It does exit with 2.

### Tried, and found sound

- The 38 given cases match. The examples' PPMs are the same with `--skip-contacts`, and an unloaded part's are black.
- 2,000 random parts, each also turned, flipped and on other grids, gave no panic and no "too slender". In 28, the verdict changed, or the movement by over a third. I read 12 of those, and put them down to a place that nearly misses the plastic, or to a pin's give.
- 600 parts that can spin, on a wheel, a tip or supports in line, were all refused.
- Descriptions that were empty, cut short, piped in, CR LF or not UTF-8, markup in a title, and options at their limits.
- A description in the output folder, by name or through links, was never overwritten. Three runs at once into one folder left just the four files.
- At 400 cells, a board with 1,600 holes took 12 s, and 40 s with `--skip-contacts --spots 100`. A 3,000-corner outline took 8 s on the default grid.
