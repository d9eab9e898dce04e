# Notes

## Rules that must always hold

### Refusals and files
1. A part that is free to slide or spin is refused, and so is one with any loose piece. A part that's held isn't called loose.
2. A mistake in a description is pointed out, and no picture is made from it.
3. No description is ever overwritten.

### Hot spots
4. A part never looks safer than it is. Its hot spots are ranked by stress, and its worst stress is in its list and among its figures in a comparison, even with `--skip-contacts`, unless it's under 0.01 MPa.
5. Hot spots are kept apart, so one sharp corner never fills the list.
6. On any grid, a spot is named as a sharp inside corner if the described part has one there, and never otherwise.
7. A real hot spot at a load or a support is listed, unless `--skip-contacts` passes over it, and then the report says that some are left out. That option never changes the two PPM pictures, or a spot's stress, bands, position, kind or name.

### Stresses and pictures
8. With no load, every pixel between crossed filters is exactly black.
9. The stresses are the ones in the textbook, and counting the bands gives them back, wherever they aren't crowded. The band picture never shows bands that aren't there.
10. An evenly pulled or squeezed bar, level or upright, is within 5% of force over area everywhere, however its rollers are divided. The exception is a bar with a pin among its rollers. A pin is never joined with rollers, and can make a false hot spot there.
11. A line that's typed within the allowance of a straight edge acts along its whole length, and never across a gap.

### Warnings
12. On a part with hot spots, a curve that's too tight for the grid always brings a warning. Each listed spot on it is warned of, and if it has none, its line is.
13. The grid never breaks a neck or loses a piece without the user being told.

### Comparisons
14. Every rule for one part holds for each design in a comparison.
15. A design's report is the same in whatever order the designs are named, and a design that's compared with itself shows no change.

## Other rules

### Shapes and pieces
- Coordinates and radii go up to 100,000 mm, forces to 10,000,000 N, and the thickness from 0.01 to 1,000 mm. A part is at least 0.01 mm across.
- Edges within a billionth of a millimeter are one edge. A radius that's above 0 and under a ten-millionth of a millimeter counts as that much.
- A curve is drawn with a corner at each degree where that's within a tenth of a pixel, and otherwise exactly. But if round plastic lies in a round hollow and touches it at just a point, all of that part's curves are drawn exactly, so that the two aren't joined there.
- A cut parts the plastic however thin it is, and takes at least a pixel of it.
- Pieces are judged on the grid. A neck that's thinner than a pixel may break, and a separate piece that's nowhere two pixels thick is left out with a warning, not refused.

### Where loads and supports act
- For a line's allowance, a straight stretch goes on across a seam between shapes, and ends at any notch, curve or bend, however slight. A line lies exactly along an edge if they share any length. Of stretches that tie, it takes the one that's nearest to its middle. The rules below apply once it has been moved.
- A point, or the end of a line, goes to the nearest corner of a pixel, so two pins that round to the same one act as one pin.
- Where a point or a line meets a tip or a sliver that the grid has lost, it acts on what's left of that plastic, up to four cells away. A line may miss such a tip by half a pixel.
- A load or a support acts on the plastic that's nearest to it as described. At the very point where two pieces touch, it acts on just one of them.
- A load along an edge acts on the edge itself, even if its line misses by a little, and so do rollers along a whole level or upright side. A line that's mostly inside the plastic, and any other support, acts at the nearest corners of pixels.
- A line of support holds only where it meets the part as described. A straight side lies along a line if it stays within a pixel and a half of it, and slants from it by under 1 in 10.
- A line that's sunk a hair into a wheel holds it, if the chord's ends go to different corners of pixels. On a 40 mm wheel, 0.0001 mm is enough.

### Joined rollers
- Rollers meet if they do as typed, or if they touch the same pixel. A roller `at` a point is joined too.
- One that's too short for the allowance moves with those that it's joined to, but one that's all beyond the plastic is refused.
- None are joined if one line would miss plastic that they hold, as on a stepped side.
- A spot is named for the roller as it's described, and not for the joined line.

### Hot spots
- A hot spot has the highest stress within three cells, at least 0.01 MPa, and at least 1% of the worst. So the list may be short or empty. A sharp corner's spot can be a cell away from the corner.
- A spot's distance from a corner, a curve, or the point of a load or a support is measured from its listed position, through air or plastic, and exactly two cells is within two.
- Where shapes touch at just a point, that's a sharp inside corner if all the plastic around it adds up to more than the air. So a disk that rests on a rail makes one, and two squares that share a corner don't.
- A load of nothing, or a hole that cuts nothing there, can name a spot that's near it.
- If spots tie exactly for the worst, `--skip-contacts` keeps one at a load or a support only if they're all at one, and then just the first. The one that's kept counts toward `--spots`, and doesn't bring the remark that some are left out.
- With `--skip-contacts`, the sheet and the remarks use the listed spots and their new numbers, and the sheet draws every load and support. In a comparison, each design skips its own spots and has its own remark, and a figure may be at a load or a support.

### Warnings
- The warning about a tight curve comes whatever the spot is named. Each rounded corner needs a spot of its own, or its line is warned of. One spot does for a whole circle, if it's near what's left of it. A hole that's given twice is warned of on both lines.
- The warning about missed curves gives at most five lines, and none for a part with no hot spots. A curve that's covered, cut away or in the air doesn't count.
- A neck is a place where the plastic gets no thinner in either direction, so an even strip is one, and a corner or a tapering tip isn't.
- If a part with plastic that's too thin is refused as loose, or because something doesn't touch it, the refusal gives that warning too.
- Plastic that's three pixels thick is warned of too, in the rare case that the grid breaks or loses it. A blunted tip brings no warning however sharp it is, so a needle that tapers by under 3 degrees may just be said to miss its support.

### Comparisons
- Designs that are far apart, or of very different sizes, get few cells each on their shared grid. One that the grid loses is refused.
- A row's distances are measured in whole pixels, as those between spots are. If a design's highest stress in a row is in several pixels, as it is with no load, its figure is at the one that's nearest to the row's position.
- A change is left out if either design has no plastic in the row, or A is under 0.01 MPa. One that's just half a percent from two whole ones is rounded away from 0.
- A line's allowance, and the warning that a part bends too far, go by each design's own size.
- Designs carry the same loads if their nonzero forces match one for one, in any order, wherever they act.

### The sheet
- Each stretch of plastic that a line meets has an odd number of arrows or triangles, with one at its middle.
- A number or a label that has to move away is tied to its place by a dotted line. They overlap each other only on a very crowded sheet.
- In a browser, a comparison's sheet fills the window's width, and scrolls. Its warning about a tight curve names the rows that cover those spots.

### Refusals and files
- Every file is read before any design is judged, so one that can't be read exits with 2 even if another would be refused. Only one refusal is given.
- The four files are replaced one at a time, so a run that's killed or can't save may leave some new and some old. None is replaced if one of them is a description, which exits with 1.
