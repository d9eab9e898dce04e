# Notes

## Open questions
- SPEC.md doesn't say which stress ranks the hot spots. It's the von Mises stress, so a squeezed spot counts as much as a stretched one, and the list says which each is. Should only tension count, since that's what opens a crack?
- "Crossed filters" may be plain or circular. They're circular unless an angle is given, since plain ones lay dark brushes over the bands.

## Rules that must always hold
1. A part that is free to slide or spin is refused, and so is one with any loose piece. A part that's held isn't called loose.
2. With no load, every pixel between crossed filters is exactly black.
3. Hot spots are ranked by stress, and the worst one is never left out.
4. Hot spots are kept apart, so one sharp corner never fills the list.
5. The stresses are the ones in the textbook, and counting the bands gives them back.
6. A mistake in a description is pointed out, and no picture is made from it.
