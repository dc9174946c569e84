# Notes

## Open questions about the spec
- **How do two partly selected pixels combine?** The spec doesn't say. Here adding sums their coverage, up to fully selected, and subtracting takes the difference, down to unselected. So shapes that share an edge join with no seam, and a selection minus itself is empty. The price is that adding a soft selection to itself makes it stronger.
- **Is a selection reported if only a part of it is too faint?** Here it's reported only when something is selected and no pixel is at least half selected. A faint patch beside a strong one has no dashes and no report.

## Rules that must always hold
1. An adjustment never alters a pixel that I didn't select.
2. Inverting a selection twice gives me back exactly what I had.
3. The dashes follow the boundary of the pixels that are at least half selected, at any zoom.
4. If my selection is too faint to have an outline, I'm told.
5. The dashes touch only border pixels, and when they're erased my picture is exactly as it was.
6. Drawing, adding, subtracting, growing and softening select what I asked for, and nothing far from it.
