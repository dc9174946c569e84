# Notes

## Open questions about the spec
- **How do two partly selected pixels combine?** The spec doesn't say. Here adding sums their coverage, up to fully selected, and subtracting takes the difference, down to unselected. So shapes that share an edge join with no seam, and a selection minus itself is empty. The price is that adding a soft selection to itself makes it stronger: an edge that's feathered by 100 has its outline moved out by 24 pixels. Keeping the stronger coverage would avoid that, and leave seams.
- **Is a selection reported if only a part of it is too faint?** Here it's reported only when something is selected and no pixel is at least half selected. A faint patch beside a strong one has no dashes and no report, even if the strong one is a single pixel, and an adjustment still changes it.
- **Should a selection that rounds to nothing be reported?** Here one that's feathered that far is, by keeping a coverage of 1. The price is that an adjustment changes those pixels by a 255th. The alternative is for `feathered` to fail. A shape that's too thin or small to cover any pixel is just empty, like a click, and isn't reported.
- **Should a lasso ever have a hole?** Here an inner loop that goes the other way cuts one, as in most drawing programs. The alternative is to fill all that the path encloses.
- **Below 100%, should the dashes follow the photo's pixels, or the shrunken picture?** Here they follow the photo's, so no selection is too small to show. The price is that they can lie a screen pixel outside the picture's edge, and break into specks along a ragged one. Tracing the shrunken picture would mend the first and lessen the second, but would lose small selections.

## Rules that must always hold
1. An adjustment never alters a pixel that I didn't select.
2. Inverting a selection twice gives me back exactly what I had.
3. The dashes follow the boundary of the pixels that are at least half selected, at any zoom.
4. If my selection is too faint to have an outline, I'm told.
5. The dashes touch only border pixels, and when they're erased my picture is exactly as it was.
6. Drawing, adding, subtracting, growing and softening select what I asked for, and nothing far from it.
7. Growing, shrinking and feathering refuse my radius exactly when it's out of range, and no number that I type stops the program.
8. The limits never change what a radius in range selects, and my radius is never quietly cut down to one.

## Other rules that a user would notice
- A shape selects each pixel by the part of its area that's inside, and exactly half rounds up to 128. All shapes are measured along the same 16 lines in each row, so an edge can move up or down by a 32nd of a pixel. An ellipse or a lasso that's between two lines is missed, but such a rectangle is measured in 256ths.
- Two shapes that share an edge add up with no seam, whichever tools drew them. Each shape is rounded by itself, so a pixel where three or more meet can be a little short, such as 254.
- A lasso selects what it goes around more often one way than the other. So going on past its start leaves no hole, but a loop inside it that goes the other way does. With fewer than three points it selects nothing.
- A shape is cropped to the photo when it's made, so the part outside can't grow or feather back in.
- Intersecting keeps the weaker coverage.
- Growing and shrinking use a disc, and keep a soft edge soft.
- Feathering by a radius fades an edge over that many pixels on each side, and no farther. It's close to a Gaussian blur whose deviation is a third of the radius.
- If feathering would round every pixel to 0, the pixels that were selected keep a coverage of 1. So the selection is reported as too faint, and doesn't silently vanish.
- The photo's frame isn't an edge for shrinking or feathering, but it is for the outline.
- Every channel is mixed alike, by its stored value. To leave alpha alone, have the adjustment skip it.
- In an F32 photo, a partly selected sample is infinite if its original or adjusted value is. It's NaN only if one of those is, or if they're opposite infinities.
- An empty selection has an outline with no loops, and isn't reported as faint.
- Pixels that only touch at a corner have separate loops.
- Dashes are one screen pixel thick, lie just inside the selection, and have their length in screen pixels at any zoom. They go clockwise around a shape, and the other way around a hole. Where a loop closes, one dash may be longer or shorter.
- Below 100%, a screen pixel has a dash if the center of any border pixel falls in it, so a tiny selection never vanishes. That screen pixel may itself show an unselected pixel, or be just off the photo, so round up the size of a view that's fitted to the photo. Where a ragged edge goes back over the same screen pixels, its dashes are shorter.
