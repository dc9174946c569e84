# Notes

## Rules that must always hold
1. An adjustment never alters a pixel that I didn't select.
2. Inverting a selection twice gives me back exactly what I had.
3. The dashes follow the boundary of the pixels that are at least half selected, at any zoom.
4. If my selection is too faint to have an outline, I'm told.
5. The dashes touch only border pixels, and when they're erased my picture is exactly as it was.
6. Drawing, adding, subtracting, growing and softening select what I asked for, and nothing far from it.
7. Growing, shrinking and feathering use my whole radius if it's in range, and refuse it if it isn't. No number that I type stops the program, apart from the time and memory that a vast photo needs.
8. Feathering counts a pixel at the frame no more than any other.
9. An extra point that lies exactly on a lasso's edge, between its ends, never changes what it selects.
10. The wand never leaks and never stops short: it selects each pixel exactly as strongly as its best path from my clicks, but never more than the color range does. Ignoring grain weakens no path, so a pixel then gets at least the weaker of its color range and what the wand gives with the setting off.
11. Raising the tolerance, or adding a click, never weakens any pixel.
12. Neither the color range nor the wand selects a pixel more strongly than the selection that I told it to stay within.
13. When they ignore grain, one odd pixel whose eight neighbors all have one color is matched just as that color is.

## Other rules that a user would notice
- A shape selects each pixel by the part of its area that's inside, and exactly half rounds up to 128. All shapes are measured along the same 16 lines in each row, so an edge can move up or down by a 32nd of a pixel. An ellipse or a lasso that's between two lines is missed, but such a rectangle is measured in 256ths.
- A shape that's too thin or small to cover any pixel is just empty, like a click, and isn't reported.
- Where three or more shapes meet in one pixel, their sum can be a little short, such as 254.
- A lasso selects what it goes around more often one way than the other. So going on past its start leaves no hole, but an inner loop that goes the other way cuts one, and what's in it isn't selected. With fewer than three points it selects nothing.
- A shape is cropped to the photo when it's made, so the part outside can't grow or feather back in.
- A click outside the selection to stay within still gives its color, but the wand doesn't spread from it. A path counts the matches at both of its ends, so a click where that selection is faint spreads faintly.
- The order of the clicks doesn't matter, and a repeat selects nothing more. With no clicks, nothing is selected, but a bad setting is still refused.
- Adding a soft selection to itself makes it stronger: an edge that's feathered by 100 has its outline moved out by 24 pixels.
- Feathering by a radius fades an edge over that many pixels on each side, and no farther. It's close to a Gaussian blur whose deviation is about a third of the radius plus half a pixel. The half matters for small radii: 1, 2 and 3 give 0.82, 1.15 and 1.41.
- Pixels that feathering keeps at a coverage of 1, so that the selection doesn't vanish, are changed by a 255th of an adjustment.
- The photo's frame isn't an edge for shrinking or feathering, but it is for the outline.
- Every channel is mixed alike, by its stored value. To leave alpha alone, have the adjustment skip it.
- In an F32 photo, a partly selected sample is infinite if its original or adjusted value is. It's NaN only if one of those is, or if they're opposite infinities.
- A faint patch beside a strong one has no dashes and no report, even if the strong one is a single pixel, and an adjustment still changes it.
- An empty selection has an outline with no loops.
- Pixels that only touch at a corner have separate loops.
- Dashes are one screen pixel thick, lie just inside the selection, and have their length in screen pixels at any zoom. They go clockwise around a shape, and the other way around a hole. Where a loop closes, one dash may be longer or shorter.
- Below 100%, the dashes follow the photo's pixels, and not the shrunken picture. A screen pixel has a dash if the center of any border pixel falls in it, so a tiny selection never vanishes. The price is that this screen pixel may itself show an unselected pixel, or be just off the photo, so round up the size of a view that's fitted to the photo. Where a ragged edge goes back over the same screen pixels, its dashes are shorter, and can break into specks.
