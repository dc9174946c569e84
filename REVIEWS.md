# Reviews

## 2027-01-08, at ee02a9f
I found one small bug, and no panic, lost data or change to an unselected pixel.

### Bug: two lassos that share a slanted edge can leave a faint seam
On a photo of 640 by 480, draw two lassos that together cover it. The second has one more point, exactly halfway along the edge that they share.

- `left` is (0, 0), (378, 0), (128, 480), (0, 480).
- `right` is (640, 0), (378, 0), (253, 240), (128, 480), (640, 480).

**The right answer:** `left.plus(right)` is `Selection.everything(640, 480)`. NOTES.md says that two shapes that share an edge add up with no seam, and only lets a pixel be short where three or more meet.

**What it does:** 24 pixels are 254. The first is (177, 384), which has 188 in `left` and 66 in `right`. Subtracting both lassos from everything should leave nothing, but its `outline()` fails with `TooFaint`, "its strongest pixel is 1 out of 255". Without the point (253, 240), there's no seam.

It happened for 22 of 1,280 such edges at that size, for 7 of 1,980 at 6,720 by 4,480, and for none at several other sizes. No pixel was short by more than 1, so a user would notice the false report, and not the seam.

### Gaps for the owner to decide
1. **A faint patch isn't reported if anything else is strong,** as NOTES.md says. On 1,000 by 1,000, an ellipse 60 across that's feathered by 100 is reported as too faint. Add one full pixel in a corner, and only that pixel has dashes, with no report. Brightening from 100 to 200 then changes 33,765 pixels, and takes the patch's middle to 130.
2. **Feathering magnifies the photo's outermost row,** which neither NOTES.md nor README.md says. On that photo, take the rectangle from (0, 1) to (1000, 500), a sky that misses the top by one pixel, and feather it by 100. Rows 0, 10, 30 and 60 get 126, 154, 204 and 245, so darkening it would leave a bright band. The top row by itself feathers to 129, but the second row to 3.
3. **A vast photo can still freeze an editor with a radius that's in range,** as rule 7 allows. On the largest photo, a rectangle 16,000,000 square took 11 s to draw, and 59 s to feather by 1,000.
4. **Dashes that are hidden at the wrong time spoil the screen, with no failure.** README.md warns of both ways. Hiding the earlier of two sets first left all 36 pixels of a small outline behind, and redrawing before `hide` left 36 old pixels.

### What I tried
All of it ran in optimized builds, through the public calls, against plain models of my own.

- 8,880 random selections of up to 2 megapixels, with sides from 1 to 60,000: growing, shrinking and feathering up to the largest radii, the outline's length, and adjusting 1 to 9 channels of u8. Large discs were checked at a sample of pixels.
- Six views of each one that had an outline, at zooms from the whole range and with dashes from 1 to 65,535: which pixels are drawn, advancing against drawing afresh, scrolling and hiding.
- 8,880 random photos for the color range and the wand, in u8, u16 and F32, with `within`, NaNs, infinities, up to 64 clicks, and grain ignored or not. Also the smallest and largest tolerances and softnesses, and diagonal twigs.
- Lassos that cross themselves and ellipses against fine sampling, rectangles against lassos, and 30,000 shared edges.
- Times at 12,000 by 8,000 for noise, a checkerboard, a comb, rings, ramps and a scribble of 20,000 points. No call took over 3.4 s. Also sides of 16,777,215.
- The demo, whose picture looks right, and slow/importing.sh, which passes.
