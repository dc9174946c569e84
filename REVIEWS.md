# Reviews

## 2027-01-08, at ee02a9f
I found one small bug, and no panic, lost data or change to an unselected pixel.

### Bug: two lassos that share a slanted edge can leave a faint seam
On a photo of 640 by 480, draw two lassos that together cover it. The second has one more point, exactly halfway along the edge that they share.

- `left` is (0, 0), (378, 0), (128, 480), (0, 480).
- `right` is (640, 0), (378, 0), (253, 240), (128, 480), (640, 480).

**The right answer:** `left.plus(right)` is `Selection.everything(640, 480)`. NOTES.md says that two shapes that share an edge add up with no seam, and only lets a pixel be short where three or more meet.

**What it does:** 24 pixels are 254. The first is (177, 384), which has 188 in `left` and 66 in `right`. Subtracting both lassos from everything should leave nothing, but its `outline()` fails with `TooFaint`, "its strongest pixel is 1 out of 255". Without the point (253, 240), there's no seam.

It happened for 22 of 1,280 such edges at that size, for 7 of 1,980 at 6,720 by 4,480, and for none at several other sizes. No pixel was short by more than 1, so a user would notice the false report, and not the seam.

### Gaps for the owner to decide
1. **A faint patch isn't reported if anything else is strong,** as NOTES.md says. On 1,000 by 1,000, an ellipse 60 across that's feathered by 100 is reported as too faint. Add one full pixel in a corner, and only that pixel has dashes, with no report. Brightening from 100 to 200 then changes 33,765 pixels, and takes the patch's middle to 130.
2. **Feathering magnifies the photo's outermost row,** which neither NOTES.md nor README.md says. On that photo, take the rectangle from (0, 1) to (1000, 500), a sky that misses the top by one pixel, and feather it by 100. Rows 0, 10, 30 and 60 get 126, 154, 204 and 245, so darkening it would leave a bright band. The top row by itself feathers to 129, but the second row to 3.
3. **A vast photo can still freeze an editor with a radius that's in range,** as rule 7 allows. On the largest photo, a rectangle 16,000,000 square took 11 s to draw, and 59 s to feather by 1,000.
4. **Dashes that are hidden at the wrong time spoil the screen, with no failure.** README.md warns of both ways. Hiding the earlier of two sets first left all 36 pixels of a small outline behind, and redrawing before `hide` left 36 old pixels.

### What I tried
All of it ran in optimized builds, through the public calls, against plain models of my own.

- 8,880 random selections of up to 2 megapixels, with sides from 1 to 60,000: growing, shrinking and feathering up to the largest radii, the outline's length, and adjusting 1 to 9 channels of u8. Large discs were checked at a sample of pixels.
- Six views of each one that had an outline, at zooms from the whole range and with dashes from 1 to 65,535: which pixels are drawn, advancing against drawing afresh, scrolling and hiding.
- 8,880 random photos for the color range and the wand, in u8, u16 and F32, with `within`, NaNs, infinities, up to 64 clicks, and grain ignored or not. Also the smallest and largest tolerances and softnesses, and diagonal twigs.
- Lassos that cross themselves and ellipses against fine sampling, rectangles against lassos, and 30,000 shared edges.
- Times at 12,000 by 8,000 for noise, a checkerboard, a comb, rings, ramps and a scribble of 20,000 points. No call took over 3.4 s. Also sides of 16,777,215.
- The demo, whose picture looks right, and slow/importing.sh, which passes.

## 2027-01-08, again, at d36c8fa
I looked where the review above didn't, and found no new bug. The code hasn't changed, so its bug and its gaps are still open.

### More gaps for the owner to decide
5. **Ignoring grain can weaken the wand's whole selection, from a click that isn't on a speck.** The clicked pixel gets a median too, and no path is stronger than its start. That follows the ticket's rule, but README.md only warns of a click on a lone speck. All of these have tolerance 10 and softness 20.
   - A gray photo of 100 by 100 is all 100, except for 120 at (49, 49), (50, 49), (51, 49), (49, 50) and (51, 50). Click (50, 50). With the setting off, the wand fully selects 9,995 pixels. With it on, **all 10,000 are 128**, though the color range fully selects 9,998. The outline is one loop and nothing is reported, but darkening the sky to 0 only takes it to 50.
   - On a sky of 100 with random grain of up to 20 either way, 472 of 1,000 single clicks selected no pixel fully. Of those, 79 were too faint and 5 were empty. With the setting off, that never happened. Nor did it with five clicks, and it happened once in 1,000 with the benchmark's milder grain and settings.
   - Clicking the corner pixel of a plain square, 60 pixels across, selects nothing.
6. **Zoomed out, a grainy sky flashes, since all of its pinholes change color together.** Take the wand's selection from the ticket's case 8, with the setting off, and show it at 10% on 1,200 by 800 with the default dash. Dashes cover all 480,000 screen pixels of the sky. Over 478,000 are light for four steps, and then under 1,600 are for four. With 1% of the sky's pixels left out at random, at 25%, the light ones swing between 829,373 and 4,035. NOTES.md only says that dashes can break into specks. So large a flashing area hides the picture, and could trouble someone who's sensitive to flicker.
7. **Two rectangles that share an edge can leave a notch in the outline, at that edge's end.** On 640 by 480, add the one from (100, 100.5) to (200.3, 300) and the one from (200.3, 100.5) to (300, 300). Pixel (200, 100) is 38 + 89 = 127, where the whole rectangle has 128, so the outline has eight corners and not four. Subtracting both from the whole is reported as too faint. NOTES.md's rules for rounding and adding give just this, but it also promises no seam unless three or more shapes meet.
8. **Small radii differ from what NOTES.md suggests.** Growing one pixel by 1, fifty times over, as a held key would, selects 5,101 pixels, where growing it by 50 selects 7,845. Feathering by 1, 2 and 3 has deviations of 0.82, 1.15 and 1.41, which are well over a third of the radius.

### What I tried
- 3,000 random selections with `blend` in u16 and F32, and with `adjust` in u16 by a function that uses its x and y, on up to 32,767 channels. Half of the F32 photos were random bits.
- 2,704 outlines, with 303,195 loops, drawn again as lassos. Each gave back just its half-selected pixels, and had one loop for each shape and hole.
- 19,456 views on F32 screens of 1 to 5 channels, with zooms a hair from 100%, scrolls out to 2^48, and the smallest and largest Int as steps. Also three screens of over 2^28 pixels, including the widest and the tallest.
- 300,000 sets of extreme or tied points, as lassos that were reversed, doubled and retraced, and as ellipses and rectangles. Lassos of up to 5,000,000 points took at most 1.4 s.
- 3,000 edits of one shared selection from a parallel loop. They gave what they do one at a time, and the peak was 27 MB.
- 149 runs from drawing shapes to dashes, built without AVX-512, for development, for JavaScript and for Wasm, and run on one core. All gave the same checksums. I couldn't run a build for ARM.
- The ticket's times. With the setting off, both calls are as quick as at 796414d, within this machine's noise. With it on, five clicks of the wand took 0.6 to 0.8 s.
- `stet release`, which passes, and the demo with odd folder names, twice in one folder, and with a file as its folder.
