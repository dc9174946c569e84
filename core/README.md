# A map of core/
These modules are private. marquee.stet has the public calls, and each of those hands its work to one of them. A selection is a list of rows from runs.stet, so read that first.

| Job | It starts in | And uses |
|-|-|-|
| Keeping and combining rows | runs.stet | runs/, and lanes.stet for its vectors |
| Drawing shapes | shapes.stet | |
| Growing and shrinking | growing.stet | discs.stet, and patches.stet to skip what's flat |
| Feathering | feathering.stet | kernels.stet, across.stet, mirrors.stet and patches.stet |
| Adjusting a photo | blending.stet | sizes.stet |
| Selecting by color | picking.stet | See below |
| Tracing an outline | outlines.stet | See below |
| Drawing its dashes | ants.stet | See below |

## From clicks to a selection
picking.stet is a part of marquee.stet, and takes these steps in order.

1. clicks.stet checks the arguments.
2. colors.stet gives each pixel its **own match**, by the formula in fades.stet.
3. If grain is ignored, grain.stet takes the **medians** of those.
4. For the wand, flooding.stet finds each pixel's best **path** from the clicks.

## From a selection to its dashes
The **boundary** is the line between the pixels that are at least half selected and the rest. boundaries.stet defines it for the claims, and none of that file runs.

`Selection.outline` traces the boundary, in the photo's pixels.

1. outlines/sweeping.stet takes one **band** of rows at a time. It finds the loops that lie within the band, and the **passages** by which other loops come in and leave again.
2. outlines.stet joins those into an **outline**, which is closed loops of corners. It cuts each loop into **pieces**, so that a view can skip most of them.

`Ants.new` then finds the screen pixels that lie just inside the outline, which are its **border**. views.stet says where the photo is on the screen.

3. ants/strokes.stet turns each side of a piece into a **stroke**, which is a straight line of screen pixels.
4. ants/walking.stet goes around each loop, and strings its strokes' pixels into **trails**. A trail knows how far along the loop each pixel is.
5. ants/sorting.stet sorts the trails' pixels into **strips** of the screen. Each pixel becomes one **spot**, in a group with those that change color at the same step.

ants.stet keeps the strips in an `Ants`.

6. To show, advance or hide the dashes, ants/painting.stet saves, paints or restores each strip's spots.
