# marquee
This Stet package gives a photo editor soft selections, and the marching ants that outline them.

A selection records how strongly each pixel is selected. That's the pixel's coverage, and it goes from 0 to 255. You can draw a selection or pick it by color, combine it with others, grow and soften it, and blend an adjustment through it. Its outline is drawn as dashes that crawl along it at any zoom.

It's proved that an adjustment never alters an unselected pixel, that inverting a selection twice restores it, and that hiding the dashes puts the screen back. Which pixels a shape, a grow or a feather selects is only tested, and so is where the dashes fall. [What's proved](#whats-proved) has the whole list, with its conditions.

## Getting started
Make a project and add this package to it. DIR is the path of this folder.

    stet new editor tool empty
    cd editor
    stet add DIR photo/marquee

This program selects a face, brightens it, and shows its dashes. Save it as src/main.stet.

```stet
import photo/marquee { Ants, Point, Selection, Style, View, Zoom }

fn main() {
  // Red, green and blue for each pixel, a row at a time.
  var photo = List<u8>.filled(600 * 400 * 3, 100)

  face = Selection.ellipse(600, 400, Point { x: 200.0, y: 80.0 }, Point { x: 400.0, y: 320.0 })
  hair = Selection.rectangle(600, 400, Point { x: 0.0, y: 0.0 }, Point { x: 600.0, y: 120.0 })
  selection = face.minus(hair).grown(4).feathered(12)

  // Brighten at full strength, and the selection fades it in.
  selection.adjust(edit photo, 3, (_x, _y, edit samples) => {
    for edit sample in samples { sample = sample.saturating_add(40) }
  })

  outline = selection.outline() catch faint {
    Console.print("{faint}")  // Tell the user, since there are no dashes to show them.
    return
  }

  // Your editor draws the photo on this screen, here at 50%.
  var screen = List<u32>.filled(300 * 200, 0xff80_8080)
  view = View { width: 300, height: 200, zoom: Zoom { screen: 1, photo: 2 } }
  var ants = Ants.new(outline, view, Style<u32> { light: [0xffff_ffff], dark: [0xff00_0000] })
  ants.show(edit screen)
  ants.advance(edit screen)  // On each tick of a timer.
  ants.hide(edit screen)  // Before you draw on the screen again.
  Console.print("the dashes took {ants.pixel_count()} pixels")
}
```

`stet run` then prints "the dashes took 366 pixels".

The demo picks the sky of a made-up landscape with the wand, adds the gaps in a tree with the color range, darkens it, and saves frames of its dashes as BMP files. Run it from this folder:

    stet build demo/main.stet -o tmp/demo && tmp/demo tmp/pictures

## The calls
marquee.stet and core/ants.stet describe each one. No call changes a selection, so keep the old one for undo.

| To | Call |
|-|-|
| Make a selection | `Selection.rectangle`, `ellipse`, `lasso`, `from_mask`, `nothing`, `everything` |
| Select by color | `Selection.color_range`, `wand` |
| Combine two | `plus`, `minus`, `intersection` |
| Reshape one | `inverted`, `grown`, `shrunk`, `feathered` |
| Read one | `coverage_at`, `row`, `to_mask`, `strongest`, `==` |
| Change a photo of u8, u16 or F32 samples | `adjust` with a function, or `blend` with an adjusted copy |
| Trace its border | `outline`, which has `loop_count` and `corners_of` |
| Draw dashes | `Ants.new`, `show`, `advance`, `hide` |

## Selecting by color
`color_range` selects every pixel that's like a clicked one. `wand` takes the same arguments, and selects only what it can spread to from the clicks.

```stet
import photo/marquee { Click, Point, Selection }

fn main() {
  // A gray sky, a black shore and a lake that reflects the sky, in red, green, blue and alpha.
  var photo = List<u8>.filled(600 * 400 * 4, 200)
  photo[600 * 200 * 4..600 * 250 * 4].fill(0)
  clicks = [Click { x: 300, y: 20 }, Click { x: 100, y: 150 }]

  sky = Selection.wand(600, 400, photo, 4, clicks, tolerance: 12.0, softness: 30.0, compared: 3)

  left = Selection.rectangle(600, 400, Point { x: 0.0, y: 0.0 }, Point { x: 300.0, y: 400.0 })
  grays = Selection.color_range(600, 400, photo, 4, clicks, 12.0, 30.0, within: left) catch bad {
    Console.print("{bad}")  // Tell the user what was wrong.
    return
  }

  Console.print("the lake has {sky.coverage_at(9, 300)} and {grays.coverage_at(9, 300)}")
}
```

- **Distance.** Two colors differ by their largest difference in the first `compared` channels, which is all of them by default. A pixel's distance is how much it differs from the closest of up to 64 clicked colors.
- **Match.** It's 255 up to the `tolerance`, and falls evenly to 0 over a further `softness`, to the nearest whole number, with a half rounding up. Both are in the samples' own units, and needn't be whole. If one isn't, a match in a u8 or u16 photo may be off by one. All other matches are exact. A pixel with a NaN or an infinity in a compared channel has a match of 0, and clicking it adds no color.
- **`within`** cuts each match down to that selection's coverage.
- **The wand** spreads between pixels that share a side. A path is as strong as its weakest match, and each pixel gets its strongest path from any click. So it misses sky that leaves close in on every side. Click that too, or take the color range within the wand's selection after growing it, as the demo does.

The samples can be u8, u16 or F32. Code that's generic in them needs the trait `Measurable`, which a `Sample` of your own can also meet.

### Ignoring grain
A grainy sky's selection is full of pinholes. To close them, pass `ignore_grain: true` to either call. It's off unless you ask for it.

```stet
import photo/marquee { Click, Selection }

fn main() {
  // A gray sky, with one bright speck.
  var photo = List<u8>.filled(600 * 400, 100)
  photo[200 * 600 + 300] = 250
  clicks = [Click { x: 0, y: 0 }]

  grainy = Selection.wand(600, 400, photo, 1, clicks, 10.0, 20.0)
  clean = Selection.wand(600, 400, photo, 1, clicks, 10.0, 20.0, ignore_grain: true)
  Console.print("the speck has {grainy.coverage_at(300, 200)} and {clean.coverage_at(300, 200)}")
}
```

Each pixel's match is then the median of nine: its own and its eight neighbors', as they were before any median. Beyond the photo's frame, the nearest pixel stands in. A pixel with a NaN or an infinity counts as 0 among the nine, and gets its median like any other. `within` never cuts the nine, but cuts their median down afterward, so its own holes, corners and thin lines are kept.

The wand's paths then count each pixel, their ends included, at the stronger of its own match and its median. `within` cuts down both, so it still blocks a path. Each pixel gets its best path, but never more than its median.

- **Clicking a lone speck may select nothing,** since a click still takes the color of just its own pixel.
- **Very heavy grain can still need several clicks.**
- **A twig one pixel wide is taken for grain.** It's selected with the sky, and the wand can cross it. The sharp corner of a leaf is selected too.
- **A sliver of sky one pixel wide is left out,** but the wand passes through it to the sky beyond, as it does with the setting off.

## The fine print
### Adding shapes
Two shapes that share an edge add up with no seam, even if a lasso has extra points on that edge. But each is rounded by itself, so **a pixel that the two together cover only in part can be off by one.** That can leave a notch of one pixel in the outline, where the edge ends. It can only be off by more if one is a rectangle whose part on the photo is under a 16th of a pixel high.

### Growing, shrinking and feathering
**`grown` and `shrunk` take a radius from 0 to 1,000, and `feathered` from 0 to 5,000.** You can pass on any Int that the user typed. One that's out of range fails at once with `BadRadius`, whatever the photo's size and whatever is selected. That holds the `radius` that was given and the `largest` that the call takes, and you can show its text to the user: "the radius must be from 0 to 1,000 pixels, but it's 70,000".

Growing and shrinking use a disc, and keep a soft edge soft. But **many small grows don't make a disc.** One pixel that's grown by 3 becomes a disc of 29 pixels, and one that's grown by 1 three times becomes a diamond of 25. So while the user holds down a key, grow the original selection by the total each time.

Beyond each side of the frame, `feathered` sees the selection mirrored, as often as the radius needs. So a row a, b, c goes on c, b, a, a, b, c, and a pixel at the frame counts no more than any other.

### Drawing the dashes
**Hide the dashes before you draw on the screen,** and show them again afterward. They remember what they cover, and would put back old pixels. After a zoom, a scroll or a new selection, hide them and make new ones, passing the old ones' `step` to keep their pace. If two sets share a screen, hide the later one first.

Where each loop's pattern starts is scattered, so that a field of pinholes or specks stays about half light at every step, and doesn't flash. That's a scatter, and no promise for every selection. The same outline, view, style and step always give the same picture, and scrolling doesn't shift the dashes.

### Failures and limits
A call that fails changes nothing.

| This call | Fails with | If |
|-|-|-|
| `rectangle`, `ellipse`, `lasso` | `BadPoint` | A coordinate is NaN, infinite or beyond 10^12. |
| `color_range`, `wand` | `TooManyClicks` | There are more than 64 clicks, counting repeats. |
| | `BadClick` | A click is off the photo. |
| | `BadTolerance`, `BadSoftness` | That setting is negative, NaN or infinite. |
| | `BadChannels` | It would compare fewer than one channel, or more than the photo has. |
| Any that takes a mask, a photo or a screen | `WrongSize` | That buffer has the wrong number of items. |
| `plus`, `minus`, `intersection`, or one with `within` | `DifferentPhotos` | The widths or the heights differ. |
| `grown`, `shrunk`, `feathered` | `BadRadius` | The radius is out of range. |
| `outline` | `TooFaint` | Something is selected, but no pixel is at least half selected (128). |

If a call to select by color has several mistakes, it reports the first in that table.

It's a panic to ask for a `row` or a loop that isn't there, or to make a `Style` whose colors are empty or differ in size. A photo's sides go up to 16,777,215 pixels.

## What's proved
Unless a rule says otherwise, it's proved of the code that really runs, for every call that returns. That covers photos of u8, u16 and F32, screens of those and of u32, and `ignore_grain` on or off.

- **Masks.** `from_mask` gives each pixel the mask's coverage, and `to_mask` writes what `coverage_at` gives, so each undoes the other. Selections of one size are equal if all their pixels are. `row` gives runs that cover the whole row with those coverages, in order. None is empty, and neighbors differ.
- **Shapes** fail exactly when a coordinate is NaN or beyond 10^12. Their selections have the photo's width and height, and growing, shrinking and feathering keep those. Which pixels are selected by a shape, or after growing or shrinking, is only tested.
- **Radii.** For any Int, `grown` and `shrunk` fail exactly when it's outside 0 to 1,000, and `feathered` when it's outside 0 to 5,000. The failure holds that radius and that limit, and the growing or blurring is never started. That these calls never panic, and use the whole radius that they take, is only tested.
- **Selecting by color.** `color_range` and `wand` fail exactly for the arguments that are listed above, and otherwise have the photo's size. Neither selects a pixel more strongly than `within` does. How well a pixel matches the clicked colors is only tested, and so is which failure you get.
- **The wand** gives each pixel exactly the strength of its best path from the clicks, through the color range of the same arguments. With grain ignored, a path counts each pixel at the stronger of that and its own match, which `within` cuts down too, and no pixel gets more than the color range gives it.
- **Raising the tolerance or adding clicks** never weakens a pixel, with either call. That's proved for u8 and u16, and only tested for F32.
- **Ignoring grain** gives each pixel the median of the nine matches that it and its neighbors have with the setting off, and `within` then cuts that down. So if its eight neighbors share one match, that's its median, whatever its own match was. The wand gives each pixel at least the weaker of that color range and what the wand gives with the setting off. All of this is proved for u8 and u16, and only tested for F32.
- **Adjusting.** `adjust` and `blend` never alter a pixel whose coverage is 0. They fail only for a buffer of the wrong size, and then alter nothing. For `blend`, that's proved whatever the adjustment. For `adjust`, it's proved only with the functions that this project passes to it. To prove it with yours, put a claim on your own call, as `darken` does in slow/importing.sh.
- **Mixing.** The formulas that mix u8 and u16 samples give the nearest value. That each selected pixel is adjusted, and mixed with its own original, is only tested, and so is mixing F32 samples.
- **Combining.** `plus` gives each pixel the sum of its two coverages, up to 255. `minus` gives their difference, down to 0, and `intersection` the weaker. They fail only if the sizes differ.
- **Inverting** gives each pixel 255 minus its coverage, and inverting twice restores a selection exactly.
- **Feathering** never loses a selection: if some pixel was selected, one still is. That holds because it checks the blur on every call, and otherwise keeps the old pixels at a coverage of 1. The blur itself is only tested.
- **Outlines.** `outline` fails exactly when some pixel is selected and none is at least half selected. Every side of every loop has pixels that are at least half selected all along its right, and none along its left. That no part of the boundary is left out, or traced twice, is only tested.
- **Dashes.** `show`, `advance` and `hide` change only the dashes' own pixels, which stay the same ones. `show` sets each of their channels from the style's light or dark color. However often they're shown and advanced, hiding them puts the screen back exactly, if nothing else has drawn on it meanwhile. These calls fail only for a screen that isn't the view's size, and then change nothing. That their own pixels are the ones just inside the outline is only tested, and so are the pattern of light and dark, and how it moves.

Every loop in the package is proved to end. `from_mask`, `to_mask`, `inverted`, `plus`, `minus`, `intersection`, `blend` and the text of a `BadRadius` are proved never to panic.

The claims are in marquee.stet, core/ants.stet and proved.stet, and `stet prove --list-claims` lists them. They assume the claims of Stet's standard library, and that a parallel loop gives a plain loop's result. They don't cover running out of memory.

## What's only tested
Three claims are tested and not proved: that an outline has each edge of the boundary just once, that it's in the form that drawing relies on, and that the dashes cover just the screen pixels inside it, at any zoom. They're checked on the calls that the tests make, apart from the largest.

Shapes, growing, shrinking, feathering, the mixing of selected pixels, the order of an outline's loops and the dashes' pattern are each compared with a plain version in tests/, on generated inputs. That the dashes stay about half light is tested on regular and random fields of pinholes and specks. F32 photos are also tried with huge, infinite and NaN samples. test/large.stet checks adjusting, inverting, growing, shrinking, feathering and the dashes on 96 megapixels, and the mixing of each type of sample in real vector code. It also tries every radius in range on a small selection, and mistyped ones on a photo that's 100,000 pixels square.

That feathering counts every pixel alike is tested by adding up what one pixel becomes, and its frame is compared with the middle of nine mirrored copies. That an extra point never changes a lasso is tested on edges that are drawn to tie in the rounding, with ends out to nearly 10^12. The limit on a seam is tested with rectangles and lassos.

The color range is compared with its formula in big integers, its medians with sorting, and the wand with a plain search. test/large_colors.stet checks both calls in real vector code, on a maze and a speckled sky of 96 megapixels and on noise of each type of sample, and the wand on the longest sides and the most channels. That they never panic is only tested.

slow/importing.sh runs the examples above from a new project, proves claims there that rely on this package's, tries samples of its own, and catches mistyped radii from its command line.

## What's checked as it runs
That each row is as wide as its photo is checked whenever a selection is made. Tracing checks that it doesn't take a path across a band twice, and that check is why it's proved to end.

`stet add` reports 156 unproved guards, which are the indexes, sums and conditions that are checked as they run. Most are in joining an outline's loops, finding its screen pixels and drawing shapes. There are no calls of `panic`. It also reports 3 loops that may not end, since their proofs rest on claims, which it leaves out of that count.

## Speed
These times are for a photo of 12,000 by 8,000 pixels, on a shared machine with four cores and AVX-512. With only AVX2 they're about a fifth longer. The dashes are on a 4K screen that shows the whole photo.

bench/editor.stet does an editor's work three times over: twelve shapes, growing, shrinking, feathering and brightening, with dashes after every edit and while scrolling. That takes 2.2 s from a sky with 60,000 loops of leaves, and 0.5 s from a lasso. Its peak is about 170 MB beyond the photos, the mask and the screen. bench/main.stet times single calls:

| | A feathered lasso of 20,000 points | Noise, with a run for each pixel |
|-|-:|-:|
| Make it | 3 ms, before feathering | 30 ms |
| Add an ellipse | 0.7 ms | 19 ms |
| Grow by 50, or by 500 | 7 ms, 48 ms | 67 ms, 1.5 ms |
| Feather by 50, or by 500 | 10 ms, 38 ms | 140 ms, 160 ms |
| Adjust RGB bytes | 7 ms | 56 ms |
| Trace the outline | 0.5 ms | 450 ms |
| Make new dashes | 0.3 ms | 200 ms |
| Advance them | 0.01 ms | 0.9 ms |

A selection keeps each row as runs of pixels that have one coverage. A run takes four bytes, and selections share the rows that adding or subtracting leaves alone, so keeping old ones for undo is cheap.

The largest radii cost this much. The memory is the whole program's peak, with the selection and any mask that it came from.

| | Grow or shrink by 1,000 | Feather by 5,000 |
|-|-:|-:|
| A smooth gradient on that photo | 0.6 s, 100 MB | 0.3 s, 200 MB |
| Noise on that photo | under 0.01 s, 470 MB | 0.4 s, 590 MB |
| Noise, 1,000,000 wide and 2 high | under 0.01 s, 15 MB | 1.5 s, 20 MB |
| Noise, 2 wide and 1,000,000 high | 0.05 s, 70 MB | 3.3 s, 80 MB |
| An ellipse 40,000 across, on a photo 100,000 square | 0.2 s, 60 MB | 1.7 s, 670 MB |

The cost still goes up with the photo. With that ellipse and its photo scaled up to the largest size, 16,777,215 square, growing or shrinking takes 29 s and 1.4 GB, and feathering by just 1,000 takes 40 s and 19 GB.

bench/colors.stet times selecting by color, at 12,000 by 8,000. Each time is the median of three runs. The memory is the program's peak beyond the photo itself, and includes the selection.

| | Clicks | Color range | Color range, ignoring grain | Wand | Wand, ignoring grain |
|-|-:|-:|-:|-:|-:|
| A graded, grainy sky with trees, in RGB of u8 | 5 | 0.12 s, 180 MB | 0.15 s, 190 MB | 1.0 s, 210 MB | 0.9 s, 280 MB |
| That sky, with no tolerance and twice the softness | 5 | 0.13 s, 270 MB | 0.16 s, 210 MB | 1.1 s, 240 MB | 1.0 s, 320 MB |
| That sky in u16 | 5 | 0.14 s, 180 MB | 0.16 s, 190 MB | 0.8 s, 210 MB | 0.8 s, 280 MB |
| That sky in F32 | 5 | 0.3 s, 180 MB | 0.3 s, 190 MB | 1.2 s, 210 MB | 0.9 s, 280 MB |
| A gray maze, one pixel wide | 1 | 0.05 s, 110 MB | 0.08 s, 190 MB | 1.3 s, 190 MB | 1.8 s, 290 MB |
| RGB noise | 64 | 0.4 s, 490 MB | 0.4 s, 390 MB | 3.4 s, 520 MB | 3.2 s, 560 MB |
| The most memory found: gray noise, with every third row clear | 1 | 0.08 s, 360 MB | 0.10 s, 290 MB | 6.5 s, 740 MB | 4.8 s, 830 MB |
| The slowest found: RGB noise in F32, whose matches all end in a half | 64 | 4.9 s, 490 MB | 5.0 s, 420 MB | 9.7 s, 540 MB | 9.4 s, 600 MB |

Matching uses every core, and its time goes up with the clicks times the compared channels. The medians use every core too, and a second byte for each pixel while they're taken. The wand keeps that byte while it spreads, which it does on one core, from each selected pixel just once.

## Changing this package
The public calls are in marquee.stet, and [core/README.md](core/README.md) is a map of the code behind them. NOTES.md has the rules that a change has to keep. Check a change with `stet prove --thorough`, and then `stet test --thorough --scripts`.
