# marquee
Soft selections and marching ants for photo editors, as a Stet package.

A selection records how strongly each pixel is selected, from 0 to 255, as rows of runs. You can draw one, combine it with others, grow and soften it, and blend an adjustment through it. Its outline is drawn as dashes that crawl along it at any zoom, and leave no trace.

Add it to your project with `stet add DIR photo/marquee`, where DIR is this folder.

```stet
import photo/marquee { Ants, Point, Selection, Style, View, Zoom }

fn main() {
  // Red, green and blue for each pixel, a row at a time.
  var photo = List<u8>.filled(600 * 400 * 3, 100)

  face = Selection.ellipse(600, 400, Point { x: 200.0, y: 80.0 }, Point { x: 400.0, y: 320.0 })
  hair = Selection.rectangle(600, 400, Point { x: 0.0, y: 0.0 }, Point { x: 600.0, y: 120.0 })
  selection = face.minus(hair).grown(4).feathered(12)

  // Brighten at full strength, and the selection fades it in.
  selection.adjust(edit photo, 3, (_x, _y, edit samples) => {
    for edit sample in samples { sample = sample.saturating_add(40) }
  })

  outline = selection.outline() catch faint {
    Console.print("{faint}")  // Tell the user, since there are no dashes to show them.
    return
  }

  // Your editor draws the photo on this screen, here at 50%.
  var screen = List<u32>.filled(300 * 200, 0xff80_8080)
  view = View { width: 300, height: 200, zoom: Zoom { screen: 1, photo: 2 } }
  var ants = Ants.new(outline, view, Style<u32> { light: [0xffff_ffff], dark: [0xff00_0000] })
  ants.show(edit screen)
  ants.advance(edit screen)  // On each tick of a timer.
  ants.hide(edit screen)  // Before you draw on the screen again.
  Console.print("the dashes took {ants.pixel_count()} pixels")
}
```

The demo darkens the sky of a made-up landscape, and saves frames of its dashes as BMP files:

    stet build demo/main.stet -o tmp/demo && tmp/demo tmp/pictures

## The calls
marquee.stet and core/ants.stet describe each one. No call changes a selection, so keep the old one for undo.

| To | Call |
|-|-|
| Make a selection | `Selection.rectangle`, `ellipse`, `lasso`, `from_mask`, `nothing`, `everything` |
| Combine two | `plus`, `minus`, `intersection` |
| Reshape one | `inverted`, `grown`, `shrunk`, `feathered` |
| Read one | `coverage_at`, `row`, `to_mask`, `strongest`, `==` |
| Change a photo of u8, u16 or F32 samples | `adjust` with a function, or `blend` with an adjusted copy |
| Trace its border | `outline`, which has `loop_count` and `corners_of` |
| Draw dashes | `Ants.new`, `show`, `advance`, `hide` |

**Hide the dashes before you draw on the screen,** and show them again afterward. They remember what they cover, and would put back old pixels. After a zoom, a scroll or a new selection, hide them and make new ones, passing the old ones' `step` to keep their pace. If two sets share a screen, hide the later one first.

`outline` fails with `TooFaint` if something is selected but no pixel is at least half selected (128). The other failures are `WrongSize` for a buffer, `DifferentPhotos` for two selections, and `BadPoint` for a NaN, an infinity or a coordinate beyond 10^12. A call that fails changes nothing. A photo's sides go up to 16,777,215 pixels, and a radius up to 65,535.

## Speed
These times are for a photo of 12,000 by 8,000 pixels, on a shared machine with four cores and AVX-512. With only AVX2 they're about a fifth longer. The dashes are on a 4K screen that shows the whole photo.

bench/editor.stet does an editor's work three times over: twelve shapes, growing, shrinking, feathering and brightening, with dashes after every edit and while scrolling. That takes 2.2 s from a sky with 60,000 loops of leaves, and 0.5 s from a lasso. Its peak is about 170 MB beyond the photos, the mask and the screen. bench/main.stet times single calls:

| | A feathered lasso of 20,000 points | Noise, with a run for each pixel |
|-|-:|-:|
| Make it | 3 ms, before feathering | 30 ms |
| Add an ellipse | 0.7 ms | 19 ms |
| Grow by 50, or by 500 | 7 ms, 48 ms | 67 ms, 1.5 ms |
| Feather by 50, or by 500 | 10 ms, 38 ms | 140 ms, 160 ms |
| Adjust RGB bytes | 7 ms | 56 ms |
| Trace the outline | 0.5 ms | 450 ms |
| Make new dashes | 0.3 ms | 200 ms |
| Advance them | 0.01 ms | 0.9 ms |

A run takes four bytes, and selections share the rows that adding or subtracting leaves alone, so keeping old ones for undo is cheap. A radius that's far larger than one of the photo's sides is slow to feather by: 65,535 takes a second or more on that photo, and far longer on a strip that's millions of pixels long.

## What's proved
- `adjust` and `blend` fail only for a buffer of the wrong size, and then alter nothing.
- Inverting gives each pixel 255 minus its coverage, and inverting twice restores a selection exactly.
- `outline` fails exactly when some pixel is selected and none is at least half selected.

These are about calls that return, and a pixel's coverage there is what `coverage_at` gives. That it matches the mask that a selection was made from is only tested.

A row's runs are in order, none is empty, and neighbors differ. That's checked on every call for the runs that come from a mask, growing, shrinking or feathering, and proved for the rest.

## What's only tested
That `adjust` and `blend` never alter a pixel whose coverage is 0 is a tested claim, which has no proof yet. How they mix the selected pixels is only tested too.

Shapes, combining, growing, shrinking, feathering, the outline's path and the dashes' pixels are each compared with a plain version in tests/, on generated inputs. So are showing, advancing and hiding the dashes in any order. test/large.stet checks adjusting, inverting, growing, shrinking, feathering and the dashes on 96 megapixels.

That each row is as wide as its photo is checked whenever a selection is made. Indexes and sums that the compiler can't prove safe are checked as they run.
