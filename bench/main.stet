// Times each operation on a photo of 12,000 by 8,000 pixels, with a drawn selection and with noise.
import marquee { Ants, Point, Selection, Style, View, Zoom }
import random
import ./scenes { height, width }

// Prints the best of three runs.
fn timed<T: Owned, E>(name: Str, work: fn() -> T fails E) -> T fails E {
  var best = 24h, answer: T? = none
  for _ in 0..3 {
    answer = none
    start = Clock.monotonic()
    answer = work()
    best = min(best, Clock.monotonic() - start)
  }

  Console.print("{name.pad_end(32)}{(best.float_seconds() * 1000.0).to_fixed(3).pad_start(10)} ms")
  answer else panic("it ran three times")
}

fn time_ants(selection: Selection) {
  outline = timed("outline", () => selection.outline())
  style = Style<u32> { light: [0xffff_ffff], dark: [0xff00_0000] }
  var screen = List<u32>.filled(3840 * 2160, 7)
  fit = View { width: 3840, height: 2160, zoom: Zoom { screen: 2160, photo: height } }
  close = View { ..fit, zoom: Zoom { screen: 8, photo: 1 }, left: 86_000, top: 31_000 }
  _ = timed("new ants, 4K at 800%", () => Ants.new(outline, close, style))
  var ants = timed("new ants, 4K, whole photo", () => Ants.new(outline, fit, style))
  timed("hide and show", () => {
    ants.hide(edit screen)
    ants.show(edit screen)
  })

  timed("advance {ants.pixel_count().with_commas()} pixels", () => ants.advance(edit screen))
}

fn time_changes(selection: Selection, other: Selection, edit photo: [u8]) {
  _ = timed("plus", () => selection.plus(other))
  _ = timed("inverted", () => selection.inverted())
  for radius in [5, 50, 500] {
    _ = timed("grown by {radius}", () => selection.grown(radius))
  }

  for radius in [5, 50, 500] {
    _ = timed("feathered by {radius}", () => selection.feathered(radius))
  }

  timed("adjust RGB", () => {
    selection.adjust(edit photo, 3, (_, _, edit samples) => {
      for edit sample in samples { sample = sample.saturating_add(20) }
    })
  })

  time_ants(selection)
}

fn main() {
  var photo = List<u8>.filled(width * height * 3, 90)
  (corner, opposite) = (Point { x: 900.5, y: 300.5 }, Point { x: 9e3, y: 7e3 })
  path = scenes.smooth_path()
  _ = timed("rectangle", () => Selection.rectangle(width, height, corner, opposite))
  oval = timed("ellipse", () => Selection.ellipse(width, height, corner, opposite))
  lasso = timed("lasso", () => Selection.lasso(width, height, path))

  Console.print("\nThe lasso, feathered by 20:")
  time_changes(lasso.feathered(20), oval, edit photo)

  Console.print("\nNoise, which has a run for each pixel:")
  var rng = random.new(1)
  mask = List.filled_by(width * height, _ => u8(rng.below(256)))
  noise = timed("from_mask", () => Selection.from_mask(width, height, mask))
  _ = timed("to_mask", () => noise.to_mask())
  time_changes(noise, oval, edit photo)
}
