// Darkens the sky of a made-up photo, but not its sun or its tree, and saves what an editor would
// show as BMP files in the folder that it's given.
import io
import marquee { Ants, Click, Point, Selection, Style, View, Zoom }
import ./scenery { height, width }

// Four clicks of the wand, from the top of the sky to the hills, less an ellipse around the sun.
fn select_sky(photo: [u8]) -> Selection {
  clicks = [40, 200, 350, 500].map(y => Click { x: 850, y })
  (tolerance, softness) = (24.0, 30.0)
  open_sky = Selection.wand(width, height, photo, 3, clicks, tolerance, softness)

  // The wand misses sky that leaves close in, so this takes the same colors anywhere near it. The
  // photo has no grain, and ignoring grain would select the corners of leaves.
  near = open_sky.grown(50)
  sky = Selection.color_range(width, height, photo, 3, clicks, tolerance, softness, within: near)
  sun = Selection.ellipse(
    width,
    height,
    Point { x: 1080.0, y: 210.0 },
    Point { x: 1220.0, y: 350.0 },
  )
  sky.minus(sun.grown(60).feathered(130))
}

// Drawing the photo is the editor's job. This takes the nearest pixel, on a gray background.
fn render(photo: [u8], view: View) -> List<u8> {
  var screen = List<u8>.filled(view.width * view.height * 3, 48)
  for y in 0..view.height {
    for x in 0..view.width {
      if view.column_at(x) is some(column)
          and view.row_at(y) is some(row)
          and column < width
          and row < height {
        screen.chunk(y * view.width + x, 3).copy_from(photo.chunk(row * width + column, 3))
      }
    }
  }

  screen
}

fn main() -> u8 {
  [folder] = Env.args() else {
    Log.line("usage: demo FOLDER")
    return 2
  }

  io.make_folders("{folder}")
  var photo = scenery.photo()
  whole = View { width: 840, height: 540, zoom: Zoom { screen: 1, photo: 2 }, left: -20, top: -20 }
  io.save("{folder}/before.bmp", scenery.bmp(render(photo, whole), whole.width))

  sky = select_sky(photo)
  sky.adjust(edit photo, 3, (_, _, edit samples) => {
    for edit sample in samples { sample = u8(Int(sample) * sample / 290) }
  })

  outline = sky.outline()
  style = Style<u8> { light: [255, 255, 255], dark: [0, 0, 0] }
  close = View {
    width: 480,
    height: 300,
    zoom: Zoom { screen: 8, photo: 1 },
    left: 3800,
    top: 2200,
  }

  for (name, view) in [("after", whole), ("close", close)] {
    var screen = render(photo, view), ants = Ants.new(outline, view, style)
    ants.show(edit screen)
    for frame in 1..=4 {
      io.save("{folder}/{name}-{frame}.bmp", scenery.bmp(screen, view.width))
      ants.advance(edit screen, 2)
    }

    Console.print("{name}: 4 frames, with dashes on {ants.pixel_count()} pixels")
  }

  // A small selection that's feathered too much has no outline, and the editor should say so.
  speck = Selection.rectangle(width, height, Point { x: 50.0, y: 50.0 }, Point { x: 60.0, y: 60.0 })
  _ = speck.feathered(30).outline() catch faint { Console.print("speck: {faint}") }
  0
}
