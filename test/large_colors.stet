// Checks the color range and the wand on large photos, in a built program, where the work runs on
// several cores with real vector instructions.
import marquee { Click, Measurable, Selection }
import random
import ./verifying { verify }

// Its one path is a pixel wide, and goes down and up every other column.
fn check_maze() {
  (width, height, clicks) = (12_000, 8_000, [Click { x: 0, y: 0 }])
  var maze = List.filled_by(width * height, at => if at % 2 == 0 { u8(0) } else { 255 })
  for x in 1..width by 4 { (maze[(height - 1) * width + x], maze[x + 2]) = (0, 0) }

  whole = Selection.wand(width, height, maze, 1, clicks, 0.0, 0.0)
  verify(whole.to_mask().count(coverage => coverage == 255) == 48_006_000, "it gets to the end")
  verify(whole == Selection.color_range(width, height, maze, 1, clicks, 0.0, 0.0), "it's the range")

  maze[4_000 * width + 6_000] = 255
  cut = Selection.wand(width, height, maze, 1, clicks, 0.0, 0.0).to_mask()
  verify(cut.count(coverage => coverage == 255) == 24_007_000, "the wand gets to the wall")
  verify(cut.count(coverage => coverage > 0) == 24_007_000, "the wand stops at the wall")
}

// The top half is sky. Each pixel whose x and y both end in 5 has the other half's color.
fn check_specks() {
  (width, height, clicks) = (12_000, 8_000, [Click { x: 0, y: 0 }])
  photo = List.filled_by(width * height, at => {
    (x, y) = (at % width, at / width)
    if (y < 4_000) != (x % 10 == 5 and y % 10 == 5) { u8(100) } else { 0 }
  })

  sky = List.filled_by(width * height, at => if at < 48_000_000 { u8(255) } else { 0 })
  for selection in [
    Selection.color_range(width, height, photo, 1, clicks, 0.0, 0.0, ignore_grain: true),
    Selection.wand(width, height, photo, 1, clicks, 0.0, 0.0, ignore_grain: true),
  ] {
    verify(selection.to_mask() == sky, "the specks are ignored")
    verify(selection.outline().loop_count() == 1, "the sky has one loop")
  }

  grainy = Selection.wand(width, height, photo, 1, clicks, 0.0, 0.0)
  verify(grainy.to_mask().count(coverage => coverage > 0) == 47_520_000, "specks are left out")
  verify(grainy.outline().loop_count() == 480_001, "each speck has a loop")
}

// The noise has four channels, of which three are compared. `sample` multiplies a byte by `unit`.
fn check_noise<S: Measurable>(width: Int, height: Int, unit: F64, sample: fn(u8) -> S) {
  var rng = random.new(1)
  (bytes, limit) = (rng.bytes(width * height * 4), rng.bytes(width * height))
  clicks = List.filled_by(64, _ => Click { x: rng.below(width), y: rng.below(height) })
  (photo, within) = (bytes.map(sample), Selection.from_mask(width, height, limit))
  (tolerance, softness) = (10.0 * unit, 102.0 * unit)

  range = Selection.color_range(width, height, photo, 4, clicks, tolerance, softness, 3, within)
  for at, coverage in range.to_mask() {
    var distance = 255
    for click in clicks {
      var largest = 0
      for channel, byte in bytes.chunk(click.y * width + click.x, 4)[..3] {
        largest = max(largest, (Int(bytes[at * 4 + channel]) - byte).abs())
      }

      distance = min(distance, largest)
    }

    expected = ((255 * (112 - distance) + 51) / 102).clamp(0, limit[at])
    verify(coverage == expected, "the range has each pixel's match")
  }

  wand = Selection.wand(width, height, photo, 4, clicks, tolerance, softness, 3, within)
  verify(wand.to_mask() == best_paths(range, clicks), "the wand has each pixel's best path")
}

// A click on black, with a softness of 255, gives each pixel a match of 255 less its byte.
fn check_medians(width: Int, height: Int) {
  var rng = random.new(1), photo = rng.bytes(width * height)
  photo[0] = 0
  (clicks, limit) = ([Click { x: 0, y: 0 }], rng.bytes(width * height))
  within = Selection.from_mask(width, height, limit)

  range = Selection.color_range(width, height, photo, 1, clicks, 0.0, 255.0, 1, within, true)
  for at, coverage in range.to_mask() {
    nine = List.filled_by(9, k => {
      (x, y) = (at % width + k % 3 - 1, at / width + k / 3 - 1)
      255 - photo[y.clamp(0, height - 1) * width + x.clamp(0, width - 1)]
    })

    verify(coverage == min(nine.sorted()[4], limit[at]), "the range has each pixel's median")
  }

  wand = Selection.wand(width, height, photo, 1, clicks, 0.0, 255.0, 1, within, true)
  medians = range.to_mask()
  stronger = List.filled_by(photo.size, at => max(min(255 - photo[at], limit[at]), medians[at]))
  best = best_paths(Selection.from_mask(width, height, stronger), clicks)
  for at, coverage in wand.to_mask() {
    verify(coverage == min(best[at], medians[at]), "the wand has each best path, up to its median")
  }
}

// This is Dijkstra's search.
fn best_paths(range: Selection, clicks: [Click]) -> List<u8> {
  var best = List<u8>.filled(range.width * range.height, 0), paths = Heap<(u8, Int, Int)>()
  for click in clicks {
    paths.push((range.coverage_at(click.x, click.y), click.x, click.y), is_stronger)
  }

  while paths.pop(is_stronger) is some((strength, x, y)) {
    if strength == 0 or best[y * range.width + x] >= strength { continue }
    best[y * range.width + x] = strength
    for (u, v) in [(x - 1, y), (x + 1, y), (x, y - 1), (x, y + 1)] {
      paths.push((min(strength, range.coverage_at(u, v)), u, v), is_stronger)
    }
  }

  best
}

fn is_stronger(a: (u8, Int, Int), b: (u8, Int, Int)) -> Bool { a.0 > b.0 }

fn check_odd_floats() {
  odd: [F32; 7] = [0.25, F32.nan(), F32.infinity(), -F32.infinity(), -F32.max_value(), -1e-30, 0.0]
  (photo, clicks) =
    (List.filled_by(700, at => odd[at % 7]), [Click { x: 0, y: 0 }, Click { x: 1, y: 0 }])
  narrow = Selection.color_range(7, 100, photo, 1, clicks, 0.25, 0.0).to_mask()
  wide = Selection.color_range(7, 100, photo, 1, clicks, 1e308, 1e308).to_mask()
  for y in 0..100 {
    verify(narrow.chunk(y, 7) == [255, 0, 0, 0, 0, 0, 255], "no distance is rounded")
    verify(wide.chunk(y, 7) == [255, 0, 0, 0, 255, 255, 255], "only finite samples match")
  }
}

fn check_limits() {
  (most, clicks) = (16_777_215, [Click { x: 0, y: 0 }])
  flat = List<u8>.filled(most, 7)
  for (width, height) in [(most, 1), (1, most)] {
    for ignore_grain in [false, true] {
      wand = Selection.wand(width, height, flat, 1, clicks, 0.0, 0.0, ignore_grain: ignore_grain)
      verify(wand == Selection.everything(width, height), "the wand goes along the longest side")
    }
  }

  var deep = List<u16>.filled(2 * 32_767, 0)
  deep[deep.size - 1] = 1
  wand = Selection.wand(2, 1, deep, 32_767, clicks, 0.0, 2.0)
  verify(wand.to_mask() == [255, 128], "the last of the most channels is compared")
}

fn main() {
  check_maze()
  check_specks()
  check_noise(701, 301, 1.0, byte => byte)
  check_noise(301, 701, 257.0, byte => u16(byte) * 257)
  check_noise(3, 70_001, 0.125, byte => F32(byte) / 8.0)
  for width in 1..=200 { check_medians(width, 4) }
  check_medians(701, 301)
  check_odd_floats()
  check_limits()
}
