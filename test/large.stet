// Checks the rules on a photo of 96 megapixels, in a built program, where the work runs on several
// cores with real vector instructions.
import marquee { Ants, BadRadius, Point, Selection, Style, View, Zoom }
import random
import ./verifying { Broken, verify }

const width = 12_000
const height = 8_000

fn point(x: F64, y: F64) -> Point { Point { x, y } }

fn select() -> Selection {
  path = [
    point(-50.0, -50.0),
    point(12_050.0, -50.0),
    point(11_000.5, 4200.0),
    point(300.0, 6100.0),
  ]
  sun = Selection.ellipse(width, height, point(7000.0, 900.0), point(9000.0, 2500.0))
  Selection.lasso(width, height, path).minus(sun.grown(40)).feathered(60)
}

// Adds a band of soft specks, which has a run for most pixels and a great many loops.
fn speckle(selection: Selection) -> Selection {
  var mask = selection.to_mask(), rng = random.new(1)
  for at in 3000 * width..3600 * width by 3 {
    mask[at..at + 1 + rng.below(3)].fill(u8(rng.below(256)))
  }

  Selection.from_mask(width, height, mask)
}

fn check_adjusting(selection: Selection, mask: [u8]) {
  var photo = List<u8>.filled(width * height, 0)
  selection.adjust(edit photo, 1, (_, _, edit samples) => samples.fill(255))
  verify(photo == mask, "white is mixed into black by each pixel's coverage")
}

// Tests run vector code a lane at a time, so this mixes the wider samples with real instructions.
fn check_wide_samples() {
  mask = List.filled_by(width, x => u8.wrap(x))
  ramps = Selection.from_mask(width, 1, mask)
  var words = List<u16>.filled(width * 3, 0)
  var floats = List.filled_by(width * 3, i => if i % 3 == 2 { F32.infinity() } else { 0.0 })
  ramps.adjust(edit words, 3, (_, _, edit samples) => samples.fill(65_535))
  ramps.adjust(edit floats, 3, (_, _, edit samples) => {
    for edit sample in samples { sample += 1.0 }
  })

  for i in 0..width * 3 {
    verify(words[i] == 257 * u16(mask[i / 3]), "words are mixed by their coverage")
    expected = if i % 3 == 2 { F32.infinity() } else { F32(mask[i / 3]) / 255.0 }
    verify(floats[i] == expected, "floats are mixed by their coverage")
  }
}

fn check_growing(selection: Selection, mask: [u8]) {
  (grown, radius) = (selection.grown(70), 70)
  for y in 0..height by 199 {
    for x in 0..width by 61 {
      var strongest: u8 = 0
      for v in max(y - radius, 0)..min(y + radius + 1, height) {
        reach = (radius * radius - (v - y) * (v - y)).isqrt()
        for u in max(x - reach, 0)..min(x + reach + 1, width) {
          strongest = max(strongest, mask[v * width + u])
        }
      }

      verify(grown.coverage_at(x, y) == strongest, "a pixel grows to the strongest near it")
    }
  }
}

// Feathering treats rows and columns alike, though it works on them in different ways.
fn check_feathering(radius: Int) {
  across =
    Selection.rectangle(width, height, point(0.0, 0.0), point(4000.0, 8000.0)).feathered(radius)
  down =
    Selection.rectangle(width, height, point(0.0, 0.0), point(12_000.0, 4000.0)).feathered(radius)
  for at in 0..height {
    coverage = across.coverage_at(at, at)
    verify((Int(coverage) - down.coverage_at(at, at)).abs() <= 1, "both directions fade alike")
    verify((coverage >= 128) == (at < 4000), "feathering doesn't move a straight edge")
  }
}

// The middle of nine mirrored copies is at least a radius from their frame, so it shows what
// feathering should see beyond the frame of one.
fn check_mirroring(side: Int, radius: Int) {
  var rng = random.new(1)
  mask =
    List.filled_by(side * side, i => u8(rng.below(1 + 256 * (i % side + i / side) / (2 * side))))
  folded = List.filled_by(3 * side, i => if i / side == 1 { i % side } else { side - 1 - i % side })
  nine = folded.flat_map(y => folded.map(x => mask[y * side + x]))
  wide = Selection.from_mask(3 * side, 3 * side, nine).feathered(radius)
  for i, coverage in Selection.from_mask(side, side, mask).feathered(radius).to_mask() {
    verify(coverage == wide.coverage_at(side + i % side, side + i / side), "the frame is a mirror")
  }
}

// A gradient has no flat stretch to skip, so it's the slowest to grow and shrink. Scripts aren't
// optimized, so this one is just tall enough for the disc.
fn check_largest_disc() {
  mask = List.filled_by(2_400 * 2_001, i => ramp(i % 2_400 + i / 2_400))
  gradient = Selection.from_mask(2_400, 2_001, mask)
  (grown, shrunk) = (gradient.grown(1_000), gradient.shrunk(1_000))

  // The disc reaches farthest along the gradient at (707, 707).
  for x in 1_000..1_400 {
    verify(grown.coverage_at(x, 1_000) == ramp(x + 1_000 + 1_414), "a gradient grows by 1,000")
    verify(shrunk.coverage_at(x, 1_000) == ramp(x + 1_000 - 1_414), "a gradient shrinks by 1,000")
  }
}

fn ramp(distance: Int) -> u8 { u8(distance * 255 / 20_000) }

fn check_growing_by_every_radius() {
  dot = Selection.rectangle(2_003, 3, point(1001.0, 1.0), point(1002.0, 2.0))
  for radius in 0..=1_000 {
    ends: List<Int> = [1_001 - radius, 1_002 + radius, 2_003]
    for changed in [dot.grown(radius), dot.inverted().shrunk(radius)] {
      verify(changed.row(1).map(run => Int(run.end())) == ends, "an edge moves by just the radius")
    }
  }
}

fn check_soft_edge_at_every_radius() {
  for radius in 0..=5_000 {
    // On a much narrower photo, the edge would be blurred away among its mirror images.
    edge = radius / 4 + 1
    soft =
      Selection.rectangle(2 * edge, 1, point(0.0, 0.0), point(F64(edge), 1.0)).feathered(radius)
    verify(
      soft.coverage_at(edge, 0) < 128 <= soft.coverage_at(edge - 1, 0),
      "a soft edge stays put",
    )
  }
}

fn check_total_at_every_radius() {
  pair = Selection.from_mask(2, 1, [254, 0])
  for radius in 0..=5_000 {
    total = pair.feathered(radius).to_mask().sum(coverage => Int(coverage))
    verify(total == 254, "what one pixel of a pair loses, the other gains")
  }
}

// Growing this ellipse by 30,000 would take over 9 GB.
fn check_typed_radii() {
  oval = Selection.ellipse(100_000, 100_000, point(30_000.0, 30_000.0), point(70_000.0, 70_000.0))
  for typed in "-1 30000 65535 70000 9223372036854775807 -9223372036854775808".words() {
    radius = typed.to_int() else panic("it's an Int")
    verify_refusal(BadRadius { radius, largest: 1_000 }, () => oval.grown(radius))
    verify_refusal(BadRadius { radius, largest: 1_000 }, () => oval.shrunk(radius))
    verify_refusal(BadRadius { radius, largest: 5_000 }, () => oval.feathered(radius))
  }
}

fn verify_refusal(expected: BadRadius, call: fn() -> Selection fails BadRadius) {
  _ = call() catch bad {
    verify(bad == expected, "a refusal gives the radius and the limit")
    return
  }

  fail Broken { rule: "{expected}" }
}

fn check_ants(selection: Selection, mask: [u8]) {
  var ants =
    Ants.new(selection.outline(), View { width, height }, Style<u8> { light: [2], dark: [1] })
  var screen = List<u8>.filled(width * height, 0)
  ants.show(edit screen)
  for _ in 0..1001 { ants.advance(edit screen) }
  for y in 0..height {
    for x in 0..width {
      at = y * width + x
      is_on_frame = x == 0 or y == 0 or x == width - 1 or y == height - 1
      is_border = mask[at] >= 128
        and (is_on_frame or [at - 1, at + 1, at - width, at + width].any(near => mask[near] < 128))
      verify((screen[at] != 0) == is_border, "the dashes are on the border pixels")
    }
  }

  ants.hide(edit screen)
  verify(screen.all(pixel => pixel == 0), "hiding the dashes restores the picture")
}

// At the deepest zoom, the border of this comb has more screen pixels than an Int can count.
fn check_longest_loop() {
  (most, rows) = (16_777_215, 40_000)
  var path: List<Point> = [point(0.0, F64(rows)), point(0.0, 0.0)]
  for y in 0..rows {
    x = if y % 2 == 0 { F64(most) } else { 1.0 }
    path.extend([point(x, F64(y)), point(x, F64(y + 1))])
  }

  view = View { width: 1, height: 8, zoom: Zoom { screen: most, photo: 1 }, top: most }
  outline = Selection.lasso(most, rows, path).outline()
  var ants = Ants.new(outline, view, Style<u8> { light: [2], dark: [1] })
  var screen = List<u8>.filled(8, 0)
  ants.show(edit screen)
  verify(screen.count(pixel => pixel == 2) == 4, "the end of the longest loop has its dashes")
}

// A screen of this view would have more items than a Size can count.
fn check_huge_view() {
  (view, color) = (View { width: 16_777_215, height: 140_000 }, List<u8>.filled(32_767, 0))
  outline = Selection.nothing(1, 1).outline()
  ants = Ants.new(outline, view, Style<u8> { light: color, dark: color })
  verify(ants.pixel_count() == 0, "dashes can be made for a huge view")
}

fn check(selection: Selection) {
  mask = selection.to_mask()
  verify(Selection.from_mask(width, height, mask) == selection, "a mask reads back")
  verify(selection.inverted().inverted() == selection, "inverting twice restores the selection")
  verify(
    selection.shrunk(3) == selection.inverted().grown(3).inverted(),
    "shrinking grows what isn't selected",
  )
  check_adjusting(selection, mask)
  check_growing(selection, mask)
  check_ants(selection, mask)
}

fn main() {
  selection = select()
  check(selection)
  check(speckle(selection))
  check_wide_samples()
  check_feathering(900)
  check_feathering(5_000)
  for radius in [1, 7, 60, 701] { check_mirroring(701, radius) }
  check_largest_disc()
  check_growing_by_every_radius()
  check_soft_edge_at_every_radius()
  check_total_at_every_radius()
  check_typed_radii()
  check_longest_loop()
  check_huge_view()
}
