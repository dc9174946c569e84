import marquee { Ants, Selection, Style, View, Zoom }
import random
import ./masks { Mask, Small }

// Returns how many screen pixels the dashes take.
fn expect_half_light(selection: Selection, zoom: Zoom, dash: Int = 4) -> Int {
  width = (selection.width * zoom.screen).ceil_div(zoom.photo)
  height = (selection.height * zoom.screen).ceil_div(zoom.photo)
  style = Style<u8> { light: [1], dark: [0], dash }
  var ants = Ants.new(selection.outline(), View { width, height, zoom }, style)
  var screen = List<u8>.filled(width * height, 0)
  ants.show(edit screen)
  for _ in 0..2 * dash {
    share = F64(screen.count(pixel => pixel == 1)) / F64(ants.pixel_count())
    expect 0.4 <= share <= 0.6
    ants.advance(edit screen)
  }

  ants.pixel_count()
}

fn sky(is_pinhole: fn(Int, Int) -> Bool) -> Selection {
  Mask.of(1_200, 400, (x, y) => if is_pinhole(x, y) { 0 } else { 255 }).selection()
}

test "a sky full of pinholes stays about half light" {
  pinholes = sky((x, y) => x % 10 == 5 and y % 10 == 5)
  for (photo, pixel_count) in [(10, 4_800), (4, 10_236), (2, 15_996), (1, 22_396)] {
    expect expect_half_light(pinholes, Zoom { screen: 1, photo }) == pixel_count
    _ = expect_half_light(pinholes.inverted(), Zoom { screen: 1, photo })
  }
}

test "so does one whose pinholes are two dashes apart, or random" {
  var rng = random.new(1)
  pinholes = each(sky((x, y) => x % 8 == 5 and y % 8 == 5), sky((_, _) => rng.chance(0.01)))
  zoom = Zoom { screen: 1, photo: each(10, 4, 2, 1) }
  _ = expect_half_light(each(pinholes, pinholes.inverted()), zoom)
}

type Spacing = Int where 2 <= it <= 16

// The field has 1,600 specks, each in a screen pixel of its own. So if their starts are scattered,
// 40% is eight standard deviations from a half.
test "any regular field of specks stays about half light" (
  across: Spacing,
  down: Spacing,
  slant: u8,
  shrink: Small,
  dash: Small,
) {
  specks = Mask.of(40 * across, 40 * down, (x, y) => {
    if y % down == 0 and (x + y / down * slant) % across == 0 { 255 } else { 0 }
  })

  zoom = Zoom { screen: 1, photo: min(shrink, min(across, down)) }
  _ = expect_half_light(specks.selection(), zoom, dash)
}
