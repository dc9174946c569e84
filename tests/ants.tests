import marquee { Ants, Point, Selection, Style, View, WrongSize }
import ./masks { Small, blotches }
import ./screens { SmallView, plain_border }

fn letters(dash: Small) -> Style<u8> { Style { light: ['o'], dark: ['#'], dash } }

fn frame(width: Int, height: Int, dash: Small) -> Ants<u8> {
  Ants.new(Selection.everything(width, height).outline(), View { width, height }, letters(dash))
}

fn picture(screen: [u8], width: Int) -> Text {
  screen.chunks(width).map(line => line.utf8_lossy()).join(" ")
}

test "dashes march clockwise" {
  var ants = frame(5, 3, 3), screen = List<u8>.filled(15, '.')
  ants.show(edit screen)
  expect picture(screen, 5) == "ooo## #...# ##ooo"
  ants.advance(edit screen)
  expect picture(screen, 5) == "#ooo# #...# #ooo#"
  ants.advance(edit screen, -2)
  expect picture(screen, 5) == "oo### o...o ###oo"
  ants.hide(edit screen)
  expect picture(screen, 5) == "..... ..... ....."
}

test "a step writes only the pixels that change color" {
  var ants = frame(5, 3, 3), screen = List<u8>.filled(15, '.')
  ants.show(edit screen)
  screen.fill('.')
  ants.advance(edit screen)
  expect picture(screen, 5) == "#..o. ..... .o..#"
}

type Action = show | hide | advance(Int) | repaint(u8)
type Actions = List<Action> where it.size <= 12

// No pixel of a painting has the second value of these colors.
fn two_channels(dash: Small) -> Style<u16> { Style { light: [1, 1000], dark: [2, 2000], dash } }

fn painting(view: View, seed: u8) -> List<u16> {
  List.filled_by(view.width * view.height * 2, i => u16((i * 7 + seed) % 1000))
}

test "dashes cover just the border, and leave no trace" (
  width: Small,
  height: Small,
  seed: u32,
  small: SmallView,
  dash: Small,
  actions: Actions,
) {
  var mask = blotches(width, height, seed)
  mask.pixels[0] = 255  // So it isn't too faint.
  (view, style, outline) = (small.view(), two_channels(dash), mask.selection().outline())
  border = plain_border(mask, view)
  var ants = Ants.new(outline, view, style), is_shown = false, moved = 0
  var underneath = painting(view, 0), screen = copy underneath
  expect ants.pixel_count() == border.size
  for action in [Action.show].list() + actions + [Action.hide] {
    match action {
      :show => {
        ants.show(edit screen)
        is_shown = true
      }
      :hide => {
        ants.hide(edit screen)
        is_shown = false
      }
      :advance(pixels) => {
        ants.advance(edit screen, pixels)
        moved += pixels % (2 * dash)
      }
      :repaint(color) => if not is_shown {
        underneath = painting(view, color)
        screen = copy underneath
      }
    }

    for pixel in 0..view.width * view.height {
      color = screen.chunk(pixel, 2)
      if is_shown and border.has(pixel) {
        expect color == style.light or color == style.dark
      } else {
        expect color == underneath.chunk(pixel, 2)
      }
    }

    // Moving the dashes gives the same picture as drawing them afresh.
    var fresh = Ants.new(outline, view, style, moved), redrawn = copy underneath
    if is_shown { fresh.show(edit redrawn) }
    expect screen == redrawn and ants.step == fresh.step and ants.is_shown() == is_shown
  }
}

test "many dashes advance as a few do" {
  // Each row of these stripes is all border, and they fill several strips.
  (width, height) = (600, 500)
  mask = List.filled_by(width * height, i => if i / width % 4 == 0 { u8(255) } else { 0 })
  (outline, view) = (Selection.from_mask(width, height, mask).outline(), View { width, height })
  var ants = Ants.new(outline, view, letters(3)), screen = copy mask
  var fresh = Ants.new(outline, view, letters(3), 2), redrawn = copy mask
  ants.show(edit screen)
  ants.advance(edit screen, 2)
  fresh.show(edit redrawn)
  expect ants.pixel_count() == 75_000 and screen == redrawn
  expect screen[400 * width..][..8] == "oo###ooo".bytes
  ants.hide(edit screen)
  expect screen == mask
}

fn square_of_dashes(from: F64, to: F64) -> Ants<u8> {
  square = Selection.rectangle(6, 6, Point { x: from, y: from }, Point { x: to, y: to })
  style = Style<u8> { light: [255, 255, 255], dark: [0, 0, 0] }
  Ants.new(square.outline(), View { width: 6, height: 6 }, style)
}

test "two sets of dashes that cross leave no trace, if the later is hidden first" {
  numbered = List.filled_by(108, i => u8(i + 1))
  var first = square_of_dashes(0.0, 4.0), second = square_of_dashes(2.0, 6.0)
  var screen = copy numbered
  first.show(edit screen)
  with_first = copy screen
  second.show(edit screen)
  expect first.pixel_count() == 12 and second.pixel_count() == 12
  is_changed = List.filled_by(36, pixel => screen.chunk(pixel, 3) != numbered.chunk(pixel, 3))
  expect is_changed.count(each => each) == 22

  second.advance(edit screen, 3)
  second.hide(edit screen)
  expect screen == with_first
  first.hide(edit screen)
  expect screen == numbered
}

test "a screen of the wrong size is refused, and the dashes can still be hidden" {
  var ants = frame(2, 2, 1), screen: List<u8> = [1, 2, 3, 4], wrong: List<u8> = [1, 2, 3]
  expect ants.show(edit wrong) fails WrongSize { expected: 4, found: 3 }
  ants.show(edit screen)
  expect ants.advance(edit wrong) fails WrongSize { .. }
  expect ants.hide(edit wrong) fails WrongSize { .. }
  ants.hide(edit screen)
  expect screen == [1, 2, 3, 4] and wrong == [1, 2, 3] and ants.step == 0
}
