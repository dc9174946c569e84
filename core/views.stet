// Relates the pixels of a photo to those of a screen, at any zoom.
must not panic

import ./runs { Position, Side }

// `screen` pixels on the screen show `photo` pixels of the photo, so 1 and 4 is 25%. A ratio is
// exact, so the dashes can't drift from the pixels that they surround.
pub data Zoom { screen: Side, photo: Side }

// No zoomed photo is this large.
pub type Scroll = Int where -(1 << 48) <= it <= 1 << 48

// A window on the zoomed photo. Its size, and the place of its top left corner, are in screen
// pixels.
pub data View {
  width: Side,
  height: Side,
  zoom: Zoom = Zoom { screen: 1, photo: 1 },
  left: Scroll = 0,
  top: Scroll = 0,
}

// The photo's column that's under the center of a screen column. It's none if that's left of the
// photo or beyond the widest one. A view doesn't know the photo's size, so compare it with that
// too.
pub fn View.column_at(self, x: Position) -> Position? { @zoom.pixel_under(@left + x) }

// The same as `column_at`, for a row.
pub fn View.row_at(self, y: Position) -> Position? { @zoom.pixel_under(@top + y) }

inline fn Zoom.pixel_under(self, screen_pixel: Int) -> Position? {
  Position.of(try (2 * screen_pixel + 1).mul_div(@photo, 2 * @screen, :floor))
}

// Places the lines between a photo's pixels in some rows of a view.
pub data Projection { width: Side, height: Side, x: Axis, y: Axis }

// The projection's first row is the view's row `top`.
pub fn Projection.new(view: View, top: Position, height: Side) -> Projection {
  Projection {
    width: view.width,
    height,
    x: Axis(view.zoom, view.left),
    y: Axis(view.zoom, view.top + top),
  }
}

// This multiplies where the ratio would divide. Each offset has half of the ratio's smallest step
// to spare, which is more than rounding can take from any line, so the pixels are exact.
pub type Axis { scale: F64, before: F64, after: F64, scroll: F64 }
  claim 0.0 <= @scale <= 2e7 and @before.abs() <= 2e7 and @after.abs() <= 2e7
  claim @scroll.abs() <= 1e15

fn Axis.new(zoom: Zoom, scroll: Int) -> Axis {
  require -(1 << 49) <= scroll <= 1 << 49

  Zoom { screen, photo } = zoom

  // When zoomed out, a pixel's place is the screen pixel that has its center, so a pixel that's too
  // small to be displayed still has one.
  (before, after) = if screen >= photo { (-photo - 1, photo - 1) } else { (-screen, screen) }
  Axis {
    scale: F64(screen) / F64(photo),
    before: (F64(before) + 0.5) / F64(2 * photo),
    after: (F64(after) + 0.5) / F64(2 * photo),
    scroll: F64(scroll),
  }
}

// The last screen pixel of the photo's pixel that comes just before a line, and the first of the
// one that comes just after it. They're whole numbers.
pub inline fn Axis.beside(self, line: i32) -> (F64, F64) {
  claim result.0.abs() <= 5e16
  claim result.1.abs() <= 5e16

  scaled = F64(line) * @scale
  ((scaled + @before).floor() - @scroll, (scaled + @after).floor() - @scroll)
}

// A screen pixel, in view or not. No line is placed farther off than this.
pub type Far = Int where -farthest <= it <= farthest
const farthest = 1 << 56

pub inline fn Axis.pixels_beside(self, line: i32) -> (Far, Far) {
  (before, after) = @beside(line)
  (to_pixel(before), to_pixel(after))
}

internal inline fn to_pixel(place: F64) -> Far {
  proved require place.abs() <= 5e16

  place.to_int(-farthest, farthest) else never
}
