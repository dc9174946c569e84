// A plain model of which screen pixels are on a selection's border.
import marquee { View, Zoom }
import ./masks { Mask, Medium, Small }

type NearScroll = Int where -10 <= it <= 30

pub data SmallView {
  width: Medium,
  height: Medium,
  screen: Small,
  photo: Small,
  left: NearScroll,
  top: NearScroll,
}

pub fn SmallView.view(self) -> View {
  zoom = Zoom { screen: @screen, photo: @photo }
  View { width: @width, height: @height, zoom, left: @left, top: @top }
}

// Where a pixel's center lands when it's scaled by `to / from`.
pub fn scaled(pixel: Int, from: Int, to: Int) -> Int { ((2 * pixel + 1) * to).floor_div(2 * from) }

fn is_border(x: Int, y: Int, is_inside: fn(Int, Int) -> Bool) -> Bool {
  is_inside(x, y)
    and not (is_inside(x - 1, y)
      and is_inside(x + 1, y)
      and is_inside(x, y - 1)
      and is_inside(x, y + 1))
}

// Zoomed in, these are the screen pixels that show the selection, beside one that doesn't. Zoomed
// out, they're the ones that a border pixel of the photo falls in.
pub fn plain_border(mask: Mask, view: View) -> Set<Int> {
  Zoom { screen, photo } = view.zoom
  var border = Set<Int>()
  if screen >= photo {
    for pixel in 0..view.width * view.height {
      (x, y) = (view.left + pixel % view.width, view.top + pixel / view.width)
      if is_border(
        x,
        y,
        (u, v) => mask.is_half_selected(scaled(u, screen, photo), scaled(v, screen, photo)),
      ) {
        border.add(pixel)
      }
    }
  } else {
    for pixel in 0..mask.pixels.size {
      (u, v) = (pixel % mask.width, pixel / mask.width)
      (x, y) = (scaled(u, photo, screen) - view.left, scaled(v, photo, screen) - view.top)
      is_visible = 0 <= x < view.width and 0 <= y < view.height
      if is_visible and is_border(u, v, (i, j) => mask.is_half_selected(i, j)) {
        border.add(y * view.width + x)
      }
    }
  }

  border
}
