// Says what a selection's boundary is, for the claims about outlines and dashes. None of this is
// compiled.
import ./runs { SharedRow }
import ./views { View, Zoom }

// Pixels off the photo aren't selected.
pub spec fn is_half_selected(rows: [SharedRow], x: Int, y: Int) -> Bool {
  0 <= y < rows.size and 0 <= x < rows[y].width() and 2 * rows[y].coverage_at(x) >= 255
}

// One pixel's length of boundary: the x and y of the pixel inside it, and the step across and down
// to the one outside.
pub type Edge = (Int, Int, Int, Int)

pub spec fn edges(rows: [SharedRow]) -> List<Edge> {
  var found = List<Edge>()
  for y, row in rows {
    for x in 0..row.width() {
      if not is_half_selected(rows, x, y) { continue }
      for (across, down) in [(-1, 0), (1, 0), (0, -1), (0, 1)] {
        if not is_half_selected(rows, x + across, y + down) { found.push((x, y, across, down)) }
      }
    }
  }

  found
}

// The screen pixels that lie just inside an edge, numbered in reading order.
pub spec fn pixels_along(edge: Edge, view: View) -> List<Int> {
  (x, y, across, down) = edge
  (left, right) = span(view.zoom, x, across)
  (top, bottom) = span(view.zoom, y, down)
  var pixels = List<Int>()
  for row in max(top - view.top, 0)..min(bottom - view.top, view.height) {
    for column in max(left - view.left, 0)..min(right - view.left, view.width) {
      pixels.push(row * view.width + column)
    }
  }

  pixels
}

// On one axis, the range of screen pixels that show a pixel of the photo, or just the first or last
// of them if `side` is -1 or 1. Zoomed out, it's the one that has the pixel's center.
spec fn span(zoom: Zoom, pixel: Int, side: Int) -> (Int, Int) {
  if zoom.screen < zoom.photo {
    center = ((2 * pixel + 1) * zoom.screen).floor_div(2 * zoom.photo)
    return (center, center + 1)
  }

  start = (2 * pixel * zoom.screen - zoom.photo).ceil_div(2 * zoom.photo)
  end = (2 * (pixel + 1) * zoom.screen - zoom.photo).ceil_div(2 * zoom.photo)
  (if side > 0 { end - 1 } else { start }, if side < 0 { start + 1 } else { end })
}
