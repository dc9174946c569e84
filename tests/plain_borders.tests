// A plain walk around an outline on the screen, one stroke at a time. It's the model for where each
// dash falls.
import marquee { Corner, Outline, View, Zoom }
import ../core/ants/walking { head_start }

// The first screen pixel of the photo's pixel that comes just after a line. When zoomed out, that's
// the one that has its center, so a pixel that's too small to be displayed still has a place.
fn after(zoom: Zoom, line: Int) -> Int {
  if zoom.screen >= zoom.photo {
    (2 * line * zoom.screen + zoom.photo - 1) / (2 * zoom.photo)
  } else {
    (2 * line + 1) * zoom.screen / (2 * zoom.photo)
  }
}

// The last screen pixel of the photo's pixel that comes just before a line.
fn before(zoom: Zoom, line: Int) -> Int {
  if zoom.screen >= zoom.photo { after(zoom, line) - 1 } else { after(zoom, line - 1) }
}

// A straight line of screen pixels, from (x, y) and then `length` more in the direction (dx, dy).
type Stroke { x: Int, y: Int, dx: Int, dy: Int, length: Int }

// The screen pixels that lie along one side of a loop, just inside the selection.
fn stroke_of(view: View, from: Corner, to: Corner) -> Stroke {
  (dx, dy) = (Int(to.x - from.x).sign(), Int(to.y - from.y).sign())

  // The selection is on the right of the way that the loop goes.
  x = if dx > 0 or dy < 0 { after(view.zoom, from.x) } else { before(view.zoom, from.x) }
  y = if dx > 0 or dy > 0 { after(view.zoom, from.y) } else { before(view.zoom, from.y) }
  length = if dx > 0 {
    before(view.zoom, to.x) - x
  } else if dx < 0 {
    x - after(view.zoom, to.x)
  } else if dy > 0 {
    before(view.zoom, to.y) - y
  } else {
    y - after(view.zoom, to.y)
  }

  Stroke { x: x - view.left, y: y - view.top, dx, dy, length }
}

// The range of k for which `start + k * direction` is from 0 up to `size`, within `0..count`.
fn visible_steps(start: Int, direction: Int, size: Int, count: Int) -> (Int, Int) {
  if direction > 0 { return (max(-start, 0), min(size - start, count)) }
  if direction < 0 { return (max(start - size + 1, 0), min(start + 1, count)) }
  (0, if 0 <= start < size { count } else { 0 })
}

// Calls `visit(pixel, distance)` once for each screen pixel on the outline. Pixels are numbered in
// reading order. The distance is its loop's head start, plus how many of the loop's screen pixels
// come before it, modulo `period`. That counts those outside the view, so scrolling doesn't shift
// the dashes. Any head start will do here, and flashing.tests checks that they're scattered.
pub fn each_border_pixel(outline: Outline, view: View, period: Int, visit: fn(Size, Size)) {
  var seen = List<u64>.filled((view.width * view.height).ceil_div(64), 0)
  for index in 0..outline.loop_count() {
    corners = outline.corners_of(index)
    var distance = Int(head_start(corners[0])), stroke = stroke_of(view, corners[0], corners[1])
    for i in 0..corners.size {
      if i > 0 {
        // Two strokes share a pixel at an outer corner, and are a step apart at an inner one.
        end = (stroke.x + stroke.dx * stroke.length, stroke.y + stroke.dy * stroke.length)
        distance += stroke.length
        stroke = stroke_of(view, corners[i], corners[if i + 1 == corners.size { 0 } else { i + 1 }])
        distance += Int(end != (stroke.x, stroke.y))
        if distance >= period { distance %= period }
      }

      (first_x, end_x) = visible_steps(stroke.x, stroke.dx, view.width, stroke.length + 1)
      (first_y, end_y) = visible_steps(stroke.y, stroke.dy, view.height, stroke.length + 1)
      for k in max(first_x, first_y)..min(end_x, end_y) {
        pixel: Size = (stroke.y + k * stroke.dy) * view.width + stroke.x + k * stroke.dx
        bit = u64(1) << (pixel % 64)
        if (seen[pixel / 64] & bit) != 0 { continue }
        seen[pixel / 64] |= bit
        visit(pixel, (distance + k) % period)
      }
    }
  }
}
