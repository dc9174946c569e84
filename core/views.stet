// Finds the screen pixels that show an outline, at any zoom.
import ./outlines { Corner, Outline }
import ./runs { Position, Side }

// `screen` pixels on the screen show `photo` pixels of the photo, so 1 and 4 is 25%. A ratio is
// exact, so the dashes can't drift from the pixels that they surround.
pub data Zoom { screen: Side, photo: Side }

// No zoomed photo is this large.
pub type Scroll = Int where -(1 << 48) <= it <= 1 << 48

// A window on the zoomed photo. Its size, and the place of its top left corner, are in screen
// pixels.
pub data View {
  width: Side,
  height: Side,
  zoom: Zoom = Zoom { screen: 1, photo: 1 },
  left: Scroll = 0,
  top: Scroll = 0,
}

// The photo's column that's under the center of a screen column. It's none if that's left of the
// photo or beyond the widest one. A view doesn't know the photo's size, so compare it with that
// too.
pub fn View.column_at(self, x: Position) -> Position? { @zoom.pixel_under(@left + x) }

// The same as `column_at`, for a row.
pub fn View.row_at(self, y: Position) -> Position? { @zoom.pixel_under(@top + y) }

fn Zoom.pixel_under(self, screen_pixel: Int) -> Position? {
  Position.of(try (2 * screen_pixel + 1).mul_div(@photo, 2 * @screen, :floor))
}

// The first screen pixel of the photo's pixel that comes just after a line. When zoomed out, that's
// the one that has its center, so a pixel that's too small to be displayed still has a place.
inline fn Zoom.after(self, line: Int) -> Int {
  if @screen >= @photo {
    (2 * line * @screen + @photo - 1) / (2 * @photo)
  } else {
    (2 * line + 1) * @screen / (2 * @photo)
  }
}

// The last screen pixel of the photo's pixel that comes just before a line.
inline fn Zoom.before(self, line: Int) -> Int {
  if @screen >= @photo { @after(line) - 1 } else { @after(line - 1) }
}

// A straight line of screen pixels, from (x, y) and then `length` more in the direction (dx, dy).
type Stroke { x: Int, y: Int, dx: Int, dy: Int, length: Int }

// The screen pixels that lie along one side of a loop, just inside the selection.
inline fn View.stroke(self, from: Corner, to: Corner) -> Stroke {
  (dx, dy) = (Int(to.x - from.x).sign(), Int(to.y - from.y).sign())

  // The selection is on the right of the way that the loop goes.
  x = if dx > 0 or dy < 0 { @zoom.after(from.x) } else { @zoom.before(from.x) }
  y = if dx > 0 or dy > 0 { @zoom.after(from.y) } else { @zoom.before(from.y) }
  length = if dx > 0 {
    @zoom.before(to.x) - x
  } else if dx < 0 {
    x - @zoom.after(to.x)
  } else if dy > 0 {
    @zoom.before(to.y) - y
  } else {
    y - @zoom.after(to.y)
  }

  Stroke { x: x - @left, y: y - @top, dx, dy, length }
}

// The range of k for which `start + k * direction` is from 0 up to `size`, within `0..count`.
inline fn visible_steps(start: Int, direction: Int, size: Side, count: Int) -> (Int, Int) {
  if direction > 0 { return (max(-start, 0), min(size - start, count)) }
  if direction < 0 { return (max(start - size + 1, 0), min(start + 1, count)) }
  (0, if 0 <= start < size { count } else { 0 })
}

fn View.may_show(self, corners: [Corner]) -> Bool {
  var least = corners[0], most = corners[0]
  for corner in corners {
    least = Corner { x: min(least.x, corner.x), y: min(least.y, corner.y) }
    most = Corner { x: max(most.x, corner.x), y: max(most.y, corner.y) }
  }

  // The dashes around a hole lie outside its corners.
  @zoom.after(most.x) >= @left
    and @zoom.before(least.x) < @left + @width
    and @zoom.after(most.y) >= @top
    and @zoom.before(least.y) < @top + @height
}

// Calls `visit(pixel, distance)` once for each screen pixel on the outline. Pixels are numbered in
// reading order. The distance is how many screen pixels of its loop come before it, modulo
// `period`. That counts those outside the view, so scrolling doesn't shift the dashes.
pub fn each_border_pixel(outline: Outline, view: View, period: Side, visit: fn(Size, Size)) {
  var seen = List<u64>.filled((view.width * view.height).ceil_div(64), 0)
  for index in 0..outline.loop_count() {
    corners = outline.corners_of(index)
    if not view.may_show(corners) { continue }

    var distance = 0, stroke = view.stroke(corners[0], corners[1])
    for i in 0..corners.size {
      if i > 0 {
        // Two strokes share a pixel at an outer corner, and are a step apart at an inner one.
        end = (stroke.x + stroke.dx * stroke.length, stroke.y + stroke.dy * stroke.length)
        distance += stroke.length
        stroke = view.stroke(corners[i], corners[if i + 1 == corners.size { 0 } else { i + 1 }])
        distance += Int(end != (stroke.x, stroke.y))
        if distance >= period { distance %= period }
      }

      (first_x, end_x) = visible_steps(stroke.x, stroke.dx, view.width, stroke.length + 1)
      (first_y, end_y) = visible_steps(stroke.y, stroke.dy, view.height, stroke.length + 1)
      for k in max(first_x, first_y)..min(end_x, end_y) {
        pixel: Size = (stroke.y + k * stroke.dy) * view.width + stroke.x + k * stroke.dx
        bit = u64(1) << (pixel % 64)
        if (seen[pixel / 64] & bit) != 0 { continue }
        seen[pixel / 64] |= bit
        visit(pixel, (distance + k) % period)
      }
    }
  }
}
