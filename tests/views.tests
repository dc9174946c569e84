import marquee { Point, Selection, View, Zoom }
import ../core/views
import ./masks { Medium, blotches }
import ./screens { SmallView, plain_border, scaled }

// Each border pixel's distance along its loop.
fn distances(selection: Selection, view: View) -> Map<Int, Int> {
  var found = Map<Int, Int>()
  views.each_border_pixel(selection.outline(), view, 1000, (pixel, distance) => {
    expect not found.has(pixel)
    found[pixel] = distance
  })

  found
}

test "the border is found at any zoom and scroll" (
  width: Medium,
  height: Medium,
  seed: u32,
  small: SmallView,
) {
  var mask = blotches(width, height, seed)
  mask.pixels[0] = 255  // So it isn't too faint.
  expect Set.of(distances(mask.selection(), small.view()).keys())
    == plain_border(mask, small.view())
}

test "a screen pixel shows the photo's pixel under its center" (small: SmallView, at: u8) {
  expect small.view().column_at(at) == Size.of(scaled(small.left + at, small.screen, small.photo))
  expect small.view().row_at(at) == Size.of(scaled(small.top + at, small.screen, small.photo))
}

test "distance counts screen pixels clockwise, around inner corners too" {
  view = View { width: 4, height: 4, zoom: Zoom { screen: 2, photo: 1 } }
  found = distances(Selection.from_mask(2, 2, [255, 0, 255, 255]), view)
  grid = List.filled_by(4, y => List.filled_by(4, x => found.get(y * 4 + x) else -1))
  expect grid == [[0, 1, -1, -1], [10, 2, -1, -1], [9, -1, 3, 4], [8, 7, 6, 5]]
}

test "scrolling doesn't shift the dashes" (small: SmallView) {
  oval = Selection.ellipse(30, 30, Point { x: 1.0, y: 2.0 }, Point { x: 28.0, y: 20.0 })
  whole = distances(oval, View { width: 400, height: 400, zoom: small.view().zoom })
  for pixel, distance in distances(oval, small.view()) {
    expect whole.get((small.top + pixel / small.width) * 400 + small.left + pixel % small.width)
      == distance
  }
}

test "the dashes around a hole show when the hole is just out of view" {
  ring = Selection.from_mask(5, 5, List.filled_by(25, i => if i == 12 { u8(0) } else { 255 }))
  (left, top) = each((1, 2), (3, 2), (2, 1), (2, 3))
  expect distances(ring, View { width: 1, height: 1, left, top }).size == 1
}

test "a selection smaller than a screen pixel still shows" {
  dot = Selection.rectangle(900, 900, Point { x: 701.0, y: 3.0 }, Point { x: 702.0, y: 4.0 })
  view = View { width: 9, height: 9, zoom: Zoom { screen: 1, photo: 100 } }
  expect distances(dot, view).keys() == [7]
}

test "the deepest zoom on the widest photo visits only what's in view" {
  most = 16_777_215
  view = View { width: 3, height: 2, zoom: Zoom { screen: most, photo: 1 }, left: most * most - 2 }
  expect distances(Selection.everything(most, 1), view).keys() == [0, 1, 4]
}
