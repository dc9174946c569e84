import marquee { Outline, Point, Selection, Side, View, Zoom }
import random
import ../core/ants/sorting { Tiling }
import ../core/views
import ./masks { Medium, Small, blotches }
import ./plain_borders { each_border_pixel }
import ./screens { SmallView, plain_border, scaled }

// Each border pixel's distance along its loop, modulo two dashes.
fn tiled_distances(outline: Outline, view: View, dash: Int, tiling: Tiling) -> Map<Int, Int> {
  var found = Map<Int, Int>()
  for strip in sorting.find_strips(outline, view, dash, tiling) {
    var start = 0
    for group in strip.groups {
      for spot in strip.spots[start..group.end] {
        expect not found.has(strip.start + spot.pixel())
        found[strip.start + spot.pixel()] = group.phase + dash * Int(spot.is_late())
      }

      start = group.end
    }
  }

  found
}

fn distances(selection: Selection, view: View) -> Map<Int, Int> {
  tiled_distances(selection.outline(), view, 500, sorting.best_tiling(view))
}

fn expect_plain_distances(outline: Outline, view: View, dash: Int, tiling: Tiling) {
  var expected = Map<Int, Int>()
  each_border_pixel(outline, view, 2 * dash, (pixel, distance) => { expected[pixel] = distance })
  expect tiled_distances(outline, view, dash, tiling) == expected
}

data FineTiling { strip_height: Small, strips_per_slab: Small, pieces_per_trail: Small }

fn FineTiling.tiling(self) -> Tiling {
  Tiling {
    strip_height: @strip_height,
    strips_per_slab: @strips_per_slab,
    pieces_per_trail: @pieces_per_trail,
  }
}

test "dashes fall where a plain walk puts them, with any tiling" (
  width: Medium,
  height: Medium,
  seed: u32,
  small: SmallView,
  dash: u8,
  fine: FineTiling,
) {
  var mask = blotches(width, height, seed)
  mask.pixels[0] = 255  // So it isn't too faint.
  expect_plain_distances(mask.selection().outline(), small.view(), 1 + Int(dash), fine.tiling())
}

test "a long loop keeps its distances as it goes in and out of view" (
  seed: u32,
  small: SmallView,
  fine: FineTiling,
) {
  // Noise of this density has a loop of many pieces.
  var rng = random.new(seed)
  mask = List.filled_by(48 * 48, _ => if rng.chance(0.64) { u8(255) } else { 0 })
  view = View { ..small.view(), width: 4 * small.width, height: 4 * small.height }
  expect_plain_distances(Selection.from_mask(48, 48, mask).outline(), view, 5, fine.tiling())
}

test "any ratio places a far corner exactly" (screen: Side, photo: Side, x: Side) {
  dot = Selection.rectangle(x, 1, Point { x: F64(x - 1), y: 0.0 }, Point { x: F64(x), y: 1.0 })
  view = View { width: 9, height: 3, zoom: Zoom { screen, photo }, left: x * screen / photo - 4 }
  expect_plain_distances(dot.outline(), view, 7, sorting.best_tiling(view))
}

test "the farthest lines are placed exactly at any zoom" (seed: u32) {
  // The place is worked out in floats, whose rounding is worst for the largest numbers.
  var rng = random.new(seed)
  (large, line) = (16_777_215 - rng.below(9999), 16_777_215 - rng.below(9999))
  other = 1 + rng.below(each(3, 40, 16_777_215))
  zoom = each(Zoom { screen: large, photo: other }, Zoom { screen: other, photo: large })
  axis = views.Projection(View { width: 1, height: 1, zoom }, 0, 1).x
  for at in line - 80..=line {
    (before, after) = axis.pixels_beside(i32(at))
    if zoom.screen >= zoom.photo {
      expect after == before + 1
      expect scaled(before, zoom.screen, zoom.photo) == at - 1
        and scaled(after, zoom.screen, zoom.photo) == at
    } else {
      expect before == scaled(at - 1, zoom.photo, zoom.screen)
        and after == scaled(at, zoom.photo, zoom.screen)
    }
  }
}

test "the border is found at any zoom and scroll" (
  width: Medium,
  height: Medium,
  seed: u32,
  small: SmallView,
) {
  var mask = blotches(width, height, seed)
  mask.pixels[0] = 255  // So it isn't too faint.
  expect Set.of(distances(mask.selection(), small.view()).keys())
    == plain_border(mask, small.view())
}

test "a screen pixel shows the photo's pixel under its center" (small: SmallView, at: u8) {
  expect small.view().column_at(at) == Size.of(scaled(small.left + at, small.screen, small.photo))
  expect small.view().row_at(at) == Size.of(scaled(small.top + at, small.screen, small.photo))
}

test "distance counts screen pixels clockwise, around inner corners too" {
  view = View { width: 4, height: 4, zoom: Zoom { screen: 2, photo: 1 } }
  found = distances(Selection.from_mask(2, 2, [255, 0, 255, 255]), view)
  grid = List.filled_by(4, y => List.filled_by(4, x => found.get(y * 4 + x) else -1))
  expect grid == [[0, 1, -1, -1], [10, 2, -1, -1], [9, -1, 3, 4], [8, 7, 6, 5]]
}

test "scrolling doesn't shift the dashes" (small: SmallView) {
  oval = Selection.ellipse(30, 30, Point { x: 1.0, y: 2.0 }, Point { x: 28.0, y: 20.0 })
  whole = distances(oval, View { width: 400, height: 400, zoom: small.view().zoom })
  for pixel, distance in distances(oval, small.view()) {
    expect whole.get((small.top + pixel / small.width) * 400 + small.left + pixel % small.width)
      == distance
  }
}

test "the dashes around a hole show when the hole is just out of view" {
  ring = Selection.from_mask(5, 5, List.filled_by(25, i => if i == 12 { u8(0) } else { 255 }))
  (left, top) = each((1, 2), (3, 2), (2, 1), (2, 3))
  expect distances(ring, View { width: 1, height: 1, left, top }).size == 1
}

test "a selection smaller than a screen pixel still shows" {
  dot = Selection.rectangle(900, 900, Point { x: 701.0, y: 3.0 }, Point { x: 702.0, y: 4.0 })
  view = View { width: 9, height: 9, zoom: Zoom { screen: 1, photo: 100 } }
  expect distances(dot, view).keys() == [7]
}

test "the deepest zoom on the widest photo visits only what's in view" {
  most = 16_777_215
  view = View { width: 3, height: 2, zoom: Zoom { screen: most, photo: 1 }, left: most * most - 2 }
  expect distances(Selection.everything(most, 1), view).keys().sorted() == [0, 1, 4]
}
