import marquee { Outline, Point, Selection, TooFaint }
import ../core/outlines
import ./masks { Mask, Medium, Small, blotches }
import ./plain_outlines { plain_loops }

// One pixel's length of boundary, from (x, y) to (x + dx, y + dy).
type Stroke = (Int, Int, Int, Int)

// Goes clockwise around each selected pixel, along the sides that face an unselected one.
fn plain_boundary(mask: Mask) -> List<Stroke> {
  var strokes = List<Stroke>()
  for y in 0..mask.height {
    for x in 0..mask.width {
      if not mask.is_half_selected(x, y) { continue }
      if not mask.is_half_selected(x, y - 1) { strokes.push((x, y, 1, 0)) }
      if not mask.is_half_selected(x + 1, y) { strokes.push((x + 1, y, 0, 1)) }
      if not mask.is_half_selected(x, y + 1) { strokes.push((x + 1, y + 1, -1, 0)) }
      if not mask.is_half_selected(x - 1, y) { strokes.push((x, y + 1, 0, -1)) }
    }
  }

  strokes.sorted()
}

fn strokes_of(outline: Outline) -> List<Stroke> {
  var strokes = List<Stroke>()
  for corners in loops_of(outline) {
    for i, (x, y) in corners {
      (next_x, next_y) = corners[(i + 1) % corners.size]
      (dx, dy) = (next_x - x, next_y - y)

      // The sides take turns to be horizontal and vertical, which drawing relies on.
      expect (dx != 0, dy != 0) == (i % 2 == 0, i % 2 == 1)
      for k in 0..(dx + dy).abs() {
        strokes.push((x + k * dx.sign(), y + k * dy.sign(), dx.sign(), dy.sign()))
      }
    }
  }

  strokes.sorted()
}

fn loops_of(outline: Outline) -> List<List<(Int, Int)>> {
  List.filled_by(outline.loop_count(), i => outline.corners_of(i).map(at => (Int(at.x), Int(at.y))))
}

fn expect_boundary_or_report(mask: Mask) {
  boundary = plain_boundary(mask)
  if boundary.is_empty() and mask.pixels.any(coverage => coverage != 0) {
    expect mask.selection().outline() fails TooFaint { .. }
    expect mask.selection().strongest() == mask.pixels.max()
  } else {
    expect strokes_of(mask.selection().outline()) == boundary
  }
}

test "the outline is the boundary of half-selected pixels" (
  width: Medium,
  height: Medium,
  seed: u32,
) {
  expect_boundary_or_report(blotches(width, height, seed))
}

test "passages from any bands are joined into the plain tracer's loops" (
  width: Medium,
  height: Medium,
  seed: u32,
  band_height: Small,
) {
  rows = blotches(width, height, seed).rows()
  outline = outlines.trace_rows(rows, band_height)
  expect List.filled_by(outline.loop_count(), i => outline.corners_of(i).list())
    == plain_loops(rows)
}

test "every pattern of four by three pixels is outlined" {
  for bits in 0..1 << 12 {
    expect_boundary_or_report(Mask.of(4, 3, (x, y) => u8(127 + ((bits >> (y * 4 + x)) & 1))))
  }
}

test "a hole has a loop of its own, which goes the other way" {
  ring = Selection.from_mask(3, 3, [255, 255, 255, 255, 0, 255, 255, 255, 255])
  expect loops_of(ring.outline())
    == [[(0, 0), (3, 0), (3, 3), (0, 3)], [(1, 2), (2, 2), (2, 1), (1, 1)]]
}

test "pixels that touch at a corner have a loop each" {
  expect Selection.from_mask(2, 2, [255, 0, 0, 255]).outline().loop_count() == 2
  expect Selection.from_mask(2, 2, [0, 255, 255, 0]).outline().loop_count() == 2
}

test "a selection that's feathered until it's faint is reported" {
  spot = Selection.rectangle(40, 40, Point { x: 18.0, y: 18.0 }, Point { x: 22.0, y: 22.0 })
  expect spot.outline().loop_count() == 1
  expect spot.feathered(15).outline() fails TooFaint { .. }
}

test "a selection that's feathered until it would round to nothing is reported" {
  dot = Selection.rectangle(61, 61, Point { x: 30.0, y: 30.0 }, Point { x: 31.0, y: 31.0 })
  expect dot.feathered(30).outline() fails TooFaint { strongest: 1 }
}

test "faint means from 1 to 127" {
  expect Selection.from_mask(1, 1, [0]).outline().loop_count() == 0
  expect Selection.from_mask(1, 1, [1]).outline() fails TooFaint { strongest: 1 }
  expect Selection.from_mask(1, 1, [127]).outline() fails TooFaint { strongest: 127 }
  expect Selection.from_mask(1, 1, [128]).outline().loop_count() == 1
}

test "a faint patch beside a strong pixel has no loop and no report, but is still adjusted" {
  selection = Selection.from_mask(4, 1, [255, 0, 100, 100])
  expect selection.outline().loop_count() == 1

  var photo = List<u8>.filled(4, 0)
  selection.blend(edit photo, 1, [255, 255, 255, 255])
  expect photo == [255, 0, 100, 100]

  doubled = selection.plus(selection)
  expect doubled.to_mask() == [255, 0, 200, 200]
  expect doubled.outline().loop_count() == 2
}
