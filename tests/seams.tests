import marquee { Point, Selection }
import random
import ./drawing { Eighths, Tool, point, points_in_line }
import ./masks { Small }

test "lassos that share an edge join with no seam" (top: Eighths, bottom: Eighths) {
  (a, b) = (point(F64(top) / 7.0, 0.0), point(F64(bottom) / 7.0, 12.0))
  left = Selection.lasso(12, 12, [a, b, point(-9.0, 12.0), point(-9.0, 0.0)])
  right = Selection.lasso(12, 12, [a, b, point(30.0, 12.0), point(30.0, 0.0)])
  expect left.plus(right) == Selection.everything(12, 12)
}

test "an extra point on the edge that two lassos share leaves no seam" {
  (top, middle, bottom) = (point(378.0, 0.0), point(253.0, 240.0), point(128.0, 480.0))
  left = Selection.lasso(640, 480, [point(0.0, 0.0), top, bottom, point(0.0, 480.0)])
  right = Selection.lasso(640, 480, [point(640.0, 0.0), top, middle, bottom, point(640.0, 480.0)])
  whole = Selection.everything(640, 480)
  expect left.plus(right).coverage_at(177, 384) == 255
  expect left.plus(right) == whole
  expect whole.minus(left).minus(right).outline().loop_count() == 0
  expect right == Selection.lasso(640, 480, [point(640.0, 0.0), top, bottom, point(640.0, 480.0)])
}

test "lassos that share just part of an edge join with no seam" (seed: u32) {
  [a, b, _, d] = points_in_line(seed)
  left = Selection.lasso(80, 80, [a, d, point(-1e12, d.y), point(-1e12, a.y)])
  right = Selection.lasso(80, 80, [b, d, point(1e12, d.y), point(1e12, b.y)])
  below = Selection.rectangle(80, 80, point(0.0, b.y.ceil()), point(80.0, 80.0))
  expect below.minus(left).minus(right).strongest() == 0
}

test "a rectangle joins a lasso below it with no seam" {
  sky = Selection.rectangle(2, 3, point(0.0, 0.0), point(2.0, 1.22))
  ground =
    Selection.lasso(2, 3, [point(0.0, 1.22), point(2.0, 1.22), point(2.0, 3.0), point(0.0, 3.0)])
  expect sky.plus(ground).to_mask() == [255, 255, 255, 255, 255, 255]
}

// Any fraction of a pixel, on the photo or a little way off it.
fn anywhere(width: Int, height: Int, edit rng: random.Rng) -> Point {
  x = F64(width + 2) * rng.float() - 1.0
  point(x, F64(height + 2) * rng.float() - 1.0)
}

// A box from `start` to `end`, and a point in it to cut it at.
type CutBox { start: Point, cut: Point, end: Point }

// The corners of its two parts. The test runs once with a cut across, and once with a cut down.
fn CutBox.parts(self) -> [(Point, Point); 2] {
  across = [(@start, point(@end.x, @cut.y)), (point(@start.x, @cut.y), @end)]
  down = [(@start, point(@cut.x, @end.y)), (point(@cut.x, @start.y), @end)]
  each(across, down)
}

// Enough rows for several bands.
type Tall = Int where 1 <= it <= 150

test "boxes that share an edge join with no seam, whichever tools drew them" (
  width: Small,
  height: Tall,
  first: Tool,
  second: Tool,
  seed: u32,
) {
  var rng = random.new(seed)
  cut = anywhere(width, height, edit rng)
  [(a, b), (c, d)] = CutBox { start: point(-2.0, -2.0), cut, end: point(200.0, 200.0) }.parts()
  expect first.box(width, height, a, b).plus(second.box(width, height, c, d))
    == Selection.everything(width, height)
}

test "subtracting a box leaves no ghost of a shape that fits in it" (
  width: Small,
  height: Tall,
  tool: Tool,
  seed: u32,
) {
  var rng = random.new(seed)
  a = anywhere(width, height, edit rng)
  b = anywhere(width, height, edit rng)
  shape = each(Selection.ellipse(width, height, a, b), Tool.lasso.box(width, height, a, b))
  expect shape.minus(tool.box(width, height, a, b)).strongest() == 0
}

test "two rectangles can leave a notch where their shared edge ends" {
  left = Selection.rectangle(640, 480, point(100.0, 100.5), point(200.3, 300.0))
  right = Selection.rectangle(640, 480, point(200.3, 100.5), point(300.0, 300.0))
  expect left.plus(right).coverage_at(200, 100) == 127
  outline = left.plus(right).outline()
  expect outline.loop_count() == 1 and outline.corners_of(0).size == 8
}

test "two parts of a box are off by one at most, and only where it covers a pixel in part" (
  first: Tool,
  second: Tool,
  seed: u32,
) {
  var rng = random.new(seed)
  start = anywhere(3, 3, edit rng)

  // Each side is over a 16th of a pixel long, so only the frame can make a sliver of a part.
  sides = List.filled_by(4, _ => 0.07 + 4.0 * rng.float())
  cut = point(start.x + sides[0], start.y + sides[1])
  end = point(cut.x + sides[2], cut.y + sides[3])
  expect_parts_add_up(CutBox { start, cut, end }, [first, second])
}

// The parts add up to the whole box and any slivers, but for the rounding of each.
fn expect_parts_add_up(box: CutBox, tools: [Tool; 2]) {
  (start, end) = (box.start, box.end)
  var joined = Selection.nothing(12, 12), slivers = Selection.nothing(12, 12)
  for i, (a, b) in box.parts() {
    part = tools[i].box(12, 12, a, b)
    joined = joined.plus(part)
    if is_sliver(a.y, b.y, 12) { slivers = slivers.plus(part) }
  }

  for i, whole in Tool.lasso.box(12, 12, start, end).plus(slivers).to_mask() {
    (x, y) = (F64(i % 12), F64(i / 12))
    is_covered = start.x <= x and x + 1.0 <= end.x and start.y <= y and y + 1.0 <= end.y
    expect (Int(joined.coverage_at(i % 12, i / 12)) - whole).abs() <= if is_covered { 0 } else { 1 }
  }
}

// A sliver is a box that none of the photo's measuring lines cross. It's the one exception to the
// limit on a seam, since a rectangle keeps it, though a taller box that it's part of leaves it out.
fn is_sliver(top: F64, bottom: F64, height: Int) -> Bool {
  lines = List.filled_by(height * 16, line => (F64(line) + 0.5) / 16.0)
  not lines.any(y => top <= y < bottom)
}

test "a sliver adds to the rectangle below it, though the two as one wouldn't count it" {
  sliver = Selection.rectangle(1, 2, point(0.0, 1.04), point(1.0, 1.09))
  below = Selection.rectangle(1, 2, point(0.0, 1.09), point(1.0, 3.0))
  expect sliver.plus(below).to_mask() == [0, 252]
  expect Selection.rectangle(1, 2, point(0.0, 1.04), point(1.0, 3.0)).to_mask() == [0, 239]
}

test "the frame can crop one part of a box to a sliver" {
  // The cut is just on the photo, and above its first measuring line, which is at y = 1/32.
  box = CutBox { start: point(-0.116, -0.821), cut: point(3.871, 0.017), end: point(6.683, 1.739) }
  expect is_sliver(box.start.y, box.cut.y, 12)
  expect_parts_add_up(box, [:rectangle, :rectangle])
}
