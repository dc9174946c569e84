import marquee { BadPoint, Point, Selection, TooFaint }
import math { pi }
import random
import ./masks { Mask, Small }

// In eighths of a pixel, on a small photo or a little way off it.
type Eighths = Int where -24 <= it <= 120
data Spot { x: Eighths, y: Eighths }

fn Spot.point(self) -> Point { point(F64(@x) / 8.0, F64(@y) / 8.0) }

fn point(x: F64, y: F64) -> Point { Point { x, y } }

// Measures each pixel by testing a grid of points in it, `across` wide and 16 high.
fn sampled(width: Int, height: Int, across: Int, is_inside: fn(F64, F64) -> Bool) -> Mask {
  Mask.of(width, height, (x, y) => {
    var hits = 0
    for i in 0..across {
      for j in 0..16 {
        hits += Int(
          is_inside(F64(x) + (F64(i) + 0.5) / F64(across), F64(y) + (F64(j) + 0.5) / 16.0)
        )
      }
    }

    u8((hits * 255 + across * 8) / (across * 16))
  })
}

fn largest_difference(selection: Selection, mask: Mask) -> Int {
  var largest = 0
  for i, coverage in selection.to_mask() {
    largest = max(largest, (Int(coverage) - mask.pixels[i]).abs())
  }

  largest
}

fn area(selection: Selection) -> F64 { F64(selection.to_mask().sum(each => Int(each))) / 255.0 }

test "a rectangle selects pixels by their area" (width: Small, height: Small, a: Spot, b: Spot) {
  (p, q) = (a.point(), b.point())
  model = sampled(width, height, 8, (x, y) => (p.x < x) != (q.x < x) and (p.y < y) != (q.y < y))
  expect Selection.rectangle(width, height, p, q) == model.selection()
}

test "a pixel that's half inside is half selected" {
  selection = Selection.rectangle(4, 1, point(0.5, 0.0), point(2.25, 1.0))
  expect selection.to_mask() == [128, 255, 64, 0]
}

test "a rectangle that's between two measuring lines is faint, and isn't lost" {
  expect Selection.rectangle(1, 2, point(0.0, 1.04), point(1.0, 1.09)).to_mask() == [0, 13]
}

test "of the shapes that are between two measuring lines, only the rectangle is reported" {
  (a, b) = (point(0.0, 1.04), point(1.0, 1.09))
  expect Selection.ellipse(1, 2, a, b).outline().loop_count() == 0
  expect Tool.lasso.box(1, 2, a, b).outline().loop_count() == 0
  expect Selection.rectangle(1, 2, a, b).outline() fails TooFaint { strongest: 13 }
  expect "{TooFaint { strongest: 13 }}"
    == "the selection is too faint to have an outline: its strongest pixel is 13 out of 255"
}

test "such a sliver adds to the rectangle below it, though the two as one wouldn't count it" {
  sliver = Selection.rectangle(1, 2, point(0.0, 1.04), point(1.0, 1.09))
  below = Selection.rectangle(1, 2, point(0.0, 1.09), point(1.0, 3.0))
  expect sliver.plus(below).to_mask() == [0, 252]
  expect Selection.rectangle(1, 2, point(0.0, 1.04), point(1.0, 3.0)).to_mask() == [0, 239]
}

test "an ellipse selects pixels by their area" (width: Small, height: Small, a: Spot, b: Spot) {
  (p, q) = (a.point(), b.point())
  model = sampled(width, height, 32, (x, y) => {
    (u, v) = ((2.0 * x - p.x - q.x) / (p.x - q.x), (2.0 * y - p.y - q.y) / (p.y - q.y))
    u * u + v * v < 1.0
  })

  // The model can misplace both ends of a span by 1/64 of a pixel, and each side rounds.
  expect largest_difference(Selection.ellipse(width, height, p, q), model) <= 9
}

test "an ellipse that spans several bands has the right area" {
  selection = Selection.ellipse(300, 220, point(10.3, 205.6), point(290.3, 5.6))
  expect area(selection).is_near(pi * 140.0 * 100.0, 0.5)
}

// Counts the turns that a path makes around a point, by which side of each edge the point is on.
fn turns_around(path: [Point], x: F64, y: F64) -> Int {
  var turns = 0
  for i, a in path {
    b = path[(i + 1) % path.size]
    side = (b.x - a.x) * (y - a.y) - (x - a.x) * (b.y - a.y)
    if a.y <= y < b.y and side > 0.0 { turns += 1 }
    if b.y <= y < a.y and side < 0.0 { turns -= 1 }
  }

  turns
}

type Spots = List<Spot> where it.size <= 8

test "a lasso selects what it goes around" (width: Small, height: Small, spots: Spots) {
  path = spots.map(spot => spot.point())
  model = sampled(width, height, 32, (x, y) => turns_around(path, x, y) != 0)

  // The model can misplace each edge by 1/64 of a pixel, and the lasso by 1/512.
  expect largest_difference(Selection.lasso(width, height, path), model) <= 1 + path.size * 9 / 2
}

test "a lasso around a rectangle selects it, in either direction or twice over" {
  corners = [point(2.5, 3.25), point(9.125, 3.25), point(9.125, 150.5), point(2.5, 150.5)].list()
  path = each(corners, corners.reversed(), corners + corners)
  expect Selection.lasso(12, 160, path) == Selection.rectangle(12, 160, corners[0], corners[2])
}

test "both halves of a figure of eight are selected" {
  path = [point(0.0, 0.0), point(200.0, 200.0), point(200.0, 0.0), point(0.0, 200.0)]
  selection = Selection.lasso(200, 200, path)
  expect selection.coverage_at(10, 100) == 255 and selection.coverage_at(190, 100) == 255
  expect selection.coverage_at(100, 10) == 0 and area(selection).is_near(20_000.0, 1.0)
}

test "a loop inside a lasso is a hole only if it goes the other way" {
  outer = [point(0.0, 0.0), point(3.0, 0.0), point(3.0, 3.0), point(0.0, 3.0), point(0.0, 0.0)]
  inner = [point(1.0, 1.0), point(2.0, 1.0), point(2.0, 2.0), point(1.0, 2.0), point(1.0, 1.0)]
  expect Selection.lasso(3, 3, outer.list() + inner.list()) == Selection.everything(3, 3)
  expect Selection.lasso(3, 3, outer.list() + inner.reversed()).to_mask()
    == [255, 255, 255, 255, 0, 255, 255, 255, 255]
}

test "lassos that share an edge join with no seam" (top: Eighths, bottom: Eighths) {
  (a, b) = (point(F64(top) / 7.0, 0.0), point(F64(bottom) / 7.0, 12.0))
  left = Selection.lasso(12, 12, [a, b, point(-9.0, 12.0), point(-9.0, 0.0)])
  right = Selection.lasso(12, 12, [a, b, point(30.0, 12.0), point(30.0, 0.0)])
  expect left.plus(right) == Selection.everything(12, 12)
}

test "an extra point on the edge that two lassos share leaves no seam" {
  (top, middle, bottom) = (point(378.0, 0.0), point(253.0, 240.0), point(128.0, 480.0))
  left = Selection.lasso(640, 480, [point(0.0, 0.0), top, bottom, point(0.0, 480.0)])
  right = Selection.lasso(640, 480, [point(640.0, 0.0), top, middle, bottom, point(640.0, 480.0)])
  whole = Selection.everything(640, 480)
  expect left.plus(right).coverage_at(177, 384) == 255
  expect left.plus(right) == whole
  expect whole.minus(left).minus(right).outline().loop_count() == 0
  expect right == Selection.lasso(640, 480, [point(640.0, 0.0), top, bottom, point(640.0, 480.0)])
}

// Four points that lie exactly on one line, from the top down. The first is above a photo of 80 by
// 80 and the last is below it, by up to nearly the most that's allowed. The line crosses many
// measuring lines just halfway between two 256ths of a pixel, where any error tips the rounding.
fn points_in_line(seed: u32) -> [Point; 4] {
  var rng = random.new(seed)
  (x, dx, dy) = (rng.below(5_120), 2 * rng.between(-99, 99) + 1, 16 * (2 * rng.below(12) + 1))
  far = 1 << rng.below(38)
  (before, after) = (8 + rng.below(far), 320 + rng.below(far))
  places = [-before, rng.between(-3, 3), rng.between(4, 9), after]
  points = places.map(k => point(F64(x + k * dx) / 64.0, F64(k * dy) / 64.0))
  [points[0], points[1], points[2], points[3]]
}

test "an extra point on an edge never changes a lasso" (others: Spots, seed: u32) {
  [a, b, c, d] = points_in_line(seed)
  rest = others.map(spot => spot.point())
  edge = each([a, b, d].list(), [a, c, d].list(), [a, b, c, d].list())
  expect Selection.lasso(80, 80, rest + edge) == Selection.lasso(80, 80, rest + [a, d])
}

test "lassos that share just part of an edge join with no seam" (seed: u32) {
  [a, b, _, d] = points_in_line(seed)
  left = Selection.lasso(80, 80, [a, d, point(-1e12, d.y), point(-1e12, a.y)])
  right = Selection.lasso(80, 80, [b, d, point(1e12, d.y), point(1e12, b.y)])
  below = Selection.rectangle(80, 80, point(0.0, b.y.ceil()), point(80.0, 80.0))
  expect below.minus(left).minus(right).strongest() == 0
}

test "a rectangle joins a lasso below it with no seam" {
  sky = Selection.rectangle(2, 3, point(0.0, 0.0), point(2.0, 1.22))
  ground =
    Selection.lasso(2, 3, [point(0.0, 1.22), point(2.0, 1.22), point(2.0, 3.0), point(0.0, 3.0)])
  expect sky.plus(ground).to_mask() == [255, 255, 255, 255, 255, 255]
}

// Any fraction of a pixel, on the photo or a little way off it.
fn anywhere(width: Int, height: Int, edit rng: random.Rng) -> Point {
  x = F64(width + 2) * rng.float() - 1.0
  point(x, F64(height + 2) * rng.float() - 1.0)
}

type Tool = rectangle | lasso

fn Tool.box(self, width: Int, height: Int, a: Point, b: Point) -> Selection {
  match self {
    :rectangle => Selection.rectangle(width, height, a, b)
    :lasso => Selection.lasso(width, height, [a, point(b.x, a.y), b, point(a.x, b.y)])
  }
}

// Enough rows for several bands.
type Tall = Int where 1 <= it <= 150

test "boxes that share an edge join with no seam, whichever tools drew them" (
  width: Small,
  height: Tall,
  first: Tool,
  second: Tool,
  seed: u32,
) {
  var rng = random.new(seed)
  (start, cut, end) = (point(-2.0, -2.0), anywhere(width, height, edit rng), point(200.0, 200.0))
  (first_end, second_start) =
    each((point(end.x, cut.y), point(start.x, cut.y)), (point(cut.x, end.y), point(cut.x, start.y)))
  one = first.box(width, height, start, first_end)
  other = second.box(width, height, second_start, end)
  expect one.plus(other) == Selection.everything(width, height)
}

test "two rectangles can leave a notch where their shared edge ends" {
  left = Selection.rectangle(640, 480, point(100.0, 100.5), point(200.3, 300.0))
  right = Selection.rectangle(640, 480, point(200.3, 100.5), point(300.0, 300.0))
  expect left.plus(right).coverage_at(200, 100) == 127
  outline = left.plus(right).outline()
  expect outline.loop_count() == 1 and outline.corners_of(0).size == 8
}

test "two parts of a box are off by one at most, and only where it covers a pixel in part" (
  first: Tool,
  second: Tool,
  seed: u32,
) {
  expect_parts_add_up(first, second, seed)
}

test "the frame can crop one of those parts to a sliver" {
  expect_parts_add_up(:rectangle, :rectangle, 91_337)
}

fn expect_parts_add_up(first: Tool, second: Tool, seed: u32) {
  var rng = random.new(seed)
  start = anywhere(3, 3, edit rng)
  sides = List.filled_by(4, _ => 0.07 + 4.0 * rng.float())
  cut = point(start.x + sides[0], start.y + sides[1])
  end = point(cut.x + sides[2], cut.y + sides[3])
  (first_end, second_start) =
    each((point(end.x, cut.y), point(start.x, cut.y)), (point(cut.x, end.y), point(cut.x, start.y)))
  lines = List.filled_by(12 * 16, line => (F64(line) + 0.5) / 16.0)
  var joined = Selection.nothing(12, 12), expected = Tool.lasso.box(12, 12, start, end)
  for (tool, a, b) in [(first, start, first_end), (second, second_start, end)] {
    part = tool.box(12, 12, a, b)
    joined = joined.plus(part)

    // A rectangle keeps a sliver that no measuring line crosses, which the whole box leaves out.
    is_crossed = lines.any(y => a.y <= y < b.y)
    if not is_crossed { expected = expected.plus(part) }
  }

  for i, whole in expected.to_mask() {
    (x, y) = (F64(i % 12), F64(i / 12))
    is_covered = start.x <= x and x + 1.0 <= end.x and start.y <= y and y + 1.0 <= end.y
    expect (Int(joined.coverage_at(i % 12, i / 12)) - whole).abs() <= if is_covered { 0 } else { 1 }
  }
}

test "subtracting a box leaves no ghost of a shape that fits in it" (
  width: Small,
  height: Tall,
  tool: Tool,
  seed: u32,
) {
  var rng = random.new(seed)
  a = anywhere(width, height, edit rng)
  b = anywhere(width, height, edit rng)
  shape = each(Selection.ellipse(width, height, a, b), Tool.lasso.box(width, height, a, b))
  expect shape.minus(tool.box(width, height, a, b)).strongest() == 0
}

test "a lasso with no area selects nothing" {
  line = [point(1.0, 1.0), point(4.0, 3.0)].list()
  expect Selection.lasso(5, 5, line[..each(0..3)]) == Selection.nothing(5, 5)
}

test "a shape can be far larger than the photo" {
  (a, b) = (point(-1e12, -1e12), point(1e12, 1e12))
  expect Selection.rectangle(5, 5, a, b) == Selection.everything(5, 5)
  expect Selection.ellipse(5, 5, a, b) == Selection.everything(5, 5)
  expect Selection.lasso(2, 2, [a, b, point(1e12, -1e12)]).to_mask() == [128, 255, 0, 128]
}

test "the part of a shape that's off the photo can't grow or feather back in" {
  outside = Selection.rectangle(4, 1, point(-3.0, 0.0), point(0.0, 1.0))
  expect each(outside, outside.grown(5), outside.feathered(5)) == Selection.nothing(4, 1)
}

test "a point that can't be placed is refused" {
  bad = each(F64.nan(), F64.infinity(), -1e13)
  (good, wrong) = (point(1.0, 1.0), each(point(bad, 0.0), point(0.0, bad)))
  expect Selection.rectangle(5, 5, good, wrong) fails BadPoint { .. }
  expect Selection.ellipse(5, 5, wrong, good) fails BadPoint { .. }
  expect Selection.lasso(5, 5, [good, good, wrong]) fails BadPoint { .. }
}

test "a refusal tells the editor which point was wrong" {
  var refusal = ""
  _ = Selection.rectangle(2, 2, point(F64.nan(), 1.5), point(1.0, 1.0)) catch bad {
    refusal = "{bad}"
  }

  expect refusal == "(NaN, 1.5) isn't a point within 10^12 pixels of the photo"
}

test "any points are either drawn or refused" (width: Small, height: Small, points: List<Point>) {
  if not points.all(p => p.x.abs() <= 1e12 and p.y.abs() <= 1e12) {
    expect Selection.lasso(width, height, points) fails BadPoint { .. }
    return
  }

  expect Selection.lasso(width, height, points) == Selection.lasso(width, height, points.reversed())
  [a, b, ..] = points else return
  expect Selection.ellipse(width, height, a, b) == Selection.ellipse(width, height, b, a)
  expect Selection.rectangle(width, height, a, b) == Selection.rectangle(width, height, b, a)
}
