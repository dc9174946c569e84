import marquee { BadPoint, Point, Selection, TooFaint }
import math { pi }
import ./drawing { Eighths, Tool, point, points_in_line }
import ./masks { Mask, Small }

data Spot { x: Eighths, y: Eighths }

fn Spot.point(self) -> Point { point(F64(@x) / 8.0, F64(@y) / 8.0) }

// Measures each pixel by testing a grid of points in it, `across` wide and 16 high.
fn sampled(width: Int, height: Int, across: Int, is_inside: fn(F64, F64) -> Bool) -> Mask {
  Mask.of(width, height, (x, y) => {
    var hits = 0
    for i in 0..across {
      for j in 0..16 {
        hits += Int(
          is_inside(F64(x) + (F64(i) + 0.5) / F64(across), F64(y) + (F64(j) + 0.5) / 16.0)
        )
      }
    }

    u8((hits * 255 + across * 8) / (across * 16))
  })
}

fn largest_difference(selection: Selection, mask: Mask) -> Int {
  var largest = 0
  for i, coverage in selection.to_mask() {
    largest = max(largest, (Int(coverage) - mask.pixels[i]).abs())
  }

  largest
}

fn area(selection: Selection) -> F64 { F64(selection.to_mask().sum(each => Int(each))) / 255.0 }

test "a rectangle selects pixels by their area" (width: Small, height: Small, a: Spot, b: Spot) {
  (p, q) = (a.point(), b.point())
  model = sampled(width, height, 8, (x, y) => (p.x < x) != (q.x < x) and (p.y < y) != (q.y < y))
  expect Selection.rectangle(width, height, p, q) == model.selection()
}

test "a pixel that's half inside is half selected" {
  selection = Selection.rectangle(4, 1, point(0.5, 0.0), point(2.25, 1.0))
  expect selection.to_mask() == [128, 255, 64, 0]
}

test "a rectangle that's between two measuring lines is faint, and isn't lost" {
  expect Selection.rectangle(1, 2, point(0.0, 1.04), point(1.0, 1.09)).to_mask() == [0, 13]
}

test "of the shapes that are between two measuring lines, only the rectangle is reported" {
  (a, b) = (point(0.0, 1.04), point(1.0, 1.09))
  expect Selection.ellipse(1, 2, a, b).outline().loop_count() == 0
  expect Tool.lasso.box(1, 2, a, b).outline().loop_count() == 0
  expect Selection.rectangle(1, 2, a, b).outline() fails TooFaint { strongest: 13 }
  expect "{TooFaint { strongest: 13 }}"
    == "the selection is too faint to have an outline: its strongest pixel is 13 out of 255"
}

test "an ellipse selects pixels by their area" (width: Small, height: Small, a: Spot, b: Spot) {
  (p, q) = (a.point(), b.point())
  model = sampled(width, height, 32, (x, y) => {
    (u, v) = ((2.0 * x - p.x - q.x) / (p.x - q.x), (2.0 * y - p.y - q.y) / (p.y - q.y))
    u * u + v * v < 1.0
  })

  // The model can misplace both ends of a span by 1/64 of a pixel, and each side rounds.
  expect largest_difference(Selection.ellipse(width, height, p, q), model) <= 9
}

test "an ellipse that spans several bands has the right area" {
  selection = Selection.ellipse(300, 220, point(10.3, 205.6), point(290.3, 5.6))
  expect area(selection).is_near(pi * 140.0 * 100.0, 0.5)
}

// Counts the turns that a path makes around a point, by which side of each edge the point is on.
fn turns_around(path: [Point], x: F64, y: F64) -> Int {
  var turns = 0
  for i, a in path {
    b = path[(i + 1) % path.size]
    side = (b.x - a.x) * (y - a.y) - (x - a.x) * (b.y - a.y)
    if a.y <= y < b.y and side > 0.0 { turns += 1 }
    if b.y <= y < a.y and side < 0.0 { turns -= 1 }
  }

  turns
}

type Spots = List<Spot> where it.size <= 8

test "a lasso selects what it goes around" (width: Small, height: Small, spots: Spots) {
  path = spots.map(spot => spot.point())
  model = sampled(width, height, 32, (x, y) => turns_around(path, x, y) != 0)

  // The model can misplace each edge by 1/64 of a pixel, and the lasso by 1/512.
  expect largest_difference(Selection.lasso(width, height, path), model) <= 1 + path.size * 9 / 2
}

test "a lasso around a rectangle selects it, in either direction or twice over" {
  corners = [point(2.5, 3.25), point(9.125, 3.25), point(9.125, 150.5), point(2.5, 150.5)].list()
  path = each(corners, corners.reversed(), corners + corners)
  expect Selection.lasso(12, 160, path) == Selection.rectangle(12, 160, corners[0], corners[2])
}

test "both halves of a figure of eight are selected" {
  path = [point(0.0, 0.0), point(200.0, 200.0), point(200.0, 0.0), point(0.0, 200.0)]
  selection = Selection.lasso(200, 200, path)
  expect selection.coverage_at(10, 100) == 255 and selection.coverage_at(190, 100) == 255
  expect selection.coverage_at(100, 10) == 0 and area(selection).is_near(20_000.0, 1.0)
}

test "a loop inside a lasso is a hole only if it goes the other way" {
  outer = [point(0.0, 0.0), point(3.0, 0.0), point(3.0, 3.0), point(0.0, 3.0), point(0.0, 0.0)]
  inner = [point(1.0, 1.0), point(2.0, 1.0), point(2.0, 2.0), point(1.0, 2.0), point(1.0, 1.0)]
  expect Selection.lasso(3, 3, outer.list() + inner.list()) == Selection.everything(3, 3)
  expect Selection.lasso(3, 3, outer.list() + inner.reversed()).to_mask()
    == [255, 255, 255, 255, 0, 255, 255, 255, 255]
}

test "an extra point on an edge never changes a lasso" (others: Spots, seed: u32) {
  [a, b, c, d] = points_in_line(seed)
  rest = others.map(spot => spot.point())
  edge = each([a, b, d].list(), [a, c, d].list(), [a, b, c, d].list())
  expect Selection.lasso(80, 80, rest + edge) == Selection.lasso(80, 80, rest + [a, d])
}

test "a lasso with no area selects nothing" {
  line = [point(1.0, 1.0), point(4.0, 3.0)].list()
  expect Selection.lasso(5, 5, line[..each(0..3)]) == Selection.nothing(5, 5)
}

test "a shape can be far larger than the photo" {
  (a, b) = (point(-1e12, -1e12), point(1e12, 1e12))
  expect Selection.rectangle(5, 5, a, b) == Selection.everything(5, 5)
  expect Selection.ellipse(5, 5, a, b) == Selection.everything(5, 5)
  expect Selection.lasso(2, 2, [a, b, point(1e12, -1e12)]).to_mask() == [128, 255, 0, 128]
}

test "the part of a shape that's off the photo can't grow or feather back in" {
  outside = Selection.rectangle(4, 1, point(-3.0, 0.0), point(0.0, 1.0))
  expect each(outside, outside.grown(5), outside.feathered(5)) == Selection.nothing(4, 1)
}

test "a point that can't be placed is refused" {
  bad = each(F64.nan(), F64.infinity(), -1e13)
  (good, wrong) = (point(1.0, 1.0), each(point(bad, 0.0), point(0.0, bad)))
  expect Selection.rectangle(5, 5, good, wrong) fails BadPoint { .. }
  expect Selection.ellipse(5, 5, wrong, good) fails BadPoint { .. }
  expect Selection.lasso(5, 5, [good, good, wrong]) fails BadPoint { .. }
}

test "a refusal tells the editor which point was wrong" {
  var refusal = ""
  _ = Selection.rectangle(2, 2, point(F64.nan(), 1.5), point(1.0, 1.0)) catch bad {
    refusal = "{bad}"
  }

  expect refusal == "(NaN, 1.5) isn't a point within 10^12 pixels of the photo"
}

test "any points are either drawn or refused" (width: Small, height: Small, points: List<Point>) {
  if not points.all(p => p.x.abs() <= 1e12 and p.y.abs() <= 1e12) {
    expect Selection.lasso(width, height, points) fails BadPoint { .. }
    return
  }

  expect Selection.lasso(width, height, points) == Selection.lasso(width, height, points.reversed())
  [a, b, ..] = points else return
  expect Selection.ellipse(width, height, a, b) == Selection.ellipse(width, height, b, a)
  expect Selection.rectangle(width, height, a, b) == Selection.rectangle(width, height, b, a)
}
