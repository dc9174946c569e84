import marquee { BadPoint, Point, Selection }
import math { pi }
import ./masks { Mask, Small }

// In eighths of a pixel, on a small photo or a little way off it.
type Eighths = Int where -24 <= it <= 120
data Spot { x: Eighths, y: Eighths }

fn Spot.point(self) -> Point { point(F64(@x) / 8.0, F64(@y) / 8.0) }

fn point(x: F64, y: F64) -> Point { Point { x, y } }

// Measures each pixel by testing a grid of points in it, `across` wide and 16 high.
fn sampled(width: Int, height: Int, across: Int, is_inside: fn(F64, F64) -> Bool) -> Mask {
  Mask.of(width, height, (x, y) => {
    var hits = 0
    for i in 0..across {
      for j in 0..16 {
        hits += Int(
          is_inside(F64(x) + (F64(i) + 0.5) / F64(across), F64(y) + (F64(j) + 0.5) / 16.0)
        )
      }
    }

    u8((hits * 255 + across * 8) / (across * 16))
  })
}

fn largest_difference(selection: Selection, mask: Mask) -> Int {
  var largest = 0
  for i, coverage in selection.to_mask() {
    largest = max(largest, (Int(coverage) - mask.pixels[i]).abs())
  }

  largest
}

fn area(selection: Selection) -> F64 { F64(selection.to_mask().sum(each => Int(each))) / 255.0 }

test "a rectangle selects pixels by their area" (width: Small, height: Small, a: Spot, b: Spot) {
  (p, q) = (a.point(), b.point())
  model = sampled(width, height, 8, (x, y) => (p.x < x) != (q.x < x) and (p.y < y) != (q.y < y))
  expect Selection.rectangle(width, height, p, q) == model.selection()
}

test "a pixel that's half inside is half selected" {
  selection = Selection.rectangle(4, 1, point(0.5, 0.0), point(2.25, 1.0))
  expect selection.to_mask() == [128, 255, 64, 0]
}

test "an ellipse selects pixels by their area" (width: Small, height: Small, a: Spot, b: Spot) {
  (p, q) = (a.point(), b.point())
  model = sampled(width, height, 32, (x, y) => {
    (u, v) = ((2.0 * x - p.x - q.x) / (p.x - q.x), (2.0 * y - p.y - q.y) / (p.y - q.y))
    u * u + v * v < 1.0
  })

  // The model can misplace both ends of a span by 1/64 of a pixel, and each side rounds.
  expect largest_difference(Selection.ellipse(width, height, p, q), model) <= 9
}

test "an ellipse that spans several bands has the right area" {
  selection = Selection.ellipse(300, 220, point(10.3, 205.6), point(290.3, 5.6))
  expect area(selection).is_near(pi * 140.0 * 100.0, 0.5)
}

test "a shape can be far larger than the photo" {
  (a, b) = (point(-1e12, -1e12), point(1e12, 1e12))
  expect Selection.rectangle(5, 5, a, b) == Selection.everything(5, 5)
  expect Selection.ellipse(5, 5, a, b) == Selection.everything(5, 5)
}

test "a point that can't be placed is refused" {
  bad = each(F64.nan(), F64.infinity(), -1e13)
  (good, wrong) = (point(1.0, 1.0), each(point(bad, 0.0), point(0.0, bad)))
  expect Selection.rectangle(5, 5, good, wrong) fails BadPoint { .. }
  expect Selection.ellipse(5, 5, wrong, good) fails BadPoint { .. }
}
