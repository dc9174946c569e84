// Points and boxes for the tests of shapes and of their seams.
import marquee { Point, Selection }
import random

// In eighths of a pixel, on a small photo or a little way off it.
pub type Eighths = Int where -24 <= it <= 120

pub fn point(x: F64, y: F64) -> Point { Point { x, y } }

// Four points that lie exactly on one line, from the top down. The first is above a photo of 80 by
// 80 and the last is below it, by up to nearly the most that's allowed. The line crosses many
// measuring lines just halfway between two 256ths of a pixel, where any error tips the rounding.
pub fn points_in_line(seed: u32) -> [Point; 4] {
  var rng = random.new(seed)
  (x, dx, dy) = (rng.below(5_120), 2 * rng.between(-99, 99) + 1, 16 * (2 * rng.below(12) + 1))
  far = 1 << rng.below(38)
  (before, after) = (8 + rng.below(far), 320 + rng.below(far))
  places = [-before, rng.between(-3, 3), rng.between(4, 9), after]
  points = places.map(k => point(F64(x + k * dx) / 64.0, F64(k * dy) / 64.0))
  [points[0], points[1], points[2], points[3]]
}

pub type Tool = rectangle | lasso

pub fn Tool.box(self, width: Int, height: Int, a: Point, b: Point) -> Selection {
  match self {
    :rectangle => Selection.rectangle(width, height, a, b)
    :lasso => Selection.lasso(width, height, [a, point(b.x, a.y), b, point(a.x, b.y)])
  }
}
