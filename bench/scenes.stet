// The selections that the benchmarks start from, on a photo of 12,000 by 8,000 pixels.
import marquee { Point }
import math { tau }
import random

pub const width = 12_000
pub const height = 8_000

// The trees are in these rows. The sky is above them, and the ground is below.
const treetops = 2_500
const ground = 5_000

// A mask of the sky, as a tool that selects by color would make it. The leaves grow denser toward
// the ground, where only patches of sky show between them.
pub fn sky_mask() -> List<u8> {
  var mask = List<u8>.filled(width * height, 0), rng = random.new(1)
  mask[..ground * width].fill(255)
  for _ in 0..2_500 {
    var at = somewhere(edit rng), angle = tau * (0.6 + 0.3 * rng.float())
    thickness = 1.0 + 2.0 * rng.float()
    for _ in 0..40 + rng.below(260) {
      darken(edit mask, at, thickness, thickness)
      angle += 0.2 * (rng.float() - 0.5)
      at = Point { x: at.x + angle.cos(), y: at.y + angle.sin() }
    }
  }

  for _ in 0..215_000 {
    darken(edit mask, somewhere(edit rng), 2.0 + 7.0 * rng.float(), 2.0 + 7.0 * rng.float())
  }

  mask
}

fn somewhere(edit rng: random.Rng) -> Point {
  x = F64(width) * rng.float()
  Point { x, y: F64(treetops) + F64(ground - treetops) * rng.float().sqrt() }
}

// Hides the sky behind an oval whose edge fades over about three pixels.
fn darken(edit mask: [u8], center: Point, radius_x: F64, radius_y: F64) {
  (column, row) = (center.x.to_int_clamped(-99, width + 99), center.y.to_int_clamped(0, height))
  reach = 3 + max(radius_x, radius_y).to_int_clamped(0, 99)
  for y in max(row - reach, treetops)..min(row + reach + 1, ground) {
    for x in max(column - reach, 0)..min(column + reach + 1, width) {
      (u, v) = ((F64(x) - center.x) / radius_x, (F64(y) - center.y) / radius_y)
      outside = ((u * u + v * v).sqrt() - 1.0) * min(radius_x, radius_y)
      sky = u8((128.0 + 85.0 * outside).to_int_clamped(0, 255))
      mask[y * width + x] = min(mask[y * width + x], sky)
    }
  }
}

// A lasso from a steady hand.
pub fn smooth_path() -> List<Point> { wavy_oval(5000.0, 3300.0, tremor: 0.0) }

// A lasso from a hand that trembles, so its outline is ragged.
pub fn shaky_path() -> List<Point> { wavy_oval(4800.0, 3200.0, tremor: 3.0) }

// 20,000 points around about half of the photo, each of them off by up to `tremor` pixels.
fn wavy_oval(radius_x: F64, radius_y: F64, tremor: F64) -> List<Point> {
  var rng = random.new(2)
  List.filled_by(20_000, i => {
    angle = tau * F64(i) / 20_000.0
    wave = 1.0 + 0.1 * (9.0 * angle).sin() + 0.01 * (211.0 * angle).sin()
    x = 6000.0 + radius_x * wave * angle.cos() + tremor * rng.float()
    Point { x, y: 4000.0 + radius_y * wave * angle.sin() + tremor * rng.float() }
  })
}
