// A made-up photo for the demo, with red, green and blue bytes, and a way to save one.
import math { tau }
import random

pub const width = 1600
pub const height = 1000

// How far down the photo the sky ends.
pub fn horizon(x: F64) -> F64 { min(ridge(x, 0.0), ridge(x, 1.0)) }

fn ridge(x: F64, nearness: F64) -> F64 {
  along = x + 700.0 * nearness
  560.0 + 140.0 * nearness + 70.0 * (along / 230.0).sin() + 22.0 * (along / 61.0).sin()
}

fn mix(from: [F64; 3], to: [F64; 3], amount: F64) -> [F64; 3] {
  var mixed = from
  for i in 0..3 { mixed[i] += (to[i] - from[i]) * amount.clamp(0.0, 1.0) }
  mixed
}

fn color_at(x: F64, y: F64) -> [F64; 3] {
  from_sun = (x - 1150.0).hypot(y - 280.0)
  sky = mix([150.0, 190.0, 240.0], [250.0, 232.0, 215.0], y / 620.0)
  glow = mix(sky, [255.0, 240.0, 200.0], (-from_sun / 150.0).exp())
  var color = mix(glow, [255.0, 252.0, 230.0], (72.0 - from_sun) / 4.0)
  for nearness in [0.0, 1.0, 2.0] {
    hill = mix([110.0, 140.0, 140.0], [30.0, 70.0, 45.0], nearness / 3.0 + (y - 500.0) / 1500.0)
    color = mix(color, hill, y - ridge(x, nearness) + 0.5)
  }

  color
}

pub fn photo() -> List<u8> {
  var samples = List<u8>()
  for y in 0..height {
    for x in 0..width {
      for value in color_at(F64(x) + 0.5, F64(y) + 0.5) {
        samples.push(u8(value.to_int_clamped(0, 255)))
      }
    }
  }

  add_tree(edit samples)
  samples
}

// A trunk that stands in the hills, and a crown of leaves with sky between them.
fn add_tree(edit samples: [u8]) {
  for y in 300..760 by 2 { paint_disc(edit samples, 325, y, y / 60, [70, 50, 35]) }

  var rng = random.new(1)
  for _ in 0..900 {
    (angle, reach) = (tau * rng.float(), rng.float().pow(0.65))
    x = (325.0 + 220.0 * reach * angle.cos()).to_int_clamped()
    y = (300.0 + 160.0 * reach * angle.sin()).to_int_clamped()
    paint_disc(edit samples, x, y, rng.between(3, 7), [45, u8(rng.between(80, 130)), 50])
  }
}

fn paint_disc(edit samples: [u8], x: Int, y: Int, radius: Int, color: [u8; 3]) {
  for v in -radius..=radius {
    for u in -radius..=radius {
      if u * u + v * v < radius * radius {
        samples.chunk((y + v) * width + x + u, 3).copy_from(color)
      }
    }
  }
}

// A BMP file has its rows from the bottom up, with blue first, each padded to four bytes.
pub fn bmp(samples: [u8], columns: Size) -> List<u8> {
  (rows, row_size) = (samples.size / (columns * 3), (columns * 3).round_up(4))
  var file: List<u8> = ['B', 'M']
  for field in [54 + rows * row_size, 0, 54, 40, columns, rows] { file.put_le32(u32(field)) }
  file.put_le16(1)
  file.put_le16(24)
  file.grow_to(54, 0)
  for y in reverse 0..rows {
    for pixel in samples.chunk(y, columns * 3).chunks(3) {
      file.extend([pixel[2], pixel[1], pixel[0]])
    }

    file.grow_by(row_size - columns * 3, 0)
  }

  file
}
