// Plain masks, with a byte for each pixel, which the tests use as their model of a selection.
import marquee { Selection }
import random
import ../core/patches { Tiling }
import ../core/runs { Row, SharedRow }

pub data Mask { width: Int, height: Int, pixels: List<u8> }

pub fn Mask.of(width: Int, height: Int, coverage: fn(Int, Int) -> u8) -> Mask {
  pixels = List.filled_by(width * height, i => coverage(i % width, i / width))
  Mask { width, height, pixels }
}

// Pixels outside the mask aren't selected.
pub fn Mask.at(self, x: Int, y: Int) -> u8 {
  if 0 <= x < @width and 0 <= y < @height { @pixels[y * @width + x] } else { 0 }
}

pub fn Mask.is_half_selected(self, x: Int, y: Int) -> Bool { F64(@at(x, y)) / 255.0 >= 0.5 }

pub fn Mask.selection(self) -> Selection { Selection.from_mask(@width, @height, @pixels) }

pub fn Mask.rows(self) -> List<SharedRow> {
  @pixels.chunks(@width).map(pixels => {
    var row = Row()
    for x, coverage in pixels { row.fill_to(x + 1, coverage) }
    Frozen.of(row)
  })
}

// Cuts even a small mask into many bands and patches.
pub data FineTiling { band_height: Small, patch_width: Wide, shortest_flat: Small }

pub fn FineTiling.tiling(self) -> Tiling {
  Tiling { band_height: @band_height, patch_width: @patch_width, shortest_flat: @shortest_flat }
}

pub type Medium = Int where 1 <= it <= 40
pub type Small = Int where 1 <= it <= 12
pub type Wide = Int where 1 <= it <= 100

// Overlapping blocks, some of them flat and some noisy. Coverage leans toward the ends of its range
// and the two sides of one half.
pub fn blotches(width: Int, height: Int, seed: u32) -> Mask {
  var rng = random.new(seed)
  background = some_coverage(edit rng)
  var mask = Mask.of(width, height, (_, _) => background)
  for _ in 0..rng.below(7) {
    (left, top) = (rng.below(width), rng.below(height))
    (right, bottom) = (left + 1 + rng.below(width - left), top + 1 + rng.below(height - top))
    (flat, is_noisy) = (some_coverage(edit rng), rng.below(3) == 0)
    for y in top..bottom {
      for x in left..right {
        mask.pixels[y * width + x] = if is_noisy { some_coverage(edit rng) } else { flat }
      }
    }
  }

  mask
}

fn some_coverage(edit rng: random.Rng) -> u8 {
  usual: [u8; 8] = [0, 0, 255, 255, 127, 128, 1, 254]
  if rng.below(4) == 0 { u8(rng.below(256)) } else { usual[rng.below(8)] }
}
