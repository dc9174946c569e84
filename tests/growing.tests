import marquee { Point, Selection }
import ../core/discs { Disc }
import ../core/growing
import ./masks { FineTiling, Mask, Medium, Small, blotches }

type SmallRadius = Int where 0 <= it <= 16

// The coverages of the mask's pixels that are within the radius of (x, y).
fn disc(mask: Mask, x: Int, y: Int, radius: Int) -> List<u8> {
  var found = List<u8>()
  for v in max(y - radius, 0)..min(y + radius + 1, mask.height) {
    for u in max(x - radius, 0)..min(x + radius + 1, mask.width) {
      if (u - x) * (u - x) + (v - y) * (v - y) <= radius * radius { found.push(mask.at(u, v)) }
    }
  }

  found
}

fn plain_grow(mask: Mask, radius: Int) -> Mask {
  Mask.of(mask.width, mask.height, (x, y) => disc(mask, x, y, radius).max() else panic("no center"))
}

fn plain_shrink(mask: Mask, radius: Int) -> Mask {
  Mask.of(mask.width, mask.height, (x, y) => disc(mask, x, y, radius).min() else panic("no center"))
}

test "each pixel takes the strongest or weakest near it" (
  width: Small,
  height: Small,
  radius: SmallRadius,
  seed: u32,
) {
  mask = blotches(width, height, seed)
  expect mask.selection().grown(radius) == plain_grow(mask, radius).selection()
  expect mask.selection().shrunk(radius) == plain_shrink(mask, radius).selection()
}

test "growing doesn't depend on the tiling" (
  width: Medium,
  height: Medium,
  radius: SmallRadius,
  seed: u32,
  fine: FineTiling,
) {
  mask = blotches(width, height, seed)
  (rows, tiling) = (mask.rows(), fine.tiling())
  expect growing.grow(rows, width, radius, :strongest, tiling) == plain_grow(mask, radius).rows()
  expect growing.grow(rows, width, radius, :weakest, tiling) == plain_shrink(mask, radius).rows()
}

type Extent = Int where 0 <= it <= 90

test "a disc's boxes and tips cover just the disc" (less: Extent, reach: Extent, rise: Extent) {
  radius = less + 1
  cover = Disc.new(radius, reach + 1, rise + 1)
  var covered = List.filled((2 * reach + 1) * (2 * rise + 1), false)
  for (x, y) in cover.boxes {
    for v in y..y + cover.box_height {
      covered.chunk(v + rise, 2 * reach + 1)[x + reach..x + reach + cover.box_width].fill(true)
    }
  }

  for (x, y) in cover.tips { covered.chunk(y + rise, 2 * reach + 1)[x + reach] = true }
  for i, is_covered in covered {
    (x, y) = (i % (2 * reach + 1) - reach, i / (2 * reach + 1) - rise)
    expect is_covered == (x * x + y * y <= radius * radius)
  }
}

test "a pixel grows into a disc, across bands" {
  radius = each(1, 5, 41, 100)
  dot = Selection.rectangle(260, 250, Point { x: 140.0, y: 126.0 }, Point { x: 141.0, y: 127.0 })
  expected = Mask.of(260, 250, (x, y) => {
    if (x - 140) * (x - 140) + (y - 126) * (y - 126) <= radius * radius { 255 } else { 0 }
  })

  expect dot.grown(radius) == expected.selection()
}

test "many small grows make a diamond, and not a disc" {
  dot = Mask.of(9, 9, (x, y) => if x == 4 and y == 4 { 255 } else { 0 }).selection()
  diamond = Mask.of(9, 9, (x, y) => if (x - 4).abs() + (y - 4).abs() <= 3 { 255 } else { 0 })
  expect dot.grown(3).to_mask().count(coverage => coverage > 0) == 29
  expect dot.grown(1).grown(1).grown(1) == diamond.selection()
  expect diamond.pixels.count(coverage => coverage > 0) == 25
}

test "the largest radius reaches the whole photo" {
  selection = Selection.from_mask(3, 2, [9, 5, 5, 5, 5, 2])
  expect selection.grown(1_000).to_mask() == [9, 9, 9, 9, 9, 9]
  expect selection.shrunk(1_000).to_mask() == [2, 2, 2, 2, 2, 2]
}
