import marquee { Point, Selection }
import ../core/feathering
import ./masks { FineTiling, Mask, Medium, Small, blotches }

type SmallRadius = Int where 0 <= it <= 16

// Blurs a single point with three boxes, whose reaches are as equal as they can be.
fn weights(radius: Int) -> List<F64> {
  var spread: List<F64> = [1.0]
  for box in 0..3 {
    size = (radius + box) / 3 * 2 + 1
    var wider = List.filled(spread.size + size - 1, 0.0)
    for i, weight in spread {
      for j in 0..size { wider[i + j] += weight / F64(size) }
    }

    spread = wider
  }

  spread
}

// A line a, b, c goes on c, b, a, a, b, c, and likewise to its left.
fn mirrored(at: Int, size: Int) -> Int {
  if at.floor_div(size) % 2 == 0 { at.floor_mod(size) } else { size - 1 - at.floor_mod(size) }
}

// The blurred coverages before they're rounded.
fn plain_feather(mask: Mask, radius: Int) -> List<F64> {
  (kernel, width) = (weights(radius), mask.width)
  var across = List.filled(mask.pixels.size, 0.0), down = List.filled(mask.pixels.size, 0.0)
  for i, edit sum in across {
    for k, weight in kernel {
      sum += weight * F64(mask.at(mirrored(i % width + k - radius, width), i / width))
    }
  }

  for i, edit sum in down {
    for k, weight in kernel {
      sum += weight * across[mirrored(i / width + k - radius, mask.height) * width + i % width]
    }
  }

  down
}

fn expect_plain_feather(mask: Mask, radius: Int) {
  exact = if rounded_blur(mask, radius).strongest() == 0 {
    mask.pixels.map(coverage => F64(min(coverage, 1)))
  } else {
    plain_feather(mask, radius)
  }

  for i, coverage in mask.selection().feathered(radius).to_mask() {
    // It's rounded to a 257th between the two directions, and to a whole number at the end.
    expect F64(coverage).is_near(exact[i], 0.503)
  }
}

test "feathering is three box blurs" (
  width: Medium,
  height: Medium,
  radius: SmallRadius,
  seed: u32,
) {
  expect_plain_feather(blotches(width, height, seed), radius)
}

test "a radius can be wider than the photo" (width: Small, height: Small, seed: u32) {
  expect_plain_feather(blotches(width, height, seed), 200)
}

// Scales an exact sum of numbers that go up to `from`, with the rounding that feathering has always
// had.
fn rescale(sum: Int, weight: Int, from: Int, to: Int) -> Int {
  shift = max((weight * from).bit_width() - 30, 0)
  factor = F32(F64(to) * F64(1 << shift) / F64(weight * from))
  (F32(sum >> shift) * factor + 0.5).to_int() else panic("it's finite")
}

// Blurs a line by one box at a time, in whole numbers.
fn exact_blur(line: [Int], radius: Int, from: Int, to: Int) -> List<Int> {
  var sums = List.filled_by(line.size + 2 * radius, i => line[mirrored(i - radius, line.size)])
  var weight = 1
  for box in 0..3 {
    size = (radius + box) / 3 * 2 + 1
    var totals: List<i128> = [0]
    for i, sum in sums { totals.push(totals[i] + sum) }
    sums = List.filled_by(sums.size - size + 1, i => Int(totals[i + size] - totals[i]))
    weight *= size
  }

  sums.map(sum => rescale(sum, weight, from, to))
}

fn rounded_blur(mask: Mask, radius: Int) -> Selection {
  rows = mask.pixels.chunks(mask.width)
    .map(row => exact_blur(row.map(each => Int(each)), radius, 255, 65_535))
  columns =
    List.filled_by(mask.width, x => exact_blur(rows.map(row => row[x]), radius, 65_535, 255))
  Mask.of(mask.width, mask.height, (x, y) => u8(columns[x][y])).selection()
}

fn exact_feather(mask: Mask, radius: Int) -> Selection {
  blurred = rounded_blur(mask, radius)
  if blurred.strongest() > 0 { return blurred }
  Mask.of(mask.width, mask.height, (x, y) => min(mask.at(x, y), 1)).selection()
}

type Long = Int where 1 <= it <= 150

test "feathering rounds as the plain sums do" (width: Long, height: Medium, radius: u8, seed: u32) {
  mask = blotches(width, height, seed)
  expect mask.selection().feathered(radius % 64) == exact_feather(mask, radius % 64)
}

test "the sums are exact up to the largest radius" {
  (mask, radius) = (blotches(5, 4, each(1, 2)), each(300, 4_999, 5_000))
  expect mask.selection().feathered(radius) == exact_feather(mask, radius)
}

test "feathering doesn't depend on the tiling" (
  width: Medium,
  height: Medium,
  radius: SmallRadius,
  seed: u32,
  fine: FineTiling,
) {
  mask = blotches(width, height, seed)
  whole = Mask { width, height, pixels: rounded_blur(mask, radius).to_mask() }
  expect feathering.feather(mask.rows(), width, radius, fine.tiling()) == whole.rows()
}

test "a selection that would round to nothing keeps just its own pixels" {
  expect Selection.from_mask(2, 2, [0, 0, 0, 1]).feathered(1).to_mask() == [0, 0, 0, 1]

  rest = List<u8>.filled(2_000, 0)
  expect Selection.from_mask(4_002, 1, rest + [255, 9] + rest).feathered(900).to_mask()
    == rest + [1, 1] + rest
}

test "a feathered edge fades evenly, and only within the radius" {
  sky = Selection.rectangle(60, 300, Point { x: 0.0, y: 0.0 }, Point { x: 60.0, y: 130.0 })
  soft = sky.feathered(12)
  for y in 0..300 { expect soft.row(y).size == 1 }
  for y in 0..118 { expect soft.coverage_at(0, y) == 255 }
  for y in 142..300 { expect soft.coverage_at(0, y) == 0 }
  for y in 118..142 {
    expect soft.coverage_at(0, y) <= soft.coverage_at(0, y - 1)
    expect soft.coverage_at(0, y) == 255 - soft.coverage_at(0, 259 - y)
    expect (soft.coverage_at(0, y) >= 128) == (y < 130)
  }
}

test "the smallest radii each spread a pixel that far" {
  dot = Selection.from_mask(7, 1, [0, 0, 0, 255, 0, 0, 0])
  expect dot.feathered(1).to_mask() == [0, 0, 85, 85, 85, 0, 0]
  expect dot.feathered(2).to_mask() == [0, 28, 57, 85, 57, 28, 0]
  expect dot.feathered(3).to_mask() == [9, 28, 57, 66, 57, 28, 9]
}

test "the largest radius doesn't overflow the sums" {
  expect Selection.from_mask(2, 2, [255, 255, 255, 254]).feathered(5_000)
    == Selection.everything(2, 2)
  expect Selection.from_mask(2, 2, [255, 0, 0, 0]).feathered(5_000).to_mask() == [64, 64, 64, 64]
}

test "a sky that misses the top by one pixel stays strong there" {
  sky = Selection.rectangle(1_000, 1_000, Point { x: 0.0, y: 1.0 }, Point { x: 1000.0, y: 500.0 })
  soft = sky.feathered(100)
  for (y, coverage) in [(0, 249), (10, 250), (30, 251), (60, 254), (499, 129), (500, 126)] {
    expect soft.row(y).map(run => Int(run.coverage())) == [coverage]
  }
}

test "beyond the frame, the selection is mirrored as often as the radius needs" {
  corner = Selection.from_mask(3, 3, [255, 0, 0, 0, 0, 0, 0, 0, 0])
  expect corner.feathered(2).to_mask() == [79, 47, 16, 47, 28, 9, 16, 9, 3]

  (width, height) = each((3, 1), (1, 3))
  expect Selection.from_mask(width, height, [255, 0, 0]).feathered(5_000).to_mask() == [85, 85, 85]
}

// Whatever a pixel loses, the others gain, so the total only changes by rounding.
test "a pixel counts for as much as any other, wherever it is" (
  length: Medium,
  place: u8,
  radius: u8,
) {
  (width, height) = each((length, 1), (1, length))
  dot = Mask.of(width, height, (x, y) => if x + y == place % length { 255 } else { 0 })
  total = dot.selection().feathered(radius).to_mask().sum(coverage => Int(coverage))
  expect F64(total).is_near(255.0, 0.503 * F64(length))
}
