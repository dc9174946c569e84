// Softens a selection with a blur that's close to a Gaussian: three box blurs, across and then
// down.
//
// A box blur is a running sum of the difference between two pixels. So three of them are three
// running sums of a difference between eight, whatever the radius. The sums are exact, so a patch
// gets the same answer wherever it starts. Pixels beyond the photo repeat its edge.
import ./patches { Candidates, Flat, Patch, Radius, Tiling }
import ./runs { Coverage, Row, Run, Side, SharedRow }

// Between the two directions, coverage is multiplied by this, to use all 16 bits.
const fine_scale = 257

// The widths of three boxes, which are odd, and together reach `radius` pixels each way.
type Kernel { radius: Radius, a: Size, b: Size, c: Size }

fn Kernel.new(radius: Radius) -> Kernel {
  Kernel { radius, a: (radius + 2) / 3 * 2 + 1, b: (radius + 1) / 3 * 2 + 1, c: radius / 3 * 2 + 1 }
}

fn Kernel.weight(self) -> Int { @a * @b * @c }

// How far back the pixels are that the difference adds, and those that it subtracts.
fn Kernel.added(self) -> [Size; 4] { [0, @a + @b, @a + @c, @b + @c] }
fn Kernel.subtracted(self) -> [Size; 4] { [@a, @b, @c, @a + @b + @c] }

// Scales a blur's sum back to a coverage. Vectors can't turn 64 bits into a float, so the sum first
// drops the low bits that a float would lose anyway.
type Scale { shift: Shift, factor: F32 }
type Shift = Int where 0 <= it < 64

// Turns a blur of numbers that go up to `from` into one that goes up to `to`.
fn Scale.new(kernel: Kernel, from: Int, to: Int) -> Scale {
  largest = kernel.weight() * from
  shift = max(largest.bit_width() - 30, 0)
  Scale { shift, factor: F32(F64(to) * F64(1 << shift) / F64(largest)) }
}

inline fn Scale.apply(self, sum: Int) -> i32 {
  scaled = F32(i32.wrap(u64.wrap(sum) >> @shift)) * @factor + 0.5
  i32(scaled.to_int_clamped(0, 65_535))
}

// A patch reads a margin of one radius all around, so patches grow with the radius. There are still
// enough bands to share among cores.
pub fn best_tiling(height: Side, radius: Radius) -> Tiling {
  Tiling {
    band_height: max(128, min(2 * radius, height / 8)),
    patch_width: max(2048, 8 * radius),
    shortest_flat: 32,
  }
}

pub fn feather(rows: [SharedRow], width: Side, radius: Radius, tiling: Tiling) -> List<SharedRow> {
  shortest = min(tiling.shortest_flat, width)
  patches.filter(
    width,
    rows.size,
    tiling,
    (top, bottom) => flat_stretches(rows, width, radius, top, bottom, shortest),
    patch => blur_patch(rows, patch, Kernel(radius)),
  )
}

// Finds the columns that have one coverage within the radius of a band, in every direction.
fn flat_stretches(
  rows: [SharedRow],
  width: Side,
  radius: Radius,
  top: Size,
  bottom: Size,
  shortest: Side,
) -> List<Flat> {
  var quiet = Candidates.runs_of(rows[top], Candidates.whole(width).flats, shortest)
  for row in rows[max(top - radius, 0)..min(bottom + radius, rows.size)] {
    if quiet.flats.is_empty() { break }
    quiet.avoid(row, radius, (coverage, flat) => coverage != flat)
  }

  quiet.flats
}

fn blur_patch(rows: [SharedRow], patch: Patch, kernel: Kernel) -> List<List<Run>> {
  first = max(patch.top - kernel.radius, 0)
  nearby = rows[first..min(patch.bottom + kernel.radius, rows.size)]
  var window = List<u16>.filled(nearby.size * patch.width(), 0), scratch = List<Int>()
  for y, row in nearby {
    blur_across(row, patch.left, kernel, edit scratch, edit window.chunk(y, patch.width()))
  }

  blur_down(window, patch, patch.top - first, kernel)
}

// Blurs the pixels from column `left` on, straight from the runs. A row only changes where a run
// ends, so a fourth running sum recovers the pixels from those changes.
simd fn blur_across(
  row: Row,
  left: Size,
  kernel: Kernel,
  edit sums: List<Int>,
  edit blurred: [u16],
) {
  // The sum at each column is the blur of the pixel one radius before it.
  (start, end) = (max(left - kernel.radius, 0), left + blurred.size + kernel.radius)
  nearby = row.runs[row.index_at(start)..min(row.index_at(end - 1) + 1, row.runs.size)]
  if nearby.size == 1 {
    blurred.fill(u16(nearby[0].coverage()) * fine_scale)
    return
  }

  (added, subtracted) = (kernel.added(), kernel.subtracted())
  sums.clear()
  sums.grow_to(end - start + subtracted[3], 0)
  for i in 1..nearby.size {
    at = nearby[i - 1].end() - start
    change = Int(nearby[i].coverage()) - nearby[i - 1].coverage()
    for k in 0..4 {
      sums[at + added[k]] += change
      sums[at + subtracted[k]] -= change
    }
  }

  var difference = 0, first = 0, second = 0, third = kernel.weight() * nearby[0].coverage()
  for edit sum in sums[..end - start] {
    difference += sum
    first += difference
    second += first
    third += second
    sum = third
  }

  scale = Scale(kernel, 255, 255 * fine_scale)
  wanted = sums[end - start - blurred.size..end - start]
  for x in 0..blurred.size { blurred[x] = u16(scale.apply(wanted[x])) }
}

// Blurs the window's columns, and returns the runs of the patch, which starts at the line `top`.
fn blur_down(window: [u16], patch: Patch, top: Size, kernel: Kernel) -> List<List<Run>> {
  width = patch.width()
  scale = Scale(kernel, 255 * fine_scale, 255)
  var first = List.filled(width, 0), second = List.filled(width, 0)
  var third = window[..width].map(value => kernel.weight() * value)
  var difference = List<i32>.filled(width, 0), pixels = List<Coverage>.filled(width, 0)
  var packer = runs.Packer(), lines = List<List<Run>>()
  for y in 0..top + patch.height() + kernel.radius {
    subtract_lines(window, y, kernel, edit difference)
    add_to_sums(difference, edit first, edit second, edit third)

    // The sums are now the blur of the line one radius above.
    if y >= top + kernel.radius {
      to_pixels(third, scale, edit pixels)
      lines.push(packer.pack(patch.left, pixels))
    }
  }

  lines
}

// The lines above and below the window repeat its first and last.
inline fn line_at(window: [u16], width: Size, y: Int) -> [u16] {
  window[(y * width).clamp(0, window.size - width)..][..width]
}

simd fn subtract_lines(window: [u16], y: Size, kernel: Kernel, edit difference: [i32]) {
  (n, added, subtracted) = (difference.size, kernel.added(), kernel.subtracted())
  (a, b) = (line_at(window, n, y - added[0]), line_at(window, n, y - added[1]))
  (c, d) = (line_at(window, n, y - added[2]), line_at(window, n, y - added[3]))
  (e, f) = (line_at(window, n, y - subtracted[0]), line_at(window, n, y - subtracted[1]))
  (g, h) = (line_at(window, n, y - subtracted[2]), line_at(window, n, y - subtracted[3]))
  for x in 0..n {
    difference[x] = i32(a[x]) + b[x] + c[x] + d[x] - e[x] - f[x] - g[x] - h[x]
  }
}

simd fn add_to_sums(difference: [i32], edit first: [Int], edit second: [Int], edit third: [Int]) {
  require first.size == difference.size,
    second.size == difference.size,
    third.size == difference.size

  for x in 0..difference.size {
    first[x] += difference[x]
    second[x] += first[x]
    third[x] += second[x]
  }
}

simd fn to_pixels(sums: [Int], scale: Scale, edit pixels: [Coverage]) {
  require sums.size == pixels.size

  for x in 0..pixels.size { pixels[x] = u8(scale.apply(sums[x])) }
}
