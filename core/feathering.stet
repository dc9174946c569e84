// Softens a selection by blurring it across and then down. Beyond each side of the frame, the
// selection is mirrored, as often as the radius needs.
//
// A patch is blurred a line at a time, and only keeps the lines that the kernel can still reach.
// Both directions skip the blocks of a line where nothing changes.
import masks
import cpu/simd512
import ./across { Across }
import ./kernels { Kernel, Scale, accumulate, block, fine_scale }
import ./mirrors
import ./patches { Candidates, Flat, Patch, Radius, Source, Tiling }
import ./runs { Coverage, Packer, Row, SharedRow, Side }

// A vignette needs this much, and a much larger radius would freeze an editor.
pub const max_radius = 5_000

// A patch reads a margin of one radius all around, so it's tall. It's as wide as a core's cache
// allows for the lines that it keeps. Even with the largest radius, a wide photo takes two cores.
pub fn best_tiling(radius: Radius) -> Tiling {
  Tiling {
    band_height: max(32, 6 * radius),
    patch_width: max(600_000 / (2 * radius + 24), min(8 * radius, 8_000)),
    shortest_flat: max(128, 2 * radius),
  }
}

pub fn feather(rows: [SharedRow], width: Side, radius: Radius, tiling: Tiling) -> List<SharedRow> {
  require 1 <= rows.size <= runs.max_side, rows.all(row => row.width() == width)

  (source, kernel) = (Source(rows, width), Kernel(radius))
  patches.filter(
    width,
    rows.size,
    tiling,
    band => flat_stretches(rows, band, radius, min(tiling.shortest_flat, width)),
    patch => blur_patch(source, patch, kernel),
  )
}

// Finds the columns that have one coverage within the radius of a band, in every direction.
fn flat_stretches(rows: [SharedRow], band: Patch, radius: Radius, shortest: Side) -> List<Flat> {
  require band.bottom <= rows.size

  var quiet = Candidates.runs_of(rows[band.top], Candidates.whole(band.right).flats, shortest)
  for row in rows[max(band.top - radius, 0)..min(band.bottom + radius, rows.size)] {
    if quiet.flats.is_empty() { break }
    quiet.avoid(row, radius, (coverage, flat) => coverage != flat)
  }

  quiet.flats
}

fn blur_patch(source: Source, patch: Patch, kernel: Kernel) -> List<Row> {
  require source.has(patch)
  claim result.size == patch.height()

  first = max(patch.top - kernel.radius, 0)
  nearby = source.rows[first..min(patch.bottom + kernel.radius, source.rows.size)]
  (width, kept) = (patch.width().round_up(block), min(kernel.farthest_tap() + 1, nearby.size))
  var ring = List<u16>.filled(kept * width, 0), sideways = Across(kernel)
  tails = runs.tails(nearby, max(patch.left - kernel.radius, 0))

  // The sums start one radius above the patch. That may be the mirror image of a line far down.
  (start, height) = (patch.top - kernel.radius, source.rows.size)
  var blurred = mirrors.row_at(start, height) - first + 1
  for y in 0..blurred {
    sideways.blur(tails[y], patch.left, edit ring.chunk(y, width))
  }

  var columns = Columns(ring.chunk(blurred - 1, width), kernel)
  var packer = Packer()
  var lines = List<Row>()
  first_wanted = 2 * kernel.radius
  for y in 0..first_wanted + patch.height() {
    invariant lines.size == max(y - first_wanted, 0)

    line = mirrors.row_at(start + y, height) - first
    if line == blurred {
      if tails.get(line + 1) is some(next) { runs.fetch_start(next) }
      sideways.blur(tails[line], patch.left, edit ring.chunk(line % kept, width))
      blurred += 1
    }

    above = mirrors.row_at(start + max(y - 1, 0), height) - first
    if above != line {
      columns.note_changes(
        ring.chunk(above % kept, width),
        ring.chunk(line % kept, width),
        y + kernel.farthest_tap(),
      )
    }

    var taps = kernel.taps()
    for k in 0..8 {
      taps[k] = (mirrors.row_at(start + max(y - taps[k], 0), height) - first) % kept
    }

    columns.add_line(ring, taps, y, first_wanted)
    if y >= first_wanted {
      lines.push(packer.pack(patch.left, columns.pixels[..patch.width()]))
    }
  }

  lines
}

// The running sums down each column of a patch, and the pixels that they make.
type Columns {
  scale: Scale,
  first: List<F64>,
  second: List<F64>,
  third: List<F64>,
  pixels: List<Coverage>,

  // For each block, the line from which its sums stay as they are.
  settled: List<Int>,
}
  where first.size == pixels.size
    and second.size == pixels.size
    and third.size == pixels.size
    and settled.size == pixels.size / block

// It starts as if the first line went on upward forever.
fn Columns.new(line: [u16], kernel: Kernel) -> Columns {
  claim result.pixels.size == line.size

  Columns {
    scale: Scale(kernel, 255 * fine_scale, 255),
    first: List.filled(line.size, 0.0),
    second: List.filled(line.size, 0.0),
    third: line.map(value => F64(kernel.weight() * value)),
    pixels: List.filled(line.size, 0),
    settled: List.filled(line.size / block, 0),
  }
}

// A block that differs between two lines keeps changing its sums until the line `settled`.
simd fn Columns.note_changes(edit self, above: [u16], line: [u16], settled: Int) {
  require above.size == line.size, line.size == @pixels.size

  simd512.enable()

  var at: Size = 0
  while at + block <= line.size {
    if masks.bitmask_x32(k => above[at + k] != line[at + k]) != 0 { @settled[at / block] = settled }
    at += block
  }
}

// Adds line y, whose taps are these lines of the ring. Pixels are made from the line
// `first_wanted` on.
simd fn Columns.add_line(edit self, ring: [u16], taps: [Size; 8], y: Int, first_wanted: Int) {
  require every k in 0..8 { taps[k] * @pixels.size + @pixels.size <= ring.size }

  simd512.enable()

  (width, scale) = (@pixels.size, @scale)
  (a, b) = (ring.chunk(taps[0], width), ring.chunk(taps[1], width))
  (c, d) = (ring.chunk(taps[2], width), ring.chunk(taps[3], width))
  (e, f) = (ring.chunk(taps[4], width), ring.chunk(taps[5], width))
  (g, h) = (ring.chunk(taps[6], width), ring.chunk(taps[7], width))
  edit first = @first[..width]
  edit second = @second[..width]
  edit third = @third[..width]
  edit pixels = @pixels[..width]
  var at: Size = 0
  while at + block <= width {
    is_moving = y < @settled[at / block]
    if is_moving {
      var differences = [i32(0); block]
      for k in 0..block {
        x = at + k
        differences[k] = i32(a[x]) + b[x] + c[x] + d[x] - e[x] - f[x] - g[x] - h[x]
      }

      var sums = [0.0; block]
      for k in 0..block { sums[k] = F64(differences[k]) }
      accumulate(edit first[at..at + block], edit sums)
      accumulate(edit second[at..at + block], edit sums)
      accumulate(edit third[at..at + block], edit sums)
    }

    if y == first_wanted or (is_moving and y > first_wanted) {
      for k in 0..block {
        pixels[at + k] = u8(scale.apply(third[at + k]).to_int_clamped(0, 255))
      }
    }

    at += block
  }
}
