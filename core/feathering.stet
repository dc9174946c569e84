// Softens a selection by blurring it across and then down. Beyond each side of the frame, the
// selection is mirrored, as often as the radius needs.
//
// A patch is blurred a line at a time, and only keeps the lines that the kernel can still reach.
// Both directions skip the blocks of a line where nothing changes.
import masks
import cpu/simd512
import ./across { Across }
import ./kernels { Kernel, Scale, accumulate, block, fine_scale }
import ./mirrors
import ./patches { Candidates, Flat, Patch, Radius, Source, Tiling }
import ./runs { Coverage, Packer, Position, Row, Run, SharedRow, Side }

// A vignette needs this much, and a much larger radius would freeze an editor.
pub const max_radius = 5_000

// A patch reads a margin of one radius all around, so it's tall. It's as wide as a core's cache
// allows for the lines that it keeps. Even with the largest radius, a wide photo takes two cores.
pub fn best_tiling(radius: Radius) -> Tiling {
  Tiling {
    band_height: max(32, 6 * radius),
    patch_width: max(600_000 / (2 * radius + 24), min(8 * radius, 8_000)),
    shortest_flat: max(128, 2 * radius),
  }
}

pub fn feather(rows: [SharedRow], width: Side, radius: Radius, tiling: Tiling) -> List<SharedRow> {
  require 1 <= rows.size <= runs.max_side, rows.all(row => row.width() == width)

  (source, kernel) = (Source(rows, width), Kernel(radius))
  patches.filter(
    width,
    rows.size,
    tiling,
    band => flat_stretches(rows, band, radius, min(tiling.shortest_flat, width)),
    patch => blur_patch(source, patch, kernel),
  )
}

// Finds the columns that have one coverage within the radius of a band, in every direction.
fn flat_stretches(rows: [SharedRow], band: Patch, radius: Radius, shortest: Side) -> List<Flat> {
  require band.bottom <= rows.size

  var quiet = Candidates.runs_of(rows[band.top], Candidates.whole(band.right).flats, shortest)
  for row in rows[max(band.top - radius, 0)..min(band.bottom + radius, rows.size)] {
    if quiet.flats.is_empty() { break }
    quiet.avoid(row, radius, (coverage, flat) => coverage != flat)
  }

  quiet.flats
}

fn blur_patch(source: Source, patch: Patch, kernel: Kernel) -> List<Row> {
  require source.has(patch)
  claim result.size == patch.height()

  var ring = Ring(source, patch, kernel)
  ring.advance_to(0)
  var columns = Columns(ring.line(0), kernel), packer = Packer(), rows = List<Row>()

  // The sums start one radius above the patch, and give the blur of the line one radius back.
  first_wanted = 2 * kernel.radius
  for y in 0..first_wanted + patch.height() {
    invariant rows.size == max(y - first_wanted, 0)

    ring.advance_to(y)
    if ring.slot(y - 1) != ring.slot(y) {
      columns.note_changes(ring.line(y - 1), ring.line(y), y + kernel.farthest_tap())
    }

    var taps = kernel.taps()
    for edit tap in taps { tap = ring.slot(y - tap) }
    columns.add_line(ring.pixels, taps, y, first_wanted)
    if y >= first_wanted {
      rows.push(packer.pack(patch.left, columns.pixels[..patch.width()]))
    }
  }

  rows
}

// The lines that a patch's sums take in, each blurred across. Line 0 is one radius above the patch.
// Beyond the frame, a line is the mirror image of a row, and shares that row's slot.
type Ring {
  sideways: Across,
  left: Position,
  width: Size,

  // The runs of each row within a radius of the patch, and which of those rows each line shows.
  tails: List<[Run]>,
  shown: List<Size>,

  // The first `blurred` of those rows have been blurred, and the slots hold the latest ones.
  blurred: Size = 0,
  slot_count: Side,
  pixels: List<u16>,
} where pixels.size == slot_count * width
  claim every tail in @tails { runs.are_in_order(tail) }

fn Ring.new(source: Source, patch: Patch, kernel: Kernel) -> Ring {
  require source.has(patch)

  (top, bottom, height) =
    (patch.top - kernel.radius, patch.bottom + kernel.radius, source.rows.size)
  first = max(top, 0)
  nearby = source.rows[first..min(bottom, height)]

  // Neighboring lines show neighboring rows, or the same one. So those that the taps span never
  // show two rows that share a slot.
  slot_count = min(kernel.farthest_tap() + 1, nearby.size)
  width = patch.width().round_up(block)
  Ring {
    sideways: Across(kernel),
    left: patch.left,
    width,
    tails: runs.tails(nearby, max(patch.left - kernel.radius, 0)),
    shown: List.filled_by(bottom - top, y => mirrors.row_at(top + y, height) - first),
    slot_count,
    pixels: List.filled(slot_count * width, 0),
  }
}

// Blurs the rows down to the one that line y shows. For line 0, that may be many.
fn Ring.advance_to(edit self, y: Size) {
  for row in @blurred..@shown[y] + 1 {
    if @tails.get(row + 1) is some(next) { runs.fetch_start(next) }
    @sideways.blur(@tails[row], @left, edit @pixels.chunk(row % @slot_count, @width))
    @blurred = row + 1
  }
}

// Line 0 stands in for those above it, since that's how the sums start.
inline fn Ring.slot(self, y: Int) -> Size { @shown[max(y, 0)] % @slot_count }

inline fn Ring.line(self, y: Int) -> [u16] { @pixels.chunk(@slot(y), @width) }

// The running sums down each column of a patch, and the pixels that they make.
type Columns {
  scale: Scale,
  first: List<F64>,
  second: List<F64>,
  third: List<F64>,
  pixels: List<Coverage>,

  // For each block, the line from which its sums stay as they are.
  settled: List<Int>,
}
  where first.size == pixels.size
    and second.size == pixels.size
    and third.size == pixels.size
    and settled.size == pixels.size / block

// The sums start as if the first line went on upward forever. It doesn't, but the lines above it
// are more than a radius from the patch, so they make no difference there (see kernels.stet).
fn Columns.new(line: [u16], kernel: Kernel) -> Columns {
  claim result.pixels.size == line.size

  Columns {
    scale: Scale(kernel, 255 * fine_scale, 255),
    first: List.filled(line.size, 0.0),
    second: List.filled(line.size, 0.0),
    third: line.map(value => F64(kernel.weight() * value)),
    pixels: List.filled(line.size, 0),
    settled: List.filled(line.size / block, 0),
  }
}

// A block that differs between two lines keeps changing its sums until the line `settled`.
simd fn Columns.note_changes(edit self, above: [u16], line: [u16], settled: Int) {
  require above.size == line.size, line.size == @pixels.size

  simd512.enable()

  var at: Size = 0
  while at + block <= line.size {
    if masks.bitmask_x32(k => above[at + k] != line[at + k]) != 0 { @settled[at / block] = settled }
    at += block
  }
}

// Adds line y, whose taps are these lines of the ring. Pixels are made from the line
// `first_wanted` on.
simd fn Columns.add_line(edit self, ring: [u16], taps: [Size; 8], y: Int, first_wanted: Int) {
  require every k in 0..8 { taps[k] * @pixels.size + @pixels.size <= ring.size }

  simd512.enable()

  (width, scale) = (@pixels.size, @scale)
  (a, b) = (ring.chunk(taps[0], width), ring.chunk(taps[1], width))
  (c, d) = (ring.chunk(taps[2], width), ring.chunk(taps[3], width))
  (e, f) = (ring.chunk(taps[4], width), ring.chunk(taps[5], width))
  (g, h) = (ring.chunk(taps[6], width), ring.chunk(taps[7], width))
  edit first = @first[..width]
  edit second = @second[..width]
  edit third = @third[..width]
  edit pixels = @pixels[..width]
  var at: Size = 0
  while at + block <= width {
    is_moving = y < @settled[at / block]
    if is_moving {
      var differences = [i32(0); block]
      for k in 0..block {
        x = at + k
        differences[k] = i32(a[x]) + b[x] + c[x] + d[x] - e[x] - f[x] - g[x] - h[x]
      }

      var sums = [0.0; block]
      for k in 0..block { sums[k] = F64(differences[k]) }
      accumulate(edit first[at..at + block], edit sums)
      accumulate(edit second[at..at + block], edit sums)
      accumulate(edit third[at..at + block], edit sums)
    }

    if y == first_wanted or (is_moving and y > first_wanted) {
      for k in 0..block {
        pixels[at + k] = u8(scale.apply(third[at + k]).to_int_clamped(0, 255))
      }
    }

    at += block
  }
}
