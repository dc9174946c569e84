// Grows a selection: each pixel takes the strongest coverage in the disc around it. Shrinking is
// the same, on coverage that's inverted as it's read and again as it's written.
//
// A disc is covered by boxes of one size. A few passes find the strongest coverage in every such
// box of a patch, and then each pixel only looks at its disc's boxes.
import masks
import ./discs { BoxSide, Disc, Offset, half_chord }
import ./patches { Candidates, Flat, Patch, Radius, Source, Tiling }
import ./runs { Coverage, Packer, Row, SharedRow, Side, full }

// Time and memory go up with the radius, and a much larger one would freeze an editor.
pub const max_radius = 1_000

// Which coverage in its disc a pixel takes.
pub type Winner = strongest | weakest

// XOR with this makes the winner the highest.
fn Winner.flip(self) -> u8 {
  if self is :strongest { 0 } else { full }
}

// A tile's pixels stay in registers while its boxes are read.
const tile_width = 32
const tile_height = 8

// Low bands leave narrow patches, but a patch reads a margin of one radius all around. It's as wide
// as a core's cache allows, since long stretches of runs are read from memory fastest.
pub fn best_tiling(radius: Radius) -> Tiling {
  band_height = max(min(6 * radius, 128), radius / 2 + 1).round_up(32)
  Tiling {
    band_height,
    patch_width: max(1_300_000 / (band_height + 2 * radius), 4 * radius),
    shortest_flat: max(64, radius / 2),
  }
}

pub fn grow(
  rows: [SharedRow],
  width: Side,
  radius: Radius,
  winner: Winner,
  tiling: Tiling,
) -> List<SharedRow> {
  require 1 <= rows.size <= runs.max_side, rows.all(row => row.width() == width)

  if radius == 0 { return rows }
  (source, disc, flip) = (Source(rows, width), Disc(radius, width, rows.size), winner.flip())
  (best, shortest) = (best_coverage(rows, winner), min(tiling.shortest_flat, width))
  patches.filter(
    width,
    rows.size,
    tiling,
    band => flat_stretches(rows, band, radius, best, flip, shortest),
    patch => grow_patch(source, disc, flip, patch),
  )
}

// The coverage that wins wherever it reaches.
fn best_coverage(rows: [SharedRow], winner: Winner) -> Coverage {
  var best: u8 = 0
  for row in rows {
    (weakest, strongest) = row.extremes()
    best = max(best, if winner is :strongest { strongest } else { full - weakest })
    if best == full { break }
  }

  best ^ winner.flip()
}

// The best coverage wins wherever it reaches all of a band's rows. Any other stays where all of
// them have it, and nothing better reaches any.
fn flat_stretches(
  rows: [SharedRow],
  band: Patch,
  radius: Radius,
  best: Coverage,
  flip: u8,
  shortest: Side,
) -> List<Flat> {
  require band.bottom <= rows.size

  Patch { right: width, top, bottom, .. } = band
  var open = Candidates.whole(width)

  // Rows that barely reach the band would leave many slivers, so they're passed over.
  for y in max(bottom - 1 - radius, 0)..min(top + radius + 1, rows.size) {
    if open.flats.is_empty() { break }
    reach = half_chord(radius, max(y - top, bottom - 1 - y))
    if 4 * reach >= shortest {
      open.avoid(rows[y], reach, (coverage, _) => coverage == best)
    }
  }

  var quiet = Candidates.runs_of(rows[top], open.flats, shortest)
  for row in rows[top + 1..bottom] { quiet.avoid(row, 0, (coverage, flat) => coverage != flat) }
  for y in max(top - radius, 0)..min(bottom + radius, rows.size) {
    if quiet.flats.all(flat => flat.coverage == best) { break }
    reach = half_chord(radius, max(max(top - y, y - (bottom - 1)), 0))
    quiet.avoid(rows[y], reach, (coverage, flat) => (coverage ^ flip) > (flat ^ flip))
  }

  var flats = copy quiet.flats
  for i in 0..=open.flats.size {
    (start, end) = (open.flats.get(i - 1)?.end else 0, open.flats.get(i)?.start else width)
    if end - start >= shortest { flats.push(Flat { start, end, coverage: best }) }
  }

  flats.sorted_by(flat => flat.start)
}

// Flipped pixels in lines of `stride`, the first of which is at (left, top). Those off the photo
// are 0, so they never win.
type Window { pixels: List<u8>, left: Extent, top: Extent, stride: Length }

// A place or a distance that can take in a photo, and a margin of any radius around it.
type Extent = Int where -(1 << 25) <= it <= 1 << 25
type Length = Int where 1 <= it <= 1 << 25

// A patch that's rounded up to whole tiles, so it can stick out of the photo.
type Tiles { patch: Patch }

fn Tiles.width(self) -> Length { (@patch.width() + tile_width - 1) / tile_width * tile_width }

fn Tiles.height(self) -> Length {
  (@patch.height() + tile_height - 1) / tile_height * tile_height
}

fn grow_patch(source: Source, disc: Disc, flip: u8, patch: Patch) -> List<Row> {
  require source.has(patch)
  claim result.size == patch.height()

  tiles = Tiles { patch }
  var window = Window.around(tiles, disc, source, flip)
  var grown = List<u8>.filled(tiles.width() * tiles.height(), 0)
  window.merge_into(edit grown, tiles, disc.tips, false)
  widen(edit window.pixels, disc.box_width, 1)
  widen(edit window.pixels, disc.box_height, window.stride)
  window.merge_into(edit grown, tiles, disc.boxes, disc.box_height >= tile_height - 1)
  flip_all(edit grown, flip)
  var packer = Packer()
  List.filled_by(
    patch.height(),
    y => packer.pack(patch.left, grown.chunk(y, tiles.width())[..patch.width()]),
  )
}

fn Window.around(tiles: Tiles, disc: Disc, source: Source, flip: u8) -> Window {
  require source.has(tiles.patch)

  // A tile whose boxes start farther off the photo than this has none that touch it.
  margin = disc.box_height + tile_height
  (patch, rows) = (tiles.patch, source.rows)
  top = max(patch.top - disc.rise, -margin)
  bottom = min(patch.top + tiles.height() + disc.rise, rows.size + margin)
  (left, stride) = (patch.left - disc.reach, (tiles.width() + 2 * disc.reach).round_up(block))
  var pixels = List<u8>.filled((bottom - top) * stride + block, 0)
  (start, end) = (max(left, 0), min(patch.left + tiles.width() + disc.reach, source.width))
  tails = runs.tails(rows[max(top, 0)..min(bottom, rows.size)], start)
  for i, tail in tails {
    if tails.get(i + 1) is some(next) { runs.fetch_start(next) }
    edit line = pixels.chunk(i + max(-top, 0), stride)[start - left..end - left]
    runs.unpack(tail, start, edit line)
    flip_all(edit line, flip)
  }

  Window { pixels, left, top, stride }
}

simd fn flip_all(edit pixels: [u8], flip: u8) {
  if flip == 0 { return }
  for edit pixel in pixels { pixel ^= flip }
}

// Widening works on this many pixels at a time, and may leave as many undone at the end.
const block = 64

// Gives each pixel the highest of `count` pixels, which start with it and are `step` apart. A pass
// reads three, so it can triple the number that's covered.
simd fn widen(edit pixels: [u8], count: BoxSide, step: Length) {
  var covered = 1
  while covered < count {
    invariant covered > 0 and covered % 2 == 1
    decreases count - covered

    jump = min(covered, (count - covered) / 2)
    far: Size = jump * step
    var at: Size = 0
    while at + 2 * far + block <= pixels.size {
      var highest = [u8(0); block]
      for k in 0..block {
        highest[k] = max(pixels[at + k], max(pixels[at + far + k], pixels[at + 2 * far + k]))
      }

      for k in 0..block { pixels[at + k] = highest[k] }
      at += block
    }

    covered += 2 * jump
  }
}

// Raises each pixel of the tiles to the window's pixels at some places from it. If the window has
// boxes that are as tall as a tile, those of its first and last rows cover all the rest, so two
// rows tell whether a place can raise anything.
simd fn Window.merge_into(
  self,
  edit grown: [u8],
  tiles: Tiles,
  places: [(Offset, Offset)],
  has_tall_boxes: Bool,
) {
  (stride, width) = (@stride, tiles.width())
  offsets =
    places.map(((x, y)) => (tiles.patch.top + y - @top) * stride + tiles.patch.left + x - @left)
  extent = (tile_height - 1) * stride + tile_width
  for y in 0..tiles.height() by tile_height {
    for x in 0..width by tile_width {
      edit out = grown[y * width + x..][..(tile_height - 1) * width + tile_width]
      var tile = [[u8(0); tile_width]; tile_height], lowest = [u8(0); tile_width]
      for row in 0..tile_height {
        for k in 0..tile_width { tile[row][k] = out[row * width + k] }
      }

      for offset in offsets {
        // What the window doesn't have is off the photo.
        at = y * stride + x + offset
        source = @pixels.slice(at, at + extent) else continue
        if has_tall_boxes {
          raised =
            masks.bitmask_x32(k => max(source[k], source[extent - tile_width + k]) > lowest[k])
          if raised == 0 { continue }
        }

        for row in 0..tile_height {
          for k in 0..tile_width { tile[row][k] = max(tile[row][k], source[row * stride + k]) }
        }

        if has_tall_boxes {
          lowest = copy tile[0]
          for row in 1..tile_height {
            for k in 0..tile_width { lowest[k] = min(lowest[k], tile[row][k]) }
          }

          if masks.bitmask_x32(k => lowest[k] != full) == 0 { break }
        }
      }

      for row in 0..tile_height {
        for k in 0..tile_width { out[row * width + k] = tile[row][k] }
      }
    }
  }
}
