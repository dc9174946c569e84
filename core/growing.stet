// Grows a selection: each pixel takes the strongest coverage in the disc around it.
//
// A disc is a stack of chords. An output row starts as the source row, which has the longest chord.
// It's then spread sideways a little at a time, and each pair of rows above and below joins in when
// the spreading that's left is as much as their chord needs. So a pixel takes about `radius` steps,
// and not the disc's area.
import parallel
import ./patches { Flat, Patch, Radius, Tiling }
import ./runs { Coverage, Row, Side, full, SharedRow }

// Lines are worked on in whole vectors of this many pixels, so each has that much room to spare.
const block = 32

// Spreads a line by `spread` pixels each way, and then merges in the rows that are `rise` away.
type Step { spread: Size, rise: Size }

// Low bands leave narrow patches. Each patch costs as much as another radius of width would.
pub fn best_tiling(radius: Radius) -> Tiling {
  Tiling { band_height: 64, patch_width: max(2048, 8 * radius), shortest_flat: max(32, radius) }
}

pub fn grow(rows: [SharedRow], width: Side, radius: Radius, tiling: Tiling) -> List<SharedRow> {
  steps = plan(radius, min(radius, width - 1), min(radius, rows.size - 1))
  shortest = min(tiling.shortest_flat, width)
  extremes = parallel.map(rows, row => row.extremes())
  patches.filter(
    width,
    rows.size,
    tiling,
    (top, bottom) => flat_stretches(rows, extremes, width, radius, top, bottom, shortest),
    (patch, edit band) => grow_patch(rows, width, radius, steps, patch, edit band),
  )
}

// How far a disc reaches to each side, in the row that's `rise` from its middle.
fn half_chord(radius: Radius, rise: Size) -> Size { (radius * radius - rise * rise).isqrt() }

// Of the coverages near a band, the strongest wins wherever it reaches all of the band's rows, and
// the weakest stays wherever nothing else reaches any of them.
fn flat_stretches(
  rows: [SharedRow],
  extremes: [(Coverage, Coverage)],
  width: Side,
  radius: Radius,
  top: Size,
  bottom: Size,
  shortest: Side,
) -> List<Flat> {
  (first, end) = (max(top - radius, 0), min(bottom + radius, rows.size))
  var weakest = full, strongest: Coverage = 0
  for (least, most) in extremes[first..end] {
    (weakest, strongest) = (min(weakest, least), max(strongest, most))
  }

  if weakest == strongest { return [Flat { start: 0, end: width, coverage: weakest }] }

  var won = List<i32>.filled(width + 1, 0), reached = List<i32>.filled(width + 1, 0)
  for y in first..end {
    (nearest, farthest) = (max(max(top - y, y - (bottom - 1)), 0), max(y - top, bottom - 1 - y))
    mark(rows[y], weakest + 1, half_chord(radius, nearest), edit reached)
    if farthest <= radius {
      mark(rows[y], strongest, half_chord(radius, farthest), edit won)
    }
  }

  var flats = List<Flat>(), won_count = 0, reached_count = 0
  for x in 0..width {
    (won_count, reached_count) = (won_count + won[x], reached_count + reached[x])
    if won_count == 0 and reached_count > 0 { continue }
    coverage = if won_count > 0 { strongest } else { weakest }
    if edit flats.last() is some(last) and last.end == x and last.coverage == coverage {
      last.end += 1
    } else {
      flats.push(Flat { start: x, end: x + 1, coverage })
    }
  }

  flats.filter(flat => flat.end - flat.start >= shortest)
}

// Marks the columns within `reach` of a pixel that has at least some coverage. Each stretch of them
// adds 1 where it starts, and takes 1 away where it ends.
fn mark(row: Row, least: Coverage, reach: Size, edit changes: [i32]) {
  var next: Size = 0
  while row.runs[next..].find_where(run => run.coverage() >= least) is some(skipped) {
    first = next + skipped
    next = first
      + (row.runs[first..].find_where(run => run.coverage() < least) else { row.runs.size - first })
    changes[max(row.start_of(first) - reach, 0)] += 1
    changes[min(row.start_of(next) + reach, changes.size - 1)] -= 1
  }
}

fn grow_patch(
  rows: [SharedRow],
  width: Side,
  radius: Radius,
  steps: [Step],
  patch: Patch,
  edit band: [Row],
) {
  reach = min(radius, width - 1)
  first = max(patch.top - radius, 0)
  nearby = rows[first..min(patch.bottom + radius, rows.size)]
  stride = patch.width() + 2 * reach + block
  window = unpack(nearby, width, patch.left - reach, stride)
  var line = List<Coverage>.filled(stride, 0), next = List<Coverage>.filled(stride, 0)
  var packer = runs.Packer()
  for i, edit row in band {
    y = patch.top + i - first
    line.copy_from(window.chunk(y, stride))

    // Spreading drops pixels from both ends, so the line starts `spread` into the window.
    var spread = 0
    for step in steps {
      spread += step.spread
      size = (patch.width() + 2 * (reach - spread)).round_up(block)
      above = window[max(y - step.rise, 0) * stride + spread..]
      below = window[min(y + step.rise, nearby.size - 1) * stride + spread..]
      take_step(line, step.spread, above, below, edit next[..size])
      swap(edit line, edit next)
    }

    row.extend(packer.pack(patch.left, line[..patch.width()]))
  }
}

// The steps for a disc that's cropped to `reach` pixels on each side and `rise` above and below.
fn plan(radius: Radius, reach: Size, rise: Size) -> List<Step> {
  var steps = List<Step>(), chord = reach
  for dy in 1..=rise {
    shorter = min(half_chord(radius, dy), reach)
    add_steps(edit steps, chord - shorter, dy)
    chord = shorter
  }

  add_steps(edit steps, chord, 0)
  steps
}

// A step reads three pixels, so it would leave gaps if it went farther than the width that earlier
// steps have filled. That triples each time. A rise of 0 merges the middle row, which adds nothing.
fn add_steps(edit steps: List<Step>, spread: Size, rise: Size) {
  var left = spread, filled = 1
  while left > filled {
    steps.push(Step { spread: filled, rise: 0 })
    left -= filled
    filled *= 3
  }

  steps.push(Step { spread: left, rise })
}

// Returns `stride` pixels of each row, from column `left`. Those off the photo aren't selected.
fn unpack(rows: [SharedRow], width: Side, left: Int, stride: Size) -> List<Coverage> {
  var window = List<Coverage>.filled(rows.size * stride, 0)
  (start, end) = (max(left, 0), min(left + stride, width))
  for y, row in rows {
    row.unpack(start, edit window.chunk(y, stride)[start - left..end - left])
  }

  window
}

simd fn take_step(
  line: [Coverage],
  spread: Size,
  above: [Coverage],
  below: [Coverage],
  edit next: [Coverage],
) {
  require line.size >= next.size + 2 * spread, above.size >= next.size, below.size >= next.size

  var at: Size = 0
  while at + block <= next.size {
    var strongest = [u8(0); block]
    for k in 0..block {
      sideways = max(line[at + k], max(line[at + k + spread], line[at + k + 2 * spread]))
      strongest[k] = max(sideways, max(above[at + k], below[at + k]))
    }

    for k in 0..block { next[at + k] = strongest[k] }
    at += block
  }
}
