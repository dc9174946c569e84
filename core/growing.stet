// Grows a selection: each pixel takes the strongest coverage in the disc around it.
//
// A disc is a stack of chords. An output row starts as the source row, which has the longest chord.
// It's then spread sideways a little at a time, and each pair of rows above and below joins in when
// the spreading that's left is as much as their chord needs. So a pixel takes about `radius` steps,
// and not the disc's area.
import ./patches { Patch, Radius, Tiling }
import ./runs { Coverage, Row, Side }

// Lines are worked on in whole vectors of this many pixels, so each has that much room to spare.
const block = 32

// Spreads a line by `spread` pixels each way, and then merges in the rows that are `rise` away.
type Step { spread: Size, rise: Size }

pub fn grow(rows: [Row], width: Side, radius: Radius, tiling: Tiling) -> List<Row> {
  reach = min(radius, width - 1)
  steps = plan(radius, reach, min(radius, rows.size - 1))
  patches.filter(rows, width, radius, tiling, (patch, edit band) => {
    first = max(patch.top - radius, 0)
    nearby = rows[first..min(patch.bottom + radius, rows.size)]
    stride = patch.width() + 2 * reach + block
    window = unpack(nearby, width, patch.left - reach, stride)
    var line = List<Coverage>.filled(stride, 0), next = List<Coverage>.filled(stride, 0)
    for i, edit row in band {
      y = patch.top + i - first
      line.copy_from(window.chunk(y, stride))

      // Spreading drops pixels from both ends, so the line starts `spread` into the window.
      var spread = 0
      for step in steps {
        spread += step.spread
        size = (patch.width() + 2 * (reach - spread)).round_up(block)
        above = window[max(y - step.rise, 0) * stride + spread..]
        below = window[min(y + step.rise, nearby.size - 1) * stride + spread..]
        take_step(line, step.spread, above, below, edit next[..size])
        swap(edit line, edit next)
      }

      row.extend(line[..patch.width()])
    }
  })
}

// The steps for a disc that's cropped to `reach` pixels on each side and `rise` above and below.
fn plan(radius: Radius, reach: Size, rise: Size) -> List<Step> {
  var steps = List<Step>(), chord = reach
  for dy in 1..=rise {
    shorter = min((radius * radius - dy * dy).isqrt(), reach)
    add_steps(edit steps, chord - shorter, dy)
    chord = shorter
  }

  add_steps(edit steps, chord, 0)
  steps
}

// A step reads three pixels, so it would leave gaps if it went farther than the width that earlier
// steps have filled. That triples each time. A rise of 0 merges the middle row, which adds nothing.
fn add_steps(edit steps: List<Step>, spread: Size, rise: Size) {
  var left = spread, filled = 1
  while left > filled {
    steps.push(Step { spread: filled, rise: 0 })
    left -= filled
    filled *= 3
  }

  steps.push(Step { spread: left, rise })
}

// Returns `stride` pixels of each row, from column `left`. Those off the photo aren't selected.
fn unpack(rows: [Row], width: Side, left: Int, stride: Size) -> List<Coverage> {
  var window = List<Coverage>.filled(rows.size * stride, 0)
  (start, end) = (max(left, 0), min(left + stride, width))
  for y, row in rows {
    row.unpack(start, edit window.chunk(y, stride)[start - left..end - left])
  }

  window
}

simd fn take_step(
  line: [Coverage],
  spread: Size,
  above: [Coverage],
  below: [Coverage],
  edit next: [Coverage],
) {
  require line.size >= next.size + 2 * spread, above.size >= next.size, below.size >= next.size

  var at: Size = 0
  while at + block <= next.size {
    var strongest = [u8(0); block]
    for k in 0..block {
      sideways = max(line[at + k], max(line[at + k + spread], line[at + k + 2 * spread]))
      strongest[k] = max(sideways, max(above[at + k], below[at + k]))
    }

    for k in 0..block { next[at + k] = strongest[k] }
    at += block
  }
}
