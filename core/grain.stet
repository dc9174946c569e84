// Takes the grain out of a photo's matches, by giving each pixel the median of the nine around it.
import parallel
import ./runs { Coverage, Side }

// Cuts each coverage of the mask down to the median of the matches around its pixel, if that's
// lower. Beyond the photo's frame, the nearest pixel stands in.
pub fn cut_down(edit mask: [Coverage], matches: [Coverage], width: Side, height: Side) {
  require mask.size == width * height, matches.size == mask.size

  parallel.each_index(height, y => {
    above = matches.chunk(max(y - 1, 0), width)
    below = matches.chunk(min(y + 1, height - 1), width)
    cut_row_down(edit mask.chunk(y, width), above, matches.chunk(y, width), below)
  })
}

simd fn cut_row_down(edit mask: [Coverage], above: [Coverage], row: [Coverage], below: [Coverage]) {
  require mask.size > 0, above.size == mask.size, row.size == mask.size, below.size == mask.size

  // The two ends are done by themselves, so that the loop can be vectorized.
  last = mask.size - 1
  for x in 1..last {
    mask[x] = min(mask[x], median_of_nine(above, row, below, x - 1, x, x + 1))
  }

  mask[0] = min(mask[0], median_of_nine(above, row, below, 0, 0, min(1, last)))
  mask[last] = min(mask[last], median_of_nine(above, row, below, max(last - 1, 0), last, last))
}

// Once each column is sorted, the median is the middle one of three: the highest of the lows, the
// middle of the middles, and the lowest of the highs.
inline fn median_of_nine(
  above: [Coverage],
  row: [Coverage],
  below: [Coverage],
  left: Int,
  x: Int,
  right: Int,
) -> Coverage {
  a = in_order(above[left], row[left], below[left])
  b = in_order(above[x], row[x], below[x])
  c = in_order(above[right], row[right], below[right])
  low = in_order(a.low, b.low, c.low).high
  middle = in_order(a.middle, b.middle, c.middle).middle
  high = in_order(a.high, b.high, c.high).low
  in_order(low, middle, high).middle
}

type Three { low: Coverage, middle: Coverage, high: Coverage }

inline fn in_order(a: Coverage, b: Coverage, c: Coverage) -> Three {
  (low, high) = (min(a, b), max(a, b))
  Three { low: min(low, c), middle: max(low, min(high, c)), high: max(high, c) }
}
