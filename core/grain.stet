// Takes the grain out of a photo's matches, by giving each pixel the median of the nine around it.
import parallel
import ./runs { Coverage, Side }

// Cuts each coverage of the mask down to the median of the matches around its pixel, if that's
// lower. Beyond the photo's frame, the nearest pixel stands in.
pub fn cut_down(edit mask: [Coverage], matches: [Coverage], width: Side, height: Side) {
  require mask.size == width * height, matches.size == mask.size
  claim never panics
  claim every y in 0..height {
    every x in 0..width {
      i = y * width + x
      is_cut_median(mask[i], (old mask)[i], nine_around(matches, width, height, x, y))
    }
  }

  parallel.each_index(height, y => {
    above = matches.chunk(max(y - 1, 0), width)
    below = matches.chunk(min(y + 1, height - 1), width)
    cut_row_down(edit mask.chunk(y, width), above, matches.chunk(y, width), below)
  })
}

simd fn cut_row_down(edit mask: [Coverage], above: [Coverage], row: [Coverage], below: [Coverage]) {
  require mask.size > 0, above.size == mask.size, row.size == mask.size, below.size == mask.size
  claim every x in 0..mask.size {
    nine = nine_in(above, row, below, max(x - 1, 0), x, min(x + 1, mask.size - 1))
    is_cut_median(mask[x], (old mask)[x], nine)
  }

  // The two ends are done by themselves, so that the loop can be vectorized.
  last = mask.size - 1
  for x in 1..last {
    mask[x] = min(mask[x], median_of_nine(above, row, below, x - 1, x, x + 1))
  }

  mask[0] = min(mask[0], median_of_nine(above, row, below, 0, 0, min(1, last)))
  mask[last] = min(mask[last], median_of_nine(above, row, below, max(last - 1, 0), last, last))
}

// Once each column is sorted, the median is the middle one of three: the highest of the lows, the
// middle of the middles, and the lowest of the highs.
inline fn median_of_nine(
  above: [Coverage],
  row: [Coverage],
  below: [Coverage],
  left: Int,
  x: Int,
  right: Int,
) -> Coverage {
  claim nine_in(above, row, below, left, x, right).has_median(result)

  a = in_order(above[left], row[left], below[left])
  b = in_order(above[x], row[x], below[x])
  c = in_order(above[right], row[right], below[right])
  low = in_order(a.low, b.low, c.low).high
  middle = in_order(a.middle, b.middle, c.middle).middle
  high = in_order(a.high, b.high, c.high).low
  in_order(low, middle, high).middle
}

type Three { low: Coverage, middle: Coverage, high: Coverage }

inline fn in_order(a: Coverage, b: Coverage, c: Coverage) -> Three {
  (low, high) = (min(a, b), max(a, b))
  Three { low: min(low, c), middle: max(low, min(high, c)), high: max(high, c) }
}

// The claims above are written in terms of these definitions, which are never compiled.

// The matches of a pixel and its eight neighbors.
pub spec data Nine { above: [Coverage; 3], row: [Coverage; 3], below: [Coverage; 3] }

spec fn Nine.has_median(self, median: Int) -> Bool {
  @count_in(median, 255) >= 5 and @count_in(0, median) >= 5
}

// Whether a coverage is the lower of a limit and the median.
pub spec fn is_cut_median(coverage: Int, limit: Int, nine: Nine) -> Bool {
  (coverage < limit and nine.has_median(coverage))
    or (coverage == limit and nine.count_in(limit, 255) >= 5)
}

spec fn Nine.count_in(self, low: Int, high: Int) -> Int {
  count_in(@above, low, high) + count_in(@row, low, high) + count_in(@below, low, high)
}

spec fn count_in(three: [Coverage; 3], low: Int, high: Int) -> Int {
  Int(low <= three[0] <= high) + Int(low <= three[1] <= high) + Int(low <= three[2] <= high)
}

spec fn nine_around(matches: [Coverage], width: Int, height: Int, x: Int, y: Int) -> Nine {
  (left, right) = (max(x - 1, 0), min(x + 1, width - 1))
  (above, row, below) = (max(y - 1, 0) * width, y * width, min(y + 1, height - 1) * width)
  Nine {
    above: three_of(matches, above + left, above + x, above + right),
    row: three_of(matches, row + left, row + x, row + right),
    below: three_of(matches, below + left, below + x, below + right),
  }
}

spec fn nine_in(
  above: [Coverage],
  row: [Coverage],
  below: [Coverage],
  left: Int,
  x: Int,
  right: Int,
) -> Nine {
  Nine {
    above: three_of(above, left, x, right),
    row: three_of(row, left, x, right),
    below: three_of(below, left, x, right),
  }
}

spec fn three_of(matches: [Coverage], a: Int, b: Int, c: Int) -> [Coverage; 3] {
  [matches.get(a) else 0, matches.get(b) else 0, matches.get(c) else 0]
}
