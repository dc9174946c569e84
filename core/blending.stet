// Mixes an adjustment into a row of a photo, as strongly as each pixel is selected.
import masks
import ./runs { Coverage, Position, Row, Run, full }
import ./sizes { Channels }

// The value of one channel of a pixel.
pub trait Sample: Plain {
  // The value that's `coverage` 255ths of the way from this one to `adjusted`.
  toward(self, adjusted: Self, coverage: Coverage) -> Self uses nothing
}

pub u8 is Sample {
  fn toward(self, adjusted: u8, coverage: Coverage) -> u8 {
    u8((u16(self) * u16(full - coverage) + u16(adjusted) * u16(coverage) + 127) / 255)
  }
}

pub u16 is Sample {
  fn toward(self, adjusted: u16, coverage: Coverage) -> u16 {
    // Vectors can't divide 32 bits cheaply. For sums this small, the shifts divide `sum - 1`
    // by 255.
    sum = i32(self) * 255 + (i32(adjusted) - i32(self)) * i32(coverage) + 128
    u16((sum + ((sum + (sum >> 8)) >> 8)) >> 8)
  }
}

pub F32 is Sample {
  fn toward(self, adjusted: F32, coverage: Coverage) -> F32 {
    (difference, share) = (adjusted - self, F32(coverage) / 255.0)

    // The first form keeps a sample that wasn't changed. But it would turn an infinity into a NaN,
    // and overflow between huge values of opposite signs.
    if difference.abs() <= F32.max_value() {
      self + difference * share
    } else {
      self * (1.0 - share) + adjusted * share
    }
  }
}

// Has `change` adjust each stretch of selected pixels in place, given its first column. Pixels that
// are only partly selected are saved first, and mixed back in afterward. `upcoming` is the next
// row, which is only fetched.
pub simd fn adjust_row<S: Sample>(
  row: Row,
  upcoming: [Run],
  edit samples: [S],
  channels: Channels,
  change: pure fn(Int, edit [S]),
) {
  require samples.size == row.width() * channels
  tested claim every i in 0..samples.size {
    if row.coverage_at(i / channels) == 0 { identical(samples[i], (old samples)[i]) }
  }

  edges = soft_edges(row)
  var originals = List<S>()
  originals.reserve_exact(edges.sum(edge => edge.right - edge.left) * channels)
  for edge in edges {
    originals.extend(samples[edge.left * channels..edge.right * channels])
  }

  var left: Size = 0
  each_run_where(
    row.runs,
    (_, run) => run.coverage() == 0,
    index => {
      right = row.start_of(index)
      if left < right {
        change(left, edit samples[left * channels..right * channels])
      }

      left = row.runs[index].end()
    },
  )

  if left < row.width() { change(left, edit samples[left * channels..]) }

  var coverages = List<Coverage>(), done: Size = 0
  for edge in edges {
    size = (edge.right - edge.left) * channels
    coverages.grow_to(size, 0)
    runs.spread<32>(row.runs[edge.first..], edge.left, channels, edit coverages[..size])
    mix_back(
      edit samples[edge.left * channels..][..size],
      originals[done..done + size],
      coverages[..size],
      samples.size,
      upcoming[min(edge.first, upcoming.size)..],
    )
    done += size
  }
}

// The pixels from `left` up to `right`, which start with the run `first`.
type Edge { first: Size, left: Size, right: Size }

// A run that's shorter than this isn't worth ending an edge for.
const shortest_flat = 48

// Returns what's between the long runs that are fully selected or unselected.
inline fn soft_edges(row: Row) -> List<Edge> {
  var edges = List<Edge>(), first: Size = 0
  each_run_where(
    row.runs,
    (start, run) => (run.end() - start >= shortest_flat) & is_hard(run.coverage()),
    index => {
      if first < index {
        edges.push(Edge { first, left: row.start_of(first), right: row.start_of(index) })
      }

      first = index + 1
    },
  )

  if first < row.runs.size {
    edges.push(Edge { first, left: row.start_of(first), right: row.width() })
  }

  edges
}

inline fn is_hard(coverage: Coverage) -> Bool { (coverage == 0) | (coverage == full) }

// Visits the index of each run that passes a test, which is also given the run's first column.
inline fn each_run_where(all: [Run], test: fn(Position, Run) -> Bool, visit: fn(Size)) {
  if test(0, all[0]) { visit(0) }
  var at: Size = 1
  while at + 32 <= all.size {
    all.prefetch(at + 512)
    all.prefetch(at + 528)
    var passed = masks.bitmask_x32(k => test(all[at + k - 1].end(), all[at + k]))
    while passed != 0 {
      visit(at + passed.trailing_zeros())
      passed &= passed - 1
    }

    at += 32
  }

  for i in at..all.size {
    if test(all[i - 1].end(), all[i]) { visit(i) }
  }
}

// Mixing leaves memory idle, so meanwhile it fetches the next row's samples, which are `ahead` of
// these, and its `upcoming` runs.
inline fn mix_back<S: Sample>(
  edit samples: [S],
  originals: [S],
  coverages: [Coverage],
  ahead: Size,
  upcoming: [Run],
) {
  require originals.size == samples.size, coverages.size == samples.size

  var at: Size = 0
  while at + 256 <= samples.size {
    for line in 0..8 { samples.prefetch(at + ahead + 32 * line) }
    for line in 0..4 { upcoming.prefetch(at / 4 + 16 * line) }
    for i in at..at + 256 { samples[i] = mixed(originals[i], samples[i], coverages[i]) }
    at += 256
  }

  for i in at..samples.size { samples[i] = mixed(originals[i], samples[i], coverages[i]) }
}

// An unselected sample wasn't adjusted, so it's kept just as a fully selected one is.
inline fn mixed<S: Sample>(original: S, adjusted: S, coverage: Coverage) -> S {
  if is_hard(coverage) { adjusted } else { original.toward(adjusted, coverage) }
}
