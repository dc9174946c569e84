// Mixes an adjustment into a row of a photo, as strongly as each pixel is selected.
import masks
import ./runs { Coverage, Position, Row, Run, full }
import ./sizes { Channels }

// The value of one channel of a pixel.
pub trait Sample: Plain {
  // The value that's `coverage` 255ths of the way from this one to `adjusted`.
  toward(self, adjusted: Self, coverage: Coverage) -> Self uses nothing
}

pub u8 is Sample {
  fn toward(self, adjusted: u8, coverage: Coverage) -> u8 {
    claim is_nearest_mix(result, self, adjusted, coverage)

    u8((u16(self) * u16(full - coverage) + u16(adjusted) * u16(coverage) + 127) / 255)
  }
}

pub u16 is Sample {
  fn toward(self, adjusted: u16, coverage: Coverage) -> u16 {
    claim is_nearest_mix(result, self, adjusted, coverage)

    // Vectors can't divide 32 bits cheaply. For sums this small, the shifts divide `sum - 1`
    // by 255.
    sum = i32(self) * 255 + (i32(adjusted) - i32(self)) * i32(coverage) + 128
    u16((sum + ((sum + (sum >> 8)) >> 8)) >> 8)
  }
}

// Whether a sample is less than half a step from the exact mix.
spec fn is_nearest_mix(sample: Int, original: Int, adjusted: Int, coverage: Int) -> Bool {
  -127 <= 255 * sample - (original * (255 - coverage) + adjusted * coverage) <= 127
}

pub F32 is Sample {
  fn toward(self, adjusted: F32, coverage: Coverage) -> F32 {
    (difference, share) = (adjusted - self, F32(coverage) / 255.0)

    // The first form keeps a sample that wasn't changed. But it would turn an infinity into a NaN,
    // and overflow between huge values of opposite signs.
    if difference.abs() <= F32.max_value() {
      self + difference * share
    } else {
      self * (1.0 - share) + adjusted * share
    }
  }
}

// Has `change` adjust each stretch of selected pixels in place, given its first column. Pixels that
// are only partly selected are saved first, and mixed back in afterward. `upcoming` is the next
// row, which is only fetched.
pub simd fn adjust_row<S: Sample>(
  row: Row,
  upcoming: [Run],
  edit samples: [S],
  channels: Channels,
  change: pure fn(Int, edit [S]),
) {
  require row.width() > 0, samples.size == row.width() * channels
  claim every i in 0..samples.size {
    if row.coverage_at(i / channels) == 0 { identical(samples[i], (old samples)[i]) }
  } by {
    prove runs.is_in_run(row.runs, row.index_at(i / channels), 0, channels, i)
  }

  edges = soft_edges(row)
  var originals = List<S>()
  originals.reserve_exact(edges.sum(edge => edge.width()) * channels)
  for _done, edge in edges {
    invariant originals.size == edges[.._done].sum(each => each.width()) * channels

    originals.extend(samples[edge.left * channels..edge.right * channels])
  }

  change_selected(row, edit samples, channels, change)

  var coverages = List<Coverage>(), done: Size = 0
  for _index, edge in edges {
    invariant done == edges[.._index].sum(each => each.width()) * channels
    invariant spares(row, channels, old samples, samples)

    prove edges[.._index].sum(each => each.width()) + edge.width()
      <= edges.sum(each => each.width())
    size = edge.width() * channels
    coverages.grow_to(size, 0)
    runs.unpack_channels(row.runs[edge.first..], edge.left, channels, edit coverages[..size])
    proof coverages_line_up(row, edge.first, channels, coverages[..size])
    mix_back(
      edit samples[edge.left * channels..][..size],
      originals[done..done + size],
      coverages[..size],
      samples.size,
      upcoming[min(edge.first, upcoming.size)..],
    )
    done += size
  }
}

// Passes `change` what's between the unselected runs.
inline fn change_selected<S: Sample>(
  row: Row,
  edit samples: [S],
  channels: Channels,
  change: pure fn(Int, edit [S]),
) {
  require row.width() > 0, samples.size == row.width() * channels
  claim spares(row, channels, old samples, samples)

  each_stretch(
    row,
    (_, run) => run.coverage() == 0,
    (first, end) => {
      (left, right) = (row.start_of(first), row.start_of(end))
      prove every r in first..end { row.runs[r].coverage() != 0 }
      proof stretch_is_apart(row, first, end, channels)
      change(left, edit samples[left * channels..right * channels])
    },
  )
}

// Whether the samples of each unselected run are the same in both rows.
spec fn spares<S: Exact>(row: Row, channels: Int, before: [S], after: [S]) -> Bool {
  after.size == before.size and every r in 0..row.runs.size {
    every i in 0..after.size {
      if row.runs[r].coverage() == 0 and runs.is_in_run(row.runs, r, 0, channels, i) {
        identical(after[i], before[i])
      }
    }
  }
}

// The samples of some runs belong to no other run.
proof fn stretch_is_apart(row: Row, first: Size, end: Size, channels: Channels) {
  require first < end <= row.runs.size
  claim every r in 0..row.runs.size {
    every i in row.start_of(first) * channels..row.start_of(end) * channels {
      if runs.is_in_run(row.runs, r, 0, channels, i) { first <= r < end }
    }
  }
}

// Coverages that are spread from any run on line up with the whole row's samples.
proof fn coverages_line_up(row: Row, first: Size, channels: Channels, coverages: [Coverage]) {
  require first < row.runs.size
  require runs.is_spread(
    row.runs[first..],
    row.start_of(first),
    channels,
    coverages,
    coverages.size,
  )

  spec start = row.start_of(first) * channels
  claim every r in 0..row.runs.size {
    every i in start..start + coverages.size {
      if runs.is_in_run(row.runs, r, 0, channels, i) {
        coverages[i - start] == row.runs[r].coverage()
      }
    }
  }
}

// The pixels from `left` up to `right`, which start with the run `first`.
type SoftEdge { first: Size, left: Position, right: Position } where left < right

fn SoftEdge.width(self) -> Size { @right - @left }

// A run that's shorter than this isn't worth ending an edge for.
const shortest_flat = 48

// Returns what's between the long runs that are fully selected or unselected.
inline fn soft_edges(row: Row) -> List<SoftEdge> {
  require row.width() > 0
  claim result.sum(edge => edge.width()) <= row.width()
  claim every edge in result {
    edge.first < row.runs.size
      and edge.left == row.start_of(edge.first)
      and edge.left < edge.right <= row.width()
  }

  var edges = List<SoftEdge>()
  each_stretch(
    row,
    (start, run) => (run.end() - start >= shortest_flat) & is_hard(run.coverage()),
    (first, end) => {
      invariant 0 <= first <= row.runs.size
        and edges.sum(edge => edge.width()) <= row.start_of(first)

      edges.push(SoftEdge { first, left: row.start_of(first), right: row.start_of(end) })
    },
  )

  edges
}

inline fn is_hard(coverage: Coverage) -> Bool { (coverage == 0) | (coverage == full) }

// Visits each stretch of runs that's between gaps, as the index of its first run and the one after
// its last. `is_gap` is given a run's first column too.
inline fn each_stretch(row: Row, is_gap: fn(Position, Run) -> Bool, visit: fn(Int, Int)) {
  require row.runs.size > 0

  all = row.runs[..]
  var first: Size = Int(is_gap(0, all[0])), at: Size = 1
  while at + 32 <= all.size {
    invariant first <= at <= all.size
    invariant every r in first..at { not is_gap(row.start_of(r), all[r]) }

    all.prefetch(at + 512)
    all.prefetch(at + 528)
    var gaps: u64 = masks.bitmask_x32(k => is_gap(all[at + k - 1].end(), all[at + k]))
    while gaps != 0 {
      invariant first <= at + 32
      invariant every k in 0..64 {
        if has_bit(gaps, k) { k < 32 and first <= at + k }
      }

      invariant every r in first..at + 32 {
        has_bit(gaps, r - at) or not is_gap(row.start_of(r), all[r])
      }

      gap = at + masks.first_set_bit(gaps)
      if first < gap { visit(first, gap) }
      (first, gaps) = (gap + 1, masks.clear_first_set_bit(gaps))
    }

    at += 32
  }

  for i in at..all.size {
    invariant first <= i
    invariant every r in first..i { not is_gap(row.start_of(r), all[r]) }

    if not is_gap(all[i - 1].end(), all[i]) { continue }
    if first < i { visit(first, i) }
    first = i + 1
  }

  if first < all.size { visit(first, all.size) }
}

// Mixing leaves memory idle, so meanwhile it fetches the next row's samples, which are `ahead` of
// these, and its `upcoming` runs.
inline fn mix_back<S: Sample>(
  edit samples: [S],
  originals: [S],
  coverages: [Coverage],
  ahead: Size,
  upcoming: [Run],
) {
  require originals.size == samples.size, coverages.size == samples.size
  claim every i in 0..samples.size {
    if coverages[i] == 0 { identical(samples[i], (old samples)[i]) }
  }

  var at: Size = 0
  while at + 256 <= samples.size {
    for line in 0..8 { samples.prefetch(at + ahead + 32 * line) }
    for line in 0..4 { upcoming.prefetch(at / 4 + 16 * line) }
    for i in at..at + 256 { samples[i] = mixed(originals[i], samples[i], coverages[i]) }
    at += 256
  }

  for i in at..samples.size { samples[i] = mixed(originals[i], samples[i], coverages[i]) }
}

// An unselected sample wasn't adjusted, so it's kept just as a fully selected one is.
inline fn mixed<S: Sample>(original: S, adjusted: S, coverage: Coverage) -> S {
  if is_hard(coverage) { adjusted } else { original.toward(adjusted, coverage) }
}
