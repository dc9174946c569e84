// Runs a filter in which each pixel depends on those within some radius of it.
//
// Most of a selection is far from any edge, where a filter's result is flat. So the photo is cut
// into bands, the flat stretches of each are written as runs, and only the patches between them are
// worked out pixel by pixel.
import parallel
import ./runs { Coverage, Position, Row, SharedRow, Side }

// A distance in pixels, up to the largest that any filter takes.
pub type Radius = Int where 0 <= it <= 5_000

// The rows that a filter reads.
pub type Source { pub readonly rows: [SharedRow], pub readonly width: Side }
  where 1 <= rows.size <= runs.max_side
  claim every row in @rows { row.width() == @width }

pub fn Source.new(rows: [SharedRow], width: Side) -> Source {
  require 1 <= rows.size <= runs.max_side, rows.all(row => row.width() == width)

  Source { rows, width }
}

pub fn Source.has(self, patch: Patch) -> Bool {
  patch.right <= @width and patch.bottom <= @rows.size
}

// The pixels from (left, top) up to (right, bottom), which aren't included.
pub data Patch { left: Position, top: Position, right: Position, bottom: Position }
  where left < right and top < bottom

pub fn Patch.width(self) -> Side { @right - @left }

pub fn Patch.height(self) -> Side { @bottom - @top }

// Columns whose pixels all have one coverage.
pub data Flat { start: Position, end: Position, coverage: Coverage }

// How the work is cut up. It changes the speed, and never the result. A flat stretch that's shorter
// than `shortest_flat` isn't worth ending a patch for.
pub data Tiling { band_height: Side, patch_width: Side, shortest_flat: Side }

// `find_flats` returns stretches where a band's result is known, from left to right.
// `compute` returns a patch's rows, each of which starts with the run at its left side.
pub inline fn filter(
  width: Side,
  height: Side,
  tiling: Tiling,
  find_flats: pure fn(Patch) -> List<Flat>,
  compute: pure fn(Patch) -> List<Row>,
) -> List<SharedRow> {
  var filtered = List.filled(height, runs.uniform(width, 0))
  filtered.parallel_chunks(tiling.band_height, (top, edit band) => {
    whole = Patch { left: 0, top, right: width, bottom: top + band.size }
    flats = find_flats(whole)
    patches = cut_gaps(flats, whole, tiling)
    computed = parallel.map(patches, patch => compute(patch))
    for y in 0..band.size {
      band[y] = if y > 0 and computed.all(lines => lines[y] == lines[y - 1]) {
        band[y - 1]
      } else {
        Frozen.of(join_row(flats, patches, computed, y))
      }
    }
  })

  filtered
}

// Cuts what's between the flats of a band into patches of about equal width.
fn cut_gaps(flats: [Flat], band: Patch, tiling: Tiling) -> List<Patch> {
  var patches = List<Patch>()
  for i in 0..=flats.size {
    (left, right) = (flats.get(i - 1)?.end else 0, flats.get(i)?.start else band.right)
    if left >= right { continue }
    step = (right - left).ceil_div((right - left).ceil_div(tiling.patch_width))
    for start in left..right by step {
      patches.push(Patch { ..band, left: start, right: min(start + step, right) })
    }
  }

  patches
}

fn join_row(flats: [Flat], patches: [Patch], computed: [List<Row>], y: Size) -> Row {
  require computed.size == patches.size, computed.all(lines => y < lines.size)

  var row = Row(), next: Size = 0
  row.reserve(flats.size + computed.sum(lines => lines[y].runs.size))
  for i, patch in patches {
    while flats.get(next) is some(flat) and flat.start < patch.left {
      row.fill_to(flat.end, flat.coverage)
      next += 1
    }

    row.extend(computed[i][y].runs)
  }

  for flat in flats[next..] { row.fill_to(flat.end, flat.coverage) }
  row
}

// Stretches of columns that might be flat, from left to right. Each has at least `shortest`.
pub type Candidates { pub readonly flats: List<Flat>, shortest: Side, spare: List<Flat> = [] }

pub fn Candidates.whole(width: Side) -> Candidates {
  Candidates { flats: [Flat { start: 0, end: width, coverage: 0 }], shortest: 1 }
}

// The parts of a row's runs that lie in some stretches.
pub fn Candidates.runs_of(row: Row, within: [Flat], shortest: Side) -> Candidates {
  var flats = List<Flat>()
  for stretch in within {
    var start: Position = stretch.start
    for run in row.runs[row.index_at(start)..] {
      end = min(run.end(), stretch.end)
      if end - start >= shortest { flats.push(Flat { start, end, coverage: run.coverage() }) }
      if end == stretch.end { break }
      start = end
    }
  }

  Candidates { flats, shortest }
}

// Leaves out the columns that are within `reach` of a pixel of the row that `spoils` them. It's
// given the pixel's coverage, and then the stretch's.
pub inline fn Candidates.avoid(
  edit self,
  row: Row,
  reach: Radius,
  spoils: fn(Coverage, Coverage) -> Bool,
) {
  for flat in @flats {
    var start = flat.start, index = row.index_at(flat.start - reach), left = row.start_of(index)
    while left < flat.end + reach
        and flat.end - start >= @shortest
        and row.runs.get(index) is some(run) {
      if spoils(run.coverage(), flat.coverage) {
        if left - reach - start >= @shortest {
          @spare.push(Flat { ..flat, start, end: left - reach })
        }

        start = run.end() + reach
      }

      (left, index) = (run.end(), index + 1)
    }

    if flat.end - start >= @shortest { @spare.push(Flat { ..flat, start }) }
  }

  swap(edit @flats, edit @spare)
  @spare.clear()
}
