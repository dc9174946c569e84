// One row of a selection, kept as runs of pixels that have the same coverage.
part runs/combining, runs/packing, runs/spreading

must only panic explicitly

import masks
import ./lanes
import ./sizes { Channels }

// How strongly a pixel is selected, from 0 (not at all) to `full`.
pub type Coverage = u8

pub const full: Coverage = 255

// A run has 24 bits for its position.
pub const max_side = (1 << 24) - 1

// The width or height of a photo, in pixels.
pub type Side = Int where 1 <= it <= max_side

// A line between pixels. Pixel n lies between lines n and n + 1.
pub type Position = Int where 0 <= it <= max_side

// A soft edge has a run for each pixel, so a run is packed into four bytes. It starts where the one
// before it ends.
pub type Run { bits: u32 }

pub Run is Equal

fn Run.new(end: Position, coverage: Coverage) -> Run {
  claim result.end() == end and result.coverage() == coverage

  Run { bits: u32(end * 256 + coverage) }
}

// The column just after the run's last pixel.
pub fn Run.end(self) -> Position { Int(@bits / 256) }

pub fn Run.coverage(self) -> Coverage { u8(@bits % 256) }

// The runs cover the whole row, including what isn't selected. None is empty and neighbors differ,
// so there's only one way to write a row, and == compares pixels.
pub type Row { pub readonly runs: List<Run> }
  claim every run in @runs { run.end() > 0 }
  claim every i in 0..@runs.size {
    every j in 0..i { @runs[j].end() < @runs[i].end() }
  }
  claim every i in 1..@runs.size { @runs[i - 1].coverage() != @runs[i].coverage() }

pub Row is Equal

// An edit leaves most rows as they were, so selections share them.
pub type SharedRow = Frozen<Row>

// A row with no pixels yet, which is built from left to right.
pub fn Row.new() -> Row { Row { runs: [] } }

pub fn uniform(width: Side, coverage: Coverage) -> SharedRow {
  claim result.width() == width

  Frozen.of(Row { runs: [Run(width, coverage)] })
}

pub fn Row.width(self) -> Position { @runs.last()?.end() else 0 }

// The first column of a run. An index just past the last run gives the row's width.
pub fn Row.start_of(self, index: Size) -> Position {
  require index <= @runs.size

  if index == 0 { 0 } else { @runs[index - 1].end() }
}

// Adds pixels of one coverage until the row is `end` wide.
pub inline fn Row.fill_to(edit self, end: Position, coverage: Coverage) {
  require end >= @width()
  claim @width() == end
  claim if end > old @width() { @runs[@runs.size - 1].coverage() == coverage }
  claim every x in 0..end {
    @coverage_at(x) == if x < old @width() { (old self).coverage_at(x) } else { coverage }
  }

  if end == @width() { return }
  if edit @runs.last() is some(last) and last.coverage() == coverage {
    last = Run(end, coverage)
  } else {
    @runs.push(Run(end, coverage))
  }
}

// Adds runs that go on from the row's end.
internal inline fn Row.extend(edit self, more: [Run]) {
  require more.size > 0, more[0].end() > @width()
  proved require every i in 1..more.size {
    more[i - 1].end() < more[i].end() and more[i - 1].coverage() != more[i].coverage()
  }

  claim @width() == more[more.size - 1].end()
  claim every x in 0..old @width() { @coverage_at(x) == (old self).coverage_at(x) }
  claim every r in 0..more.size {
    every x in old @width()..@width() {
      if x < more[r].end() and (r == 0 or more[r - 1].end() <= x) {
        @coverage_at(x) == more[r].coverage()
      }
    }
  }

  @fill_to(more[0].end(), more[0].coverage())
  @runs.extend(more[1..])
}

pub fn Row.reserve(edit self, run_count: Size) { @runs.reserve_exact(run_count) }

// The index of the run that has pixel x, or the number of runs if x is past the row's end.
pub fn Row.index_at(self, x: Int) -> Size {
  claim result <= @runs.size
  claim every i in 0..@runs.size { (@runs[i].end() <= x) == (i < result) }

  @runs.partition_point(run => run.end() <= x)
}

pub fn Row.coverage_at(self, x: Position) -> Coverage {
  require x < @width()

  @runs[@index_at(x)].coverage()
}

// The weakest and the strongest coverage in the row.
pub simd fn Row.extremes(self) -> (Coverage, Coverage) {
  claim every x in 0..@width() { result.0 <= @coverage_at(x) <= result.1 }
  claim result.1 == 0 or any x in 0..@width() { @coverage_at(x) == result.1 }

  var weakest = full, strongest: Coverage = 0
  for run in @runs {
    (weakest, strongest) = (min(weakest, run.coverage()), max(strongest, run.coverage()))
  }

  (weakest, strongest)
}

// Returns each row's runs, from the one that has pixel x. A search waits for memory at each step,
// so this takes a step in each of many rows at once.
internal fn tails(rows: [SharedRow], x: Position) -> List<[Run]> {
  proved require every row in rows { x < row.width() }
  claim result.size == rows.size
  claim every y, row in rows { result[y] == row.runs[row.index_at(x)..] }

  var found = rows.map(row => row.runs[..]), first: Size = 0
  if x == 0 { return found }
  while first < found.size {
    invariant found.size == rows.size
    invariant every y, row in rows {
      found[y] == row.runs[if y < first { row.index_at(x) } else { 0 }..]
    }

    edit searches = found[first..min(first + 32, found.size)]
    var counts = [0; 32], most = 0
    for i, search in searches { (counts[i], most) = (search.size, max(most, search.size)) }
    while most > 1 {
      invariant every k, search in searches {
        rows[first + k].is_narrowed(x, search, counts[k], most)
      }

      for i, edit search in searches {
        step = counts[i] / 2
        search = search[step * Int(search[max(step - 1, 0)].end() <= x)..]
        counts[i] -= step
      }

      most -= most / 2
    }

    first += 32
  }

  found
}

// Whether these are the row's last runs, and pixel x is in the first `count` of them.
spec fn Row.is_narrowed(self, x: Position, tail: [Run], count: Int, most: Int) -> Bool {
  skipped = @runs.size - tail.size
  0 <= skipped <= @index_at(x) < skipped + count
    and count <= min(tail.size, most)
    and tail == @runs[skipped..]
}

// Asks for the first few runs from memory.
pub inline fn fetch_start(runs: [Run]) {
  for at in 0..min(runs.size, 256) by 16 { runs.prefetch(at) }
}

pub simd fn Row.inverted(self) -> Row {
  claim result.width() == @width()
  claim every x in 0..@width() { result.coverage_at(x) == 255 - @coverage_at(x) }

  Row { runs: @runs.map(run => Run(run.end(), full - run.coverage())) }
}

pub proof fn pixels_decide_equality(a: Row, b: Row) {
  require a.width() == b.width(), every x in 0..a.width() { a.coverage_at(x) == b.coverage_at(x) }
  claim a == b

  first_runs_agree(a, b, min(a.runs.size, b.runs.size))
}

proof fn first_runs_agree(a: Row, b: Row, count: Size) {
  require a.width() == b.width(), every x in 0..a.width() { a.coverage_at(x) == b.coverage_at(x) }
  require count <= a.runs.size, count <= b.runs.size
  claim every i in 0..count { a.runs[i] == b.runs[i] }

  if count > 0 {
    first_runs_agree(a, b, count - 1)

    // Where the shorter of the two runs ends, the coverage changes, so the other ends there too.
    end = min(a.runs[count - 1].end(), b.runs[count - 1].end())
    prove a.index_at(end - 1) == count - 1 and b.index_at(end - 1) == count - 1
    prove end == a.width() or a.coverage_at(end) == b.coverage_at(end)
  }
}
