// One row of a selection, kept as runs of pixels that have the same coverage.

// How strongly a pixel is selected, from 0 (not at all) to `full`.
pub type Coverage = u8

pub const full: Coverage = 255

// A run has 24 bits for its position.
pub const max_side = (1 << 24) - 1

// The width or height of a photo, in pixels.
pub type Side = Int where 1 <= it <= max_side

// A line between pixels. Pixel n lies between lines n and n + 1.
pub type Position = Int where 0 <= it <= max_side

// A soft edge has a run for each pixel, so a run is packed into four bytes. It starts where the one
// before it ends.
pub type Run { bits: u32 }

pub Run is Equal

fn Run.new(end: Position, coverage: Coverage) -> Run {
  claim result.end() == end and result.coverage() == coverage

  Run { bits: u32(end * 256 + coverage) }
}

// The column just after the run's last pixel.
pub fn Run.end(self) -> Position { Int(@bits / 256) }

pub fn Run.coverage(self) -> Coverage { u8(@bits % 256) }

// The runs cover the whole row, including what isn't selected. None is empty and neighbors differ,
// so there's only one way to write a row, and == compares pixels.
pub type Row { pub readonly runs: List<Run> }
  claim every run in @runs { run.end() > 0 }
  claim every i in 0..@runs.size {
    every j in 0..i { @runs[j].end() < @runs[i].end() }
  }
  claim every i in 1..@runs.size { @runs[i - 1].coverage() != @runs[i].coverage() }

pub Row is Equal

// A row with no pixels yet, which is built from left to right.
pub fn Row.new() -> Row { Row { runs: [] } }

pub fn Row.uniform(width: Side, coverage: Coverage) -> Row { Row { runs: [Run(width, coverage)] } }

pub fn Row.width(self) -> Position { @runs.last()?.end() else 0 }

// The first column of a run. An index just past the last run gives the row's width.
pub fn Row.start_of(self, index: Size) -> Position {
  require index <= @runs.size

  if index == 0 { 0 } else { @runs[index - 1].end() }
}

// Adds pixels of one coverage until the row is `end` wide.
pub inline fn Row.fill_to(edit self, end: Position, coverage: Coverage) {
  require end >= @width()
  claim @width() == end

  if end == @width() { return }
  if edit @runs.last() is some(last) and last.coverage() == coverage {
    last = Run(end, coverage)
  } else {
    @runs.push(Run(end, coverage))
  }
}

// Adds a pixel for each byte.
pub simd fn Row.extend(edit self, pixels: [Coverage]) {
  start = @width()
  var at: Size = 0
  while at + 33 <= pixels.size {
    // Bit k is set if a run ends with pixel `at + k`.
    var ends: u32 = 0
    for k in 0..32 {
      ends |= if pixels[at + k] != pixels[at + k + 1] { u32(1) << k } else { 0 }
    }

    while ends != 0 {
      last = at + ends.trailing_zeros()
      @fill_to(start + last + 1, pixels[last])
      ends &= ends - 1
    }

    at += 32
  }

  for x in at..pixels.size { @fill_to(start + x + 1, pixels[x]) }
}

// The index of the run that has pixel x, or the number of runs if x is past the row's end.
pub fn Row.index_at(self, x: Int) -> Size {
  claim result <= @runs.size
  claim every i in 0..@runs.size { (@runs[i].end() <= x) == (i < result) }

  @runs.partition_point(run => run.end() <= x)
}

pub fn Row.coverage_at(self, x: Position) -> Coverage {
  require x < @width()

  @runs[@index_at(x)].coverage()
}

// The weakest and the strongest coverage in the row.
pub simd fn Row.extremes(self) -> (Coverage, Coverage) {
  claim every x in 0..@width() { result.0 <= @coverage_at(x) <= result.1 }
  claim result.1 == 0 or any x in 0..@width() { @coverage_at(x) == result.1 }

  var weakest = full, strongest: Coverage = 0
  for run in @runs {
    (weakest, strongest) = (min(weakest, run.coverage()), max(strongest, run.coverage()))
  }

  (weakest, strongest)
}

// Writes the coverage of the pixels from column `left` on, until `pixels` is full.
pub fn Row.unpack(self, left: Position, edit pixels: [Coverage]) {
  require left + pixels.size <= @width()

  var at = 0
  for run in @runs[@index_at(left)..] {
    if at == pixels.size { break }
    end = min(run.end() - left, pixels.size)
    if end == at + 1 { pixels[at] = run.coverage() } else { pixels[at..end].fill(run.coverage()) }
    at = end
  }
}

pub fn Row.inverted(self) -> Row {
  claim result.width() == @width()
  claim every x in 0..@width() { result.coverage_at(x) == 255 - @coverage_at(x) }

  Row { runs: @runs.map(run => Run(run.end(), full - run.coverage())) }
}

// Applies `rule` to each pair of pixels, in time that depends only on the number of runs.
pub inline fn Row.combined(self, other: Row, rule: fn(Coverage, Coverage) -> Coverage) -> Row {
  require @width() == other.width()

  var row = Row(), i: Size = 0, j: Size = 0
  row.runs.reserve(max(@runs.size, other.runs.size))
  while i < @runs.size {
    (ours, theirs) = (@runs[i], other.runs[j])
    end = min(ours.end(), theirs.end())
    row.fill_to(end, rule(ours.coverage(), theirs.coverage()))
    i += Int(ours.end() == end)
    j += Int(theirs.end() == end)
  }

  row
}
