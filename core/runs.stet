// One row of a selection, kept as runs of pixels that have the same coverage.
import masks
import ./lanes
import ./sizes { Channels }

// How strongly a pixel is selected, from 0 (not at all) to `full`.
pub type Coverage = u8

pub const full: Coverage = 255

// A run has 24 bits for its position.
pub const max_side = (1 << 24) - 1

// The width or height of a photo, in pixels.
pub type Side = Int where 1 <= it <= max_side

// A line between pixels. Pixel n lies between lines n and n + 1.
pub type Position = Int where 0 <= it <= max_side

// A soft edge has a run for each pixel, so a run is packed into four bytes. It starts where the one
// before it ends.
pub type Run { bits: u32 }

pub Run is Equal

fn Run.new(end: Position, coverage: Coverage) -> Run {
  claim result.end() == end and result.coverage() == coverage

  Run { bits: u32(end * 256 + coverage) }
}

// The column just after the run's last pixel.
pub fn Run.end(self) -> Position { Int(@bits / 256) }

pub fn Run.coverage(self) -> Coverage { u8(@bits % 256) }

// The runs cover the whole row, including what isn't selected. None is empty and neighbors differ,
// so there's only one way to write a row, and == compares pixels.
pub type Row { pub readonly runs: List<Run> }
  claim every run in @runs { run.end() > 0 }
  claim every i in 0..@runs.size {
    every j in 0..i { @runs[j].end() < @runs[i].end() }
  }
  claim every i in 1..@runs.size { @runs[i - 1].coverage() != @runs[i].coverage() }

pub Row is Equal

// An edit leaves most rows as they were, so selections share them.
pub type SharedRow = Frozen<Row>

// A row with no pixels yet, which is built from left to right.
pub fn Row.new() -> Row { Row { runs: [] } }

pub fn uniform(width: Side, coverage: Coverage) -> SharedRow {
  Frozen.of(Row { runs: [Run(width, coverage)] })
}

pub fn Row.width(self) -> Position { @runs.last()?.end() else 0 }

// The first column of a run. An index just past the last run gives the row's width.
pub fn Row.start_of(self, index: Size) -> Position {
  require index <= @runs.size

  if index == 0 { 0 } else { @runs[index - 1].end() }
}

// Adds pixels of one coverage until the row is `end` wide.
pub inline fn Row.fill_to(edit self, end: Position, coverage: Coverage) {
  require end >= @width()
  claim @width() == end
  claim if end > old @width() { @runs[@runs.size - 1].coverage() == coverage }

  if end == @width() { return }
  if edit @runs.last() is some(last) and last.coverage() == coverage {
    last = Run(end, coverage)
  } else {
    @runs.push(Run(end, coverage))
  }
}

// Adds runs that go on from the row's end.
pub inline fn Row.extend(edit self, more: [Run]) {
  require more.size > 0, more[0].end() > @width()
  proved require every i in 1..more.size {
    more[i - 1].end() < more[i].end() and more[i - 1].coverage() != more[i].coverage()
  }

  @fill_to(more[0].end(), more[0].coverage())
  @runs.extend(more[1..])
}

pub fn Row.reserve(edit self, run_count: Size) { @runs.reserve_exact(run_count) }

// Turns pixels into runs. It does that in room for the most that there could be, and then copies
// them into a list of just the right size.
pub type Packer { room: List<u32> = [] }

pub fn Packer.new() -> Packer { Packer {} }

// The pixels start at column `left`, so the row's first run also stands for the columns before it.
pub simd fn Packer.pack(edit self, left: Position, pixels: [Coverage]) -> Row {
  require 0 < pixels.size <= max_side - left
  claim result.width() == left + pixels.size
  claim every x in 0..pixels.size { result.coverage_at(left + x) == pixels[x] }

  @room.grow_to(pixels.size, 0)
  count = pack_into(left, pixels, edit @room)
  proof packing_is_right(left, pixels, pixels.size)
  Row { runs: @room[..count].map(bits => Run { bits }) }
}

// Writes the bits of each run, since vectors can't store records.
simd fn pack_into(left: Position, pixels: [Coverage], edit runs: [u32]) -> Size {
  require runs.size >= pixels.size, 0 < pixels.size <= max_side - left
  claim result <= runs.size
  claim runs[..result] == packed_bits(left, pixels, pixels.size)

  var count: Size = 0, at: Size = 0
  while at + 33 <= pixels.size {
    invariant count <= at < pixels.size
    invariant runs[..count] == packed_bits(left, pixels, at)

    pixels.prefetch(at + 2048)

    // Bit k is set if a run ends with pixel `at + k`.
    ends = masks.bitmask_x32(k => pixels[at + k] != pixels[at + k + 1])
    prove every x in at..at + 32 { has_bit(ends, x - at) == (pixels[x] != pixels[x + 1]) }
    if ends != 0 {
      start = Run(left + at, 0).bits
      for group in 0..4 {
        invariant count <= at + 8 * group
        invariant runs[..count] == packed_bits(left, pixels, at + 8 * group)

        (first, kept) = (at + 8 * group, u8.wrap(ends >> (8 * group)))
        var candidates = [u32(0); 8]
        for k in 0..8 {
          candidates[k] = start + u32((8 * group + k + 1) * 256) + pixels[first + k]
        }

        prove every k in 0..8 { has_bit(kept, k) == has_bit(ends, 8 * group + k) }
        prove every k in 0..9 {
          packed_bits(left, pixels, first + k)
            == packed_bits(left, pixels, first) + lanes.kept_lanes(candidates, kept, k)
        }

        found = lanes.packed(candidates, kept)
        for k in 0..8 { runs[count + k] = found[k] }
        count += kept.count_ones()
      }
    } else {
      prove every x in at..at + 33 {
        packed_bits(left, pixels, x) == packed_bits(left, pixels, at)
      }
    }

    at += 32
  }

  for x in at + 1..pixels.size {
    invariant count < x
    invariant runs[..count] == packed_bits(left, pixels, x - 1)

    runs[count] = Run(left + x, pixels[x - 1]).bits
    count += Int(pixels[x - 1] != pixels[x])
  }

  runs[count] = Run(left + pixels.size, pixels[pixels.size - 1]).bits
  count + 1
}

// The bits of the runs that end within the first `done` pixels.
spec fn packed_bits(left: Int, pixels: [Coverage], done: Int) -> [Int] {
  if not (0 < done <= pixels.size) { return [] }
  earlier = packed_bits(left, pixels, done - 1)
  if done < pixels.size and pixels[done - 1] == pixels[done] { return earlier }
  earlier + [(left + done) * 256 + pixels[done - 1]]
}

proof fn packing_is_right(left: Position, pixels: [Coverage], done: Size) {
  require done <= pixels.size

  spec bits = packed_bits(left, pixels, done)

  // Each run ends where the coverage changes, and they're in order.
  claim every r in 0..bits.size {
    end = bits[r] / 256 - left
    0 < end <= done and (end == pixels.size or pixels[end] != bits[r] % 256)
  }

  claim every r in 0..bits.size {
    every q in 0..r { bits[q] / 256 < bits[r] / 256 }
  }

  // A run's pixels have its coverage, and those after the last run are all alike.
  claim every r in 0..bits.size {
    every x in 0..done {
      if (r == 0 or bits[r - 1] / 256 <= left + x) and left + x < bits[r] / 256 {
        pixels[x] == bits[r] % 256
      }
    }
  }

  claim every x in 0..done {
    if bits.size == 0 or bits[bits.size - 1] / 256 <= left + x {
      done < pixels.size and pixels[x] == pixels[done]
    }
  }

  if done > 0 { packing_is_right(left, pixels, done - 1) }
}

// Reads a mask that has one byte for each pixel, a row at a time.
pub fn from_mask(mask: [Coverage], width: Side, height: Side) -> List<SharedRow> {
  require mask.size == width * height
  claim result.size == height
  claim every y in 0..height { result[y].is_line_of(mask, width, y) }

  var rows = List.filled(height, uniform(width, 0))
  rows.parallel_chunks(32, (top, edit band) => {
    invariant every y in 0..min(top, height) { rows[y].is_line_of(mask, width, y) }

    var packer = Packer()
    for i in 0..band.size {
      invariant every k in 0..i { band[k].is_line_of(mask, width, top + k) }

      row = packer.pack(0, mask.chunk(top + i, width))
      prove row.is_line_of(mask, width, top + i)
      band[i] = if i > 0 and band[i - 1].value == row { band[i - 1] } else { Frozen.of(row) }
    }
  })

  rows
}

// Whether the row has the pixels of a mask's row y.
pub spec fn Row.is_line_of(self, mask: [Coverage], width: Int, y: Int) -> Bool {
  @width() == width
    and 0 <= y
    and y * width + width <= mask.size
    and every x in 0..width { @coverage_at(x) == mask[y * width + x] }
}

// The index of the run that has pixel x, or the number of runs if x is past the row's end.
pub fn Row.index_at(self, x: Int) -> Size {
  claim result <= @runs.size
  claim every i in 0..@runs.size { (@runs[i].end() <= x) == (i < result) }

  @runs.partition_point(run => run.end() <= x)
}

pub fn Row.coverage_at(self, x: Position) -> Coverage {
  require x < @width()

  @runs[@index_at(x)].coverage()
}

// The weakest and the strongest coverage in the row.
pub simd fn Row.extremes(self) -> (Coverage, Coverage) {
  claim every x in 0..@width() { result.0 <= @coverage_at(x) <= result.1 }
  claim result.1 == 0 or any x in 0..@width() { @coverage_at(x) == result.1 }

  var weakest = full, strongest: Coverage = 0
  for run in @runs {
    (weakest, strongest) = (min(weakest, run.coverage()), max(strongest, run.coverage()))
  }

  (weakest, strongest)
}

// Returns each row's runs, from the one that has pixel x. A search waits for memory at each step,
// so this takes a step in each of many rows at once.
pub fn tails(rows: [SharedRow], x: Position) -> List<[Run]> {
  var found = rows.map(row => row.runs[..])
  if x == 0 { return found }
  for group in 0..found.size by 32 {
    edit searches = found[group..min(group + 32, found.size)]
    var counts = [0; 32], most = 0
    for i, search in searches { (counts[i], most) = (search.size, max(most, search.size)) }
    while most > 1 {
      for i, edit search in searches {
        step = counts[i] / 2
        search = search[step * Int(search[max(step - 1, 0)].end() <= x)..]
        counts[i] -= step
      }

      most -= most / 2
    }
  }

  found
}

// Asks for the first few runs from memory.
pub inline fn fetch_start(runs: [Run]) {
  for at in 0..min(runs.size, 256) by 16 { runs.prefetch(at) }
}

// Writes the coverage of the pixels from column `left`, which is in the first run, until `pixels`
// is full.
pub simd fn unpack(runs: [Run], left: Position, edit pixels: [Coverage]) {
  claim if are_in_order(runs) { is_spread(runs, left, 1, pixels, pixels.size) }

  spread<16>(runs, left, 1, edit pixels)
}

// Writes each pixel's coverage `copies` times, from column `left`, which is in the first run, until
// `out` is full. It's fastest if most runs then have up to n bytes.
pub inline fn spread<n>(runs: [Run], left: Position, copies: Channels, edit out: [Coverage]) {
  claim if are_in_order(runs) { is_spread(runs, left, copies, out, out.size) }

  proof offsets_rise(runs, left, copies)
  var next: Size = 0, at: Size = 0
  while at < out.size {
    invariant next <= runs.size and at == min(offset(runs, next, left, copies), out.size)
    invariant if are_in_order(runs) { is_spread(runs, left, copies, out, at) }

    end = min((runs[next].end() - left) * copies, out.size)
    out[at..end].fill(runs[next].coverage())
    (next, at) = (next + 1, end)
    while next + 16 <= runs.size and (runs[next + 15].end() - left) * copies + n <= out.size {
      invariant 0 < next <= runs.size and at == min(offset(runs, next, left, copies), out.size)
      invariant if are_in_order(runs) { is_spread(runs, left, copies, out, at) }

      runs.prefetch(next + 256)
      spread_16<n>(runs, next, left, copies, edit out)
      (next, at) = (next + 16, (runs[next + 15].end() - left) * copies)
    }
  }
}

// Each of 16 runs gets one vector, whose extra bytes the next runs write over. The few that are
// longer than that are finished afterward.
inline fn spread_16<n>(
  runs: [Run],
  next: Size,
  left: Position,
  copies: Channels,
  edit out: [Coverage],
) {
  require 0 < next <= runs.size - 16
  spec goes_on =
    are_in_order(runs) and is_spread(runs, left, copies, old out, offset(runs, next, left, copies))
  claim if goes_on {
    is_spread(runs, left, copies, out, offset(runs, next + 16, left, copies))
  }

  proof offsets_rise(runs, left, copies)
  (before, block) = (runs[next - 1..next + 15], runs[next..next + 16])
  for i in 0..16 {
    invariant if goes_on {
      every r in 0..next + i {
        every at in 0..out.size {
          if is_in_run(runs, r, left, copies, at)
              and (r < next or at < offset(runs, r, left, copies) + n) {
            out[at] == runs[r].coverage()
          }
        }
      }
    }

    start = (before[i].end() - left) * copies
    prove start == offset(runs, next + i, left, copies)
    write_vector<n>(edit out[start..start + n], block[i].coverage())
  }

  var long: u64 =
    masks.bitmask_x16(i => i32(block[i].end()) - i32(before[i].end()) > i32(n / copies))
  prove every r in next..next + 16 {
    has_bit(long, r - next)
      == (offset(runs, r + 1, left, copies) > offset(runs, r, left, copies) + n)
  } by {
    prove has_bit(long, r - next) == (runs[r].end() - runs[r - 1].end() > n / copies)
  }

  while long != 0 {
    invariant long < 1 << 16
    invariant if goes_on {
      every r in 0..next + 16 {
        every at in 0..out.size {
          if is_in_run(runs, r, left, copies, at)
              and (not has_bit(long, r - next) or at < offset(runs, r, left, copies) + n) {
            out[at] == runs[r].coverage()
          }
        }
      }
    }

    i = masks.first_set_bit(long)
    (start, end) = ((before[i].end() - left) * copies, (block[i].end() - left) * copies)
    prove start == offset(runs, next + i, left, copies)
      and end == offset(runs, next + i + 1, left, copies)
    finish<n>(edit out[start..end], block[i].coverage())
    long = masks.clear_first_set_bit(long)
  }
}

inline fn write_vector<n>(edit vector: [Coverage], coverage: Coverage) {
  require vector.size == n
  claim every k in 0..n { vector[k] == coverage }

  for k in 0..n { vector[k] = coverage }
}

// The first n pixels are done.
inline fn finish<n>(edit pixels: [Coverage], coverage: Coverage) {
  require pixels.size >= n
  claim every k in 0..pixels.size {
    if k >= n or (old pixels)[k] == coverage { pixels[k] == coverage }
  }

  if pixels.size > 4 * n { return pixels.fill(coverage) }
  for k in 1..4 {
    write_vector<n>(edit pixels[min(n * k, pixels.size - n)..][..n], coverage)
  }
}

pub spec fn are_in_order(runs: [Run]) -> Bool {
  every i in 0..runs.size {
    every j in 0..i { runs[j].end() < runs[i].end() }
  }
}

// Where the bytes of a run start, if there are `copies` for each pixel from column `left` on.
pub spec fn offset(runs: [Run], index: Int, left: Int, copies: Int) -> Int {
  if 0 < index <= runs.size { (runs[index - 1].end() - left) * copies } else { 0 }
}

pub spec fn is_in_run(runs: [Run], index: Int, left: Int, copies: Int, at: Int) -> Bool {
  offset(runs, index, left, copies) <= at < offset(runs, index + 1, left, copies)
}

// Whether each of the first `done` bytes has the coverage of its run.
pub spec fn is_spread(runs: [Run], left: Int, copies: Int, out: [Coverage], done: Int) -> Bool {
  every r in 0..runs.size {
    every at in 0..out.size {
      if at < done and is_in_run(runs, r, left, copies, at) { out[at] == runs[r].coverage() }
    }
  }
}

pub proof fn offsets_rise(runs: [Run], left: Int, copies: Int) {
  require copies > 0
  claim if are_in_order(runs) {
    every i in 1..runs.size + 1 {
      every j in 1..i {
        offset(runs, j, left, copies) < offset(runs, i, left, copies)
      }
    }
  }
}

pub simd fn Row.inverted(self) -> Row {
  claim result.width() == @width()
  claim every x in 0..@width() { result.coverage_at(x) == 255 - @coverage_at(x) }

  Row { runs: @runs.map(run => Run(run.end(), full - run.coverage())) }
}

// Applies `rule` to each pair of pixels, in time that depends only on the number of runs. Where one
// side is flat, the rule has to leave the other as it is if it does so for both 0 and `full`, and
// has to give one answer if it gives those the same.
pub inline fn combined(
  a: SharedRow,
  b: SharedRow,
  rule: fn(Coverage, Coverage) -> Coverage,
) -> SharedRow {
  require a.width() == b.width()

  if b.runs.size == 1 and keeps(ours => rule(ours, b.runs[0].coverage())) { return a }
  if a.runs.size == 1 and keeps(theirs => rule(a.runs[0].coverage(), theirs)) { return b }
  var row = Row(), i: Size = 0, j: Size = 0
  row.reserve(a.runs.size + b.runs.size)
  while i < a.runs.size {
    (ours, theirs) = (a.runs[i], b.runs[j])
    if a.runs.get(i + many) is some(later) and later.end() < theirs.end() {
      i += row.extend_until(theirs.end(), a, i, each => rule(each, theirs.coverage()))
    } else if b.runs.get(j + many) is some(later) and later.end() < ours.end() {
      j += row.extend_until(ours.end(), b, j, each => rule(ours.coverage(), each))
    } else {
      end = min(ours.end(), theirs.end())
      row.fill_to(end, rule(ours.coverage(), theirs.coverage()))
      i += Int(ours.end() == end)
      j += Int(theirs.end() == end)
    }
  }

  if row.runs.size < (a.runs.size + b.runs.size) * 7 / 8 - many { row.runs.shrink_to_fit() }
  Frozen.of(row)
}

// With more runs than this beside one of the other row's, they're worth taking together.
const many = 8

inline fn keeps(change: fn(Coverage) -> Coverage) -> Bool {
  change(0) == 0 and change(full) == full
}

// Adds another row's runs from `first` on that end before a column, with their coverage changed.
// Returns how many there were.
inline fn Row.extend_until(
  edit self,
  column: Position,
  other: Row,
  first: Size,
  change: fn(Coverage) -> Coverage,
) -> Size {
  taken = other.runs[first..other.index_at(column - 1)]
  if keeps(change) {
    @extend(taken)
  } else if change(0) == change(full) {
    @fill_to(taken[taken.size - 1].end(), change(0))
  } else {
    for run in taken { @fill_to(run.end(), change(run.coverage())) }
  }

  taken.size
}
