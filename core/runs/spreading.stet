// Turns runs into pixels.
part of runs

pub fn Row.write_pixels(self, edit pixels: [Coverage]) {
  require 0 < pixels.size and pixels.size == @width()
  claim every x in 0..pixels.size { pixels[x] == @coverage_at(x) }

  unpack(@runs, 0, edit pixels)
}

// Writes the coverage of the pixels from column `left`, which is in the first run, until `pixels`
// is full.
internal simd fn unpack(runs: [Run], left: Position, edit pixels: [Coverage]) {
  require runs.size > 0, left < runs[0].end(), left + pixels.size <= runs[runs.size - 1].end()
  proved require are_in_order(runs)
  claim is_spread(runs, left, 1, pixels, pixels.size)

  spread<16>(runs, left, 1, edit pixels)
}

// Like `unpack`, with a byte for each channel. This isn't inline, since its guards would then be
// part of generic code, which each importer has to prove again.
internal simd fn unpack_channels(
  runs: [Run],
  left: Position,
  channels: Channels,
  edit out: [Coverage],
) {
  proved require are_in_order(runs) and runs.size > 0 and left < runs[0].end()
  proved require out.size <= offset(runs, runs.size, left, channels)
  claim is_spread(runs, left, channels, out, out.size)

  spread<32>(runs, left, channels, edit out)
}

// Writes each pixel's coverage `copies` times, from column `left`, which is in the first run, until
// `out` is full. It's fastest if most runs then have up to n bytes.
inline fn spread<n>(runs: [Run], left: Position, copies: Channels, edit out: [Coverage]) {
  proved require are_in_order(runs) and runs.size > 0 and left < runs[0].end()
  proved require out.size <= offset(runs, runs.size, left, copies)
  claim is_spread(runs, left, copies, out, out.size)

  proof offsets_rise(runs, left, copies)
  var next: Size = 0, at: Size = 0
  while at < out.size {
    invariant next <= runs.size and at == min(offset(runs, next, left, copies), out.size)
    invariant is_spread(runs, left, copies, out, at)

    end = min((runs[next].end() - left) * copies, out.size)
    out[at..end].fill(runs[next].coverage())
    (next, at) = (next + 1, end)
    while next + 16 <= runs.size and (runs[next + 15].end() - left) * copies + n <= out.size {
      invariant 0 < next <= runs.size and at == min(offset(runs, next, left, copies), out.size)

      runs.prefetch(next + 256)
      spread_16<n>(runs, next, left, copies, edit out)
      (next, at) = (next + 16, (runs[next + 15].end() - left) * copies)
    }
  }
}

// Each of 16 runs gets one vector, whose extra bytes the next runs write over. The few that are
// longer than that are finished afterward.
inline fn spread_16<n>(
  runs: [Run],
  next: Size,
  left: Position,
  copies: Channels,
  edit out: [Coverage],
) {
  require 0 < next <= runs.size - 16
  proved require are_in_order(runs) and left < runs[0].end()
  proved require offset(runs, next + 16, left, copies) + n <= out.size
  proved require is_spread(runs, left, copies, out, offset(runs, next, left, copies))
  claim is_spread(runs, left, copies, out, offset(runs, next + 16, left, copies))

  proof offsets_rise(runs, left, copies)
  (before, block) = (runs[next - 1..next + 15], runs[next..next + 16])
  for i in 0..16 {
    invariant every r in 0..next + i {
      every at in 0..out.size {
        if is_in_run(runs, r, left, copies, at)
            and (r < next or at < offset(runs, r, left, copies) + n) {
          out[at] == runs[r].coverage()
        }
      }
    }

    start = (before[i].end() - left) * copies
    write_vector<n>(edit out[start..start + n], block[i].coverage())
  }

  var long: u64 =
    masks.bitmask_x16(i => i32(block[i].end()) - i32(before[i].end()) > i32(n / copies))
  prove every r in next..next + 16 {
    has_bit(long, r - next)
      == (offset(runs, r + 1, left, copies) > offset(runs, r, left, copies) + n)
  } by {
    prove has_bit(long, r - next) == (runs[r].end() - runs[r - 1].end() > n / copies)
  }

  while long != 0 {
    invariant long < 1 << 16
    invariant every r in next..next + 16 {
      if has_bit(long, r - next) {
        offset(runs, r + 1, left, copies) > offset(runs, r, left, copies) + n
      }
    }

    invariant every r in 0..next + 16 {
      every at in 0..out.size {
        if is_in_run(runs, r, left, copies, at)
            and (not has_bit(long, r - next) or at < offset(runs, r, left, copies) + n) {
          out[at] == runs[r].coverage()
        }
      }
    }

    i = masks.first_set_bit(long)
    (start, end) = ((before[i].end() - left) * copies, (block[i].end() - left) * copies)
    prove start == offset(runs, next + i, left, copies)
      and end == offset(runs, next + i + 1, left, copies)
    finish<n>(edit out[start..end], block[i].coverage())
    long = masks.clear_first_set_bit(long)
  }
}

inline fn write_vector<n>(edit vector: [Coverage], coverage: Coverage) {
  require vector.size == n
  claim every k in 0..n { vector[k] == coverage }

  for k in 0..n { vector[k] = coverage }
}

// The first n pixels are done.
inline fn finish<n>(edit pixels: [Coverage], coverage: Coverage) {
  require pixels.size >= n
  claim every k in 0..pixels.size {
    if k >= n or (old pixels)[k] == coverage { pixels[k] == coverage }
  }

  if pixels.size > 4 * n { return pixels.fill(coverage) }
  for k in 1..4 {
    write_vector<n>(edit pixels[min(n * k, pixels.size - n)..][..n], coverage)
  }
}

pub spec fn are_in_order(runs: [Run]) -> Bool {
  every i in 0..runs.size {
    every j in 0..i { runs[j].end() < runs[i].end() }
  }
}

// Where the bytes of a run start, if there are `copies` for each pixel from column `left` on.
pub spec fn offset(runs: [Run], index: Int, left: Int, copies: Int) -> Int {
  if 0 < index <= runs.size { (runs[index - 1].end() - left) * copies } else { 0 }
}

pub spec fn is_in_run(runs: [Run], index: Int, left: Int, copies: Int, at: Int) -> Bool {
  offset(runs, index, left, copies) <= at < offset(runs, index + 1, left, copies)
}

// Whether each of the first `done` bytes has the coverage of its run.
pub spec fn is_spread(runs: [Run], left: Int, copies: Int, out: [Coverage], done: Int) -> Bool {
  every r in 0..runs.size {
    every at in 0..out.size {
      if at < done and is_in_run(runs, r, left, copies, at) { out[at] == runs[r].coverage() }
    }
  }
}

pub proof fn offsets_rise(runs: [Run], left: Int, copies: Int) {
  require copies > 0
  claim if are_in_order(runs) {
    every i in 1..runs.size + 1 {
      every j in 1..i {
        offset(runs, j, left, copies) < offset(runs, i, left, copies)
      }
    }
  }
}
