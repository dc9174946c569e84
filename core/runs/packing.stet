// Turns pixels into runs.
part of runs

// It packs in room for the most runs that there could be, and then copies them into a list of just
// the right size.
pub type Packer { room: List<u32> = [] }

pub fn Packer.new() -> Packer { Packer {} }

// The pixels start at column `left`, so the row's first run also stands for the columns before it.
pub simd fn Packer.pack(edit self, left: Position, pixels: [Coverage]) -> Row {
  require 0 < pixels.size <= max_side - left
  claim result.width() == left + pixels.size
  claim every x in 0..pixels.size { result.coverage_at(left + x) == pixels[x] }

  @room.grow_to(pixels.size, 0)
  count = pack_into(left, pixels, edit @room)
  proof packing_is_right(left, pixels, pixels.size)
  Row { runs: @room[..count].map(bits => Run { bits }) }
}

// Writes the bits of each run, since vectors can't store records.
simd fn pack_into(left: Position, pixels: [Coverage], edit runs: [u32]) -> Size {
  require runs.size >= pixels.size, 0 < pixels.size <= max_side - left
  claim result <= runs.size
  claim runs[..result] == packed_bits(left, pixels, pixels.size)

  var count: Size = 0, at: Size = 0
  while at + 33 <= pixels.size {
    // It has written the runs that end before pixel `at`.
    invariant count <= at < pixels.size
    invariant runs[..count] == packed_bits(left, pixels, at)

    pixels.prefetch(at + 2048)

    // Bit k is set if a run ends with pixel `at + k`.
    ends = masks.bitmask_x32(k => pixels[at + k] != pixels[at + k + 1])
    if ends != 0 {
      start = Run(left + at, 0).bits
      for group in 0..4 {
        invariant count <= at + 8 * group
        invariant runs[..count] == packed_bits(left, pixels, at + 8 * group)

        (first, kept) = (at + 8 * group, u8.wrap(ends >> (8 * group)))
        var candidates = [u32(0); 8]
        for k in 0..8 {
          candidates[k] = start + u32((8 * group + k + 1) * 256) + pixels[first + k]
        }

        prove every k in 0..9 {
          packed_bits(left, pixels, first + k)
            == packed_bits(left, pixels, first) + lanes.kept_lanes(candidates, kept, k)
        }

        found = lanes.packed(candidates, kept)
        for k in 0..8 { runs[count + k] = found[k] }
        count += kept.count_ones()
      }
    } else {
      prove every x in at..at + 33 {
        packed_bits(left, pixels, x) == packed_bits(left, pixels, at)
      }
    }

    at += 32
  }

  for x in at + 1..pixels.size {
    invariant runs[..count] == packed_bits(left, pixels, x - 1)

    runs[count] = Run(left + x, pixels[x - 1]).bits
    count += Int(pixels[x - 1] != pixels[x])
  }

  runs[count] = Run(left + pixels.size, pixels[pixels.size - 1]).bits
  count + 1
}

// The bits of the runs that end within the first `done` pixels.
spec fn packed_bits(left: Int, pixels: [Coverage], done: Int) -> [Int] {
  if not (0 < done <= pixels.size) { return [] }
  earlier = packed_bits(left, pixels, done - 1)
  if done < pixels.size and pixels[done - 1] == pixels[done] { return earlier }
  earlier + [(left + done) * 256 + pixels[done - 1]]
}

proof fn packing_is_right(left: Position, pixels: [Coverage], done: Size) {
  require done <= pixels.size

  spec bits = packed_bits(left, pixels, done)

  // Each run ends where the coverage changes, and they're in order.
  claim every r in 0..bits.size {
    end = bits[r] / 256 - left
    0 < end <= done and (end == pixels.size or pixels[end] != bits[r] % 256)
  }

  claim every r in 0..bits.size {
    every q in 0..r { bits[q] / 256 < bits[r] / 256 }
  }

  // A run's pixels have its coverage, and those after the last run are all alike.
  claim every r in 0..bits.size {
    every x in 0..done {
      if (r == 0 or bits[r - 1] / 256 <= left + x) and left + x < bits[r] / 256 {
        pixels[x] == bits[r] % 256
      }
    }
  }

  claim every x in 0..done {
    if bits.size == 0 or bits[bits.size - 1] / 256 <= left + x {
      done < pixels.size and pixels[x] == pixels[done]
    }
  }

  if done > 0 { packing_is_right(left, pixels, done - 1) }
}

// Reads a mask that has one byte for each pixel, a row at a time.
pub fn from_mask(mask: [Coverage], width: Side, height: Side) -> List<SharedRow> {
  require mask.size == width * height
  claim result.size == height
  claim every y in 0..height { result[y].is_line_of(mask, width, y) }

  var rows = List.filled(height, uniform(width, 0))
  rows.parallel_chunks(32, (top, edit band) => {
    var packer = Packer()
    for i in 0..band.size {
      invariant every k in 0..i { band[k].is_line_of(mask, width, top + k) }

      row = packer.pack(0, mask.chunk(top + i, width))
      band[i] = if i > 0 and band[i - 1].value == row { band[i - 1] } else { Frozen.of(row) }
    }
  })

  rows
}

// Whether the row has the pixels of a mask's row y.
pub spec fn Row.is_line_of(self, mask: [Coverage], width: Int, y: Int) -> Bool {
  @width() == width
    and 0 <= y
    and y * width + width <= mask.size
    and every x in 0..width { @coverage_at(x) == mask[y * width + x] }
}
