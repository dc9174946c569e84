import marquee { Selection, WrongSize }
import random
import ./masks { Small, blotches }

type FewChannels = Int where 1 <= it <= 4

fn plain_mix(original: Int, adjusted: Int, coverage: u8) -> Int {
  exact = F64(original) + F64(adjusted - original) * F64(coverage) / 255.0
  exact.round().to_int() else panic("a mix of two samples is finite")
}

// The two ends are exact, down to the sign of a zero. Between them, each of four steps may round.
fn is_float_mix(sample: F32, original: F32, adjusted: F32, coverage: u8) -> Bool {
  if coverage == 0 { return sample.bits() == original.bits() }
  if coverage == 255 { return sample.bits() == adjusted.bits() }
  exact = (F64(original) * F64(255 - coverage) + F64(adjusted) * F64(coverage)) / 255.0
  if not exact.is_finite() { return F64(sample).bits() == exact.bits() }
  largest = F64(max(max(original.abs(), adjusted.abs()), 1e-38))
  F64(sample).is_near(exact, 4.0 * F64(F32.epsilon()) * largest)
}

test "a blend mixes each pixel by its coverage" (
  width: Small,
  height: Small,
  channels: FewChannels,
  seed: u32,
) {
  mask = blotches(width, height, seed)
  original = List.filled_by(width * height * channels, i => u8.wrap(i * 37 + seed))
  adjusted = List.filled_by(original.size, i => u8.wrap(i * 101))
  var photo = copy original
  mask.selection().blend(edit photo, channels, adjusted)
  for i, sample in photo {
    expect sample == plain_mix(original[i], adjusted[i], mask.pixels[i / channels])
  }
}

test "an adjustment alters only selected pixels" (
  width: Small,
  height: Small,
  channels: FewChannels,
  seed: u32,
) {
  mask = blotches(width, height, seed)
  var photo = List<u16>.filled(width * height * channels, 300)
  mask.selection().adjust(edit photo, channels, (_, _, edit samples) => samples.fill(65_535))
  for i, sample in photo {
    coverage = mask.pixels[i / channels]
    expect (sample == 300) == (coverage == 0)
    expect sample == plain_mix(300, 65_535, coverage)
  }
}

type Long = Int where 1 <= it <= 400

test "each whole stretch of selected pixels is adjusted at once" (
  width: Long,
  channels: FewChannels,
  seed: u32,
) {
  mask = blotches(width, 2, seed)
  original = List.filled_by(width * 2 * channels, i => u16.wrap(i * 40_503 + seed))
  var photo = copy original, adjusted = copy original
  mask.selection().adjust(edit photo, channels, (_, _, edit samples) => samples.reverse())
  for y in 0..2 {
    var start = y * width
    for stretch in mask.pixels.chunk(y, width).chunks_by(coverage => coverage == 0) {
      adjusted[start * channels..(start + stretch.size) * channels].reverse()
      start += stretch.size
    }
  }

  for i, sample in photo {
    expect sample == plain_mix(original[i], adjusted[i], mask.pixels[i / channels])
  }
}

test "samples are mixed to the nearest value at every coverage" (original: u16, adjusted: u16) {
  ramp = Selection.from_mask(256, 1, List.filled_by(256, i => u8(i)))
  (low, high) = (u8.wrap(original), u8.wrap(adjusted))
  var words = List.filled(256, original), bytes = List.filled(256, low)
  ramp.adjust(edit words, 1, (_, _, edit samples) => samples.fill(adjusted))
  ramp.adjust(edit bytes, 1, (_, _, edit samples) => samples.fill(high))
  for i in 0..256 {
    expect words[i] == plain_mix(original, adjusted, u8(i))
      and bytes[i] == plain_mix(low, high, u8(i))
  }
}

test "an adjustment is given the photo's pixels and their place" {
  var photo: List<u8> = [1, 2, 3, 4, 5, 6, 7, 8]
  selection = Selection.from_mask(4, 2, [0, 255, 255, 0, 255, 0, 0, 255])
  selection.adjust(edit photo, 1, (x, y, edit samples) => {
    for i, edit sample in samples { sample += u8(100 * y + 10 * (x + i)) }
  })

  expect photo == [1, 12, 23, 4, 105, 6, 7, 138]
}

test "a NaN in an adjustment doesn't reach unselected pixels" {
  var photo: List<F32> = [0.25, 0.0, 0.5]
  Selection.from_mask(3, 1, [0, 51, 255]).blend(edit photo, 1, [F32.nan(), 5.0, 0.125])
  expect photo == [0.25, 1.0, 0.125]
}

test "floats are mixed by their coverage, in edges of any length" (
  width: Long,
  channels: FewChannels,
  seed: u32,
) {
  mask = blotches(width, 2, seed)
  var rng = random.new(seed)
  original = List.filled_by(width * 2 * channels, _ => F32(4.0 * rng.float() - 1.0))
  adjusted = List.filled_by(original.size, _ => F32(4.0 * rng.float() - 1.0))
  var photo = copy original
  mask.selection().blend(edit photo, channels, adjusted)
  for i, sample in photo {
    expect is_float_mix(sample, original[i], adjusted[i], mask.pixels[i / channels])
  }
}

const odd_floats: List<F32> = [
  0.0,
  -0.0,
  1e-45,
  0.3,
  -3e38,
  F32.max_value(),
  F32.infinity(),
  -F32.infinity(),
  F32.nan(),
]

test "floats that are huge, infinite or NaN are mixed too" {
  // One soft edge has every coverage, and is long enough for the vector loop and the one after it.
  ramp = Selection.from_mask(511, 1, List.filled_by(511, i => u8.wrap(i)))
  (original, adjusted) = (each(odd_floats), each(odd_floats))
  var photo = List.filled(511, original)
  ramp.adjust(edit photo, 1, (_, _, edit samples) => samples.fill(adjusted))
  for i, sample in photo { expect is_float_mix(sample, original, adjusted, u8.wrap(i)) }
}

test "a photo of the wrong size is refused, and left alone" {
  selection = Selection.everything(2, 1)
  var photo: List<u8> = [1, 2, 3, 4]
  expect selection.blend(edit photo, 2, [9, 9, 9]) fails WrongSize { expected: 4, found: 3 }
  expect selection.blend(edit photo, 1, [9, 9]) fails WrongSize { expected: 2, found: 4 }
  expect photo == [1, 2, 3, 4]
}
