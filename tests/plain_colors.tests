// The model for selecting by color. It's written plainly, in numbers that are never rounded.
import big { Integer }
import marquee { Click, Measurable, Selection }
import random
import ./masks { Mask, blotches }

// A finite number, in units that are small enough for any F64 to be whole.
pub fn exactly(number: F64) -> Integer {
  (fraction, exponent) = number.frexp()
  digits = Integer.from_float(fraction.ldexp(53)) else panic("it's finite")
  digits.shl(exponent + 1_074)
}

pub fn plain_match(distance: Integer, tolerance: Integer, softness: Integer) -> u8 {
  if distance.compare(tolerance) <= 0 { return 255 }
  left = tolerance.add(softness).sub(distance)
  if left.sign() <= 0 { return 0 }
  nearest = left.mul_int(255).div_rounded(softness, :half_up)?.to_int() else panic("it's a byte")
  u8(nearest)
}

// The arguments of a call.
pub data Pick<S: Measurable> {
  width: Int,
  height: Int = 1,
  photo: List<S>,
  channels: Int = 1,
  clicks: List<Click> = [Click { x: 0, y: 0 }],
  tolerance: F64 = 0.0,
  softness: F64 = 0.0,
  compared: Int? = none,
  within: Selection? = none,
  ignore_grain: Bool = false,
}

pub fn Pick.range(self) -> Selection {
  Selection.color_range(
    @width, @height, @photo, @channels, @clicks, @tolerance, @softness, @compared, @within,
    @ignore_grain,
  )
}

pub fn Pick.wand(self) -> Selection {
  Selection.wand(
    @width, @height, @photo, @channels, @clicks, @tolerance, @softness, @compared, @within,
    @ignore_grain,
  )
}

pub fn Pick.plain_range(self, value: fn(S) -> F64) -> Mask {
  pixels =
    @photo.chunks(@channels).map(pixel => exact_color(pixel[..@compared else @channels].map(value)))
  clicked = @clicks.filter_map(click => pixels[click.y * @width + click.x])
  (tolerance, softness) = (exactly(@tolerance), exactly(@softness))
  own = Mask.of(@width, @height, (x, y) => {
    color = pixels[y * @width + x] else return 0
    var distances = clicked.map(other => difference(color, other))
    distances.sort_with((a, b) => a.compare(b) < 0)
    closest = distances.first() else return 0
    plain_match(closest, tolerance, softness)
  })

  matches = if @ignore_grain { plain_medians(own) } else { own }
  Mask.of(@width, @height, (x, y) => min(matches.at(x, y), @within?.coverage_at(x, y) else 255))
}

fn plain_medians(matches: Mask) -> Mask {
  Mask.of(matches.width, matches.height, (x, y) => {
    var nine = List<u8>()
    for v in y - 1..=y + 1 {
      for u in x - 1..=x + 1 {
        nine.push(matches.at(u.clamp(0, matches.width - 1), v.clamp(0, matches.height - 1)))
      }
    }

    nine.sorted()[4]
  })
}

// A pixel has a path of some strength if it's joined to a click by matches that are all that
// strong.
pub fn plain_wand(matches: Mask, clicks: [Click]) -> Mask {
  var best = Mask.of(matches.width, matches.height, (_, _) => 0)
  for strength in Set.of(matches.pixels).keys().sorted() {
    var next = clicks.map(click => (click.x, click.y))
    while next.pop() is some((x, y)) {
      if matches.at(x, y) >= strength and best.at(x, y) < strength {
        best.pixels[y * best.width + x] = strength
        next.extend([(x - 1, y), (x + 1, y), (x, y - 1), (x, y + 1)])
      }
    }
  }

  best
}

// A path counts each pixel at the stronger of its match and its median, and no pixel gets more than
// its median.
pub fn plain_wand_ignoring_grain(matches: Mask, medians: Mask, clicks: [Click]) -> Mask {
  (width, height) = (matches.width, matches.height)
  stronger = Mask.of(width, height, (x, y) => max(matches.at(x, y), medians.at(x, y)))
  best = plain_wand(stronger, clicks)
  Mask.of(width, height, (x, y) => min(best.at(x, y), medians.at(x, y)))
}

fn exact_color(values: [F64]) -> List<Integer>? {
  if values.all(value => value.is_finite()) { values.map(exactly) } else { none }
}

fn difference(a: [Integer], b: [Integer]) -> Integer {
  var largest = Integer.from_int(0)
  for channel in 0..a.size {
    gap = a[channel].sub(b[channel]).abs()
    if gap.compare(largest) > 0 { largest = gap }
  }

  largest
}

pub fn some_click(width: Int, height: Int, edit rng: random.Rng) -> Click {
  Click { x: rng.below(width), y: rng.below(height) }
}

// The settings are whole, so every match is exact.
pub fn some_u8_pick(width: Int, height: Int, seed: u32) -> Pick<u8> {
  some_pick(width, height, seed, 1.0, byte => byte)
}

// The settings are in tenths, which an F64 rounds. So a match may be off by one from the model's.
pub fn some_inexact_u8_pick(width: Int, height: Int, seed: u32) -> Pick<u8> {
  some_pick(width, height, seed, 0.7, byte => byte)
}

// The samples are 257 apart, to span a u16. The settings' step is near that, so they fall at many
// places between two samples. Its quarter makes them fractions that an F64 holds exactly.
pub fn some_u16_pick(width: Int, height: Int, seed: u32) -> Pick<u16> {
  some_pick(width, height, seed, 250.25, byte => u16(byte) * 257)
}

// Samples and settings are both in sevenths, which an F32 and an F64 round differently. So many
// distances are within a hair of the tolerance, or of a match that ends in a half.
pub fn some_f32_pick(width: Int, height: Int, seed: u32) -> Pick<F32> {
  some_pick(width, height, seed, 1.0 / 7.0, odd_float)
}

// A noisy photo, whose samples are made from bytes, and settings that are multiples of `step`.
fn some_pick<S: Measurable>(
  width: Int,
  height: Int,
  seed: u32,
  step: F64,
  sample: fn(u8) -> S,
) -> Pick<S> {
  var rng = random.new(seed)
  channels = rng.between(1, 5)
  Pick {
    width,
    height,
    photo: List.filled_by(width * height * channels, _ => sample(u8(rng.below(256)))),
    channels,
    clicks: List.filled_by(rng.below(4), _ => some_click(width, height, edit rng)),
    tolerance: step * F64(rng.below(100)),
    softness: step * F64(max(rng.between(-30, 150), 0)),
    compared: if rng.chance(0.7) { rng.between(1, channels) } else { none },
    within: if rng.chance(0.4) { blotches(width, height, seed).selection() } else { none },
  }
}

// Mostly sevenths, with a few values that are tiny, huge or not finite.
fn odd_float(byte: u8) -> F32 {
  odd = [F32.nan(), F32.infinity(), -F32.infinity(), F32.max_value(), -F32.max_value(), -1e-30]
  odd.get(byte) else F32(byte) / 7.0
}
