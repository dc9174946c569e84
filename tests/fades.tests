import random
import ../core/fades { Fade, distance_between }
import ./plain_colors { exactly, plain_match }

fn expected(fade: Fade, a: F64, b: F64) -> u8 {
  plain_match(exactly(a).sub(exactly(b)).abs(), exactly(fade.tolerance), exactly(fade.softness))
}

fn expect_exact(fade: Fade, a: F32, b: F32) {
  right = expected(fade, a, b)
  expect fade.exact_match(distance_between(a, b)) == right
  (weakest, strongest) = fade.bounds((a - b).abs())
  expect weakest <= right <= strongest
}

test "whole numbers match exactly, and a half rounds up" {
  fade = Fade { tolerance: each(0.0, 10.0), softness: each(0.0, -0.0, 1.0, 20.0, 102.0, 510.0) }
  for distance in 0..530 {
    expect fade.whole_match(F64(distance)) == expected(fade, F64(distance), 0.0)
  }
}

test "any whole settings match exactly" (distance: u16, tolerance: u16, softness: u32) {
  fade = Fade { tolerance: F64(tolerance), softness: F64(softness) }
  expect fade.whole_match(F64(distance)) == expected(fade, F64(distance), 0.0)
}

test "the largest and smallest numbers match exactly" {
  (most, least) = (F32.max_value(), F32.from_bits(1))
  pairs: List<(F32, F32)> = [(most, -most), (most, -1.0), (most, 1.0), (0.25, -least), (least, 0.0)]
  settings = [0.0, F64.from_bits(1), 0.25, F64(most), 2.0 * F64(most), F64.max_value()]
  for tolerance in settings {
    for softness in settings {
      for (a, b) in pairs { expect_exact(Fade { tolerance, softness }, a, b) }
    }
  }
}

test "floats match exactly, even within a hair of a half" (seed: u32) {
  var rng = random.new(seed)
  (a, b) = (some_sample(edit rng), some_sample(edit rng))
  distance = (F64(a) - F64(b)).abs()
  softness = distance.ldexp(-rng.below(60))
  tolerance = distance - softness * (F64(rng.below(255)) + 0.5) / 255.0
  for near in [tolerance.nextafter(0.0), tolerance, tolerance.nextafter(F64.infinity())] {
    expect_exact(Fade { tolerance: near, softness }, a, b)
  }
}

fn some_sample(edit rng: random.Rng) -> F32 { F32((rng.float() - 0.5).ldexp(rng.between(-40, 90))) }
