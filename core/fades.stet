// Turns a pixel's distance from the clicked colors into its match.
import math
import ./runs { Coverage, full }

// A match is full up to `tolerance`, and falls to 0 over `softness`. Both are finite, and neither
// is negative.
pub data Fade { tolerance: F64, softness: F64 }

// The difference of two F32s needn't fit even in an F64, so it's kept as the nearest F64 and what
// that leaves out.
pub type Distance = (F64, F64)

pub inline fn is_less(a: Distance, b: Distance) -> Bool {
  (a.0 < b.0) | ((a.0 == b.0) & (a.1 < b.1))
}

// If one sample is infinite, so is the first part, and the second means nothing.
pub inline fn distance_between(a: F32, b: F32) -> Distance {
  (high, low) = if a > b { (F64(a), F64(b)) } else { (F64(b), F64(a)) }
  nearest = high - low

  // This is Knuth's two-sum, which finds the rounding error exactly.
  rounded_low = high - nearest
  (nearest, (high - (nearest + rounded_low)) + (rounded_low - low))
}

// The match at a whole distance of up to 2^32. It's exact if the settings are whole too, since a
// quotient of such numbers is either just a half, or too far from one to be rounded to it.
pub inline fn Fade.whole_match(self, distance: F64) -> Coverage {
  @match_beyond(distance - @tolerance)
}

// The weakest and the strongest match that a distance can have, if it was rounded to this F32.
pub inline fn Fade.bounds(self, distance: F32) -> (Coverage, Coverage) {
  farthest = F64(distance) * (1.0 + 1e-7)
  closest = F64(min(distance, F32.max_value())) * (1.0 - 1e-7)  // It may have overflowed.
  (@match_beyond(farthest - @tolerance), @match_beyond(closest - @tolerance))
}

// The match at any distance, with no error at all.
pub fn Fade.exact_match(self, distance: Distance) -> Coverage {
  // The subtraction is exact wherever it cancels, so the excess is good to 15 digits.
  excess = (distance.0 - @tolerance) + distance.1
  weakest = @match_beyond(excess * (1.0 + 1e-14))
  strongest = @match_beyond(excess * (1.0 - 1e-14))
  if weakest == strongest { return weakest }

  // The match is within a hair of `strongest` less a half. This has the sign of their difference.
  margin = math.exact_dot(
    [510.0, 511.0 - 2.0 * F64(strongest), -510.0, -510.0],
    [@tolerance, @softness, distance.0, distance.1],
  )
  if margin >= 0.0 { strongest } else { weakest }
}

// The match at `excess` beyond the tolerance. It never adds the two settings, since their sum could
// overflow, or lose the smaller one.
inline fn Fade.match_beyond(self, excess: F64) -> Coverage {
  lost = u8((255.0 * excess / @softness - 0.5).ceil().to_int_clamped(0, 255))
  if excess <= 0.0 { full } else if excess >= @softness { 0 } else { full - lost }
}

pub spec fn Fade.is_as_tolerant_as(self, other: Fade) -> Bool {
  0.0 <= other.tolerance <= @tolerance < F64.infinity()
    and 0.0 <= @softness < F64.infinity()
    and identical(@softness, other.softness)
}

// Rounding never swaps two numbers, at any step of the formula.
pub proof fn closer_matches_better(fade: Fade, far: F32, wider: Fade, near: F32) {
  require wider.is_as_tolerant_as(fade), 0.0 <= near <= far
  claim fade.whole_match(far) <= wider.whole_match(near)

  prove F64(near) <= F64(far) by { cases far <= F32.max_value() }

  (less, more, softness) = (F64(near) - wider.tolerance, F64(far) - fade.tolerance, fade.softness)
  prove less <= F64(near) - fade.tolerance <= more
  if 0.0 < less and more < softness {
    prove 255.0 * less <= 255.0 * more
    (low, high) = (255.0 * less / softness, 255.0 * more / softness)
    prove low <= high
    prove low - 0.5 <= high - 0.5
    prove (low - 0.5).ceil() <= (high - 0.5).ceil()
    prove (low - 0.5).ceil().to_int_clamped(0, 255) <= (high - 0.5).ceil().to_int_clamped(0, 255)
  }
}
