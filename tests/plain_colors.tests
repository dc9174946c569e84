// The model for selecting by color. It's written plainly, in numbers that are never rounded.
import big { Integer }

// A finite number, in units that are small enough for any F64 to be whole.
pub fn exactly(number: F64) -> Integer {
  (fraction, exponent) = number.frexp()
  digits = Integer.from_float(fraction.ldexp(53)) else panic("it's finite")
  digits.shl(exponent + 1_074)
}

pub fn plain_match(distance: Integer, tolerance: Integer, softness: Integer) -> u8 {
  if distance.compare(tolerance) <= 0 { return 255 }
  left = tolerance.add(softness).sub(distance)
  if left.sign() <= 0 { return 0 }
  nearest = left.mul_int(255).div_rounded(softness, :half_up)?.to_int() else panic("it's a byte")
  u8(nearest)
}
