// A blur that's close to a Gaussian: three box blurs, one after another.
//
// A box blur is a running sum of the difference between two pixels. So three of them are three
// running sums of a difference between eight, whatever the radius. The sums are exact, so a pixel
// gets the same answer wherever they start.
import ./patches { Radius }

// Lines are worked on in whole blocks of this many pixels.
pub const block = 32

// Between the two directions, coverage is multiplied by this, to use all 16 bits.
pub const fine_scale = 257

// The widths of three boxes, which are odd, and together reach `radius` pixels each way.
pub data Kernel { radius: Radius, a: BoxWidth, b: BoxWidth, c: BoxWidth }

// The limit is what the largest radius needs.
pub type BoxWidth = u16 where 1 <= it <= 43_691

pub fn Kernel.new(radius: Radius) -> Kernel {
  Kernel { radius, a: box_width(radius + 2), b: box_width(radius + 1), c: box_width(radius) }
}

inline fn box_width(thirds: Int) -> u16 { u16(thirds / 3 * 2 + 1) }

pub fn Kernel.weight(self) -> Size { Int(@a) * @b * @c }

// Whether an F64 holds every sum of 16-bit pixels exactly.
pub fn Kernel.fits_floats(self) -> Bool { @weight() < 1 << (53 - 16) }

// How far back the pixels are that the difference reads. It adds the first four, and subtracts the
// rest. The sums are then the blur of the pixel that's one radius back.
pub fn Kernel.taps(self) -> [Size; 8] {
  (a, b, c) = (Int(@a), Int(@b), Int(@c))
  [0, a + b, a + c, b + c, a, b, c, a + b + c]
}

pub fn Kernel.farthest_tap(self) -> Size { Int(@a) + @b + @c }

// Scales a blur's sum back to a coverage. The sum first drops all but its top 30 bits.
pub data Scale { shift: Shift, unit: F64, factor: F32 }
pub type Shift = Int where 0 <= it < 63

// Turns a blur of numbers that go up to `from` into one that goes up to `to`.
pub fn Scale.new(kernel: Kernel, from: u16, to: u16) -> Scale {
  largest = kernel.weight() * from
  shift = max(largest.bit_width() - 30, 0)
  Scale {
    shift,
    unit: 1.0 / F64(1 << shift),
    factor: F32(F64(to) * F64(1 << shift) / F64(largest)),
  }
}

// Rounding this down gives the whole number that's nearest to the scaled sum.
pub inline fn Scale.apply<S: Sum>(self, sum: S) -> F32 { sum.top_bits(self) * @factor + 0.5 }

// A number that holds a running sum exactly.
pub trait Sum: Plain {
  from_int(number: Int) -> Self uses nothing
  from_difference(difference: i32) -> Self uses nothing
  plus(self, other: Self) -> Self uses nothing
  top_bits(self, scale: Scale) -> F32 uses nothing
}

pub Int is Sum {
  fn from_int(number: Int) -> Int { number }
  fn from_difference(difference: i32) -> Int { difference }
  fn plus(self, other: Int) -> Int { self + other }
  fn top_bits(self, scale: Scale) -> F32 { F32(i32(self >> scale.shift)) }
}

// It's exact below 2^53, and vectors add it with no test for overflow.
pub F64 is Sum {
  fn from_int(number: Int) -> F64 { F64(number) }
  fn from_difference(difference: i32) -> F64 { F64(difference) }
  fn plus(self, other: F64) -> F64 { self + other }
  fn top_bits(self, scale: Scale) -> F32 { F32((self * scale.unit).floor()) }
}

// Adds some numbers to as many running sums, and replaces them with the sums.
pub inline fn accumulate<S: Sum, n>(edit totals: [S], edit added: [S; n]) {
  require totals.size == n

  for k in 0..n { added[k] = totals[k].plus(added[k]) }
  for k in 0..n { totals[k] = added[k] }
}
