// A blur that's close to a Gaussian: three box blurs, one after another.
//
// A box blur is a running sum of the difference between two pixels. So three of them are three
// running sums of a difference between eight, whatever the radius.
//
// The sums are exact, so they depend only on the pixels within a radius of the one that's blurred,
// and keep no trace of any before those. A line can therefore start as if one coverage had gone on
// forever before it, whatever is really there, mirrored or not. For such a line, the first two sums
// are 0, and the third is that coverage times the kernel's weight.
import ./patches { Radius }

// Lines are worked on in whole blocks of this many pixels.
pub const block = 32

// Between the two directions, coverage is multiplied by this, to use all 16 bits.
pub const fine_scale = 257

// The widths of three boxes, which are odd, and together reach `radius` pixels each way.
pub data Kernel { radius: Radius, a: BoxWidth, b: BoxWidth, c: BoxWidth }

// The limit is what the largest radius needs.
pub type BoxWidth = u16 where 1 <= it <= 3_335

pub fn Kernel.new(radius: Radius) -> Kernel {
  Kernel { radius, a: box_width(radius + 2), b: box_width(radius + 1), c: box_width(radius) }
}

inline fn box_width(thirds: Int) -> u16 { u16(thirds / 3 * 2 + 1) }

pub fn Kernel.weight(self) -> Size {
  // An F64 holds every sum of 16-bit pixels exactly, and vectors add it with no test for overflow.
  claim result < 1 << (53 - 16)

  Int(@a) * @b * @c
}

// How far back the pixels are that the difference reads. It adds the first four, and subtracts the
// rest. The sums are then the blur of the pixel that's one radius back.
pub fn Kernel.taps(self) -> [Size; 8] {
  (a, b, c) = (Int(@a), Int(@b), Int(@c))
  [0, a + b, a + c, b + c, a, b, c, a + b + c]
}

pub fn Kernel.farthest_tap(self) -> Size { Int(@a) + @b + @c }

// Scales a blur's sum back to a coverage. The sum first drops all but its top 30 bits.
pub data Scale { unit: F64, factor: F32 }

// Turns a blur of numbers that go up to `from` into one that goes up to `to`.
pub fn Scale.new(kernel: Kernel, from: u16, to: u16) -> Scale {
  largest = kernel.weight() * from
  shift = max(largest.bit_width() - 30, 0)
  Scale { unit: 1.0 / F64(1 << shift), factor: F32(F64(to) * F64(1 << shift) / F64(largest)) }
}

// Rounding this down gives the whole number that's nearest to the scaled sum.
pub inline fn Scale.apply(self, sum: F64) -> F32 { F32((sum * @unit).floor()) * @factor + 0.5 }

// Adds some numbers to as many running sums, and replaces them with the sums.
pub inline fn accumulate<n>(edit totals: [F64], edit added: [F64; n]) {
  require totals.size == n

  for k in 0..n { added[k] += totals[k] }
  for k in 0..n { totals[k] = added[k] }
}
