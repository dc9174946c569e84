// Blurs a row sideways.
//
// A running sum along a row has to wait for each pixel in turn. But it's also the running sum, over
// every eighth pixel, of the totals of eight. So the totals are taken first, three times over, and
// then eight running sums go side by side in one vector.
import masks
import cpu/simd512
import ./kernels { Kernel, Scale, accumulate, block, fine_scale }
import ./mirrors
import ./runs { Coverage, Position, Run }

// A kernel, and room for each stage of a line.
pub type Across {
  kernel: Kernel,
  scale: Scale,
  pixels: List<Coverage> = [],
  twos: List<Twos> = [],
  fours: List<Fours> = [],
  eights: List<Eights> = [],
}

// Pixels that have been totaled in groups of that many, three times over.
type Twos = u16 where it <= 255 * 8
type Fours = u16 where it <= 255 * 64
type Eights = i32 where 0 <= it <= 255 * 512

// The widest photo, in whole blocks.
const max_line = runs.max_side.round_up(block)

pub fn Across.new(kernel: Kernel) -> Across {
  Across { kernel, scale: Scale(kernel, 255, 255 * fine_scale) }
}

// Blurs whole blocks from column `left` on, given the row's runs from one radius before that.
internal simd fn Across.blur(edit self, source: [Run], left: Position, edit blurred: [u16]) {
  require source.size > 0, blurred.size <= max_line, blurred.size % block == 0
  proved require runs.are_in_order(source)

  (radius, right) = (@kernel.radius, left + blurred.size)

  // The middle of a long run stays flat, and so do the row's first and last runs at their far ends.
  var done: Size = 0, first: Size = 0, index: Size = 0
  loop {
    run = source[index]
    is_last = index == source.size - 1 or run.end() >= right + radius
    start = if index == 0 {
      0
    } else {
      min(source[index - 1].end() + radius - left, blurred.size).round_up(block)
    }

    // Even with no radius, a pixel is left over, so that the next stretch starts in this run.
    end = if is_last { blurred.size } else { (run.end() - max(radius, 1) - left).round_down(block) }
    if start < end or is_last {
      if done < start {
        @blur_all(source[first..], left + done, edit blurred[done..start])
      }

      blurred[start..end].fill(u16(run.coverage()) * fine_scale)
      if is_last { return }
      (done, first) = (end, index)
    }

    index = next_long(source, index + 1, 2 * radius + 3 * block, right + radius)
  }
}

// The index of the first run from `from` on that's long, reaches a column or is the row's last.
inline fn next_long(all: [Run], from: Size, length: Size, column: Size) -> Size {
  require 0 < from < all.size, length < 1 << 30, column < 1 << 30

  var at = from
  while at + 32 < all.size {
    all.prefetch(at + 256)
    all.prefetch(at + 272)
    found = masks.bitmask_x32(k => {
      (start, end) = (i32(all[at + k - 1].end()), i32(all[at + k].end()))
      (end - start >= i32(length)) | (end >= i32(column))
    })

    if found != 0 { return at + found.trailing_zeros() }
    at += 32
  }

  while at + 1 < all.size and all[at].end() < min(all[at - 1].end() + length, column) { at += 1 }
  at
}

// The same as `blur`, but it skips no flat stretch. This is the vector loop, which takes a block at
// a time.
simd fn Across.blur_all(edit self, source: [Run], left: Size, edit blurred: [u16]) {
  require source.size > 0, left + blurred.size <= 2 * max_line
  proved require runs.are_in_order(source)

  simd512.enable()

  // The line ends with the pixels that the blur depends on. Those before them only start the sums,
  // so they can all have the first run's coverage, whatever the row has there (see kernels.stet).
  (radius, lead) = (@kernel.radius, lead_in(source[0], left, @kernel.radius))
  size = @kernel.farthest_tap() + reach_of_totals + lead + blurred.size
  flat = size - (blurred.size + 2 * radius)
  @pixels.grow_to(size + spare, 0)
  @pixels[..flat].fill(source[0].coverage())
  mirrors.unpack(source, left - radius, edit @pixels[flat..size])
  @total_in_eights(size)

  (taps, count, scale) = (@kernel.taps(), lead + blurred.size, @scale)
  back = @kernel.farthest_tap()
  (a, b) = (@eights[back - taps[0]..][..count], @eights[back - taps[1]..][..count])
  (c, d) = (@eights[back - taps[2]..][..count], @eights[back - taps[3]..][..count])
  (e, f) = (@eights[back - taps[4]..][..count], @eights[back - taps[5]..][..count])
  (g, h) = (@eights[back - taps[6]..][..count], @eights[back - taps[7]..][..count])
  var first = [0.0; 8], second = [0.0; 8]
  var third = [F64(@kernel.weight() * source[0].coverage()); 8], at: Size = 0
  while at + block <= count {
    var differences = [i32(0); block], thirds = [0.0; block]
    for k in 0..block {
      x = at + k
      differences[k] = a[x] + b[x] + c[x] + d[x] - e[x] - f[x] - g[x] - h[x]
    }

    for group in 0..block / 8 {
      var sums = [0.0; 8]
      for k in 0..8 { sums[k] = F64(differences[8 * group + k]) }
      accumulate(edit first, edit sums)
      accumulate(edit second, edit sums)
      accumulate(edit third, edit sums)
      for k in 0..8 { thirds[8 * group + k] = sums[k] }
    }

    if at >= lead {
      edit out = blurred[at - lead..at - lead + block]
      for k in 0..block {
        out[k] = u16(scale.apply(thirds[k]).to_int_clamped(0, 65_535))
      }
    }

    at += block
  }
}

// How many pixels the sums take in, in whole blocks, before they give the blur at column `left`.
// That's two radii, less any that begin the line in the first run or its mirror image, since those
// would leave the sums as they start.
inline fn lead_in(first: Run, left: Size, radius: Size) -> Size {
  start = left - radius
  flat = if start >= -first.end() { first.end() - start } else { 0 }
  max(2 * radius - flat, 0).round_up(block)
}

// Each of the eights reads this many pixels after its own.
const reach_of_totals = 21

// The totals are taken in whole vectors, so each stage has this much room to spare.
const spare = 64

inline fn Across.total_in_eights(edit self, size: Size) {
  @twos.grow_to(size + spare, 0)
  @fours.grow_to(size + spare, 0)
  @eights.grow_to(size + spare, 0)
  count = size.round_up(32)
  pixels = @pixels[..count + 3]
  edit twos = @twos[..count + 6]
  edit fours = @fours[..count + 12]
  edit eights = @eights[..count]
  for x in 0..count {
    twos[x] = u16(pixels[x]) + 3 * (u16(pixels[x + 1]) + pixels[x + 2]) + pixels[x + 3]
  }

  for x in 0..count {
    fours[x] = twos[x] + 3 * (twos[x + 2] + twos[x + 4]) + twos[x + 6]
  }

  for x in 0..count {
    eights[x] = i32(fours[x] + fours[x + 12]) + 3 * i32(fours[x + 4] + fours[x + 8])
  }
}
