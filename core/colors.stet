// Matches each pixel of a photo against the colors that were clicked.
part colors/distances

import ./fades { Distance, Fade }
import ./runs { Coverage }
import ./sizes { Channels }

// A sample that can be compared with a clicked color. This isn't part of Sample, so that an
// importer's own kind of sample needs nothing more to be adjusted.
pub trait Measurable: Plain {
  // Whether every value is a whole number from 0 to 2^24. Such samples are quicker to match.
  const is_whole: Bool

  // The sample's value, in the units of a tolerance.
  level(self) -> F32 uses nothing
}

pub u8 is Measurable {
  is_whole = true

  fn level(self) -> F32 { F32(self) }
}

pub u16 is Measurable {
  is_whole = true

  fn level(self) -> F32 { F32(self) }
}

pub F32 is Measurable {
  is_whole = false

  fn level(self) -> F32 { self }
}

// The clicked colors, which each have the first `compared` of a pixel's `channels`.
pub type Palette { channels: Channels, compared: Channels, colors: List<List<F32>> }
  where compared <= channels

// The `clicked` pixels are counted a row at a time.
pub fn Palette.new<S: Measurable>(
  photo: [S],
  channels: Channels,
  compared: Channels,
  clicked: [Int],
) -> Palette {
  claim result.channels == channels and result.compared == compared
  claim if S.is_whole {
    are_colors_of(result.colors, photo, channels, compared, clicked)
  }

  var colors = List<List<F32>>()
  for pixel in clicked {
    color = photo.chunk(pixel, channels)[..compared].map(sample => sample.level())
    if S.is_whole or color.all(level => level.is_finite()) { colors.push(color) }
  }

  Palette { channels, compared, colors }
}

// Cuts each coverage of the mask down to its pixel's match, if that's lower.
pub fn Palette.cut_down<S: Measurable>(self, edit mask: [Coverage], photo: [S], fade: Fade) {
  require photo.size == mask.size * @channels
  claim every i in 0..mask.size { mask[i] <= (old mask)[i] }
  claim if S.is_whole {
    every i in 0..mask.size { mask[i] == min((old mask)[i], @match_at(photo, i, fade)) }
  }

  mask.parallel_chunks(1_024 * block, (start, edit part) => {
    @cut_part_down(edit part, start, photo, fade)
  })
}

// This many pixels are matched side by side.
const block = 32

// This mask is for the pixels from `start` on.
simd fn Palette.cut_part_down<S: Measurable>(
  self,
  edit mask: [Coverage],
  start: Size,
  photo: [S],
  fade: Fade,
) {
  claim every i in 0..mask.size { mask[i] <= (old mask)[i] }
  claim if S.is_whole {
    every i in 0..mask.size {
      mask[i] == min((old mask)[i], @match_at(photo, start + i, fade))
    }
  }

  var planes = List.filled(@compared, [F32(0); block])
  for first in 0..mask.size by block {
    invariant every i in 0..mask.size {
      if i >= first {
        mask[i] == (old mask)[i]
      } else if S.is_whole {
        mask[i] == min((old mask)[i], @match_at(photo, start + i, fade))
      } else {
        mask[i] <= (old mask)[i]
      }
    }

    edit coverages = mask[first..min(first + block, mask.size)]
    load(edit planes, photo, @channels, start + first, coverages.size)
    matches = if S.is_whole { @whole_matches(planes, fade) } else { @exact_matches(planes, fade) }
    for k, edit coverage in coverages { coverage = min(coverage, matches[k]) }
  }
}

// Gives each plane one channel of `count` pixels, with an infinity in place of any NaN.
inline fn load<S: Measurable>(
  edit planes: [[F32; block]],
  photo: [S],
  channels: Channels,
  first: Size,
  count: Size,
) {
  require count <= block
  claim if S.is_whole {
    every k in 0..count {
      identical(lane(planes, k), color_at(photo, (first + k) * channels, planes.size))
    }
  }

  samples = photo[first * channels..][..count * channels]
  for channel in 0..planes.size {
    invariant if S.is_whole {
      every c in 0..channel {
        every k in 0..count {
          identical(planes[c][k], level_at(photo, (first + k) * channels + c))
        }
      }
    }

    edit plane = planes[channel]
    for k in 0..count { plane[k] = samples[k * channels + channel].level() }
    if S.is_whole { continue }
    for k in 0..block {
      plane[k] = if plane[k].is_nan() { F32.infinity() } else { plane[k] }
    }
  }
}

inline fn Palette.whole_matches(self, planes: [[F32; block]], fade: Fade) -> [Coverage; block] {
  claim every k in 0..block { result[k] == @match_of(lane(planes, k), fade) }

  distances = @rounded_distances(planes)
  var matches = [Coverage(0); block]
  for k in 0..block { matches[k] = fade.whole_match(distances[k]) }
  matches
}

// Rounded distances settle nearly every block of a real photo.
inline fn Palette.exact_matches(self, planes: [[F32; block]], fade: Fade) -> [Coverage; block] {
  distances = @rounded_distances(planes)
  var matches = [Coverage(0); block], strongest = [Coverage(0); block]
  for k in 0..block { (matches[k], strongest[k]) = fade.bounds(distances[k]) }
  if matches == strongest { return matches }

  (nearest, rest) = @exact_distances(planes)
  for k in 0..block {
    if matches[k] != strongest[k] { matches[k] = fade.exact_match((nearest[k], rest[k])) }
  }

  matches
}

// Each pixel's distance from the closest color, to the nearest F32.
inline fn Palette.rounded_distances(self, planes: [[F32; block]]) -> [F32; block] {
  claim every k in 0..block {
    identical(result[k], distance_from(lane(planes, k), @colors, @colors.size))
  }

  var closest = [F32.infinity(); block]
  for color in @colors {
    var largest = [F32(0); block]
    for channel, plane in planes {
      invariant every k in 0..block {
        identical(largest[k], difference_in(lane(planes, k), color, channel))
      }

      level = color[channel]
      for k in 0..block {
        difference = (plane[k] - level).abs()
        largest[k] = if difference > largest[k] { difference } else { largest[k] }
      }
    }

    for k in 0..block {
      closest[k] = if largest[k] < closest[k] { largest[k] } else { closest[k] }
    }
  }

  closest
}

// Like `rounded_distances`, with both parts of each Distance.
simd fn Palette.exact_distances(self, planes: [[F32; block]]) -> ([F64; block], [F64; block]) {
  var closest = [F64.infinity(); block], closest_rest = [0.0; block]
  for color in @colors {
    var largest = [0.0; block], largest_rest = [0.0; block]
    for channel, plane in planes {
      level = color[channel]
      for k in 0..block {
        (difference, rest) = fades.distance_between(plane[k], level)
        is_larger = fades.is_less((largest[k], largest_rest[k]), (difference, rest))
        largest[k] = if is_larger { difference } else { largest[k] }
        largest_rest[k] = if is_larger { rest } else { largest_rest[k] }
      }
    }

    for k in 0..block {
      is_closer = fades.is_less((largest[k], largest_rest[k]), (closest[k], closest_rest[k]))
      closest[k] = if is_closer { largest[k] } else { closest[k] }
      closest_rest[k] = if is_closer { largest_rest[k] } else { closest_rest[k] }
    }
  }

  (closest, closest_rest)
}
