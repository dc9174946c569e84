// Says what one pixel's distance is, for proofs about whole samples. None of this is compiled.
part of colors

// The levels of the `count` samples from `start`.
pub spec fn color_at<S: Measurable>(photo: [S], start: Int, count: Int) -> [F32] {
  range_list(0, count).map(channel => level_at(photo, start + channel))
}

spec fn level_at<S: Measurable>(photo: [S], at: Int) -> F32 {
  if 0 <= at < photo.size { photo[at].level() } else { 0.0 }
}

// The color of one pixel in a block.
spec fn lane(planes: [[F32; block]], k: Int) -> [F32] { planes.map(plane => plane.get(k) else 0.0) }

// The largest difference in the first `count` channels.
spec fn difference_in(a: [F32], b: [F32], count: Int) -> F32 {
  claim result >= 0.0

  if not (0 < count <= min(a.size, b.size)) { return 0.0 }
  (earlier, last) = (difference_in(a, b, count - 1), (a[count - 1] - b[count - 1]).abs())
  if last > earlier { last } else { earlier }
}

// How much a pixel differs from the closest of the first `count` colors.
pub spec fn distance_from(pixel: [F32], colors: [List<F32>], count: Int) -> F32 {
  claim result >= 0.0
  claim if count <= colors.size {
    (every i in 0..count { result <= difference_in(pixel, colors[i], pixel.size) })
      and (result == F32.infinity()
        or any i in 0..count { result == difference_in(pixel, colors[i], pixel.size) })
  }

  if not (0 < count <= colors.size) { return F32.infinity() }
  earlier = distance_from(pixel, colors, count - 1)
  last = difference_in(pixel, colors[count - 1], pixel.size)
  if last < earlier { last } else { earlier }
}

pub spec fn Palette.match_of(self, pixel: [F32], fade: Fade) -> Coverage {
  opaque

  fade.whole_match(distance_from(pixel, @colors, @colors.size))
}

pub spec fn Palette.match_at<S: Measurable>(self, photo: [S], at: Int, fade: Fade) -> Coverage {
  @match_of(color_at(photo, at * @channels, @compared), fade)
}

spec fn are_colors_of<S: Measurable>(
  colors: [List<F32>],
  photo: [S],
  channels: Int,
  compared: Int,
  clicked: [Int],
) -> Bool {
  colors.size == clicked.size and every i, pixel in clicked {
    identical(colors[i], color_at(photo, pixel * channels, compared))
  }
}

pub proof fn more_never_matches_less<S: Measurable>(
  photo: [S],
  few: Palette,
  clicked: [Int],
  many: Palette,
  more_clicked: [Int],
  fade: Fade,
  wider: Fade,
) {
  require few.channels == many.channels, few.compared == many.compared
  require are_colors_of(few.colors, photo, few.channels, few.compared, clicked)
  require are_colors_of(many.colors, photo, few.channels, few.compared, more_clicked)
  require every pixel in clicked { more_clicked.has(pixel) }
  require wider.is_as_tolerant_as(fade)
  claim every at in 0..photo.size {
    few.match_at(photo, at, fade) <= many.match_at(photo, at, wider)
  } by {
    pixel = color_at(photo, at * few.channels, few.compared)
    far = distance_from(pixel, few.colors, few.colors.size)
    near = distance_from(pixel, many.colors, many.colors.size)
    more_colors_are_closer(pixel, few.colors, many.colors)
    fades.closer_matches_better(fade, far, wider, near)
  }
}

proof fn more_colors_are_closer(pixel: [F32], few: [List<F32>], many: [List<F32>]) {
  require every color in few {
    any other in many { identical(other, color) }
  }

  claim distance_from(pixel, many, many.size) <= distance_from(pixel, few, few.size)
}
