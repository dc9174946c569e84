// Covers a disc of pixels exactly, with boxes that are all the same size.
//
// A disc has a tip of one pixel on each of its four sides. Without those, its sides are straight
// for about 3 times the square root of its radius, so a box of that size fits in every corner of
// its rim. That takes about 2.3 boxes for each pixel of radius, and a few more fill the middle.
import ./patches { Radius }
import ./runs { Side }

// Places are (x, y) from the disc's center, and a box's is its top left pixel. It reaches `reach`
// pixels to each side and `rise` above and below.
pub data Disc {
  reach: Radius,
  rise: Radius,
  box_width: BoxSide,
  box_height: BoxSide,
  boxes: List<(Offset, Offset)>,
  tips: List<(Offset, Offset)>,
}

// A box has a pixel in its middle.
pub type BoxSide = Int where 1 <= it < 1 << 17 and it % 2 == 1
pub type Offset = Int where -(1 << 17) < it < 1 << 17

// How far a disc reaches to each side, in the row that's `rise` from its middle.
pub fn half_chord(radius: Radius, rise: Int) -> Radius {
  require 0 <= rise <= radius

  (radius * radius - rise * rise).isqrt()
}

// The disc is cropped to the distances that there are in a photo of some size.
pub fn Disc.new(radius: Radius, width: Side, height: Side) -> Disc {
  require radius > 0

  (body_x, body_y) = (min(radius, width) - 1, min(radius, height) - 1)
  side = half_chord(radius, radius - 1)
  (half_x, half_y) = (min(side, body_x), min(side, body_y))

  // How far to the side a box's center can go, in each row that it can be in.
  slack: List<Radius> =
    List.filled_by(body_y - half_y + 1, y => min(half_chord(radius, y + half_y), body_x) - half_x)

  // The middle comes first, since it often settles a pixel by itself.
  var centers = List<(Radius, Radius)>()
  for y in 0..slack.size by 2 * half_y + 1 {
    for x in 0..slack[y] by 2 * half_x + 1 { centers.push((x, y)) }
    centers.push((slack[y], y))
  }

  top = slack.size - 1
  for x in 0..slack[top] by 2 * half_x + 1 { centers.push((x, top)) }
  for y, x in slack {
    if slack.get(y + 1) != x { centers.push((x, y)) }
  }

  var boxes = List<(Offset, Offset)>()
  for (x, y) in centers {
    boxes.push((x - half_x, y - half_y))
    if x > 0 { boxes.push((-x - half_x, y - half_y)) }
    if y > 0 { boxes.push((x - half_x, -y - half_y)) }
    if x > 0 and y > 0 { boxes.push((-x - half_x, -y - half_y)) }
  }

  var tips = List<(Offset, Offset)>()
  if radius < width { tips.extend([(-radius, 0), (radius, 0)]) }
  if radius < height { tips.extend([(0, -radius), (0, radius)]) }
  Disc {
    reach: min(radius, width - 1),
    rise: min(radius, height - 1),
    box_width: 2 * half_x + 1,
    box_height: 2 * half_y + 1,
    boxes,
    tips,
  }
}
