// What feathering sees beyond the photo's frame. A row a, b, c goes on c, b, a, a, b, c, and
// likewise to its left. So does a column.
import ./runs { Coverage, Run, Side }

// The row of the photo that's seen at y, which may be beyond the frame.
pub fn row_at(y: Int, height: Side) -> Size {
  at = y.floor_mod(2 * height)
  min(at, 2 * height - 1 - at)
}

// Like `runs.unpack`, but the pixels may start left of the frame, and end right of it.
//
// Images are copied from the pixels themselves. So if those start within the frame, they only hold
// the mirrored row for as far past its right side as they start before it. A blur needs no more.
internal inline fn unpack(source: [Run], left: Int, edit pixels: [Coverage]) {
  require -2 * left <= pixels.size
  proved require runs.are_in_order(source)

  outside = max(-left, 0)
  unpack_rightward(source, left + outside, edit pixels[outside..])
  if outside > 0 {
    reflect(pixels[outside..2 * outside], edit pixels[..outside])
  }
}

inline fn unpack_rightward(source: [Run], left: Size, edit pixels: [Coverage]) {
  proved require runs.are_in_order(source)

  var done = min(source[source.size - 1].end() - left, pixels.size)
  runs.unpack(source, left, edit pixels[..done])
  while done < pixels.size {
    count = min(done, pixels.size - done)
    reflect(pixels[done - count..done], edit pixels[done..done + count])
    done += count
  }
}

inline fn reflect(pixels: [Coverage], edit image: [Coverage]) {
  require 0 < pixels.size and image.size == pixels.size

  for k in 0..image.size { image[k] = pixels[pixels.size - 1 - k] }
}
