// Finds the screen pixels that lie just inside the sides of one piece of a loop.
//
// Each side has a stroke, which is a straight line of pixels. Two strokes share a pixel at an outer
// corner, and are a step apart at an inner one. A shared pixel is left to the second stroke, so a
// stroke's count of pixels is also the distance to the next, and may be 0.
import cpu/simd512
import ../outlines { Corner, piece_size }
import ../runs { Side }
import ../views { Far, Projection }

// Vectors hold coordinates that are at most this far from the view's corner. It's also the most
// pixels that a projection can have.
pub const reach = 1 << 28

// The corners of a piece, and the two that follow them.
pub data Sides { corners: [Corner], after: Corner, next: Corner }
  where 2 <= corners.size <= piece_size

// A horizontal side and the vertical one after it are a pair. A batch has this many slots, one for
// each pair and two more for each piece.
const slots = 512

type Slot = Int where 0 <= it <= slots
type Coordinate = i32 where -reach <= it <= reach

// For each slot, the coordinates on each side of the line that its pair starts on.
type Coordinates { before: [Coordinate; slots], after: [Coordinate; slots] }

// For each slot, a stroke's first pixel, whether it goes right or down, and its count of pixels.
type Strokes { firsts: [Pixel; slots], is_forward: [Flag; slots], counts: [Count; slots] }
type Pixel = i32 where -2 * reach <= it <= 2 * reach
type Flag = i32 where 0 <= it <= 1
type Count = i32 where 0 <= it <= 2 * reach + 1

// Most pieces are short, so several are worked out at once, to fill the vectors.
pub type Batch {
  across_ramps: Ramps,
  down_ramps: Ramps,
  used: Slot = 0,
  lines_x: [i32; slots] = [0; slots],
  lines_y: [i32; slots] = [0; slots],
  x: Coordinates = no_coordinates,
  y: Coordinates = no_coordinates,
  row_starts: Coordinates = no_coordinates,
  across: Strokes = no_strokes,
  down: Strokes = no_strokes,
}

const no_coordinates = Coordinates { before: [0; slots], after: [0; slots] }
const no_strokes = Strokes { firsts: [0; slots], is_forward: [0; slots], counts: [0; slots] }

// How far a stroke's first eight pixels are from its start, going backward and going forward.
type Ramps = [[Coordinate; 8]; 2]

fn ramps(step: Side) -> Ramps {
  var both: Ramps = [[0; 8]; 2]
  for k in 0..8 { (both[0][k], both[1][k]) = (i32(-k * step), i32(k * step)) }
  both
}

pub fn Batch.new(width: Side) -> Batch {
  Batch { across_ramps: ramps(1), down_ramps: ramps(width) }
}

pub inline fn Batch.clear(edit self) { @used = 0 }

pub fn Batch.is_full(self) -> Bool { @used > slots - slots_for(piece_size) }

pub fn slots_for(corner_count: Size) -> Size { corner_count / 2 + 2 }

// Adds a piece that's within `reach`.
pub inline fn Batch.add(edit self, sides: Sides) {
  require not @is_full()

  pairs = sides.corners.size / 2
  edit xs = @lines_x[@used..@used + pairs + 2]
  edit ys = @lines_y[@used..@used + pairs + 2]
  for k in 0..pairs {
    (xs[k], ys[k]) = (sides.corners[2 * k].x, sides.corners[2 * k].y)
  }

  (xs[pairs], ys[pairs], xs[pairs + 1]) = (sides.after.x, sides.after.y, sides.next.x)
  @used += pairs + 2
}

// Works out the stroke of each side. The selection is on the right of the way that the loop goes.
pub simd fn Batch.prepare(edit self, projection: Projection) {
  simd512.enable()
  (x_axis, y_axis, width) = (projection.x, projection.y, i32(projection.width))
  for i in 0..@used {
    (left, right) = x_axis.beside(@lines_x[i])
    (@x.before[i], @x.after[i]) = (to_coordinate(left), to_coordinate(right))
  }

  for i in 0..@used {
    (above, below) = y_axis.beside(@lines_y[i])
    (@y.before[i], @y.after[i]) = (to_coordinate(above), to_coordinate(below))
    @row_starts.before[i] = to_coordinate(above * F64(width))
    @row_starts.after[i] = to_coordinate(below * F64(width))
  }

  for i in 0..@used - 2 {
    (is_right, is_down) = (@lines_x[i + 1] > @lines_x[i], @lines_y[i + 1] > @lines_y[i])
    (start_x, end_x) = (@x.pick(i, is_right), @x.pick(i + 1, not is_right))
    (start_y, end_y) = (@y.pick(i, is_down), @y.pick(i + 1, not is_down))
    (row, column) = (@y.pick(i, is_right), @x.pick(i + 1, not is_down))
    turns_right = @lines_x[i + 2] > @lines_x[i + 1]
    (next_x, next_y) = (@x.pick(i + 1, turns_right), @y.pick(i + 1, turns_right))
    @across.firsts[i] = @row_starts.pick(i, is_right) + start_x
    @across.is_forward[i] = if is_right { 1 } else { 0 }
    @across.counts[i] = count_of(start_x, end_x, (column != end_x) | (start_y != row))
    @down.firsts[i] = @row_starts.pick(i, is_down) + column
    @down.is_forward[i] = if is_down { 1 } else { 0 }
    @down.counts[i] = count_of(start_y, end_y, (next_x != column) | (next_y != end_y))
  }
}

// Nothing that's used is ever clamped. The start of a row that's out of view can be, and so can the
// spare slots.
inline fn to_coordinate(at: F64) -> Coordinate { i32(at.to_int_clamped(-reach, reach)) }

inline fn Coordinates.pick(self, slot: Size, is_after: Bool) -> Coordinate {
  (before, after) = (@before[slot], @after[slot])
  if is_after { after } else { before }
}

inline fn count_of(start: Coordinate, end: Coordinate, keeps_end: Bool) -> Count {
  max(end - start, start - end) + if keeps_end { 1 } else { 0 }
}

// The length of a piece that has the slots from `first` up to `end`.
pub inline fn Batch.length(self, first: Slot, end: Slot) -> Size {
  var length = 0
  for i in first..end - 2 { length += Int(@across.counts[i]) + @down.counts[i] }
  length
}

// Writes the pixels of a piece that's all in view, or its first one if its length is 0. Most
// strokes take one vector and no branch, so there has to be room for 8 more.
pub inline fn Batch.write(self, first: Slot, end: Slot, edit pixels: [i32]) {
  var at: Size = 0
  for i in first..end - 2 {
    at = @across.write(i, @across_ramps, edit pixels, at)
    at = @down.write(i, @down_ramps, edit pixels, at)
  }
}

inline fn Strokes.write(self, slot: Size, both: Ramps, edit pixels: [i32], at: Size) -> Int {
  (first, ramp, count) = (@firsts[slot], both[@is_forward[slot]], @counts[slot])
  edit block = pixels[at..at + 8]
  for k in 0..8 { block[k] = first + ramp[k] }
  if count > 8 {
    write_line(first, block[1] - first, edit pixels[at..at + count])
  }

  at + count
}

pub simd fn write_line(first: i32, step: i32, edit pixels: [i32]) {
  for k, edit pixel in pixels { pixel = first + i32(k) * step }
}

// Returns the length of any piece, however far it goes. For the part of each stroke that's in view,
// it calls `visit(first pixel, step, count, distance from the piece's start)`.
pub fn clip(sides: Sides, projection: Projection, visit: fn(i32, i32, Size, Int)) -> Int {
  var distance = 0, to = sides.corners[1], stroke = Stroke.of(sides.corners[0], to, projection)
  for i in 2..sides.corners.size + 2 {
    from = to
    to = sides.corners.get(i) else if i == sides.corners.size { sides.after } else { sides.next }
    Stroke { x, y, dx, dy, length } = stroke
    stroke = Stroke.of(from, to, projection)
    (first_x, end_x) = visible_steps(x, dx, projection.width, length + 1)
    (first_y, end_y) = visible_steps(y, dy, projection.height, length + 1)
    (first, end) = (max(first_x, first_y), min(end_x, end_y))
    if first < end {
      pixel = (y + first * dy) * projection.width + x + first * dx
      visit(i32(pixel), i32(dy * projection.width + dx), end - first, distance + first)
    }

    distance += length + Int((x + length * dx, y + length * dy) != (stroke.x, stroke.y))
  }

  distance
}

// It goes from (x, y), and then `length` more in the direction (dx, dy).
type Stroke { x: Far, y: Far, dx: Direction, dy: Direction, length: Length }
type Length = Int where -(1 << 57) <= it <= 1 << 57
type Direction = Int where -1 <= it <= 1

inline fn Stroke.of(from: Corner, to: Corner, projection: Projection) -> Stroke {
  (x, y) = (projection.x.pixels_beside(from.x), projection.y.pixels_beside(from.y))
  if to.y == from.y {
    (before, after) = projection.x.pixels_beside(to.x)
    if to.x > from.x {
      return Stroke { x: x.1, y: y.1, dx: 1, dy: 0, length: before - x.1 }
    }

    Stroke { x: x.0, y: y.0, dx: -1, dy: 0, length: x.0 - after }
  } else {
    (before, after) = projection.y.pixels_beside(to.y)
    if to.y > from.y {
      return Stroke { x: x.0, y: y.1, dx: 0, dy: 1, length: before - y.1 }
    }

    Stroke { x: x.1, y: y.0, dx: 0, dy: -1, length: y.0 - after }
  }
}

// The range of k for which `start + k * direction` is from 0 up to `size`, within `0..count`.
inline fn visible_steps(start: Int, direction: Int, size: Int, count: Int) -> (Int, Int) {
  if direction > 0 { return (max(-start, 0), min(size - start, count)) }
  if direction < 0 { return (max(start - size + 1, 0), min(start + 1, count)) }
  (0, if 0 <= start < size { count } else { 0 })
}
