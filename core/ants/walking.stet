// Walks an outline's loops on the screen, and lists the pixels that they pass through as trails.
import parallel
import splitmix
import ../outlines { Bounds, Corner, Outline, Section }
import ../runs { Side }
import ./strokes { Batch, Sides }
import ../views { Projection }

pub const max_streak = 128

// Pixels that follow each other along a loop. They're a trail's from `start` up to `end`, and lie
// from `least` to `most`. The distance is the loop's head start, plus how many of its screen pixels
// come before the first. That counts those outside the view, so scrolling doesn't shift the dashes.
pub data Streak { start: Size, end: Size, least: i32, most: i32, distance: Int }
  where start <= end <= start + max_streak

// The pixels of some pieces of an outline, in order. A pixel can come more than once.
pub data Trail {
  pixels: List<i32> = [],
  streaks: List<Streak> = [],
  least: i32 = strokes.reach,
  most: i32 = -1,
}

// What a piece needs. One that's out of view is only measured, and one that's all in view is copied
// whole. The rest are clipped, which is slower.
type Treatment = measure | clip | copy_whole

// The corners from `start` up to `end`, of the loop that has those from `loop_start` up to
// `loop_end`. If it's copied whole, its pixels lie from `least` to `most`.
type Piece {
  loop_start: Size,
  start: Size,
  end: Size,
  loop_end: Size,
  treatment: Treatment = :measure,
  least: i32 = 0,
  most: i32 = 0,
} where start < end <= start + outlines.piece_size

// Returns the trails in the order of the outline's loops. Each has at most `batch` pieces. Their
// distances may be short by a multiple of `period`.
pub fn find_trails(
  outline: Outline,
  projection: Projection,
  period: Side,
  batch: Size,
) -> List<Trail> {
  require projection.width * projection.height <= strokes.reach, batch > 0

  sections = parallel.map(outlines.sections_of(outline), section => {
    pieces = needed_pieces(section, projection)
    walks = parallel.filled_by(pieces.size.ceil_div(batch), index => {
      walk(section.corners, pieces.chunk_up_to(index, batch), projection, period)
    })

    joined(walks, period)
  })

  var trails = List<Trail>()
  for section in take sections { trails.append(section) }
  trails
}

// Returns each loop's pieces, up to the last that's in view.
fn needed_pieces(section: Section, projection: Projection) -> List<Piece> {
  var pieces = List<Piece>(), loop_start: Size = 0, index: Size = 0
  (width, height, reach) = (F64(projection.width), F64(projection.height), F64(strokes.reach))
  pieces.reserve(section.bounds.size)
  for loop_end in section.loop_ends {
    var needed = pieces.size
    for start in loop_start..loop_end by outlines.piece_size {
      // The dashes around a hole lie outside its corners.
      Bounds { least, most } = section.bounds[index]
      (left, right) = (projection.x.beside(least.x).0, projection.x.beside(most.x).1)
      (top, bottom) = (projection.y.beside(least.y).0, projection.y.beside(most.y).1)
      is_hidden = right < 0.0 or left >= width or bottom < 0.0 or top >= height
      var piece = Piece {
        loop_start,
        start,
        end: min(start + outlines.piece_size, loop_end),
        loop_end,
      }

      if not is_hidden and left >= 0.0 and right < width and top >= 0.0 and bottom < height {
        piece.treatment = :copy_whole
        piece.least = i32(views.to_pixel(top * width + left))
        piece.most = i32(views.to_pixel(bottom * width + right))
      } else if not is_hidden or left < -reach or right > reach or top < -reach or bottom > reach {
        piece.treatment = :clip
      }

      pieces.push(piece)
      if not is_hidden { needed = pieces.size }
      index += 1
    }

    pieces.truncate(needed)
    loop_start = loop_end
  }

  pieces
}

// A walk may start partway around a loop. Its first `unplaced` streaks are then on that loop, and
// their distances count from the walk's start. So does `distance`, which is where the walk stopped,
// unless it has started another loop.
type Walk { trail: Trail = Trail {}, count: Size = 0, distance: Int = 0, unplaced: Size? = none }

fn joined(take walks: List<Walk>, period: Side) -> List<Trail> {
  var trails = List<Trail>(), distance = 0
  for each in take walks {
    var trail = take each.trail
    for edit streak in trail.streaks[..each.unplaced else trail.streaks.size] {
      streak.distance += distance
    }

    distance = (each.distance + if each.unplaced is none { distance } else { 0 }) % period
    if not trail.streaks.is_empty() { trails.push(trail) }
  }

  trails
}

simd fn walk(corners: [Corner], pieces: [Piece], projection: Projection, period: Side) -> Walk {
  var walk = Walk {}, batch = Batch(projection.width), next: Size = 0
  while next < pieces.size {
    decreases pieces.size - next

    first = next
    batch.clear()
    while not batch.is_full() and pieces.get(next) is some(piece) {
      // An empty batch has room for any piece, so each takes at least one.
      invariant first <= next <= pieces.size and (next > first or not batch.is_full())

      for at in piece.start..piece.end by 8 { corners.prefetch(at + 512) }
      if piece.treatment is not :clip { batch.add(piece.sides(corners)) }
      next += 1
    }

    batch.prepare(projection)
    var slot = 0
    for piece in pieces[first..next] {
      if piece.start == piece.loop_start {
        walk.unplaced = walk.unplaced else walk.trail.streaks.size
        walk.distance = head_start(corners[piece.loop_start])
      }

      if piece.treatment is :clip {
        walk.clip(piece.sides(corners), projection)

        // Only such pieces can be long enough to add up to more than an Int holds.
        walk.distance %= period
        continue
      }

      end = slot + strokes.slots_for(piece.end - piece.start)
      length = batch.length(slot, end)
      if piece.treatment is :copy_whole {
        walk.make_room(length + 8)
        batch.write(slot, end, edit walk.trail.pixels[walk.count..])
        walk.add_piece(piece, length)
      }

      (walk.distance, slot) = (walk.distance + length, end)
    }
  }

  walk.trail.pixels.truncate(walk.count)
  walk
}

// How far into the pattern a loop begins. It's scattered, or small loops would all change color
// together. It depends only on the first corner, so no scroll or edit to another loop shifts it.
pub inline fn head_start(first: Corner) -> u32 {
  u32(splitmix.mix((u64(first.y) << 32) | u64(first.x)) >> 32)
}

inline fn Piece.sides(self, corners: [Corner]) -> Sides {
  after = if @end == @loop_end { @loop_start } else { @end }
  Sides { corners: corners[@start..@end], after: corners[after], next: corners[after + 1] }
}

// A loop that's all in one screen pixel has a length of 0, but it still has that pixel.
inline fn Walk.add_piece(edit self, piece: Piece, length: Size) {
  if length <= max_streak {
    @add_streak(max(length, 1), @distance, piece.least, piece.most)
  } else {
    @add_streaks(length, @distance)
  }
}

fn Walk.clip(edit self, sides: Sides, projection: Projection) {
  length = strokes.clip(sides, projection, (first, step, count, distance) => {
    @make_room(count)
    strokes.write_line(first, step, edit @trail.pixels[@count..@count + count])
    @add_streaks(count, @distance + distance)
  })

  @distance += length
}

inline fn Walk.make_room(edit self, count: Size) {
  if @trail.pixels.size < @count + count { @trail.pixels.grow_to(@count + count + 1024, 0) }
}

// Takes the next pixels that have been written into the trail.
fn Walk.add_streaks(edit self, count: Size, distance: Int) {
  for done in 0..count by max_streak {
    size = min(count - done, max_streak)
    var least = i32.max_value(), most: i32 = 0
    for pixel in @trail.pixels[@count..@count + size] {
      (least, most) = (min(least, pixel), max(most, pixel))
    }

    @add_streak(size, distance + done, least, most)
  }
}

inline fn Walk.add_streak(edit self, count: Size, distance: Int, least: i32, most: i32) {
  @trail.streaks.push(Streak { start: @count, end: @count + count, least, most, distance })
  (@trail.least, @trail.most) = (min(@trail.least, least), max(@trail.most, most))
  @count += count
}
