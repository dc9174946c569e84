// Sorts the screen pixels of an outline's trails into strips of spots, for painting.
import masks
import parallel
import ../lanes
import ../outlines { Outline }
import ../runs { Side }
import ./strokes
import ./walking { Trail, max_streak }
import ../views { View }

// The length of a dash, and of the gap after it, in screen pixels.
pub type DashLength = Int where 1 <= it <= 65_535

// A pixel on the outline. Its distance into its loop's pattern, modulo two dashes, is its group's
// `phase`, plus one dash if it's late.
pub type Spot { bits: u32 }

// This counts from the start of the strip.
pub fn Spot.pixel(self) -> Size { @bits / 2 }

pub fn Spot.is_late(self) -> Bool { @bits % 2 == 1 }

// The spots from the end of the group before it up to `end`. They all change color together, and
// are in reading order, so painting them goes through the screen's memory once.
pub data Group { phase: Size, end: Size }

// The spots in some rows of the screen, which begin with the pixel `start`.
pub data Strip { start: Size, spots: List<Spot>, groups: List<Group> }
  where (groups.last()?.end else 0) == spots.size

// How the work is cut up. It changes the speed, and never the result.
pub data Tiling { strip_height: Side, strips_per_slab: Side, pieces_per_trail: Side }

// A strip's marks fit in a core's cache.
pub fn best_tiling(view: View) -> Tiling {
  strip_height = max((1 << 17) / view.width, 1)
  strips_per_slab = strokes.reach / (strip_height * view.width)
  Tiling { strip_height, strips_per_slab, pieces_per_trail: 256 }
}

// Returns the strips that have spots, from the top down. Where loops share a screen pixel, or one
// passes it twice, it has one spot, for the first time.
pub fn find_strips(outline: Outline, view: View, dash: DashLength, tiling: Tiling) -> List<Strip> {
  var strips = List<Strip>()
  slab_height = tiling.strip_height * tiling.strips_per_slab
  for top in 0..view.height by slab_height {
    projection = views.Projection(view, top, min(slab_height, view.height - top))
    found = walking.find_trails(outline, projection, 2 * dash, tiling.pieces_per_trail)
    (start, size) = (top * view.width, projection.height * view.width)
    strip_size = tiling.strip_height * view.width
    strips.append(
      if 2 * dash <= u8.max_value() {
        sort_slab<u8>(found, start, size, strip_size, dash)
      } else {
        sort_slab<u32>(found, start, size, strip_size, dash)
      }
    )
  }

  strips.retain(strip => not strip.spots.is_empty())
  strips
}

// A pixel's mark is 0 if it isn't on the outline, and otherwise `1 + 2 * phase + is_late`. A byte
// holds that for all but very long dashes.
trait Mark: Plain {
  from_number(number: u32) -> Self uses nothing
  number(self) -> u32 uses nothing
}

u8 is Mark {
  fn from_number(number: u32) -> u8 { u8(number) }
  fn number(self) -> u32 { self }
}

u32 is Mark {
  fn from_number(number: u32) -> u32 { number }
  fn number(self) -> u32 { self }
}

inline fn sort_slab<M: Mark>(
  found: [Trail],
  start: Size,
  size: Size,
  strip_size: Size,
  dash: DashLength,
) -> List<Strip> {
  // The mark for each distance, for long enough that any streak can read straight through.
  var cycle = List<M>()
  for late in 0..2 {
    for phase in 0..dash { cycle.push(M.from_number(u32(1 + 2 * phase + late))) }
  }

  for k in 0..max_streak { cycle.push(cycle[k]) }
  parallel.filled_by(size.ceil_div(strip_size), index => {
    first = index * strip_size
    marks = mark_strip(found, first, min(strip_size, size - first), cycle)
    sort_strip(start + first, marks, dash)
  })
}

// Returns the marks of `size` pixels from `first` on, padded with zeros to whole blocks of 64. If
// no streak comes near, it returns none at all.
fn mark_strip<M: Mark>(found: [Trail], first: Size, size: Size, cycle: [M]) -> List<M> {
  require cycle.size > max_streak
  claim result.size <= size + 64

  var marks = List<M>()

  // Going backward leaves each pixel with the mark of its first visit.
  for trail in reverse found {
    if trail.most < first or trail.least >= first + size { continue }
    marks.grow_to((size + 1).round_up(64), M.from_number(0))
    edit room = marks[..size + 1]
    for streak in reverse trail.streaks {
      if streak.most < first or streak.least >= first + size { continue }
      pixels = trail.pixels[streak.start..streak.end]
      along = cycle[streak.distance % (cycle.size - max_streak)..][..pixels.size]
      for k in reverse 0..pixels.size {
        // Pixels of other strips all go to the spare place.
        at = pixels[k] - first
        room[if (at >= 0) & (at < size) { at } else { size }] = along[k]
      }
    }

    room[size] = M.from_number(0)
  }

  marks
}

simd fn sort_strip<M: Mark>(start: Size, marks: [M], dash: DashLength) -> Strip {
  require marks.size < 1 << 25

  var pixels = List<u32>(), count: Size = 0, at: Size = 0
  while at + 64 <= marks.size {
    marked = masks.bitmask_x64(k => marks[at + k].number() != 0)
    if marked != 0 {
      if pixels.size < count + 64 { pixels.grow_by(2048, 0) }
      count += lanes.write_set_bits(marked, u32(at), edit pixels[count..count + 64])
    }

    at += 64
  }

  // This is a counting sort, by phase.
  var places = List<Size>.filled(if count == 0 { 0 } else { dash }, 0)
  for pixel in pixels[..count] { places[(marks[pixel].number() - 1) / 2] += 1 }
  var groups = List<Group>(), end: Size = 0
  for phase, edit place in places {
    if place == 0 { continue }
    (place, end) = (end, end + place)
    groups.push(Group { phase, end })
  }

  var spots = List.filled(count, Spot { bits: 0 })
  for pixel in pixels[..count] {
    mark = marks[pixel].number() - 1
    edit place = places[mark / 2]
    spots[place] = Spot { bits: 2 * pixel + mark % 2 }
    place += 1
  }

  Strip { start, spots, groups }
}
