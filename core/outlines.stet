// Traces the boundary of the pixels that are at least half selected.
//
// Bands of rows are traced on several cores, and then their paths are joined into loops.
import parallel
import ./boundaries { Edge }
import ./paths { Band, BandHeight }
import ./runs { Position, Row, SharedRow }

// A place where four pixels meet. The photo's top left corner is (0, 0).
pub data Corner { x: i32, y: i32 }

// Closed loops along the lines between pixels. Pixels that only touch at a corner aren't joined.
pub type Outline { sections: List<Section> }

// This isn't a method, since the package's users would see one.
pub fn sections_of(outline: Outline) -> [Section] { outline.sections }

// The loops whose tops are in one band. `first_loop` is the number of loops in earlier sections.
pub data Section {
  first_loop: Size,
  loop_ends: List<Size>,
  corners: List<Corner>,

  // Each loop is cut into pieces of `piece_size` corners, so that a view can skip most of them.
  bounds: List<Bounds>,
}

pub const piece_size = 128

// The smallest box around a piece's corners, and the corner that follows them.
pub data Bounds { least: Corner, most: Corner }

pub fn Outline.loop_count(self) -> Size {
  last = @sections.last() else return 0
  last.first_loop + last.loop_ends.size
}

// The corners at which a loop turns. The selected side is on its right, so it goes clockwise around
// a shape and counterclockwise around a hole. The last corner leads back to the first.
pub fn Outline.corners_of(self, index: Size) -> [Corner] {
  require index < @loop_count()

  section = @sections[@sections.partition_point(each => each.first_loop <= index) - 1]
  at = index - section.first_loop
  section.corners[if at == 0 { 0 } else { section.loop_ends[at - 1] }..section.loop_ends[at]]
}

// The edges that the loops go along, taking the pixels on their right to be the ones inside.
pub spec fn Outline.edges(self) -> List<Edge> {
  var found = List<Edge>()
  for index in 0..@loop_count() {
    corners = @corners_of(index)
    for i, from in corners {
      to = corners[(i + 1) % corners.size]
      for x in from.x..to.x { found.push((x, from.y, 0, -1)) }
      for y in from.y..to.y { found.push((from.x - 1, y, 1, 0)) }
      for x in to.x..from.x { found.push((x, from.y - 1, 0, 1)) }
      for y in to.y..from.y { found.push((from.x, y, -1, 0)) }
    }
  }

  found
}

// What drawing relies on. The loops are numbered in order, each has sides that go across and then
// up or down in turn, and each piece lies within its bounds.
pub spec fn Outline.is_well_formed(self) -> Bool {
  var loop_count = 0
  for section in @sections {
    if section.first_loop != loop_count { return false }
    var start = 0, first_piece = 0
    for end in section.loop_ends {
      corners = section.corners.slice(start, end) else return false
      if corners.size < 4 or corners.size % 2 == 1 { return false }
      for i, from in corners {
        to = corners[(i + 1) % corners.size]
        bounds = section.bounds.get(first_piece + i / piece_size) else return false
        if (from.x != to.x, from.y != to.y) != (i % 2 == 0, i % 2 == 1) { return false }
        if not (bounds.has(from) and bounds.has(to)) { return false }
      }

      (start, first_piece) = (end, first_piece + corners.size.ceil_div(piece_size))
    }

    loop_count += section.loop_ends.size
  }

  true
}

spec fn Bounds.has(self, corner: Corner) -> Bool {
  0 <= @least.x <= corner.x <= @most.x <= runs.max_side
    and 0 <= @least.y <= corner.y <= @most.y <= runs.max_side
}

// Some turns of one band, from `start` up to `end`.
type Leg { band: u32, start: u32, end: u32 }

// The legs of a section's loops, in order.
type Route { first_loop: Size, loop_ends: List<Size>, legs: List<Leg> }

pub fn trace_rows(rows: [SharedRow], band_height: BandHeight = 128) -> Outline {
  lines = rows.size + 1
  bands = parallel.filled_by(lines.ceil_div(band_height), index => {
    paths.trace_band(rows, index * band_height, min((index + 1) * band_height, lines))
  })

  Outline { sections: parallel.map(find_routes(bands), route => join(bands, band_height, route)) }
}

fn find_routes(bands: [Band]) -> List<Route> {
  var is_taken = bands.map(band => List.filled(band.paths.size, false))
  var routes = List<Route>(), first_loop: Size = 0
  for top, band in bands {
    var legs = List<Leg>(), loop_ends = List<Size>(), corner_count: Size = 0
    for opening in band.openings {
      if opening.path is some(first) and is_taken[top][first] { continue }
      first_leg = legs.size
      legs.push(Leg { band: u32(top), start: opening.start, end: opening.end })
      if opening.path is some(first) {
        var index = top, wall = band.paths[first].exit
        loop {
          index += 2 * Int(paths.goes_down(wall)) - 1
          if index == top and wall == first { break }
          path = bands[index].paths[wall]
          is_taken[index][wall] = true
          legs.push(Leg { band: u32(index), start: path.start, end: path.end })
          wall = path.exit
        }

        legs.push(Leg { band: u32(top), start: band.paths[first].start, end: opening.start })
      }

      for leg in legs[first_leg..] { corner_count += 2 * Int(leg.end - leg.start) }
      loop_ends.push(corner_count)
    }

    if loop_ends.is_empty() { continue }
    loop_count = loop_ends.size
    routes.push(Route { first_loop, loop_ends, legs })
    first_loop += loop_count
  }

  routes
}

fn join(bands: [Band], band_height: BandHeight, route: Route) -> Section {
  var corners = List.filled(route.loop_ends.last() else 0, Corner { x: 0, y: 0 })
  var at: Size = 0, x: i32 = 0
  for i, leg in route.legs {
    if route.legs.get(i + 8) is some(later) { bands[later.band].turns.prefetch(later.start) }
    top = Position(leg.band * band_height)
    turns = bands[leg.band].turns[leg.start..leg.end]
    edit sides = corners[at..at + 2 * turns.size]
    for k, turn in turns {
      y = i32(top + turn.line())
      sides[2 * k] = Corner { x, y }
      x = i32(turn.column())
      sides[2 * k + 1] = Corner { x, y }
    }

    at += sides.size
  }

  var bounds = List<Bounds>(), start: Size = 0
  for end in route.loop_ends {
    // A loop's first side starts in the column of its last turn.
    corners[start].x = corners[end - 1].x
    for first in start..end by piece_size {
      after = corners[if first + piece_size < end { first + piece_size } else { start }]
      bounds.push(bounds_of(corners[first..min(first + piece_size, end)], after))
    }

    start = end
  }

  Section { first_loop: route.first_loop, loop_ends: route.loop_ends, corners, bounds }
}

inline fn bounds_of(corners: [Corner], after: Corner) -> Bounds {
  var least = after, most = after

  // The corners between these have nothing new.
  for k in 0..corners.size / 2 {
    corner = corners[2 * k]
    least = Corner { x: min(least.x, corner.x), y: min(least.y, corner.y) }
    most = Corner { x: max(most.x, corner.x), y: max(most.y, corner.y) }
  }

  Bounds { least, most }
}
