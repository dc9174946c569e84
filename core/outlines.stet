// Traces the boundary of the pixels that are at least half selected.
//
// Bands of rows are traced on several cores, and then their passages are joined into loops.
part outlines/traces

import parallel
import ./boundaries { PixelEdge, Vertex, is_route, is_side }
import ./outlines/sweeping { Band, BandHeight, Opening, Turn }
import ./runs { Position, Row, SharedRow }

// A place where four pixels meet. The photo's top left corner is (0, 0).
pub data Corner { x: i32, y: i32 }

// Closed loops along the lines between pixels. Pixels that only touch at a corner aren't joined.
pub type Outline { sections: List<Section> }

// This isn't a method, since the package's users would see one.
pub fn sections_of(outline: Outline) -> [Section] { outline.sections }

// The loops whose tops are in one band. `first_loop` is the number of loops in earlier sections.
pub data Section {
  first_loop: Size,
  loop_ends: List<Size>,
  corners: List<Corner>,

  // Each loop is cut into pieces of `piece_size` corners, so that a view can skip most of them.
  bounds: List<Bounds>,
}

pub const piece_size = 128

// The smallest box around a piece's corners, and the corner that follows them.
pub data Bounds { least: Corner, most: Corner }

pub fn Outline.loop_count(self) -> Size {
  last = @sections.last() else return 0
  last.first_loop + last.loop_ends.size
}

// The corners at which a loop turns. The selected side is on its right, so it goes clockwise around
// a shape and counterclockwise around a hole. The last corner leads back to the first.
pub fn Outline.corners_of(self, index: Size) -> [Corner] {
  require index < @loop_count()

  section = @sections[@sections.partition_point(each => each.first_loop <= index) - 1]
  at = index - section.first_loop
  section.corners[if at == 0 { 0 } else { section.loop_ends[at - 1] }..section.loop_ends[at]]
}

// Whether there's a side of the boundary from each corner to the next, and from the last to the
// first.
pub spec fn goes_along(rows: [SharedRow], corners: [Corner]) -> Bool {
  opaque

  every i in 0..corners.size {
    is_side(
      rows,
      corners[i].vertex(),
      corners[if i + 1 < corners.size { i + 1 } else { 0 }].vertex(),
    )
  }
}

spec fn Corner.vertex(self) -> Vertex { Vertex { x: @x, y: @y } }

// The edges that the loops go along, taking the pixels on their right to be the ones inside.
pub spec fn Outline.edges(self) -> List<PixelEdge> {
  var found = List<PixelEdge>()
  for index in 0..@loop_count() {
    corners = @corners_of(index)
    for i, from in corners {
      to = corners[(i + 1) % corners.size]
      for x in from.x..to.x { found.push((x, from.y, 0, -1)) }
      for y in from.y..to.y { found.push((from.x - 1, y, 1, 0)) }
      for x in to.x..from.x { found.push((x, from.y - 1, 0, 1)) }
      for y in to.y..from.y { found.push((from.x, y, -1, 0)) }
    }
  }

  found
}

// What drawing relies on. The loops are numbered in order, each has sides that go across and then
// up or down in turn, and each piece lies within its bounds.
pub spec fn Outline.is_well_formed(self) -> Bool {
  var loop_count = 0
  for section in @sections {
    if section.first_loop != loop_count { return false }
    var start = 0, first_piece = 0
    for end in section.loop_ends {
      corners = section.corners.slice(start, end) else return false
      if corners.size < 4 or corners.size % 2 == 1 { return false }
      for i, from in corners {
        to = corners[(i + 1) % corners.size]
        bounds = section.bounds.get(first_piece + i / piece_size) else return false
        if (from.x != to.x, from.y != to.y) != (i % 2 == 0, i % 2 == 1) { return false }
        if not (bounds.has(from) and bounds.has(to)) { return false }
      }

      (start, first_piece) = (end, first_piece + corners.size.ceil_div(piece_size))
    }

    loop_count += section.loop_ends.size
  }

  true
}

spec fn Bounds.has(self, corner: Corner) -> Bool {
  0 <= @least.x <= corner.x <= @most.x <= runs.max_side
    and 0 <= @least.y <= corner.y <= @most.y <= runs.max_side
}

// Some turns of one band, from `start` up to `end`.
type Leg { band: u32, start: u32, end: u32 } where start <= end

// The legs of a section's loops, in order.
type Itinerary { first_loop: Size, loop_ends: List<Size>, legs: List<Leg> }

pub fn trace_rows(
  rows: [SharedRow],
  band_height: BandHeight = sweeping.max_band_height,
) -> Outline {
  claim every index in 0..result.loop_count() { goes_along(rows, result.corners_of(index)) }

  lines = rows.size + 1
  bands = parallel.filled_by(lines.ceil_div(band_height), index => {
    sweeping.trace_band(rows, index * band_height, min((index + 1) * band_height, lines))
  })

  tracing: ProofOnly<Tracing> = proof_only(Tracing { rows, bands, band_height })
  itineraries = find_itineraries(bands, tracing)

  // With `parallel.map` here, an importer couldn't prove any claim that relies on this package's.
  sections =
    parallel.filled_by(itineraries.size, i => join(bands, band_height, itineraries[i], tracing))
  Outline { sections }
}

fn find_itineraries(bands: [Band], tracing: ProofOnly<Tracing>) -> List<Itinerary> {
  proved require tracing.bands == bands and tracing.is_sound()
  claim every itinerary in result { tracing.has_loops(itinerary.legs, itinerary.loop_ends) }

  var is_taken = bands.map(band => List.filled(band.passages.size, false))
  var itineraries = List<Itinerary>(), first_loop: Size = 0
  for top, band in bands {
    var legs = List<Leg>(), loop_ends = List<Size>(), corner_count: Size = 0
    for opening in band.openings {
      invariant tracing.has_loops(legs, loop_ends) and corner_count == 2 * tracing.turns(legs).size

      if opening.passage is some(first) and is_taken[top][first] { continue }
      first_leg = legs.size
      add_loop(bands, top, opening, edit legs, edit is_taken, tracing)
      corner_count += 2 * turn_count(legs[first_leg..], tracing)
      proof one_more_loop(tracing, legs, first_leg, loop_ends)
      loop_ends.push(corner_count)
    }

    if loop_ends.is_empty() { continue }
    loop_count = loop_ends.size
    itineraries.push(Itinerary { first_loop, loop_ends, legs })
    first_loop += loop_count
  }

  itineraries
}

// Adds the legs of the loop that opens in the band `top`, and marks the passages that it takes.
inline fn add_loop(
  bands: [Band],
  top: Size,
  opening: Opening,
  edit legs: List<Leg>,
  edit is_taken: [List<Bool>],
  tracing: ProofOnly<Tracing>,
) {
  proved require tracing.bands == bands
    and tracing.is_sound()
    and top < bands.size
    and bands[top].openings.has(opening)
  claim (old legs).is_prefix_of(legs)
    and every leg in legs[old legs.size..] { tracing.has_leg(leg) }
  claim boundaries.is_loop(tracing.rows, tracing.turns(legs[old legs.size..]))

  legs.push(Leg { band: u32(top), start: opening.start, end: opening.end })
  spec turns = tracing.band_turns(top)
  prove tracing.turns(legs[old legs.size..]) == turns[opening.start..opening.end]
  first = opening.passage else return
  opened = bands[top].passages[first]
  spec whole = turns[opened.start..opened.end]
  spec peak = boundaries.reached(tracing.entry(top, first), whole, opening.start - opened.start)
  proof boundaries.route_splits(
    tracing.rows,
    tracing.entry(top, first),
    whole,
    tracing.exit(top, opened.exit),
    opening.start - opened.start,
  )
  var index = top, wall = opened.exit
  loop {
    invariant (old legs).is_prefix_of(legs)
      and every leg in legs[old legs.size..] { tracing.has_leg(leg) }
    invariant tracing.has_exit(index, wall)
    invariant is_route(
      tracing.rows,
      peak,
      tracing.turns(legs[old legs.size..]),
      tracing.exit(index, wall),
    )
    decreases is_taken.sum(band => band.count(taken => not taken))

    proof exit_is_entry(tracing, index, wall)
    index += 2 * Int(sweeping.goes_down(wall)) - 1
    if index == top and wall == first { break }
    passage = bands[index].passages[wall]
    take_passage(edit is_taken[index], wall)
    proof boundaries.routes_join(
      tracing.rows,
      peak,
      tracing.turns(legs[old legs.size..]),
      tracing.entry(index, wall),
      tracing.band_turns(index)[passage.start..passage.end],
      tracing.exit(index, passage.exit),
    )
    legs.push(Leg { band: u32(index), start: passage.start, end: passage.end })
    wall = passage.exit
  }

  proof boundaries.routes_join(
    tracing.rows,
    peak,
    tracing.turns(legs[old legs.size..]),
    tracing.entry(top, first),
    turns[opened.start..opening.start],
    peak,
  )
  legs.push(Leg { band: u32(top), start: opened.start, end: opening.start })
  proof boundaries.route_closes(tracing.rows, peak, tracing.turns(legs[old legs.size..]))
}

// No proof says that the passages close into loops, so this checks that none is taken twice.
inline fn take_passage(edit is_taken: List<Bool>, wall: u32) {
  require wall < is_taken.size and not is_taken[wall]

  is_taken[wall] = true
}

inline fn turn_count(legs: [Leg], tracing: ProofOnly<Tracing>) -> Size {
  proved require every leg in legs { tracing.has_leg(leg) }
  claim result == tracing.turns(legs).size

  var count: Size = 0
  for leg in legs { count += leg.end - leg.start }

  count
}

fn join(
  bands: [Band],
  band_height: BandHeight,
  itinerary: Itinerary,
  tracing: ProofOnly<Tracing>,
) -> Section {
  proved require tracing.bands == bands and tracing.band_height == band_height
  proved require tracing.has_loops(itinerary.legs, itinerary.loop_ends)
  claim result.follows(tracing.rows)

  spec turns = tracing.turns(itinerary.legs)
  var corners = List.filled(itinerary.loop_ends.last() else 0, Corner { x: 0, y: 0 })
  write_legs(bands, band_height, itinerary.legs, edit corners, tracing)
  var bounds = List<Bounds>(), start: Size = 0
  for _done, end in itinerary.loop_ends {
    invariant start == loop_start(itinerary.loop_ends, _done)
      and start % 2 == 0
      and corners.size == 2 * turns.size
    invariant has_turns(corners, turns, start / 2)
    invariant every k in 0.._done {
      itinerary.loop_ends[k] <= start
        and goes_along(
          tracing.rows,
          corners[loop_start(itinerary.loop_ends, k)..itinerary.loop_ends[k]],
        )
    }

    edit around = corners[start..end]
    close_loop(edit around, proof_only(turns[start / 2..end / 2]), tracing)
    for first in 0..around.size by piece_size {
      after = around[if first + piece_size < around.size { first + piece_size } else { 0 }]
      bounds.push(bounds_of(around[first..min(first + piece_size, around.size)], after))
    }

    start = end
  }

  Section { first_loop: itinerary.first_loop, loop_ends: itinerary.loop_ends, corners, bounds }
}

inline fn write_legs(
  bands: [Band],
  band_height: BandHeight,
  legs: [Leg],
  edit corners: [Corner],
  tracing: ProofOnly<Tracing>,
) {
  proved require tracing.bands == bands and tracing.band_height == band_height
  claim has_turns(corners, tracing.turns(legs), 0)

  var at: Size = 0, x: i32 = 0
  for i, leg in legs {
    invariant at == 2 * tracing.turns(legs[..i]).size
      and has_turns(corners, tracing.turns(legs[..i]), 0)
    invariant at == 0 or x == corners[at - 1].x

    if legs.get(i + 8) is some(later) { bands[later.band].turns.prefetch(later.start) }
    turns = bands[leg.band].turns[leg.start..leg.end]
    write_sides(turns, leg.band * band_height, edit x, edit corners[at..at + 2 * turns.size])
    prove tracing.turns(legs[..i + 1])
      == tracing.turns(legs[..i]) + turns.map(turn => turn.vertex(leg.band * band_height))
    at += 2 * turns.size
  }
}

// Writes both corners of the side that ends at each turn. The first starts in column x.
inline fn write_sides(turns: [Turn], top: Position, edit x: i32, edit sides: [Corner]) {
  require sides.size == 2 * turns.size
  claim has_turns(sides, turns.map(turn => turn.vertex(top)), 0)
  claim if turns.size == 0 {
    x == old x
  } else {
    sides[0].x == old x and x == sides[sides.size - 1].x
  }

  for k, turn in turns {
    invariant if k == 0 { x == old x } else { sides[0].x == old x and x == sides[2 * k - 1].x }

    y = i32(top + turn.line())
    sides[2 * k] = Corner { x, y }
    x = i32(turn.column())
    sides[2 * k + 1] = Corner { x, y }
  }
}

// A loop's first side starts in the column of its last turn.
inline fn close_loop(
  edit corners: [Corner],
  turns: ProofOnly<List<Vertex>>,
  tracing: ProofOnly<Tracing>,
) {
  proved require corners.size == 2 * turns.size
    and has_turns(corners, turns, 0)
    and boundaries.is_loop(tracing.rows, turns)
  claim goes_along(tracing.rows, corners)

  corners[0].x = corners[corners.size - 1].x
}

inline fn bounds_of(corners: [Corner], after: Corner) -> Bounds {
  var least = after, most = after

  // The corners between these have nothing new.
  for k in 0..corners.size / 2 {
    corner = corners[2 * k]
    least = Corner { x: min(least.x, corner.x), y: min(least.y, corner.y) }
    most = Corner { x: max(most.x, corner.x), y: max(most.y, corner.y) }
  }

  Bounds { least, most }
}
