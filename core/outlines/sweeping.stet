// Traces the part of a selection's boundary that's on one band of the lines between rows.
//
// Each place where a row goes in or out of the half-selected pixels is a wall, one pixel high. The
// boundary runs clockwise, so it goes up a wall on the left of a selected stretch, and down one on
// its right. A strand is a chain of walls that goes only down or only up, from a peak to a valley.
//
// One sweep down the band finds each turn and its strand. The strands are then put in order, which
// gives each turn its place. Following the boundary wall by wall would wait for memory at each
// step.
part sweeping/chains, sweeping/placing, sweeping/plans, sweeping/walls

must only panic explicitly

import ../boundaries { Vertex, is_half_selected, is_route, is_side }
import ../lanes
import ../runs { Coverage, Position, Row, Run, SharedRow }

// Half of 255 is 127.5.
pub const half: Coverage = 128

// How many lines a band has. With more, its turns couldn't be counted in a u32.
pub const max_band_height = 128
pub type BandHeight = Int where 1 <= it <= max_band_height

// The corner at the end of a horizontal side. The side starts in the column of the turn before it.
pub type Turn { bits: u32 }

inline fn Turn.new(column: u32, line: u8) -> Turn { Turn { bits: column * 256 + line } }

pub fn Turn.column(self) -> Position { Int(@bits / 256) }

// This counts from the top of the band.
pub fn Turn.line(self) -> u8 { u8(@bits % 256) }

// A piece of a loop that comes into the band and leaves it again, by the wall `exit`. Its turns are
// from `start` up to `end`.
pub data Passage { start: u32, end: u32, exit: u32 }

// The first corner of a loop, if the loop has nothing higher or farther left. It's the whole loop,
// or else the part of a passage from its first peak in reading order.
pub data Opening { start: u32, end: u32, passage: u32? }

pub data Band {
  turns: List<Turn>,

  // Each passage is at the number of the wall that it comes in by, counting along that wall's row.
  // So those with odd numbers come from above, and the others from below.
  passages: List<Passage>,

  // These are in reading order.
  openings: List<Opening>,
}

// Whether all of a band's passages and loops follow the boundary.
pub spec fn Band.follows(self, rows: [SharedRow], top: Int, bottom: Int) -> Bool {
  turns = @turns.map(turn => turn.vertex(top))
  @passages.size == max(walls_at(rows, top - 1).size, walls_at(rows, bottom - 1).size)
    and (every wall in 0..@passages.size {
      is_passage(rows, top, bottom, turns, wall, @passages[wall])
    })
    and every opening in @openings { is_opening(rows, bottom, turns, @passages, opening) }
}

// Whether a passage goes from the wall that it comes in by, if there is one, to its exit.
pub spec fn is_passage(
  rows: [SharedRow],
  top: Int,
  bottom: Int,
  turns: [Vertex],
  wall: Int,
  passage: Passage,
) -> Bool {
  from = foot(rows, if wall % 2 == 1 { top } else { bottom }, wall) else return true
  to = foot(rows, if passage.exit % 2 == 1 { bottom } else { top }, passage.exit) else return false
  passage.start <= passage.end <= turns.size
    and is_route(rows, from, turns[passage.start..passage.end], to)
}

pub spec fn is_opening(
  rows: [SharedRow],
  bottom: Int,
  turns: [Vertex],
  passages: [Passage],
  opening: Opening,
) -> Bool {
  opening.start <= opening.end <= turns.size
    and if opening.passage is some(wall) {
      wall % 2 == 0
        and wall < passages.size
        and foot(rows, bottom, wall) is not none
        and passages[wall].start <= opening.start
        and opening.end == passages[wall].end
    } else {
      boundaries.is_loop(rows, turns[opening.start..opening.end])
    }
}

// Where one of the walls that are just above line y meets it.
pub spec fn foot(rows: [SharedRow], y: Int, wall: Int) -> Vertex? {
  if 0 <= wall < walls_at(rows, y - 1).size {
    Vertex { x: walls_at(rows, y - 1)[wall], y }
  } else {
    none
  }
}

// A row has an even number of walls, so the ones on the left of a stretch have even numbers.
pub inline fn goes_down(wall: Int) -> Bool { (wall & 1) == 1 }

// Traces the lines from `top` up to `bottom`. Line y is just above row y.
pub fn trace_band(rows: [SharedRow], top: Size, bottom: Size) -> Band {
  require top <= bottom <= top + max_band_height
  claim result.follows(rows, top, bottom)
  claim terminates

  var above = Walls {}, below = Walls {}, sweep = Sweep { plan: proof_only(Plan.start(rows, top)) }
  above.find(rows, top - 1)
  proof walls_are_right(rows, top - 1)
  proof start_is_sound(rows, top)
  for wall in 0..above.count {
    invariant sweep.strands.size == wall
    invariant every w in 0..wall {
      sweep.strands[w].next == w
        and sweep.strands[w].leaves == (w % 2 == 0)
        and sweep.strands[w].turn_count == 0
    }

    above.strands[wall] = u32(wall)
    sweep.strands.push(Strand { next: u32(wall), leaves: not goes_down(wall) })
  }

  entering = above.count
  for line in top..bottom {
    invariant sweep.plan.rows == rows and sweep.plan.top == top
    invariant sweep.has_reached(line, above)

    below.find(rows, line)
    sweep.cross(above, edit below, u8(line - top), runs_at(rows, line + 1))
    swap(edit above, edit below)
  }

  sweep.finish(entering, above.strands[..above.count], proof_only(bottom))
}

// Strands are numbered like walls, so those with odd numbers go down. `next` is the strand that
// follows, or the wall by which this one leaves the band.
type Strand { next: u32, leaves: Bool = false, turn_count: u8 = 0 }

type Found { strand: u32, turn: Turn }

// The turns in reading order, with room to spare after the first `count`.
type Sweep {
  strands: List<Strand> = [],
  found: List<Found> = [],
  count: Size = 0,
  plan: ProofOnly<Plan>,
}

// Gives each wall below a line its strand, and records the turns on the line. Meanwhile it fetches
// the `upcoming` runs from memory.
fn Sweep.cross(edit self, above: Walls, edit below: Walls, line: u8, upcoming: [Run]) {
  spec y = old @plan.top + line
  proved require line < max_band_height
  proved require @has_reached(y, above) and below.are(walls_at(@plan.rows, y))
  claim @plan.rows == old @plan.rows and @plan.top == old @plan.top and @has_reached(y + 1, below)

  proof walls_are_right(@plan.rows, y)
  pairs = (above.count + below.count) / 2
  first_peak = @strands.size
  @strands.grow_by(below.count, Strand { next: 0 })
  @found.grow_to(@count + pairs, Found { strand: 0, turn: Turn(0, 0) })
  (turn_count, strand_count) = pair_walls(
    above.columns[..above.count + 2],
    above.strands[..above.count + 2],
    below.columns[..below.count + 2],
    edit below.strands[..below.count + 2],
    line,
    edit @strands,
    first_peak,
    edit @found[@count..@count + pairs],
    upcoming,
    edit @plan,
  )

  @count += turn_count
  @strands.truncate(strand_count)
}

// From left to right, the walls that meet a line come in pairs, of one that arrives at it and one
// that leaves it. Returns the number of turns that it found, and the new number of strands.
fn pair_walls(
  above: [u32],
  above_strands: [u32],
  below: [u32],
  edit below_strands: [u32],
  line: u8,
  edit strands: [Strand],
  first_peak: Size,
  edit found: [Found],
  upcoming: [Run],
  edit plan: ProofOnly<Plan>,
) -> (Size, Size) {
  spec y = old plan.top + line
  spec upper_walls = walls_at(old plan.rows, y - 1)
  spec lower_walls = walls_at(old plan.rows, y)
  require above_strands.size == above.size, below_strands.size == below.size
  proved require above == upper_walls + [beyond, beyond] and below == lower_walls + [beyond, beyond]
  proved require strands.size <= u32.max_value() and plan.has_few_turns(y + 1)
  proved require 2 * found.size == upper_walls.size + lower_walls.size
  proved require first_peak == plan.courses.size and strands.size == first_peak + lower_walls.size
  proved require plan.is_sound() and plan.has_links(strands) and plan.is_above(y, above_strands)
  claim plan.rows == old plan.rows and plan.top == old plan.top
  claim result.0 <= found.size and plan.found == old plan.found + found[..result.0]
  claim result.1 == plan.courses.size and plan.has_few_turns(y + 1)
  claim plan.is_sound() and plan.has_links(strands) and plan.is_above(y + 1, below_strands)

  proof walls_are_right(plan.rows, y - 1)
  proof walls_are_right(plan.rows, y)
  var i: Size = 0, j: Size = 0, count: Size = 0, peak = first_peak
  for pair in 0..found.size {
    invariant plan.rows == old plan.rows and plan.top == old plan.top
    invariant are_merged(upper_walls, i, lower_walls, j) and i + j == 2 * pair
    invariant peak == plan.courses.size
      and peak <= first_peak + j
      and peak % 2 == 0
      and peak >= plan.entering()
    invariant plan.is_sound()
    invariant plan.is_crossing(y, above_strands, i, below_strands, j)

    upcoming.prefetch(8 * pair)

    // Walls i and j go the same way. Where two pixels touch at a corner, the wall of the one on the
    // left counts as coming first, which keeps their boundaries apart.
    down = i & 1
    prove down == i % 2
    (upper_next, lower_next, upper, lower) = (above[i + 1], below[j + 1], above[i], below[j])
    if Int(upper_next) + down <= lower {
      arriving = above_strands[i + 1 - down]
      strands[arriving].next = above_strands[i + down]
      found[count] = Found { strand: arriving, turn: Turn(above[i + down], line) }
      proof valley_is_sound(plan, y, above_strands, i, j, found[count])
      plan = proof_only(plan.with_valley(found[count], above_strands[i + down]))
      (i, count) = (i + 2, count + 1)
    } else if Int(lower_next) + down <= upper {
      // The peak's turn goes to the strand on its right. A loop that has this as its first peak
      // then starts with the strand that goes down.
      (left, right) = (u32(peak + down), u32(peak + 1 - down))
      (below_strands[j], below_strands[j + 1]) = (left, right)
      strands[peak].next = u32(peak + 1)
      found[count] = Found { strand: right, turn: Turn(below[j + 1 - down], line) }
      proof peak_is_sound(plan, y, i, j, found[count])
      plan = proof_only(plan.with_peak(found[count], y, j))
      (j, count, peak) = (j + 2, count + 1, peak + 2)
    } else {
      strand = above_strands[i]
      below_strands[j] = strand
      column = if down == 1 { lower } else { upper }
      found[count] = Found { strand, turn: Turn(column, line) }
      proof wall_is_sound(plan, y, above_strands, i, j, found[count])
      plan = proof_only(plan.with_wall(found[count], y, j))
      (i, j, count) = (i + 1, j + 1, count + Int(upper != lower))
    }
  }

  (count, peak)
}
