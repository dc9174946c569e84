// What the proofs know about the bands that are being joined. None of this is compiled.
part of outlines

spec data Tracing { rows: List<SharedRow>, bands: List<Band>, band_height: Int }

spec fn Tracing.top(self, index: Int) -> Int { index * @band_height }

spec fn Tracing.bottom(self, index: Int) -> Int { min(@top(index + 1), @rows.size + 1) }

// Whether the bands have every line, and each follows the boundary.
spec fn Tracing.is_sound(self) -> Bool {
  @band_height > 0
    and @top(@bands.size - 1) <= @rows.size < @top(@bands.size)
    and every index, band in @bands { band.follows(@rows, @top(index), @bottom(index)) }
}

// Where a passage comes into a band by a wall.
spec fn Tracing.entry(self, index: Int, wall: Int) -> Vertex {
  sweeping.foot(@rows, if wall % 2 == 1 { @top(index) } else { @bottom(index) }, wall)
    else Vertex { x: 0, y: 0 }
}

spec fn Tracing.exit(self, index: Int, wall: Int) -> Vertex {
  sweeping.foot(@rows, if wall % 2 == 1 { @bottom(index) } else { @top(index) }, wall)
    else Vertex { x: 0, y: 0 }
}

spec fn Tracing.has_exit(self, index: Int, wall: Int) -> Bool {
  0 <= index < @bands.size
    and sweeping.foot(@rows, if wall % 2 == 1 { @bottom(index) } else { @top(index) }, wall)
      is not none
}

// A passage goes on in the next band from where another left off.
proof fn exit_is_entry(tracing: Tracing, index: Int, wall: u32) {
  require tracing.is_sound(), tracing.has_exit(index, wall)

  spec next = if wall % 2 == 1 { index + 1 } else { index - 1 }
  claim 0 <= next < tracing.bands.size and wall < tracing.bands[next].passages.size
  claim sweeping.foot(
    tracing.rows,
    if wall % 2 == 1 { tracing.top(next) } else { tracing.bottom(next) },
    wall,
  ) == tracing.exit(index, wall)
}

spec fn Tracing.band_turns(self, index: Int) -> [Vertex] {
  band = @bands.get(index) else return []
  band.turns.map(turn => turn.vertex(@top(index)))
}

spec fn Tracing.has_leg(self, leg: Leg) -> Bool {
  leg.band < @bands.size and leg.start <= leg.end <= @bands[leg.band].turns.size
}

// The turns of each leg, one after another.
spec fn Tracing.turns(self, legs: [Leg]) -> [Vertex] {
  last = legs.last() else return []
  earlier = @turns(legs[..legs.size - 1])
  if @has_leg(last) { earlier + @band_turns(last.band)[last.start..last.end] } else { earlier }
}

// Whether some legs make whole loops. Their ends are counted in corners, of which a turn has two.
spec fn Tracing.has_loops(self, legs: [Leg], ends: [Int]) -> Bool {
  turns = @turns(legs)
  loop_start(ends, ends.size) == 2 * turns.size and every k, end in ends {
    start = loop_start(ends, k)
    0 <= start <= end <= 2 * turns.size
      and end % 2 == 0
      and boundaries.is_loop(@rows, turns[start / 2..end / 2])
  }
}

spec fn loop_start(ends: [Int], index: Int) -> Int { ends.get(index - 1) else 0 }

proof fn one_more_loop(tracing: Tracing, legs: [Leg], first: Int, ends: [Int]) {
  require 0 <= first <= legs.size, tracing.has_loops(legs[..first], ends)
  require boundaries.is_loop(tracing.rows, tracing.turns(legs[first..]))
  claim tracing.turns(legs) == tracing.turns(legs[..first]) + tracing.turns(legs[first..])
  claim tracing.has_loops(legs, ends + [2 * tracing.turns(legs).size])

  turns_split(tracing, legs, first)
}

proof fn turns_split(tracing: Tracing, legs: [Leg], first: Int) {
  require 0 <= first <= legs.size
  claim tracing.turns(legs) == tracing.turns(legs[..first]) + tracing.turns(legs[first..])

  if first < legs.size { turns_split(tracing, legs[..legs.size - 1], first) }
}

// Whether each turn from `first` on has two corners, which start in the column of the turn before.
spec fn has_turns(corners: [Corner], turns: [Vertex], first: Int) -> Bool {
  0 <= first and 2 * turns.size <= corners.size and every k in first..turns.size {
    corners[2 * k + 1].vertex() == turns[k]
      and corners[2 * k].y == turns[k].y
      and (k == first or corners[2 * k].x == turns[k - 1].x)
  }
}

spec fn Section.follows(self, rows: [SharedRow]) -> Bool {
  every k, end in @loop_ends {
    start = loop_start(@loop_ends, k)
    start <= end <= @corners.size and goes_along(rows, @corners[start..end])
  }
}
