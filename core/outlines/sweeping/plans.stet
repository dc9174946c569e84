// What the proofs know about a sweep's strands. None of this is compiled.
part of sweeping

// Where a strand's top and bottom are. Until it meets its `mate` in a valley, that's -1, and its
// lowest wall has the number `wall`.
spec data Course { head: Vertex, tip: Vertex, wall: Int, mate: Int = -1 }

// The turns that have been found in the band from line `top`, and the course of each strand.
spec data Plan { rows: List<SharedRow>, top: Int, found: List<Found>, courses: List<Course> }

spec fn Plan.start(rows: [SharedRow], top: Int) -> Plan {
  walls = walls_at(rows, top - 1)
  courses = range_list(0, walls.size).map(wall => {
    Course { head: Vertex { x: walls[wall], y: top }, tip: Vertex { x: walls[wall], y: top }, wall }
  })

  Plan { rows, top, found: [], courses }
}

// The first strands come in from above, and the rest start in pairs, at peaks.
spec fn Plan.entering(self) -> Int { walls_at(@rows, @top - 1).size }

pub spec fn Turn.vertex(self, top: Int) -> Vertex { Vertex { x: @column(), y: top + @line() } }

// A strand's turns, in the order that the boundary takes them.
spec fn turns_of(found: [Found], top: Int, strand: Int) -> [Vertex] {
  last = found.last() else return []
  earlier = turns_of(found[..found.size - 1], top, strand)
  if last.strand != strand { return earlier }
  if strand % 2 == 1 {
    earlier + [last.turn.vertex(top)]
  } else {
    [last.turn.vertex(top)] + earlier
  }
}

proof fn new_strands_have_no_turns(found: [Found], top: Int, strand: Int) {
  require every each in found { each.strand < strand }
  claim turns_of(found, top, strand).size == 0
}

spec fn Plan.turns(self, strand: Int) -> [Vertex] { turns_of(@found, @top, strand) }

// Whether some turns are a route between two places, in the direction of a strand or a wall.
spec fn is_route_of(
  rows: [SharedRow],
  number: Int,
  upper: Vertex,
  turns: [Vertex],
  lower: Vertex,
) -> Bool {
  if number % 2 == 1 {
    is_route(rows, upper, turns, lower)
  } else {
    is_route(rows, lower, turns, upper)
  }
}

// Each strand follows the boundary, and meets its partners at their ends.
spec fn Plan.is_sound(self) -> Bool {
  opaque

  @entering() % 2 == 0
    and @courses.size % 2 == 0
    and @entering() <= @courses.size
    and (every each in @found { each.strand < @courses.size })
    and (every s in 0..@courses.size {
      is_route_of(@rows, s, @courses[s].head, @turns(s), @courses[s].tip)
    })
    and (every s in 0..@entering() {
      @courses[s].head == Vertex { x: walls_at(@rows, @top - 1)[s], y: @top }
    })
    and (every s in @entering()..@courses.size {
      s % 2 == 0 or @courses[s].head == @courses[s - 1].head
    })
    and every s in 0..@courses.size {
      mate = @courses[s].mate
      mate == -1
        or (0 <= mate < @courses.size
          and mate % 2 != s % 2
          and @courses[mate].mate == s
          and @courses[mate].tip == @courses[s].tip)
    }
}

// Whether no strand goes past line y, or turns more than once on a line.
spec fn Plan.has_few_turns(self, y: Int) -> Bool {
  every s, course in @courses {
    course.tip.y <= y and @turns(s).size <= course.tip.y - @top + Int(course.mate != -1)
  }
}

// Whether the strands are linked as their courses are.
spec fn Plan.has_links(self, strands: [Strand]) -> Bool {
  @courses.size <= strands.size and every s in 0..strands.size {
    strands[s].turn_count == 0
      and strands[s].leaves == (s < @entering() and s % 2 == 0)
      and (if s < @courses.size and s % 2 == 0 { strands[s].next == s + Int(s >= @entering()) })
      and (if s < @courses.size and s % 2 == 1 and @courses[s].mate != -1 {
        strands[s].next == @courses[s].mate
      })
  }
}

// Whether each of the walls from `first` up to `end`, just above line y, is the end of its strand.
spec fn Plan.has_tips(self, strands: [u32], first: Int, end: Int, y: Int) -> Bool {
  0 <= first
    and end <= strands.size
    and end <= walls_at(@rows, y - 1).size
    and every w in first..end {
      strands[w] < @courses.size
        and strands[w] % 2 == w % 2
        and @courses[strands[w]].mate == -1
        and @courses[strands[w]].wall == w
        and @courses[strands[w]].tip == Vertex { x: walls_at(@rows, y - 1)[w], y }
    }
}

// Whether the strands with no mate are those of the walls just above line y.
spec fn Plan.is_above(self, y: Int, strands: [u32]) -> Bool { @is_crossing(y, strands, 0, [], 0) }

spec fn Sweep.has_reached(self, y: Int, above: Walls) -> Bool {
  @plan.is_sound()
    and @plan.has_links(@strands)
    and @plan.courses.size == @strands.size
    and @plan.has_few_turns(y)
    and max(@count, @strands.size) <= (y - @plan.top + 1) * (runs.max_side + 1)
    and @count <= @found.size
    and @plan.found == @found[..@count]
    and above.are(walls_at(@plan.rows, y - 1))
    and @plan.is_above(y, above.strands)
}

// Partway across line y, the strands with no mate are those of the walls above it from i on, and
// those of the first j below it.
spec fn Plan.is_crossing(self, y: Int, above: [u32], i: Int, below: [u32], j: Int) -> Bool {
  @has_tips(above, i, walls_at(@rows, y - 1).size, y)
    and @has_tips(below, 0, j, y + 1)
    and every s in 0..@courses.size {
      w = @courses[s].wall
      @courses[s].mate != -1
        or (@courses[s].tip.y == y and i <= w < walls_at(@rows, y - 1).size and above[w] == s)
        or (@courses[s].tip.y == y + 1 and 0 <= w < j and below[w] == s)
    }
}

// Whether the walls that have been paired on a line are left of those that haven't.
spec fn are_merged(above: [Int], i: Int, below: [Int], j: Int) -> Bool {
  0 <= i <= above.size
    and 0 <= j <= below.size
    and i % 2 == j % 2
    and (i == 0 or j == below.size or above[i - 1] <= below[j])
    and (j == 0 or i == above.size or below[j - 1] <= above[i])
}

// A stretch of line y is a side if it's past an odd number of walls in just one of its two rows.
proof fn level_is_side(rows: [SharedRow], y: Int, i: Int, j: Int, from: Int, to: Int) {
  require i % 2 != j % 2, if j % 2 == 1 { from <= to } else { to <= from }
  require 0 <= from <= runs.max_side, 0 <= to <= runs.max_side
  require every x in min(from, to)..max(from, to) {
    is_just_before(walls_at(rows, y - 1), i, x) and is_just_before(walls_at(rows, y), j, x)
  }

  claim is_side(rows, Vertex { x: from, y }, Vertex { x: to, y })

  walls_are_right(rows, y - 1)
}

// A strand turns to meet its mate.
spec fn Plan.with_valley(self, each: Found, mate: Int) -> Plan {
  s = Int(each.strand)
  if not (s < @courses.size and 0 <= mate < @courses.size) { return self }
  courses = @courses
    .with_item_at(s, Course { ..@courses[s], tip: @courses[mate].tip, mate })
    .with_item_at(mate, Course { ..@courses[mate], mate: s })
  Plan { ..self, found: @found + [each], courses }
}

proof fn valley_is_sound(plan: Plan, y: Int, strands: [u32], i: Int, j: Int, each: Found) {
  spec above = walls_at(plan.rows, y - 1)
  spec below = walls_at(plan.rows, y)

  require plan.is_sound(), are_merged(above, i, below, j), plan.has_tips(strands, i, i + 2, y)
  require j == below.size or above[i + 1] <= below[j]
  require each.strand == strands[i + 1 - i % 2],
    each.turn.vertex(plan.top) == Vertex { x: above[i + i % 2], y }

  spec after = plan.with_valley(each, strands[i + i % 2])
  claim after.is_sound()
  claim if plan.has_few_turns(y + 1) and y >= plan.top { after.has_few_turns(y + 1) }

  (s, turn) = (Int(each.strand), each.turn.vertex(plan.top))
  course = plan.courses[s]
  walls_are_right(plan.rows, y - 1)
  level_is_side(plan.rows, y, i + 1, j, course.tip.x, turn.x)
  boundaries.routes_join(plan.rows, course.head, plan.turns(s), course.tip, [turn], turn)
}

// Two strands start, at the walls j and j + 1 below line y.
spec fn Plan.with_peak(self, each: Found, y: Int, j: Int) -> Plan {
  below = walls_at(@rows, y)
  if not (0 <= j < below.size - 1) { return self }
  (head, up, down) = (Vertex { x: below[j], y }, j + j % 2, j + 1 - j % 2)
  courses = @courses + [
    Course { head, tip: Vertex { x: below[up], y: y + 1 }, wall: up },
    Course { head, tip: Vertex { x: below[down], y: y + 1 }, wall: down },
  ]
  Plan { ..self, found: @found + [each], courses }
}

proof fn peak_is_sound(plan: Plan, y: Int, i: Int, j: Int, each: Found) {
  spec above = walls_at(plan.rows, y - 1)
  spec below = walls_at(plan.rows, y)
  spec peak = plan.courses.size

  require plan.is_sound(), are_merged(above, i, below, j), j + 1 < below.size
  require i == above.size or below[j + 1] <= above[i]
  require each.strand == peak + 1 - j % 2,
    each.turn.vertex(plan.top) == Vertex { x: below[j + 1 - j % 2], y }

  spec after = plan.with_peak(each, y, j)
  claim after.is_sound()
  claim if plan.has_few_turns(y + 1) and y >= plan.top { after.has_few_turns(y + 1) }

  (rows, turn) = (plan.rows, each.turn.vertex(plan.top))
  walls_are_right(rows, y)
  level_is_side(rows, y, i, j + 1, below[j + j % 2], turn.x)
  new_strands_have_no_turns(plan.found, plan.top, peak)
}

// A strand goes on to the wall j below line y, and turns if that's in another column.
spec fn Plan.with_wall(self, each: Found, y: Int, j: Int) -> Plan {
  (s, below) = (Int(each.strand), walls_at(@rows, y))
  if not (s < @courses.size and 0 <= j < below.size) { return self }
  course = Course { ..@courses[s], tip: Vertex { x: below[j], y: y + 1 }, wall: j }
  found = if @courses[s].tip.x == below[j] { @found } else { @found + [each] }
  Plan { ..self, found, courses: @courses.with_item_at(s, course) }
}

proof fn wall_is_sound(plan: Plan, y: Int, strands: [u32], i: Int, j: Int, each: Found) {
  spec above = walls_at(plan.rows, y - 1)
  spec below = walls_at(plan.rows, y)

  require plan.is_sound(),
    are_merged(above, i, below, j),
    plan.has_tips(strands, i, i + 1, y),
    j < below.size
  require i + 1 == above.size or below[j] <= above[i + 1],
    j + 1 == below.size or above[i] <= below[j + 1]
  require each.strand == strands[i]
  require each.turn.vertex(plan.top)
    == Vertex { x: if i % 2 == 1 { below[j] } else { above[i] }, y }

  spec after = plan.with_wall(each, y, j)
  claim after.is_sound()
  claim if plan.has_few_turns(y + 1) and y >= plan.top { after.has_few_turns(y + 1) }

  (rows, s, turn) = (plan.rows, Int(each.strand), each.turn.vertex(plan.top))
  (head, upper, lower) = (plan.courses[s].head, plan.courses[s].tip, after.courses[s].tip)
  added = [turn][..Int(upper.x != lower.x)]
  walls_are_right(rows, y - 1)
  walls_are_right(rows, y)
  if i % 2 == 1 {
    boundaries.routes_join(rows, head, plan.turns(s), upper, added, lower)
  } else {
    boundaries.routes_join(rows, lower, added, upper, plan.turns(s), head)
  }
}

proof fn start_is_sound(rows: [SharedRow], top: Int) {
  spec plan = Plan.start(rows, top)
  claim plan.is_sound()

  walls_are_right(rows, top - 1)
}
