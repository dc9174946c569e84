// What the proofs know about chains of strands, and their rooms. None of this is compiled.
part of sweeping

// Whether each strand that's placed has a room of its own, and those fill the layout.
spec fn Layout.has_rooms(self, plan: Plan) -> Bool {
  @places.size == plan.courses.size
    and @turns.size == @end
    and @owners.size == @end
    and @end == placed_count(plan.found, @places)
    and plan.found.size < unplaced
    and (every s in 0..@places.size {
      (start, end) = @room(plan, s)
      @places[s] == unplaced
        or (0 <= start and end <= @end and every at in start..end { @owners[at] == s })
    })
    and every at in 0..@end {
      s = @owners[at]
      (start, end) = @room(plan, s)
      0 <= s < @places.size
        and @places[s] != unplaced
        and start <= at < end
        and @turns[at] == plan.turns(s)[at - start]
    }
}

spec fn Layout.room(self, plan: Plan, strand: Int) -> (Int, Int) {
  (place, count) = (Int(@places.get(strand) else 0), plan.turns(strand).size)
  if strand % 2 == 1 { (place, place + count) } else { (place - count, place) }
}

spec fn Layout.has_whole_chains(self, plan: Plan) -> Bool {
  every s in 0..@places.size { @is_like_previous(plan, s) }
}

// Whether a strand is placed just if the one before it is.
spec fn Layout.is_like_previous(self, plan: Plan, strand: Int) -> Bool {
  previous = plan.previous(strand)
  previous == -1
    or (0 <= previous < @places.size
      and 0 <= strand < @places.size
      and (@places[strand] == unplaced) == (@places[previous] == unplaced))
}

// Whether it has all that an earlier layout had, and has begun no chain but the one from `first`.
spec fn Layout.extends(self, earlier: Layout, plan: Plan, first: Int) -> Bool {
  earlier.end <= @turns.size
    and @turns[..earlier.end] == earlier.turns
    and @places.size == earlier.places.size
    and every s in 0..@places.size {
      @places[s] == earlier.places[s]
        or (earlier.places[s] == unplaced and (s == first or plan.previous(s) != -1))
    }
}

// Whether these are the strands of the walls just above the line `bottom`, and the rest have mates.
spec fn Plan.has_last(self, last: [u32], bottom: Int) -> Bool {
  last.size == walls_at(@rows, bottom - 1).size and last.size % 2 == 0 and @is_above(bottom, last)
}

// Where a strand starts, going the way that the boundary does.
spec fn Plan.from(self, strand: Int) -> Vertex {
  require 0 <= strand < @courses.size

  if strand % 2 == 1 { @courses[strand].head } else { @courses[strand].tip }
}

spec fn Plan.to(self, strand: Int) -> Vertex {
  require 0 <= strand < @courses.size

  if strand % 2 == 1 { @courses[strand].tip } else { @courses[strand].head }
}

// The strand that leads to this one, or -1 if it comes into the band.
spec fn Plan.previous(self, strand: Int) -> Int {
  if not (0 <= strand < @courses.size) { return -1 }
  if strand % 2 == 0 {
    @courses[strand].mate
  } else if strand < @entering() {
    -1
  } else {
    strand - 1
  }
}

// Whether each strand follows the boundary to its exit or its next, and none is the next of two.
spec fn Plan.has_chains(self, strands: [Strand], bottom: Int) -> Bool {
  strands.size == @courses.size
    and strands.size % 2 == 0
    and @entering() % 2 == 0
    and @entering() <= strands.size
    and every s in 0..strands.size {
      (next, previous) = (strands[s].next, @previous(s))
      strands[s].turn_count == @turns(s).size
        and is_route(@rows, @from(s), @turns(s), @to(s))
        and (previous == -1
          or (0 <= previous < strands.size
            and previous % 2 != s % 2
            and not strands[previous].leaves
            and strands[previous].next == s))
        and if strands[s].leaves {
          next % 2 == s % 2 and foot(@rows, if s % 2 == 1 { bottom } else { @top }, next) == @to(s)
        } else {
          next < strands.size and @from(next) == @to(s) and @previous(next) == s
        }
    }
}

// Once every chain that comes into the band is placed, so is every strand that leaves it. Each of
// the rest follows a different one of the rest, so they're all followed by something.
proof fn only_loops_are_left(plan: Plan, strands: [Strand], bottom: Int, layout: Layout) {
  require plan.has_chains(strands, bottom),
    layout.places.size == strands.size,
    layout.has_whole_chains(plan)
  require every s in 0..strands.size { plan.previous(s) != -1 or layout.places[s] != unplaced }
  claim every s in 0..strands.size { not strands[s].leaves or layout.places[s] != unplaced }

  rest = range_list(0, strands.size).filter(s => layout.places[s] == unplaced)
  prove every s in 0..strands.size { rest.has(s) == (layout.places[s] == unplaced) }
  pigeonhole(rest, s => plan.previous(s), rest)
}

proof fn turn_is_in_its_strand(found: [Found], top: Int, index: Int) {
  require 0 <= index < found.size

  spec strand = found[index].strand
  spec turns = turns_of(found, top, strand)
  spec earlier = turns_of(found[..index], top, strand).size
  claim earlier < turns.size
  claim turns[if strand % 2 == 1 { earlier } else { turns.size - 1 - earlier }]
    == found[index].turn.vertex(top)

  if index < found.size - 1 { turn_is_in_its_strand(found[..found.size - 1], top, index) }
}

// How many turns belong to the strands that are placed.
spec fn placed_count(found: [Found], places: [u32]) -> Int {
  claim result <= found.size

  last = found.last() else return 0
  placed_count(found[..found.size - 1], places)
    + Int((places.get(last.strand) else unplaced) != unplaced)
}

proof fn placing_adds_turns(found: [Found], top: Int, places: [u32], strand: u32, place: u32) {
  require places.get(strand) == unplaced, place != unplaced
  claim placed_count(found, places.with_item_at(strand, place))
    == placed_count(found, places) + turns_of(found, top, strand).size
}
