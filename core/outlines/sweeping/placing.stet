// Puts a sweep's strands in the order that the boundary takes them, and each turn in its place.
part of sweeping

// `entering` walls were above the band, and the strands `last` are in its last row, which is just
// above the line `bottom`.
fn Sweep.finish(edit self, entering: Size, last: [u32], bottom: ProofOnly<Int>) -> Band {
  spec plan = old @plan
  proved require plan.is_sound() and plan.has_links(@strands) and plan.courses.size == @strands.size
  proved require @count <= @found.size and plan.found == @found[..@count]
  proved require entering == plan.entering() and plan.has_last(last, bottom)
  proved require bottom <= plan.top + max_band_height and plan.has_few_turns(bottom)
  proved require max(@count, max(@strands.size, last.size)) < unplaced
  claim result.follows(plan.rows, plan.top, bottom)

  found = @found[..@count]
  link_strands(edit @strands, found, last, @plan, bottom)
  var layout = Layout { places: List.filled(@strands.size, unplaced) }
  prove every n in 0..found.size + 1 { placed_count(found[..n], layout.places) == 0 }
  var passages = List.filled(max(entering, last.size), Passage { start: 0, end: 0, exit: 0 })
  var opened = List<(u32, Opening)>()
  for wall in 0..passages.size {
    invariant layout.has_rooms(plan) and layout.has_whole_chains(plan)
    invariant every w in wall..entering { w % 2 == 0 or layout.places[w] == unplaced }
    invariant every w in wall..last.size { w % 2 == 1 or layout.places[last[w]] == unplaced }
    invariant every w in 0..min(wall, entering) { w % 2 == 0 or layout.places[w] != unplaced }
    invariant every w in 0..min(wall, last.size) {
      w % 2 == 1 or layout.places[last[w]] != unplaced
    }

    invariant every w in 0..wall {
      is_passage(plan.rows, plan.top, bottom, layout.turns, w, passages[w])
    }

    invariant every each in opened {
      each.1.passage is some(w)
        and w < wall
        and is_opening(plan.rows, bottom, layout.turns, passages, each.1)
    }

    if wall >= if goes_down(wall) { entering } else { last.size } { continue }
    (start, first) = (layout.end, if goes_down(wall) { u32(wall) } else { last[wall] })
    (least, exit) = layout.add_chain(@strands, first, @plan, bottom)
    passages[wall] = Passage { start, end: layout.end, exit }
    if not goes_down(wall) and goes_down(exit) {
      opened.push(
        (least, Opening { start: layout.places[least], end: layout.end, passage: u32(wall) })
      )
    }
  }

  proof only_loops_are_left(plan, @strands, bottom, layout)
  opened.sort_by_int(each => each.0)
  var openings = List<Opening>(), taken: Size = 0
  for pair in entering / 2..@strands.size / 2 {
    invariant layout.has_rooms(plan) and layout.has_whole_chains(plan)
    invariant every s in 0..@strands.size {
      if @strands[s].leaves or plan.previous(s) == -1 or (s % 2 == 1 and s < 2 * pair) {
        layout.places[s] != unplaced
      }
    }

    invariant every w in 0..passages.size {
      is_passage(plan.rows, plan.top, bottom, layout.turns, w, passages[w])
    }

    invariant every each in opened {
      each.1.passage is not none and is_opening(plan.rows, bottom, layout.turns, passages, each.1)
    }

    invariant every opening in openings {
      is_opening(plan.rows, bottom, layout.turns, passages, opening)
    }

    strand = 2 * pair + 1
    if layout.places[strand] == unplaced {
      start = layout.end
      _ = layout.add_chain(@strands, u32(strand), @plan, bottom)
      openings.push(Opening { start, end: layout.end, passage: none })
    } else if opened.get(taken) is some((least, opening)) and least == strand {
      openings.push(opening)
      taken += 1
    }
  }

  Band { turns: layout.fill(found, @plan), passages, openings }
}

// Counts each strand's turns, and has those that go down from the last row leave the band.
inline fn link_strands(
  edit strands: [Strand],
  found: [Found],
  last: [u32],
  plan: ProofOnly<Plan>,
  bottom: ProofOnly<Int>,
) {
  proved require plan.is_sound() and plan.has_links(strands) and plan.courses.size == strands.size
  proved require plan.found == found and plan.has_last(last, bottom) and last.size < unplaced
  proved require bottom <= plan.top + max_band_height and plan.has_few_turns(bottom)
  claim plan.has_chains(strands, bottom)

  for _done, each in found {
    invariant every s in 0..strands.size {
      strands[s].next == (old strands)[s].next
        and strands[s].leaves == (old strands)[s].leaves
        and strands[s].turn_count == turns_of(found[.._done], plan.top, s).size
    }

    proof turn_is_in_its_strand(found, plan.top, _done)
    strands[each.strand].turn_count += 1
  }

  for pair in 0..last.size / 2 {
    invariant every s in 0..strands.size {
      strands[s].turn_count == plan.turns(s).size
        and if s % 2 == 1 and plan.courses[s].mate == -1 and plan.courses[s].wall < 2 * pair {
          strands[s].leaves and strands[s].next == plan.courses[s].wall
        } else {
          strands[s].next == (old strands)[s].next and strands[s].leaves == (old strands)[s].leaves
        }
    }

    wall = 2 * pair + 1
    edit strand = strands[last[wall]]
    (strand.next, strand.leaves) = (u32(wall), true)
  }

  proof unfold plan.is_sound()
}

const unplaced = u32.max_value()

// Room for the strands' turns, up to `end`. A strand's place is the end of its room that's nearest
// the top.
type Layout {
  places: List<u32>,
  end: Offset = 0,

  // The turn that belongs at each index, and its strand.
  turns: ProofOnly<List<Vertex>> = proof_only([]),
  owners: ProofOnly<List<Int>> = proof_only([]),
}

type Offset = u32 where it < unplaced

// Makes room for the turns of each strand from `first` on, until they leave the band or close a
// loop. Returns the first in reading order of those that go down, and the last one's `next`.
inline fn Layout.add_chain(
  edit self,
  strands: [Strand],
  first: u32,
  plan: ProofOnly<Plan>,
  bottom: ProofOnly<Int>,
) -> (u32, u32) {
  proved require plan.has_chains(strands, bottom) and @has_rooms(plan) and @has_whole_chains(plan)
  proved require first < strands.size and @places[first] == unplaced
  proved require plan.previous(first) == -1
    or every s in 0..strands.size { not strands[s].leaves or @places[s] != unplaced }
  claim @has_rooms(plan) and @has_whole_chains(plan) and @places[first] != unplaced
  claim @extends(old self, plan, first)
  claim if plan.previous(first) == -1 {
    foot(plan.rows, if result.1 % 2 == 1 { bottom } else { plan.top }, result.1) is some(to)
      and is_route(plan.rows, plan.from(first), @turns[old @end..], to)
      and (result.1 % 2 == 0 or (result.0 < strands.size and old @end <= @places[result.0] <= @end))
  } else {
    boundaries.is_loop(plan.rows, @turns[old @end..])
  }

  var at = first, least = u32.max_value()
  loop {
    invariant @has_rooms(plan) and @extends(old self, plan, first)
    invariant at == first
      or (@places[first] != unplaced
        and plan.previous(at) != -1
        and @places[plan.previous(at)] != unplaced)
    invariant every s in 0..strands.size { s == at or s == first or @is_like_previous(plan, s) }
    invariant least == u32.max_value()
      or (least < strands.size and old @end <= @places[least] <= @end)

    // The turns that have been added so far lead from the first strand to this one.
    invariant is_route(plan.rows, plan.from(first), @turns[old @end..], plan.from(at))
    decreases @places.count(place => place == unplaced)

    strand = strands[at]
    proof boundaries.routes_join(
      plan.rows,
      plan.from(first),
      @turns[old @end..],
      plan.from(at),
      plan.turns(at),
      plan.to(at),
    )
    @add_room(at, strand.turn_count, plan)
    least = min(least, if goes_down(at) { at } else { least })
    if strand.leaves or strand.next == first {
      proof if not strand.leaves {
        boundaries.route_closes(plan.rows, plan.from(first), @turns[old @end..])
      }

      return (least, strand.next)
    }

    at = strand.next
  }
}

inline fn Layout.add_room(edit self, strand: u32, turn_count: u8, plan: ProofOnly<Plan>) {
  proved require @has_rooms(plan) and strand < @places.size and @places[strand] == unplaced
  proved require turn_count == plan.turns(strand).size
  claim @has_rooms(plan) and @turns == old @turns + plan.turns(strand)
  claim old @end <= @places[strand] <= @end
    and @places == (old @places).with_item_at(strand, @places[strand])

  proof placing_adds_turns(
    plan.found,
    plan.top,
    @places,
    strand,
    u32(min(@end + if strand % 2 == 1 { 0 } else { turn_count }, unplaced - 1)),
  )
  @places[strand] = @end + if goes_down(strand) { 0 } else { turn_count }
  @end += turn_count
  @turns = proof_only(@turns + plan.turns(strand))
  @owners = proof_only(@owners + plan.turns(strand).map(_ => Int(strand)))
}

// The turns were found from the top down, so a strand that goes up is filled from its end.
inline fn Layout.fill(take self, found: [Found], plan: ProofOnly<Plan>) -> List<Turn> {
  proved require every each in found { each.strand < @places.size }
  proved require plan.found == found
    and @has_rooms(plan)
    and every place in @places { place != unplaced }
  claim result.map(turn => turn.vertex(plan.top)) == @turns

  spec layout = self
  var turns = List.filled(@end, Turn(0, 0)), places = take @places
  for _done, each in found {
    invariant every s in 0..places.size {
      count = turns_of(found[.._done], plan.top, s).size
      places[s] == if s % 2 == 1 { layout.places[s] + count } else { layout.places[s] - count }
    }

    invariant every at in 0..turns.size {
      s = layout.owners[at]
      if (s % 2 == 1) == (at < places[s]) { turns[at].vertex(plan.top) == layout.turns[at] }
    }

    proof turn_is_in_its_strand(found, plan.top, _done)
    (place, down) = (Int(places[each.strand]), Int(each.strand & 1))
    turns[place + down - 1] = each.turn
    places[each.strand] = u32(place + 2 * down - 1)
  }

  turns
}
