// Finds the walls of one row.
part of sweeping

// One row's walls, and the strand of each. The lists have room to spare.
type Walls { count: Size = 0, columns: List<u32> = [], strands: List<u32> = [] }

// A row's walls are followed by two in this column, so that a search needn't test for the end.
const beyond: u32 = 1 << 30

// A row that's off the photo has none.
fn runs_at(rows: [SharedRow], y: Int) -> [Run] {
  if rows.get(y) is some(row) { row.runs[..] } else { [] }
}

fn Walls.find(edit self, rows: [SharedRow], y: Int) {
  claim @are(walls_at(rows, y))

  runs = runs_at(rows, y)
  @columns.grow_to(runs.size + 3, 0)
  @count = find_walls(runs, edit @columns)
  @columns[@count..@count + 2].fill(beyond)
  @strands.grow_to(@count + 2, 0)
}

inline fn is_inside(run: Run) -> Bool { run.coverage() >= half }

// Writes the columns of a row's walls, and returns how many there are.
simd fn find_walls(runs: [Run], edit columns: [u32]) -> Size {
  require columns.size > runs.size
  claim result <= runs.size + 1
  claim columns[..result] == walls_before(runs, runs.size + 1)

  last = runs.last() else return 0
  columns[0] = 0
  var count = Int(is_inside(runs[0])), at: Size = 0
  while at + 9 <= runs.size {
    invariant 0 <= count <= at + 1 <= runs.size
    invariant columns[..count] == walls_before(runs, at + 1)

    runs.prefetch(at + 512)
    var ends = [u32(0); 8], crossings: u32 = 0
    for k in 0..8 {
      ends[k] = u32(runs[at + k].end())
      crossings |= if is_inside(runs[at + k]) != is_inside(runs[at + k + 1]) {
        u32(1) << k
      } else {
        0
      }
    }

    prove every k in 0..8 {
      has_bit(u8(crossings), k) == (is_inside(runs[at + k]) != is_inside(runs[at + k + 1]))
    }

    prove every k in 0..9 {
      walls_before(runs, at + 1 + k)
        == walls_before(runs, at + 1) + lanes.kept_lanes(ends, u8(crossings), k)
    }

    found = lanes.packed(ends, u8(crossings))
    edit room = columns[count..count + 8]
    for k in 0..8 { room[k] = found[k] }
    count += crossings.count_ones()
    at += 8
  }

  for i in at + 1..runs.size {
    invariant columns[..count] == walls_before(runs, i)

    columns[count] = u32(runs[i - 1].end())
    count += Int(is_inside(runs[i - 1]) != is_inside(runs[i]))
  }

  columns[count] = u32(last.end())
  count + Int(is_inside(last))
}

// The columns of row y's walls.
pub spec fn walls_at(rows: [SharedRow], y: Int) -> [Int] {
  opaque

  if 0 <= y < rows.size { walls_before(rows[y].runs, rows[y].runs.size + 1) } else { [] }
}

// The walls at the starts of the first `count` runs. The row's end counts as one more start.
spec fn walls_before(runs: [Run], count: Int) -> [Int] {
  if not (0 < count <= runs.size + 1) { return [] }
  earlier = walls_before(runs, count - 1)
  if is_inside_at(runs, count - 2) == is_inside_at(runs, count - 1) { return earlier }
  earlier + [if count == 1 { 0 } else { runs[count - 2].end() }]
}

spec fn is_inside_at(runs: [Run], index: Int) -> Bool {
  0 <= index < runs.size and is_inside(runs[index])
}

spec fn Walls.are(self, walls: [Int]) -> Bool {
  @count == walls.size
    and @count + 2 <= @columns.size
    and @count + 2 <= @strands.size
    and @columns[..@count + 2] == walls + [beyond, beyond]
}

// Whether these are in order, and a pixel of row y is half selected just if it's past an odd number
// of them.
spec fn are_walls_of(rows: [SharedRow], y: Int, walls: [Int]) -> Bool {
  walls.size % 2 == 0
    and walls.size <= runs.max_side + 1
    and (every w in 0..walls.size { 0 <= walls[w] <= runs.max_side })
    and (every w in 0..walls.size {
      every v in 0..w { walls[v] < walls[w] }
    })
    and every w in 0..walls.size + 1 {
      every x in -1..runs.max_side + 1 {
        if is_just_before(walls, w, x) { is_half_selected(rows, x, y) == (w % 2 == 1) }
      }
    }
}

// Whether pixel x is between a wall and the one before it.
spec fn is_just_before(walls: [Int], wall: Int, x: Int) -> Bool {
  0 <= wall <= walls.size
    and (wall == 0 or walls[wall - 1] <= x)
    and (wall == walls.size or x < walls[wall])
}

proof fn walls_are_right(rows: [SharedRow], y: Int) {
  claim are_walls_of(rows, y, walls_at(rows, y))

  if 0 <= y < rows.size { first_walls_are_right(rows[y], rows[y].runs.size + 1) }
}

proof fn first_walls_are_right(row: Row, count: Int) {
  require 0 < count <= row.runs.size + 1

  spec walls = walls_before(row.runs, count)
  spec reached = row.start_of(count - 1)
  claim walls.size <= reached + 1
  claim (walls.size % 2 == 1) == is_inside_at(row.runs, count - 1)
  claim every w in 0..walls.size { 0 <= walls[w] <= reached }
  claim every w in 0..walls.size {
    every v in 0..w { walls[v] < walls[w] }
  }

  claim every w in 0..walls.size + 1 {
    every x in 0..reached {
      if is_just_before(walls, w, x) { (row.coverage_at(x) >= half) == (w % 2 == 1) }
    }
  }

  if count > 1 { first_walls_are_right(row, count - 1) }
}
