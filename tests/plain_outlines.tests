// A plain tracer, which links all of a selection's walls at once and follows each loop to its end.
// It's the model for the order of the loops, and for the corner that each starts at.
import marquee { Corner }
import ../core/runs { Row, SharedRow }

pub fn plain_loops(rows: [SharedRow]) -> List<List<Corner>> {
  walls = Walls.of(rows)
  var next = walls.links(), loops = List<List<Corner>>()
  for y in 0..rows.size {
    for wall in walls.row_starts[y]..walls.row_starts[y + 1] {
      if next[wall] == followed { continue }
      var corners = List<Corner>()
      follow(walls.columns, edit next, wall, y, edit corners)
      loops.push(corners)
    }
  }

  loops
}

// Replaces a wall's link once it's in a loop.
const followed = -1

// Walls are numbered in reading order. Each row has an even number of them, so the ones on the left
// of a stretch have even numbers.
type Walls { columns: List<i32>, row_starts: List<Int> }

fn goes_down(wall: Int) -> Bool { (wall & 1) == 1 }

fn Walls.of(rows: [SharedRow]) -> Walls {
  var walls = Walls { columns: [], row_starts: [0] }
  for columns in rows.map(row => wall_columns(row)) {
    walls.columns.extend(columns)
    walls.row_starts.push(walls.columns.size)
  }

  walls
}

fn wall_columns(row: Row) -> List<i32> {
  var columns = List<i32>(), start: i32 = 0, is_inside = false
  for run in row.runs {
    if (run.coverage() >= 128) != is_inside {
      columns.push(start)
      is_inside = not is_inside
    }

    start = i32(run.end())
  }

  if is_inside { columns.push(start) }
  columns
}

// Returns the wall that comes after each wall.
fn Walls.links(self) -> List<Int> {
  var next = List.filled(@columns.size, followed)
  height = @row_starts.size - 1
  for line in 0..=height {
    (above, below) = (@row_starts[max(line - 1, 0)], @row_starts[line])
    link_line(@columns, above, below, @row_starts[min(line + 1, height)], edit next)
  }

  next
}

// The walls from `first_above` and those from `first_below` up to `end` meet one line between rows.
// From left to right they come in pairs, of one that arrives at the line and one that leaves it.
fn link_line(columns: [i32], first_above: Size, first_below: Size, end: Size, edit next: [Int]) {
  var above = first_above, below = first_below
  while above < first_below or below < end {
    var arriving = 0, leaving = 0
    for _ in 0..2 {
      if below == end or (above < first_below and order(columns, above) < order(columns, below)) {
        if goes_down(above) { arriving = above } else { leaving = above }
        above += 1
      } else {
        if goes_down(below) { leaving = below } else { arriving = below }
        below += 1
      }
    }

    next[arriving] = leaving
  }
}

// Where two pixels touch at a corner, the wall of the one on the left comes first, which keeps
// their boundaries apart.
fn order(columns: [i32], wall: Size) -> Int { Int(columns[wall]) * 2 - Int(goes_down(wall)) }

// Adds the corners of the loop that goes through the wall `first`, which is in row `first_row`.
fn follow(
  columns: [i32],
  edit next: [Int],
  first: Size,
  first_row: Size,
  edit corners: List<Corner>,
) {
  var wall = first, row = first_row
  loop {
    after = replace(edit next[wall], followed)
    line = row + Int(goes_down(wall))
    if columns[after] != columns[wall] {
      corners.push(Corner { x: columns[wall], y: i32(line) })
      corners.push(Corner { x: columns[after], y: i32(line) })
    }

    if after == first { return }
    (wall, row) = (after, line - Int(not goes_down(after)))
  }
}
