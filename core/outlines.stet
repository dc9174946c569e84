// Traces the boundary of the pixels that are at least half selected.
//
// Each place where a row goes in or out of those pixels is a wall, one pixel high. The boundary
// runs clockwise, so it goes up a wall on the left of a selected stretch, and down one on its
// right. Each wall is linked to the next on the boundary, and then the links are followed. No pixel
// is visited.
import parallel
import ./runs { Coverage, Row }

// Half of 255 is 127.5.
pub const half: Coverage = 128

// A place where four pixels meet. The photo's top left corner is (0, 0).
pub data Corner { x: i32, y: i32 }

// Closed loops along the lines between pixels. Pixels that only touch at a corner aren't joined.
pub type Outline { corners: List<Corner>, loop_ends: List<Size> }

pub fn Outline.loop_count(self) -> Size { @loop_ends.size }

// The corners at which a loop turns. The selected side is on its right, so it goes clockwise around
// a shape and counterclockwise around a hole. The last corner leads back to the first.
pub fn Outline.corners_of(self, index: Size) -> [Corner] {
  require index < @loop_count()

  @corners[if index == 0 { 0 } else { @loop_ends[index - 1] }..@loop_ends[index]]
}

pub fn trace_rows(rows: [Row]) -> Outline {
  walls = Walls.of(rows)
  var next = walls.links(), outline = Outline { corners: [], loop_ends: [] }
  for y in 0..rows.size {
    for wall in walls.row_starts[y]..walls.row_starts[y + 1] {
      if next[wall] == followed { continue }
      follow(walls.columns, edit next, wall, y, edit outline.corners)
      outline.loop_ends.push(outline.corners.size)
    }
  }

  outline
}

// Replaces a wall's link once it's in a loop.
const followed = -1

// Walls are numbered in reading order. Each row has an even number of them, so the ones on the left
// of a stretch have even numbers.
type Walls { columns: List<i32>, row_starts: List<Int> }

fn goes_down(wall: Int) -> Bool { (wall & 1) == 1 }

fn Walls.of(rows: [Row]) -> Walls {
  var walls = Walls { columns: [], row_starts: [0] }
  for columns in parallel.map(rows, row => wall_columns(row)) {
    walls.columns.extend(columns)
    walls.row_starts.push(walls.columns.size)
  }

  walls
}

fn wall_columns(row: Row) -> List<i32> {
  var columns = List<i32>(), start: i32 = 0, is_inside = false
  for run in row.runs {
    if (run.coverage() >= half) != is_inside {
      columns.push(start)
      is_inside = not is_inside
    }

    start = i32(run.end())
  }

  if is_inside { columns.push(start) }
  columns
}

// Returns the wall that comes after each wall.
fn Walls.links(self) -> List<Int> {
  var next = List.filled(@columns.size, followed)
  height = @row_starts.size - 1
  for line in 0..=height {
    (above, below) = (@row_starts[max(line - 1, 0)], @row_starts[line])
    link_line(@columns, above, below, @row_starts[min(line + 1, height)], edit next)
  }

  next
}

// The walls from `first_above` and those from `first_below` up to `end` meet one line between rows.
// From left to right they come in pairs, of one that arrives at the line and one that leaves it.
fn link_line(columns: [i32], first_above: Size, first_below: Size, end: Size, edit next: [Int]) {
  var above = first_above, below = first_below
  while above < first_below or below < end {
    var arriving = 0, leaving = 0
    for _ in 0..2 {
      if below == end or (above < first_below and order(columns, above) < order(columns, below)) {
        if goes_down(above) { arriving = above } else { leaving = above }
        above += 1
      } else {
        if goes_down(below) { leaving = below } else { arriving = below }
        below += 1
      }
    }

    next[arriving] = leaving
  }
}

// Where two pixels touch at a corner, the wall of the one on the left comes first, which keeps
// their boundaries apart.
fn order(columns: [i32], wall: Size) -> Int { Int(columns[wall]) * 2 - Int(goes_down(wall)) }

// Adds the corners of the loop that goes through the wall `first`, which is in row `first_row`.
fn follow(
  columns: [i32],
  edit next: [Int],
  first: Size,
  first_row: Size,
  edit corners: List<Corner>,
) {
  var wall = first, row = first_row
  loop {
    after = replace(edit next[wall], followed)
    line = row + Int(goes_down(wall))
    if columns[after] != columns[wall] {
      corners.push(Corner { x: columns[wall], y: i32(line) })
      corners.push(Corner { x: columns[after], y: i32(line) })
    }

    if after == first { return }
    (wall, row) = (after, line - Int(not goes_down(after)))
  }
}
