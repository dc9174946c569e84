// Turns shapes into rows. A pixel's coverage is the part of its area that's inside the shape.
import math
import parallel
import ./runs { Position, Row, SharedRow, Side, full }

// A place on the photo, or off it, in pixels. The first pixel is the square from (0, 0) to (1, 1).
pub data Point { x: F64, y: F64 }

// Farther out than this, an F64 is too coarse to place an edge within a pixel.
const max_coordinate = 1e12

// A point's coordinate was NaN, infinite, or more than 10^12 pixels from the photo's corner.
pub data BadPoint { point: Point }

BadPoint is Shown {
  fn text(self) -> Text {
    "({@point.x}, {@point.y}) isn't a point within 10^12 pixels of the photo"
  }
}

// Lengths are measured in these steps of a pixel.
const steps = 256

type Steps = Int where 0 <= it <= runs.max_side * steps

// Shapes are measured along this many horizontal lines in each row. They all use the same lines, or
// two that share an edge would leave a seam.
const lines_per_row = 16
const steps_per_line = steps / lines_per_row

// Each job of a parallel loop draws this many rows.
const band_height = 64

pub fn rectangle(width: Side, height: Side, corner: Point, opposite: Point) -> List<SharedRow> {
  check_points([corner, opposite])
  (left, right) = (min(corner.x, opposite.x), max(corner.x, opposite.x))
  (top, bottom) = top_and_bottom(min(corner.y, opposite.y), max(corner.y, opposite.y), height)
  draw_bands(width, height, top / steps, bottom.ceil_div(steps), (start, end, edit painter) => {
    for y in start..end {
      thickness = min(bottom, (y + 1) * steps) - max(top, y * steps)
      if thickness > 0 { painter.add_span(left, right, thickness) }
      painter.finish_row()
    }
  })
}

// Returns a rectangle's top and bottom in steps, by the measuring lines that cross it. A sliver
// that none crosses keeps its own height, so that it's faint and isn't lost.
fn top_and_bottom(top: F64, bottom: F64, height: Side) -> (Steps, Steps) {
  (start, end) = (first_line_from(top, height), first_line_from(bottom, height))
  if start == end { return (to_steps(top, height), to_steps(bottom, height)) }
  (start * steps_per_line, end * steps_per_line)
}

pub fn ellipse(width: Side, height: Side, corner: Point, opposite: Point) -> List<SharedRow> {
  check_points([corner, opposite])
  center = Point { x: (corner.x + opposite.x) / 2.0, y: (corner.y + opposite.y) / 2.0 }
  radius_x = (corner.x - opposite.x).abs() / 2.0
  radius_y = (corner.y - opposite.y).abs() / 2.0

  // A row to spare on each side is more than any rounding.
  top = (center.y - radius_y - 1.0).to_int_clamped(0, height)
  bottom = (center.y + radius_y + 2.0).to_int_clamped(0, height)
  draw_bands(width, height, top, bottom, (start, end, edit painter) => {
    for y in start..end {
      for line in y * lines_per_row..(y + 1) * lines_per_row {
        rise = (line_y(line) - center.y).abs()
        if rise >= radius_y { continue }
        half = radius_x * ((radius_y - rise) * (radius_y + rise)).sqrt() / radius_y
        painter.add_span(center.x - half, center.x + half, steps_per_line)
      }

      painter.finish_row()
    }
  })
}

// The inside is wherever the path winds more one way than the other, so a hand that goes on past
// its start leaves no hole.
pub fn lasso(width: Side, height: Side, points: [Point]) -> List<SharedRow> {
  check_points(points)
  edges = lasso_edges(points, height)
  top = (edges.first()?.start else 0) / lines_per_row
  bottom = (edges.max_by(edge => edge.end)?.end else 0).ceil_div(lines_per_row)
  draw_bands(width, height, top, bottom, (start, end, edit painter) => {
    var active = edges.filter(edge => edge.start < start * lines_per_row < edge.end)
    var next = edges.partition_point(edge => edge.start < start * lines_per_row)
    for y in start..end {
      for line in y * lines_per_row..(y + 1) * lines_per_row {
        while edges.get(next) is some(edge) and edge.start == line {
          active.push(edge)
          next += 1
        }

        move_to_line(edit active, line, width)
        paint_inside(active, edit painter)
      }

      painter.finish_row()
    }
  })
}

// A straight piece of a lasso, which crosses the measuring lines from `start` up to `end`.
type LassoEdge {
  start: Line,
  end: Line,
  top: Point,
  bottom: Point,
  slope: F64,    // How far it moves right for each pixel down.
  winding: i8,   // 1 if the path runs down it, and -1 if it runs up.
  x: Steps = 0,  // Where it crosses the current line.
}

type Line = Int where 0 <= it <= runs.max_side * lines_per_row

// Returns the edges that cross a measuring line of the photo, from the top down.
fn lasso_edges(points: [Point], height: Side) -> List<LassoEdge> {
  var edges = List<LassoEdge>()
  for i, from in points {
    to = points[(i + 1) % points.size]
    (top, bottom, winding) = if from.y < to.y { (from, to, i8(1)) } else { (to, from, i8(-1)) }
    (start, end) = (first_line_from(top.y, height), first_line_from(bottom.y, height))
    if start == end { continue }
    slope = (bottom.x - top.x) / (bottom.y - top.y)
    edges.push(LassoEdge { start, end, top, bottom, slope, winding })
  }

  edges.sort_by_int(edge => edge.start)
  edges
}

// Drops the edges that have ended, and orders the rest by where they cross the line.
fn move_to_line(edit edges: List<LassoEdge>, line: Int, width: Side) {
  edges.retain(edge => edge.end > line)
  for edit edge in edges { edge.x = edge.crossing(line_y(line), width) }

  if not edges.is_sorted_by(edge => edge.x) { edges.sort_by(edge => edge.x) }
}

// The step that's nearest to where the edge is at y. It's exact, so all edges along one line give
// the same step, wherever their ends are. Otherwise two lassos could leave a seam there.
inline fn LassoEdge.crossing(self, y: F64, width: Side) -> Steps {
  x = (@top.x + (y - @top.y) * @slope) * F64(steps)
  halfway = x.floor() + 0.5

  // This is more than x's roundings can add up to, and less than half a step.
  doubt = (@top.x.abs() + @bottom.x.abs()) * (F64(steps) * 9e-16)
  if (x - halfway).abs() > doubt { return (x + 0.5).to_int_clamped(0, width * steps) }
  @step_beside(halfway / F64(steps), y, width)
}

// Of the two steps that x is halfway between, returns the one that's nearer to the edge at y.
fn LassoEdge.step_beside(self, x: F64, y: F64, width: Side) -> Steps {
  (a, b) = (@top, @bottom)
  if a.x == b.x { return to_steps(a.x, width) }  // This is just how a rectangle's side is rounded.

  // This is a cross product, multiplied out so that no difference is rounded.
  is_left = math.exact_dot([a.x, -a.x, b.x, -b.x, x, -x], [b.y, y, y, a.y, a.y, b.y]) < 0.0
  to_steps(if is_left { x - 0.5 / F64(steps) } else { x }, width)
}

fn paint_inside(edges: [LassoEdge], edit painter: Painter) {
  var winding = 0
  for edge in edges {
    if winding == 0 { painter.add_edge(edge.x, steps_per_line) }
    winding += edge.winding
    if winding == 0 { painter.add_edge(edge.x, -steps_per_line) }
  }
}

fn check_points(points: [Point]) {
  for point in points {
    // A NaN fails both comparisons.
    if not (point.x.abs() <= max_coordinate and point.y.abs() <= max_coordinate) {
      fail BadPoint { point }
    }
  }
}

// How far down the photo a measuring line is.
fn line_y(line: Int) -> F64 { (F64(line) + 0.5) / F64(lines_per_row) }

// The first of the photo's measuring lines that isn't above y.
fn first_line_from(y: F64, height: Side) -> Line {
  (y * F64(lines_per_row) - 0.5).ceil().to_int_clamped(0, height * lines_per_row)
}

// Rounds a coordinate to the nearest step. One that's off the photo moves to its edge, which is how
// shapes are cropped.
fn to_steps(coordinate: F64, side: Side) -> Size {
  claim result <= side * steps

  (coordinate * F64(steps) + 0.5).to_int_clamped(0, side * steps)
}

// Has `draw` paint the rows from `start` up to `end`, for each band from `top` up to `bottom`. The
// other rows are blank.
inline fn draw_bands(
  width: Side,
  height: Side,
  top: Position,
  bottom: Position,
  draw: pure fn(Position, Position, edit Painter),
) -> List<SharedRow> {
  require top <= bottom <= height

  bands = parallel.filled_by((bottom - top + band_height - 1) / band_height, band => {
    var painter = Painter { width, changes: List.filled(width + 2, 0) }
    start = top + band * band_height
    draw(start, min(start + band_height, bottom), edit painter)
    take painter.rows
  })

  blank = runs.uniform(width, 0)
  var rows = List.filled(top, blank)
  rows.reserve_exact(height - top)
  for band in take bands { rows.append(band) }
  rows.grow_to(height, blank)
  rows
}

// Adds up the spans of one row at a time. It only records where the covered area changes, so a long
// span costs no more than a short one.
type Painter {
  width: Side,
  changes: List<i32>,  // Each pixel's area minus that of the pixel on its left, in square steps.
  changed_columns: List<Column> = [],
  rows: List<SharedRow> = [],
} where changes.size == width + 2

// An edge on the photo's right side also changes the column after that.
type Column = Int where 0 <= it <= runs.max_side + 1

// The height of a strip in steps, which is negative at its right end.
type Thickness = Int where -steps <= it <= steps

// Covers a strip that's `thickness` steps high. A row's strips mustn't overlap.
fn Painter.add_span(edit self, left: F64, right: F64, thickness: Thickness) {
  @add_edge(to_steps(left, @width), thickness)
  @add_edge(to_steps(right, @width), -thickness)
}

inline fn Painter.add_edge(edit self, x: Size, thickness: Thickness) {
  (column, part) = (x / steps, x % steps)
  if @changes[column] == 0 { @changed_columns.push(column) }
  if @changes[column + 1] == 0 { @changed_columns.push(column + 1) }
  @changes[column] += i32(thickness * (steps - part))
  @changes[column + 1] += i32(thickness * part)
}

fn Painter.finish_row(edit self) {
  @changed_columns.sort()
  var row = Row(), area = 0
  row.reserve(@changed_columns.size + 1)
  for column in @changed_columns {
    row.fill_to(min(column, @width), to_coverage(area))
    area += replace(edit @changes[column], 0)
  }

  row.fill_to(@width, 0)
  @rows.push(
    if @rows.last() is some(above) and above.value == row { above } else { Frozen.of(row) }
  )
  @changed_columns.clear()
}

// Rounds up from a half, so that a pixel that's half inside is half selected.
fn to_coverage(area: Int) -> u8 { u8((area * full + steps * steps / 2) / (steps * steps)) }
