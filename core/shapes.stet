// Turns shapes into rows. A pixel's coverage is the part of its area that's inside the shape.
import parallel
import ./runs { Position, Row, Side, full }

// A place on the photo, or off it, in pixels. The first pixel is the square from (0, 0) to (1, 1).
pub data Point { x: F64, y: F64 }

// Farther out than this, an F64 is too coarse to place an edge within a pixel.
const max_coordinate = 1e12

// A point's coordinate was NaN, infinite, or more than 10^12 pixels from the photo's corner.
pub data BadPoint { point: Point }

BadPoint is Shown {
  fn text(self) -> Text {
    "({@point.x}, {@point.y}) isn't a point within 10^12 pixels of the photo"
  }
}

// Lengths are measured in these steps of a pixel.
const steps = 256

// Curved and slanted edges are measured along this many horizontal lines in each row.
const lines_per_row = 16

// Each job of a parallel loop draws this many rows.
const band_height = 64

pub fn rectangle(width: Side, height: Side, corner: Point, opposite: Point) -> List<Row> {
  check_points([corner, opposite])
  (left, right) = (min(corner.x, opposite.x), max(corner.x, opposite.x))
  top = to_steps(min(corner.y, opposite.y), height)
  bottom = to_steps(max(corner.y, opposite.y), height)
  draw_bands(width, height, (start, end, edit painter) => {
    for y in start..end {
      thickness = min(bottom, (y + 1) * steps) - max(top, y * steps)
      if thickness > 0 { painter.add_span(left, right, thickness) }
      painter.finish_row()
    }
  })
}

pub fn ellipse(width: Side, height: Side, corner: Point, opposite: Point) -> List<Row> {
  check_points([corner, opposite])
  center = Point { x: (corner.x + opposite.x) / 2.0, y: (corner.y + opposite.y) / 2.0 }
  radius_x = (corner.x - opposite.x).abs() / 2.0
  radius_y = (corner.y - opposite.y).abs() / 2.0
  draw_bands(width, height, (start, end, edit painter) => {
    for y in start..end {
      for line in y * lines_per_row..(y + 1) * lines_per_row {
        rise = (line_y(line) - center.y).abs()
        if rise >= radius_y { continue }
        half = radius_x * ((radius_y - rise) * (radius_y + rise)).sqrt() / radius_y
        painter.add_span(center.x - half, center.x + half, steps / lines_per_row)
      }

      painter.finish_row()
    }
  })
}

fn check_points(points: [Point]) {
  for point in points {
    // A NaN fails both comparisons.
    if not (point.x.abs() <= max_coordinate and point.y.abs() <= max_coordinate) {
      fail BadPoint { point }
    }
  }
}

// How far down the photo a measuring line is.
fn line_y(line: Int) -> F64 { (F64(line) + 0.5) / F64(lines_per_row) }

// Rounds a coordinate to the nearest step. One that's off the photo moves to its edge, which is how
// shapes are cropped.
fn to_steps(coordinate: F64, side: Side) -> Int {
  (coordinate * F64(steps) + 0.5).to_int_clamped(0, side * steps)
}

// Has `draw` paint the rows from `start` up to `end`, for each band of the photo.
fn draw_bands(width: Side, height: Side, draw: pure fn(Int, Int, edit Painter)) -> List<Row> {
  bands = parallel.filled_by(height.ceil_div(band_height), band => {
    var painter = Painter { width, changes: List.filled(width + 2, 0) }
    draw(band * band_height, min((band + 1) * band_height, height), edit painter)
    take painter.rows
  })

  var rows = List<Row>()
  for band in take bands { rows.append(band) }
  rows
}

// Adds up the spans of one row at a time. It only records where the covered area changes, so a long
// span costs no more than a short one.
type Painter {
  width: Side,
  changes: List<i32>,  // Each pixel's area minus that of the pixel on its left, in square steps.
  changed_columns: List<Int> = [],
  rows: List<Row> = [],
}

// Covers a strip that's `thickness` steps high. A row's strips mustn't overlap.
fn Painter.add_span(edit self, left: F64, right: F64, thickness: Int) {
  @add_edge(to_steps(left, @width), thickness)
  @add_edge(to_steps(right, @width), -thickness)
}

inline fn Painter.add_edge(edit self, x: Size, thickness: Int) {
  (column, part) = (x / steps, x % steps)
  if @changes[column] == 0 { @changed_columns.push(column) }
  if @changes[column + 1] == 0 { @changed_columns.push(column + 1) }
  @changes[column] += i32(thickness * (steps - part))
  @changes[column + 1] += i32(thickness * part)
}

fn Painter.finish_row(edit self) {
  @changed_columns.sort()
  var row = Row(), area = 0
  for column in @changed_columns {
    row.fill_to(min(column, @width), to_coverage(area))
    area += replace(edit @changes[column], 0)
  }

  row.fill_to(@width, 0)
  @rows.push(row)
  @changed_columns.clear()
}

// Rounds up from a half, so that a pixel that's half inside is half selected.
fn to_coverage(area: Int) -> u8 { u8((area * full + steps * steps / 2) / (steps * steps)) }
