// Says what a selection's boundary is, for the claims about outlines and dashes. None of this is
// compiled.
import ./runs { SharedRow }
import ./views { View, Zoom }

// Pixels off the photo aren't selected.
pub spec fn is_half_selected(rows: [SharedRow], x: Int, y: Int) -> Bool {
  0 <= y < rows.size and 0 <= x < rows[y].width() and 2 * rows[y].coverage_at(x) >= 255
}

// One pixel's length of boundary: the x and y of the pixel inside it, and the step across and down
// to the one outside.
pub type PixelEdge = (Int, Int, Int, Int)

pub spec fn edges(rows: [SharedRow]) -> List<PixelEdge> {
  var found = List<PixelEdge>()
  for y, row in rows {
    for x in 0..row.width() {
      if not is_half_selected(rows, x, y) { continue }
      for (across, down) in [(-1, 0), (1, 0), (0, -1), (0, 1)] {
        if not is_half_selected(rows, x + across, y + down) { found.push((x, y, across, down)) }
      }
    }
  }

  found
}

// The screen pixels that lie just inside an edge, numbered in reading order.
pub spec fn pixels_along(edge: PixelEdge, view: View) -> List<Int> {
  (x, y, across, down) = edge
  (left, right) = span(view.zoom, x, across)
  (top, bottom) = span(view.zoom, y, down)
  var pixels = List<Int>()
  for row in max(top - view.top, 0)..min(bottom - view.top, view.height) {
    for column in max(left - view.left, 0)..min(right - view.left, view.width) {
      pixels.push(row * view.width + column)
    }
  }

  pixels
}

// On one axis, the range of screen pixels that show a pixel of the photo, or just the first or last
// of them if `side` is -1 or 1. Zoomed out, it's the one that has the pixel's center.
spec fn span(zoom: Zoom, pixel: Int, side: Int) -> (Int, Int) {
  if zoom.screen < zoom.photo {
    center = ((2 * pixel + 1) * zoom.screen).floor_div(2 * zoom.photo)
    return (center, center + 1)
  }

  start = (2 * pixel * zoom.screen - zoom.photo).ceil_div(2 * zoom.photo)
  end = (2 * (pixel + 1) * zoom.screen - zoom.photo).ceil_div(2 * zoom.photo)
  (if side > 0 { end - 1 } else { start }, if side < 0 { start + 1 } else { end })
}

// A point where four pixels meet. An outline's Corner is one at which it turns.
pub spec data Vertex { x: Int, y: Int }

// Whether a line goes straight across, up or down, with half-selected pixels all along its right,
// and none along its left.
pub spec fn is_side(rows: [SharedRow], from: Vertex, to: Vertex) -> Bool {
  opaque

  (x, y) = (from.x, from.y)
  (to.x == x or to.y == y)
    and (every u in x..to.x {
      is_half_selected(rows, u, y) and not is_half_selected(rows, u, y - 1)
    })
    and (every u in to.x..x {
      is_half_selected(rows, u, y - 1) and not is_half_selected(rows, u, y)
    })
    and (every v in y..to.y {
      is_half_selected(rows, x - 1, v) and not is_half_selected(rows, x, v)
    })
    and (every v in to.y..y {
      is_half_selected(rows, x, v) and not is_half_selected(rows, x - 1, v)
    })
}

// Whether the boundary goes up or down from one place, and then across to the other.
pub spec fn is_step(rows: [SharedRow], from: Vertex, to: Vertex) -> Bool {
  corner = Vertex { x: from.x, y: to.y }
  is_side(rows, from, corner) and is_side(rows, corner, to)
}

// Whether the boundary steps from one place to each of some turns, and then goes up or down to
// another.
pub spec fn is_route(rows: [SharedRow], from: Vertex, turns: [Vertex], to: Vertex) -> Bool {
  opaque

  last = reached(from, turns, turns.size)
  last.x == to.x
    and is_side(rows, last, to)
    and every k in 0..turns.size { is_step(rows, reached(from, turns, k), turns[k]) }
}

// Where a route is after some of its turns.
pub spec fn reached(from: Vertex, turns: [Vertex], count: Int) -> Vertex {
  if 0 < count <= turns.size { turns[count - 1] } else { from }
}

// Whether the boundary steps from each turn to the next, and from the last to the first.
pub spec fn is_loop(rows: [SharedRow], turns: [Vertex]) -> Bool {
  opaque

  every k in 0..turns.size {
    is_step(rows, turns[if k == 0 { turns.size - 1 } else { k - 1 }], turns[k])
  }
}

pub proof fn routes_join(
  rows: [SharedRow],
  a: Vertex,
  first: [Vertex],
  b: Vertex,
  second: [Vertex],
  c: Vertex,
) {
  require is_route(rows, a, first, b), is_route(rows, b, second, c)
  claim is_route(rows, a, first + second, c)
}

pub proof fn route_splits(
  rows: [SharedRow],
  from: Vertex,
  turns: [Vertex],
  to: Vertex,
  count: Int,
) {
  require is_route(rows, from, turns, to), 0 <= count <= turns.size

  spec middle = reached(from, turns, count)
  claim is_route(rows, from, turns[..count], middle) and is_route(rows, middle, turns[count..], to)
}

pub proof fn route_closes(rows: [SharedRow], at: Vertex, turns: [Vertex]) {
  require is_route(rows, at, turns, at)
  claim is_loop(rows, turns)
}
