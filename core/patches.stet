// Runs a filter in which each pixel depends on those within some radius of it.
//
// Most of a selection is far from any edge, and such a filter leaves it as it is. So the photo is
// cut into bands, the flat stretches of each are copied as runs, and only the patches between them
// are worked out pixel by pixel.
import ./runs { Coverage, Row, Side }

// A distance in pixels.
pub type Radius = Int where 0 <= it <= 65_535

// The pixels from (left, top) up to (right, bottom), which aren't included.
pub data Patch { left: Size, top: Size, right: Size, bottom: Size }

pub fn Patch.width(self) -> Size { @right - @left }

// How the work is cut up. It changes the speed, and never the result.
pub data Tiling { band_height: Side, patch_width: Side, shortest_flat: Side }

// A patch reads a margin of one radius all around, so patches grow with the radius. There are still
// enough bands to share among cores.
pub fn Tiling.best(height: Side, radius: Radius) -> Tiling {
  Tiling {
    band_height: max(128, min(2 * radius, height / 8)),
    patch_width: max(2048, 8 * radius),
    shortest_flat: 32,
  }
}

// `compute` has to add a patch's pixels to the ends of the rows that it's given, one row for each
// of the patch's.
pub fn filter(
  rows: [Row],
  width: Side,
  radius: Radius,
  tiling: Tiling,
  compute: pure fn(Patch, edit [Row]),
) -> List<Row> {
  var filtered = List.filled(rows.size, Row())
  filtered.parallel_chunks(tiling.band_height, (top, edit band) => {
    bottom = top + band.size
    nearby = rows[max(top - radius, 0)..min(bottom + radius, rows.size)]
    var flats = flat_stretches(nearby, width, radius, min(tiling.shortest_flat, width))

    // This empty one makes the loop finish the rows.
    flats.push(Flat { start: width, end: width, coverage: 0 })
    var left = 0
    for flat in flats {
      while left < flat.start {
        right = min(left + tiling.patch_width, flat.start)
        compute(Patch { left, top, right, bottom }, edit band)
        left = right
      }

      for edit row in band { row.fill_to(flat.end, flat.coverage) }
      left = flat.end
    }
  })

  filtered
}

// Columns whose pixels all have one coverage.
type Flat { start: Int, end: Int, coverage: Coverage }

// Leaves out the columns that are within the radius of a different coverage.
fn Flat.inner(self, width: Side, radius: Radius) -> Flat {
  Flat {
    start: if @start == 0 { 0 } else { @start + radius },
    end: if @end == width { width } else { @end - radius },
    coverage: @coverage,
  }
}

fn Flat.length(self) -> Int { @end - @start }

// Finds stretches of at least `shortest` columns that have the same coverage in all of the rows,
// and for a radius on each side.
fn flat_stretches(rows: [Row], width: Side, radius: Radius, shortest: Side) -> List<Flat> {
  var flats: List<Flat> = [Flat { start: 0, end: width, coverage: 0 }], narrowed = List<Flat>()
  for y, row in rows {
    for flat in flats {
      var start = flat.start
      for run in row.runs[row.index_at(start)..] {
        part = Flat { start, end: min(run.end(), flat.end), coverage: run.coverage() }

        // The first row sets each stretch's coverage, and the rest have to match it.
        is_same = y == 0 or part.coverage == flat.coverage
        if is_same and part.inner(width, radius).length() >= shortest { narrowed.push(part) }
        if part.end == flat.end { break }
        start = part.end
      }
    }

    swap(edit flats, edit narrowed)
    narrowed.clear()
  }

  flats.map(flat => flat.inner(width, radius))
}
