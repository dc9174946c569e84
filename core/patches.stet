// Runs a filter in which each pixel depends on those within some radius of it.
//
// Most of a selection is far from any edge, where a filter's result is flat. So the photo is cut
// into bands, the flat stretches of each are written as runs, and only the patches between them are
// worked out pixel by pixel.
import ./runs { Coverage, Row, SharedRow, Side }

// A distance in pixels.
pub type Radius = Int where 0 <= it <= 65_535

// The pixels from (left, top) up to (right, bottom), which aren't included.
pub data Patch { left: Size, top: Size, right: Size, bottom: Size }

pub fn Patch.width(self) -> Size { @right - @left }

// Columns whose pixels all have one coverage.
pub data Flat { start: Int, end: Int, coverage: Coverage }

// How the work is cut up. It changes the speed, and never the result. A flat stretch that's shorter
// than `shortest_flat` isn't worth ending a patch for.
pub data Tiling { band_height: Side, patch_width: Side, shortest_flat: Side }

// `find_flats(top, bottom)` returns stretches where a band's result is known, from left to right.
// `compute` adds a patch's pixels to the ends of the rows that it's given, which are its band's.
pub fn filter(
  width: Side,
  height: Side,
  tiling: Tiling,
  find_flats: pure fn(Size, Size) -> List<Flat>,
  compute: pure fn(Patch, edit [Row]),
) -> List<SharedRow> {
  var filtered = List.filled(height, Row())
  filtered.parallel_chunks(tiling.band_height, (top, edit band) => {
    bottom = top + band.size
    var flats = find_flats(top, bottom)

    // This empty one makes the loop finish the rows.
    flats.push(Flat { start: width, end: width, coverage: 0 })
    var left = 0
    for flat in flats {
      while left < flat.start {
        right = min(left + tiling.patch_width, flat.start)
        compute(Patch { left, top, right, bottom }, edit band)
        left = right
      }

      for edit row in band { row.fill_to(flat.end, flat.coverage) }
      left = flat.end
    }
  })

  var rows = List<SharedRow>()
  for row in take filtered { rows.push(Frozen.of(row)) }
  rows
}
