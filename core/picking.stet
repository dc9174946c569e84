// Selects by color, for the color range and the wand.
//
// Both start from each pixel's own match with the clicked colors. Ignoring grain takes the medians
// of those. A selection to stay within only cuts them down after that, so its shape isn't smoothed.
part of marquee

import ./colors { Palette }
import ./fades { Fade }
import ./grain

// A photo, and how to match its pixels, as a caller gave them.
type Query<S: Measurable> {
  width: Side,
  height: Side,
  photo: [S],
  channels: Channels,
  clicks: [Click],
  tolerance: F64,
  softness: F64,
  compared: Int?,
}

fn Query.check(self, within: read Selection?) {
  claim succeeds == @is_valid(within)

  clicking.check_clicks(@clicks, @width, @height)
  clicking.check_settings(@tolerance, @softness, @compared else @channels, @channels)
  check_size(@photo.size, @width * @height * @channels)
  if within is some(limit) { check_photo(@width, @height, limit) }
}

fn Query.own_matches(self) -> Grid {
  proved require @is_valid(none)
  claim result.width == @width and result.height == @height

  clicked = @clicks.map(click => click.y * @width + click.x)
  palette = Palette.new(@photo, @channels, @compared else @channels, clicked)
  fade = Fade { tolerance: @tolerance, softness: @softness }
  Grid { width: @width, height: @height, mask: palette.matches(@photo, @width * @height, fade) }
}

// The color range, given each pixel's own match.
fn range_from(take own: Grid, within: read Selection?, ignore_grain: Bool) -> Selection {
  require if within is some(limit) { limit.width == own.width and limit.height == own.height }
  claim result.width == old own.width and result.height == old own.height
  claim if within is some(limit) { result.is_within(limit) }

  (width, height) = (own.width, own.height)
  var mask = if ignore_grain { grain.medians(own.mask, width, height) } else { own.mask }
  if within is some(limit) { runs.cut_down(edit mask, limit.rows, width) }
  Selection { width, height, rows: runs.from_mask(mask, width, height) }
}

// The wand's paths count each pixel at the stronger of its own match and any median, as far as
// `within` lets them. Each pixel gets its best path, but no more than that median.
fn wand_from(
  take own: Grid,
  within: read Selection?,
  ignore_grain: Bool,
  clicks: [Click],
) -> Selection {
  require if within is some(limit) { limit.width == own.width and limit.height == own.height }
  claim if range_from(old own, within, ignore_grain) returns range
      and range_from(old own, within, false) returns own_range {
    result.is_within(range) and result.has_best_paths(range, own_range, clicks)
  }

  claim if within is some(limit) { result.is_within(limit) }

  (width, height) = (own.width, own.height)
  medians = if ignore_grain { grain.medians(own.mask, width, height) } else { none }
  var strengths = own
  if medians is some(floor) { combine(edit strengths.mask, floor, (a, b) => max(a, b)) }
  if within is some(limit) { runs.cut_down(edit strengths.mask, limit.rows, width) }

  var mask = flooding.flood(strengths, clicks).mask
  spec reached = Grid { width, height, mask }
  if medians is some(ceiling) { combine(edit mask, ceiling, (a, b) => min(a, b)) }
  selection = Selection { width, height, rows: runs.from_mask(mask, width, height) }
  proof if range_from(old own, within, ignore_grain) returns range
      and range_from(old own, within, false) returns own_range {
    a_flood_finds_the_best_paths(selection, range, own_range, strengths, reached, clicks)
  }

  selection
}

// Replaces each coverage of the mask with what a rule makes of it and the other mask's.
inline fn combine(
  edit mask: [Coverage],
  other: [Coverage],
  rule: pure fn(Coverage, Coverage) -> Coverage,
) {
  require other.size == mask.size
  claim every i in 0..mask.size { mask[i] == rule((old mask)[i], other[i]) }

  mask.parallel_chunks(1 << 16, (start, edit part) => {
    theirs = other[start..][..part.size]
    for i, edit coverage in part { coverage = rule(coverage, theirs[i]) }
  })
}

spec fn Query.is_valid(self, within: read Selection?) -> Bool {
  can_match(
    @width, @height, @photo.size, @channels, @clicks, @tolerance, @softness, @compared, within,
  )
}

// This carries what a flood claims of its grids over to selections.
proof fn a_flood_finds_the_best_paths(
  wand: Selection,
  range: Selection,
  own: Selection,
  strengths: Grid,
  reached: Grid,
  clicks: [Click],
) {
  require wand.is_same_size_as(range),
    wand.width == strengths.width,
    wand.height == strengths.height
  require flooding.flood(strengths, clicks) returns _
  require identical(reached, flooding.flood(strengths, clicks))
  require every x: Int {
    every y: Int { strengths.at(x, y) == stronger_at(range, own, x, y) }
  }

  require every y in 0..wand.height {
    every x in 0..wand.width {
      wand.coverage_at(x, y) == min(reached.at(x, y), range.coverage_at(x, y))
    }
  }

  claim wand.is_within(range) and wand.has_best_paths(range, own, clicks)

  prove every y in 0..wand.height {
    every x in 0..wand.width {
      every strength in 1..256 {
        has_path(range, own, clicks, x, y, strength) == strengths.has_path(clicks, x, y, strength)
      }
    }
  }
}
