// Selects by color, for the color range and the wand.
//
// Both start from each pixel's own match with the clicked colors, and ignoring grain takes the
// medians of those. Whichever step comes last is also cut down to any selection to stay within,
// which is quicker than a pass of its own.
part of marquee

import ./colors { Palette }
import ./fades { Fade }
import ./grain

// A photo, and how to match its pixels, as a caller gave them.
type Query<S: Measurable> {
  width: Side,
  height: Side,
  photo: [S],
  channels: Channels,
  clicks: [Click],
  tolerance: F64,
  softness: F64,
  compared: Int?,
}

fn Query.check(self, within: read Selection?) {
  claim succeeds == @is_valid(within)

  clicking.check_clicks(@clicks, @width, @height)
  clicking.check_settings(@tolerance, @softness, @compared else @channels, @channels)
  check_size(@photo.size, @width * @height * @channels)
  if within is some(limit) { check_photo(@width, @height, limit) }
}

// If medians will be taken, `within` doesn't cut these down yet, or its own shape would be
// smoothed.
fn Query.own_matches(self, within: read Selection?, ignore_grain: Bool) -> Grid {
  proved require @is_valid(within)
  claim result.width == @width and result.height == @height
  claim is_ready(result, within, ignore_grain)

  clicked = @clicks.map(click => click.y * @width + click.x)
  palette = Palette.new(@photo, @channels, @compared else @channels, clicked)
  var mask = limits(@width, @height, if ignore_grain { none } else { within })
  palette.cut_down(edit mask, @photo, Fade { tolerance: @tolerance, softness: @softness })
  Grid { width: @width, height: @height, mask }
}

fn medians_of(own: Grid, within: read Selection?) -> List<Coverage> {
  var mask = limits(own.width, own.height, within)
  grain.cut_down(edit mask, own.mask, own.width, own.height)
  mask
}

// The most that each pixel may be selected.
fn limits(width: Side, height: Side, within: read Selection?) -> List<Coverage> {
  require if within is some(limit) { limit.width == width and limit.height == height }
  claim result.size == width * height
  claim every y in 0..height {
    every x in 0..width {
      result[y * width + x] == (within?.coverage_at(x, y) else 255)
    }
  }

  within?.to_mask() else Selection.everything(width, height).to_mask()
}

fn range_from(take own: Grid, within: read Selection?, ignore_grain: Bool) -> Selection {
  proved require is_ready(own, within, ignore_grain)
  claim result.width == old own.width and result.height == old own.height
  claim if within is some(limit) { result.is_within(limit) }

  (width, height) = (own.width, own.height)
  mask = if ignore_grain { medians_of(own, within) } else { own.mask }
  Selection { width, height, rows: runs.from_mask(mask, width, height) }
}

// The wand's paths count each pixel at the stronger of its own match and any median, as far as
// `within` lets them. Each pixel gets its best path, but no more than that median.
fn wand_from(
  take own: Grid,
  within: read Selection?,
  ignore_grain: Bool,
  clicks: [Click],
) -> Selection {
  proved require is_ready(own, within, ignore_grain)
  claim if within is some(limit) { result.is_within(limit) }
  claim if range_from(old own, within, ignore_grain) returns range
      and range_from(old own, none, false) returns own_range {
    result.is_within(range)
      and result.has_best_paths(Matches { range, own: own_range, within }, clicks)
  }

  (width, height) = (own.width, own.height)
  medians = if ignore_grain { medians_of(own, within) } else { none }
  var strengths = own
  if medians is some(floor) {
    if within is some(limit) {
      combine(edit strengths.mask, limit.to_mask(), (a, b) => min(a, b))
    }

    combine(edit strengths.mask, floor, (a, b) => max(a, b))
  }

  var mask = flooding.flood(strengths, clicks).mask
  spec reached = Grid { width, height, mask }
  if medians is some(ceiling) { combine(edit mask, ceiling, (a, b) => min(a, b)) }
  selection = Selection { width, height, rows: runs.from_mask(mask, width, height) }
  proof if range_from(old own, within, ignore_grain) returns range
      and range_from(old own, none, false) returns own_range {
    a_flood_finds_the_best_paths(
      selection,
      Matches { range, own: own_range, within },
      strengths,
      reached,
      clicks,
    )
  }

  selection
}

// Replaces each coverage of the mask with what a rule makes of it and the other mask's.
inline fn combine(
  edit mask: [Coverage],
  other: [Coverage],
  rule: pure fn(Coverage, Coverage) -> Coverage,
) {
  require other.size == mask.size
  claim every i in 0..mask.size { mask[i] == rule((old mask)[i], other[i]) }

  mask.parallel_chunks(1 << 16, (start, edit part) => {
    theirs = other[start..][..part.size]
    for i, edit coverage in part { coverage = rule(coverage, theirs[i]) }
  })
}

spec fn Query.is_valid(self, within: read Selection?) -> Bool {
  can_match(
    @width, @height, @photo.size, @channels, @clicks, @tolerance, @softness, @compared, within,
  )
}

// Whether `within` fits these matches, and has cut them down unless that's left to their medians.
spec fn is_ready(own: Grid, within: read Selection?, ignore_grain: Bool) -> Bool {
  limit = within else return true
  limit.width == own.width
    and limit.height == own.height
    and (ignore_grain or every y in 0..own.height {
      every x in 0..own.width { own.mask[y * own.width + x] <= limit.coverage_at(x, y) }
    })
}

// This carries what a flood claims of its grids over to selections.
proof fn a_flood_finds_the_best_paths(
  wand: Selection,
  matches: Matches,
  strengths: Grid,
  reached: Grid,
  clicks: [Click],
) {
  require wand.is_same_size_as(matches.range),
    wand.width == strengths.width,
    wand.height == strengths.height
  require flooding.flood(strengths, clicks) returns _
  require identical(reached, flooding.flood(strengths, clicks))
  require every x: Int {
    every y: Int { strengths.at(x, y) == matches.strength_at(x, y) }
  }

  require every y in 0..wand.height {
    every x in 0..wand.width {
      wand.coverage_at(x, y) == min(reached.at(x, y), matches.range.coverage_at(x, y))
    }
  }

  claim wand.is_within(matches.range) and wand.has_best_paths(matches, clicks)

  prove every y in 0..wand.height {
    every x in 0..wand.width {
      every strength in 1..256 {
        matches.has_path(clicks, x, y, strength) == strengths.has_path(clicks, x, y, strength)
      }
    }
  }
}
