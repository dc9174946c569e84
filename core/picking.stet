// Selects by color, for the color range and the wand.
//
// Both start from each pixel's own match with the clicked colors. Ignoring grain takes the medians
// of those. A selection to stay within only cuts them down after that, so its shape isn't smoothed.
import ./clicks as clicking { Click }
import ./colors { Measurable, Palette }
import ./fades { Fade }
import ./flooding { Grid }
import ./grain
import ./runs { Coverage, SharedRow, Side }
import ./sizes { Channels }

// A photo, and how to match its pixels, as a caller gave them.
pub data Query<S: Measurable> {
  width: Side,
  height: Side,
  photo: [S],
  channels: Channels,
  clicks: [Click],
  tolerance: F64,
  softness: F64,
  compared: Int?,
}

pub fn Query.check(self) {
  clicking.check_clicks(@clicks, @width, @height)
  clicking.check_settings(@tolerance, @softness, @compared else @channels, @channels)
  sizes.check_size(@photo.size, @width * @height * @channels)
}

// The query has to have passed its check.
pub fn Query.own_matches(self) -> Grid {
  clicked = @clicks.map(click => click.y * @width + click.x)
  palette = Palette.new(@photo, @channels, @compared else @channels, clicked)
  fade = Fade { tolerance: @tolerance, softness: @softness }
  Grid { width: @width, height: @height, mask: palette.matches(@photo, @width * @height, fade) }
}

pub fn range(take own: Grid, within: [SharedRow]?, ignore_grain: Bool) -> List<Coverage> {
  (width, height) = (own.width, own.height)
  var mask = if ignore_grain { grain.medians(own.mask, width, height) } else { own.mask }
  if within is some(limit) { runs.cut_down(edit mask, limit, width) }
  mask
}

// A path counts each pixel at the stronger of its own match and any median, as far as `within` lets
// it. Each pixel gets its best path, but no more than that median.
pub fn wand(
  take own: Grid,
  within: [SharedRow]?,
  ignore_grain: Bool,
  clicks: [Click],
) -> List<Coverage> {
  medians = if ignore_grain { grain.medians(own.mask, own.width, own.height) } else { none }
  var strengths = own
  if medians is some(floor) { combine(edit strengths.mask, floor, (a, b) => max(a, b)) }
  if within is some(limit) { runs.cut_down(edit strengths.mask, limit, strengths.width) }

  var mask = flooding.flood(strengths, clicks).mask
  if medians is some(ceiling) { combine(edit mask, ceiling, (a, b) => min(a, b)) }
  mask
}

// Replaces each coverage of the mask with what a rule makes of it and the other mask's.
inline fn combine(
  edit mask: [Coverage],
  other: [Coverage],
  rule: pure fn(Coverage, Coverage) -> Coverage,
) {
  require other.size == mask.size
  claim every i in 0..mask.size { mask[i] == rule((old mask)[i], other[i]) }

  mask.parallel_chunks(1 << 16, (start, edit part) => {
    theirs = other[start..][..part.size]
    for i, edit coverage in part { coverage = rule(coverage, theirs[i]) }
  })
}
