// Laws that are about several calls. This file is only here for its proofs.
import ./core/colors { Palette }
import ./core/fades { Fade }
import ./core/feathering
import ./core/grain { Nine }
import ./core/growing
import ./marquee { Ants, Channels, Click, Coverage, GrainyRange, Measurable, Selection, Side }

pub proof fn inverting_twice_restores(selection: Selection) {
  claim selection.inverted().inverted() == selection
}

pub fn a_mask_reads_back(width: Side, height: Side, mask: [Coverage]) -> List<Coverage> {
  require mask.size == width * height
  claim succeeds and result == mask

  selection = Selection.from_mask(width, height, mask)
  again = selection.to_mask()
  prove every i in 0..mask.size { again[i] == mask[i] } by {
    prove mask[i] == selection.coverage_at(i % width, i / width)
  }

  again
}

pub fn a_selection_reads_back(selection: Selection) -> Selection {
  claim succeeds and result == selection

  again = Selection.from_mask(selection.width, selection.height, selection.to_mask())
  proof marquee.pixels_decide_equality(again, selection)
  again
}

// However soft its edge is, a selection leaves no seam with its inverse, and no ghost of itself.
pub proof fn no_seam_and_no_ghost(selection: Selection, x: Size, y: Size) {
  require x < selection.width, y < selection.height
  claim selection.plus(selection.inverted()).coverage_at(x, y) == 255
  claim selection.minus(selection).coverage_at(x, y) == 0
}

// Adding or subtracting a shape changes nothing outside it.
pub proof fn a_shape_only_changes_its_own_pixels(
  selection: Selection,
  shape: Selection,
  x: Int,
  y: Int,
) {
  require selection.is_same_size_as(shape), shape.coverage_at(x, y) == 0
  claim selection.plus(shape).coverage_at(x, y) == selection.coverage_at(x, y)
  claim selection.minus(shape).coverage_at(x, y) == selection.coverage_at(x, y)
}

// A mistyped radius can't freeze the editor, since the work is never started.

pub fn a_bad_radius_starts_no_growing(selection: Selection, radius: Int) {
  require radius < 0 or radius > 1_000
  claim growing.grow never called

  _ = selection.grown(radius) catch _ {}
  _ = selection.shrunk(radius) catch _ {}
}

pub fn a_bad_radius_starts_no_feathering(selection: Selection, radius: Int) {
  require radius < 0 or radius > 5_000
  claim feathering.feather never called

  _ = selection.feathered(radius) catch _ {}
}

// However often the dashes are shown and advanced, hiding them leaves the screen as it began.
pub fn dashes_leave_no_trace<T: Plain>(edit ants: Ants<T>, edit screen: [T], steps: [Int]) {
  require not ants.is_shown()
  claim fails == not (old ants).fits(screen)
  claim identical(screen, old screen)

  ants.show(edit screen)
  for pixels in steps {
    // The dashes remember the first screen, and it has only changed under them.
    invariant identical(ants.picture, old screen) and ants.spares_the_rest(old screen, screen)

    ants.advance(edit screen, pixels)
    ants.show(edit screen)
  }

  ants.hide(edit screen)
}

// Generic code is only proved for the types that it's given, so these name the usual screens.

pub fn on_u8(edit ants: Ants<u8>, edit screen: [u8], steps: [Int]) {
  if not ants.is_shown() { dashes_leave_no_trace(edit ants, edit screen, steps) }
}

pub fn on_u16(edit ants: Ants<u16>, edit screen: [u16], steps: [Int]) {
  if not ants.is_shown() { dashes_leave_no_trace(edit ants, edit screen, steps) }
}

pub fn on_u32(edit ants: Ants<u32>, edit screen: [u32], steps: [Int]) {
  if not ants.is_shown() { dashes_leave_no_trace(edit ants, edit screen, steps) }
}

pub fn on_f32(edit ants: Ants<F32>, edit screen: [F32], steps: [Int]) {
  if not ants.is_shown() { dashes_leave_no_trace(edit ants, edit screen, steps) }
}

// Blending always returns, for each kind of photo.

pub fn blend_u8(selection: Selection, edit photo: [u8], channels: Channels, adjusted: [u8]) {
  claim never panics
  claim terminates

  selection.blend(edit photo, channels, adjusted)
}

pub fn blend_u16(selection: Selection, edit photo: [u16], channels: Channels, adjusted: [u16]) {
  claim never panics
  claim terminates

  selection.blend(edit photo, channels, adjusted)
}

pub fn blend_f32(selection: Selection, edit photo: [F32], channels: Channels, adjusted: [F32]) {
  claim never panics
  claim terminates

  selection.blend(edit photo, channels, adjusted)
}

// A stronger color range, or another click to spread from, never weakens a pixel of the wand's.
pub proof fn the_wand_grows_with_its_range(
  wand: Selection,
  range: Selection,
  clicks: [Click],
  wider_wand: Selection,
  wider_range: Selection,
  more_clicks: [Click],
) {
  require wand.has_best_paths(range, clicks), wider_wand.has_best_paths(wider_range, more_clicks)
  require range.is_same_size_as(wider_range), range.is_within(wider_range)
  require every click in clicks { more_clicks.has(click) }
  claim wand.is_within(wider_wand)

  prove every y in 0..range.height {
    every x in 0..range.width { wand.coverage_at(x, y) <= wider_wand.coverage_at(x, y) }
  } by {
    strength = wand.coverage_at(x, y)
    prove strength == 0 or range.has_path(clicks, x, y, strength)
    prove strength == 0 or wider_range.has_path(more_clicks, x, y, strength)
  }
}

// The same holds when grain is ignored.
proof fn the_wand_grows_through_grain(
  wand: Selection,
  found: GrainyRange,
  clicks: [Click],
  wider_wand: Selection,
  wider: GrainyRange,
  more_clicks: [Click],
) {
  require wand.has_best_paths_through(found, clicks)
  require wider_wand.has_best_paths_through(wider, more_clicks)
  require found.range.is_same_size_as(wider.range), found.range.is_within(wider.range)
  require every x: Int {
    every y: Int { found.at(x, y) <= wider.at(x, y) }
  }

  require every click in clicks { more_clicks.has(click) }
  claim wand.is_within(wider_wand)

  prove every y in 0..wand.height {
    every x in 0..wand.width { wand.coverage_at(x, y) <= wider_wand.coverage_at(x, y) }
  } by {
    strength = wand.coverage_at(x, y)
    prove strength == 0 or found.has_path(clicks, x, y, strength)
    prove strength == 0 or wider.has_path(more_clicks, x, y, strength)
  }
}

// The arguments for selecting by color.
pub data Pick<S: Measurable> {
  width: Side,
  height: Side,
  photo: List<S>,
  channels: Channels,
  clicks: List<Click>,
  tolerance: F64,
  softness: F64,
  compared: Int?,
  within: Selection?,
  ignore_grain: Bool,
}

fn Pick.range(self, clicks: [Click], tolerance: F64) -> Selection {
  Selection.color_range(
    @width, @height, @photo, @channels, clicks, tolerance, @softness, @compared, @within,
    @ignore_grain,
  )
}

fn Pick.wand(self, clicks: [Click], tolerance: F64) -> Selection {
  Selection.wand(
    @width, @height, @photo, @channels, clicks, tolerance, @softness, @compared, @within,
    @ignore_grain,
  )
}

// The same arguments, for each pixel's own match.
fn Pick.grainy(self) -> Pick<S> { Pick { ..self, within: none, ignore_grain: false } }

// Whether each pixel has the median of the nine around it in `grainy`, cut down by `within`.
pub spec fn has_medians(range: Selection, grainy: Selection, within: Selection?) -> Bool {
  range.is_same_size_as(grainy) and every y in 0..range.height {
    every x in 0..range.width {
      limit = within?.coverage_at(x, y) else 255
      grain.is_cut_median(range.coverage_at(x, y), limit, nine_around(grainy, x, y))
    }
  }
}

spec fn nine_around(selection: Selection, x: Int, y: Int) -> Nine {
  Nine {
    above: three_around(selection, x, max(y - 1, 0)),
    row: three_around(selection, x, y),
    below: three_around(selection, x, min(y + 1, selection.height - 1)),
  }
}

spec fn three_around(selection: Selection, x: Int, y: Int) -> [Coverage; 3] {
  (left, right) = (max(x - 1, 0), min(x + 1, selection.width - 1))
  [selection.coverage_at(left, y), selection.coverage_at(x, y), selection.coverage_at(right, y)]
}

proof fn ignoring_grain_takes_medians<S: Measurable>(
  pick: Pick<S>,
  clicks: [Click],
  tolerance: F64,
  range: Selection,
  grainy: Selection,
) {
  require pick.ignore_grain
  require pick.range(clicks, tolerance) returns a and identical(a, range)
  require pick.grainy().range(clicks, tolerance) returns b and identical(b, grainy)
  claim has_medians(range, grainy, pick.within)
}

proof fn medians_grow(
  range: Selection,
  grainy: Selection,
  wider_range: Selection,
  wider_grainy: Selection,
  within: Selection?,
) {
  require has_medians(range, grainy, within), has_medians(wider_range, wider_grainy, within)
  require grainy.is_same_size_as(wider_grainy), grainy.is_within(wider_grainy)
  claim range.is_within(wider_range)
}

pub fn Pick.is_widened_by(self, clicks: [Click], tolerance: F64) -> Bool {
  @tolerance <= tolerance and @clicks.all(click => clicks.has(click))
}

// More clicks or a higher tolerance never weaken a pixel, if the samples are whole.
fn Pick.widen(self, clicks: [Click], tolerance: F64) -> ProofOnly<Bool> {
  require @is_widened_by(clicks, tolerance)
  claim if succeeds and S.is_whole { result }

  (range, wider_range) = (@range(@clicks, @tolerance), @range(clicks, tolerance))
  (wand, wider_wand) = (@wand(@clicks, @tolerance), @wand(clicks, tolerance))
  if S.is_whole {
    if @ignore_grain {
      grainy = @grainy().range(@clicks, @tolerance)
      wider_grainy = @grainy().range(clicks, tolerance)
      proof the_range_grows(@grainy(), clicks, tolerance, grainy, wider_grainy)
      proof ignoring_grain_takes_medians(self, @clicks, @tolerance, range, grainy)
      proof ignoring_grain_takes_medians(self, clicks, tolerance, wider_range, wider_grainy)
      proof medians_grow(range, grainy, wider_range, wider_grainy, @within)
      spec found = GrainyRange { range, grainy, within: @within }
      spec wider = GrainyRange { range: wider_range, grainy: wider_grainy, within: @within }
      proof the_wand_grows_through_grain(wand, found, @clicks, wider_wand, wider, clicks)
    } else {
      proof the_range_grows(self, clicks, tolerance, range, wider_range)
      proof the_wand_grows_with_its_range(wand, range, @clicks, wider_wand, wider_range, clicks)
    }
  }

  proof_only(range.is_within(wider_range) and wand.is_within(wider_wand))
}

proof fn the_range_grows<S: Measurable>(
  pick: Pick<S>,
  clicks: [Click],
  tolerance: F64,
  range: Selection,
  wider_range: Selection,
) {
  require S.is_whole, not pick.ignore_grain, pick.is_widened_by(clicks, tolerance)
  require pick.range(pick.clicks, pick.tolerance) returns a and identical(a, range)
  require pick.range(clicks, tolerance) returns b and identical(b, wider_range)
  claim range.is_within(wider_range)

  clicked = pick.clicks.map(click => click.y * pick.width + click.x)
  more_clicked = clicks.map(click => click.y * pick.width + click.x)
  compared = pick.compared else pick.channels
  colors.more_never_matches_less(
    pick.photo,
    Palette.new(pick.photo, pick.channels, compared, clicked),
    clicked,
    Palette.new(pick.photo, pick.channels, compared, more_clicked),
    more_clicked,
    Fade { tolerance: pick.tolerance, softness: pick.softness },
    Fade { tolerance, softness: pick.softness },
  )
}

pub fn widen_u8(pick: Pick<u8>, clicks: [Click], tolerance: F64) -> ProofOnly<Bool> {
  require pick.is_widened_by(clicks, tolerance)
  claim if succeeds { result }

  pick.widen(clicks, tolerance)
}

pub fn widen_u16(pick: Pick<u16>, clicks: [Click], tolerance: F64) -> ProofOnly<Bool> {
  require pick.is_widened_by(clicks, tolerance)
  claim if succeeds { result }

  pick.widen(clicks, tolerance)
}

// For F32, this only has the two calls' own claims proved.
pub fn select_f32(pick: Pick<F32>) -> (Selection, Selection) {
  (pick.range(pick.clicks, pick.tolerance), pick.wand(pick.clicks, pick.tolerance))
}

// Ignoring grain gives each pixel the median of the nine matches that it and its neighbors had.
// This is only tested for F32, since no claim says what such a photo's matches are.
fn Pick.takes_medians(self) -> ProofOnly<Bool> {
  require @ignore_grain
  claim if succeeds { result }

  (range, grainy) = (@range(@clicks, @tolerance), @grainy().range(@clicks, @tolerance))
  proof ignoring_grain_takes_medians(self, @clicks, @tolerance, range, grainy)
  proof_only(has_medians(range, grainy, @within))
}

pub fn medians_of_u8(pick: Pick<u8>) -> ProofOnly<Bool> {
  require pick.ignore_grain
  claim if succeeds { result }

  pick.takes_medians()
}

pub fn medians_of_u16(pick: Pick<u16>) -> ProofOnly<Bool> {
  require pick.ignore_grain
  claim if succeeds { result }

  pick.takes_medians()
}

// Whatever its own match was, a pixel is left with the one that its eight neighbors share.
pub proof fn a_speck_leaves_no_pinhole(
  range: Selection,
  grainy: Selection,
  within: Selection?,
  x: Int,
  y: Int,
  shared_match: Coverage,
) {
  require has_medians(range, grainy, within), 0 < x < range.width - 1, 0 < y < range.height - 1
  require every v in y - 1..y + 2 {
    every u in x - 1..x + 2 {
      (u == x and v == y) or grainy.coverage_at(u, v) == shared_match
    }
  }

  claim range.coverage_at(x, y) == min(shared_match, within?.coverage_at(x, y) else 255)
}

// With grain ignored, the wand gives each pixel at most what the color range does, and at least the
// weaker of that and what it gives with the setting off. This too is only tested for F32.
fn Pick.keeps_the_wand_strong(self) -> ProofOnly<Bool> {
  require @ignore_grain
  claim if succeeds { result }

  off = Pick { ..self, ignore_grain: false }
  (range, wand) = (@range(@clicks, @tolerance), @wand(@clicks, @tolerance))
  grainy_wand = off.wand(@clicks, @tolerance)
  least = range.intersection(grainy_wand)
  (own, grainy) = (off.range(@clicks, @tolerance), @grainy().range(@clicks, @tolerance))
  spec found = GrainyRange { range, grainy, within: @within }
  proof within_only_cuts_down(off, own, grainy)
  proof paths_survive_the_medians(wand, found, grainy_wand, own, @clicks)
  proof_only(least.is_within(wand) and wand.is_within(range))
}

proof fn within_only_cuts_down<S: Measurable>(pick: Pick<S>, range: Selection, grainy: Selection) {
  require S.is_whole, not pick.ignore_grain
  require pick.range(pick.clicks, pick.tolerance) returns a and identical(a, range)
  require pick.grainy().range(pick.clicks, pick.tolerance) returns b and identical(b, grainy)
  claim range.is_within(grainy)

  clicked = pick.clicks.map(click => click.y * pick.width + click.x)
  palette = Palette.new(pick.photo, pick.channels, pick.compared else pick.channels, clicked)
  fade = Fade { tolerance: pick.tolerance, softness: pick.softness }
  prove every y in 0..pick.height {
    every x in 0..pick.width { range.coverage_at(x, y) <= grainy.coverage_at(x, y) }
  } by {
    // Both calls start from the same match, and only one cuts it down.
    own = palette.match_at(pick.photo, y * pick.width + x, fade)
    prove range.coverage_at(x, y) <= own
    prove grainy.coverage_at(x, y) == own
  }
}

// A path through the pixels' own matches is at least as strong when grain is ignored.
proof fn paths_survive_the_medians(
  wand: Selection,
  found: GrainyRange,
  grainy_wand: Selection,
  own: Selection,
  clicks: [Click],
) {
  require wand.has_best_paths_through(found, clicks), grainy_wand.has_best_paths(own, clicks)
  require own.is_same_size_as(wand)
  require every x: Int {
    every y: Int { own.coverage_at(x, y) <= found.at(x, y) }
  }

  claim every y in 0..wand.height {
    every x in 0..wand.width {
      wand.coverage_at(x, y) >= min(found.range.coverage_at(x, y), grainy_wand.coverage_at(x, y))
    }
  } by {
    strength = min(found.range.coverage_at(x, y), grainy_wand.coverage_at(x, y))
    prove strength == 0 or own.has_path(clicks, x, y, strength)
    prove strength == 0 or found.has_path(clicks, x, y, strength)
  }
}

pub fn a_strong_wand_for_u8(pick: Pick<u8>) -> ProofOnly<Bool> {
  require pick.ignore_grain
  claim if succeeds { result }

  pick.keeps_the_wand_strong()
}

pub fn a_strong_wand_for_u16(pick: Pick<u16>) -> ProofOnly<Bool> {
  require pick.ignore_grain
  claim if succeeds { result }

  pick.keeps_the_wand_strong()
}
