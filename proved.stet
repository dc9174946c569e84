// Laws that are about several calls. This file is only here for its proofs.
import ./core/colors { Palette }
import ./core/fades { Fade }
import ./core/feathering
import ./core/grain { Nine }
import ./core/growing
import ./marquee { Ants, Channels, Click, Coverage, Matches, Measurable, Selection, Side }

pub proof fn inverting_twice_restores(selection: Selection) {
  claim selection.inverted().inverted() == selection
}

pub fn a_mask_reads_back(width: Side, height: Side, mask: [Coverage]) -> List<Coverage> {
  require mask.size == width * height
  claim succeeds and result == mask

  selection = Selection.from_mask(width, height, mask)
  again = selection.to_mask()
  prove every i in 0..mask.size { again[i] == mask[i] } by {
    prove mask[i] == selection.coverage_at(i % width, i / width)
  }

  again
}

pub fn a_selection_reads_back(selection: Selection) -> Selection {
  claim succeeds and result == selection

  again = Selection.from_mask(selection.width, selection.height, selection.to_mask())
  proof marquee.pixels_decide_equality(again, selection)
  again
}

// However soft its edge is, a selection leaves no seam with its inverse, and no ghost of itself.
pub proof fn no_seam_and_no_ghost(selection: Selection, x: Size, y: Size) {
  require x < selection.width, y < selection.height
  claim selection.plus(selection.inverted()).coverage_at(x, y) == 255
  claim selection.minus(selection).coverage_at(x, y) == 0
}

// Adding or subtracting a shape changes nothing outside it.
pub proof fn a_shape_only_changes_its_own_pixels(
  selection: Selection,
  shape: Selection,
  x: Int,
  y: Int,
) {
  require selection.is_same_size_as(shape), shape.coverage_at(x, y) == 0
  claim selection.plus(shape).coverage_at(x, y) == selection.coverage_at(x, y)
  claim selection.minus(shape).coverage_at(x, y) == selection.coverage_at(x, y)
}

// A mistyped radius can't freeze the editor, since the work is never started.

pub fn a_bad_radius_starts_no_growing(selection: Selection, radius: Int) {
  require radius < 0 or radius > 1_000
  claim growing.grow never called

  _ = selection.grown(radius) catch _ {}
  _ = selection.shrunk(radius) catch _ {}
}

pub fn a_bad_radius_starts_no_feathering(selection: Selection, radius: Int) {
  require radius < 0 or radius > 5_000
  claim feathering.feather never called

  _ = selection.feathered(radius) catch _ {}
}

// However often the dashes are shown and advanced, hiding them leaves the screen as it began.
pub fn dashes_leave_no_trace<T: Plain>(edit ants: Ants<T>, edit screen: [T], steps: [Int]) {
  require not ants.is_shown()
  claim fails == not (old ants).fits(screen)
  claim identical(screen, old screen)

  ants.show(edit screen)
  for pixels in steps {
    // The dashes remember the first screen, and it has only changed under them.
    invariant identical(ants.picture, old screen) and ants.spares_the_rest(old screen, screen)

    ants.advance(edit screen, pixels)
    ants.show(edit screen)
  }

  ants.hide(edit screen)
}

// Generic code is only proved for the types that it's given, so these name the usual screens.

pub fn on_u8(edit ants: Ants<u8>, edit screen: [u8], steps: [Int]) {
  if not ants.is_shown() { dashes_leave_no_trace(edit ants, edit screen, steps) }
}

pub fn on_u16(edit ants: Ants<u16>, edit screen: [u16], steps: [Int]) {
  if not ants.is_shown() { dashes_leave_no_trace(edit ants, edit screen, steps) }
}

pub fn on_u32(edit ants: Ants<u32>, edit screen: [u32], steps: [Int]) {
  if not ants.is_shown() { dashes_leave_no_trace(edit ants, edit screen, steps) }
}

pub fn on_f32(edit ants: Ants<F32>, edit screen: [F32], steps: [Int]) {
  if not ants.is_shown() { dashes_leave_no_trace(edit ants, edit screen, steps) }
}

// Blending always returns, for each kind of photo.

pub fn blend_u8(selection: Selection, edit photo: [u8], channels: Channels, adjusted: [u8]) {
  claim never panics
  claim terminates

  selection.blend(edit photo, channels, adjusted)
}

pub fn blend_u16(selection: Selection, edit photo: [u16], channels: Channels, adjusted: [u16]) {
  claim never panics
  claim terminates

  selection.blend(edit photo, channels, adjusted)
}

pub fn blend_f32(selection: Selection, edit photo: [F32], channels: Channels, adjusted: [F32]) {
  claim never panics
  claim terminates

  selection.blend(edit photo, channels, adjusted)
}

// The rest is about selecting by color, in the order that the work is done: matches, medians, and
// then the wand's paths. These laws are only tested for F32, since no claim says what such a
// photo's matches are.

// The arguments of a call.
pub data Pick<S: Measurable> {
  width: Side,
  height: Side,
  photo: List<S>,
  channels: Channels,
  clicks: List<Click>,
  tolerance: F64,
  softness: F64,
  compared: Int?,
  within: Selection?,
  ignore_grain: Bool,
}

fn Pick.range(self) -> Selection {
  Selection.color_range(
    @width, @height, @photo, @channels, @clicks, @tolerance, @softness, @compared, @within,
    @ignore_grain,
  )
}

fn Pick.wand(self) -> Selection {
  Selection.wand(
    @width, @height, @photo, @channels, @clicks, @tolerance, @softness, @compared, @within,
    @ignore_grain,
  )
}

// The same arguments, for each pixel's own match.
fn Pick.own(self) -> Pick<S> { Pick { ..self, within: none, ignore_grain: false } }

pub fn Pick.is_widened_by(self, clicks: [Click], tolerance: F64) -> Bool {
  @tolerance <= tolerance and @clicks.all(click => clicks.has(click))
}

// First, each pixel's own match.

// More clicks, a higher tolerance or dropping the selection to stay within never weaken a match.
proof fn matches_grow<S: Measurable>(
  pick: Pick<S>,
  clicks: [Click],
  tolerance: F64,
  within: Selection?,
  range: Selection,
  wider_range: Selection,
) {
  require S.is_whole, not pick.ignore_grain, pick.is_widened_by(clicks, tolerance)
  require within is none or identical(within, pick.within)
  require pick.range() returns a and identical(a, range)
  require Pick { ..pick, clicks, tolerance, within }.range() returns b and identical(b, wider_range)
  claim range.is_within(wider_range)

  clicked = pick.clicks.map(click => click.y * pick.width + click.x)
  more_clicked = clicks.map(click => click.y * pick.width + click.x)
  compared = pick.compared else pick.channels
  few = Palette.new(pick.photo, pick.channels, compared, clicked)
  many = Palette.new(pick.photo, pick.channels, compared, more_clicked)
  fade = Fade { tolerance: pick.tolerance, softness: pick.softness }
  wider_fade = Fade { ..fade, tolerance }
  colors.more_never_matches_less(pick.photo, few, clicked, many, more_clicked, fade, wider_fade)
  prove every y in 0..pick.height {
    every x in 0..pick.width { range.coverage_at(x, y) <= wider_range.coverage_at(x, y) }
  } by {
    // Each call cuts its palette's match down to its own limit.
    at = y * pick.width + x
    prove range.coverage_at(x, y)
      == min(few.match_at(pick.photo, at, fade), pick.within?.coverage_at(x, y) else 255)
    prove wider_range.coverage_at(x, y)
      == min(many.match_at(pick.photo, at, wider_fade), within?.coverage_at(x, y) else 255)
  }
}

// Next, the medians of those matches.

// Ignoring grain gives each pixel the median of the nine matches that it and its neighbors had.
pub proof fn ignoring_grain_takes_medians<S: Measurable>(pick: Pick<S>) {
  require S.is_whole, pick.ignore_grain
  claim if pick.range() returns range and pick.own().range() returns own {
    has_medians(range, own, pick.within)
  }
}

// Whether each pixel has the median of the nine around it in `own`, cut down by `within`.
pub spec fn has_medians(range: Selection, own: Selection, within: Selection?) -> Bool {
  range.is_same_size_as(own) and every y in 0..range.height {
    every x in 0..range.width {
      limit = within?.coverage_at(x, y) else 255
      grain.is_cut_median(range.coverage_at(x, y), limit, nine_around(own, x, y))
    }
  }
}

spec fn nine_around(selection: Selection, x: Int, y: Int) -> Nine {
  Nine {
    above: three_around(selection, x, max(y - 1, 0)),
    row: three_around(selection, x, y),
    below: three_around(selection, x, min(y + 1, selection.height - 1)),
  }
}

spec fn three_around(selection: Selection, x: Int, y: Int) -> [Coverage; 3] {
  (left, right) = (max(x - 1, 0), min(x + 1, selection.width - 1))
  [selection.coverage_at(left, y), selection.coverage_at(x, y), selection.coverage_at(right, y)]
}

// Whatever its own match was, a pixel is left with the one that its eight neighbors share.
pub proof fn a_speck_leaves_no_pinhole(
  range: Selection,
  own: Selection,
  within: Selection?,
  x: Int,
  y: Int,
  shared_match: Coverage,
) {
  require has_medians(range, own, within), 0 < x < range.width - 1, 0 < y < range.height - 1
  require every v in y - 1..y + 2 {
    every u in x - 1..x + 2 { (u == x and v == y) or own.coverage_at(u, v) == shared_match }
  }

  claim range.coverage_at(x, y) == min(shared_match, within?.coverage_at(x, y) else 255)
}

proof fn medians_grow(
  range: Selection,
  own: Selection,
  wider_range: Selection,
  wider_own: Selection,
  within: Selection?,
) {
  require has_medians(range, own, within), has_medians(wider_range, wider_own, within)
  require own.is_same_size_as(wider_own), own.is_within(wider_own)
  claim range.is_within(wider_range)
}

// Then the wand's paths through both.

// Stronger pixels on the way, or more clicks to spread from, never weaken a path. So the second
// wand is only weaker than the first where its color range holds it down.
pub proof fn paths_grow(
  first: Selection,
  matches: Matches,
  clicks: [Click],
  second: Selection,
  stronger: Matches,
  more_clicks: [Click],
) {
  require first.has_best_paths(matches, clicks), second.has_best_paths(stronger, more_clicks)
  require first.is_same_size_as(second)
  require every click in clicks { more_clicks.has(click) }
  require every x: Int {
    every y: Int { matches.strength_at(x, y) <= stronger.strength_at(x, y) }
  }

  claim every y in 0..first.height {
    every x in 0..first.width {
      second.coverage_at(x, y) >= min(first.coverage_at(x, y), stronger.range.coverage_at(x, y))
    }
  } by {
    strength = min(first.coverage_at(x, y), stronger.range.coverage_at(x, y))
    prove strength == 0 or matches.has_path(clicks, x, y, strength)
    prove strength == 0 or stronger.has_path(more_clicks, x, y, strength)
  }
}

// What both calls select, and the matches before any medians.
type Picked { range: Selection, wand: Selection, own: Selection, within: Selection? }

fn Pick.select(self) -> Picked {
  own = if @ignore_grain { @own().range() } else { @range() }
  Picked { range: @range(), wand: @wand(), own, within: @within }
}

spec fn Picked.matches(self) -> Matches { Matches { range: @range, own: @own, within: @within } }

// With grain ignored, the wand gives each pixel at most what the color range does, and at least the
// weaker of that and what it gives with the setting off.
pub fn ignoring_grain_keeps_the_wand_strong<S: Measurable>(pick: Pick<S>) -> ProofOnly<Bool> {
  require S.is_whole, pick.ignore_grain
  claim if succeeds { result }

  plain = Pick { ..pick, ignore_grain: false }
  (on, off) = (pick.select(), plain.select())
  least = on.range.intersection(off.wand)
  proof matches_grow(plain, pick.clicks, pick.tolerance, none, off.range, on.own)
  proof paths_grow(off.wand, off.matches(), pick.clicks, on.wand, on.matches(), pick.clicks)
  proof_only(least.is_within(on.wand) and on.wand.is_within(on.range))
}

// The last law needs all three.

// More clicks or a higher tolerance never weaken a pixel.
pub fn widening_weakens_no_pixel<S: Measurable>(
  pick: Pick<S>,
  clicks: [Click],
  tolerance: F64,
) -> ProofOnly<Bool> {
  require S.is_whole, pick.is_widened_by(clicks, tolerance)
  claim if succeeds { result }

  wider = Pick { ..pick, clicks, tolerance }
  (before, after) = (pick.select(), wider.select())
  if pick.ignore_grain {
    // Both ranges are the medians of matches that grow, so they grow too.
    proof matches_grow(pick.own(), clicks, tolerance, none, before.own, after.own)
    proof ignoring_grain_takes_medians(pick)
    proof ignoring_grain_takes_medians(wider)
    proof medians_grow(before.range, before.own, after.range, after.own, pick.within)
  } else {
    proof matches_grow(pick, clicks, tolerance, pick.within, before.range, after.range)
  }

  proof paths_grow(before.wand, before.matches(), pick.clicks, after.wand, after.matches(), clicks)
  proof_only(before.range.is_within(after.range) and before.wand.is_within(after.wand))
}

// Generic code is only proved for the types that it's given, so these name each kind of photo.

// The second of these uses the law about medians.
fn Pick.use_each_law(self, clicks: [Click], tolerance: F64) {
  if @ignore_grain { _ = ignoring_grain_keeps_the_wand_strong(self) }
  if @is_widened_by(clicks, tolerance) { _ = widening_weakens_no_pixel(self, clicks, tolerance) }
}

pub fn pick_u8(pick: Pick<u8>, clicks: [Click], tolerance: F64) {
  pick.use_each_law(clicks, tolerance)
}

pub fn pick_u16(pick: Pick<u16>, clicks: [Click], tolerance: F64) {
  pick.use_each_law(clicks, tolerance)
}

// For F32, this only has the two calls' own claims proved.
pub fn pick_f32(pick: Pick<F32>) { _ = pick.select() }
