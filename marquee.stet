// Soft selections for photos, and the marching ants that outline them.
//
// A Selection says how strongly each pixel of a photo is selected. Column 0 is on the left, and row
// 0 is at the top.

pub module

part core/picking

must terminate

import parallel
import ./core/ants
import ./core/blending
import ./core/ants/sorting
import ./core/boundaries
import ./core/clicks as clicking
import ./core/colors
import ./core/feathering
import ./core/flooding { Grid, Path }
import ./core/growing
import ./core/outlines
import ./core/outlines/sweeping { half }
import ./core/runs { SharedRow, full }
import ./core/shapes
import ./core/sizes { check_size }
import ./core/views

// How strongly a pixel is selected, from 0 (not at all) to 255 (fully).
pub type Coverage = runs.Coverage

// The width or height of a photo, from 1 to 16,777,215 pixels.
pub type Side = runs.Side

// A line between pixels. Pixel n lies between lines n and n + 1.
pub type Position = runs.Position

// Pixels of one coverage, from the end of the run before it (or column 0) up to `end()`.
pub type Run = runs.Run

// An `x` and a `y` in pixels, which needn't be whole, or on the photo. The first pixel is the
// square from (0, 0) to (1, 1).
pub type Point = shapes.Point

// A shape's `point` was NaN, infinite, or more than 10^12 pixels from the photo's corner.
pub type BadPoint = shapes.BadPoint

// A `radius` to grow, shrink or feather by was negative, or over the `largest` that its call takes.
pub data BadRadius { radius: Int, largest: Int }

BadRadius is Shown {
  fn text(self) -> Text {
    claim never panics

    "the radius must be from 0 to {@largest.with_commas()} pixels, but it's {@radius.with_commas()}"
  }
}

// What a photo's channels can be: u8, u16 or F32.
pub trait Sample = blending.Sample

// What a photo's channels can be for selecting by color: u8, u16 or F32 again.
pub trait Measurable = colors.Measurable

// How many samples a photo has for each pixel, such as 3 for red, green and blue.
pub type Channels = sizes.Channels

// The `x` and `y` of a pixel that was clicked.
pub type Click = clicking.Click

// A `click` was off a photo of this `width` and `height`.
pub type BadClick = clicking.BadClick

// There were `count` clicks, which is over the `most` that a call takes.
pub type TooManyClicks = clicking.TooManyClicks

// A `tolerance` was negative, NaN or infinite.
pub type BadTolerance = clicking.BadTolerance

// A `softness` was negative, NaN or infinite.
pub type BadSoftness = clicking.BadSoftness

// The number of channels to be `compared` was under 1, or over the photo's `channels`.
pub type BadChannels = clicking.BadChannels

// The boundary of a selection, as loops: `loop_count()` and `corners_of(index)`.
pub type Outline = outlines.Outline

// The `x` and `y` of a place where an outline turns.
pub type Corner = outlines.Corner

// `screen` pixels on the screen show `photo` pixels of the photo, so 1 and 4 is 25%.
pub type Zoom = views.Zoom

// A place on the zoomed photo, in screen pixels, within 2^48 of its corner.
pub type Scroll = views.Scroll

// A window of `width` by `height` screen pixels, at a `zoom`, that's scrolled to `left` and `top`.
// Its `column_at(x)` and `row_at(y)` say which pixel of the photo a screen pixel shows.
pub type View = views.View

// How dashes look: a `light` and a `dark` pixel, as the screen stores them, and a `dash` length.
pub type Style<T: Plain> = ants.Style<T>

// The length of a dash, and of the gap after it, from 1 to 65,535 screen pixels.
pub type DashLength = sorting.DashLength

// The dashes of one outline in one view, on a screen of Ts. Make them with `Ants.new(outline, view,
// style)`, and then `show`, `advance` and `hide` them.
pub type Ants<T: Plain> = ants.Ants<T>

// Something is selected, but no pixel is half selected, so there's no outline to show. An
// adjustment would still change the photo.
pub data TooFaint { strongest: Coverage }

TooFaint is Shown {
  fn text(self) -> Text {
    "the selection is too faint to have an outline: its strongest pixel is {@strongest} out of 255"
  }
}

// A buffer had `found` items, where the call needs `expected`. Nothing has been changed.
pub type WrongSize = sizes.WrongSize

// Two selections can't be combined, since their photos have these different widths and heights.
pub data DifferentPhotos { first: (Side, Side), second: (Side, Side) }

DifferentPhotos is Shown {
  fn text(self) -> Text {
    "can't combine a selection of {@first.0}x{@first.1} with one of {@second.0}x{@second.1}"
  }
}

// Two selections are equal if they're the same size, and every pixel has the same coverage.
pub type Selection { pub readonly width: Side, pub readonly height: Side, rows: List<SharedRow> }
  where rows.size == height and rows.all(row => row.width() == width)

pub Selection is Equal

pub fn Selection.nothing(width: Side, height: Side) -> Selection {
  claim result.width == width and result.height == height
  claim every y in 0..height {
    every x in 0..width { result.coverage_at(x, y) == 0 }
  }

  Selection { width, height, rows: List.filled(height, runs.uniform(width, 0)) }
}

pub fn Selection.everything(width: Side, height: Side) -> Selection {
  claim result.width == width and result.height == height
  claim every y in 0..height {
    every x in 0..width { result.coverage_at(x, y) == 255 }
  }

  Selection { width, height, rows: List.filled(height, runs.uniform(width, full)) }
}

// Selects each pixel by how much of it is inside the rectangle. The corners can be in any order.
pub fn Selection.rectangle(width: Side, height: Side, corner: Point, opposite: Point) -> Selection
    fails BadPoint {
  claim fails == not (is_in_range(corner) and is_in_range(opposite))
  claim if succeeds { result.width == width and result.height == height }

  Selection { width, height, rows: shapes.rectangle(width, height, corner, opposite) }
}

// Selects the ellipse that just fits in a rectangle with those corners.
pub fn Selection.ellipse(width: Side, height: Side, corner: Point, opposite: Point) -> Selection
    fails BadPoint {
  claim fails == not (is_in_range(corner) and is_in_range(opposite))
  claim if succeeds { result.width == width and result.height == height }

  Selection { width, height, rows: shapes.ellipse(width, height, corner, opposite) }
}

// Selects what a path goes around, however many times and in either direction, but turns in
// opposite directions cancel. The last point is joined to the first.
pub fn Selection.lasso(width: Side, height: Side, points: [Point]) -> Selection fails BadPoint {
  claim fails == not points.all(point => is_in_range(point))
  claim if succeeds { result.width == width and result.height == height }

  Selection { width, height, rows: shapes.lasso(width, height, points) }
}

// Reads a mask that has one byte for each pixel, a row at a time.
pub fn Selection.from_mask(width: Side, height: Side, mask: [Coverage]) -> Selection
    fails WrongSize {
  claim never panics
  claim fails == (mask.size != width * height)
  claim if succeeds {
    result.width == width and result.height == height and result.has_mask(mask)
  }

  check_size(mask.size, width * height)
  Selection { width, height, rows: runs.from_mask(mask, width, height) }
}

// Selects every pixel by its match with the colors at up to 64 clicks.
//
// The photo has `channels` samples for each pixel, a row at a time. Two colors differ by their
// largest difference in the first `compared` channels, which is all of them by default. A pixel's
// match is 255 if it's within `tolerance` of a clicked color, and falls evenly to 0 over a further
// `softness`. Both are in the samples' own units. No match is higher than its coverage in `within`.
//
// With `ignore_grain`, each match is the median of the pixel's own and its eight neighbors', before
// `within` cuts it down. Beyond the photo's frame, the nearest pixel stands in. A lone speck or a
// line one pixel wide is then taken for grain, even if it was clicked.
pub fn Selection.color_range<S: Measurable>(
  width: Side,
  height: Side,
  photo: [S],
  channels: Channels,
  clicks: [Click],
  tolerance: F64,
  softness: F64,
  compared: Int? = none,
  within: read Selection? = none,
  ignore_grain: Bool = false,
) -> Selection
    fails BadClick | TooManyClicks | BadTolerance | BadSoftness | BadChannels | WrongSize | DifferentPhotos {
  claim succeeds
    == can_match(width, height, photo.size, channels, clicks, tolerance, softness, compared, within)
  claim if succeeds { result.width == width and result.height == height }
  claim if succeeds and within is some(limit) { result.is_within(limit) }

  query = Query { width, height, photo, channels, clicks, tolerance, softness, compared }
  query.check(within)
  range_from(query.own_matches(within, ignore_grain), within, ignore_grain)
}

// Like `color_range`, but it spreads from the clicks, between pixels that share a side. A path is
// as strong as the weakest match on it, and each pixel is selected as strongly as its strongest
// path from any click.
//
// With `ignore_grain`, a path counts each pixel at the stronger of its own match and its median,
// and `within` cuts down both. No pixel is selected more strongly than its median.
pub fn Selection.wand<S: Measurable>(
  width: Side,
  height: Side,
  photo: [S],
  channels: Channels,
  clicks: [Click],
  tolerance: F64,
  softness: F64,
  compared: Int? = none,
  within: read Selection? = none,
  ignore_grain: Bool = false,
) -> Selection
    fails BadClick | TooManyClicks | BadTolerance | BadSoftness | BadChannels | WrongSize | DifferentPhotos {
  claim succeeds
    == can_match(width, height, photo.size, channels, clicks, tolerance, softness, compared, within)
  claim if succeeds { result.width == width and result.height == height }
  claim if succeeds and within is some(limit) { result.is_within(limit) }

  // It never leaks and never stops short.
  claim if succeeds
      and Selection.color_range(
        width, height, photo, channels, clicks, tolerance, softness, compared, within, ignore_grain,
      ) returns range
      and Selection.color_range(
        width,
        height,
        photo,
        channels,
        clicks,
        tolerance,
        softness,
        compared,
        if ignore_grain { none } else { within },
      ) returns own {
    result.is_within(range) and result.has_best_paths(Matches { range, own, within }, clicks)
  }

  query = Query { width, height, photo, channels, clicks, tolerance, softness, compared }
  query.check(within)
  wand_from(query.own_matches(within, ignore_grain), within, ignore_grain, clicks)
}

// Returns one byte for each pixel, a row at a time.
pub fn Selection.to_mask(self) -> List<Coverage> {
  claim never panics
  claim @has_mask(result)

  var mask = List<Coverage>.filled(@width * @height, 0)
  parallel.each_index(@height, y => @rows[y].write_pixels(edit mask.chunk(y, @width)))
  mask
}

// Pixels outside the photo aren't selected.
pub fn Selection.coverage_at(self, x: Int, y: Int) -> Coverage {
  if 0 <= x < @width and 0 <= y < @height { @rows[y].coverage_at(x) } else { 0 }
}

// The runs of one row, from left to right. They cover its whole width, and neighbors differ.
pub fn Selection.row(self, y: Size) -> [Run] {
  require y < @height
  claim result.last()?.end() == @width
  claim every i, run in result {
    start = if i == 0 { 0 } else { result[i - 1].end() }
    start < run.end()
      and (i == 0 or result[i - 1].coverage() != run.coverage())
      and every x in start..run.end() { @coverage_at(x, y) == run.coverage() }
  }

  @rows[y].runs
}

// The highest coverage of any pixel. It's 0 if nothing is selected.
pub fn Selection.strongest(self) -> Coverage {
  claim every y in 0..@height {
    every x in 0..@width { @coverage_at(x, y) <= result }
  }

  claim result == 0 or any y in 0..@height {
    any x in 0..@width { @coverage_at(x, y) == result }
  }

  var strongest: Coverage = 0
  for row in @rows {
    strongest = max(strongest, row.extremes().1)
    if strongest == full { break }
  }

  strongest
}

// Selects each pixel as strongly as it was unselected.
pub fn Selection.inverted(self) -> Selection {
  claim never panics
  claim result.width == @width and result.height == @height
  claim every y in 0..@height {
    every x in 0..@width { result.coverage_at(x, y) == 255 - @coverage_at(x, y) }
  }

  Selection {
    width: @width,
    height: @height,
    rows: parallel.map(@rows, row => Frozen.of(row.inverted())),
  }
}

// Adds the coverages, up to fully selected. Two shapes that share an edge join with no seam, but a
// pixel that they together cover only in part can be off by one.
pub fn Selection.plus(self, other: Selection) -> Selection fails DifferentPhotos {
  claim never panics
  claim fails == not @is_same_size_as(other)
  claim if succeeds {
    result.is_made_of(self, other, (ours, theirs) => min(ours + theirs, 255))
  }

  @combined(other, (ours, theirs) => ours.saturating_add(theirs))
}

// Takes the other's coverage away, down to unselected.
pub fn Selection.minus(self, other: Selection) -> Selection fails DifferentPhotos {
  claim never panics
  claim fails == not @is_same_size_as(other)
  claim if succeeds {
    result.is_made_of(self, other, (ours, theirs) => max(ours - theirs, 0))
  }

  @combined(other, (ours, theirs) => ours.saturating_sub(theirs))
}

// Keeps the weaker coverage of each pixel.
pub fn Selection.intersection(self, other: Selection) -> Selection fails DifferentPhotos {
  claim never panics
  claim fails == not @is_same_size_as(other)
  claim if succeeds {
    result.is_made_of(self, other, (ours, theirs) => min(ours, theirs))
  }

  @combined(other, (ours, theirs) => min(ours, theirs))
}

inline fn Selection.combined(
  self,
  other: Selection,
  rule: pure fn(Coverage, Coverage) -> Coverage,
) -> Selection {
  check_photo(@width, @height, other)
  rows = parallel.filled_by(@height, y => runs.combined(@rows[y], other.rows[y], rule))
  Selection { width: @width, height: @height, rows }
}

fn check_photo(width: Side, height: Side, other: Selection) fails DifferentPhotos {
  if width != other.width or height != other.height {
    fail DifferentPhotos { first: (width, height), second: (other.width, other.height) }
  }
}

// Gives each pixel the strongest coverage within `radius` of it. Corners become round, and a soft
// edge stays soft. It fails unless the radius is from 0 to 1,000.
pub fn Selection.grown(self, radius: Int) -> Selection fails BadRadius {
  claim fails == not (0 <= radius <= 1_000)
  claim if fails BadRadius(bad) { bad.radius == radius and bad.largest == 1_000 }
  claim if succeeds { result.is_same_size_as(self) }

  check_radius(radius, growing.max_radius)
  rows = growing.grow(@rows, @width, radius, :strongest, growing.best_tiling(radius))
  Selection { width: @width, height: @height, rows }
}

// Gives each pixel the weakest coverage within `radius` of it. Only pixels of the photo count, so a
// sky doesn't pull away from the top of the frame. It fails unless the radius is from 0 to 1,000.
pub fn Selection.shrunk(self, radius: Int) -> Selection fails BadRadius {
  claim fails == not (0 <= radius <= 1_000)
  claim if fails BadRadius(bad) { bad.radius == radius and bad.largest == 1_000 }
  claim if succeeds { result.is_same_size_as(self) }

  check_radius(radius, growing.max_radius)
  rows = growing.grow(@rows, @width, radius, :weakest, growing.best_tiling(radius))
  Selection { width: @width, height: @height, rows }
}

// Softens each edge, so that it fades over `radius` pixels on both sides. The selection is
// mirrored beyond the photo's frame, so a sky stays fully selected up to it. It fails unless the
// radius is from 0 to 5,000.
//
// If every pixel would round to 0, the selected ones keep a coverage of 1, so that `outline` still
// reports the selection as too faint.
pub fn Selection.feathered(self, radius: Int) -> Selection fails BadRadius {
  claim fails == not (0 <= radius <= 5_000)
  claim if fails BadRadius(bad) { bad.radius == radius and bad.largest == 5_000 }
  claim if succeeds { result.is_same_size_as(self) }

  // Softening never loses a selection, so it has an outline afterward, or is reported as too faint.
  claim if succeeds and @has_pixel_of_at_least(1) { result.has_pixel_of_at_least(1) }

  check_radius(radius, feathering.max_radius)
  rows = feathering.feather(@rows, @width, radius, feathering.best_tiling(radius))
  soft = Selection { width: @width, height: @height, rows }
  if soft.is_empty() { @barely_selected() } else { soft }
}

fn check_radius(radius: Int, largest: Int) fails BadRadius {
  if radius < 0 or radius > largest { fail BadRadius { radius, largest } }
}

fn Selection.is_empty(self) -> Bool {
  claim result == not @has_pixel_of_at_least(1)

  @rows.all(row => row.extremes().1 == 0)
}

fn Selection.barely_selected(self) -> Selection {
  claim result.is_same_size_as(self)
  claim every y in 0..@height {
    every x in 0..@width { result.coverage_at(x, y) == min(@coverage_at(x, y), 1) }
  }

  faintest = runs.uniform(@width, 1)
  rows = @rows.map(row => runs.combined(row, faintest, (ours, theirs) => min(ours, theirs)))
  Selection { width: @width, height: @height, rows }
}

// Adjusts the selected part of a photo in place. The photo has `channels` samples for each pixel,
// a row at a time.
//
// `change(x, y, edit samples)` gets some selected pixels that lie side by side, starting at (x, y),
// and adjusts them at full strength. They're then mixed with what they were, by their
// coverage. Rows are adjusted on several cores.
pub fn Selection.adjust<S: Sample>(
  self,
  edit photo: [S],
  channels: Channels,
  change: pure fn(Int, Int, edit [S]),
) fails WrongSize {
  claim fails == (photo.size != @width * @height * channels)
  claim if fails { identical(photo, old photo) }
  claim if succeeds { @spares_unselected(old photo, photo, channels) }

  check_size(photo.size, @width * @height * channels)
  parallel.each_index(@height, y => {
    edit line = photo.chunk(y, @width * channels)
    blending.adjust_row(
      @rows[y],
      @rows[min(y + 1, @height - 1)].runs,
      edit line,
      channels,
      (x, edit samples) => change(x, y, edit samples),
    )
  })
}

// Like `adjust`, for an adjustment that has already been made to a copy of the whole photo.
pub fn Selection.blend<S: Sample>(self, edit photo: [S], channels: Channels, adjusted: [S])
    fails WrongSize {
  claim fails == (photo.size != @width * @height * channels or adjusted.size != photo.size)
  claim if fails { identical(photo, old photo) }
  claim if succeeds { @spares_unselected(old photo, photo, channels) }

  check_size(adjusted.size, @width * @height * channels)
  @adjust(edit photo, channels, (x, y, edit samples) => {
    start = (y * @width + x) * channels
    samples.copy_from(adjusted[start..start + samples.size])
  })
}

// Traces the boundary of the pixels that are at least half selected. If nothing at all is selected,
// the outline has no loops.
pub fn Selection.outline(self) -> Outline fails TooFaint {
  claim fails == (@has_pixel_of_at_least(1) and not @has_pixel_of_at_least(128))

  // Each side of each loop has half-selected pixels all along its right, and none along its left.
  claim if succeeds {
    every index in 0..result.loop_count() { outlines.goes_along(@rows, result.corners_of(index)) }
  }

  // No part of the boundary is left out, or is traced twice.
  tested claim if succeeds { result.edges().sorted() == boundaries.edges(@rows).sorted() }
  tested claim if succeeds { result.is_well_formed() }

  strongest = @strongest()
  if 0 < strongest < half { fail TooFaint { strongest } }
  outlines.trace_rows(@rows)
}

// The claims above are written in terms of these definitions, which are never compiled.

pub spec fn is_in_range(point: Point) -> Bool {
  -1e12 <= point.x <= 1e12 and -1e12 <= point.y <= 1e12
}

// Whether a mask has each pixel's coverage, a row at a time.
pub spec fn Selection.has_mask(self, mask: [Coverage]) -> Bool {
  mask.size == @width * @height and every y in 0..@height {
    every x in 0..@width { mask[y * @width + x] == @coverage_at(x, y) }
  }
}

pub spec fn Selection.is_same_size_as(self, other: Selection) -> Bool {
  @width == other.width and @height == other.height
}

// Whether each pixel's coverage is what a rule makes of its coverages in two other selections.
pub spec fn Selection.is_made_of(
  self,
  a: Selection,
  b: Selection,
  rule: fn(Int, Int) -> Int,
) -> Bool {
  @is_same_size_as(a) and every y in 0..@height {
    every x in 0..@width {
      @coverage_at(x, y) == rule(a.coverage_at(x, y), b.coverage_at(x, y))
    }
  }
}

pub spec fn Selection.has_pixel_of_at_least(self, coverage: Int) -> Bool {
  any y in 0..@height {
    any x in 0..@width { @coverage_at(x, y) >= coverage }
  }
}

// Whether each sample of each unselected pixel is the same in both photos.
pub spec fn Selection.spares_unselected<S: Exact>(
  self,
  before: [S],
  after: [S],
  channels: Channels,
) -> Bool {
  before.size == @width * @height * channels
    and after.size == before.size
    and every y in 0..@height {
      every i in 0..@width * channels {
        if @coverage_at(i / channels, y) == 0 {
          identical(after[y * (@width * channels) + i], before[y * (@width * channels) + i])
        }
      }
    }
}

// Whether `color_range` and `wand` take these arguments, for a photo of `size` samples.
pub spec fn can_match(
  width: Int,
  height: Int,
  size: Int,
  channels: Int,
  clicks: [Click],
  tolerance: F64,
  softness: F64,
  compared: Int?,
  within: read Selection?,
) -> Bool {
  size == width * height * channels
    and clicks.size <= 64
    and (every click in clicks { 0 <= click.x < width and 0 <= click.y < height })
    and 0.0 <= tolerance < F64.infinity()
    and 0.0 <= softness < F64.infinity()
    and (if compared is some(count) { 1 <= count <= channels })
    and (if within is some(limit) { limit.width == width and limit.height == height })
}

// Whether no pixel is selected more strongly than in the other selection.
pub spec fn Selection.is_within(self, other: Selection) -> Bool {
  every y in 0..@height {
    every x in 0..@width { @coverage_at(x, y) <= other.coverage_at(x, y) }
  }
}

// What the wand spreads through: a color `range`, each pixel's `own` match before any median, and
// the selection that it stays `within`. Unless grain is ignored, the first two are the same.
pub spec data Matches { range: Selection, own: Selection, within: Selection? }

// What a pixel counts for on a path.
pub spec fn Matches.strength_at(self, x: Int, y: Int) -> Int {
  max(@range.coverage_at(x, y), min(@own.coverage_at(x, y), @within?.coverage_at(x, y) else 255))
}

// Whether some path from a click to (x, y) has no pixel that's weaker than `strength`.
pub spec fn Matches.has_path(self, clicks: [Click], x: Int, y: Int, strength: Int) -> Bool {
  any path: Path {
    path.leads(clicks, x, y)
      and every pixel in path.pixels { @strength_at(pixel.x, pixel.y) >= strength }
  }
}

// Whether each pixel is exactly as strong as the weaker of its color range and its best path.
pub spec fn Selection.has_best_paths(self, matches: Matches, clicks: [Click]) -> Bool {
  @is_same_size_as(matches.range) and every y in 0..@height {
    every x in 0..@width {
      every strength in 1..256 {
        (@coverage_at(x, y) >= strength)
          == (matches.range.coverage_at(x, y) >= strength
            and matches.has_path(clicks, x, y, strength))
      }
    }
  }
}

pub proof fn pixels_decide_equality(a: Selection, b: Selection) {
  require a.is_same_size_as(b)
  require every y in 0..a.height {
    every x in 0..a.width { a.coverage_at(x, y) == b.coverage_at(x, y) }
  }

  claim a == b

  prove every y in 0..a.height { a.rows[y] == b.rows[y] } by {
    runs.pixels_decide_equality(a.rows[y], b.rows[y])
  }
}
