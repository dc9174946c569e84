// Draws an outline as dashes that crawl along it, and puts back what they covered.
import parallel
import ./borders { DashLength, Spot, Strip }
import ./outlines { Outline }
import ./sizes { WrongSize }
import ./views { View }

// Each color is one pixel as the screen stores it, such as `[255, 255, 255]` for a screen of bytes,
// or `[0xffff_ffff]` for one of u32s.
pub data Style<T: Plain> { light: List<T>, dark: List<T>, dash: DashLength = 4 }
  where 1 <= light.size <= sizes.max_channels and dark.size == light.size

// The dashes of one outline in one view. It's unique, since a copy would hold on to pixels that the
// screen no longer has.
pub unique type Ants<T: Plain> {
  style: Style<T>,
  screen_size: Size,

  strips: List<Strip>,
  spot_count: Size,

  // Where each strip starts in the screen, and then the screen's end.
  bounds: List<Int>,

  // What each strip's spots cover, or none while the dashes are hidden.
  covered: List<List<T>>?,

  // How many pixels the pattern has moved, from 0 up to two dashes.
  pub readonly step: Size,
}

// The dashes start out hidden. To keep them moving smoothly after a zoom or a scroll, pass the old
// ones' step.
pub fn Ants.new(outline: Outline, view: View, take style: Style<T>, step: Int = 0) -> Ants<T> {
  channels = style.light.size
  strips = borders.find(outline, view, style.dash, borders.best_tiling(view))
  screen_size = view.width * view.height * channels
  var bounds = strips.map(strip => strip.start * channels)
  bounds.push(screen_size)
  spot_count = strips.sum(strip => strip.spots.size)
  start = step.floor_mod(2 * style.dash)
  Ants { style, screen_size, strips, spot_count, bounds, covered: none, step: start }
}

// How many screen pixels the dashes and their gaps take.
pub fn Ants.pixel_count(self) -> Int { @spot_count }

pub fn Ants.is_shown(self) -> Bool { @covered is not none }

// Draws the dashes, and remembers what they cover. If they're already shown, it does nothing.
pub fn Ants.show(edit self, edit screen: [T]) fails WrongSize {
  sizes.check_size(screen.size, @screen_size)
  if @is_shown() { return }

  @covered = parallel.map_parts(edit screen, @bounds, (index, edit rows) => {
    strip = @strips[index]
    covered = save(edit rows, strip.spots, @style.light.size)
    paint_strip(edit rows, strip, @style, @step, none)
    covered
  })
}

// Puts back what the dashes covered. Call it before you draw on the screen, or those pixels would
// go out of date. If the dashes are already hidden, it does nothing.
pub fn Ants.hide(edit self, edit screen: [T]) fails WrongSize {
  sizes.check_size(screen.size, @screen_size)
  covered = @covered.take() else return
  parallel.parts(edit screen, @bounds, (index, edit rows) => {
    restore(edit rows, @strips[index].spots, @style.light.size, covered[index])
  })
}

// Moves the dashes along by some pixels, and writes only those that change color. Hidden dashes
// move too, and write nothing.
pub fn Ants.advance(edit self, edit screen: [T], pixels: Int = 1) fails WrongSize {
  sizes.check_size(screen.size, @screen_size)
  (before, period) = (@step, 2 * @style.dash)
  @step = (before + pixels.floor_mod(period)) % period
  if not @is_shown() { return }
  if @spot_count < many_spots {
    for index, strip in @strips {
      paint_strip(edit screen[@bounds[index]..], strip, @style, @step, before)
    }
  } else {
    parallel.parts(edit screen, @bounds, (index, edit rows) => {
      paint_strip(edit rows, @strips[index], @style, @step, before)
    })
  }
}

// Fewer spots than this stay in one core's cache, and are advanced faster by that core alone.
const many_spots = 32_768

// Paints the spots that had another color at the step `before`, or all of them if that's none.
fn paint_strip<T: Plain>(edit rows: [T], strip: Strip, style: Style<T>, step: Size, before: Size?) {
  var start: Size = 0
  for group in strip.groups {
    is_light = starts_light(group.phase, style.dash, step)
    if before is not some(earlier) or starts_light(group.phase, style.dash, earlier) != is_light {
      (early, late) = if is_light {
        (style.light[..], style.dark[..])
      } else {
        (style.dark[..], style.light[..])
      }

      paint(edit rows, strip.spots[start..group.end], early, late)
    }

    start = group.end
  }
}

// Whether the spots of a phase that aren't late are on a dash.
fn starts_light(phase: Size, dash: DashLength, step: Size) -> Bool {
  phase < step - dash or step <= phase
}

// Visits the spots in order. If there are many, their pixels are asked for well ahead, so that
// several are on their way from memory at once.
inline fn each_spot<T: Plain>(
  edit rows: [T],
  spots: [Spot],
  channels: Size,
  visit: fn(Size, Spot, edit [T]),
) {
  ahead = 64
  fetched = if spots.size < 4 * ahead { 0 } else { spots.size - ahead }
  for spot in spots[..min(ahead, fetched)] { rows.prefetch(spot.pixel() * channels) }
  for i in 0..fetched {
    rows.prefetch(spots[i + ahead].pixel() * channels)
    visit(i, spots[i], edit rows.chunk(spots[i].pixel(), channels))
  }

  for i in fetched..spots.size {
    visit(i, spots[i], edit rows.chunk(spots[i].pixel(), channels))
  }
}

// Most screens have one item for each pixel, so this, `save` and `restore` have a loop for that.
fn paint<T: Plain>(edit rows: [T], spots: [Spot], early: [T], late: [T]) {
  if early.size == 1 {
    colors = [early[0], late[0]]
    each_spot(edit rows, spots, 1, (_, spot, edit pixel) => {
      pixel[0] = colors[Int(spot.is_late())]
    })
  } else {
    colors = [early, late]
    each_spot(edit rows, spots, early.size, (_, spot, edit pixel) => {
      for k, value in colors[Int(spot.is_late())] { pixel[k] = value }
    })
  }
}

fn save<T: Plain>(edit rows: [T], spots: [Spot], channels: Size) -> List<T> {
  var covered = List.filled(spots.size * channels, rows[0])
  if channels == 1 {
    each_spot(edit rows, spots, 1, (i, _, edit pixel) => { covered[i] = pixel[0] })
  } else {
    each_spot(edit rows, spots, channels, (i, _, edit pixel) => {
      for k, value in pixel { covered[i * channels + k] = value }
    })
  }

  covered
}

fn restore<T: Plain>(edit rows: [T], spots: [Spot], channels: Size, covered: [T]) {
  require covered.size == spots.size * channels

  if channels == 1 {
    each_spot(edit rows, spots, 1, (i, _, edit pixel) => { pixel[0] = covered[i] })
  } else {
    each_spot(edit rows, spots, channels, (i, _, edit pixel) => {
      for k, value in covered.chunk(i, channels) { pixel[k] = value }
    })
  }
}
