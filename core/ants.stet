// Draws an outline as dashes that crawl along it, and puts back what they covered.
import ./outlines { Outline }
import ./sizes { WrongSize }
import ./views { View }

// The length of a dash, and of the gap after it, in screen pixels.
pub type DashLength = Int where 1 <= it <= 65_535

// Each color is one pixel as the screen stores it, such as `[255, 255, 255]` for a screen of bytes,
// or `[0xffff_ffff]` for one of u32s.
pub data Style<T: Plain> { light: List<T>, dark: List<T>, dash: DashLength = 4 }
  where 1 <= light.size <= sizes.max_channels and dark.size == light.size

// The dashes of one outline in one view. It's unique, since a copy would hold on to pixels that the
// screen no longer has.
pub unique type Ants<T: Plain> {
  style: Style<T>,
  screen_size: Size,

  // Where each border pixel starts in the screen, grouped by its distance along the pattern of one
  // dash and one gap. A group's pixels all change color together.
  groups: List<List<Size>>,

  // What the dashes cover, in the order of the groups, or none while they're hidden.
  covered: List<T>?,

  // How many pixels the pattern has moved, from 0 up to two dashes.
  pub readonly step: Size,
}

// The dashes start out hidden. To keep them moving smoothly after a zoom or a scroll, pass the old
// ones' step.
pub fn Ants.new(outline: Outline, view: View, take style: Style<T>, step: Int = 0) -> Ants<T> {
  (period, channels) = (2 * style.dash, style.light.size)
  var groups = List.filled(period, List<Size>())
  views.each_border_pixel(outline, view, period, (pixel, distance) => {
    groups[distance].push(pixel * channels)
  })

  screen_size = view.width * view.height * channels
  Ants { style, screen_size, groups, covered: none, step: step.floor_mod(period) }
}

// How many screen pixels the dashes and their gaps take.
pub fn Ants.pixel_count(self) -> Int { @groups.sum(group => group.size) }

pub fn Ants.is_shown(self) -> Bool { @covered is not none }

// Draws the dashes, and remembers what they cover. If they're already shown, it does nothing.
pub fn Ants.show(edit self, edit screen: [T]) fails WrongSize {
  sizes.check_size(screen.size, @screen_size)
  if @is_shown() { return }

  channels = @style.light.size
  var covered = List<T>()
  covered.reserve(@pixel_count() * channels)
  for distance, group in @groups {
    for at in group { covered.extend(screen[at..at + channels]) }
    paint(edit screen, group, @color(distance, @step))
  }

  @covered = covered
}

// Puts back what the dashes covered. Call it before you draw on the screen, or those pixels would
// go out of date. If the dashes are already hidden, it does nothing.
pub fn Ants.hide(edit self, edit screen: [T]) fails WrongSize {
  sizes.check_size(screen.size, @screen_size)
  covered = @covered.take() else return
  channels = @style.light.size
  var from = 0
  for group in @groups {
    for at in group {
      screen[at..at + channels].copy_from(covered[from..from + channels])
      from += channels
    }
  }
}

// Moves the dashes along by some pixels, and writes only those that change color. Hidden dashes
// move too, and write nothing.
pub fn Ants.advance(edit self, edit screen: [T], pixels: Int = 1) fails WrongSize {
  sizes.check_size(screen.size, @screen_size)
  before = @step
  @step = (before + pixels.floor_mod(@groups.size)) % @groups.size
  if not @is_shown() { return }
  for distance, group in @groups {
    if @is_light(distance, @step) != @is_light(distance, before) {
      paint(edit screen, group, @color(distance, @step))
    }
  }
}

fn Ants.is_light(self, distance: Size, step: Size) -> Bool {
  (distance - step).floor_mod(@groups.size) < @style.dash
}

fn Ants.color(self, distance: Size, step: Size) -> [T] {
  if @is_light(distance, step) { @style.light } else { @style.dark }
}

fn paint<T: Plain>(edit screen: [T], group: [Size], color: [T]) {
  for at in group {
    for i, value in color { screen[at + i] = value }
  }
}
