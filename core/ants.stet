// Draws an outline as dashes that crawl along it, and puts back what they covered.
part ants/painting

import parallel
import ./ants/sorting { DashLength, Spot, Strip }
import ./boundaries
import ./outlines { Outline }
import ./sizes { Channels, WrongSize }
import ./views { View }

// Each color is one pixel as the screen stores it, such as `[255, 255, 255]` for a screen of bytes,
// or `[0xffff_ffff]` for one of u32s.
pub data Style<T: Plain> { light: List<T>, dark: List<T>, dash: DashLength = 4 }
  where 1 <= light.size <= sizes.max_channels and dark.size == light.size

// The dashes of one outline in one view. It's unique, since a copy would hold on to pixels that the
// screen no longer has.
pub unique type Ants<T: Plain> {
  style: Style<T>,
  screen_size: Int,

  strips: List<Strip>,
  spot_count: Int,

  // Where each strip starts in the screen, and then the screen's end.
  bounds: List<Int>,

  // What each strip's spots cover, or none while the dashes are hidden.
  covered: List<List<T>>?,

  // The whole screen, as it was just before the dashes were last shown.
  pub readonly picture: ProofOnly<List<T>> = proof_only([]),

  // How many pixels the pattern has moved, from 0 up to two dashes.
  pub readonly step: Size,
}
  where bounds.size == strips.size + 1
    and every k in 1..bounds.size { 0 <= bounds[k - 1] <= bounds[k] <= screen_size }
  claim if @covered is some(saved) {
    @picture.size == @screen_size and saved.size == @strips.size and every s in 0..@strips.size {
      0 <= @bounds[s] <= @bounds[s + 1] <= @screen_size
        and is_saved(
          @picture[@bounds[s]..@bounds[s + 1]],
          @strips[s].spots,
          @style.light.size,
          saved[s],
        )
    }
  }

  // The dashes stay on the same pixels.
  claim every method {
    every at: Int { @covers(at) == (old self).covers(at) }
  }

  // They keep their colors, and fit the same screen.
  claim every method {
    identical(@style, old @style) and @screen_size == old @screen_size
  }

// The dashes start out hidden. To keep them moving smoothly after a zoom or a scroll, pass the old
// ones' step.
pub fn Ants.new(outline: Outline, view: View, take style: Style<T>, step: Int = 0) -> Ants<T> {
  claim not result.is_shown()
  claim identical(result.style, style) and result.step == step.floor_mod(2 * style.dash)
  claim result.screen_size == view.width * view.height * style.light.size

  // They cover the screen pixels that lie just inside the outline, and no others.
  spec border = Set.of(outline.edges().flat_map(edge => boundaries.pixels_along(edge, view)))
  tested claim if outline.is_well_formed() {
    result.pixel_count() == border.size
      and every pixel in border { result.covers(pixel * style.light.size) }
  }

  channels = style.light.size
  strips = sorting.find_strips(outline, view, style.dash, sorting.best_tiling(view))
  screen_size = view.width * view.height * channels
  var bounds = strips.map(strip => strip.start * channels)
  bounds.push(screen_size)
  spot_count = strips.sum(strip => strip.spots.size)
  start = step.floor_mod(2 * style.dash)
  Ants { style, screen_size, strips, spot_count, bounds, covered: none, step: start }
}

// How many screen pixels the dashes and their gaps take.
pub fn Ants.pixel_count(self) -> Int { @spot_count }

pub fn Ants.is_shown(self) -> Bool { @covered is not none }

// Draws the dashes, and remembers what they cover. If they're already shown, it does nothing.
pub fn Ants.show(edit self, edit screen: [T]) fails WrongSize {
  claim fails == not (old self).fits(screen)
  claim if succeeds and not old @is_shown() {
    @is_shown()
      and identical(@picture, old screen)
      and @spares_the_rest(old screen, screen)
      and @is_drawn_on(screen)
  } else {
    identical(self, old self) and identical(screen, old screen)
  }

  sizes.check_size(screen.size, @screen_size)
  if @is_shown() { return }

  @picture = proof_only(screen)
  @covered = parallel.map_parts(edit screen, @bounds, (index, edit rows) => {
    invariant are_drawn(screen, @strips, @bounds, @style, index)

    strip = @strips[index]
    covered = save(edit rows, strip.spots, @style.light.size)
    paint_strip(edit rows, strip, @style, @step, none)
    covered
  })
}

// Puts back what the dashes covered. Call it before you draw on the screen, or those pixels would
// go out of date. If the dashes are already hidden, it does nothing.
pub fn Ants.hide(edit self, edit screen: [T]) fails WrongSize {
  claim fails == not (old self).fits(screen)
  claim if succeeds and old @is_shown() {
    not @is_shown()
      and @spares_the_rest(old screen, screen)
      and (old @picture).size == screen.size
      and every at in 0..screen.size {
        if @covers(at) { identical(screen[at], (old @picture)[at]) }
      }
  } else {
    identical(self, old self) and identical(screen, old screen)
  }

  sizes.check_size(screen.size, @screen_size)
  covered = @covered.take() else return
  parallel.parts(edit screen, @bounds, (index, edit rows) => {
    invariant every s in 0..index {
      every at in @bounds[s]..@bounds[s + 1] {
        if has_item(@strips[s].spots, @style.light.size, at - @bounds[s]) {
          identical(screen[at], @picture[at])
        }
      }
    }

    restore(edit rows, @strips[index].spots, @style.light.size, covered[index])
  })
}

// Moves the dashes along by some pixels, and writes only those that change color. Hidden dashes
// move too, and write nothing.
pub fn Ants.advance(edit self, edit screen: [T], pixels: Int = 1) fails WrongSize {
  claim fails == not (old self).fits(screen)
  claim if fails { identical(self, old self) }
  claim if succeeds { @step == (old @step + pixels).floor_mod(2 * @style.dash) }
  claim @is_shown() == old @is_shown() and identical(@picture, old @picture)
  claim if (old self).is_drawn_on(old screen) { @is_drawn_on(screen) }
  claim if succeeds and @is_shown() {
    @spares_the_rest(old screen, screen)
  } else {
    identical(screen, old screen)
  }

  sizes.check_size(screen.size, @screen_size)
  (before, period) = (@step, 2 * @style.dash)
  @step = (before + pixels.floor_mod(period)) % period
  if not @is_shown() { return }
  if @spot_count < many_spots {
    for index, strip in @strips {
      invariant if @is_drawn_on(old screen) { @is_drawn_on(screen) }

      paint_strip(edit screen[@bounds[index]..@bounds[index + 1]], strip, @style, @step, before)
    }
  } else {
    parallel.parts(edit screen, @bounds, (index, edit rows) => {
      invariant if @is_drawn_on(old screen) { @is_drawn_on(screen) }

      paint_strip(edit rows, @strips[index], @style, @step, before)
    })
  }
}

// Fewer spots than this stay in one core's cache, and are advanced faster by that core alone.
const many_spots = 32_768

pub spec fn Ants.fits(self, screen: [T]) -> Bool { screen.size == @screen_size }

// Whether an item of the screen belongs to a pixel of a dash, or of a gap between two.
pub spec fn Ants.covers(self, at: Int) -> Bool {
  any s in 0..@strips.size {
    @bounds[s] <= at < @bounds[s + 1]
      and has_item(@strips[s].spots, @style.light.size, at - @bounds[s])
  }
}

// Whether each item that the dashes cover has its value from one of their two colors.
pub spec fn Ants.is_drawn_on(self, screen: [T]) -> Bool {
  are_drawn(screen, @strips, @bounds, @style, @strips.size)
}

spec fn are_drawn<T: Plain>(
  screen: [T],
  strips: [Strip],
  bounds: [Int],
  style: Style<T>,
  done: Int,
) -> Bool {
  done <= strips.size < bounds.size and every s in 0..done {
    every at in 0..screen.size {
      if bounds[s] <= at < bounds[s + 1]
          and has_item(strips[s].spots, style.light.size, at - bounds[s]) {
        is_either(screen[at], style.light, style.dark, at - bounds[s])
      }
    }
  }
}

// Whether two screens are the same wherever the dashes don't cover them.
pub spec fn Ants.spares_the_rest(self, before: [T], after: [T]) -> Bool {
  after.size == before.size
    and every at in 0..after.size { @covers(at) or identical(after[at], before[at]) }
}
