// Saves, paints and restores the spots of one strip of the screen.
part of ants

// Paints the spots that had another color at the step `before`, or all of them if that's none.
fn paint_strip<T: Plain>(edit rows: [T], strip: Strip, style: Style<T>, step: Size, before: Size?) {
  claim only_spots_differ(old rows, rows, strip.spots, style.light.size)
  claim every at in 0..rows.size {
    if has_item(strip.spots, style.light.size, at)
        and (before is none or style.has_color(old rows, at)) {
      style.has_color(rows, at)
    }
  }

  var start: Size = 0
  for group in strip.groups {
    invariant every at in 0..rows.size {
      if style.has_color(old rows, at)
          or (before is none and has_item(strip.spots[..start], style.light.size, at)) {
        style.has_color(rows, at)
      }
    }

    invariant only_spots_differ(old rows, rows, strip.spots, style.light.size)

    is_light = starts_light(group.phase, style.dash, step)
    if before is not some(earlier) or starts_light(group.phase, style.dash, earlier) != is_light {
      (early, late) = if is_light {
        (style.light[..], style.dark[..])
      } else {
        (style.dark[..], style.light[..])
      }

      paint(edit rows, strip.spots[start..group.end], early, late)
    }

    start = group.end
  }
}

// Whether the spots of a phase that aren't late are on a dash.
fn starts_light(phase: Size, dash: DashLength, step: Size) -> Bool {
  phase < step - dash or step <= phase
}

// Visits the spots in order. If there are many, their pixels are asked for well ahead, so that
// several are on their way from memory at once.
inline fn each_spot<T: Plain>(
  edit rows: [T],
  spots: [Spot],
  channels: Channels,
  visit: fn(Int, Spot, edit [T]),
) {
  ahead = 64
  fetched = if spots.size < 4 * ahead { 0 } else { spots.size - ahead }
  for spot in spots[..min(ahead, fetched)] { rows.prefetch(spot.pixel() * channels) }
  for i in 0..fetched {
    rows.prefetch(spots[i + ahead].pixel() * channels)
    visit(i, spots[i], edit rows.chunk(spots[i].pixel(), channels))
  }

  for i in fetched..spots.size {
    visit(i, spots[i], edit rows.chunk(spots[i].pixel(), channels))
  }
}

// Most screens have one item for each pixel, so this, `save` and `restore` have a loop for that.
fn paint<T: Plain>(edit rows: [T], spots: [Spot], early: [T], late: [T]) {
  require 1 <= early.size <= sizes.max_channels, late.size == early.size
  claim only_spots_differ(old rows, rows, spots, early.size)
  claim is_painted(rows, spots, spots.size, early, late)

  if early.size == 1 {
    colors = [early[0], late[0]]
    each_spot(edit rows, spots, 1, (_i, spot, edit pixel) => {
      invariant is_painted(rows, spots, _i, early, late)

      pixel[0] = colors[Int(spot.is_late())]
    })
  } else {
    colors = [early, late]
    each_spot(edit rows, spots, early.size, (_, spot, edit pixel) => {
      for k, value in colors[Int(spot.is_late())] { pixel[k] = value }
    })
  }
}

fn save<T: Plain>(edit rows: [T], spots: [Spot], channels: Channels) -> List<T> {
  claim identical(rows, old rows) and is_saved(rows, spots, channels, result)

  var covered = List.filled(spots.size * channels, rows[0])
  if channels == 1 {
    each_spot(edit rows, spots, 1, (i, _, edit pixel) => { covered[i] = pixel[0] })
  } else {
    each_spot(edit rows, spots, channels, (i, _, edit pixel) => {
      for k, value in pixel { covered[i * channels + k] = value }
    })
  }

  covered
}

fn restore<T: Plain>(edit rows: [T], spots: [Spot], channels: Channels, covered: [T]) {
  require covered.size == spots.size * channels
  claim only_spots_differ(old rows, rows, spots, channels)
  claim is_restored(rows, spots, spots.size, channels, covered)

  if channels == 1 {
    each_spot(edit rows, spots, 1, (i, _, edit pixel) => {
      invariant is_restored(rows, spots, i, channels, covered)

      pixel[0] = covered[i]
    })
  } else {
    each_spot(edit rows, spots, channels, (i, _, edit pixel) => {
      for k, value in covered.chunk(i, channels) { pixel[k] = value }
    })
  }
}

spec fn is_in_spot(spot: Spot, channels: Int, at: Int) -> Bool {
  spot.pixel() * channels <= at < spot.pixel() * channels + channels
}

spec fn has_item(spots: [Spot], channels: Int, at: Int) -> Bool {
  any i in 0..spots.size { is_in_spot(spots[i], channels, at) }
}

spec fn only_spots_differ<T: Exact>(before: [T], after: [T], spots: [Spot], channels: Int) -> Bool {
  after.size == before.size and every at in 0..after.size {
    has_item(spots, channels, at) or identical(after[at], before[at])
  }
}

// Whether `saved` has each spot's pixel in turn.
spec fn is_saved<T: Exact>(rows: [T], spots: [Spot], channels: Int, saved: [T]) -> Bool {
  saved.size == spots.size * channels and every i in 0..spots.size {
    every at in 0..rows.size {
      if is_in_spot(spots[i], channels, at) {
        identical(saved[i * channels + at - spots[i].pixel() * channels], rows[at])
      }
    }
  }
}

// Whether each of the first `done` spots has a pixel that was saved for its place.
spec fn is_restored<T: Exact>(
  rows: [T],
  spots: [Spot],
  done: Int,
  channels: Int,
  saved: [T],
) -> Bool {
  saved.size == spots.size * channels and every i in 0..min(done, spots.size) {
    every at in 0..rows.size {
      if is_in_spot(spots[i], channels, at) {
        any j in 0..spots.size {
          is_in_spot(spots[j], channels, at)
            and identical(saved[j * channels + at - spots[j].pixel() * channels], rows[at])
        }
      }
    }
  }
}

spec fn is_painted<T: Exact>(rows: [T], spots: [Spot], done: Int, early: [T], late: [T]) -> Bool {
  every i in 0..min(done, spots.size) {
    every at in 0..rows.size {
      if is_in_spot(spots[i], early.size, at) { is_either(rows[at], early, late, at) }
    }
  }
}

spec fn Style.has_color(self, rows: [T], at: Int) -> Bool {
  0 <= at < rows.size and is_either(rows[at], @light, @dark, at)
}

// Whether an item, which is `at` from the start of a strip, has its value from one of two colors.
spec fn is_either<T: Exact>(item: T, one: [T], other: [T], at: Int) -> Bool {
  at >= 0
    and one.size > 0
    and other.size == one.size
    and (identical(item, one[at % one.size]) or identical(item, other[at % one.size]))
}
