// Spreads the wand from its clicks, so that each pixel gets the strength of its strongest path.
part flooding/best_paths

import ./clicks { Click }
import ./runs { Coverage, Side, full }

// A coverage for each pixel, a row at a time.
pub data Grid { width: Side, height: Side, mask: List<Coverage> } where mask.size == width * height

// Millions of these can be waiting, so they're half the size of a Click.
type Pixel { x: u32, y: u32 }

// `waiting` lists, for each strength, the pixels that were reached and have yet to pass it on.
type Flood { reached: Grid, waiting: List<List<Pixel>>, clicks: ProofOnly<List<Click>> }
  where waiting.size == 256

// The strongest pixels spread first. So the first path to reach a pixel is its best, and no pixel
// waits twice, whatever the picture.
pub fn flood(matches: Grid, clicks: [Click]) -> Grid {
  claim result.width == matches.width and result.height == matches.height
  claim every y in 0..matches.height {
    every x in 0..matches.width {
      every strength in 1..256 {
        (result.at(x, y) >= strength) == matches.has_path(clicks, x, y, strength)
      }
    }
  } by {
    never_stops_short(result, matches, clicks, x, y, strength)
    a_path_is_also_weaker(matches, clicks, x, y, result.at(x, y), strength)
  }

  // A path counts both of its ends.
  claim every y in 0..matches.height {
    every x in 0..matches.width { result.at(x, y) <= matches.at(x, y) }
  } by {
    prove result.at(x, y) == 0 or matches.has_path(clicks, x, y, result.at(x, y))
  }

  reached = Grid {
    width: matches.width,
    height: matches.height,
    mask: List.filled(matches.mask.size, 0),
  }

  var state = Flood { reached, waiting: List.filled(256, []), clicks: proof_only(clicks) }
  for _done, click in clicks {
    invariant state.clicks == clicks and state.is_sound(matches)
    invariant state.has_spread_from(matches, 256)
    invariant state.reached.has_started(matches, clicks[.._done])

    proof a_click_starts_a_path(matches, clicks, click)
    state.reach(matches, click.x, click.y, full)
  }

  var wave = List<Pixel>()
  for strength in reverse 1..256 {
    // Nothing has leaked, and only pixels of the strengths that are left have yet to spread.
    invariant state.clicks == clicks and state.is_sound(matches)
    invariant state.has_spread_from(matches, strength)
    invariant state.reached.has_started(matches, clicks)

    while not state.waiting[strength].is_empty() {
      invariant state.has_spread_from(matches, strength + 1)
      decreases state.work_left(u8(strength))

      wave.clear()
      swap(edit wave, edit state.waiting[strength])
      state.spread(matches, wave, u8(strength))
    }
  }

  state.reached
}

fn Flood.spread(edit self, matches: Grid, wave: [Pixel], strength: Coverage) {
  proved require @is_sound(matches)
  proved require every pixel in wave { matches.has_path(@clicks, pixel.x, pixel.y, strength) }
  claim @is_sound(matches) and @follows(old self, strength)
  claim every pixel in wave { @reached.has_spread(matches, pixel.x, pixel.y, strength) }
  claim @work_left(strength) <= (old self).work_left(strength)

  for i, pixel in wave {
    // Each pixel that's raised has a path, and waits for its own turn.
    invariant @is_sound(matches) and @follows(old self, strength)
    invariant every done in wave[..i] { @reached.has_spread(matches, done.x, done.y, strength) }

    if wave.get(i + 16) is some(later) {
      matches.fetch_around(later)
      @reached.fetch_around(later)
    }

    (x, y) = (Int(pixel.x), Int(pixel.y))
    proof a_path_goes_on(matches, @clicks, pixel, x, y - 1, strength)
    proof a_path_goes_on(matches, @clicks, pixel, x - 1, y, strength)
    proof a_path_goes_on(matches, @clicks, pixel, x + 1, y, strength)
    proof a_path_goes_on(matches, @clicks, pixel, x, y + 1, strength)
    @reach(matches, x, y - 1, strength)
    @reach(matches, x - 1, y, strength)
    @reach(matches, x + 1, y, strength)
    @reach(matches, x, y + 1, strength)
  }
}

// Takes a path of some strength on to a pixel, which may be off the photo.
inline fn Flood.reach(edit self, matches: Grid, x: Int, y: Int, strength: Coverage) {
  proved require @is_sound(matches)
  proved require matches.has_path(@clicks, x, y, min(matches.at(x, y), strength))
  claim @is_sound(matches) and @follows(old self, strength)
  claim @reached.at(x, y) >= min(matches.at(x, y), strength)
  claim @work_left(strength) <= (old self).work_left(strength)

  if not (0 <= x < matches.width and 0 <= y < matches.height) { return }
  at = y * matches.width + x
  weakest = min(matches.mask[at], strength)
  if @reached.mask[at] < weakest {
    @reached.mask[at] = weakest
    @waiting[weakest].push(Pixel { x: u32(x), y: u32(y) })
  }
}

// A wave's pixels are far apart, so their neighbors are asked for from memory ahead of time.
inline fn Grid.fetch_around(self, pixel: Pixel) {
  at = Int(pixel.y) * @width + pixel.x
  @mask.prefetch(at - @width)
  @mask.prefetch(at)
  @mask.prefetch(at + @width)
}
