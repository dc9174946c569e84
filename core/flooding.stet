// Spreads the wand from its clicks, so that each pixel gets the strength of its strongest path.
import ./clicks { Click }
import ./runs { Coverage, Side, full }

// A coverage for each pixel, a row at a time.
pub data Grid { width: Side, height: Side, mask: List<Coverage> } where mask.size == width * height

// Millions of these can be waiting, so they're half the size of a Click.
type Pixel { x: u32, y: u32 }

// `waiting` lists, for each strength, the pixels that were reached and have yet to pass it on.
type Flood { reached: Grid, waiting: List<List<Pixel>> } where waiting.size == 256

// The strongest pixels spread first. So the first path to reach a pixel is its best, and no pixel
// waits twice, whatever the picture.
pub fn flood(matches: Grid, clicks: [Click]) -> Grid {
  reached = Grid {
    width: matches.width,
    height: matches.height,
    mask: List.filled(matches.mask.size, 0),
  }

  var state = Flood { reached, waiting: List.filled(256, []) }
  for click in clicks { state.reach(matches, click.x, click.y, full) }

  var wave = List<Pixel>()
  for strength in reverse 1..256 {
    while not state.waiting[strength].is_empty() {
      wave.clear()
      swap(edit wave, edit state.waiting[strength])
      state.spread(matches, wave, u8(strength))
    }
  }

  state.reached
}

fn Flood.spread(edit self, matches: Grid, wave: [Pixel], strength: Coverage) {
  for i, pixel in wave {
    if wave.get(i + 16) is some(later) {
      matches.fetch_around(later)
      @reached.fetch_around(later)
    }

    (x, y) = (Int(pixel.x), Int(pixel.y))
    @reach(matches, x, y - 1, strength)
    @reach(matches, x - 1, y, strength)
    @reach(matches, x + 1, y, strength)
    @reach(matches, x, y + 1, strength)
  }
}

// Takes a path of some strength on to a pixel, which may be off the photo.
inline fn Flood.reach(edit self, matches: Grid, x: Int, y: Int, strength: Coverage) {
  if not (0 <= x < matches.width and 0 <= y < matches.height) { return }
  at = y * matches.width + x
  weakest = min(matches.mask[at], strength)
  if @reached.mask[at] < weakest {
    @reached.mask[at] = weakest
    @waiting[weakest].push(Pixel { x: u32(x), y: u32(y) })
  }
}

// A wave's pixels are far apart, so their neighbors are asked for from memory ahead of time.
inline fn Grid.fetch_around(self, pixel: Pixel) {
  at = Int(pixel.y) * @width + pixel.x
  @mask.prefetch(at - @width)
  @mask.prefetch(at)
  @mask.prefetch(at + @width)
}
