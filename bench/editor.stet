// Times an editor's work on a photo of 12,000 by 8,000 pixels, three times from each of two
// selections. With the argument `check`, it also prints a hash of every answer, to compare builds.
import marquee { Ants, Outline, Point, Sample, Selection, Style, View, Zoom }
import random
import ./scenes { height, width }

const screen_width = 3840
const screen_height = 2160

// The photo at 8 and at 16 bits, and the screen.
type Editor { bytes: List<u8>, words: List<u16>, screen: List<u32>, log: Record }

// The time that each kind of work has taken, and the hash of its answers.
type Record { times: Map<Text, Duration> = Map(), is_checked: Bool, hash: u64 = 0 }

fn Record.timed<T: Owned, E>(edit self, name: Str, work: fn() -> T fails E) -> T fails E {
  start = Clock.monotonic()
  answer = work()
  @times.get_or_insert(name, 0s) += Clock.monotonic() - start
  answer
}

fn Record.note<T: Plain>(edit self, items: [T], number: fn(T) -> Int) {
  if not @is_checked { return }
  for item in items {
    @hash = (@hash.rotate_left(5) ^ u64.wrap(number(item))) *% 0x517c_c1b7_2722_0a95
  }
}

fn Record.print(edit self, title: Str) {
  Console.print(title)
  for name, time in @times { print_time(name, time) }
  print_time("in all", @times.values().sum())
  if @is_checked { Console.print("  hash {@hash.hex(16)}") }
  @times.clear()
}

fn print_time(name: Str, time: Duration) {
  Console.print("  {name.pad_end(24)}{(time.float_seconds() * 1000.0).to_fixed(1).pad_start(9)} ms")
}

fn Editor.march(edit self, outline: Outline, view: View, name: Str) {
  style = Style<u32> { light: [0xffff_ffff], dark: [0xff00_0000] }
  var ants = @log.timed("make dashes, {name}", () => Ants.new(outline, view, style))
  @log.timed("show", () => ants.show(edit @screen))
  @log.timed("advance", () => {
    for _ in 0..30 { ants.advance(edit @screen) }
  })

  @log.note(@screen, pixel => pixel)
  @log.timed("hide", () => ants.hide(edit @screen))
}

// What follows every edit.
fn Editor.refresh(edit self, selection: Selection) {
  outline = @log.timed("outline", () => selection.outline())
  zoom = Zoom { screen: screen_height, photo: height }
  @march(outline, View { width: screen_width, height: screen_height, zoom }, "whole")
  if not @log.is_checked { return }
  for y in 0..height {
    @log.note(selection.row(y), run => run.end() * 256 + run.coverage())
  }

  for index in 0..outline.loop_count() {
    @log.note(outline.corners_of(index), corner => Int(corner.x) * height + corner.y)
  }
}

// Adds and subtracts twelve shapes in turn.
fn Editor.combine(edit self, take start: Selection, edit rng: random.Rng) -> Selection {
  var selection = start
  for i in 0..12 {
    (across, down) = (300.0 + 2700.0 * rng.float(), 300.0 + 2700.0 * rng.float())
    x = (F64(width) - across) * rng.float()
    corner = Point { x, y: (F64(height) - down) * rng.float() }
    opposite = Point { x: corner.x + across, y: corner.y + down }
    shape = @log.timed("shapes", () => {
      if i % 4 < 2 {
        Selection.ellipse(width, height, corner, opposite)
      } else {
        Selection.rectangle(width, height, corner, opposite)
      }
    })

    @log.timed("add and subtract", () => {
      selection = if i % 2 == 0 { selection.plus(shape) } else { selection.minus(shape) }
    })

    @refresh(selection)
  }

  selection
}

fn Editor.brighten(edit self, selection: Selection) {
  @log.timed("brighten 8 bits", () => {
    selection.adjust(edit @bytes, 3, (_, _, edit samples) => {
      for edit sample in samples { sample = sample.saturating_add(9) }
    })
  })

  inverse = @log.timed("invert", () => selection.inverted())
  @log.timed("brighten 16 bits", () => {
    inverse.adjust(edit @words, 3, (_, _, edit samples) => {
      for edit sample in samples { sample = sample.saturating_add(2300) }
    })
  })
}

// Centers the view on corners that are spread along the whole outline.
fn Editor.scroll(edit self, outline: Outline, places: Int, scale: Int) {
  var corner_count = 0
  for index in 0..outline.loop_count() { corner_count += outline.corners_of(index).size }
  var passed = 0, place = 0
  for index in 0..outline.loop_count() {
    corners = outline.corners_of(index)
    while place < places and corners.get(place * corner_count / places - passed) is some(corner) {
      view = View {
        width: screen_width,
        height: screen_height,
        zoom: Zoom { screen: scale, photo: 1 },
        left: scale * corner.x - screen_width / 2,
        top: scale * corner.y - screen_height / 2,
      }

      @march(outline, view, "{scale}00%")
      place += 1
    }

    passed += corners.size
  }
}

fn Editor.work(edit self, take start: Selection, edit rng: random.Rng) {
  @refresh(start)
  selection = @combine(start, edit rng)
  for radius in [2, 20, 200] {
    @refresh(@log.timed("grow by {radius}", () => selection.grown(radius)))
    @refresh(@log.timed("shrink by {radius}", () => selection.shrunk(radius)))
  }

  for radius in [2, 30, 300] {
    soft = @log.timed("feather by {radius}", () => selection.feathered(radius))
    @refresh(soft)
    @brighten(soft)
  }

  outline = @log.timed("outline", () => selection.outline())
  @scroll(outline, 20, 1)
  @scroll(outline, 10, 8)
  @log.note(@bytes, sample => sample)
  @log.note(@words, sample => sample)
}

fn main() {
  (mask, path) = (scenes.sky_mask(), scenes.shaky_path())
  var rng = random.new(3)
  var editor = Editor {
    bytes: List.filled(width * height * 3, 90),
    words: List.filled(width * height * 3, 9000),
    screen: List.filled_by(screen_width * screen_height, i => u32(i)),
    log: Record { is_checked: Env.args().size > 0 },
  }

  loops = Selection.from_mask(width, height, mask).outline().loop_count()
  for _ in 0..3 {
    sky = editor.log.timed("read the mask", () => Selection.from_mask(width, height, mask))
    editor.work(sky, edit rng)
  }

  editor.log.print("A sky with {loops.with_commas()} loops, three times:")
  for _ in 0..3 {
    lasso = editor.log.timed("lasso", () => Selection.lasso(width, height, path))
    editor.work(lasso, edit rng)
  }

  editor.log.print("A lasso of {path.size.with_commas()} points, three times:")
}
