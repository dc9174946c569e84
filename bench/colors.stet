// Times the color range or the wand on one photo of 12,000 by 8,000 pixels. It makes one call, so
// that the program's peak memory is that call's and the photo's.
import marquee { Click, Measurable, Selection }
import random
import ./scenes { height, width }

type Call { is_wand: Bool, ignore_grain: Bool }

fn time<S: Measurable>(call: Call, photo: [S], clicks: [Click], tolerance: F64, softness: F64) {
  (channels, start) = (photo.size / (width * height), Clock.monotonic())
  selection = if call.is_wand {
    Selection.wand(
      width,
      height,
      photo,
      channels,
      clicks,
      tolerance,
      softness,
      ignore_grain: call.ignore_grain,
    )
  } else {
    Selection.color_range(
      width,
      height,
      photo,
      channels,
      clicks,
      tolerance,
      softness,
      ignore_grain: call.ignore_grain,
    )
  }

  took = Clock.monotonic() - start
  runs = List.filled_by(height, y => selection.row(y).size).sum()
  Console.print("{took.ms()} ms, for {runs.with_commas()} runs")
}

// Red, green and blue, for a graded sky behind trees, with a grain of up to 8 either way.
fn sky<S: Measurable>(sample: fn(u8) -> S) -> List<S> {
  var photo = List<S>(), rng = random.new(1)
  photo.reserve_exact(width * height * 3)
  for at, share in scenes.sky_mask() {
    for (top, rise, leaf) in [(90, 110, 40), (140, 80, 80), (220, 20, 30)] {
      clear = top + rise * (at / width) / 5_000
      photo.push(sample(u8(leaf + (clear - leaf) * share / 255 + rng.between(-8, 8))))
    }
  }

  photo
}

fn noise() -> List<u8> {
  var rng = random.new(1)
  List.filled_by(width * height * 3, _ => u8(rng.below(256)))
}

// One path, a pixel wide, that goes down and up every other column.
fn maze() -> List<u8> {
  List.filled_by(width * height, at => {
    (x, y) = (at % width, at / width)
    if x % 2 == 0 or y == (if x % 4 == 1 { height - 1 } else { 0 }) { u8(0) } else { 255 }
  })
}

// Every third row matches fully, so all of the pixels between those wait for the wand at once.
fn comb() -> List<u8> {
  var rng = random.new(1)
  List.filled_by(width * height, at => {
    if at % width == 0 or at / width % 3 == 0 { u8(0) } else { u8(rng.between(1, 254)) }
  })
}

// The first 64 pixels have different colors. With a softness of 510, each of the rest has a match
// that ends in just a half, which an F32 distance can't settle.
fn halves() -> List<F32> {
  var rng = random.new(1)
  List.filled_by(
    width * height * 3,
    i => F32(if i < 64 * 3 { -(i / 3) } else { 1 + 2 * rng.below(255) }),
  )
}

fn main() -> u8 {
  args = Env.args().map(arg => "{arg}")
  ignore_grain = args.last() == "ignore-grain"
  [tool, picture] = args[..args.size - Int(ignore_grain)] else return usage()
  if tool != "range" and tool != "wand" { return usage() }
  call = Call { is_wand: tool == "wand", ignore_grain }
  five = List.filled_by(5, i => Click { x: 1_000 + 2_400 * i, y: 400 + 800 * i })
  most = List.filled_by(64, x => Click { x, y: 0 })
  match picture {
    "sky" => time(call, sky(byte => byte), five, 12.0, 30.0)
    "sky-u16" => time(call, sky(byte => u16(byte) * 257), five, 12.0 * 257.0, 30.0 * 257.0)
    "sky-f32" => time(call, sky(byte => F32(byte) / 255.0), five, 12.0 / 255.0, 30.0 / 255.0)
    "soft-sky" => time(call, sky(byte => byte), five, 0.0, 60.0)
    "noise" => time(call, noise(), most, 0.0, 120.0)
    "maze" => time(call, maze(), most[..1], 0.0, 0.0)
    "comb" => time(call, comb(), most[..1], 0.0, 255.0)
    "halves" => time(call, halves(), most, 0.0, 510.0)
    else => return usage()
  }

  0
}

fn usage() -> u8 {
  Log.line("usage: colors range|wand PICTURE [ignore-grain]")
  Log.line("pictures: sky sky-u16 sky-f32 soft-sky noise maze comb halves")
  2
}
