import marquee {
  BadChannels, BadClick, BadSoftness, BadTolerance, Click, DifferentPhotos, Measurable, Selection,
  TooFaint, TooManyClicks, WrongSize,
}
import random
import ./masks { Mask, Medium, Small, blotches }
import ./plain_colors {
  Pick, plain_wand, some_click, some_f32_pick, some_inexact_u8_pick, some_u16_pick, some_u8_pick,
}

fn at(x: Int, y: Int) -> Click { Click { x, y } }

test "a match falls off over the softness" {
  pick = Pick<u8> {
    width: 8,
    photo: [100, 110, 111, 120, 100, 129, 130, 100],
    tolerance: 10.0,
    softness: 20.0,
  }

  expect pick.range().to_mask() == [255, 255, 242, 128, 255, 13, 0, 255]
  expect pick.wand().to_mask() == [255, 255, 242, 128, 128, 13, 0, 0]

  // The wand's selection is an ordinary one.
  outline = pick.wand().outline()
  expect outline.loop_count() == 1
  expect outline.corners_of(0).map(corner => (Int(corner.x), Int(corner.y))).sorted()
    == [(0, 0), (0, 1), (5, 0), (5, 1)]
  var photo = copy pick.photo
  pick.wand().adjust(edit photo, 1, (_, _, edit samples) => samples.fill(0))
  expect photo == [0, 0, 6, 60, 50, 122, 130, 100]

  hard = Pick { ..pick, softness: 0.0 }
  expect hard.range().to_mask() == [255, 255, 0, 0, 255, 0, 0, 255]
  expect hard.wand().to_mask() == [255, 255, 0, 0, 0, 0, 0, 0]
}

fn checkers() -> Pick<u8> { Pick { width: 2, height: 2, photo: [9, 200, 200, 9] } }

test "the wand doesn't cross a corner" {
  expect checkers().range().to_mask() == [255, 0, 0, 255]
  expect checkers().wand().to_mask() == [255, 0, 0, 0]

  both = Pick { ..checkers(), clicks: [at(0, 0), at(1, 1)] }
  expect both.wand().to_mask() == [255, 0, 0, 255]
}

test "with no clicks, nothing is selected" {
  pick = Pick { ..checkers(), clicks: [], tolerance: each(0.0, F64.max_value()) }
  expect pick.range() == Selection.nothing(2, 2)
  expect pick.wand() == Selection.nothing(2, 2)
}

fn two_ways() -> Pick<u8> {
  Pick {
    width: 3,
    height: 2,
    photo: [100, 125, 100, 100, 115, 100],
    tolerance: 10.0,
    softness: 20.0,
  }
}

test "the wand takes a longer way if it's stronger" {
  expect two_ways().range().to_mask() == [255, 64, 255, 255, 191, 255]
  expect two_ways().wand().to_mask() == [255, 64, 191, 255, 191, 191]
}

test "staying within a selection" {
  pick = Pick { ..two_ways(), within: Selection.from_mask(3, 2, [255, 255, 255, 200, 0, 255]) }
  expect pick.range().to_mask() == [255, 64, 255, 200, 0, 255]
  expect pick.wand().to_mask() == [255, 64, 64, 200, 0, 64]

  outside = Pick { ..pick, clicks: [at(1, 1)] }
  expect outside.range().to_mask() == [191, 255, 191, 191, 0, 191]
  expect outside.wand() == Selection.nothing(3, 2)

  faint = Pick { ..pick, within: Selection.from_mask(3, 2, [100, 255, 255, 255, 255, 255]) }
  expect faint.wand().to_mask() == [100, 64, 100, 100, 100, 100]
  expect faint.wand().outline() fails TooFaint { strongest: 100 }
}

test "alpha can be left out" {
  all = Pick<u16> {
    width: 4,
    photo: [
      1000, 2000, 3000, 65535, 1300, 1600, 3100, 0, 9000, 9000, 9000, 65535, 1000, 9000, 3000,
      65535,
    ],
    channels: 4,
    clicks: [at(0, 0), at(2, 0)],
    tolerance: 100.0,
    softness: 400.0,
  }

  expect all.range().to_mask() == [255, 0, 255, 0]
  expect all.wand() == all.range()

  three = Pick { ..all, compared: 3 }
  expect three.range().to_mask() == [255, 64, 255, 0]
  expect three.wand() == three.range()
}

test "a NaN or an infinity matches nothing" {
  pick = Pick<F32> {
    width: 5,
    photo: [0.5, 0.875, F32.nan(), 0.5, F32.infinity()],
    tolerance: 0.25,
    softness: 0.5,
  }

  expect pick.range().to_mask() == [255, 191, 0, 255, 0]
  expect pick.wand().to_mask() == [255, 191, 0, 0, 0]

  widest = Pick { ..pick, tolerance: F64.max_value(), softness: F64.max_value() }
  expect widest.range().to_mask() == [255, 255, 0, 255, 0]

  colorless = Pick { ..each(pick, widest), clicks: [at(4, 0)] }
  expect colorless.range() == Selection.nothing(5, 1)
  expect colorless.wand() == Selection.nothing(5, 1)
}

test "a float that's just past the tolerance isn't rounded into it" {
  pick = Pick<F32> { width: 4, photo: [0.25, 1e-30, 0.0, -1e-30], tolerance: 0.25 }
  expect pick.range().to_mask() == [255, 255, 255, 0]
}

type Tool = range | wand

fn Tool.select(self, pick: Pick<u8>) -> Selection {
  match self {
    :range => pick.range()
    :wand => pick.wand()
  }
}

fn Tool.refusal(self, pick: Pick<u8>) -> Text {
  _ = @select(pick) catch e { return "{e}" }
  "taken"
}

test "bad clicks, settings and sizes are refused" {
  (tool, good) = (each(Tool.all), Pick { ..checkers(), ignore_grain: each(false, true) })
  expect tool.select(Pick { ..good, clicks: [at(2, 0)] }) fails BadClick {
    click: Click { x: 2, y: 0 },
    width: 2,
    height: 2,
  }

  expect tool.select(Pick { ..good, clicks: [at(0, 0), at(0, -1)] }) fails BadClick {
    click: Click { x: 0, y: -1 },
    ..,
  }

  expect tool.select(Pick { ..good, clicks: [at(0, Int.max_value())] }) fails BadClick { .. }
  expect tool.select(Pick { ..good, clicks: List.filled(65, at(0, 0)) }) fails TooManyClicks {
    count: 65,
    most: 64,
  }

  expect tool.select(Pick { ..good, tolerance: -1.0 }) fails BadTolerance { .. }
  expect tool.select(Pick { ..good, tolerance: -1.0, clicks: [] }) fails BadTolerance { .. }
  expect tool.select(Pick { ..good, softness: -0.5 }) fails BadSoftness { .. }
  for bad in [F64.nan(), F64.infinity()] {
    expect tool.select(Pick { ..good, tolerance: bad }) fails BadTolerance { .. }
    expect tool.select(Pick { ..good, softness: bad }) fails BadSoftness { .. }
  }

  expect tool.select(Pick { ..good, compared: 0 }) fails BadChannels { compared: 0, channels: 1 }
  expect tool.select(Pick { ..good, compared: 2 }) fails BadChannels { compared: 2, channels: 1 }
  expect tool.select(Pick { ..good, photo: [9, 200, 200] }) fails WrongSize {
    expected: 4,
    found: 3,
  }

  expect tool.select(Pick { ..good, within: Selection.everything(3, 2) }) fails DifferentPhotos {
    first: (2, 2),
    second: (3, 2),
  }
}

test "several mistakes are reported one at a time, in a fixed order" {
  tool = each(Tool.all)
  var pick = Pick<u8> {
    width: 2,
    height: 2,
    photo: [9, 9, 9],
    clicks: List.filled(65, at(2, 0)),
    tolerance: -1.0,
    softness: -1.0,
    compared: 2,
    within: Selection.everything(3, 2),
    ignore_grain: each(false, true),
  }

  expect tool.select(pick) fails TooManyClicks { .. }
  pick.clicks = [at(2, 0)]
  expect tool.select(pick) fails BadClick { .. }
  pick.clicks = [at(0, 0)]
  expect tool.select(pick) fails BadTolerance { .. }
  pick.tolerance = 0.0
  expect tool.select(pick) fails BadSoftness { .. }
  pick.softness = 0.0
  expect tool.select(pick) fails BadChannels { .. }
  pick.compared = 1
  expect tool.select(pick) fails WrongSize { .. }
  pick.photo.push(9)
  expect tool.select(pick) fails DifferentPhotos { .. }
  pick.within = Selection.everything(2, 2)
  expect tool.select(pick) == Selection.everything(2, 2)
}

test "64 clicks are taken, and so is a tolerance beyond any sample" {
  many = Pick { ..checkers(), clicks: List.filled(64, at(0, 0)) }
  expect many.range() == checkers().range()
  expect many.wand() == checkers().wand()

  wide = Pick { ..checkers(), tolerance: 1_000.0 }
  expect wide.range() == Selection.everything(2, 2)
  expect wide.wand() == Selection.everything(2, 2)
}

test "a refusal tells the editor what was wrong" {
  tool = each(Tool.all)
  expect "{BadClick { click: at(0, -1), width: 12_000, height: 8_000 }}"
    == "the click at (0, -1) is off the photo, which is 12,000 by 8,000 pixels"
  expect "{TooManyClicks { count: 65, most: 64 }}"
    == "there can be up to 64 clicks, but there are 65"
  expect tool.refusal(Pick { ..checkers(), tolerance: -1.5 })
    == "the tolerance must be a finite number, 0 or more, but it's -1.5"
  expect tool.refusal(Pick { ..checkers(), softness: F64.nan() })
    == "the softness must be a finite number, 0 or more, but it's NaN"
  expect "{BadChannels { compared: 4, channels: 3 }}"
    == "the number of channels to compare must be from 1 to 3, but it's 4"
}

test "the color range of bytes is the plain one" (width: Small, height: Small, seed: u32) {
  pick = some_u8_pick(width, height, seed)
  expect pick.range() == pick.plain_range(sample => F64(sample)).selection()
}

test "the color range of words is the plain one" (width: Small, height: Small, seed: u32) {
  pick = some_u16_pick(width, height, seed)
  expect pick.range() == pick.plain_range(sample => F64(sample)).selection()
}

test "the color range of floats is the plain one" (width: Small, height: Small, seed: u32) {
  pick = some_f32_pick(width, height, seed)
  expect pick.range() == pick.plain_range(sample => F64(sample)).selection()
}

test "the wand gives each pixel its best path" (width: Medium, height: Small, seed: u32) {
  pick = some_u8_pick(width, height, seed)
  matches = Mask { width, height, pixels: pick.range().to_mask() }
  expect pick.wand() == plain_wand(matches, pick.clicks).selection()
}

test "on a flat photo, the wand only follows the selection that it's within" (
  width: Medium,
  height: Medium,
  seed: u32,
) {
  var rng = random.new(~seed)
  (limit, clicks) =
    (blotches(width, height, seed), List.filled_by(2, _ => some_click(width, height, edit rng)))
  pick = Pick<u8> {
    width,
    height,
    photo: List.filled(width * height, 7),
    clicks,
    within: limit.selection(),
  }

  expect pick.range() == limit.selection()
  expect pick.wand() == plain_wand(limit, clicks).selection()
}

test "more tolerance or another click never weakens a pixel" (
  width: Small,
  height: Small,
  seed: u32,
) {
  expect_never_weaker(some_inexact_u8_pick(width, height, seed), seed)
  expect_never_weaker(some_f32_pick(width, height, seed), seed)
}

test "more tolerance or another click never weakens a median" (
  width: Small,
  height: Small,
  seed: u32,
) {
  bytes = some_inexact_u8_pick(width, height, seed)
  floats = some_f32_pick(width, height, seed)
  expect_never_weaker(Pick { ..bytes, ignore_grain: true }, seed)
  expect_never_weaker(Pick { ..floats, ignore_grain: true }, seed)
}

fn expect_never_weaker<S: Measurable>(pick: Pick<S>, seed: u32) {
  var rng = random.new(~seed)
  for wider in [
    Pick { ..pick, tolerance: pick.tolerance.nextafter(F64.infinity()) },
    Pick { ..pick, tolerance: pick.tolerance + 5.0 * rng.float() },
    Pick { ..pick, clicks: pick.clicks + [some_click(pick.width, pick.height, edit rng)] },
  ] {
    expect pick.range().minus(wider.range()).strongest() == 0
    expect pick.wand().minus(wider.wand()).strongest() == 0
  }
}

test "the order of the clicks and their repeats don't matter" (
  width: Small,
  height: Small,
  seed: u32,
) {
  pick = some_u8_pick(width, height, seed)
  again = Pick { ..pick, clicks: pick.clicks.reversed() + pick.clicks }
  expect again.range() == pick.range()
  expect again.wand() == pick.wand()
}
