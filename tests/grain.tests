import marquee { BadClick, Click, Measurable, Selection }
import ./masks { Mask, Small }
import ./plain_colors {
  Pick, plain_wand_ignoring_grain, some_f32_pick, some_u16_pick, some_u8_pick,
}

fn speck() -> Pick<u8> {
  Pick {
    width: 3,
    height: 3,
    photo: [100, 100, 100, 100, 250, 100, 100, 100, 100],
    tolerance: 10.0,
    softness: 20.0,
    ignore_grain: true,
  }
}

test "a speck leaves no pinhole" {
  selection = each(speck().range(), speck().wand())
  expect selection == Selection.everything(3, 3)
  expect selection.outline().loop_count() == 1
}

test "grain is only ignored if that's asked for" {
  off = Pick { ..speck(), ignore_grain: false }
  selection = each(
    off.range(),
    off.wand(),
    Selection.color_range(3, 3, off.photo, 1, off.clicks, 10.0, 20.0),
    Selection.wand(3, 3, off.photo, 1, off.clicks, 10.0, 20.0),
  )
  expect selection.to_mask() == [255, 255, 255, 255, 0, 255, 255, 255, 255]
  expect selection.outline().loop_count() == 2
}

test "clicking a lone speck selects nothing" {
  pick = Pick { ..speck(), clicks: [Click { x: 1, y: 1 }] }
  expect pick.range() == Selection.nothing(3, 3)
  expect pick.wand() == Selection.nothing(3, 3)

  off = Pick { ..pick, ignore_grain: false }
  expect off.range().to_mask() == [0, 0, 0, 0, 255, 0, 0, 0, 0]
  expect off.wand() == off.range()
}

test "a click off the photo is refused either way" {
  pick = Pick { ..speck(), clicks: [Click { x: 3, y: 0 }], ignore_grain: each(false, true) }
  expect pick.range() fails BadClick { click: Click { x: 3, y: 0 }, width: 3, height: 3 }
  expect pick.wand() fails BadClick { click: Click { x: 3, y: 0 }, width: 3, height: 3 }
}

test "a row and a column have the same medians" {
  (width, height) = each((8, 1), (1, 8))
  pick = Pick { ..speck(), width, height, photo: [100, 110, 111, 120, 100, 129, 130, 100] }
  expect pick.range().to_mask() == [255, 255, 242, 242, 128, 13, 13, 255]
  expect pick.wand().to_mask() == [255, 255, 242, 242, 128, 13, 13, 13]
}

test "beyond the frame, the nearest pixel stands in" {
  pick = Pick { ..speck(), photo: [100, 120, 130, 115, 129, 111, 125, 100, 130] }
  off = Pick { ..pick, ignore_grain: false }
  expect off.range().to_mask() == [255, 128, 0, 191, 13, 242, 64, 255, 0]
  expect pick.range().to_mask() == [191, 128, 13, 191, 128, 13, 64, 64, 13]
  expect pick.wand() == pick.range()
}

test "the wand crosses a thin twig, and stops at a thick one" {
  row: List<u8> = [100, 100, 0, 100, 100, 0, 0, 100]
  pick = Pick { width: 8, height: 2, photo: row + row, ignore_grain: true }
  y = each(0, 1)
  expect pick.range().to_mask().chunk(y, 8) == [255, 255, 255, 255, 255, 0, 0, 255]
  expect pick.wand().to_mask().chunk(y, 8) == [255, 255, 255, 255, 255, 0, 0, 0]
}

test "a NaN or an infinity counts as 0, and then gets its median" {
  pick = Pick<F32> {
    width: 5,
    photo: [0.5, F32.nan(), 0.5, 0.5, F32.infinity()],
    tolerance: 0.25,
    softness: 0.5,
    ignore_grain: true,
  }

  expect pick.range().to_mask() == [255, 255, 255, 255, 0]
  expect pick.wand() == pick.range()
}

test "the median is of the matches, and not of each channel" {
  pick = Pick<u16> {
    width: 4,
    photo: [
      1000, 2000, 3000, 65535, 1300, 1600, 3100, 0, 9000, 9000, 9000, 65535, 1000, 9000, 3000,
      65535,
    ],
    channels: 4,
    clicks: [Click { x: 0, y: 0 }, Click { x: 2, y: 0 }],
    tolerance: 100.0,
    softness: 400.0,
    compared: 3,
    ignore_grain: true,
  }

  expect pick.range().to_mask() == [255, 255, 64, 0]
  expect pick.wand() == pick.range()
}

test "a thin gap in the selection to stay within isn't taken for grain" {
  within = Selection.from_mask(5, 1, [255, 255, 0, 255, 255])
  pick = Pick<u8> { width: 5, photo: [7, 7, 7, 7, 7], within, ignore_grain: true }
  expect pick.range() == within
  expect pick.wand().to_mask() == [255, 255, 0, 0, 0]
}

test "neighbors outside the selection to stay within still count" {
  within = Selection.from_mask(3, 3, [0, 0, 0, 0, 200, 0, 0, 0, 0])
  expect Pick { ..speck(), within }.range() == within
}

fn gray(photo: Mask, click: Click) -> Pick<u8> {
  Pick { ..speck(), width: photo.width, height: photo.height, photo: photo.pixels, clicks: [click] }
}

test "a click beside grain doesn't weaken the whole sky" {
  grain = [(49, 49), (50, 49), (51, 49), (49, 50), (51, 50)]
  photo = Mask.of(100, 100, (x, y) => if grain.has((x, y)) { 120 } else { 100 })
  sky = gray(photo, Click { x: 50, y: 50 }).wand()
  expect sky.coverage_at(0, 0) == 255
  expect sky
    == Mask.of(100, 100, (x, y) => if x == 50 and 49 <= y <= 50 { 128 } else { 255 }).selection()
}

test "a click on a square's corner selects all but its corners" {
  photo = Mask.of(100, 100, (x, y) => if 20 <= x <= 79 and 20 <= y <= 79 { 200 } else { 0 })
  square = gray(photo, Click { x: 20, y: 20 }).wand()
  expect square.to_mask().count(coverage => coverage == 255) == 3_596
  expected = Mask.of(100, 100, (x, y) => {
    is_corner = (x == 20 or x == 79) and (y == 20 or y == 79)
    if photo.at(x, y) == 200 and not is_corner { 255 } else { 0 }
  })

  expect square == expected.selection()
}

test "the wand passes through a sliver, as far as the selection to stay within lets it" {
  wall: List<u8> = [100, 100, 0, 0, 0, 100, 100]
  pick = Pick { ..speck(), width: 7, photo: wall + [100, 100, 100, 115, 100, 100, 100] + wall }
  within = Mask.of(7, 3, (x, _) => if x == 3 { 40 } else { 255 }).selection()
  y = each(0..3)
  expect pick.range().to_mask().chunk(y, 7) == [255, 255, 191, 0, 191, 255, 255]
  expect pick.wand().to_mask().chunk(y, 7) == [255, 255, 191, 0, 191, 191, 191]
  expect Pick { ..pick, within }.wand().to_mask().chunk(y, 7) == [255, 255, 191, 0, 40, 40, 40]
}

test "both calls give what the plain ones do" (width: Small, height: Small, seed: u32) {
  expect_plain(some_u8_pick(width, height, seed))
  expect_plain(some_u16_pick(width, height, seed))
  expect_plain(some_f32_pick(width, height, seed))
}

fn expect_plain<S: Measurable>(off: Pick<S>) {
  pick = Pick { ..off, ignore_grain: true }
  matches = off.plain_range(sample => F64(sample.level()))
  medians = pick.plain_range(sample => F64(sample.level()))
  expect pick.range() == medians.selection()
  expect pick.wand() == plain_wand_ignoring_grain(matches, medians, pick.clicks).selection()
}

test "ignoring grain costs the wand no more than it costs the range" (
  width: Small,
  height: Small,
  seed: u32,
) {
  expect_no_loss(some_u8_pick(width, height, seed))
  expect_no_loss(some_f32_pick(width, height, seed))
}

fn expect_no_loss<S: Measurable>(off: Pick<S>) {
  pick = Pick { ..off, ignore_grain: true }
  expect pick.wand().minus(pick.range()).strongest() == 0
  expect pick.range().intersection(off.wand()).minus(pick.wand()).strongest() == 0
}

test "an odd pixel is matched just as the color around it is" (seed: u32) {
  off = some_f32_pick(5, 5, seed)
  var photo = copy off.photo
  for at in [7, 8, 11, 13, 16, 17, 18] {
    photo.chunk(at, off.channels).copy_from(off.photo.chunk(6, off.channels))
  }

  around = Pick { ..off, photo, within: none }.range().coverage_at(1, 1)
  limit = off.within?.coverage_at(2, 2) else 255
  expect Pick { ..off, photo, ignore_grain: true }.range().coverage_at(2, 2) == min(around, limit)
}
