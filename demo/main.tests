test "the sky is selected, and the sun and the hills aren't" {
  sky = select_sky(scenery.photo())
  expect sky.coverage_at(0, 0) == 255 and sky.coverage_at(1150, 280) < 8
  for x in 0..width by 50 {
    skyline = scenery.horizon(F64(x)).to_int() else panic("the horizon is on the photo")
    expect sky.coverage_at(x, skyline - 6) > 240 and sky.coverage_at(x, skyline + 6) == 0
  }

  // The only loops are the sky's and the sun's, apart from those in the tree's crown.
  crown =
    Selection.rectangle(width, height, Point { x: 95.0, y: 130.0 }, Point { x: 555.0, y: 470.0 })
  expect sky.plus(crown).outline().loop_count() == 2
}

test "the sky is selected between the leaves, and no leaf is" {
  photo = scenery.photo()
  sky = select_sky(photo)
  var leaves = 0, gaps = 0
  for x in 105..545 {
    is_leaf = photo.chunk(300 * width + x, 3)[2] < 100
    if is_leaf { expect sky.coverage_at(x, 300) == 0 }
    leaves += Int(is_leaf)
    gaps += Int(sky.coverage_at(x, 300) == 255)
  }

  expect leaves > 100 and gaps > 100
}

test "all of the sky in the crown is selected, even where leaves close it in" {
  photo = scenery.photo()
  sky = select_sky(photo)
  for y in 130..470 {
    for x in 95..555 {
      is_tree = photo.chunk(y * width + x, 3)[2] < 100
      expect sky.coverage_at(x, y) == if is_tree { 0 } else { 255 }
    }
  }
}

test "a BMP file has padded rows, from the bottom up" {
  expect scenery.bmp([1, 2, 3, 4, 5, 6], 1)[54..] == [6, 5, 4, 0, 3, 2, 1, 0]
}
