test "the sky is selected, and the sun and the hills aren't" {
  sky = select_sky()
  expect sky.coverage_at(0, 0) == 255 and sky.coverage_at(1150, 280) < 8
  for x in 0..width by 50 {
    skyline = horizon(F64(x)).to_int() else panic("the horizon is on the photo")
    expect sky.coverage_at(x, skyline - 6) > 240 and sky.coverage_at(x, skyline + 6) == 0
  }

  expect sky.outline().loop_count() == 2
}

test "a BMP file has padded rows, from the bottom up" {
  expect scenery.bmp([1, 2, 3, 4, 5, 6], 1)[54..] == [6, 5, 4, 0, 3, 2, 1, 0]
}
