import marquee { Selection, WrongSize }
import ./masks { Small, Wide, blotches }

test "a mask reads back as it was given" (width: Wide, height: Small, seed: u32) {
  mask = blotches(width, height, seed)
  selection = mask.selection()
  expect selection.to_mask() == mask.pixels
  for y, row in mask.rows() { expect selection.row(y) == row.runs }
  for y in -1..=height {
    for x in -1..=width { expect selection.coverage_at(x, y) == mask.at(x, y) }
  }
}

test "a row has one run for each stretch of equal coverage" {
  selection = Selection.from_mask(6, 1, [0, 0, 90, 255, 255, 0])
  expect selection.row(0).map(run => (run.end(), run.coverage()))
    == [(2, 0), (3, 90), (5, 255), (6, 0)]
}

test "a mask of the wrong size is refused" {
  expect Selection.from_mask(2, 2, [1, 2, 3]) fails WrongSize { expected: 4, found: 3 }
  expect "{WrongSize { expected: 4, found: 3 }}" == "expected a buffer of 4 items, but it has 3"
}

test "inverting flips each pixel, and twice restores it" (width: Wide, height: Small, seed: u32) {
  mask = blotches(width, height, seed)
  selection = mask.selection()
  expect selection.inverted().to_mask() == mask.pixels.map(coverage => 255 - coverage)
  expect selection.inverted().inverted() == selection
}

test "the widest photo fits in a run" {
  widest = 16_777_215
  everything = Selection.nothing(widest, 2).inverted()
  expect everything == Selection.everything(widest, 2)
  expect everything.coverage_at(widest - 1, 1) == 255 and everything.coverage_at(widest, 1) == 0
}
