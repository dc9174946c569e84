import marquee { BadRadius, Selection }
import ./masks { Small, blotches }

test "a radius that would freeze the editor is refused" {
  selection = Selection.from_mask(2, 2, [255, 0, 0, 0])
  expect selection.grown(5_000) fails BadRadius { radius: 5_000, largest: 1_000 }
  expect selection.shrunk(5_000) fails BadRadius { radius: 5_000, largest: 1_000 }
  expect selection.feathered(65_535) fails BadRadius { radius: 65_535, largest: 5_000 }
}

test "a mistyped radius doesn't stop the program" {
  expect_limits(Selection.from_mask(2, 2, [255, 0, 0, 0]), each(-1, 70_000))
}

test "any number is taken or refused by its range alone" (
  width: Small,
  height: Small,
  radius: Int,
  seed: u32,
) {
  expect_limits(blotches(width, height, seed).selection(), radius)
}

fn expect_limits(selection: Selection, typed: Int) {
  if 0 <= typed <= 1_000 {
    expect selection.grown(typed) succeeds
    expect selection.shrunk(typed) succeeds
  } else {
    expect selection.grown(typed) fails BadRadius { radius: typed, largest: 1_000 }
    expect selection.shrunk(typed) fails BadRadius { radius: typed, largest: 1_000 }
  }

  if 0 <= typed <= 5_000 {
    expect selection.feathered(typed) succeeds
  } else {
    expect selection.feathered(typed) fails BadRadius { radius: typed, largest: 5_000 }
  }
}
