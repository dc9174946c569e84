import marquee { BadRadius, Selection }
import ./masks { Mask, Small, blotches }

test "a radius that would freeze the editor is refused" {
  selection = Selection.from_mask(2, 2, [255, 0, 0, 0])
  expect selection.grown(5_000) fails BadRadius { radius: 5_000, largest: 1_000 }
  expect selection.shrunk(5_000) fails BadRadius { radius: 5_000, largest: 1_000 }
  expect selection.feathered(65_535) fails BadRadius { radius: 65_535, largest: 5_000 }
}

test "a mistyped radius doesn't stop the program" {
  typed = each(-1, 65_535, 70_000, Int.max_value(), Int.min_value())
  expect_limits(Selection.from_mask(2, 2, [255, 0, 0, 0]), typed)
}

test "any number is taken or refused by its range alone" (
  width: Small,
  height: Small,
  radius: Int,
  seed: u32,
) {
  expect_limits(blotches(width, height, seed).selection(), radius)
}

fn expect_limits(selection: Selection, typed: Int) {
  if 0 <= typed <= 1_000 {
    expect selection.grown(typed) succeeds
    expect selection.shrunk(typed) succeeds
  } else {
    expect selection.grown(typed) fails BadRadius { radius: typed, largest: 1_000 }
    expect selection.shrunk(typed) fails BadRadius { radius: typed, largest: 1_000 }
  }

  if 0 <= typed <= 5_000 {
    expect selection.feathered(typed) succeeds
  } else {
    expect selection.feathered(typed) fails BadRadius { radius: typed, largest: 5_000 }
  }
}

// A row of 2,003 pixels, in which those within `reach` of the middle differ from the rest.
fn streak(reach: Int, inside: u8, outside: u8) -> Selection {
  Mask.of(2_003, 1, (x, _) => if (x - 1_001).abs() <= reach { inside } else { outside }).selection()
}

test "growing goes up to 1,000" {
  dot = streak(0, 200, 0)
  expect dot.grown(1_000) == streak(1_000, 200, 0)
  expect dot.grown(1_001) fails BadRadius { radius: 1_001, largest: 1_000 }
}

test "shrinking goes up to 1,000" {
  hole = streak(0, 200, 0).inverted()
  expect hole.shrunk(1_000) == streak(1_000, 55, 255)
  expect hole.shrunk(1_001) fails BadRadius { radius: 1_001, largest: 1_000 }
}

test "feathering goes up to 5,000" {
  corner = Selection.from_mask(2, 2, [255, 0, 0, 0])
  expect corner.feathered(5_000).to_mask() == [64, 64, 64, 64]
  expect corner.feathered(5_001) fails BadRadius { radius: 5_001, largest: 5_000 }
}

test "a radius of 0 changes nothing" {
  corner = Selection.from_mask(2, 2, [255, 0, 0, 0])
  expect corner.grown(0) == corner
  expect corner.shrunk(0) == corner
  expect corner.feathered(0) == corner
}

test "a bad radius is refused even where it would change nothing" {
  typed = each(1_001, 5_001)
  expect_limits(Selection.nothing(1, 1), typed)
  expect_limits(Selection.everything(1, 1), typed)
}

test "a refusal gives the editor both numbers" {
  expect "{BadRadius { radius: 70_000, largest: 5_000 }}"
    == "the radius must be from 0 to 5,000 pixels, but it's 70,000"
  expect "{BadRadius { radius: Int.min_value(), largest: 1_000 }}"
    == "the radius must be from 0 to 1,000 pixels, but it's -9,223,372,036,854,775,808"
}
