import marquee { DifferentPhotos, Selection }
import ./masks { Mask, Small, Wide, blotches }

test "selections combine pixel by pixel" (width: Wide, height: Small, seed: u32, other_seed: u32) {
  (a, b) = (blotches(width, height, seed), blotches(width, height, other_seed))
  sum = Mask.of(width, height, (x, y) => u8(min(Int(a.at(x, y)) + b.at(x, y), 255)))
  difference = Mask.of(width, height, (x, y) => u8(max(Int(a.at(x, y)) - b.at(x, y), 0)))
  weaker = Mask.of(width, height, (x, y) => min(a.at(x, y), b.at(x, y)))
  expect a.selection().plus(b.selection()) == sum.selection()
  expect a.selection().minus(b.selection()) == difference.selection()
  expect a.selection().intersection(b.selection()) == weaker.selection()
}

test "a soft edge leaves no seam and no ghost" (width: Small, height: Small, seed: u32) {
  selection = blotches(width, height, seed).selection()
  expect selection.plus(selection.inverted()) == Selection.everything(width, height)
  expect selection.minus(selection) == Selection.nothing(width, height)
}

test "selections of different photos aren't combined" {
  (width, height) = each((4, 2), (2, 3), (3, 4))
  (ours, theirs) = (Selection.everything(4, 3), Selection.everything(width, height))
  expect ours.plus(theirs) fails DifferentPhotos { first: (4, 3), .. }
  expect ours.minus(theirs) fails DifferentPhotos { .. }
  expect ours.intersection(theirs) fails DifferentPhotos { .. }
}

test "a refusal tells the editor both sizes" {
  var refusal = ""
  _ = Selection.everything(2, 2).plus(Selection.everything(3, 2)) catch bad { refusal = "{bad}" }
  expect refusal == "can't combine a selection of 2x2 with one of 3x2"
}
