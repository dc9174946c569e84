import marquee { Selection }

fn is_refused<E>(call: fn() -> Selection fails E) -> Bool {
  _ = call() catch _ { return true }
  false
}

test "a radius that would freeze the editor is refused" {
  selection = Selection.from_mask(2, 2, [255, 0, 0, 0])
  expect is_refused(() => selection.grown(5_000))
  expect is_refused(() => selection.shrunk(5_000))
  expect is_refused(() => selection.feathered(65_535))
}

test "a mistyped radius doesn't stop the program" {
  radius = each("-1", "70000").to_int() else panic("it's a number")
  selection = Selection.from_mask(2, 2, [255, 0, 0, 0])
  expect is_refused(() => selection.grown(radius))
  expect is_refused(() => selection.shrunk(radius))
  expect is_refused(() => selection.feathered(radius))
}
