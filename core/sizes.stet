// Checks the sizes of the buffers that callers pass in.

// With more channels, the largest photo's samples couldn't be counted in an Int.
pub const max_channels = 32_767

pub type Channels = Int where 1 <= it <= max_channels

// A buffer didn't have the number of items that the call needs. Nothing has been changed.
pub data WrongSize { expected: Int, found: Int }

WrongSize is Shown {
  fn text(self) -> Text {
    "expected a buffer of {@expected} items, but it has {@found}"
  }
}

pub fn check_size(found: Int, expected: Int) fails WrongSize {
  claim fails == (found != expected)

  if found != expected { fail WrongSize { expected, found } }
}
