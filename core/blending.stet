// Mixes an adjustment into a row of a photo, as strongly as each pixel is selected.
import ./runs { Coverage, Row, Run, full }

// The value of one channel of a pixel.
pub trait Sample: Plain {
  // The value that's `coverage` 255ths of the way from this one to `adjusted`.
  toward(self, adjusted: Self, coverage: Coverage) -> Self uses nothing
}

pub u8 is Sample {
  fn toward(self, adjusted: u8, coverage: Coverage) -> u8 { u8(mix(self, adjusted, coverage)) }
}

pub u16 is Sample {
  fn toward(self, adjusted: u16, coverage: Coverage) -> u16 { u16(mix(self, adjusted, coverage)) }
}

pub F32 is Sample {
  fn toward(self, adjusted: F32, coverage: Coverage) -> F32 {
    self + (adjusted - self) * (F32(coverage) / 255.0)
  }
}

inline fn mix(original: u16, adjusted: u16, coverage: Coverage) -> u32 {
  (u32(original) * u32(full - coverage) + u32(adjusted) * u32(coverage) + 127) / 255
}

// Gives `change` a copy of each stretch of selected pixels, with its first column, and mixes the
// result back in. It never sees the photo itself, so it can't reach a pixel that isn't selected.
pub fn adjust_row<S: Sample>(
  row: Row,
  edit samples: [S],
  channels: Size,
  change: pure fn(Int, edit [S]),
) {
  require samples.size == row.width() * channels
  claim every i in 0..samples.size {
    if row.coverage_at(i / channels) == 0 { identical(samples[i], (old samples)[i]) }
  }

  var adjusted = List<S>(), first: Size = 0
  while first < row.runs.size {
    var end = first
    while end < row.runs.size and row.runs[end].coverage() != 0 {
      invariant every k in first..end { row.runs[k].coverage() != 0 }

      end += 1
    }

    if end > first {
      (left, right) = (row.start_of(first), row.start_of(end))
      edit stretch = samples[left * channels..right * channels]
      adjusted.clear()
      adjusted.extend(stretch)
      change(left, edit adjusted)
      mix_runs(row.runs[first..end], left, edit stretch, adjusted, channels)
    }

    first = end + 1
  }
}

// The samples start at column `left`, as the first of the runs does.
fn mix_runs<S: Sample>(
  selected: [Run],
  left: Size,
  edit samples: [S],
  adjusted: [S],
  channels: Size,
) {
  require adjusted.size == samples.size

  var start: Size = 0
  for run in selected {
    end = (run.end() - left) * channels
    if run.coverage() == full {
      samples[start..end].copy_from(adjusted[start..end])
    } else {
      for i, edit sample in samples[start..end] {
        sample = sample.toward(adjusted[start + i], run.coverage())
      }
    }

    start = end
  }
}
