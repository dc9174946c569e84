// Checks the clicks and the settings that select by color.
import ./runs { Side }
import ./sizes { Channels }

pub const max_clicks = 64

// The column and the row of one pixel.
pub data Click { x: Int, y: Int }

pub data BadClick { click: Click, width: Side, height: Side }

BadClick is Shown {
  fn text(self) -> Text {
    size = "{@width.with_commas()} by {@height.with_commas()} pixels"
    "the click at ({@click.x}, {@click.y}) is off the photo, which is {size}"
  }
}

pub data TooManyClicks { count: Int, most: Int }

TooManyClicks is Shown {
  fn text(self) -> Text {
    "there can be up to {@most} clicks, but there are {@count.with_commas()}"
  }
}

pub data BadTolerance { tolerance: F64 }

BadTolerance is Shown {
  fn text(self) -> Text {
    "the tolerance must be a finite number, 0 or more, but it's {@tolerance}"
  }
}

pub data BadSoftness { softness: F64 }

BadSoftness is Shown {
  fn text(self) -> Text {
    "the softness must be a finite number, 0 or more, but it's {@softness}"
  }
}

pub data BadChannels { compared: Int, channels: Channels }

BadChannels is Shown {
  fn text(self) -> Text {
    "the number of channels to compare must be from 1 to {@channels}, but it's {@compared}"
  }
}

pub fn check_clicks(clicks: [Click], width: Side, height: Side) fails TooManyClicks | BadClick {
  if clicks.size > max_clicks { fail TooManyClicks { count: clicks.size, most: max_clicks } }
  for click in clicks {
    if not (0 <= click.x < width and 0 <= click.y < height) {
      fail BadClick { click, width, height }
    }
  }
}

pub fn check_settings(tolerance: F64, softness: F64, compared: Int, channels: Channels)
    fails BadTolerance | BadSoftness | BadChannels {
  if not tolerance.is_finite() or tolerance < 0.0 { fail BadTolerance { tolerance } }
  if not softness.is_finite() or softness < 0.0 { fail BadSoftness { softness } }
  if compared < 1 or compared > channels { fail BadChannels { compared, channels } }
}
