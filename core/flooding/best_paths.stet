// Says what a pixel's best path is, and why a flood finds it. None of this is compiled.
part of flooding

// Pixels off the photo have no coverage.
pub spec fn Grid.at(self, x: Int, y: Int) -> Int {
  if 0 <= x < @width and 0 <= y < @height { @mask[y * @width + x] } else { 0 }
}

pub spec data Path { pixels: List<Click> }

// Whether it goes from a click to (x, y), between pixels that share a side.
pub spec fn Path.leads(self, clicks: [Click], x: Int, y: Int) -> Bool {
  @pixels.size > 0
    and clicks.has(@pixels[0])
    and @pixels[@pixels.size - 1].x == x
    and @pixels[@pixels.size - 1].y == y
    and every i in 1..@pixels.size {
      share_a_side(@pixels[i - 1].x, @pixels[i - 1].y, @pixels[i].x, @pixels[i].y)
    }
}

pub spec fn share_a_side(x: Int, y: Int, u: Int, v: Int) -> Bool {
  (x - u).abs() + (y - v).abs() == 1
}

// Whether some path from a click to (x, y) has no match that's weaker than `strength`.
pub spec fn Grid.has_path(self, clicks: [Click], x: Int, y: Int, strength: Int) -> Bool {
  opaque
  any path: Path { @is_path(path, clicks, x, y, strength) }
}

pub spec fn Grid.is_path(self, path: Path, clicks: [Click], x: Int, y: Int, strength: Int) -> Bool {
  path.leads(clicks, x, y) and every pixel in path.pixels { @at(pixel.x, pixel.y) >= strength }
}

spec fn Grid.is_same_size_as(self, other: Grid) -> Bool {
  @width == other.width and @height == other.height
}

spec fn Grid.has_started(self, matches: Grid, clicks: [Click]) -> Bool {
  every click in clicks { @at(click.x, click.y) >= matches.at(click.x, click.y) }
}

// Whether a pixel's neighbors have all that a path of this strength through it would give them.
spec fn Grid.has_spread(self, matches: Grid, x: Int, y: Int, strength: Int) -> Bool {
  @at(x, y - 1) >= min(matches.at(x, y - 1), strength)
    and @at(x - 1, y) >= min(matches.at(x - 1, y), strength)
    and @at(x + 1, y) >= min(matches.at(x + 1, y), strength)
    and @at(x, y + 1) >= min(matches.at(x, y + 1), strength)
}

spec fn Grid.is_settled(self, matches: Grid, clicks: [Click]) -> Bool {
  @is_same_size_as(matches) and @has_started(matches, clicks) and every y in 0..@height {
    every x in 0..@width { @has_spread(matches, x, y, @at(x, y)) }
  }
}

proof fn a_click_starts_a_path(matches: Grid, clicks: [Click], click: Click) {
  require clicks.has(click)
  claim matches.has_path(clicks, click.x, click.y, matches.at(click.x, click.y))

  path = Path { pixels: [click] }
  prove matches.is_path(path, clicks, click.x, click.y, matches.at(click.x, click.y))
}

proof fn a_path_goes_on(matches: Grid, clicks: [Click], end: Pixel, x: Int, y: Int, strength: Int) {
  require matches.has_path(clicks, end.x, end.y, strength), share_a_side(end.x, end.y, x, y)
  claim matches.has_path(clicks, x, y, min(matches.at(x, y), strength))

  weakest = min(matches.at(x, y), strength)
  prove every path: Path {
    if matches.is_path(path, clicks, end.x, end.y, strength) {
      matches.has_path(clicks, x, y, weakest)
    }
  } by {
    longer = Path { pixels: path.pixels + [Click { x, y }] }
    prove matches.is_path(longer, clicks, x, y, weakest)
  }
}

proof fn never_stops_short(
  reached: Grid,
  matches: Grid,
  clicks: [Click],
  x: Int,
  y: Int,
  strength: Int,
) {
  require reached.is_settled(matches, clicks), strength > 0
  claim if matches.has_path(clicks, x, y, strength) { reached.at(x, y) >= strength }

  prove every path: Path {
    if matches.is_path(path, clicks, x, y, strength) { reached.at(x, y) >= strength }
  } by {
    reaches_along(reached, matches, clicks, path, strength, path.pixels.size - 1)
  }
}

proof fn reaches_along(
  reached: Grid,
  matches: Grid,
  clicks: [Click],
  path: Path,
  strength: Int,
  i: Int,
) {
  require reached.is_settled(matches, clicks), strength > 0, 0 <= i < path.pixels.size
  require path.pixels.last() is some(end) and matches.is_path(path, clicks, end.x, end.y, strength)
  claim reached.at(path.pixels[i].x, path.pixels[i].y) >= strength

  if i > 0 {
    reaches_along(reached, matches, clicks, path, strength, i - 1)

    // The pixel before this one is strong enough, and has spread.
    before = path.pixels[i - 1]
    prove reached.has_spread(matches, before.x, before.y, reached.at(before.x, before.y))
  }
}

proof fn a_path_is_also_weaker(
  matches: Grid,
  clicks: [Click],
  x: Int,
  y: Int,
  strength: Int,
  weaker: Int,
) {
  claim if matches.has_path(clicks, x, y, strength) and weaker <= strength {
    matches.has_path(clicks, x, y, weaker)
  }
}

// Each pixel that's waiting, or was reached at all, has a path of its strength.
spec fn Flood.is_sound(self, matches: Grid) -> Bool {
  @reached.is_same_size_as(matches)
    and (every strength in 0..256 {
      every pixel in @waiting[strength] { matches.has_path(@clicks, pixel.x, pixel.y, strength) }
    })
    and every y in 0..matches.height {
      every x in 0..matches.width {
        @reached.at(x, y) == 0 or matches.has_path(@clicks, x, y, @reached.at(x, y))
      }
    }
}

// Since `earlier`, pixels have only been raised, to `strength` at most, and then left waiting.
spec fn Flood.follows(self, earlier: Flood, strength: Int) -> Bool {
  @clicks == earlier.clicks
    and @reached.is_same_size_as(earlier.reached)
    and every y in 0..@reached.height {
      every x in 0..@reached.width {
        (now, before) = (@reached.at(x, y), earlier.reached.at(x, y))
        if now == before {
          @is_waiting(x, y) or not earlier.is_waiting(x, y)
        } else {
          before < now <= strength and @is_waiting(x, y)
        }
      }
    }
}

spec fn Flood.is_waiting(self, x: Int, y: Int) -> Bool {
  any pixel in @waiting[@reached.at(x, y)] { pixel.x == x and pixel.y == y }
}

// Each pixel has spread, or is waiting to with a strength that's under `limit`.
spec fn Flood.has_spread_from(self, matches: Grid, limit: Int) -> Bool {
  every y in 0..@reached.height {
    every x in 0..@reached.width {
      @reached.has_spread(matches, x, y, @reached.at(x, y))
        or (@reached.at(x, y) < limit and @is_waiting(x, y))
    }
  }
}

// A pixel only starts to wait when its coverage goes up.
spec fn Flood.work_left(self, strength: Coverage) -> Int {
  @reached.mask.sum(coverage => 255 - coverage) + @waiting[strength].size
}
