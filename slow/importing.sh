#!/bin/sh
# Adds the package to a new project, runs the README's examples there, proves claims that rely on
# the package's, tries its own samples, and catches mistyped radii. An importer's proofs can fail
# where ours pass, so run this after changing a `must` line or a `proved require`. With nothing
# cached, it takes over a minute.
set -eu

package=$(cd "$(dirname "$0")/.." && pwd)
project=$(mktemp -d)
trap 'rm -rf "$project"' EXIT
cd "$project"

# Makes the README's nth example the project's program.
use_example() {
  awk -v n="$1" '/^```/ { fences++; next } fences == 2 * n - 1' "$package/README.md" > src/main.stet
}

stet new . tool empty
stet add "$package" photo/marquee
rm -f src/*.tests
use_example 1
stet run | grep 'the dashes took 366 pixels'
stet prove

cat >> src/main.stet <<'END'

pub fn darken(selection: Selection, edit photo: [u8]) {
  claim if succeeds { selection.spares_unselected(old photo, photo, 3) }

  selection.adjust(edit photo, 3, (_, _, edit samples) => samples.fill(0))
}

pub fn blink(edit ants: Ants<u32>, edit screen: [u32]) {
  require not ants.is_shown()
  claim identical(screen, old screen)

  ants.show(edit screen)
  ants.hide(edit screen)
}
END
stet prove

use_example 2
stet run | grep 'the lake has 0 and 255'
cat >> src/main.stet <<'END'

pub fn pick(photo: [u8], clicks: [Click], limit: Selection) -> Selection {
  claim if succeeds { result.is_within(limit) }

  Selection.wand(limit.width, limit.height, photo, 3, clicks, 12.0, 30.0, within: limit)
}
END
stet prove

use_example 3
stet run | grep 'the speck has 0 and 255'

cat > src/main.stet <<'END'
import photo/marquee { Click, Coverage, Measurable, Sample, Selection }

data Label { id: u8 }

Label is Sample {
  fn toward(self, adjusted: Label, coverage: Coverage) -> Label {
    if coverage >= 128 { adjusted } else { self }
  }
}

data Height { meters: i16 }

Height is Measurable {
  is_whole = false

  fn level(self) -> F32 { F32(@meters) }
}

fn main() {
  heights = [Height { meters: -5 }, Height { meters: 5 }, Height { meters: 90 }]
  low = Selection.wand(3, 1, heights, 1, [Click { x: 0, y: 0 }], 10.0, 0.0)
  var labels = List.filled(3, Label { id: 0 })
  low.adjust(edit labels, 1, (_, _, edit samples) => samples.fill(Label { id: 7 }))
  Console.print("{labels.map(label => Int(label.id))}")
}
END
stet run | grep -F '[7, 7, 0]'
stet prove

cat > src/main.stet <<'END'
import photo/marquee { Selection }

fn main() {
  selection = Selection.everything(2, 2)
  for typed in Env.args() {
    radius = typed.to_int() else panic("it's an Int")
    _ = selection.grown(radius) catch bad { Console.print("{bad.radius}") }
    _ = selection.shrunk(radius) catch bad { Console.print("{bad.radius}") }
    _ = selection.feathered(radius) catch bad { Console.print("{bad.radius}") }
  }
}
END
set -- -1 65535 70000 9223372036854775807 -9223372036854775808
stet run -- "$@" > refused
for radius; do printf '%s\n' "$radius" "$radius" "$radius"; done | diff - refused
