#!/bin/sh
# Adds the package to a new project, runs the README's example there, proves a claim that relies on
# the package's, and catches mistyped radii. An importer's proofs can fail where ours pass, so run
# this after changing a `must` line or a `proved require`. With nothing cached, it takes over a
# minute.
set -eu

package=$(cd "$(dirname "$0")/.." && pwd)
project=$(mktemp -d)
trap 'rm -rf "$project"' EXIT
cd "$project"

stet new . tool empty
stet add "$package" photo/marquee
rm -f src/*.tests
sed -n '/^```stet/,/^```$/p' "$package/README.md" | grep -v '^```' > src/main.stet
stet run | grep 'the dashes took 366 pixels'
stet prove

cat >> src/main.stet <<'END'

pub fn darken(selection: Selection, edit photo: [u8]) {
  claim if succeeds { selection.spares_unselected(old photo, photo, 3) }

  selection.adjust(edit photo, 3, (_, _, edit samples) => samples.fill(0))
}

pub fn blink(edit ants: Ants<u32>, edit screen: [u32]) {
  require not ants.is_shown()
  claim identical(screen, old screen)

  ants.show(edit screen)
  ants.hide(edit screen)
}
END
stet prove

cat > src/main.stet <<'END'
import photo/marquee { Selection }

fn main() {
  selection = Selection.everything(2, 2)
  for typed in Env.args() {
    radius = typed.to_int() else panic("it's an Int")
    _ = selection.grown(radius) catch bad { Console.print("{bad.radius}") }
    _ = selection.shrunk(radius) catch bad { Console.print("{bad.radius}") }
    _ = selection.feathered(radius) catch bad { Console.print("{bad.radius}") }
  }
}
END
set -- -1 65535 70000 9223372036854775807 -9223372036854775808
stet run -- "$@" > refused
for radius; do printf '%s\n' "$radius" "$radius" "$radius"; done | diff - refused
