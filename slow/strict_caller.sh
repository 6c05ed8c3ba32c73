#!/bin/sh
# A separate program that says `must not panic` has to be able to release with this package.
# Run it from the package's folder. With nothing cached, it takes a little over a minute.
set -eu

package=$PWD
caller=$(mktemp -d)
trap 'rm -rf "$caller"' EXIT
cd "$caller"

stet new . tool empty >/dev/null
stet add "$package" legal/secref
cat >src/main.stet <<'END'
must not panic

import legal/secref { Outline, Part }

fn main() {
  outline = Outline.new(secref.statute_levels, [Part { id: "3", level: 0, label: "3" }])
  Console.print(secref.phrase(outline, ["3"]).text())
}
END

# This fails if there's a guard that a release would reject.
stet prove
test "$(stet run)" = "section 3"
