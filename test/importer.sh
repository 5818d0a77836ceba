#!/bin/sh
# A program that imports the package has to prove without proving the package's claims again. A
# `proved require` on a `pub` function would break that, even in src/, so those functions are `internal`.
set -eu

package=$PWD
app=$(mktemp -d)
trap 'rm -rf "$app"' EXIT

stet new "$app/app" tool empty
cd "$app/app"
stet add "$package" local/labelfold
rm -f src/*.tests
cat > src/main.stet <<'END'
import local/labelfold { Batch, Mapping }

fn main() {
  batch = Batch.of([("Marketing", 160), ("marketing", 9)])
  for merge in labelfold.propose(Mapping.new(), batch).proposals {
    Console.print("{merge.variant} > {merge.standard}")
  }
}
END

stet prove --time-limit 60
test "$(stet run src/main.stet)" = "marketing > Marketing"
