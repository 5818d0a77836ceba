#!/bin/sh
# A program can rely on a claim of `propose`. It then proves most of the package again, by stricter
# rules than the package's own proofs go by, which takes minutes. Run this from the project's top.
set -eu

package=$PWD
app=$(mktemp -d)
trap 'rm -rf "$app"' EXIT

stet new "$app/app" tool empty
cd "$app/app"
stet add "$package" local/labelfold
rm -f src/*.tests
cat > src/main.stet <<'END'
import local/labelfold { Batch, Mapping, Merge }

fn offered(mapping: Mapping, batch: Batch) -> List<Merge> {
  claim every merge in result { not mapping.is_familiar(merge.variant) }

  labelfold.propose(mapping, batch).proposals
}

fn main() {
  batch = Batch.of([("Marketing", 160), ("marketing", 9)])
  Console.print("{offered(Mapping.new(), batch).size}")
}
END

stet prove --time-limit 900
