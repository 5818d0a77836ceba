#!/bin/sh
# A program can rely on a claim of `propose` or `propose_grouped`. It then proves most of the package
# again, by stricter rules than the package's own proofs go by, which takes minutes. Run this from the
# project's top.
set -eu

package=$PWD
app=$(mktemp -d)
trap 'rm -rf "$app"' EXIT

stet new "$app/app" tool empty
cd "$app/app"
stet add "$package" local/labelfold
rm -f src/*.tests
cat > src/main.stet <<'END'
import local/labelfold { Batch, Group, Mapping, Merge, Options, Review }

fn offered(mapping: Mapping, batch: Batch) -> List<Merge> {
  claim every merge in result { not mapping.is_familiar(merge.variant) }

  labelfold.propose(mapping, batch).proposals
}

fn reviewed(mapping: Mapping, batch: Batch, options: Options) -> Review {
  claim result.is_sound(mapping, mapping.apply(batch).batch, options)
  claim every merge in result.proposals { merge.variant_count < options.popular_count }

  labelfold.propose(mapping, batch, options)
}

fn groups(mapping: Mapping, batch: Batch) -> List<Group> {
  claim every group in result {
    every member in group.members { not mapping.is_familiar(member.label) }
  }

  labelfold.propose_grouped(mapping, batch).groups
}

fn settle(edit mapping: Mapping, group: Group) {
  claim if fails { identical(mapping, old mapping) }

  mapping.accept_group(group)
}

fn rename(edit mapping: Mapping, from: Str, to: Str) {
  claim if succeeds { mapping.clean(from) == to } else { identical(mapping, old mapping) }

  mapping.rename(from, to)
}

fn main() {
  batch = Batch.of([("Marketing", 160), ("marketing", 9)])
  Console.print("{offered(Mapping.new(), batch).size}")
  var mapping = Mapping.new()
  for group in groups(Mapping.new(), batch) { settle(edit mapping, group) }
  rename(edit mapping, "Marketing", "Promotion")
}
END

stet prove --time-limit 900
