// Renames standard forms in a mapping of 200,000 labels and 30,000 rejections.

import json
import labelfold { Mapping }
import ./helpers/checks { check }

// There are 5,000 values with 40 labels each, and every rejection names "value 0".
fn large_mapping() -> Mapping {
  entries = List.filled_by(200_000, at => "\"value {at}\":\"value {at % 5_000}\"")
  rejected = List.filled_by(30_000, at => ("rival {at}", "value 0"))
  Mapping.from_json(
    "\{\"standard_of\":\{{entries.join(",")}},\"rejected\":{json.encode(rejected)}}"
  )
}

fn main() {
  var mapping = large_mapping()
  start = Clock.monotonic()
  mapping.rename("value 0", "renamed 0", retire: true)
  middle = Clock.monotonic()
  Console.print("a name with 30,000 rejections retired in {middle - start}")
  check(middle - start < 2s, "carrying rejections over doesn't compare each with each")
  check(mapping.rejected.size == 60_000, "each rejection is there for both names")
  check(mapping.keeps_apart("rival 29999", "value 5000"), "a variant is still kept apart")

  for at in 1..500 {
    mapping.rename("value {at}", "renamed {at}", retire: at % 2 == 0)
  }

  Console.print("499 more renamed in {Clock.monotonic() - middle}")

  loaded = Mapping.from_json(mapping.to_json())
  for at in 0..200_000 {
    label = "value {at}"
    value = at % 5_000
    is_retired = at < 500 and at % 2 == 0
    expected = if is_retired {
      label
    } else if value < 500 {
      "renamed {value}"
    } else {
      "value {value}"
    }

    check(loaded.clean(label) == expected, "just the renamed values' labels move")
    check(loaded.is_familiar(label) != is_retired, "just the retired names are unfamiliar")
  }
}
