import ./likeness

fn are_filed_together(first: Str, second: Str) -> Bool {
  others = of(Keys.of(second))
  of(Keys.of(first)).any(fingerprint => others.has(fingerprint))
}

expect are_filed_together("", " ")

expect are_filed_together(
  "Café 24 Staff",
  each("CAFE 24 STAFF", "cafe-24-staff", "Staff, 24 Café", "Caff 24 Staff", "Café 24 Satff"),
)

expect not are_filed_together("Sales Team", each("Sales", "Legal Team", "Sales Team 2"))
expect not are_filed_together("Room 12", "Room 21")

test "any two short labels that differ closely share a fingerprint" {
  var labels: List<Text> = [""]
  for _ in 0..5 {
    labels = [""] + labels.flat_map(label => ["{label}a", "{label}b", "{label} "])
  }

  // The prefix gives every label enough letters for a typo.
  prefix = each("", "abc", "1 cab")
  all_keys = labels.map(label => Keys.of("{prefix}{label}"))
  for at, first in all_keys {
    fingerprints = of(first)
    for second in all_keys[..at] {
      if likeness.difference(first, second) is some(difference) and difference.is_close() {
        expect of(second).any(fingerprint => fingerprints.has(fingerprint))
      }
    }
  }
}
