// The standard forms of one review, and the search for those that look like a label.

import ./batch { Count }
import ./keys { Keys }
import ./likeness { Difference }
import ./rejections { Rejections }

pub data Label { text: Text, count: Count, keys: Keys }

pub fn Label.new(text: Str, count: Count) -> Label { Label { text, count, keys: Keys.of(text) } }

// A merge that could be made. The counts are those of the cleaned batch.
pub data Merge {
  variant: Text,
  variant_count: Count,
  standard: Text,
  standard_count: Count,
  difference: Difference,
}

pub type Standards { pub readonly labels: List<Label> }

pub fn Standards.new() -> Standards { Standards { labels: [] } }

pub fn Standards.add(edit self, take label: Label) { @labels.push(label) }

// Returns a merge into each standard form that looks like `label`, unless it was rejected.
pub fn Standards.merges_for(self, label: Label, rejections: Rejections) -> List<Merge> {
  var merges = List<Merge>()
  for standard in @labels {
    difference = likeness.difference(label.keys, standard.keys) else continue
    if rejections.has(label.text, standard.text) { continue }
    merges.push(Merge {
      variant: label.text,
      variant_count: label.count,
      standard: standard.text,
      standard_count: standard.count,
      difference,
    })
  }

  merges
}
