// The standard forms of one review, and the search for those that look like a label.

import ./batch { Count }
import ./fingerprints
import ./keys { Keys }
import ./likeness { Difference }
import ./rejections { Rejections }
import ./sketch { Sketch }
import ./label

// A merge that could be made. The counts are those of the cleaned batch.
pub data Merge {
  variant: Text,
  variant_count: Count,
  standard: Text,
  standard_count: Count,
  difference: Difference,
  // If the variant looks like a label that was folded into the standard form, this is that label.
  via: Text? = none,
}

// A label that was folded into the standard form at this index.
data Alias { text: Text, keys: Keys, index: Size }

// How a label resembles the standard form at this index.
data Hit { index: Size, difference: Difference, via: Text? = none }

pub type Standards {
  // The standard forms and the doubtful labels.
  pub readonly labels: List<label.Label> = [],
  // Each standard form's index and sketch. They're kept apart so that a search reads little memory.
  sketches: List<(Size, Sketch)> = [],
  // A column may have far more doubtful labels than standard forms, too many to try each one.
  doubtful_by_fingerprint: Map<u64, List<Size>> = Map(),
  aliases_by_characters: Map<List<Char>, List<Alias>> = Map(),
}

pub fn Standards.new() -> Standards {
  claim result.labels.is_empty()

  Standards {}
}

// Adds a standard form, with the variants that have been folded into it.
pub fn Standards.add(edit self, take label: label.Label, variants: [Text] = []) {
  claim identical(@labels, old @labels + [old label])

  for text in variants {
    keys = Keys.of(text)
    @aliases_by_characters.get_or_insert(keys.characters(), [])
      .push(Alias { text, keys, index: @labels.size })
  }

  @sketches.push((@labels.size, Sketch.of(label.keys)))
  @labels.push(label)
}

// Adds a label that's a standard form only for those that have fewer rows and differ closely. The
// most common have to be added first.
pub fn Standards.add_doubtful(edit self, take label: label.Label) {
  claim identical(@labels, old @labels + [old label])

  for fingerprint in fingerprints.of(label.keys) {
    @doubtful_by_fingerprint.get_or_insert(fingerprint, []).push(@labels.size)
  }

  @labels.push(label)
}

// Returns a merge into each standard form that looks like `label`, unless it was rejected.
pub fn Standards.merges_for(self, label: label.Label, rejections: Rejections) -> List<Merge> {
  claim every merge in result {
    merge.variant == label.text
      and merge.variant_count == label.count
      and @labels.any(each => each.text == merge.standard and each.count == merge.standard_count)
      and not rejections.has(merge.variant, merge.standard)
  }

  var merges = List<Merge>()
  for hit in @search(label) {
    standard = @labels[hit.index]
    if rejections.has(label.text, standard.text) { continue }
    if rejections.has_reformatted(label, standard) { continue }
    merges.push(Merge {
      variant: label.text,
      variant_count: label.count,
      standard: standard.text,
      standard_count: standard.count,
      difference: hit.difference,
      via: hit.via,
    })
  }

  merges
}

// Returns the closest hit on each standard form that has one, in the order they were added.
fn Standards.search(self, label: label.Label) -> List<Hit> {
  keys = label.keys
  var hits = List<Hit>()
  wanted = Sketch.of(keys)
  for (index, sketch) in @sketches {
    if not wanted.may_resemble(sketch) { continue }
    difference = likeness.difference(keys, @labels[index].keys) else continue
    hits.push(Hit { index, difference })
  }

  for index in @doubtful_candidates(label) {
    difference = likeness.difference(keys, @labels[index].keys) else continue
    if difference.is_close() { hits.push(Hit { index, difference }) }
  }

  // Only an alias's formatting may differ. Typos of typos would drift from the standard form.
  if @aliases_by_characters.get(keys.characters()) is some(aliases) {
    for alias in aliases {
      difference = likeness.difference(keys, alias.keys) else continue
      if difference.is_formatting() {
        hits.push(Hit { index: alias.index, difference, via: alias.text })
      }
    }
  }

  hits.sort_by(hit => (hit.index, hit.difference.distance))
  hits.dedup_by(hit => hit.index)
  hits
}

// Returns the index of each doubtful label that has more rows than `label` and may differ closely.
fn Standards.doubtful_candidates(self, label: label.Label) -> Set<Size> {
  if @doubtful_by_fingerprint.is_empty() { return Set() }

  var candidates = Set<Size>()
  for fingerprint in fingerprints.of(label.keys) {
    indexes = @doubtful_by_fingerprint.get(fingerprint) else continue
    for index in indexes {
      if @labels[index].count <= label.count { break }
      candidates.add(index)
    }
  }

  candidates
}
