// The standard forms of one review, and the search for those that look like a label.

part proofs/standards

import ./fingerprints
import ./hit { Hit, closest_of_each, has_hit }
import ./keys { Keys }
import ./label { Label, Tally }
import ./likeness { Difference }
import ./mapping { Mapping }
import ./rules
import ./sketch as sketches { Glance, Sketch }
import ./variant_index { VariantIndex }

pub type Standards {
  // The decisions that the accepted variants come from.
  pub readonly mapping: ProofOnly<Mapping>,
  // The standard forms and the doubtful labels.
  pub readonly tallies: List<Tally> = [],
  pub readonly doubtful: Set<Text> = Set(),
  // Each standard form's index and sketch.
  sketches: List<(Size, Sketch)> = [],
  // A glance at each sketch. They're kept apart so that a search reads little memory.
  glances: List<Glance> = [],
  // A column may have far more doubtful labels than standard forms, too many to try each one.
  doubtful_by_fingerprint: Map<u64, List<Size>> = Map(),
  by_variant: VariantIndex = VariantIndex.new(),
}
  claim @tallies.all_distinct(tally => tally.label.text)
  claim every text in @doubtful {
    not @mapping.is_familiar(text) and @tallies.any(tally => tally.label.text == text)
  }
  claim are_sketches_of(@sketches, @tallies, @doubtful)
  claim are_glances_at(@glances, @sketches)
  claim are_fingerprints_of(@doubtful_by_fingerprint, @tallies, @doubtful)
  claim every text: Text {
    every place: Size {
      @by_variant.has(text, place)
        == (place < @tallies.size
          and rules.is_folded_into(@mapping, text, @tallies[place].label.text))
    }
  }

pub fn Standards.new(mapping: ProofOnly<Mapping>) -> Standards {
  claim result.tallies.is_empty()
    and result.doubtful.is_empty()
    and identical(result.mapping, mapping)

  Standards { mapping }
}

// Adds a standard form, with the variants that have been folded into it.
internal fn Standards.add(edit self, take tally: Tally, variants: [Text] = []) {
  proved require every each in @tallies { each.label.text != tally.label.text }
  proved require every text: Text {
    variants.has(text) == rules.is_folded_into(@mapping, text, tally.label.text)
  }

  claim identical(@tallies, old @tallies + [old tally])
  claim identical(@doubtful, old @doubtful) and identical(@mapping, old @mapping)

  @by_variant.add_all(variants, @tallies.size)
  sketch = Sketch.of(tally.label.keys)
  @glances.push(sketch.glance())
  @sketches.push((@tallies.size, sketch))
  @tallies.push(tally)
}

// Adds a label that's a standard form only for those that have fewer rows and differ closely. The
// most common have to be added first.
internal fn Standards.add_doubtful(edit self, take tally: Tally) {
  proved require every each in @tallies { each.label.text != tally.label.text }
  proved require every each in @tallies {
    not @doubtful.has(each.label.text) or each.count >= tally.count
  }

  proved require not @mapping.is_familiar(tally.label.text)
  claim identical(@tallies, old @tallies + [old tally])
  claim every text: Text {
    @doubtful.has(text) == ((old @doubtful).has(text) or text == (old tally).label.text)
  }

  claim identical(@mapping, old @mapping)

  spec before = @doubtful_by_fingerprint
  file_fingerprints(edit @doubtful_by_fingerprint, tally.label.keys, @tallies.size)

  // Without this step, the search for a proof only sometimes succeeds.
  prove every fingerprint: u64 {
    every at in filed_under(@doubtful_by_fingerprint, fingerprint) {
      at == @tallies.size or (at < @tallies.size and @doubtful.has(@tallies[at].label.text))
    }
  } by {
    prove at == @tallies.size or filed_under(before, fingerprint).has(at)
  }

  @doubtful.add(tally.label.text)
  @tallies.push(tally)
}

fn file_fingerprints(edit index: Map<u64, List<Size>>, keys: Keys, at: Size) {
  proved require every fingerprint: u64 { is_rising_below(filed_under(index, fingerprint), at) }
  claim every fingerprint: u64 { is_rising_below(filed_under(index, fingerprint), at + 1) }
  claim every fingerprint: u64 {
    if fingerprints.is_filed_under(keys, fingerprint) { filed_under(index, fingerprint).has(at) }
  }

  claim every fingerprint: u64 {
    every other: Size {
      other == at
        or filed_under(index, fingerprint).has(other)
          == filed_under(old index, fingerprint).has(other)
    }
  }

  all = fingerprints.of(keys)
  for done, fingerprint in all {
    invariant every earlier in all[..done] { filed_under(index, earlier).has(at) }

    index.get_or_insert(fingerprint, []).push(at)
  }
}

// Returns the closest hit on each standard form that has one, in the order they were added.
pub fn Standards.search(self, tally: Tally) -> List<Hit> {
  claim every hit in result {
    hit.place < @tallies.size and @attracts(@tallies[hit.place], tally, hit.difference)
  }

  claim every index, standard in @tallies {
    every difference: Difference {
      if @attracts(standard, tally, difference) {
        any hit in result {
          hit.place == index and hit.difference.distance <= difference.distance
        }
      }
    }
  }

  claim result.all_distinct(hit => hit.place)

  var hits = @standard_hits(tally)
  hits.append(@doubtful_hits(tally))
  hits.append(@by_variant.hits(tally.label))
  prove every index, standard in @tallies {
    every difference: Difference {
      if @attracts(standard, tally, difference) { has_hit(hits, index, difference) }
    }
  }

  closest_of_each(hits)
}

fn Standards.standard_hits(self, tally: Tally) -> List<Hit> {
  claim every hit in result {
    hit.place < @tallies.size
      and not @doubtful.has(@tallies[hit.place].label.text)
      and rules.difference_between(tally.label.text, @tallies[hit.place].label.text)
        == hit.difference
  }

  claim every index, standard in @tallies {
    if not @doubtful.has(standard.label.text)
        and rules.difference_between(tally.label.text, standard.label.text) is some(difference) {
      has_hit(result, index, difference)
    }
  }

  var hits = List<Hit>()
  if @sketches.is_empty() { return hits }
  wanted = Sketch.of(tally.label.keys)
  wanted_glance = wanted.glance()
  for at, glance in @glances {
    (index, sketch) = @sketches[at]
    proof rules.keys_give_the_difference(tally.label, @tallies[index].label)
    proof if likeness.difference(tally.label.keys, @tallies[index].label.keys) is not none {
      sketches.no_likeness_is_ruled_out(
        wanted,
        tally.label.keys,
        sketch,
        @tallies[index].label.keys,
      )
    }

    if not (wanted_glance.may_resemble(glance) and wanted.may_resemble(sketch)) { continue }
    difference = likeness.difference(tally.label.keys, @tallies[index].label.keys) else continue
    hits.push(Hit { place: index, difference })
  }

  hits
}

fn Standards.doubtful_hits(self, tally: Tally) -> List<Hit> {
  claim every hit in result {
    hit.place < @tallies.size
      and @tallies[hit.place].count > tally.count
      and hit.difference.is_close()
      and rules.difference_between(tally.label.text, @tallies[hit.place].label.text)
        == hit.difference
  }

  claim every index, standard in @tallies {
    if @doubtful.has(standard.label.text)
        and standard.count > tally.count
        and rules.difference_between(tally.label.text, standard.label.text) is some(difference)
        and difference.is_close() {
      has_hit(result, index, difference)
    }
  }

  var hits = List<Hit>()
  for index in @doubtful_candidates(tally) {
    proof rules.keys_give_the_difference(tally.label, @tallies[index].label)
    difference = likeness.difference(tally.label.keys, @tallies[index].label.keys) else continue
    if difference.is_close() { hits.push(Hit { place: index, difference }) }
  }

  hits
}

// Returns the index of each doubtful label that has more rows than `label` and may differ closely.
fn Standards.doubtful_candidates(self, tally: Tally) -> Set<Size> {
  claim every index in result {
    index < @tallies.size and @tallies[index].count > tally.count
  }

  claim every index, standard in @tallies {
    if @doubtful.has(standard.label.text)
        and standard.count > tally.count
        and rules.difference_between(tally.label.text, standard.label.text) is some(difference)
        and difference.is_close() {
      result.has(index)
    }
  }

  prove every index, standard in @tallies {
    if @doubtful.has(standard.label.text)
        and rules.difference_between(tally.label.text, standard.label.text) is some(difference)
        and difference.is_close() {
      any fingerprint: u64 {
        fingerprints.is_filed_under(tally.label.keys, fingerprint)
          and filed_under(@doubtful_by_fingerprint, fingerprint).has(index)
      }
    }
  } by {
    rules.keys_give_the_difference(tally.label, standard.label)
    fingerprints.close_labels_are_filed_together(tally.label.keys, standard.label.keys)
  }

  if @doubtful_by_fingerprint.is_empty() { return Set() }

  var candidates = Set<Size>()
  wanted = fingerprints.of(tally.label.keys)
  for at, fingerprint in wanted {
    invariant every earlier in wanted[..at] {
      every index in filed_under(@doubtful_by_fingerprint, earlier) {
        @tallies[index].count <= tally.count or candidates.has(index)
      }
    }

    indexes = @doubtful_by_fingerprint.get(fingerprint) else continue
    for index in indexes {
      if @tallies[index].count <= tally.count { break }
      candidates.add(index)
    }
  }

  candidates
}

// Whether `standard` looks like `label` in this way, and counts as a standard form for it.
pub spec fn Standards.attracts(
  self,
  standard: Tally,
  tally: Tally,
  difference: Difference,
) -> Bool {
  rules.looks_like(@mapping, tally.label.text, standard.label.text, difference)
    and (not @doubtful.has(standard.label.text)
      or (difference.is_close() and standard.count > tally.count))
}
