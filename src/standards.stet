// The standard forms of one review, and the search for those that look like a label.

import ./fingerprint_index { FingerprintIndex }
import ./hit { Hit, closest_of_each, has_hit }
import ./label { Label, Tally }
import ./likeness { Difference }
import ./mapping { Mapping }
import ./rules
import ./sketch_index { SketchIndex }
import ./variant_index { VariantIndex }

pub type Standards {
  // The decisions that the accepted variants come from.
  pub readonly mapping: ProofOnly<Mapping>,
  // The standard forms and the doubtful labels.
  pub readonly tallies: List<Tally> = [],
  pub readonly doubtful: Set<Text> = Set(),
  by_sketch: SketchIndex = SketchIndex.new(),
  by_fingerprint: FingerprintIndex = FingerprintIndex.new(),
  by_variant: VariantIndex = VariantIndex.new(),
}
  claim @tallies.all_distinct(tally => tally.label.text)
  claim every text in @doubtful {
    not @mapping.is_familiar(text) and @tallies.any(tally => tally.label.text == text)
  }
  // The standard forms are found by their sketches.
  claim @by_sketch.is_index_of(@tallies)
  claim every place, tally in @tallies { @by_sketch.has(place) != @doubtful.has(tally.label.text) }
  // The doubtful labels are found by their fingerprints.
  claim @by_fingerprint.is_index_of(@tallies)
  claim every place, tally in @tallies {
    @by_fingerprint.has(place) == @doubtful.has(tally.label.text)
  }
  // A standard form is also found by each label that was folded into it.
  claim every text: Text {
    every place: Size {
      @by_variant.has(text, place)
        == (place < @tallies.size
          and rules.is_folded_into(@mapping, text, @tallies[place].label.text))
    }
  }

pub fn Standards.new(mapping: ProofOnly<Mapping>) -> Standards {
  claim result.tallies.is_empty()
    and result.doubtful.is_empty()
    and identical(result.mapping, mapping)

  Standards { mapping }
}

// Adds a standard form, with the variants that have been folded into it.
internal fn Standards.add(edit self, take tally: Tally, variants: [Text] = []) {
  proved require every each in @tallies { each.label.text != tally.label.text }
  proved require every text: Text {
    variants.has(text) == rules.is_folded_into(@mapping, text, tally.label.text)
  }

  claim identical(@tallies, old @tallies + [old tally])
  claim identical(@doubtful, old @doubtful) and identical(@mapping, old @mapping)

  @by_variant.add_all(variants, @tallies.size)
  @tallies.push(tally)
  @by_sketch.add_last(@tallies)
}

// Adds a label that's a standard form only for those that have fewer rows and differ closely. The
// most common have to be added first.
internal fn Standards.add_doubtful(edit self, take tally: Tally) {
  proved require every each in @tallies { each.label.text != tally.label.text }
  proved require every each in @tallies {
    not @doubtful.has(each.label.text) or each.count >= tally.count
  }

  proved require not @mapping.is_familiar(tally.label.text)
  claim identical(@tallies, old @tallies + [old tally])
  claim every text: Text {
    @doubtful.has(text) == ((old @doubtful).has(text) or text == (old tally).label.text)
  }

  claim identical(@mapping, old @mapping)

  @doubtful.add(tally.label.text)
  @tallies.push(tally)
  @by_fingerprint.add_last(@tallies)
}

// Returns the closest hit on each standard form that has one, in the order they were added.
pub fn Standards.search(self, tally: Tally) -> List<Hit> {
  claim every hit in result {
    hit.place < @tallies.size and @attracts(@tallies[hit.place], tally, hit.difference)
  }

  claim every place, standard in @tallies {
    every difference: Difference {
      if @attracts(standard, tally, difference) {
        any hit in result {
          hit.place == place and hit.difference.distance <= difference.distance
        }
      }
    }
  }

  claim result.all_distinct(hit => hit.place)

  var hits = @by_sketch.hits(tally.label, @tallies)
  hits.append(@by_fingerprint.hits(tally, @tallies))
  hits.append(@by_variant.hits(tally.label))
  prove every place, standard in @tallies {
    every difference: Difference {
      if @attracts(standard, tally, difference) { has_hit(hits, place, difference) }
    }
  }

  closest_of_each(hits)
}

// Whether `standard` looks like this label in this way, and counts as a standard form for it.
pub spec fn Standards.attracts(
  self,
  standard: Tally,
  tally: Tally,
  difference: Difference,
) -> Bool {
  rules.looks_like(@mapping, tally.label.text, standard.label.text, difference)
    and (not @doubtful.has(standard.label.text)
      or (difference.is_close() and standard.count > tally.count))
}
