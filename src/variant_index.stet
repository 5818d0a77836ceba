// Finds the standard forms that a label resembles by way of an accepted variant. Only the variant's
// formatting may differ, since typos of typos would drift from the standard form.

import ./hit { Hit, has_hit }
import ./label { Label }
import ./likeness
import ./rules

// A label that was folded into the standard form at this place.
data Accepted { label: Label, place: Size }

pub type VariantIndex { by_characters: Map<List<Char>, List<Accepted>> }
  claim every characters, filed in @by_characters {
    every accepted in filed { characters == accepted.label.keys.characters() }
  }

pub fn VariantIndex.new() -> VariantIndex { VariantIndex { by_characters: Map() } }

// Adds the variants of the standard form at this place.
pub fn VariantIndex.add_all(edit self, variants: [Text], place: Size) {
  claim every text: Text {
    every other: Size {
      @has(text, other) == ((old self).has(text, other) or (other == place and variants.has(text)))
    }
  }

  for variant in variants { @add(variant, place) }
}

fn VariantIndex.add(edit self, variant: Str, place: Size) {
  claim every text: Text {
    every other: Size {
      @has(text, other) == ((old self).has(text, other) or (other == place and text == variant))
    }
  }

  label = Label(variant)
  @by_characters.get_or_insert(label.keys.characters(), []).push(Accepted { label, place })
}

pub fn VariantIndex.hits(self, label: Label) -> List<Hit> {
  claim every hit in result { @is_hit(hit, label.text) }
  claim every variant: Text {
    every place: Size {
      if @has(variant, place)
          and rules.difference_between(label.text, variant) is some(difference)
          and difference.is_formatting() {
        has_hit(result, place, difference)
      }
    }
  }

  prove every characters, filed in @by_characters {
    every accepted in filed {
      if rules.is_rewriting(label.text, accepted.label.text) {
        characters == label.keys.characters()
      }
    }
  } by {
    rules.keys_give_the_difference(label, accepted.label)
  }

  var hits = List<Hit>()
  if @by_characters.is_empty() { return hits }
  candidates = @by_characters.get(label.keys.characters()) else return hits
  for at, accepted in candidates {
    invariant every earlier in candidates[..at] {
      if rules.difference_between(label.text, earlier.label.text) is some(difference)
          and difference.is_formatting() {
        has_hit(hits, earlier.place, difference)
      }
    }

    proof rules.keys_give_the_difference(label, accepted.label)
    difference = likeness.difference(label.keys, accepted.label.keys) else continue
    if difference.is_formatting() {
      hits.push(Hit { place: accepted.place, difference, via: accepted.label.text })
    }
  }

  hits
}

// The claims above are written in these terms.

pub spec fn VariantIndex.has(self, variant: Str, place: Int) -> Bool {
  any _, filed in @by_characters {
    any accepted in filed { accepted.label.text == variant and accepted.place == place }
  }
}

pub spec fn VariantIndex.is_hit(self, hit: Hit, label: Str) -> Bool {
  hit.via is some(variant)
    and @has(variant, hit.place)
    and hit.difference.is_formatting()
    and rules.difference_between(label, variant) == hit.difference
}
