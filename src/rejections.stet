// An index of a mapping's rejections, for the many lookups of one review.

import ./keys { has_real_size }
import ./label { Label }
import ./likeness { Difference }
import ./mapping { Mapping }
import ./rules

// Each pair is there as it was rejected and as it's now cleaned, in both orders.
pub type Rejections {
  pairs: Set<(Text, Text)>,
  // The same pairs, by the characters of each side, which all its spellings share.
  by_characters: Map<(List<Char>, List<Char>), List<(Label, Label)>>,
}
  claim every pair in @pairs {
    any _, filed in @by_characters {
      any sides in filed { (sides.0.text, sides.1.text) == pair }
    }
  }
  claim every key, filed in @by_characters {
    every sides in filed {
      @pairs.has((sides.0.text, sides.1.text))
        and key == (sides.0.keys.characters(), sides.1.keys.characters())
    }
  }

pub fn Rejections.of(mapping: Mapping) -> Rejections {
  claim result.is_index_of(mapping)

  var rejections = Rejections { pairs: Set(), by_characters: Map() }
  for pair in mapping.rejected {
    rejections.add(pair.0, pair.1)
    rejections.add(pair.1, pair.0)
    rejections.add(mapping.clean(pair.0), mapping.clean(pair.1))
    rejections.add(mapping.clean(pair.1), mapping.clean(pair.0))
  }

  prove rejections.has_just(mapping.rejected, mapping)
  rejections
}

fn Rejections.add(edit self, first: Str, second: Str) {
  claim every pair: (Text, Text) {
    @pairs.has(pair) == ((old @pairs).has(pair) or pair == (first, second))
  }

  if not @pairs.put((first, second)) { return }
  left = Label(first)
  right = Label(second)
  @by_characters.get_or_insert((left.keys.characters(), right.keys.characters()), [])
    .push((left, right))
}

// Whether a rejection stops a match of `label` with `other` that has this difference.
internal fn Rejections.stops(
  self,
  label: Label,
  other: Label,
  difference: Difference,
  mapping: Mapping,
) -> Bool {
  proved require @is_index_of(mapping)
  claim result == rules.is_rejected(mapping, label.text, other.text, difference)

  proof the_index_is_complete(self, label.text, other.text, difference, mapping)

  // No spelling is closer than a change of case, so only the labels themselves can stop one.
  if difference == :case { return @pairs.has((label.text, other.text)) }

  prove every key, filed in @by_characters {
    every sides in filed {
      if rules.stops(mapping, sides.0.text, sides.1.text, label.text, other.text, difference) {
        key == (label.keys.characters(), other.keys.characters())
      }
    }
  } by {
    a_spelling_has_the_same_characters(sides.0, label, difference, mapping)
    a_spelling_has_the_same_characters(sides.1, other, difference, mapping)
  }

  filed = @by_characters.get((label.keys.characters(), other.keys.characters())) else return false
  for at, sides in filed {
    invariant every earlier in filed[..at] {
      not rules.stops(mapping, earlier.0.text, earlier.1.text, label.text, other.text, difference)
    }

    if @reaches(sides.0, label, difference, mapping)
        and @reaches(sides.1, other, difference, mapping) {
      return true
    }
  }

  false
}

// Whether a rejection of `named` also holds for this spelling, in a match with this difference.
fn Rejections.reaches(
  self,
  named: Label,
  spelling: Label,
  difference: Difference,
  mapping: Mapping,
) -> Bool {
  proved require @is_index_of(mapping)
  claim result == rules.reaches(mapping, named.text, spelling.text, difference)

  proof clean_pairs_are_kept_apart(self, named.text, spelling.text, mapping)
  if named.text == spelling.text { return true }
  own = likeness.difference(named.keys, spelling.keys) else return false
  own.is_formatting()
    and own.distance < difference.distance
    and not @pairs.has((mapping.clean(named.text), mapping.clean(spelling.text)))
}

// The index has every rejection, and nothing else.
pub spec fn Rejections.is_index_of(self, mapping: Mapping) -> Bool {
  opaque
  @has_just(mapping.rejected, mapping)
}

spec fn Rejections.has_just(self, rejected: [(Text, Text)], mapping: Mapping) -> Bool {
  every sides: (Text, Text) {
    @pairs.has(sides) == any pair in rejected {
      sides == pair
        or sides == (pair.1, pair.0)
        or sides == (mapping.clean(pair.0), mapping.clean(pair.1))
        or sides == (mapping.clean(pair.1), mapping.clean(pair.0))
    }
  }
}

proof fn the_index_is_complete(
  rejections: Rejections,
  label: Str,
  other: Str,
  difference: Difference,
  mapping: Mapping,
) {
  require rejections.is_index_of(mapping)
  claim rules.is_rejected(mapping, label, other, difference) == any sides in rejections.pairs {
    rules.stops(mapping, sides.0, sides.1, label, other, difference)
  }

  prove every pair in mapping.rejected {
    rejections.pairs.has(pair)
      and rejections.pairs.has((pair.1, pair.0))
      and rejections.pairs.has((mapping.clean(pair.0), mapping.clean(pair.1)))
      and rejections.pairs.has((mapping.clean(pair.1), mapping.clean(pair.0)))
  }
}

proof fn clean_pairs_are_kept_apart(
  rejections: Rejections,
  label: Str,
  other: Str,
  mapping: Mapping,
) {
  require rejections.is_index_of(mapping), has_real_size(label), has_real_size(other)
  claim rules.are_kept_apart(mapping, label, other)
    == rejections.pairs.has((mapping.clean(label), mapping.clean(other)))
}

proof fn a_spelling_has_the_same_characters(
  named: Label,
  spelling: Label,
  difference: Difference,
  mapping: Mapping,
) {
  claim if rules.reaches(mapping, named.text, spelling.text, difference) {
    named.keys.characters() == spelling.keys.characters()
  }

  rules.keys_give_the_difference(named.text, named.keys, spelling.text, spelling.keys)
}
