// An index of a mapping's rejections, for the many lookups of one review.

import ./keys { has_real_size }
import ./label { Label }
import ./likeness { Difference }
import ./mapping { Mapping }
import ./rules

// The places of two labels in `Rejections.labels`.
type Pair = (Size, Size)

pub type Rejections {
  // Keys are large, so each label is here once, however many pairs it's in.
  labels: List<Label> = [],
  place_of: Map<Text, Size> = Map(),
  // Each pair as it was rejected and as it's now cleaned, in both orders.
  pairs: Set<Pair> = Set(),
  // The same pairs, by the characters of each side, which all its spellings share.
  by_characters: Map<(List<Char>, List<Char>), List<Pair>> = Map(),
}
  claim every place, label in @labels { @place_of.get(label.text) == place }
  claim every text, place in @place_of { place < @labels.size and @labels[place].text == text }
  claim every pair in @pairs {
    pair.0 < @labels.size
      and pair.1 < @labels.size
      and @by_characters.get(characters_of(@labels[pair.0], @labels[pair.1])) is some(filed)
      and filed.has(pair)
  }
  claim every _, filed in @by_characters {
    every pair in filed { @pairs.has(pair) }
  }

pub fn Rejections.of(mapping: Mapping) -> Rejections {
  claim result.is_index_of(mapping)

  var rejections = Rejections {}
  for pair in mapping.rejected {
    rejections.add(pair.0, pair.1)
    rejections.add(pair.1, pair.0)
    rejections.add(mapping.clean(pair.0), mapping.clean(pair.1))
    rejections.add(mapping.clean(pair.1), mapping.clean(pair.0))
  }

  prove rejections.has_just(mapping.rejected, mapping)
  rejections
}

fn Rejections.add(edit self, first: Str, second: Str) {
  claim every sides: (Text, Text) {
    @has(sides.0, sides.1) == ((old self).has(sides.0, sides.1) or sides == (first, second))
  }

  left = @add_label(first)
  right = @add_label(second)
  if not @pairs.put((left, right)) { return }
  @by_characters.get_or_insert(characters_of(@labels[left], @labels[right]), []).push((left, right))
}

// Returns a label's place, and adds the label if it's new.
fn Rejections.add_label(edit self, text: Str) -> Size {
  claim @place_of.get(text) == result and identical(@pairs, old @pairs)
  claim every sides: (Text, Text) { @has(sides.0, sides.1) == (old self).has(sides.0, sides.1) }

  if @place_of.get(text) is some(place) { return place }
  @place_of[text] = @labels.size
  @labels.push(Label(text))
  @labels.size - 1
}

fn characters_of(first: Label, second: Label) -> (List<Char>, List<Char>) {
  (first.keys.characters(), second.keys.characters())
}

// Whether exactly these two labels are one of the pairs.
fn Rejections.has(self, first: Str, second: Str) -> Bool {
  @place_of.get(first) is some(left)
    and @place_of.get(second) is some(right)
    and @pairs.has((left, right))
}

// Whether a rejection stops a match of `label` with `other` that has this difference.
internal fn Rejections.stops(
  self,
  label: Label,
  other: Label,
  difference: Difference,
  mapping: Mapping,
) -> Bool {
  proved require @is_index_of(mapping)
  claim result == rules.is_rejected(mapping, label.text, other.text, difference)

  proof the_index_is_complete(self, label.text, other.text, difference, mapping)

  // No spelling is closer than a change of case, so only the labels themselves can stop one.
  if difference == :case { return @has(label.text, other.text) }

  prove every pair in @pairs {
    if @is_stopped_by(pair, label.text, other.text, difference, mapping) {
      characters_of(@labels[pair.0], @labels[pair.1]) == characters_of(label, other)
    }
  } by {
    a_spelling_has_the_same_characters(@labels[pair.0], label, difference, mapping)
    a_spelling_has_the_same_characters(@labels[pair.1], other, difference, mapping)
  }

  filed = @by_characters.get(characters_of(label, other)) else return false
  for at, pair in filed {
    invariant every earlier in filed[..at] {
      not @is_stopped_by(earlier, label.text, other.text, difference, mapping)
    }

    if @reaches(@labels[pair.0], label, difference, mapping)
        and @reaches(@labels[pair.1], other, difference, mapping) {
      return true
    }
  }

  false
}

// Whether a rejection of `named` also holds for this spelling, in a match with this difference.
fn Rejections.reaches(
  self,
  named: Label,
  spelling: Label,
  difference: Difference,
  mapping: Mapping,
) -> Bool {
  proved require @is_index_of(mapping)
  claim result == rules.reaches(mapping, named.text, spelling.text, difference)

  proof clean_pairs_are_kept_apart(self, named.text, spelling.text, mapping)
  if named.text == spelling.text { return true }
  own = likeness.difference(named.keys, spelling.keys) else return false
  own.is_formatting()
    and own.distance < difference.distance
    and not @has(mapping.clean(named.text), mapping.clean(spelling.text))
}

// The index has every rejection, and nothing else.
pub spec fn Rejections.is_index_of(self, mapping: Mapping) -> Bool {
  opaque
  @has_just(mapping.rejected, mapping)
}

spec fn Rejections.has_just(self, rejected: [(Text, Text)], mapping: Mapping) -> Bool {
  every sides: (Text, Text) {
    @has(sides.0, sides.1) == any pair in rejected {
      sides == pair
        or sides == (pair.1, pair.0)
        or sides == (mapping.clean(pair.0), mapping.clean(pair.1))
        or sides == (mapping.clean(pair.1), mapping.clean(pair.0))
    }
  }
}

spec fn Rejections.is_stopped_by(
  self,
  pair: Pair,
  label: Str,
  other: Str,
  difference: Difference,
  mapping: Mapping,
) -> Bool {
  @labels.get(pair.0) is some(first)
    and @labels.get(pair.1) is some(second)
    and rules.stops(mapping, first.text, second.text, label, other, difference)
}

proof fn the_index_is_complete(
  rejections: Rejections,
  label: Str,
  other: Str,
  difference: Difference,
  mapping: Mapping,
) {
  require rejections.is_index_of(mapping)
  claim rules.is_rejected(mapping, label, other, difference) == any pair in rejections.pairs {
    rejections.is_stopped_by(pair, label, other, difference, mapping)
  }

  prove every pair in rejections.pairs {
    rejections.has(rejections.labels[pair.0].text, rejections.labels[pair.1].text)
  }

  prove every pair in mapping.rejected {
    rejections.has(pair.0, pair.1)
      and rejections.has(pair.1, pair.0)
      and rejections.has(mapping.clean(pair.0), mapping.clean(pair.1))
      and rejections.has(mapping.clean(pair.1), mapping.clean(pair.0))
  }
}

proof fn clean_pairs_are_kept_apart(
  rejections: Rejections,
  label: Str,
  other: Str,
  mapping: Mapping,
) {
  require rejections.is_index_of(mapping), has_real_size(label), has_real_size(other)
  claim rules.are_kept_apart(mapping, label, other)
    == rejections.has(mapping.clean(label), mapping.clean(other))
}

proof fn a_spelling_has_the_same_characters(
  named: Label,
  spelling: Label,
  difference: Difference,
  mapping: Mapping,
) {
  claim if rules.reaches(mapping, named.text, spelling.text, difference) {
    named.keys.characters() == spelling.keys.characters()
  }

  rules.keys_give_the_difference(named, spelling)
}
