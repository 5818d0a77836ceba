// An index of a mapping's rejections, for the many lookups of one review.

import ./keys { Keys }
import ./label { Label }
import ./likeness
import ./mapping { Mapping }
import ./rules

// A rejected pair whose labels differ in more than formatting.
type Unlike { texts: ProofOnly<(Text, Text)>, left: Keys, right: Keys }
  claim @left.are_of(@texts.0) and @right.are_of(@texts.1)

// Each pair is there as it was rejected and as it's now cleaned, in both orders.
pub type Rejections {
  pairs: Set<(Text, Text)>,
  // The pairs that differ in more than formatting, by the characters of each side.
  by_characters: Map<(List<Char>, List<Char>), List<Unlike>>,
}
  claim every pair in @pairs {
    rules.is_rewriting(pair.0, pair.1) or any _, filed in @by_characters {
      any unlike in filed { unlike.texts == pair }
    }
  }
  claim every key, filed in @by_characters {
    every unlike in filed {
      @pairs.has(unlike.texts)
        and not rules.is_rewriting(unlike.texts.0, unlike.texts.1)
        and key == (unlike.left.characters(), unlike.right.characters())
    }
  }

pub fn Rejections.of(mapping: Mapping) -> Rejections {
  claim result.covers(mapping)
  claim result.is_index_of(mapping)

  var rejections = Rejections { pairs: Set(), by_characters: Map() }
  for pair in mapping.rejected {
    rejections.add(pair.0, pair.1)
    rejections.add(pair.1, pair.0)
    rejections.add(mapping.clean(pair.0), mapping.clean(pair.1))
    rejections.add(mapping.clean(pair.1), mapping.clean(pair.0))
  }

  proof the_index_is_complete(rejections, mapping)
  rejections
}

fn Rejections.add(edit self, first: Str, second: Str) {
  claim every pair: (Text, Text) {
    @pairs.has(pair) == ((old @pairs).has(pair) or pair == (first, second))
  }

  if not @pairs.put((first, second)) { return }

  // Rejecting "polish" for "Polish" is about their formatting, so it says nothing of "POLISH".
  left = Keys.of(first)
  right = Keys.of(second)
  proof rules.keys_give_the_difference(first, left, second, right)
  if is_reformatted(left, right) { return }
  @by_characters.get_or_insert((left.characters(), right.characters()), [])
    .push(Unlike { texts: proof_only((first, second)), left, right })
}

// Both labels have to be clean already.
pub fn Rejections.has(self, first: Str, second: Str) -> Bool { @pairs.has((first, second)) }

// Whether these are a rejected pair written another way, as "IRAQ" and "iran" may be.
pub fn Rejections.has_reformatted(self, first: Label, second: Label) -> Bool {
  claim result == @has_rewriting(first.text, second.text)

  prove every _, filed in @by_characters {
    every pair in filed {
      rules.is_rewriting(pair.texts.0, first.text) == is_reformatted(pair.left, first.keys)
        and rules.is_rewriting(pair.texts.1, second.text) == is_reformatted(pair.right, second.keys)
        and if rules.is_rewriting(pair.texts.0, first.text)
            and rules.is_rewriting(pair.texts.1, second.text) {
              pair.left.characters() == first.keys.characters()
                and pair.right.characters() == second.keys.characters()
            }
    }
  } by {
    rules.keys_give_the_difference(pair.texts.0, pair.left, first.text, first.keys)
    rules.keys_give_the_difference(pair.texts.1, pair.right, second.text, second.keys)
  }

  pairs = @by_characters.get((first.keys.characters(), second.keys.characters())) else return false
  pairs.any(
    pair => is_reformatted(pair.left, first.keys) and is_reformatted(pair.right, second.keys)
  )
}

fn is_reformatted(first: Keys, second: Keys) -> Bool {
  likeness.difference(first, second) is some(difference) and difference.is_formatting()
}

pub spec fn Rejections.has_rewriting(self, label: Str, other: Str) -> Bool {
  any pair in @pairs {
    not rules.is_rewriting(pair.0, pair.1)
      and rules.is_rewriting(pair.0, label)
      and rules.is_rewriting(pair.1, other)
  }
}

// The two lookups find every rejection, and nothing else.
pub spec fn Rejections.is_index_of(self, mapping: Mapping) -> Bool {
  every label: Text {
    every other: Text {
      rules.is_rejected(mapping, label, other)
        == (@has(label, other) or @has_rewriting(label, other))
    }
  }
}

spec fn Rejections.has_just(self, rejected: [(Text, Text)], mapping: Mapping) -> Bool {
  every sides: (Text, Text) {
    @pairs.has(sides) == any pair in rejected {
      sides == pair
        or sides == (pair.1, pair.0)
        or sides == (mapping.clean(pair.0), mapping.clean(pair.1))
        or sides == (mapping.clean(pair.1), mapping.clean(pair.0))
    }
  }
}

pub spec fn Rejections.covers(self, mapping: Mapping) -> Bool {
  every pair in mapping.rejected {
    @has(mapping.clean(pair.0), mapping.clean(pair.1))
      and @has(mapping.clean(pair.1), mapping.clean(pair.0))
  }
}

proof fn the_index_is_complete(rejections: Rejections, mapping: Mapping) {
  require rejections.has_just(mapping.rejected, mapping)
  claim rejections.is_index_of(mapping)

  prove every label: Text {
    every other: Text {
      rules.is_rejected(mapping, label, other)
        == any sides in rejections.pairs { rules.stands_for(sides.0, sides.1, label, other) }
    }
  } by {
    prove every pair in mapping.rejected {
      rejections.pairs.has(pair) and rejections.pairs.has((pair.1, pair.0))
    }

    prove rejections.covers(mapping)
  }
}
