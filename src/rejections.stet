// An index of a mapping's rejections, for the many lookups of one review.

import ./keys { Keys }
import ./likeness
import ./mapping { Mapping }

// Each pair is cleaned, and is there in both orders.
pub type Rejections {
  pairs: Set<(Text, Text)>,
  // The pairs that differ in more than formatting, by the characters of each side.
  by_characters: Map<(List<Char>, List<Char>), List<(Keys, Keys)>>,
}

pub fn Rejections.of(mapping: Mapping) -> Rejections {
  claim result.covers(mapping)

  var rejections = Rejections { pairs: Set(), by_characters: Map() }
  for pair in mapping.rejected {
    rejections.add(mapping.clean(pair.0), mapping.clean(pair.1))
    rejections.add(mapping.clean(pair.1), mapping.clean(pair.0))
  }

  rejections
}

fn Rejections.add(edit self, first: Str, second: Str) {
  @pairs.put((first, second))

  // Rejecting "polish" for "Polish" is about their formatting, so it says nothing of "POLISH".
  left = Keys.of(first)
  right = Keys.of(second)
  if is_reformatted(left, right) { return }
  @by_characters.get_or_insert((left.characters(), right.characters()), []).push((left, right))
}

// Both labels have to be clean already.
pub fn Rejections.has(self, first: Str, second: Str) -> Bool { @pairs.has((first, second)) }

// Whether these are a rejected pair written another way, as "IRAQ" and "iran" may be.
pub fn Rejections.has_reformatted(self, first: Keys, second: Keys) -> Bool {
  pairs = @by_characters.get((first.characters(), second.characters())) else return false
  pairs.any(((left, right)) => is_reformatted(left, first) and is_reformatted(right, second))
}

fn is_reformatted(first: Keys, second: Keys) -> Bool {
  likeness.difference(first, second) is some(difference) and difference.is_formatting()
}

pub spec fn Rejections.covers(self, mapping: Mapping) -> Bool {
  every pair in mapping.rejected {
    @has(mapping.clean(pair.0), mapping.clean(pair.1))
      and @has(mapping.clean(pair.1), mapping.clean(pair.0))
  }
}
