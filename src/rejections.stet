// An index of a mapping's rejections, for the many lookups of one review.

import ./mapping { Mapping }

// Each pair is cleaned, and is there in both orders.
pub type Rejections { pairs: Set<(Text, Text)> }

pub fn Rejections.of(mapping: Mapping) -> Rejections {
  claim result.covers(mapping)

  var pairs = Set<(Text, Text)>()
  for pair in mapping.rejected {
    pairs.put((mapping.clean(pair.0), mapping.clean(pair.1)))
    pairs.put((mapping.clean(pair.1), mapping.clean(pair.0)))
  }

  Rejections { pairs }
}

// Both labels have to be clean already.
pub fn Rejections.has(self, first: Str, second: Str) -> Bool { @pairs.has((first, second)) }

pub spec fn Rejections.covers(self, mapping: Mapping) -> Bool {
  every pair in mapping.rejected {
    @has(mapping.clean(pair.0), mapping.clean(pair.1))
      and @has(mapping.clean(pair.1), mapping.clean(pair.0))
  }
}
