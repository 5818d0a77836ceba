// A few numbers that sum up a label, and rule out most pairs without a look at their text.

import fnv
import ./keys { Keys }

// `characters` and `words` have a bit set for each one that the label has. Several share each bit.
pub type Sketch { size: Size, initial: Char?, characters: u64, words: u64 }

pub fn Sketch.of(keys: Keys) -> Sketch {
  var characters: u64 = 0, words: u64 = 0
  for char in keys.joined { characters |= u64(1) << (Int(char) % 64) }
  for word in keys.words { words |= u64(1) << (fnv.hash_64(word) % 64) }
  Sketch { size: keys.joined.size, initial: keys.joined.first(), characters, words }
}

// This has to be true of every pair for which `likeness.difference` finds something.
pub inline fn Sketch.may_resemble(self, other: Sketch) -> Bool {
  may_be_contained = are_nested(@words, other.words)
  may_be_truncated = @initial == other.initial and are_nested(@characters, other.characters)

  // A typo adds at most one character and takes away at most one. Formatting does neither.
  may_be_mistyped =
    (@size - other.size).abs() <= 2 and (@characters ^ other.characters).count_ones() <= 4
  may_be_contained or may_be_truncated or may_be_mistyped
}

inline fn are_nested(first: u64, second: u64) -> Bool {
  ((first & ~second) == 0) | ((second & ~first) == 0)
}
