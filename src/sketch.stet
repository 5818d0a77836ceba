// A few numbers that sum up a label, and rule out most pairs without a look at their text.

part proofs/sketch

import fnv
import ./keys { Keys }
import ./likeness
import ./typos

// `characters` and `words` have a bit set for each one that the label has. Several share each bit.
pub type Sketch { size: Size, initial: Char?, characters: u64, words: u64 }

pub fn Sketch.of(keys: Keys) -> Sketch {
  claim result.sums_up(keys)

  var characters: u64 = 0, words: u64 = 0
  for at, char in keys.joined {
    invariant (characters | character_bits(keys.joined[at..])) == character_bits(keys.joined)

    prove character_bits(keys.joined[at..])
      == (character_bit(char) | character_bits(keys.joined[at + 1..]))
    characters |= character_bit(char)
  }

  for at, word in keys.words {
    invariant (words | word_bits(keys.words[at..])) == word_bits(keys.words)

    prove word_bits(keys.words[at..]) == (word_bit(word) | word_bits(keys.words[at + 1..]))
    words |= word_bit(word)
  }

  Sketch { size: keys.joined.size, initial: keys.joined.first(), characters, words }
}

inline fn character_bit(char: Char) -> u64 { u64(1) << (Int(char) % 64) }

inline fn word_bit(word: Str) -> u64 { u64(1) << (fnv.hash_64(word) % 64) }

pub inline fn Sketch.may_resemble(self, other: Sketch) -> Bool {
  may_be_contained = are_nested(@words, other.words)
  may_be_truncated = @initial == other.initial and are_nested(@characters, other.characters)

  // A typo adds at most one character and takes away at most one. Formatting does neither.
  may_be_mistyped =
    (@size - other.size).abs() <= 2 and (@characters ^ other.characters).count_ones() <= 4
  may_be_contained or may_be_truncated or may_be_mistyped
}

inline fn are_nested(first: u64, second: u64) -> Bool {
  ((first & ~second) == 0) | ((second & ~first) == 0)
}

pub spec fn Sketch.sums_up(self, keys: Keys) -> Bool {
  opaque
  @size == keys.joined.size
    and @initial == keys.joined.first()
    and @characters == character_bits(keys.joined)
    and @words == word_bits(keys.words)
}

spec fn character_bits(chars: [Char]) -> u64 {
  if chars.size == 0 { 0 } else { character_bit(chars[0]) | character_bits(chars[1..]) }
}

spec fn word_bits(words: [Text]) -> u64 {
  if words.size == 0 { 0 } else { bit_of(words[0]) | word_bits(words[1..]) }
}

spec fn bit_of(word: Str) -> u64 {
  if keys.fits(word) { word_bit(word) } else { 0 }
}

// Any two labels that look alike get past their sketches.
pub proof fn no_likeness_is_ruled_out(one: Sketch, first: Keys, other: Sketch, second: Keys) {
  require one.sums_up(first), other.sums_up(second)
  require likeness.difference(first, second) is not none
  claim one.may_resemble(other)

  characters_are_nested(first.joined, second.joined)
  characters_are_nested(second.joined, first.joined)
  words_are_nested(first.words, second.words)
  words_are_nested(second.words, first.words)
  if typos.is_near(first.joined, second.joined, 1) {
    typos_change_few_bits(first.joined, second.joined, 1)
  }

  if typos.is_near(first.joined, second.joined, 2) {
    typos_change_few_bits(first.joined, second.joined, 2)
  }

  if is_permutation(first.joined, second.joined) {
    permutation_has_same_items(first.joined, second.joined)
    prove one.characters == other.characters
  }
}
