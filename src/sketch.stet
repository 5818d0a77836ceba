// A few numbers that sum up a label, and rule out most pairs without a look at their text. They
// have to do that even for labels that share most of their words.

part proofs/sketch

import ./fingerprints
import ./keys { Keys }
import ./likeness
import ./typos

pub type Sketch { typo_bits: TypoBits, views: [View; view_count] }

// Enough of a sketch to rule out most pairs, in little memory.
pub type Glance { typo_bits: TypoBits, view: View }

// What tells whether two labels may be a typo or two apart. Its bits are flipped, and not set, so
// that whatever two labels share cancels out.
type TypoBits {
  size: Size,
  // A bit for each character, on top of a hash of the figures, which have to be the same.
  characters: u64,
  // A bit for each two neighboring characters.
  neighbors: u64,
}

// What tells whether one label may be part of another. Shared words do fill these bits up, so a
// sketch has several views, and a pair that gets past one by chance seldom gets past them all.
type View {
  initial: Char?,
  // A bit for each word.
  words: u64,
  // A bit for each of this view's share of the words' prefixes, which goes by the word's place too.
  prefixes: u64,
}

const view_count = 4

// Which of the views this is.
type Angle = Int where 0 <= it < view_count

// What comes before a label's first character, and after its last.
const edge = ' '

pub fn Sketch.of(keys: Keys) -> Sketch {
  claim result.sums_up(keys)

  var views = [View { initial: keys.joined.first(), words: 0, prefixes: 0 }; view_count]
  for place, word in keys.words {
    invariant every angle in 0..view_count {
      views[angle].initial == keys.joined.first()
        and views[angle].words == word_bits(keys.words[..place], angle)
        and views[angle].prefixes == all_prefix_bits(keys.words[..place], angle)
    }

    (hash, bits) = hash_with_prefixes(word.bytes, place)
    for angle in 0..view_count {
      views[angle].words |= bit(hash, angle)
      views[angle].prefixes |= bits[angle]
    }
  }

  Sketch { typo_bits: TypoBits.of(keys), views }
}

// Returns a word's hash, and the bits of its prefixes, which are dealt out to the views in turn.
inline fn hash_with_prefixes(word: [u8], place: Size) -> (u64, [u64; view_count]) {
  claim result.0 == hash_of(word)
  claim every angle in 0..view_count { result.1[angle] == prefix_bits(word, place, angle) }

  var hash: u64 = 0, bits: [u64; view_count] = [0; view_count]
  for at, byte in word {
    invariant hash == hash_of(word[..at])
    invariant every angle in 0..view_count { bits[angle] == prefix_bits(word[..at], place, angle) }

    hash = mixed(hash, u64(byte))
    bits[at % view_count] |= bit(mixed(hash, u64(place)))
  }

  (hash, bits)
}

fn TypoBits.of(keys: Keys) -> TypoBits {
  claim result.sums_up(keys)

  var characters: u64 = 0, neighbors: u64 = 0, previous = edge
  for at, char in keys.joined {
    invariant (characters ^ character_bits(keys.joined[at..])) == character_bits(keys.joined)
    invariant (neighbors ^ neighbor_bits(previous, keys.joined[at..]))
      == neighbor_bits(edge, keys.joined)

    prove character_bits(keys.joined[at..])
      == (character_bit(char) ^ character_bits(keys.joined[at + 1..]))
    prove neighbor_bits(previous, keys.joined[at..])
      == (pair_bit(previous, char) ^ neighbor_bits(char, keys.joined[at + 1..]))
    characters ^= character_bit(char)
    neighbors ^= pair_bit(previous, char)
    previous = char
  }

  TypoBits {
    size: keys.joined.size,
    characters: fingerprints.seed(keys.figures) ^ characters,
    neighbors: neighbors ^ pair_bit(previous, edge),
  }
}

inline fn character_bit(char: Char) -> u64 { u64(1) << (Int(char) % 64) }

inline fn pair_bit(first: Char, second: Char) -> u64 {
  (low, high) = (min(Int(first), Int(second)), max(Int(first), Int(second)))
  bit(mixed(mixed(0, u64(low)), u64(high)))
}

// Multiplying by the golden ratio spreads any change over a hash's high bits.
inline fn mixed(hash: u64, number: u64) -> u64 { (hash ^ number) *% 0x9e37_79b9_7f4a_7c15 }

// Each angle reads another six of a hash's high bits.
inline fn bit(hash: u64, angle: Angle = 0) -> u64 { u64(1) << ((hash >> (58 - 6 * angle)) % 64) }

pub fn Sketch.glance(self) -> Glance { Glance { typo_bits: @typo_bits, view: @views[0] } }

pub inline fn Glance.may_resemble(self, other: Glance) -> Bool {
  @view.may_be_nested(other.view) or @typo_bits.may_be_mistyped(other.typo_bits)
}

pub fn Sketch.may_resemble(self, other: Sketch) -> Bool {
  if @typo_bits.may_be_mistyped(other.typo_bits) { return true }
  for angle, view in @views {
    if not view.may_be_nested(other.views[angle]) { return false }
  }

  true
}

// A typo takes away at most one character and adds at most one. It parts at most two pairs of
// neighbors and makes at most two, even if it's a swap, since a pair's order doesn't count.
inline fn TypoBits.may_be_mistyped(self, other: TypoBits) -> Bool {
  most = if @size < likeness.letters_for_two_typos { 1 } else { 2 }
  (@neighbors ^ other.neighbors).count_ones() <= 4 * most
    and (@characters ^ other.characters).count_ones() <= 2 * most
    and (@size - other.size).abs() <= most
}

// Whether either label may have all the other's words, or be truncated by it.
inline fn View.may_be_nested(self, other: View) -> Bool {
  are_nested(@words, other.words)
    or (are_nested(@prefixes, other.prefixes) and @initial == other.initial)
}

inline fn are_nested(first: u64, second: u64) -> Bool {
  (first & ~second) == 0 or (second & ~first) == 0
}

pub spec fn Sketch.sums_up(self, keys: Keys) -> Bool {
  opaque
  @typo_bits.sums_up(keys) and every angle in 0..view_count { @views[angle].sums_up(keys, angle) }
}

spec fn TypoBits.sums_up(self, keys: Keys) -> Bool {
  @size == keys.joined.size
    and @characters == (fingerprints.seed(keys.figures) ^ character_bits(keys.joined))
    and @neighbors == neighbor_bits(edge, keys.joined)
}

spec fn View.sums_up(self, keys: Keys, angle: Angle) -> Bool {
  @initial == keys.joined.first()
    and @words == word_bits(keys.words, angle)
    and @prefixes == all_prefix_bits(keys.words, angle)
}

spec fn character_bits(chars: [Char]) -> u64 {
  next = chars.first() else return 0
  character_bit(next) ^ character_bits(chars[1..])
}

spec fn neighbor_bits(previous: Char, chars: [Char]) -> u64 {
  decreases chars.size

  next = chars.first() else return pair_bit(previous, edge)
  pair_bit(previous, next) ^ neighbor_bits(next, chars[1..])
}

spec fn word_bits(words: [Text], angle: Angle) -> u64 {
  last = words.last() else return 0
  word_bits(words[..words.size - 1], angle) | bit(hash_of(last.bytes), angle)
}

spec fn all_prefix_bits(words: [Text], angle: Angle) -> u64 {
  last = words.last() else return 0
  place = words.size - 1
  all_prefix_bits(words[..place], angle) | prefix_bits(last.bytes, place, angle)
}

spec fn prefix_bits(word: [u8], place: Int, angle: Angle) -> u64 {
  if word.size == 0 { return 0 }
  shorter = prefix_bits(word[..word.size - 1], place, angle)
  if (word.size - 1) % view_count != angle { return shorter }
  shorter | bit(mixed(hash_of(word), u64(place.floor_mod(1 << 64))))
}

spec fn hash_of(word: [u8]) -> u64 {
  last = word.last() else return 0
  mixed(hash_of(word[..word.size - 1]), u64(last))
}

// Any two labels that look alike get past their glances and their sketches.
pub proof fn no_likeness_is_ruled_out(one: Sketch, first: Keys, other: Sketch, second: Keys) {
  require one.sums_up(first), other.sums_up(second)
  require likeness.difference(first, second) is not none
  claim one.glance().may_resemble(other.glance()) and one.may_resemble(other)

  if are_near(first, second) {
    typos_get_past(one.typo_bits, first, other.typo_bits, second)
  } else {
    prove every angle in 0..view_count { one.views[angle].may_be_nested(other.views[angle]) } by {
      parts_get_past(one.views[angle], first, other.views[angle], second, angle)
    }
  }
}
