// Numbers under which to file a label, so that those that differ from it closely are quick to find.

import fnv
import ./keys { Keys }
import ./likeness
import ./typos

// Two labels that differ closely share at least one of these. They have the same figures, and the
// same characters in some order once each has lost at most one. So the first fingerprint is a sum
// over all the characters, and each of the others leaves one out.
pub fn of(keys: Keys) -> List<u64> {
  claim every fingerprint: u64 {
    if is_filed_under(keys, fingerprint) { result.has(fingerprint) }
  }

  var whole = seed(keys.figures)
  for at, char in keys.joined {
    invariant whole == wrapped(seed(keys.figures) + total(keys.joined[..at]))

    whole = whole +% weight(char)
  }

  var characters = keys.characters()
  characters.dedup()
  prove every char: Char {
    whole -% weight(char) == wrapped(seed(keys.figures) + total(keys.joined) - weight(char))
  }

  shortened = characters.map(char => whole -% weight(char))
  prove every char in characters { shortened.has(whole -% weight(char)) }
  prove every char in keys.joined {
    shortened.has(wrapped(seed(keys.figures) + total(keys.joined) - weight(char)))
  }

  prove every fingerprint: u64 {
    if is_filed_under(keys, fingerprint) { fingerprint == whole or shortened.has(fingerprint) }
  }

  [whole] + shortened
}

pub fn seed(figures: [Text]) -> u64 {
  var hash = fnv.hash_64("")
  for figure in figures {
    hash = fnv.hash_64(" ", earlier: fnv.hash_64(figure, earlier: hash))
  }

  hash
}

// Different characters should seldom add up to the same sum. FNV alone is too regular for that.
fn weight(char: Char) -> u64 {
  hash = fnv.hash_64(u32(Int(char)).le_bytes())
  hash *% (hash >> 32)
}

pub spec fn is_filed_under(keys: Keys, fingerprint: u64) -> Bool {
  opaque
  whole = seed(keys.figures) + total(keys.joined)
  fingerprint == wrapped(whole)
    or any char in keys.joined { fingerprint == wrapped(whole - weight(char)) }
}

spec fn total(chars: [Char]) -> Int { chars.sum(char => Int(weight(char))) }

spec fn wrapped(number: Int) -> u64 { u64(number.floor_mod(1 << 64)) }

pub proof fn close_labels_are_filed_together(first: Keys, second: Keys) {
  require likeness.difference(first, second) is some(difference) and difference.is_close()
  claim any fingerprint: u64 {
    is_filed_under(first, fingerprint) and is_filed_under(second, fingerprint)
  }

  if typos.is_near(first.joined, second.joined, 1) {
    lost = lost_weight(first.joined, second.joined)
    one_typo_loses_one_weight(first.joined, second.joined)
    shared = wrapped(seed(first.figures) + total(first.joined) - lost.0)
    prove is_filed_under(first, shared) and is_filed_under(second, shared)
  } else {
    prove is_permutation(first.joined, second.joined)
    shared = wrapped(seed(first.figures) + total(first.joined))
    prove is_filed_under(first, shared) and is_filed_under(second, shared)
  }
}

// The weight of the character that each of two texts has to lose, if they're one typo apart.
spec fn lost_weight(first: [Char], second: [Char]) -> (Int, Int) {
  decreases first.size

  if first.size == 0 or second.size == 0 { return (total(first), total(second)) }
  if first[0] == second[0] { return lost_weight(first[1..], second[1..]) }
  if first[1..] == second[1..] { return (weight(first[0]), weight(second[0])) }
  if first[1..] == second { return (weight(first[0]), 0) }
  if first == second[1..] { return (0, weight(second[0])) }
  (0, 0)
}

proof fn one_typo_loses_one_weight(first: [Char], second: [Char]) {
  require typos.is_near(first, second, 1)
  decreases first.size

  spec lost = lost_weight(first, second)
  claim total(first) - lost.0 == total(second) - lost.1
  claim lost.0 == 0 or any char in first { lost.0 == weight(char) }
  claim lost.1 == 0 or any char in second { lost.1 == weight(char) }

  if first.size > 0 and second.size > 0 {
    if first[0] == second[0] { one_typo_loses_one_weight(first[1..], second[1..]) }
  }
}
