// Numbers under which to file a label, so that those that differ from it closely are quick to find.

import fnv
import ./keys { Keys }

// Two labels that differ closely share at least one of these. They have the same figures, and the
// same characters in some order once each has lost at most one. So the first fingerprint is a sum
// over all the characters, and each of the others leaves one out.
pub fn of(keys: Keys) -> List<u64> {
  var whole = fnv.hash_64(keys.figures.join(" "))
  for char in keys.joined { whole = whole +% weight(char) }

  var characters = keys.characters()
  characters.dedup()
  [whole] + characters.map(char => whole -% weight(char))
}

// Different characters should seldom add up to the same sum. FNV alone is too regular for that.
fn weight(char: Char) -> u64 {
  hash = fnv.hash_64(u32(Int(char)).le_bytes())
  hash *% (hash >> 32)
}
