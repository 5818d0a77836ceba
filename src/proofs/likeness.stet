// Why an added word is always found, and is never mere formatting.

part of likeness

proof fn an_added_word_adds_its_size(shorter: Keys, longer: Keys) {
  claim every i, word in longer.words {
    if is_added(i, shorter, longer) {
      shorter.joined.size + keys.characters_of(word).size == longer.joined.size
    }
  } by {
    keys.characters_lie_around_a_word(longer.words, i)
  }
}

// The texts differ just past these many characters from their start and their end, unless one ends.
spec fn are_shared_ends(first: [Char], second: [Char], before: Int, after: Int) -> Bool {
  most = min(first.size, second.size)
  0 <= before <= most
    and 0 <= after <= most
    and (before == most or first[before] != second[before])
    and (after == most or first[first.size - 1 - after] != second[second.size - 1 - after])
}
