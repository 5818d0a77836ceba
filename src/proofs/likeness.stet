// Why an added word is always found, and is never mere formatting.

part of likeness

proof fn an_added_word_adds_its_size(shorter: Keys, longer: Keys) {
  claim every i, word in longer.words {
    if is_added(i, shorter, longer) {
      shorter.joined.size + keys.characters_of(word).size == longer.joined.size
    }
  } by {
    keys.characters_lie_around_a_word(longer.words, i)
  }
}

// The labels agree at least as far as the added word, from either end.
proof fn an_added_word_is_within_shared_ends(shorter: Keys, longer: Keys, before: Int, after: Int) {
  require are_shared_ends(shorter.joined, longer.joined, before, after)
  claim every i in 0..longer.words.size {
    if is_added(i, shorter, longer) {
      start = keys.characters_in(longer.words[..i]).size
      start <= before and start + after >= shorter.joined.size
    }
  } by {
    keys.characters_lie_around_a_word(longer.words, i)
    an_insertion_is_within_shared_ends(
      keys.characters_in(longer.words[..i]),
      keys.characters_of(longer.words[i]),
      keys.characters_in(longer.words[i + 1..]),
      before,
      after,
    )
  }
}

proof fn an_insertion_is_within_shared_ends(
  start: [Char],
  middle: [Char],
  end: [Char],
  before: Int,
  after: Int,
) {
  claim if are_shared_ends(start + end, start + middle + end, before, after) {
    start.size <= before and end.size <= after
  }
}

// The texts differ just past these many characters from their start and their end, unless one ends.
spec fn are_shared_ends(first: [Char], second: [Char], before: Int, after: Int) -> Bool {
  most = min(first.size, second.size)
  0 <= before <= most
    and 0 <= after <= most
    and (before == most or first[before] != second[before])
    and (after == most or first[first.size - 1 - after] != second[second.size - 1 - after])
}
