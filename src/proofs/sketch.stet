// Why a sketch's bits differ no more than its label does.

part of sketch

spec fn are_near(first: Keys, second: Keys) -> Bool {
  first.joined == second.joined
    or typos.is_near(first.joined, second.joined, 1)
    or (typos.is_near(first.joined, second.joined, 2)
      and first.joined.size >= likeness.letters_for_two_typos)
}

proof fn typos_get_past(one: TypoBits, first: Keys, other: TypoBits, second: Keys) {
  require one.sums_up(first), other.sums_up(second)
  require are_near(first, second), first.figures == second.figures
  claim one.may_be_mistyped(other)

  prove (one.characters ^ other.characters).count_ones()
    == character_gap(first.joined, second.joined)

  if first.joined != second.joined {
    count = if typos.is_near(first.joined, second.joined, 1) { 1 } else { 2 }
    typos_flip_few_characters(first.joined, second.joined, count)
    typos_flip_few_pairs(edge, first.joined, edge, second.joined, count)
  }
}

proof fn parts_get_past(one: View, first: Keys, other: View, second: Keys, angle: Angle) {
  require one.sums_up(first, angle), other.sums_up(second, angle)
  require likeness.difference(first, second) is not none, not are_near(first, second)
  claim one.may_be_nested(other)

  words_are_nested(first.words, second.words, angle)
  words_are_nested(second.words, first.words, angle)
  if keys.is_shortening(first.words, second.words) {
    prefixes_are_nested(first.words, second.words, angle)
  }

  if keys.is_shortening(second.words, first.words) {
    prefixes_are_nested(second.words, first.words, angle)
  }
}

proof fn words_are_nested(part: [Text], whole: [Text], angle: Angle) {
  claim if every word in part { whole.has(word) } {
    (word_bits(part, angle) & ~word_bits(whole, angle)) == 0
  }

  if part.last() is some(last) {
    word_bit_is_set(whole, last, angle)
    earlier = part[..part.size - 1]
    words_are_nested(earlier, whole, angle)
    prove word_bits(part, angle) == (word_bits(earlier, angle) | bit(hash_of(last.bytes), angle))
    prove if every word in part { whole.has(word) } {
      whole.has(last) and every word in earlier { whole.has(word) }
    }
  }
}

proof fn word_bit_is_set(words: [Text], word: Text, angle: Angle) {
  claim if words.has(word) {
    (bit(hash_of(word.bytes), angle) & ~word_bits(words, angle)) == 0
  }

  if words.size > 0 { word_bit_is_set(words[..words.size - 1], word, angle) }
}

proof fn prefixes_are_nested(shorter: [Text], longer: [Text], angle: Angle) {
  require keys.is_shortening(shorter, longer)
  decreases longer.size
  claim (all_prefix_bits(shorter, angle) & ~all_prefix_bits(longer, angle)) == 0

  last = longer.size - 1
  if shorter.size < longer.size {
    prefixes_are_nested(shorter, longer[..last], angle)
  } else if last >= 0 {
    prefixes_are_nested(shorter[..last], longer[..last], angle)
    a_word_has_the_bits_of_its_prefix(shorter[last].bytes, longer[last].bytes, last, angle)
  }
}

proof fn a_word_has_the_bits_of_its_prefix(prefix: [u8], word: [u8], place: Int, angle: Angle) {
  require prefix.is_prefix_of(word)
  decreases word.size
  claim (prefix_bits(prefix, place, angle) & ~prefix_bits(word, place, angle)) == 0

  if prefix.size < word.size {
    a_word_has_the_bits_of_its_prefix(prefix, word[..word.size - 1], place, angle)
  }
}

// Flipping a bit on one side adds at most one to the bits that differ, and on both sides, nothing.
proof fn one_flip(first: u64, second: u64, flip: u64) {
  require flip.count_ones() == 1

  spec before = (first ^ second).count_ones()
  claim ((flip ^ first) ^ second).count_ones() <= before + 1
  claim (first ^ (flip ^ second)).count_ones() <= before + 1
  claim ((flip ^ first) ^ (flip ^ second)).count_ones() == before
}

// How many of the bits for characters differ between two texts.
spec fn character_gap(first: [Char], second: [Char]) -> Int {
  (character_bits(first) ^ character_bits(second)).count_ones()
}

proof fn one_character(first: [Char], second: [Char]) {
  spec whole = character_gap(first, second)
  claim first.size == 0 or whole <= character_gap(first[1..], second) + 1
  claim second.size == 0 or whole <= character_gap(first, second[1..]) + 1
  claim if first.size > 0 and second.first() == first[0] {
    whole == character_gap(first[1..], second[1..])
  }

  if first.size > 0 {
    rest = character_bits(first[1..])
    one_flip(rest, character_bits(second), character_bit(first[0]))
  }

  if first.size > 0 and second.size > 0 {
    one_flip(character_bits(first[1..]), character_bits(second[1..]), character_bit(first[0]))
  }
}

proof fn typos_flip_few_characters(first: [Char], second: [Char], count: Int) {
  require typos.is_near(first, second, count)
  decreases first.size + second.size
  claim character_gap(first, second) <= 2 * count

  one_character(first, second)
  if first.size > 0 and typos.is_near(first[1..], second, count - 1) {
    typos_flip_few_characters(first[1..], second, count - 1)
  } else if second.size > 0 and typos.is_near(first, second[1..], count - 1) {
    typos_flip_few_characters(first, second[1..], count - 1)
  } else if first.size == 0 or second.size == 0 {
    prove first.size == 0 and second.size == 0
  } else if first[0] == second[0] {
    typos_flip_few_characters(first[1..], second[1..], count)
  } else if typos.is_near(first[1..], second[1..], count - 1) {
    typos_flip_few_characters(first[1..], second[1..], count - 1)
    one_character(first[1..], second)
  } else {
    // One of the swapped characters is taken from each side, and then the other is the same.
    one_character(first[1..], second)
    one_character(first[2..], second[1..])
    typos_flip_few_characters(first[2..], second[2..], count - 1)
  }
}

// How many of the bits for neighbors differ between two texts, which follow these characters.
spec fn pair_gap(left: Char, first: [Char], right: Char, second: [Char]) -> Int {
  (neighbor_bits(left, first) ^ neighbor_bits(right, second)).count_ones()
}

proof fn one_pair(left: Char, first: [Char], right: Char, second: [Char]) {
  spec whole = pair_gap(left, first, right, second)
  claim first.size == 0 or whole <= pair_gap(first[0], first[1..], right, second) + 1
  claim second.size == 0 or whole <= pair_gap(left, first, second[0], second[1..]) + 1

  // The pairs are the same, in either order.
  claim if first.size > 0
      and second.size > 0
      and ((left, first[0]) == (right, second[0]) or (left, first[0]) == (second[0], right)) {
    whole == pair_gap(first[0], first[1..], second[0], second[1..])
  }

  if first.size > 0 and second.size > 0 {
    rest = neighbor_bits(second[0], second[1..])
    prove pair_bit(right, second[0]) == pair_bit(second[0], right)
    one_flip(neighbor_bits(first[0], first[1..]), rest, pair_bit(left, first[0]))
  }
}

proof fn the_last_pairs(left: Char, right: Char) {
  claim pair_gap(left, [], right, []) <= 2 * Int(left != right)

  one_flip(0, 0, pair_bit(right, edge))
  one_flip(0, pair_bit(right, edge), pair_bit(left, edge))
}

// After a typo, the two texts follow different characters, which accounts for two of its flips.
proof fn typos_flip_few_pairs(left: Char, first: [Char], right: Char, second: [Char], count: Int) {
  require typos.is_near(first, second, count)
  decreases first.size + second.size
  claim pair_gap(left, first, right, second) <= 4 * count + 2 * Int(left != right)

  one_pair(left, first, right, second)
  if first.size > 0 and typos.is_near(first[1..], second, count - 1) {
    typos_flip_few_pairs(first[0], first[1..], right, second, count - 1)
  } else if second.size > 0 and typos.is_near(first, second[1..], count - 1) {
    typos_flip_few_pairs(left, first, second[0], second[1..], count - 1)
  } else if first.size == 0 or second.size == 0 {
    prove first.size == 0 and second.size == 0
    the_last_pairs(left, right)
  } else {
    one_pair(first[0], first[1..], right, second)
    if first[0] == second[0] {
      typos_flip_few_pairs(first[0], first[1..], second[0], second[1..], count)
    } else if typos.is_near(first[1..], second[1..], count - 1) {
      typos_flip_few_pairs(first[0], first[1..], second[0], second[1..], count - 1)
    } else {
      one_pair(first[0], first[1..], second[0], second[1..])
      typos_flip_few_pairs(first[1], first[2..], second[1], second[2..], count - 1)
    }
  }
}
