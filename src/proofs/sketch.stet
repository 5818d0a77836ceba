// Why a sketch's bits differ no more than its label does.

part of sketch

proof fn characters_are_nested(part: [Char], whole: [Char]) {
  claim if every char in part { whole.has(char) } {
    (character_bits(part) & ~character_bits(whole)) == 0
  }

  if part.size > 0 {
    character_bit_is_set(whole, part[0])
    characters_are_nested(part[1..], whole)
  }
}

proof fn character_bit_is_set(chars: [Char], char: Char) {
  claim if chars.has(char) { (character_bit(char) & ~character_bits(chars)) == 0 }
}

proof fn words_are_nested(part: [Text], whole: [Text]) {
  claim if every word in part { whole.has(word) } { (word_bits(part) & ~word_bits(whole)) == 0 }

  if part.size > 0 {
    word_bit_is_set(whole, part[0])
    words_are_nested(part[1..], whole)
  }
}

proof fn word_bit_is_set(words: [Text], word: Text) {
  claim if words.has(word) { (bit_of(word) & ~word_bits(words)) == 0 }
}

// How many characters' bits only one of two texts has.
spec fn gap(first: [Char], second: [Char]) -> Int {
  (character_bits(first) ^ character_bits(second)).count_ones()
}

// Setting a character's bit on one side adds at most one to the gap, and on both sides, nothing.
proof fn one_bit(first: u64, second: u64, char: Char) {
  spec bit = character_bit(char)
  spec before = (first ^ second).count_ones()
  claim ((bit | first) ^ second).count_ones() <= before + 1
  claim (first ^ (bit | second)).count_ones() <= before + 1
  claim ((bit | first) ^ (bit | second)).count_ones() <= before
}

proof fn one_character(first: [Char], second: [Char]) {
  claim first.size == 0 or gap(first, second) <= gap(first[1..], second) + 1
  claim second.size == 0 or gap(first, second) <= gap(first, second[1..]) + 1
  claim if first.size > 0 and second.first() == first[0] {
    gap(first, second) <= gap(first[1..], second[1..])
  }

  if first.size > 0 {
    one_bit(character_bits(first[1..]), character_bits(second), first[0])
  }

  if first.size > 0 and second.size > 0 {
    one_bit(character_bits(first[1..]), character_bits(second[1..]), first[0])
  }
}

proof fn typos_change_few_bits(first: [Char], second: [Char], count: Int) {
  require typos.is_near(first, second, count)
  decreases first.size + second.size
  claim gap(first, second) <= 2 * count

  one_character(first, second)
  if first.size > 0 and typos.is_near(first[1..], second, count - 1) {
    typos_change_few_bits(first[1..], second, count - 1)
  } else if second.size > 0 and typos.is_near(first, second[1..], count - 1) {
    typos_change_few_bits(first, second[1..], count - 1)
  } else if first.size == 0 or second.size == 0 {
    prove first.size == 0 and second.size == 0
  } else if first[0] == second[0] {
    typos_change_few_bits(first[1..], second[1..], count)
  } else if typos.is_near(first[1..], second[1..], count - 1) {
    typos_change_few_bits(first[1..], second[1..], count - 1)
    one_character(first[1..], second)
  } else {
    typos_change_few_bits(first[2..], second[2..], count - 1)
    swapped = [second[1], second[0]] + second[2..]
    characters_are_nested(second, swapped)
    characters_are_nested(swapped, second)
    prove character_bits(swapped) == character_bits(second)
    one_character(first, swapped)
    one_character(first[1..], swapped[1..])
  }
}
