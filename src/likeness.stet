// Says whether two labels look alike, and how closely.

part proofs/likeness

import ./keys { Keys }
import ./typos

// The fewest letters that the shorter label needs. Below these, too many real words are alike.
const letters_for_containment = 2
const letters_for_truncation = 3
const letters_for_one_typo = 4
pub const letters_for_two_typos = 8

// How two labels differ. The smaller the distance, the closer they are. The last three are all
// loose guesses, so none of them beats another.
pub table Difference | distance: Int {
  case               | 0
  punctuation        | 1
  word_order         | 2
  one_typo           | 3
  truncation         | 4
  containment        | 4
  two_typos          | 4
}

// Whether the labels have the same words, and only write them differently.
pub fn Difference.is_formatting(self) -> Bool { self is :case | :punctuation | :word_order }

// Whether the labels are spellings of the same thing. Any other difference is a loose guess.
pub fn Difference.is_close(self) -> Bool { self is :case | :punctuation | :word_order | :one_typo }

// Returns the closest way in which two labels are alike, or none if they aren't.
pub fn difference(first: Keys, second: Keys) -> Difference? {
  claim if result is some(found) { is_borne_out(found, first, second) }
  claim if result is some(found) { keeps_meaning(found, first, second) }

  proof an_added_word_adds_its_size(first, second)
  if first.caseless == second.caseless { return :case }

  // Labels such as "?" and "-" are all punctuation, so nothing is left to compare.
  if first.words.is_empty() or second.words.is_empty() { return none }

  // "Grade 1" isn't a way to spell "Grade 2", and nor is "C++" a way to spell "C#".
  if first.figures != second.figures { return none }
  if differ_in_numerals(first, second) { return none }

  if first.joined == second.joined { return :punctuation }
  if first.sorted_words == second.sorted_words {
    proof keys.reordering_keeps_characters(first.words, second.words)
    return :word_order
  }

  letters = min(first.letter_count, second.letter_count)
  if letters >= letters_for_one_typo
      and are_typos(first, second, 1)
      and not differ_by_a_word(first, second, is_lone_letter) {
    return :one_typo
  }

  if letters >= letters_for_containment
      and (is_contained(first, second) or is_contained(second, first)) {
    return :containment
  }

  if letters >= letters_for_truncation
      and (is_truncated(first, second) or is_truncated(second, first)) {
    return :truncation
  }

  if letters >= letters_for_two_typos and are_typos(first, second, 2) { return :two_typos }
  none
}

// If only one label has a numeral, it may be a mere letter, as in "X-Ray" beside "Xray".
fn differ_in_numerals(first: Keys, second: Keys) -> Bool {
  not first.numerals.is_empty()
    and not second.numerals.is_empty()
    and first.numerals != second.numerals
}

fn are_typos(first: Keys, second: Keys, count: Int) -> Bool {
  require 1 <= count <= 2

  typos.is_within(first.joined, second.joined, count)
    and not differ_in_a_lone_letter(first, second)
    and not replace_a_lone_letter(first, second, count)
    and not differ_by_a_word(first, second, is_negation)
}

// Whether one label is the other with such a word put in, however the rest is spaced. "No
// Insurance" and "Hepatitis B" have just a letter or two more than they would without it, but those
// aren't typos.
fn differ_by_a_word(first: Keys, second: Keys, is_such: pure fn(Str) -> Bool) -> Bool {
  adds_a_word(first, second, is_such) or adds_a_word(second, first, is_such)
}

fn adds_a_word(shorter: Keys, longer: Keys, is_such: pure fn(Str) -> Bool) -> Bool {
  claim result
    or every i, word in longer.words { not (is_such(word) and is_added(i, shorter, longer)) }

  (before, after) = shared_ends(shorter.joined, longer.joined)
  proof an_added_word_adds_its_size(shorter, longer)
  var at = 0
  for i, word in longer.words {
    invariant at == keys.characters_in(longer.words[..i]).size
    invariant every earlier in 0..i {
      not (is_such(longer.words[earlier]) and is_added(earlier, shorter, longer))
    }

    proof keys.later_words_start_later(longer.words, i)
    if at > before { break }
    size = word.char_count()
    is_all_that_differs =
      shorter.joined.size + size == longer.joined.size and at + after >= shorter.joined.size
    if is_all_that_differs and is_such(word) { return true }
    at += size
  }

  false
}

fn is_negation(word: Str) -> Bool { word is "no" | "non" | "not" }

// A letter that stands alone names something, as in "Plan A" and "Plan B".
fn is_lone_letter(word: Str) -> Bool { word.char_count() == 1 }

// Returns how many characters two texts have in common at their start, and at their end.
fn shared_ends(first: [Char], second: [Char]) -> (Size, Size) {
  claim are_shared_ends(first, second, result.0, result.1)

  most = min(first.size, second.size)
  var before = 0, after = 0
  while before < most and first[before] == second[before] { before += 1 }
  while after < most and first[first.size - 1 - after] == second[second.size - 1 - after] {
    after += 1
  }

  (before, after)
}

// Whether the labels have different lone letters at the same place among their words.
fn differ_in_a_lone_letter(first: Keys, second: Keys) -> Bool {
  if first.words.size != second.words.size { return false }
  for i, word in first.words {
    other = second.words[i]
    if word != other and is_lone_letter(word) and is_lone_letter(other) { return true }
  }

  false
}

// The same for labels whose words don't line up, such as "Health Plan A" and "Healthplan B". Each
// of one or two typos is at the first place where the labels differ, or at the last.
fn replace_a_lone_letter(first: Keys, second: Keys, count: Int) -> Bool {
  require 1 <= count <= 2

  (before, after) = shared_ends(first.joined, second.joined)
  if max(before, after) == min(first.joined.size, second.joined.size) { return false }

  if involves_a_lone_letter(first, before, second, before)
      and typos.is_within(first.joined[before + 1..], second.joined[before + 1..], count - 1) {
    return true
  }

  left = first.joined.size - 1 - after
  right = second.joined.size - 1 - after
  involves_a_lone_letter(first, left, second, right)
    and typos.is_within(first.joined[..left], second.joined[..right], count - 1)
}

// Whether both labels have a letter at these places in `joined`, and either is a whole word.
fn involves_a_lone_letter(first: Keys, left: Size, second: Keys, right: Size) -> Bool {
  word_of_letter(first, left) is some(one)
    and word_of_letter(second, right) is some(other)
    and (is_lone_letter(one) or is_lone_letter(other))
}

// Returns the word that has this place in `joined`, or none if there's no letter there.
fn word_of_letter(label: Keys, place: Size) -> Str? {
  var ahead = place
  for word in label.words {
    size = word.char_count()
    if ahead < size {
      return if label.figures.has(word) { none } else { word }
    }

    ahead -= size
  }

  none
}

// Whether the longer label has every word of the shorter, and doesn't negate it.
fn is_contained(shorter: Keys, longer: Keys) -> Bool {
  claim if result { has_words_of(longer, shorter) }

  shorter.words.size < longer.words.size
    and shorter.words.all(word => longer.has_word(word))
    and shorter.sorted_words.filter(is_negation) == longer.sorted_words.filter(is_negation)
}

// Whether each word of the shorter label begins the longer one's word in the same place, as with
// "Cust Serv" and "Customer Service Desk", and the words that are left don't negate it.
fn is_truncated(shorter: Keys, longer: Keys) -> Bool {
  claim if result {
    keys.is_shortening(shorter.words, longer.words)
      and shorter.joined.first() == longer.joined.first()
  }

  if shorter.words.size > longer.words.size { return false }
  for i, word in shorter.words {
    if not longer.words[i].starts_with(word) { return false }
  }

  proof keys.shortening_keeps_the_initial(shorter.words, longer.words)

  // If only whole words are missing, that's for `is_contained` to judge.
  shorter.words != longer.words[..shorter.words.size]
    and not longer.words[shorter.words.size..].any(is_negation)
}

// Rules 10 and 11. Numbers and minus signs are among the figures.
pub spec fn keeps_meaning(found: Difference, first: Keys, second: Keys) -> Bool {
  first.figures == second.figures
    and (first.numerals == second.numerals
      or first.numerals.is_empty()
      or second.numerals.is_empty())
    and if found.is_close() {
      not has_lone_letter_added(first, second) and not has_lone_letter_added(second, first)
    }
}

// Without one of its lone letters, the longer label would be the shorter, however that's spaced.
spec fn has_lone_letter_added(shorter: Keys, longer: Keys) -> Bool {
  any i, word in longer.words {
    keys.characters_of(word).size == 1 and is_added(i, shorter, longer)
  }
}

spec fn is_added(i: Int, shorter: Keys, longer: Keys) -> Bool {
  0 <= i < longer.words.size
    and keys.characters_in(longer.words[..i]) + keys.characters_in(longer.words[i + 1..])
      == shorter.joined
}

// What two labels that differ in this way have in common, which is what the indexes look for.
pub spec fn is_borne_out(found: Difference, first: Keys, second: Keys) -> Bool {
  first.figures == second.figures and match found {
    :case | :punctuation => first.joined == second.joined
    :word_order => is_permutation(first.joined, second.joined) and has_words_of(first, second)
    :one_typo => typos.is_near(first.joined, second.joined, 1)
    :two_typos =>
      typos.is_near(first.joined, second.joined, 2) and first.joined.size >= letters_for_two_typos
    :containment => has_words_of(first, second) or has_words_of(second, first)
    :truncation => first.joined.first() == second.joined.first()
      and (keys.is_shortening(first.words, second.words)
        or keys.is_shortening(second.words, first.words))
  }
}

spec fn has_words_of(longer: Keys, shorter: Keys) -> Bool {
  every word in shorter.words { longer.words.has(word) }
}
