// Says whether two labels look alike, and how closely.

import ./keys { Keys }

// How two labels differ. The smaller the distance, the closer they are.
pub table Difference | distance: Int {
  case               | 0
  punctuation        | 1
  word_order         | 2
}

// Returns the closest way in which two labels are alike, or none if they aren't.
pub fn difference(first: Keys, second: Keys) -> Difference? {
  if first.caseless == second.caseless { return :case }

  // Labels such as "?" and "-" are all punctuation, so nothing is left to compare.
  if first.words.is_empty() or second.words.is_empty() { return none }

  // "Grade 1" isn't a way to spell "Grade 2", and nor is "C++" a way to spell "C#".
  if first.figures != second.figures { return none }

  if first.joined == second.joined { return :punctuation }
  if first.sorted_words == second.sorted_words { return :word_order }
  none
}
