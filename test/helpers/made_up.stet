// Made-up words, for the scripts and the tests.

import random

const letters = "eeeeaaaiiooutttnnssrrllcdmphgbfykvw"
const consonants = "bdfgklmnprstvz"
const vowels = "aeiou"

// Returns 4 to 10 letters, each about as likely as in English.
pub fn word(edit rng: random.Rng) -> Text {
  var text = ""
  for _ in 0..4 + rng.below(7) { text.push(letters[rng.below(letters.size)]) }
  text
}

// Returns three syllables, such as "bakodu". These words all have one size and few different
// letters, which makes them hard for a sketch to tell apart.
pub fn syllables(edit rng: random.Rng) -> Text {
  var text = ""
  for _ in 0..3 {
    text.push(consonants[rng.below(consonants.size)])
    text.push(vowels[rng.below(vowels.size)])
  }

  text
}
