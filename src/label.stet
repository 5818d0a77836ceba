// A label's text, with the keys by which it's compared.

import ./batch { Count }
import ./keys { Keys }

pub type Label { pub readonly text: Text, pub readonly keys: Keys }
  claim @keys.are_of(@text)

pub fn Label.new(text: Str) -> Label {
  claim result.text == text

  Label { text, keys: Keys.of(text) }
}

// A label, and its rows in the cleaned batch.
pub data Tally { label: Label, count: Count }
