// A label under review, with the keys by which it's compared.

import ./batch { Count }
import ./keys { Keys }

pub type Label { pub readonly text: Text, pub readonly count: Count, pub readonly keys: Keys }
  claim @keys.are_of(@text)

pub fn Label.new(text: Str, count: Count) -> Label {
  claim result.text == text and result.count == count

  Label { text, count, keys: Keys.of(text) }
}
