// Which label comes first makes no difference, so each example is tried both ways.
fn between(first: Str, second: Str) -> Difference? {
  found = difference(Keys.of(first), Keys.of(second))
  expect difference(Keys.of(second), Keys.of(first)) == found
  found
}

expect between("New York", each("new york", "NEW YORK", " New York\t")) == :case
expect between("Café", "CAFE\u{301}") == :case
expect between("", " ") == :case

expect between("New York", each("New-York", "newyork", "New  York.", "Néw York")) == :punctuation
expect between("Food & Drink", "food and drink") == :punctuation
expect between("Q1", "Q-1") == :punctuation

expect between("Human Resources", "resources, human") == :word_order
expect between("Women's Shoes", "Shoes (womens)") == :word_order

expect between("Sales", "Legal") is none
expect between("?", each("-", "", "Sales")) is none

test "labels with different numbers or symbols are never alike" {
  expect between("Grade 10", each("Grade 11", "Grade 1", "Grade 1.0", "Grade")) is none
  expect between("1 to 2", "2 to 1") is none
  expect between("C", each("C++", "C#")) is none
  expect between("Age <18", "Age >18") is none
  expect between("👍", "👎") is none
}
