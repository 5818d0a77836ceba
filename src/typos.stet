// Counts typos. A typo is a character that's added, dropped or replaced, or two neighbors swapped.

// Whether at most `typos` typos turn one text into the other. Each typo multiplies the work by
// four, so for one or two this is linear in the text's size, where the usual table is quadratic.
pub fn is_within(first: [Char], second: [Char], typos: Int) -> Bool {
  require 0 <= typos <= 2
  decreases typos

  if (first.size - second.size).abs() > typos { return false }

  var same = 0
  while same < first.size and same < second.size and first[same] == second[same] { same += 1 }
  left = first[same..]
  right = second[same..]

  // What's left of the other is the difference in size, which was tested above.
  if left.is_empty() or right.is_empty() { return true }
  if typos == 0 { return false }

  is_swapped = left.size >= 2 and right.size >= 2 and left[0] == right[1] and left[1] == right[0]
  is_within(left[1..], right[1..], typos - 1)
    or is_within(left[1..], right, typos - 1)
    or is_within(left, right[1..], typos - 1)
    or (is_swapped and is_within(left[2..], right[2..], typos - 1))
}
