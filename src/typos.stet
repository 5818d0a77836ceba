// Counts typos. A typo is a character that's added, dropped or replaced, or two neighbors swapped.

// Whether at most `typos` typos turn one text into the other. Each typo multiplies the work by
// four, so for one or two this is linear in the text's size, where the usual table is quadratic.
pub fn is_within(first: [Char], second: [Char], typos: Int) -> Bool {
  require 0 <= typos <= 2
  decreases typos
  claim result == is_near(first, second, typos)

  if (first.size - second.size).abs() > typos { return false }

  var same = 0
  while same < first.size and same < second.size and first[same] == second[same] {
    invariant is_near(first[same..], second[same..], typos) == is_near(first, second, typos)

    same += 1
  }

  left = first[same..]
  right = second[same..]

  // What's left of the other is the difference in size, which was tested above.
  if left.is_empty() or right.is_empty() { return true }
  if typos == 0 { return false }

  is_swapped = left.size >= 2 and right.size >= 2 and left[0] == right[1] and left[1] == right[0]
  is_within(left[1..], right[1..], typos - 1)
    or is_within(left[1..], right, typos - 1)
    or is_within(left, right[1..], typos - 1)
    or (is_swapped and is_within(left[2..], right[2..], typos - 1))
}

// The same, a character at a time.
pub spec fn is_near(first: [Char], second: [Char], typos: Int) -> Bool {
  decreases first.size + second.size
  claim if result { (first.size - second.size).abs() <= typos }
  claim if result and typos == 0 { first == second }

  if typos < 0 { return false }
  if first.size == 0 or second.size == 0 { return first.size + second.size <= typos }
  if first[0] == second[0] { return is_near(first[1..], second[1..], typos) }
  is_near(first[1..], second[1..], typos - 1)
    or is_near(first[1..], second, typos - 1)
    or is_near(first, second[1..], typos - 1)
    or (first.size >= 2
      and second.size >= 2
      and first[0] == second[1]
      and first[1] == second[0]
      and is_near(first[2..], second[2..], typos - 1))
}
