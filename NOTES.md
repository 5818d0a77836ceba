# Notes

## Rules that must always hold
Comments in the code cite these by number.

1. Cleaning my data twice gives the same result as cleaning it once.
2. Cleaning never loses or invents a row: the counts add up to the same total.
3. A merge that I rejected is never proposed again, either way round or by way of other merges, until I
   withdraw the rejection. It stops exactly the matches that README.md's rule gives: its two labels, the two
   that they're cleaned to, and their spellings that are closer than the match and aren't kept apart from them.
4. If a variant is equally close to two standard forms, the choice is mine.
5. Only a rare label is proposed for folding, and only into a much more common form, so two popular
   lookalikes stay apart, even if only their case differs. By default that's 5 times the rows, and 50
   rows is popular. A standard form in the mapping counts as popular. The groups of a grouped review
   are the one exception: labels that differ only in case or punctuation are grouped whatever their counts.
6. No label changes unless I accepted that, and I'm told of every label that the mapping doesn't know.
7. My decisions are the same after they've been saved and loaded. A mapping that I saved with an earlier
   version still loads, and cleans exactly as it did.
8. If a doubtful label with more rows is a close match for a label, that label is never proposed for
   another that's no closer, and so never on a loose guess.
9. I can accept any of a review's proposals and groups, keeping the leaders' spellings, in any order. None
   is refused, and accepting them all cleans each label the same way, whatever the order.
10. Two labels never look alike if they differ in their numbers, symbols or minus signs, or if both have
    numerals and they differ in those. Their order counts too. README.md defines these.
11. A label with a lone letter added is never a close match for the label without it.
12. Grouping counts every row once. No label is in two groups, and no group holds a pair that I rejected.
13. Accepting a group and renaming are each all or nothing. If one is refused, my mapping is as it was.
14. After a rename, every label that was cleaned to the old name is cleaned to the new one, except a name
    that I retired. Every other label is cleaned as before.

## Other rules
These are the ones that neither SPEC.md nor README.md gives.

**How labels differ**
- Spaces around a label count as a difference in case. Accents, other spacing, and "&" for "and"
  count as differences in punctuation.
- A label that's blank or all punctuation is alike only to the same label with other spaces around it.
- The shorter of two labels needs 2 letters for containment, 3 for truncation, 4 for one typo and 8
  for two. Swapping two neighboring letters is one typo.
- Any difference may come with differences in case and punctuation, but the others don't combine, so a
  label with both a typo and its words in another order isn't matched. Word order, containment and
  truncation also need the words split in the same places, so "E-mail Marketing" isn't matched with
  "Marketing, Email" or "Email".
- An apostrophe or a raised digit ends a number, so neither "5'1" nor "5¹" is "51".
- ".5" is read as "0.5" before a dash is judged, so "-.5" has a minus sign, and "A-.5", like "A-0.5", has
  none. Invisible characters are passed over, and so is an apostrophe when a word's letters are counted.
- Replacing a letter that stands alone ("Plan A", "Plan B") isn't a typo, even if it stands alone in
  just one of the labels ("PlanB").
- If an added lone letter isn't containment, it may still be two typos, given 8 letters: "Health Plan B"
  is a loose guess for "Healthplan". A letter counts as added whenever the labels can be read that way,
  so "Class S" isn't one typo from "Clas S".
- Adding the word "no", "non" or "not" to a label is never containment, truncation or two typos.

**Reviews**
- Within a batch, an unfamiliar label is a standard form if it has at least two rows and isn't rare
  enough to fold into another. So labels that each appear once aren't compared with each other.
- If a label's closest match isn't common enough to take it, the label is listed as a lookalike, and
  isn't proposed for a farther one. That goes for a doubtful label beside a close standard form of equal rows.
- A label that differs from an accepted variant only in case, punctuation or word order is as close
  to that variant's standard form as it is to the variant, also in judging whether it's doubtful.
- The matches that decide whether a label is doubtful include the doubtful labels with more rows that
  differ from it closely.

**Rejections**
- A pair that a rejection stops isn't a match. So it has no part in whether a label is doubtful, and a
  spelling that's stopped from matching its doubtful label may get a loose guess.
- `keeps_apart` goes by what two labels are cleaned to, so "Polish" is still kept apart from "polish" once
  that's renamed.
- If both labels of a rejected pair would be folded into the same standard form, neither is proposed, and
  both are listed as its lookalikes. Of the proposals that are left, a chain is held back if it starts at one
  label of a rejected pair and ends where the other would end up. If both labels start such chains, both
  loose guesses are held back.

**Groups**
- A label that fits several leaders joins none, even if it's closer to one of them. A standard form that
  it fits in several ways is still one leader.
- For a label's rank, any white space counts as a space, and capital and small letters may be of any
  script. Unicode order is the order of code points.
- A group's labels are accepted in the order that it lists them, leader first, and a refusal names the
  first conflict. So a member that I've since folded into an earlier member goes along with that one,
  and one that I've folded into a later member is a conflict.
- If the spelling to keep has since been folded into another label, the whole group follows it there.

**Renames**
- A label that isn't a standard form can't be renamed, even to itself. If both names are wrong, the refusal
  is about the old one.
- A rejection of just the old name and the new one stops an ordinary rename. It doesn't stop one that retires
  the old name, since those two stay apart, though the old name's variants do go to the new one. So two names
  that were rejected as a pair can still be swapped.
