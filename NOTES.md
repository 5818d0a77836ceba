# Notes

## Open questions
None.

## Rules that must always hold
1. Cleaning my data twice gives the same result as cleaning it once.
2. Cleaning never loses or invents a row: the counts add up to the same total.
3. A merge that I rejected is never proposed again, either way round or by way of other merges.
   A rejection ends only when I withdraw it.
4. If a variant is equally close to two standard forms, the choice is mine.
5. Only a rare label is proposed for folding, and only into a much more common form, so two popular
   lookalikes stay apart, even if only their case differs. By default that's 5 times the rows, and 50
   rows is popular. A standard form in the mapping counts as popular. The groups of a grouped review
   are the one exception: labels that differ only in case or punctuation are grouped whatever their counts.
6. No label changes unless I accepted that, and I'm told of every label that the mapping doesn't know.
7. My decisions are the same after they've been saved and loaded. A mapping that I saved with an earlier
   version still loads, and cleans exactly as it did.
8. If a doubtful label with more rows is a close match for a label, that label is never proposed for
   another that's no closer, and so never on a loose guess.
9. I can accept all of a review's proposals, in any order, and none is refused.
10. Two labels never look alike if they differ in their numbers or minus signs, or if both have numerals
    and they differ in those. README.md defines these.
11. A label with a lone letter added is never a close match for the label without it.
12. Grouping counts every row once. No label is in two groups, and no group holds a pair that I rejected.
13. I can accept any of a grouped review's proposals and groups, keeping the leaders' spellings, in any
    order. None is refused, and accepting them all cleans each label the same way, whatever the order.
14. Accepting a group is all or nothing. If it's refused, my mapping is as it was.
15. After a rename, every label that was cleaned to the old name is cleaned to the new one, except a name
    that I retired. Every other label is cleaned as before.
16. A rename that's refused leaves my mapping as it was.
17. A rejection stops exactly the matches that README.md's rule gives: its two labels, the two that they're
    cleaned to, and their spellings that are closer than the match and aren't kept apart from them.

## Other rules
- Spaces around a label count as a difference in case. Accents, other spacing, and "&" for "and"
  count as differences in punctuation.
- Two labels are alike only if they have the same numbers and symbols, in the same order. An
  apostrophe or a raised digit ends a number, so neither "5'1" nor "5¹" is "51".
- ".5" is read as "0.5" before a dash is judged, so "-.5" has a minus sign, and "A-.5", like "A-0.5", has
  none. Invisible characters are passed over, and so is an apostrophe when a word's letters are counted.
- A label that's blank or all punctuation is alike only to the same label with other spaces around it.
- The shorter of two labels needs 2 letters for containment, 3 for truncation, 4 for one typo and 8
  for two. Swapping two neighboring letters is one typo.
- Replacing a letter that stands alone ("Plan A", "Plan B") isn't a typo, even if it stands alone in
  just one of the labels ("PlanB").
- If an added lone letter isn't containment, it may still be two typos, given 8 letters: "Health Plan B"
  is a loose guess for "Healthplan". A letter counts as added whenever the labels can be read that way,
  so "Class S" isn't one typo from "Clas S".
- Adding the word "no", "non" or "not" to a label is never containment, truncation or two typos.
- Any difference may come with differences in case and punctuation, but the others don't combine: a
  label with both a typo and its words in another order isn't matched.
- Word order, containment and truncation need the words split in the same places, so "E-mail Marketing"
  isn't matched with "Marketing, Email" or "Email".
- Within a batch, an unfamiliar label is a standard form if it has at least two rows and isn't rare
  enough to fold into another. So labels that each appear once aren't compared with each other.
- A label is compared only with standard forms, and the doubtful labels that count as such for it. If
  the closest isn't common enough to take it, the label is listed as a lookalike, and isn't proposed
  for a farther one.
- A label's rare rewriting can cost it its proposal. With "Human Resources" (500), "Human Resorces" (20)
  and "Resorces, Human" (2), the last is a standard form, and the second is only listed as its lookalike.
- A doubtful label with a close standard form of equal rows is its lookalike, and gets no loose guess.
- The matches that decide whether a label is doubtful include the doubtful labels with more rows that
  differ from it closely. A match by way of an accepted variant's case differs only in case. A rejected
  pair isn't a match, so it has no part in this.
- A spelling is kept apart from a rejected label if `keeps_apart` says so, which goes by what the two are
  cleaned to. So "Polish" is still kept apart from "polish" once that's renamed.
- A rejection may stop the match of a doubtful label and its spelling, which may then get a loose guess.
- A label that differs from an accepted variant only in case, punctuation or word order is as close
  to that variant's standard form as it is to the variant.
- If both labels of a rejected pair would be folded into the same standard form, neither is proposed,
  and both are listed as its lookalikes.
- Of the proposals that are left, a chain is held back if it starts at one label of a rejected pair and
  ends where the other would end up. If both labels start such chains, both loose guesses are held back.
- Only a rejected pair itself, or what it was folded into, holds back proposals that would join it by way
  of another label. The same pair written another way doesn't.
- Forgetting a label doesn't undo one step of a chain. Once A is folded into B and B into C, forgetting B
  leaves A in C.
- A label that fits several leaders joins none, even if it's closer to one of them. A standard form that
  it fits in several ways is still one leader.
- For a label's rank, any white space counts as a space, and capital and small letters may be of any
  script. Unicode order is the order of code points.
- A group's labels are accepted in the order that it lists them, leader first, and a refusal names the
  first conflict. So a member that I've since folded into an earlier member goes along with that one,
  and one that I've folded into a later member is a conflict.
- If the spelling to keep has since been folded into another label, the whole group follows it there.
- A label that isn't a standard form can't be renamed, even to itself. If both names are wrong, the refusal
  is about the old one.
- A rejection of just the old name and the new one stops an ordinary rename. It doesn't stop one that retires
  the old name, since those two stay apart, though the old name's variants do go to the new one. So two names
  that were rejected as a pair can still be swapped.
