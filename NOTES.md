# Notes

## Open questions
- **How rare is rare, and how popular is popular?** SPEC.md gives no numbers. "Much more common" is
  taken as 5 times the count, and "popular" as 50 rows. The caller can change both.
- **Are "New York" and "new york" left apart if both are popular?** Taken as yes, since SPEC.md makes
  no exception for case. The caller is told of the pair, and can merge it by hand.
- **Does a standard form have to be common in every batch?** Taken as no. One that's in the mapping
  counts as popular, or a small later batch would get no proposals.
- **Can a rejection be taken back?** SPEC.md says "never". Taken as: only by a call that does nothing
  else, so that a slip can be mended.

## Rules that must always hold
1. Cleaning my data twice gives the same result as cleaning it once.
2. Cleaning never loses or invents a row: the counts add up to the same total.
3. A merge that I rejected is never proposed again, either way round or by way of other merges.
4. If a variant is equally close to two standard forms, the choice is mine.
5. Only a rare label is proposed for folding, and only into a much more common form, so two popular
   lookalikes stay apart.
6. No label changes unless I accepted that, and I'm told of every label that the mapping doesn't know.
7. My decisions are the same after they've been saved and loaded.

## Other rules
- Spaces around a label count as a difference in case. Accents, other spacing, and "&" for "and"
  count as differences in punctuation.
- Two labels are alike only if they have the same numbers and symbols, in the same order. A dash is
  punctuation, even where it means minus.
- A label that's blank or all punctuation is alike only to the same label with other spaces around it.
- The shorter of two labels needs 2 letters for containment, 3 for truncation, 4 for one typo and 8
  for two. Swapping two neighboring letters is one typo.
- Replacing a letter that stands alone ("Plan A", "Plan B") isn't a typo, and a label isn't contained
  in one that adds "no", "non" or "not".
- Any difference may come with differences in case and punctuation, but the others don't combine: a
  label with both a typo and its words in another order isn't matched.
- Within a batch, an unfamiliar label is a standard form if it has at least two rows and isn't rare
  enough to fold into another. So labels that each appear once aren't compared with each other.
- A label is compared only with standard forms. If the closest isn't common enough to take it, the
  label is listed as a lookalike, and isn't proposed for a farther one.
- A rejection also stops proposals for the same pair in another case, punctuation or word order,
  unless that was the only difference between the two.
- A label that differs from an accepted variant only in case, punctuation or word order is as close
  to that variant's standard form as it is to the variant.
- If both labels of a rejected pair would be folded into the same standard form, neither is proposed,
  and both are listed as its lookalikes.
