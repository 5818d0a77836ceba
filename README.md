# labelfold
A Stet package that proposes standard spellings for a column of hand-entered labels. You give it
labels with counts, and accept or reject what it proposes. Your decisions become a mapping, which you
can save, and which cleans later batches and flags the labels that it doesn't know.

Add it to your project with `stet add DIR local/labelfold`, where DIR is this folder.

```stet
import local/labelfold { Batch, Mapping }

fn main() {
  january = Batch.of([("Marketing", 160), ("marketing", 9), ("Marketting", 5), ("Market", 2)])
  var mapping = Mapping.new()
  for merge in labelfold.propose(mapping, january).proposals {
    // Ask your user here. Each merge has both counts, and says how the labels differ.
    if merge.variant == "Market" {
      mapping.reject(merge.variant, merge.standard)
    } else {
      mapping.accept(merge.variant, merge.standard)
    }
  }

  saved = mapping.to_json()  // Keep this in a file or a database.

  february = Batch.of([("Marketing", 30), ("Marketting", 2), ("Legal", 9)])
  cleaned = Mapping.from_json(saved).apply(february)
  Console.print("{cleaned.batch.count("Marketing")} in Marketing")  // 32 in Marketing
  Console.print("New: {cleaned.unfamiliar.join(", ")}")  // New: Legal
}
```

demo/main.stet is a longer program, with a tie and two popular lookalikes.

## What it proposes
`propose(mapping, batch)` compares each unfamiliar label with the standard forms, which are those in
the mapping and the more common labels of the batch. These are the differences, closest first. The
first four are *close*, and the last three are *loose* guesses:

| Distance | `Difference` | Example |
|-|-|-|
| 0 | `case` | new york, New York |
| 1 | `punctuation` | e-mail, Email |
| 2 | `word_order` | Resources, Human; Human Resources |
| 3 | `one_typo` | Slaes, Sales |
| 4 | `truncation` | Cust Serv, Customer Service |
| 4 | `containment` | Sales Dept, Sales |
| 4 | `two_typos` | Marcetting, Marketing |

It returns three lists, each with the most common variant first:
- `proposals` has the rare variants that have one closest standard form, which is much more common.
- `ties` has the variants that are equally close to several standard forms, whatever their counts.
  Accept one of the `choices`, or reject the wrong ones. If they're spellings of each other, as "Sales" and
  "sales" are, accept the right one, since rejecting one may cover the other too.
- `lookalikes` has the pairs that it leaves apart, such as two popular labels. You can still accept one.

A label is *doubtful* if it's unfamiliar, has two rows or more, and is rare enough to fold, but may be a real
value. That goes by its closest matches among those that are more common or in the mapping. Either they're
loose guesses, as "Engineer" is for "Software Engineer", or none of them is common enough to take it, as with
"Band Manager" (30) beside "Bank Manager" (60) and "Manager" (500). It's never doubtful if one of them differs
from it only in case.
- It gets its own proposal, tie or lookalike, and it also counts as a standard form for each label that has
  fewer rows and differs from it closely. It attracts nothing on a loose guess.
- It's never offered as a variant of an unfamiliar label that has fewer rows and differs from it closely.
- So one review may propose "Sofware Engineer" for "Software Engineer", and that for "Engineer". You can
  accept either or both, in any order. If accepting both would join a rejected pair, the loose guess is
  listed as a lookalike instead.

A third argument, such as `Options { min_ratio: 10, popular_count: 500 }`, sets the thresholds:
- A standard form has to have `min_ratio` times the rows of its variant. The default is 5.
- A label with `popular_count` rows is never proposed for folding. The default is 50, so raise it for
  a very large column.
- A standard form that's in the mapping counts as having at least `popular_count` rows, so that it
  attracts variants even in a batch that lacks it. It's never proposed for folding itself.

A label's rare rewriting can cost it its proposal. With "Human Resources" (500), "Human Resorces" (20) and
"Resorces, Human" (2), the last is a standard form, and the second is only listed as its lookalike.

Each label is compared with each standard form, and doubtful labels are found by an index. A column of
95,000 different labels, from 5,000 real values, takes about 3 seconds and 145 MB. Words that the labels share
add little: 40,000 names of two words, each a standard form, take about 3 seconds, and 4 with " Primary School"
after each.

## What a rejection stops
In both kinds of review, a rejection covers its two labels, and the two that they're cleaned to. It also stops
a match in which either label of such a pair is spelled another way, just when each such spelling:
- differs from its label only in case, punctuation or word order;
- differs from it more closely than the match does at its closest, even if that's by way of an accepted variant;
- isn't itself kept apart from that label, as `keeps_apart` tells.

So after you reject "Re-sign" for "Resign", "re-sign" isn't offered for "Resign". "RESIGN" still is, and so is
"Re sign", which is no closer to "Re-sign" than to "Resign".

Its limits:
- If you haven't kept two spellings apart, nothing tells whether you rejected the word or its spelling. So
  rejecting "Slaes" for "sales" covers "Sales" too. Once you've rejected "Polish" for "polish", rejecting
  "Polise" for one of them leaves the other.
- Only a rejected pair itself, or what it was folded into, holds back proposals that would join it by way of
  another label. So after you reject "Sales East" for "Sales West", "sales east" and "sales west" may both be
  proposed for "Sales".

## Grouped reviews
`propose_grouped` takes the same arguments as `propose`, and settles all the ways of writing one value
together. Prefer it when case and punctuation mean nothing in your column. In a big column, popular
spellings of one value then don't tie for its typos, and in a small one, "Nurse" (3) and "nurse" (2) needn't
be merged by hand. Use `propose` if you want to judge each spelling, as with "Polish" and "polish".

```stet
import local/labelfold { Batch, Mapping }

fn main() {
  batch = Batch.of([("Sales", 500), ("sales", 60), ("SALES", 20), ("Slaes", 2)])
  var mapping = Mapping.new()
  review = labelfold.propose_grouped(mapping, batch)

  // Ask your user about each. Here "Slaes" (2) is proposed for "Sales" (580).
  for merge in review.proposals { mapping.accept(merge.variant, merge.standard) }
  for group in review.groups {
    Console.print("{group.total}: {group.labels().join(", ")}")  // 580: Sales, sales, SALES
    mapping.accept_group(group)  // To keep another spelling, add `keep: "SALES"`.
  }

  for label, count in mapping.apply(batch).batch.counts {
    Console.print("{label}: {count}")  // Sales: 582
  }
}
```

It cleans the batch by the mapping first, and decides nothing.
- A label *fits* another if they differ only in case or punctuation, whatever their counts. It also fits a
  standard form by way of an accepted variant. A rejection that would stop the proposal stops the fit.
- Labels *rank* by most rows. With equal rows, one without spaces around it comes first, then one that has
  both capital and small letters, then the first in Unicode order.
- Every standard form in the mapping is a *leader*, even with no rows. So is each unfamiliar label, taken by
  rank, if a rejection names that exact label, or if it fits no leader so far.
- Each other unfamiliar label is then a *member* of the leader that it fits. If it fits several, it joins
  none, and is reviewed on its own.

`groups` has each leader that has a member, with the largest total first, and equal totals in the leaders'
Unicode order. A `Group` has its `leader`, the `leader_count`, its `members` by rank, each with a `label` and
a `count`, and the `total`. `proposals`, `ties` and `lookalikes` are what `propose` gives once each member's
rows are moved to its leader, so they go by the totals and name no member. An unfamiliar leader may itself be
proposed for folding. If you keep the leaders' spellings, you can accept any of the groups and proposals, in
any order.

Its limits:
- A label that's named in a rejection never joins a group, whatever it was rejected for. It may lead one.
- Word order and typos don't make a fit, so a popular typo is still only a lookalike. Grouping can make one
  popular, as "Marketting" (30) and "marketting" (25) are together.
- Fitting has the limits of the next section, and no counts to hold it back, so look over a group before
  you accept it. "Hotel ****" fits "Hotel ***". Members are compared only with their leader, so "Phase III" and
  "Phase I/II" may both join "PhaseIII".
- Grouping adds about a second for 200,000 labels, and the rest takes as long as `propose` would on the
  totals. That's usually less than on the batch itself: the 95,000 labels above take about three quarters of the
  time. But it's more if grouping makes many new standard forms, since each label is compared with each of
  those. 20,000 values that each appear just twice, in two spellings, take half a second, which is ten
  times as long, and that grows with the square of their number.

## What it keeps apart
A missed match is better than a wrong one, so these rules come before the differences above. They only
decide which labels look alike, and you can still accept any pair by hand.

**Roman numerals.** A word made only of the letters I, V and X, in any case, is a numeral. Two labels that
both have numerals are alike only if they have the same ones, in the same order. So "Stage III" doesn't
match "Stage II", nor "Phase I/II" "Phase III".
- If just one label has a numeral, the rule doesn't apply. "Xray" matches "X-Ray", but "StageIII" is also
  one typo from "Stage II".
- "I.V." doesn't match "IV".
- "XL" and "IIa" aren't numerals, so "Stage IIIa" is still one typo from "Stage IIa".

**Lone letters.** Adding a letter that stands alone is never one typo, however the rest is spaced. The pair
is at most a loose guess, and is containment if that fits, as with "Hepatitis B" and "Hepatitis".
- A letter that's joined to a word doesn't stand alone, so "HepatitisB" is one typo from "Hepatitis".

**Minus signs.** A minus sign is a symbol, as "+" is, whichever dash was typed, and two labels are alike
only if they have the same symbols. A dash is a minus sign in two places:
- straight after a word of one or two letters, if no letter or digit comes straight after it, as in "AB-"
  and "O- donor";
- straight before a number, if no letter or digit comes straight before it, as in "-5" and "Level -1".

Any other dash is punctuation, so "O -" still matches "O", "-$5" "$5", and "10⁻³" "10³". Stars are
punctuation too, so "Hotel ****" matches "Hotel ***".

**Decimals and fractions.** Two labels are alike only if they have the same numbers, in the same order. A
point or a slash straight between two digits is part of the number, so "1.5", "1/5" and "1-5" are three
different things. ".5" is "0.5".
- "24/7" doesn't match "24-7", nor "1,5" "1.5".
- Other punctuation between digits only separates them, so "1,5", "1:5" and "1 / 5" all match "1-5".

## The mapping
| Call | What it does |
|-|-|
| `accept(variant, standard)` | Folds one label into another, along with its own variants. They needn't look alike. |
| `accept_group(group)`, `accept_group(group, keep: label)` | Folds a group's other labels into its leader, or into the one to keep, as if you had accepted each. |
| `reject(variant, standard)` | Records that two labels mean different things. Both stay as familiar as they were. |
| `approve(label)` | Makes a label a standard form, so that it's no longer flagged. |
| `rename(old_name, new_name)`, `rename(old_name, new_name, retire: true)` | Gives a standard form a new name, as the next section shows. |
| `forget(label)` | Makes a label unfamiliar again, along with its variants. Once A is folded into B and B into C, forgetting B leaves A in C. |
| `withdraw_rejection(a, b)` | Takes back a rejection. |
| `apply(batch)` | Returns the cleaned batch, and lists its unfamiliar labels, which are kept as they were. |
| `clean(label)`, `is_familiar(label)` | Do the same for one label. |
| `standards()`, `keeps_apart(a, b)` | Say what has been decided. |
| `to_json()`, `Mapping.from_json(text)` | Save and load the decisions. |

The mapping matches labels exactly, and never guesses. A decision that contradicts an earlier one fails
with a `Conflict` and changes nothing, and that goes for a whole group. Keeping a label from outside the
group fails with `NotInGroup`. A batch refuses a negative count, or a total too large for an Int, with a
`CountError`. To count a column a row at a time, call `batch.add(label)`.

Each `accept` and `reject` reads the list of rejections, so 60,000 accepts among 30,000 rejections take
about 8 seconds. Folding a label that's already a standard form also reads the whole mapping, so in bulk,
accept the proposals in the order that they're listed, and before the groups. `accept_group` reads the
rejections twice for each label that it folds.

## Renaming a standard form
The new name may be an unfamiliar label, or one of the standard form's own variants, and the two needn't look
alike. The variants go to the new name. The old name becomes one of them, so that old batches still clean. If
you *retire* it, it's unfamiliar instead, and you can approve it or fold it elsewhere.

```stet
import local/labelfold { Mapping }

fn main() {
  var mapping = Mapping.new()
  mapping.accept("SALES", "Sales")
  mapping.rename("Sales", "SALES")
  Console.print(mapping.clean("Sales"))  // SALES

  mapping.accept("Leeds HQ", "Main Office")
  mapping.rename("Main Office", "Leeds Office", retire: true)
  Console.print(mapping.clean("Leeds HQ"))  // Leeds Office
  Console.print("{mapping.is_familiar("Main Office")}")  // false
}
```

Renaming a standard form to itself changes nothing, even with `retire`. Nor does a rename that's refused:

| It's refused if | It fails with |
|-|-|
| The old name isn't a standard form | `RenameError.not_standard` |
| The new name is another standard form | `RenameError.already_standard` |
| The new name is a variant of another | `Conflict.already_folded` |
| Both labels of a rejected pair would be cleaned to the new name | `Conflict.already_rejected` |

- Your rejections last through a rename. One that names a retired name is kept, and is recorded for the new
  name too. So if you reject "Leeds Depot" for "Main Office" and then retire that name as above, "Leeds Depot"
  is kept apart from both "Main Office" and "Leeds Office", and you withdraw each of those separately.
- To swap two names, go by way of a spare one, and retire at each step. Use a fresh spare name for each swap,
  since it keeps the rejections of the value that had it, and would pass them on to the next.
- A retired name is like any unfamiliar label. A review may propose it for the new name, and accepting an
  earlier review's proposal for it makes it a standard form again. So review again after you retire one.
- Each rename reads the whole mapping, which takes about 7 ms for 200,000 labels and 60,000 rejections.

## What's proved
These hold for every input, whenever a call returns. It isn't proved that a call is quick, or that it never
panics or runs out of memory, and the proofs assume that there's the memory to split any label into words.

**Batches and the mapping**
- A batch has exactly the labels and counts that it was given, and refuses only a negative count or too
  large a total.
- Applying a mapping twice gives the same labels and counts as applying it once.
- Applying it keeps the total. Each cleaned label has the counts of exactly the labels that lead to it,
  no label is lost or invented, and exactly the unfamiliar labels are flagged, once each.
- `accept` moves the variant and its own variants to the standard form, and changes no other label.
  `accept` and `approve` make only the labels that they name familiar, and `reject` makes none.
- `accept`, `approve` and `reject` are refused only if they contradict an earlier decision or reject a label
  for itself, and then they change nothing.
- After a `rename`, every label that was cleaned to the old name is cleaned to the new one, except a retired
  name, and every other label is cleaned as before. Only the new name becomes familiar, and only a retired
  name unfamiliar.
- A rename is refused in just the four cases above, and then it changes nothing. Nor does renaming a standard
  form to itself.
- A rename ends no rejection. It adds none, except that a retired name's rejections are copied to the new name,
  including any that an earlier rename copied to it.
- Straight after a rename, any label that was kept apart from the old name is kept apart from the new one,
  unless it's the new name itself.
- No mapping merges a rejected pair, even by way of other labels. A rejection of two labels lasts until it's
  withdrawn. It covers their standard forms only while they're folded into those, so if you rename "Sales" to
  "Revenue" and then `forget` "Sales", its rejections no longer cover "Revenue".
- A mapping reads back from its JSON unchanged.

**What `propose` returns.** These proofs take as given whether two labels look alike, and how closely.
A label's *matches* are the standard forms and doubtful labels that it looks like and is compared with, less
those that a rejection stops. src/rules.stet has the exact definitions.
- An unfamiliar label that has a match is in exactly one of the three lists, and no other label is in any.
  The indexes that make the search fast miss no match.
- Each merge has the real counts, and no match of its variant's is closer.
- A proposal's variant isn't popular, and its standard form is much more common, as the options define
  those, and is closer than every other match. Any such merge is proposed, unless it's one of several
  that together would join a rejected pair.
- A label with several closest matches gets no proposal. It's in a tie that has just those, unless it's a
  standard form itself, and then it's a lookalike.
- No review offers a match that a rejection stops, by the rule above, either way round. No other match is lost
  to a rejection.
- Any of a review's proposals can be accepted, in any order, if no other decision comes between. None is
  refused, so no chain of them joins a rejected pair. Accepting them all cleans each label the same way,
  whatever the order.
- If a doubtful label with more rows is a close match for a label, that label is never proposed for another
  that's no closer. A doubtful label isn't offered as a variant of an unfamiliar label that has fewer rows and
  differs from it closely.
- A lookalike keeps its spellings in the same way, if it has two rows or more, and is listed beside a label
  that's more common or in the mapping, differs in more than case, and isn't common enough to take it.

**What it keeps apart.** These proofs take as given how a label is split into words, and which of those are
numbers, symbols, minus signs and numerals. The dashes in "BBB-" and "-$5" count as punctuation, for example.
The rules are about one pair at a time, so "Engineer I" and "Engineer II" may both be proposed for "Engineer".
- No review offers a pair that differs in its numbers, symbols or minus signs, or in its numerals if both
  labels have some. Nor does it offer a label as a close match for the same one with a lone letter added
  or taken away, however the two are spaced.
- The exception is a label that differs only in case, punctuation or word order from a variant that you
  accepted. These rules then hold between it and that variant.

**Groups.** These too take as given how two labels differ, and hold for whichever groups are found.
- No label is in two groups, or twice in one. Each has its real rows, and a group's total is their sum.
- No group holds a rejected pair. A member is unfamiliar, and no rejection names it.
- A member fits its leader, and fits no other group's leader and no other standard form in the mapping.
- The three lists are what `propose` gives for the cleaned batch with each member's rows moved to its leader,
  which has the same total. They name no member.
- Any of the groups and proposals can be accepted, keeping the leaders' spellings, in any order, if no other
  decision comes between. None is refused, and accepting them all cleans each label the same way.
- `accept_group` moves the group's other labels and their variants to the spelling that's kept, and changes no
  other label. It's refused only if that spelling is from outside the group, or if a merge would contradict
  a decision, and then it changes nothing.

The claims on a review are in labelfold.stet, and those on accepting what it offers are in proved.stet.
Your own claims can rely on those in labelfold.stet, though your program then takes minutes to prove.

## What's only tested
- Otherwise, which labels look alike, and how closely. That includes splitting a label into words, finding
  its numbers, symbols, minus signs and numerals, and the distances. It also includes keeping labels apart
  that differ in a replaced lone letter or a negation.
- That a mapping saved by an earlier version still loads, and cleans the same.
- Just which proposals are held back, of those that together would join a rejected pair.
- That a standard form's lookalikes are all of its closest matches, and that none is listed twice.
- Which labels are leaders, and that each label that should join one does, along with the order of the groups
  and of their members.
- The order within each list, that the order of rows doesn't matter, and a merge's `via`.
- The default options, which earlier decision a `Conflict` names, and which reason a refused rename gives.

Both kinds of review are compared with slow models over generated histories of decisions, and ordinary ones
with made-up columns whose real values are known. Typos are compared with the textbook algorithm, and
the scripts in test/ run columns of up to 200,000 labels, and time names with and without shared words.
NOTES.md has the finer rules.

## What's checked at run time
`Mapping.from_json` refuses a file in which a standard form doesn't lead to itself, or a rejected pair is
merged. Making an `Options` with a `min_ratio` below 2 or a `popular_count` below 1 panics.
