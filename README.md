# labelfold
A column that people fill in by hand soon has many spellings of each value, such as "Marketing", "marketing"
and "Marketting". This Stet package finds them, and proposes folding each rare *variant* into a much more common
*standard form*. You accept or reject each proposal. Your decisions become a *mapping*, which you can save, and
which cleans later batches and flags the labels that are *unfamiliar* to it.

## Cleaning a column
Add the package to your project with `stet add DIR local/labelfold`, where DIR is this folder. If you have no
project yet, `stet new . tool empty` makes one in an empty folder. Put this program in src/main.stet, and run it
with `stet run`. It reviews January's labels, and cleans February's by the same decisions.

```stet
import local/labelfold { Batch, Mapping }

fn main() {
  january = Batch.of([("Marketing", 160), ("marketing", 9), ("Marketting", 5), ("Market", 2)])
  var mapping = Mapping.new()
  for merge in labelfold.propose(mapping, january).proposals {
    // Ask your user here. Each merge has both counts, and says how the labels differ.
    if merge.variant == "Market" {
      mapping.reject(merge.variant, merge.standard)
    } else {
      mapping.accept(merge.variant, merge.standard)
    }
  }

  saved = mapping.to_json()  // Keep this in a file or a database.

  february = Batch.of([("Marketing", 30), ("Marketting", 2), ("Legal", 9)])
  cleaned = Mapping.from_json(saved).apply(february)
  Console.print("{cleaned.batch.count("Marketing")} in Marketing")
  Console.print("New: {cleaned.unfamiliar.join(", ")}")
}
```

It prints:

```text
32 in Marketing
New: Legal
```

A `Batch` has each label with its count of rows. To count a column a row at a time, call `batch.add(label)`.
`propose` changes nothing. It returns a *review* of three lists, each with the most common variant first:
- `proposals` has the rare variants that have one closest standard form, which is much more common.
- `ties` has the variants that are equally close to several standard forms, whatever their counts.
  Accept one of the `choices`, or reject the wrong ones. If they're spellings of each other, as "Sales" and
  "sales" are, accept the right one, since rejecting one may cover the other too.
- `lookalikes` has the pairs that it leaves apart, such as two popular labels. You can still accept one.

Have a person look at the proposals, since even a close match can differ in meaning. For example,
"500 mcg tablet" is one typo from "500 mg tablet". If case and punctuation mean nothing in your column, a
[grouped review](#grouped-reviews) leaves you less to decide. demo/main.stet is a longer program, with a tie and
two popular lookalikes.

## The calls on a mapping
| Call | What it does |
|-|-|
| `accept(variant, standard)` | Folds one label into another, along with its own variants. They needn't look alike. |
| `accept_group(group)`, `accept_group(group, keep: label)` | Folds a group's other labels into its leader, or into the one to keep, as if you had accepted each. |
| `reject(variant, standard)` | Records that two labels mean different things. Both stay as familiar as they were. |
| `approve(label)` | Makes a label a standard form, so that it's no longer flagged. |
| `rename(old_name, new_name)`, `rename(old_name, new_name, retire: true)` | Gives a standard form a new name, as [shown below](#renaming-a-standard-form). |
| `forget(label)` | Makes a label unfamiliar again, along with its variants. Once A is folded into B and B into C, forgetting B leaves A in C. |
| `withdraw_rejection(a, b)` | Takes back a rejection. |
| `apply(batch)` | Returns the cleaned batch, and lists its unfamiliar labels, which are kept as they were. |
| `clean(label)`, `is_familiar(label)` | Do the same for one label. |
| `standards()`, `keeps_apart(a, b)` | Say what has been decided. |
| `to_json()`, `Mapping.from_json(text)` | Save and load the decisions. |

The mapping matches labels exactly, and never guesses. A decision that contradicts an earlier one, or rejects a
label for itself, fails with a `Conflict` and changes nothing, and that goes for a whole group. Keeping a label
from outside the group fails with `NotInGroup`. A batch refuses a negative count, or a total too large for an
Int, with a `CountError`.

## What you can count on
**These are proved** for every input, whenever a call returns:
- Cleaning a batch twice is the same as cleaning it once. No row is lost or invented, and exactly the unfamiliar
  labels are flagged.
- A decision moves only the labels that it names and their variants, and one that's refused changes nothing. A
  mapping reads back from its JSON unchanged.
- A pair that you rejected is never offered, grouped or merged, even by way of other labels, until you withdraw
  the rejection. A review loses no match to a rejection except by [the rule below](#what-a-rejection-stops).
- Only a rare label is proposed for folding, and only into its closest match, which has to be much more common.
  Every such merge is proposed, unless several together would join a rejected pair. A label with several closest
  matches gets no proposal, so the choice is yours.
- Each unfamiliar label that has a match is in exactly one of an ordinary review's lists, with the real counts.
- A [doubtful label](#what-it-proposes), which is rare but may be a real value, keeps its own spellings. Those
  that have fewer rows and match it closely aren't proposed for another label that's no closer.
- No pair is offered that differs in its numbers, symbols or minus signs, or in its numerals if both labels have
  some, and an added lone letter is never a close match. If a label matches by way of a variant that you
  accepted, this holds between it and that variant.
- No label is in two groups, each member fits its own leader and no other group's, and a group's total is the sum of
  its rows. A grouped review's other lists are the ordinary review of those totals.
- You can accept any of a review's proposals and groups in any order, if you keep the leaders' spellings and no
  other decision comes between. None is refused, and accepting them all cleans each label the same way.

The proofs take as given how a label is split into words, and otherwise which labels look alike, and how closely.
They assume that there's the memory to split any label, and they don't show that a call is quick or never panics.

**These are only tested:**
- How labels are split into words, which of those are numbers, symbols, minus signs and numerals, and which labels
  look alike. That includes keeping labels apart that differ in a replaced lone letter or a negation.
- That a mapping saved by an earlier version still loads, and cleans the same.
- Which labels are leaders, and that each label that should join a group does.
- Just which proposals are held back, of those that together would join a rejected pair, and that a standard
  form's lookalikes are all of its closest matches, once each.
- The order within each list and group, that the order of rows doesn't matter, and a merge's `via`.
- The default options, and which reason a refused decision gives.

The tests compare both kinds of review with slow models over generated histories of decisions, and the scripts in
test/ run columns of up to 200,000 labels.

**Two things are checked at run time.** `Mapping.from_json` refuses a file in which a standard form doesn't lead to
itself, or a rejected pair is merged. Making an `Options` with a `min_ratio` below 2 or a `popular_count` below 1
panics.

The exact claims say more than this account does. Those on a review are in labelfold.stet, those on accepting what
it offers are in proved.stet, and each of a mapping's methods has its own. Your claims can rely on those in
labelfold.stet, though your program may then take minutes to prove.

The rest of this page gives the finer rules and their limits, and NOTES.md has a few more.

## What it proposes
`propose(mapping, batch)` compares each unfamiliar label with the standard forms, which are those in
the mapping and the more common labels of the batch. These are the differences, closest first. The
first four are *close*, and the last three are *loose* guesses:

| Distance | `Difference` | Example |
|-|-|-|
| 0 | `case` | new york, New York |
| 1 | `punctuation` | e-mail, Email |
| 2 | `word_order` | Resources, Human; Human Resources |
| 3 | `one_typo` | Slaes, Sales |
| 4 | `truncation` | Cust Serv, Customer Service |
| 4 | `containment` | Sales Dept, Sales |
| 4 | `two_typos` | Marcetting, Marketing |

A label's *matches* are those that it's compared with and looks like, less any that a rejection stops. A label that's
a standard form itself is never in a tie, and is listed as a lookalike of each of its closest matches.

A label is *doubtful* if it's unfamiliar, has two rows or more, and is rare enough to fold, but may be a real
value. That goes by its closest matches among those that are more common or in the mapping. Either they're
loose guesses, as "Engineer" is for "Software Engineer", or none of them is common enough to take it, as with
"Band Manager" (30) beside "Bank Manager" (60) and "Manager" (500). It's never doubtful if one of them differs
from it only in case.
- It gets its own proposal, tie or lookalike, and it also counts as a standard form for each label that has
  fewer rows and differs from it closely. It attracts nothing on a loose guess.
- It's never offered as a variant of an unfamiliar label that has fewer rows and differs from it closely.
- So one review may propose "Sofware Engineer" for "Software Engineer", and that for "Engineer". You can
  accept either or both, in any order. If accepting both would join a rejected pair, the loose guess is
  listed as a lookalike instead.

A third argument, such as `Options { min_ratio: 10, popular_count: 500 }`, sets the thresholds:
- A standard form has to have `min_ratio` times the rows of its variant. The default is 5.
- A label with `popular_count` rows is never proposed for folding. The default is 50, so raise it for
  a very large column.
- A standard form that's in the mapping counts as having at least `popular_count` rows, so that it
  attracts variants even in a batch that lacks it. It's never proposed for folding itself.

A label's rare rewriting can cost it its proposal. With "Human Resources" (500), "Human Resorces" (20) and
"Resorces, Human" (2), the last is a standard form, and the second is only listed as its lookalike.

## What a rejection stops
In both kinds of review, a rejection covers its two labels, and the two that they're cleaned to. It also stops
a match in which either label of such a pair is spelled another way, just when each such spelling:
- differs from its label only in case, punctuation or word order;
- differs from it more closely than the match does at its closest, even if that's by way of an accepted variant;
- isn't itself kept apart from that label, as `keeps_apart` tells.

So after you reject "Re-sign" for "Resign", "re-sign" isn't offered for "Resign". "RESIGN" still is, and so is
"Re sign", which is no closer to "Re-sign" than to "Resign".

Its limits:
- If you haven't kept two spellings apart, nothing tells whether you rejected the word or its spelling. So
  rejecting "Slaes" for "sales" covers "Sales" too. Once you've rejected "Polish" for "polish", rejecting
  "Polise" for one of them leaves the other.
- Only a rejected pair itself, or what it was folded into, holds back proposals that would join it by way of
  another label. So after you reject "Sales East" for "Sales West", "sales east" and "sales west" may both be
  proposed for "Sales".

## Grouped reviews
`propose_grouped` takes the same arguments as `propose`, and settles all the ways of writing one value
together. Prefer it when case and punctuation mean nothing in your column. In a big column, popular
spellings of one value then don't tie for its typos, and in a small one, "Nurse" (3) and "nurse" (2) needn't
be merged by hand. Use `propose` if you want to judge each spelling, as with "Polish" and "polish".

```stet
import local/labelfold { Batch, Mapping }

fn main() {
  batch = Batch.of([("Sales", 500), ("sales", 60), ("SALES", 20), ("Slaes", 2)])
  var mapping = Mapping.new()
  review = labelfold.propose_grouped(mapping, batch)

  // Ask your user about each. Here "Slaes" (2) is proposed for "Sales" (580).
  for merge in review.proposals { mapping.accept(merge.variant, merge.standard) }
  for group in review.groups {
    Console.print("{group.total}: {group.labels().join(", ")}")  // 580: Sales, sales, SALES
    mapping.accept_group(group)  // To keep another spelling, add `keep: "SALES"`.
  }

  for label, count in mapping.apply(batch).batch.counts {
    Console.print("{label}: {count}")  // Sales: 582
  }
}
```

It cleans the batch by the mapping first, and decides nothing.
- A label *fits* another if they differ only in case or punctuation, whatever their counts. It also fits a
  standard form by way of an accepted variant. A rejection that would stop the proposal stops the fit.
- Labels *rank* by most rows. With equal rows, one without spaces around it comes first, then one that has
  both capital and small letters, then the first in Unicode order.
- Every standard form in the mapping is a *leader*, even with no rows. So is each unfamiliar label, taken by
  rank, if a rejection names that exact label, or if it fits no leader so far.
- Each other unfamiliar label is then a *member* of the leader that it fits. If it fits several, it joins
  none, and is reviewed on its own.

`groups` has each leader that has a member, with the largest total first, and equal totals in the leaders'
Unicode order. A `Group` has its `leader`, the `leader_count`, its `members` by rank, each with a `label` and
a `count`, and the `total`. `proposals`, `ties` and `lookalikes` are what `propose` gives once each member's
rows are moved to its leader, so they go by the totals and name no member. An unfamiliar leader may itself be
proposed for folding. If you keep the leaders' spellings, you can accept any of the groups and proposals, in
any order.

Its limits:
- A label that's named in a rejection never joins a group, whatever it was rejected for. It may lead one.
- Word order and typos don't make a fit, so a popular typo is still only a lookalike. Grouping can make one
  popular, as "Marketting" (30) and "marketting" (25) are together.
- Fitting has the limits of the next section, and no counts to hold it back, so look over a group before
  you accept it. "BBB-" fits "BBB", and "Hotel ****" fits "Hotel ***". Members are compared only with their
  leader, so "Phase III" and "Phase I/II" may both join "PhaseIII".
- Only a group's leader is compared with other labels, so it can carry its members past the rules of the next
  section. If "StageIII" leads "Stage III", the rows of both may be proposed for "Stage II".

## What it keeps apart
A missed match is better than a wrong one, so these rules come before the differences above. They only
decide which labels look alike, and you can still accept any pair by hand. They're about one pair at a
time, so "Engineer I" and "Engineer II" may both be proposed for "Engineer".

**Roman numerals.** A word made only of the letters I, V and X, in any case, is a numeral. Two labels that
both have numerals are alike only if they have the same ones, in the same order. So "Stage III" doesn't
match "Stage II", nor "Phase I/II" "Phase III".
- If just one label has a numeral, the rule doesn't apply. "Xray" matches "X-Ray", but "StageIII" is also
  one typo from "Stage II".
- "I.V." doesn't match "IV".
- "XL" and "IIa" aren't numerals, so "Stage IIIa" is still one typo from "Stage IIa".

**Lone letters.** Adding a letter that stands alone is never one typo, however the rest is spaced. The pair
is at most a loose guess, and is containment if that fits, as with "Hepatitis B" and "Hepatitis".
- A letter that's joined to a word doesn't stand alone, so "HepatitisB" is one typo from "Hepatitis".

**Minus signs.** A minus sign is a symbol, as "+" is, whichever dash was typed, and two labels are alike
only if they have the same symbols. A dash is a minus sign in two places:
- straight after a word of one or two letters, if no letter or digit comes straight after it, as in "AB-"
  and "O- donor";
- straight before a number, if no letter or digit comes straight before it, as in "-5" and "Level -1".

Any other dash is punctuation, so "O -" still matches "O", "-$5" "$5", and "10⁻³" "10³". Stars are
punctuation too, so "Hotel ****" matches "Hotel ***".

**Decimals and fractions.** Two labels are alike only if they have the same numbers, in the same order. A
point or a slash straight between two digits is part of the number, so "1.5", "1/5" and "1-5" are three
different things. ".5" is "0.5".
- "24/7" doesn't match "24-7", nor "1,5" "1.5".
- Other punctuation between digits only separates them, so "1,5", "1:5" and "1 / 5" all match "1-5".

**Languages without spaces.** The rules on numerals, lone letters and minus signs go by words, so they miss languages
that are written without spaces. "ステージIII" is one typo from "ステージII" (stages 3 and 2), and "ビタミンB" from
"ビタミンA" (vitamins). "血液型O-" differs from "血液型O" (blood types) only in punctuation.

## Renaming a standard form
The new name may be an unfamiliar label, or one of the standard form's own variants, and the two needn't look
alike. The variants go to the new name. The old name becomes one of them, so that old batches still clean. If
you *retire* it, it's unfamiliar instead, and you can approve it or fold it elsewhere.

```stet
import local/labelfold { Mapping }

fn main() {
  var mapping = Mapping.new()
  mapping.accept("SALES", "Sales")
  mapping.rename("Sales", "SALES")
  Console.print(mapping.clean("Sales"))  // SALES

  mapping.accept("Leeds HQ", "Main Office")
  mapping.rename("Main Office", "Leeds Office", retire: true)
  Console.print(mapping.clean("Leeds HQ"))  // Leeds Office
  Console.print("{mapping.is_familiar("Main Office")}")  // false
}
```

Renaming a standard form to itself changes nothing, even with `retire`. Nor does a rename that's refused:

| It's refused if | It fails with |
|-|-|
| The old name isn't a standard form | `RenameError.not_standard` |
| The new name is another standard form | `RenameError.already_standard` |
| The new name is a variant of another | `Conflict.already_folded` |
| Both labels of a rejected pair would be cleaned to the new name | `Conflict.already_rejected` |

A rename ends no rejection. One that names a retired name is kept, and is recorded for the new name too. So if you
reject "Leeds Depot" for "Main Office" and then retire that name as above, "Leeds Depot" is kept apart from both
"Main Office" and "Leeds Office", and you withdraw each of those separately.

To swap two names, go by way of a spare one, and retire at each step. Use a fresh spare name for each swap, since it
keeps the rejections of the value that had it, and would pass them on to the next.

Its limits:
- Unless you retire the old name, a rejection stays under it. If you reject "Revenue Ops" for "Sales" and rename that
  to "Revenue", you withdraw the rejection by naming "Sales". Once you forget "Sales", it no longer covers "Revenue".
- A rejection of a spelling that isn't in the mapping doesn't follow a rename. Rejecting "Product" for "production"
  covers the standard form "Production", but not once that's renamed to "Productions".
- New typos of the old name aren't matched, so they can go elsewhere. "Personel" is a tie between "Personnel" and
  "Personal", but once the first is renamed to "Human Resources", it's proposed for "Personal".
- A swap's last step is refused if one of the value's variants was rejected for the name that it's about to get. The
  value keeps the spare name until you withdraw that rejection and rename it again.
- A retired name is like any unfamiliar label, so its old spellings can draw it back. If "main office" is a variant
  of "Leeds Office", a review offers the retired "Main Office" for that, and a grouped one makes it a member.
  Accepting an earlier review's proposal for a retired name makes it a standard form again, so review again after
  you retire one.

## Large columns
- A review compares each label with each standard form. A column of 95,000 different labels, from 5,000 real
  values, takes 2 or 3 seconds and 145 MB. 40,000 names of two words, each a standard form, take about 2 seconds,
  and words that they all share, such as " Primary School", add little.
- Grouping adds about a second for 200,000 labels, and the rest takes as long as `propose` would on the totals.
  That's usually less than on the batch itself. But it's more if grouping makes many new standard forms, as when
  each value appears just twice, in two spellings, and it then grows with the square of their number.
- Each `accept` and `reject` reads the list of rejections, so 60,000 accepts among 30,000 rejections take about 8
  seconds. `accept_group` reads them twice for each label that it folds.
- Repeating accepts is slow in bulk, and so is forgetting. Making those 60,000 accepts again takes about two minutes,
  and 20,000 forgets among 200,000 labels take about one.
- Folding a label that's already a standard form reads the whole mapping. So in bulk, accept the proposals in the
  order that they're listed, and before the groups.
- Each rename reads the whole mapping, which takes about 7 ms for 200,000 labels and 60,000 rejections.
