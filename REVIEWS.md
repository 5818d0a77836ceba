# Reviews
These say what was found at the time. Since then, bugs 1, 4 and 5 have been fixed, along with the first gap of the
second review. Bug 6 is fixed where the two spellings are kept apart, and README.md has advice for the rest of it, and
for bug 2.

## 2027-01-07, after renaming was added
Each example starts with an empty mapping, and has the default options. Row counts are in brackets.

I tried these through a separate program that imports the package, and found only what's listed below:
- 4,000 random histories of decisions, with each rename compared with a model of my own. Each history was saved,
  loaded and reviewed both ways with its rows shuffled, and its offers were accepted in two orders.
- About 170 pairs of labels at the edges of the rules, in several scripts, and most Unicode characters beside
  digits. 40,000 batches of odd text, and counts of 0 and the largest Int, caused no panic.
- Saved mappings that were cut short, doubled or contradictory, which were all refused, and README.md's examples.
- Renames beside rejections, earlier reviews and `forget`, and the times for large columns.

### Bugs, worst first
**1. After a rename, a rejection sends a label's spellings to the very label that it was rejected for.**
- Input: approve "Resign", reject "Re-sign" for "Resign", and rename "Resign" to "Resignation". Review "Resign"
  (500), "Re-sign" (60), "resign" (9) and "RESIGN" (3).
- Right answer: "resign" and "RESIGN" are proposed for "Resignation" (case, by way of "Resign"). NOTES.md says that
  such a label is as close to the standard form as it is to the variant, and that a rejection doesn't cover other
  spellings if case, punctuation or word order was the pair's only difference. Without the rejection they're
  proposed for "Resignation", and without the rename for "Resign".
- It did: both are proposed for "Re-sign" (punctuation), and a grouped review makes them its members.
  "Resignation" isn't offered in any list. Accepting "Resign" for "Resignation", in place of the rename, does the same.
- It also settles a tie, against SPEC.md and rule 4. Approve "Polish" and "polish", reject one for the other, and
  review "Polish" (500), "polish" (60) and "POLISH" (5). "POLISH" is a tie. Rename "Polish" to "Polish Language",
  and "POLISH" is proposed for "polish", or grouped with it. Without the rejection, it stays a tie.
- The claims permit this, and so does NOTES.md if the renamed pair is read as a rejection of its own. But saying
  that two labels differ shouldn't move rows from one to the other.

**2. Using one spare name for two swaps gives an unrelated value rejections that I never made.**
- Input: approve "Sales", "Legal", "Manager" and "Director", and reject "Sales Manager" for "Sales". Swap two names
  as the ticket's case 5 does, retiring each time: "Sales" to "Spare", "Legal" to "Sales", and "Spare" to "Legal".
  Then swap the other two: "Director" to "Spare", "Manager" to "Director", and "Spare" to "Manager". Review "Sales
  Manager" (3), and accept it for "Manager".
- Right answer: it's proposed for "Manager", as it is between the two swaps, and can be accepted. No rejection of
  mine named "Manager", "Director" or "Spare".
- It did: the review is empty, and the accept fails with `merging "Sales Manager" and "Manager" was rejected`. That
  pair is saved with the mapping.
- It also refuses a rename. If I accept "Sales Manager" for "Manager" before the first swap, then after it, renaming
  "Manager" to "Spare" fails with `merging "Sales Manager" and "Spare" was rejected`.
- The open question in NOTES.md keeps a rejection for both a name and its value. Here it spreads to another value.

**3. Repeating decisions takes minutes.**
- Input: for each of 30,000 titles such as "Xxxx Yyyy Engineer", reject it for "Engineer", and accept two spellings
  for it. Then make the same 60,000 accepts again, as a job does if it's rerun on the saved mapping.
- Right answer: about as long as the first time. README.md gives 8 seconds for 60,000 accepts among 30,000
  rejections, and the second pass changes nothing.
- It did: 9 seconds the first time, and 144 the second.

**4. A review takes ten times as long, and so minutes, if the labels share a couple of words.**
- Input: 40,000 names of two made-up words, each followed by " Primary School", with 3 rows each.
- Right answer: about as long as without that ending, which is 13 seconds. Each review finds just one lookalike.
- It did: 124 seconds. 20,000 labels like "Department of Xxxx and Yyyy Services" took 49. A column like README.md's,
  of 96,000 labels from 5,000 values, went from 13 seconds to 35 with the same ending.

### Gaps, for the owner to decide
I saw each of these. They follow the written rules, but could hurt a user.

**Renames**
- A swap can be refused at its last step. In case 5, if I've rejected "Top" for "South", then "Spare" to "South"
  fails, and "Top" is cleaned to "Spare" until I withdraw that. This belongs to the open question in NOTES.md.
- A retiring rename can join what I kept apart. Accept "Irak" for "Iraq", reject "Iraq" for "Iran", and rename
  "Iraq" to "Iran", retiring it. That succeeds, and "Irak" is cleaned to "Iran". It's part of the same question.
- Forgetting the old name brings a rejected merge back. Approve "Sales", reject "Revenue Ops" for it, rename it to
  "Revenue", and forget "Sales". "Revenue Ops" (2) is then proposed for "Revenue", though nothing was withdrawn.
- New typos of the old name aren't matched, so they can go elsewhere. With "Personnel" and "Personal" approved,
  "Personel" (2) is a tie. Rename "Personnel" to "Human Resources", and it's proposed for "Personal".
- A retired name is drawn back by its old spellings. Accept "main office" for "Main Office", and rename that to
  "Leeds Office", retiring it. A grouped review makes "Main Office" (600) a member of "Leeds Office".
- An earlier review's proposal follows a retired name, with no warning. After case 4, accepting "Main Ofice" for
  "Main Office" cleans it to "York Office". Before that name is reused, it makes it a standard form again.

**Different meanings that count as close,** which matters since people accept those in bulk
- Grouped whatever their counts: "BBB-" with "BBB", "HER2-" with "HER2", "Grade A*" with "Grade A", `6" pipe` with
  `6' pipe`, "10 mW" with "10 MW", and "-$5" with "$5".
- Proposed as one typo: "Can't attend" for "Can attend", "500 mcg tablet" for "500 mg tablet", "Size XXL" for "Size
  XL", "Stage IIIa" for "Stage IIa", "HepatitisB" for "Hepatitis", and "小学二年级" for "小学一年级" (years 2 and 1).
- Proposed as word order: "PR+ ER-" for "ER+ PR-", and "Building B Room A" for "Building A Room B".
- Two labels that are kept apart can both go to a third. "Engineer I" and "Engineer II" are both proposed for
  "Engineer", and "Phase III" and "Phase I/II" both join "PhaseIII".

**Accepted in earlier tickets, and still so**
- "O -" matches "O", and "Hotel ****" "Hotel ***". Both are grouped whatever their counts.
- After I reject "Sales East" for "Sales West", "sales east" and "sales west" are both proposed for "Sales".
- "Resorces, Human" (2) costs "Human Resorces" (20) its proposal for "Human Resources" (500).

## 2027-01-07, a second review of the same code
The examples are written as above, and the bugs are numbered on from those. I looked where the first review didn't,
through a separate program that imports the package, and found only what's listed below:
- Columns with a known answer, made from real place and language names with their spellings in other cases.
- The names of countries and regions in each language of the iso-codes data, each beside itself in capitals.
- Lookalikes beside a common word, and ties that are settled by rejecting, as README.md suggests.
- 60,000 generated labels with a lone letter replaced or a negation added, and 10 more odd saved mappings.
- Times for `forget`, `withdraw_rejection`, saving and loading, numbered labels, sentences and labels of a megabyte.

### Bugs, worst first
**5. A label's own spellings are proposed for the lookalike that the review keeps it apart from.**
- Input: review "Manager" (500), "Bank Manager" (60), "Band Manager" (30), "band manager" (3) and "Ban Manager" (1).
- Right answer: "band manager" is proposed for "Band Manager" (case), and "Ban Manager" is a tie between the two. The
  review itself leaves "Band Manager" apart, and proposes it for nothing. It gives the right answer if "Manager"
  isn't in the batch, or if "Band Manager" has 50 rows.
- It did: both are proposed for "Bank Manager" as one typo, which is a close match, and people accept those in bulk.
  A grouped review places "band manager" rightly, but still proposes "Ban Manager" for "Bank Manager". It also
  proposes "Band Manger" (1) for "Bank Manager", as two typos.
- It spreads. Once I accept "band manager" for "Bank Manager", the next grouped review makes "Band Manager" a member.
- It came up unprompted in three of six columns of 2,000 real names, as with "al jufrah" for "Al Kufrah" beside
  "Al Jufrah".
- The claims and the definition of a doubtful label permit this. But it's the fault of the ticket "A label's own
  spellings are sent to the wrong label", and it settles a tie that SPEC.md leaves to the user.

**6. Rejecting a tie's wrong choice also removes the right one, and another may then be proposed.**
- Input: review "Sales" (500), "Scales" (80), "sales" (60) and "Saales" (2), which is a tie between the other three.
  Reject "Saales" for "sales", and review again.
- Right answer: a tie between "Sales" and "Scales". README.md says of a tie to "reject the wrong ones", and
  `keeps_apart("Saales", "Sales")` is false.
- It did: "Saales" is proposed for "Scales", as one typo. With README.md's own "Sales" (500), "sales" (60) and
  "Slaes" (2), rejecting "Slaes" for "sales" leaves "Slaes" in no list.
- It happens even if I've said that the two choices differ. Approve "Polish" and "polish", and reject one for the
  other. Beside "Police" (80), "Polise" (2) is a tie between all three. Reject it for "polish", and both kinds of
  review propose it for "Police".
- NOTES.md's rule that a rejection covers the pair in another case permits this, so that rule and README.md's advice
  disagree. Unlike bug 1, it needs no rename or accept.

**7. A review of numbered labels takes minutes, though no two of them can match.**
- Input: 60,000 different labels from "SKU-00000" to "SKU-99999", with 3 rows each.
- Right answer: an empty review, in no longer than for 60,000 names of two made-up words, which take 17 seconds.
- It did: an empty review, in 197 seconds. 40,000 five-digit postal codes, which share no word as bug 4's labels do,
  took 36 seconds, against 8 for as many names.

**8. Undoing accepts in bulk takes minutes.**
- Input: accept three spellings for each of 50,000 values, and then `forget` the last 20,000 of those spellings.
- Right answer: a few seconds, as all 150,000 accepts take under 4. README.md lists the calls that read the whole
  mapping, and `forget` isn't among them.
- It did: 90 seconds.

### Gaps, for the owner to decide
I saw each of these. They follow the written rules, but could hurt a user.

- A rejection of a word order is lost on any other spelling. After I reject "Manager Assistant" for "Assistant
  Manager", "manager assistant" (3) is proposed for "Assistant Manager" (90), and so is "Manager Assistant" with a
  space after it. Likewise, after I reject "Re-sign" for "Resign", "re-sign" is grouped with "Resign" in a batch
  that lacks "Re-sign".
- A group's leader can carry its members past the rules on numerals and lone letters. With "Stage II" (200),
  "StageIII" (5) and "Stage III" (4), a grouped review proposes all 9 rows for "Stage II" as one typo, where an
  ordinary one proposes nothing. "HepatitisB" takes "Hepatitis B" to "Hepatitis" in the same way.
- Those rules, and the one on minus signs, miss languages that are written without spaces. "ステージIII" is one typo
  from "ステージII" (stages 3 and 2), and "ビタミンB" from "ビタミンA" (vitamins). "血液型O-" is grouped with "血液型O"
  (blood types), and "温度-5度" with "温度5度" (temperatures).
- More that are grouped whatever their counts: "(500)" with "500", ",5 mg" with "5 mg", "5‰" with "5", "Confirmed?"
  with "Confirmed", and the Vietnamese "dừa" with "dưa" (coconut and melon).
- More that are proposed as close: "Asymptomatic" for "Symptomatic", "Not Hiring" for "Now Hiring", "9 PM shift" for
  "9 AM shift", and "2 bath 1 bed" for "2 bed 1 bath", though "1 bath 2 bed" isn't matched.
- A rejection can't be withdrawn under a value's new name. Reject "Revenue Ops" for the standard form "Sales", and
  rename that to "Revenue". `keeps_apart("Revenue Ops", "Revenue")` is true, but `withdraw_rejection` of that pair
  returns false. A refused `accept` does name the pair to withdraw.
