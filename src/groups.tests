fn describe_group(group: Group) -> Text {
  members = group.members.map(member => "{member.label} ({member.count})").join(", ")
  "{group.total}: {group.leader} ({group.leader_count}) with {members}"
}

fn describe(merge: Merge) -> Text {
  variant = "{merge.variant} ({merge.variant_count})"
  "{variant} > {merge.standard} ({merge.standard_count}), {merge.difference}"
}

// Describes a whole grouped review, with a line for each entry.
fn outline(
  batch: Batch,
  mapping: Mapping = Mapping.new(),
  options: Options = Options {},
) -> List<Text> {
  answer = propose(mapping, batch, options)
  answer.groups.map(describe_group)
    + answer.proposals.map(describe)
    + answer.ties.map(tie => "tie: {tie.choices.map(describe).join(" or ")}")
    + answer.lookalikes.map(merge => "apart: {describe(merge)}")
}

fn sales() -> Batch {
  Batch.of([("Sales", 500), ("sales", 60), ("SALES", 20), ("Slaes", 2)])
}

fn marketing() -> Batch {
  Batch.of([
    ("Marketing", 400),
    ("Marketting", 30),
    ("marketting", 25),
    ("Markting", 3),
    ("markting", 1),
  ])
}

expect outline(Batch.new()) == []

test "one value's spellings no longer compete" {
  expect outline(sales())
    == ["580: Sales (500) with sales (60), SALES (20)", "Slaes (2) > Sales (580), one_typo"]

  ordinary = review.propose(Mapping.new(), sales())
  expect (ordinary.proposals.size, ordinary.ties.size, ordinary.lookalikes.size) == (0, 2, 1)
}

test "a small column is grouped too, but not by word order or across a minus sign" {
  batch = Batch.of([
    ("NURSE", 1),
    (" Nurse", 1),
    ("nurse", 1),
    ("Nurse", 1),
    ("E-mail", 3),
    ("Email", 2),
    ("Assistant Manager", 90),
    ("Manager Assistant", 60),
    ("O-", 9),
    ("O", 8),
  ])

  expect outline(batch) == [
    "5: E-mail (3) with Email (2)",
    "4: Nurse (1) with NURSE (1), nurse (1),  Nurse (1)",
    "apart: Manager Assistant (60) > Assistant Manager (90), word_order",
  ]
}

test "a leader is judged by its group's total" {
  expect outline(marketing()) == [
    "55: Marketting (30) with marketting (25)",
    "4: Markting (3) with markting (1)",
    "Markting (4) > Marketing (400), one_typo",
    "apart: Marketting (55) > Marketing (400), one_typo",
  ]

  expect outline(marketing(), options: Options { popular_count: 56 })
    .has("Marketting (55) > Marketing (400), one_typo")
}

test "a label that fits both sides of a rejected pair is reviewed on its own" {
  var mapping = Mapping.new()
  mapping.reject("polish", "Polish")
  batch = Batch.of([("Polish", 500), ("polish", 60), ("POLISH", 20), ("Czech", 10), ("czech", 8)])
  expect outline(batch, mapping) == [
    "18: Czech (10) with czech (8)",
    "tie: POLISH (20) > Polish (500), case or POLISH (20) > polish (60), case",
  ]
}

test "a standard form leads with the rows of its accepted variants" {
  var mapping = Mapping.new()
  mapping.accept("Mktg", "Marketing")
  batch = Batch.of([("MARKETING", 900), ("mktg", 70), ("Mktg", 5)])
  expect outline(batch, mapping) == ["975: Marketing (5) with MARKETING (900), mktg (70)"]
  expect outline(Batch.of([("mktg", 0)]), mapping) == ["0: Marketing (0) with mktg (0)"]
}

test "the leaders of a rejected pair aren't proposed for one standard form" {
  var mapping = Mapping.new()
  mapping.reject("Sales East", "Sales West")
  batch = Batch.of([
    ("Sales", 500),
    ("Sales East", 20),
    ("sales east", 10),
    ("Sales West", 15),
    ("sales west", 5),
  ])
  expect outline(batch, mapping) == [
    "30: Sales East (20) with sales east (10)",
    "20: Sales West (15) with sales west (5)",
    "apart: Sales East (30) > Sales (500), containment",
    "apart: Sales West (20) > Sales (500), containment",
  ]
}

test "a leader that's left as a lookalike keeps its own typos" {
  batch = Batch.of([
    ("Manager", 500),
    ("Bank Manager", 60),
    ("Band Manager", 30),
    ("band manager", 3),
    ("Ban Manager", 1),
    ("Band Manger", 1),
  ])
  expect outline(batch) == [
    "33: Band Manager (30) with band manager (3)",
    "Band Manger (1) > Band Manager (33), one_typo",
    "tie: Ban Manager (1) > Bank Manager (60), one_typo"
      + " or Ban Manager (1) > Band Manager (33), one_typo",
    "apart: Bank Manager (60) > Manager (500), containment",
    "apart: Band Manager (33) > Bank Manager (60), one_typo",
  ]
}

test "equal totals go by the leader's Unicode order" {
  batch = Batch.of([("art", 4), ("ART", 1), ("Zoo", 3), ("zoo", 2)])
  expect outline(batch) == ["5: Zoo (3) with zoo (2)", "5: art (4) with ART (1)"]
}

test "the largest total doesn't overflow" {
  batch = Batch.of([("Sales", Int.max_value() - 1), ("sales", 1)])
  expect propose(Mapping.new(), batch).groups.map(group => group.total) == [Int.max_value()]
}
