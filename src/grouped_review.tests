import /tests/helpers/entries { grouped }

const sales: List<(Str, Int)> = [("Sales", 500), ("sales", 60), ("SALES", 20), ("Slaes", 2)]

const marketing: List<(Str, Int)> = [
  ("Marketing", 400),
  ("Marketting", 30),
  ("marketting", 25),
  ("Markting", 3),
  ("markting", 1),
]

expect grouped([]) == []

test "one value's spellings no longer compete" {
  expect grouped(sales)
    == ["580: Sales (500) with sales (60), SALES (20)", "Slaes (2) > Sales (580), one_typo"]

  ordinary = review.propose(Mapping.new(), Batch.of(sales))
  expect (ordinary.proposals.size, ordinary.ties.size, ordinary.lookalikes.size) == (0, 2, 1)
}

test "a small column is grouped too, but not by word order or across a minus sign" {
  rows = [
    ("NURSE", 1),
    (" Nurse", 1),
    ("nurse", 1),
    ("Nurse", 1),
    ("E-mail", 3),
    ("Email", 2),
    ("Assistant Manager", 90),
    ("Manager Assistant", 60),
    ("O-", 9),
    ("O", 8),
  ]

  expect grouped(rows) == [
    "5: E-mail (3) with Email (2)",
    "4: Nurse (1) with NURSE (1), nurse (1),  Nurse (1)",
    "apart: Manager Assistant (60) > Assistant Manager (90), word_order",
  ]
}

test "a leader is judged by its group's total" {
  expect grouped(marketing) == [
    "55: Marketting (30) with marketting (25)",
    "4: Markting (3) with markting (1)",
    "Markting (4) > Marketing (400), one_typo",
    "apart: Marketting (55) > Marketing (400), one_typo",
  ]

  expect grouped(marketing, options: Options { popular_count: 56 })
    .has("Marketting (55) > Marketing (400), one_typo")
}

test "a label that fits both sides of a rejected pair is reviewed on its own" {
  var mapping = Mapping.new()
  mapping.reject("polish", "Polish")
  rows = [("Polish", 500), ("polish", 60), ("POLISH", 20), ("Czech", 10), ("czech", 8)]
  expect grouped(rows, mapping) == [
    "18: Czech (10) with czech (8)",
    "tie: POLISH (20) > Polish (500), case or POLISH (20) > polish (60), case",
  ]
}

test "a standard form leads with the rows of its accepted variants" {
  var mapping = Mapping.new()
  mapping.accept("Mktg", "Marketing")
  rows = [("MARKETING", 900), ("mktg", 70), ("Mktg", 5)]
  expect grouped(rows, mapping) == ["975: Marketing (5) with MARKETING (900), mktg (70)"]
  expect grouped([("mktg", 0)], mapping) == ["0: Marketing (0) with mktg (0)"]
}

test "the leaders of a rejected pair aren't proposed for one standard form" {
  var mapping = Mapping.new()
  mapping.reject("Sales East", "Sales West")
  rows = [
    ("Sales", 500),
    ("Sales East", 20),
    ("sales east", 10),
    ("Sales West", 15),
    ("sales west", 5),
  ]
  expect grouped(rows, mapping) == [
    "30: Sales East (20) with sales east (10)",
    "20: Sales West (15) with sales west (5)",
    "apart: Sales East (30) > Sales (500), containment",
    "apart: Sales West (20) > Sales (500), containment",
  ]
}

test "a leader that's left as a lookalike keeps its own typos" {
  rows = [
    ("Manager", 500),
    ("Bank Manager", 60),
    ("Band Manager", 30),
    ("band manager", 3),
    ("Ban Manager", 1),
    ("Band Manger", 1),
  ]
  expect grouped(rows) == [
    "33: Band Manager (30) with band manager (3)",
    "Band Manger (1) > Band Manager (33), one_typo",
    "tie: Ban Manager (1) > Bank Manager (60), one_typo"
      + " or Ban Manager (1) > Band Manager (33), one_typo",
    "apart: Bank Manager (60) > Manager (500), containment",
    "apart: Band Manager (33) > Bank Manager (60), one_typo",
  ]
}

test "equal totals go by the leader's Unicode order" {
  rows = [("art", 4), ("ART", 1), ("Zoo", 3), ("zoo", 2)]
  expect grouped(rows) == ["5: Zoo (3) with zoo (2)", "5: art (4) with ART (1)"]
}

test "the largest total doesn't overflow" {
  batch = Batch.of([("Sales", Int.max_value() - 1), ("sales", 1)])
  expect propose(Mapping.new(), batch).groups.map(group => group.total) == [Int.max_value()]
}
