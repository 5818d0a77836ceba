import /tests/helpers/entries { ordinary }

test "a proposal says what differs, and how common each label is" {
  review = propose(Mapping.new(), Batch.of([("Slaes", 2), ("Sales", 30), ("Legal", 1)]))
  merge = Merge {
    variant: "Slaes",
    variant_count: 2,
    standard: "Sales",
    standard_count: 30,
    difference: :one_typo,
  }

  expect review == Review { proposals: [merge] }
}

expect ordinary([]) == []

test "a standard form has to be much more common" {
  expect ordinary([("Sales", 20), ("sales", 4)]) == ["sales (4) > Sales (20), case"]
  expect ordinary([("Sales", 19), ("sales", 4)]) == ["apart: sales (4) > Sales (19), case"]
  expect ordinary([("Sales", 8), ("sales", 4)], options: Options { min_ratio: 2 })
    == ["sales (4) > Sales (8), case"]
}

test "two popular lookalikes are left apart, however unequal they are" {
  expect ordinary([("Iran", 9000), ("Iraq", 49)]) == ["Iraq (49) > Iran (9000), one_typo"]
  rows = [("Iran", 9000), ("Iraq", 50)]
  expect ordinary(rows) == ["apart: Iraq (50) > Iran (9000), one_typo"]
  expect ordinary(rows, options: Options { popular_count: 51 })
    == ["Iraq (50) > Iran (9000), one_typo"]
}

test "the largest counts and options don't overflow" {
  huge = Int.max_value()
  rows = [("Sales", huge - 1), ("sales", 1), ("SALES", 0)]
  expect ordinary(rows)
    == ["sales (1) > Sales ({huge - 1}), case", "SALES (0) > Sales ({huge - 1}), case"]
  expect ordinary(rows, options: Options { min_ratio: huge, popular_count: huge })
    == ["SALES (0) > Sales ({huge - 1}), case", "apart: sales (1) > Sales ({huge - 1}), case"]
}

test "a variant that's equally close to two standard forms is left to the user" {
  expect ordinary([("Iran", 9000), ("Iraq", 60), ("Irak", 1)]) == [
    "tie: Irak (1) > Iran (9000), one_typo or Irak (1) > Iraq (60), one_typo",
    "apart: Iraq (60) > Iran (9000), one_typo",
  ]
  expect ordinary([("Salesforce", 30), ("Sales Team", 90), ("Sales", 1)])
    == ["tie: Sales (1) > Sales Team (90), containment or Sales (1) > Salesforce (30), truncation"]
}

test "a standard form can tie even if it's rarer than the variant" {
  expect ordinary([("Engineering", 900), ("Eng", 9), ("English", 3)])
    == ["tie: Eng (9) > Engineering (900), truncation or Eng (9) > English (3), truncation"]
}

test "the closest standard form wins over the most common" {
  expect ordinary([("Iran", 9000), ("Iraq", 60), ("iraq", 12)])[0] == "iraq (12) > Iraq (60), case"
  expect ordinary([("Iran", 9000), ("Iraq", 60), ("iraq", 13)])
    == ["apart: Iraq (60) > Iran (9000), one_typo", "apart: iraq (13) > Iraq (60), case"]
}

test "nothing is folded into a variant" {
  expect ordinary([("Marketing", 100), ("Marketting", 10), ("marketting", 1)])
    == ["Marketting (10) > Marketing (100), one_typo", "marketting (1) > Marketing (100), one_typo"]
}

test "a one-off isn't a standard form" {
  expect ordinary([("Sales", 100), ("Sals", 2), ("Salt", 1)])
    == ["Sals (2) > Sales (100), one_typo"]
}

test "a standard form from an earlier batch counts as popular, and is never folded" {
  var mapping = Mapping.new()
  mapping.approve("Sales")
  expect ordinary([("Slaes", 10)], mapping) == ["Slaes (10) > Sales (0), one_typo"]
  expect ordinary([("Slaes", 11)], mapping) == ["apart: Slaes (11) > Sales (0), one_typo"]
  expect ordinary([("Sales", 1), ("SALES", 900)], mapping)
    == ["apart: SALES (900) > Sales (1), case"]
}

test "accepted variants add to their standard form's count" {
  var mapping = Mapping.new()
  mapping.accept("sales", "Sales")
  expect ordinary([("Sales", 50), ("sales", 50), ("Slaes", 20)], mapping)
    == ["Slaes (20) > Sales (100), one_typo"]
}

test "an accepted variant that's written another way leads to its standard form" {
  var mapping = Mapping.new()
  mapping.accept("Big Apple", "New York")
  mapping.accept("new york", "New York")
  review = propose(mapping, Batch.of([("big-apple", 2), ("NEW YORK", 1), ("Big Aplpe", 1)]))
  expect review.proposals.map(merge => (merge.standard, merge.difference, merge.via))
    == [("New York", :punctuation, some("Big Apple")), ("New York", :case, none)]
  expect review.ties.is_empty()
}

const engineers: List<(Str, Int)> = [
  ("Engineer", 500),
  ("Software Engineer", 40),
  ("software engineer", 3),
  ("Sofware Engineer", 1),
]

test "a doubtful label gets its own proposal, and keeps its own spellings" {
  expect ordinary(engineers) == [
    "Software Engineer (40) > Engineer (500), containment",
    "software engineer (3) > Software Engineer (40), case",
    "Sofware Engineer (1) > Software Engineer (40), one_typo",
  ]
}

test "a chain of proposals can be accepted in any order" {
  batch = Batch.of(engineers)
  var mapping = Mapping.new(), waiting = propose(mapping, batch).proposals
  for at in [each(0..3), each(0..2), 0] {
    merge = waiting.remove(at)
    mapping.accept(merge.variant, merge.standard)
  }

  expect mapping.apply(batch).batch == Batch.of([("Engineer", 544)])
}

test "a doubtful label's rare misspelling isn't a standard form" {
  rows = [("Virginia", 400), ("West Virginia", 40), ("West Virgina", 5), ("west virginia", 1)]
  expect ordinary(rows) == [
    "West Virginia (40) > Virginia (400), containment",
    "West Virgina (5) > West Virginia (40), one_typo",
    "west virginia (1) > West Virginia (40), case",
  ]
}

test "a doubtful label isn't offered as a variant of its rarer misspelling" {
  expect ordinary([("Virginia", 400), ("West Virginia", 9), ("West Virgina", 2)]) == [
    "West Virginia (9) > Virginia (400), containment",
    "apart: West Virgina (2) > West Virginia (9), one_typo",
  ]
}

test "a doubtful label can tie with a standard form" {
  expect ordinary([("Employed", 500), ("Unemployed", 40), ("unemployed", 3), ("Nemployed", 1)]) == [
    "Unemployed (40) > Employed (500), two_typos",
    "unemployed (3) > Unemployed (40), case",
    "tie: Nemployed (1) > Employed (500), one_typo or Nemployed (1) > Unemployed (40), one_typo",
  ]
}

test "a doubtful label that's in a tie keeps its own spellings" {
  rows = [
    ("Manager", 500),
    ("Sales", 400),
    ("Sales Manager", 45),
    ("sales manager", 2),
    ("Sales Manger", 1),
  ]

  expect ordinary(rows) == [
    "sales manager (2) > Sales Manager (45), case",
    "Sales Manger (1) > Sales Manager (45), one_typo",
    "tie: Sales Manager (45) > Manager (500), containment"
      + " or Sales Manager (45) > Sales (400), containment",
  ]
}

test "a close variant attracts nothing, and a doubtful label attracts no loose guess" {
  rows = [
    ("Marketing", 500),
    ("Marketting", 20),
    ("Marketing Dept", 10),
    ("marketting", 2),
    ("Market", 1),
  ]

  expect ordinary(rows) == [
    "Marketting (20) > Marketing (500), one_typo",
    "Marketing Dept (10) > Marketing (500), containment",
    "marketting (2) > Marketing (500), one_typo",
    "Market (1) > Marketing (500), truncation",
  ]
}

test "a doubtful label still ties with a rarer standard form on a loose guess" {
  expect ordinary([("Sales", 500), ("Sales Marketing", 40), ("Marketing", 10)]) == [
    "tie: Sales Marketing (40) > Sales (500), containment"
      + " or Sales Marketing (40) > Marketing (10), containment",
  ]
}

test "labels with equal counts aren't each other's spellings" {
  expect ordinary([("Sales", 90), ("Sales East", 9), ("sales east", 9), ("SALES EAST", 1)]) == [
    "Sales East (9) > Sales (90), containment",
    "sales east (9) > Sales (90), containment",
    "tie: SALES EAST (1) > Sales East (9), case or SALES EAST (1) > sales east (9), case",
  ]

  // A standard form with as many rows doesn't stop a label from being doubtful.
  rows = [("Virginia", 400), ("West Virginia", 9), ("West Virgina", 9), ("west virginia", 1)]
  expect ordinary(rows) == [
    "west virginia (1) > West Virginia (9), case",
    "apart: West Virginia (9) > West Virgina (9), one_typo",
  ]
}

test "a pair that was accepted by hand leads its spellings to the standard form" {
  var decided = Mapping.new()
  decided.accept("Stage III", "Stage II")
  mapping = Mapping.from_json(decided.to_json())
  expect mapping.clean("Stage III") == "Stage II"

  merge = Merge {
    variant: "stage iii",
    variant_count: 2,
    standard: "Stage II",
    standard_count: 30,
    difference: :case,
    via: "Stage III",
  }

  expect propose(mapping, Batch.of([("Stage III", 30), ("stage iii", 2)]))
    == Review { proposals: [merge] }
}

test "a level in Roman numerals isn't a typo of another, and keeps its own spellings" {
  rows = [
    ("Stage II", 200),
    ("Stage III", 30),
    ("Stage I", 20),
    ("Stage IV", 10),
    ("stage iii", 3),
    ("Stgae IV", 1),
  ]

  expect ordinary(rows)
    == ["stage iii (3) > Stage III (30), case", "Stgae IV (1) > Stage IV (10), one_typo"]
}

test "numerals keep labels apart only if both have some" {
  rows = [
    ("Phase III", 100),
    ("Phase I/II", 10),
    ("X-Ray", 100),
    ("Xray", 4),
    ("IT", 90),
    ("I.T.", 3),
  ]

  expect ordinary(rows)
    == ["Xray (4) > X-Ray (100), punctuation", "I.T. (3) > IT (90), punctuation"]
}

test "a label with a lone letter added is only a loose guess, and keeps its own spellings" {
  rows = [("Hepatitis", 300), ("Hepatitis B", 40), ("hepatitis b", 6), ("Hepatits B", 1)]
  expect ordinary(rows) == [
    "Hepatitis B (40) > Hepatitis (300), containment",
    "hepatitis b (6) > Hepatitis B (40), case",
    "Hepatits B (1) > Hepatitis B (40), one_typo",
  ]
}

test "a level of one letter is contained like any other" {
  expect ordinary([("Engineer", 500), ("Engineer II", 300), ("Engineer I", 40)]) == [
    "Engineer I (40) > Engineer (500), containment",
    "apart: Engineer II (300) > Engineer (500), containment",
  ]
}

test "a minus sign after a short word isn't punctuation" {
  rows = [
    ("O", 300),
    ("O+", 200),
    ("O-", 30),
    ("o-", 3),
    ("AB", 20),
    ("AB-", 2),
    ("Sales", 100),
    ("Sales-", 2),
  ]

  expect ordinary(rows) == ["o- (3) > O- (30), case", "Sales- (2) > Sales (100), punctuation"]
}

test "a minus sign before a number isn't punctuation" {
  rows = [
    ("5 C", 200),
    ("-5 C", 30),
    ("-5C", 2),
    ("Store 7", 100),
    ("Store-7", 4),
    ("Store - 7", 3),
  ]

  expect ordinary(rows) == [
    "Store-7 (4) > Store 7 (100), punctuation",
    "Store - 7 (3) > Store 7 (100), punctuation",
    "-5C (2) > -5 C (30), punctuation",
  ]
}

test "a decimal, a fraction and a range are three different things" {
  rows = [
    ("1-5 years", 200),
    ("1.5 years", 20),
    ("1 - 5 years", 5),
    ("1.5years", 2),
    ("1/5 years", 1),
    ("0.5 mg", 100),
    (".5 mg", 4),
  ]

  expect ordinary(rows) == [
    "1 - 5 years (5) > 1-5 years (200), punctuation",
    ".5 mg (4) > 0.5 mg (100), punctuation",
    "1.5years (2) > 1.5 years (20), punctuation",
  ]

  expect ordinary([("1/2 inch", 200), ("1.2 inch", 2)]) == []
}

test "a label's rare rewriting can cost it its proposal" {
  expect ordinary([("Human Resources", 500), ("Human Resorces", 20), ("Resorces, Human", 2)])
    == ["apart: Human Resorces (20) > Resorces, Human (2), word_order"]
}

test "a lookalike keeps its own spellings, though it's rare enough for a farther match" {
  rows = [
    ("Manager", 500),
    ("Bank Manager", 60),
    ("Band Manager", 30),
    ("band manager", 3),
    ("Ban Manager", 1),
    ("Band Manger", 1),
  ]

  expect ordinary(rows) == [
    "band manager (3) > Band Manager (30), case",
    "Band Manger (1) > Band Manager (30), one_typo",
    "tie: Ban Manager (1) > Bank Manager (60), one_typo"
      + " or Ban Manager (1) > Band Manager (30), one_typo",
    "apart: Bank Manager (60) > Manager (500), containment",
    "apart: Band Manager (30) > Bank Manager (60), one_typo",
  ]
}

test "a lookalike that differs only in case isn't doubtful" {
  rows = [
    ("Engineer", 500),
    ("Software Engineer", 20),
    ("software engineer", 10),
    ("SOFTWARE ENGINEER", 1),
  ]

  expect ordinary(rows) == [
    "Software Engineer (20) > Engineer (500), containment",
    "SOFTWARE ENGINEER (1) > Software Engineer (20), case",
    "apart: software engineer (10) > Software Engineer (20), case",
  ]
}
