// What a rejection does to later reviews.

import labelfold { Batch, Mapping }
import ./helpers/entries { expect_of_both, grouped, ordinary }

// The pair itself.

test "a rejected merge isn't proposed again, even if the counts are reversed" {
  var mapping = Mapping.new()
  mapping.reject("Iraq", "Iran")
  expect ordinary([("Iran", 90), ("Iraq", 2)], mapping) == []
  expect ordinary([("Iran", 2), ("Iraq", 90)], mapping) == []
}

test "a rejection follows a label into its standard form" {
  var mapping = Mapping.new()
  mapping.reject("Sales Tax", "Sale")
  mapping.accept("Sale", "Sales")
  expect ordinary([("Sales", 90), ("Sales Tax", 2)], mapping) == []
}

test "rejecting one side of a tie settles it" {
  var mapping = Mapping.new()
  mapping.reject("Eng", "English")
  expect ordinary([("Engineering", 90), ("English", 90), ("Eng", 1)], mapping)
    == ["Eng (1) > Engineering (90), truncation"]
}

// The pair written another way.

test "a rejection covers the same pair written another way" {
  var mapping = Mapping.new()
  mapping.reject("North Iraq", "North Iran")
  variant = each("north iraq", "North-Iraq", "NorthIraq")
  expect ordinary([(each("North Iran", "NORTH IRAN"), 90), (variant, 1)], mapping) == []
  expect ordinary([("Iran, North", 90), ("Iraq, North", 1)], mapping) == []
  expect ordinary([("North Iran", 90), ("North Iarn", 1)], mapping)
    == ["North Iarn (1) > North Iran (90), one_typo"]
}

test "a rejection still covers the pair written another way after one of its labels is folded" {
  var mapping = Mapping.new()
  mapping.reject("Iran", "Iraq")
  mapping.accept("Iraq", "Republic of Iraq")
  expect ordinary([("IRAQ", 400), (each("Iran", "iran"), 3)], mapping)
    == ["apart: IRAQ (400) > Republic of Iraq (0), case via Iraq"]
}

test "rejecting a difference in case says nothing of a third case" {
  var mapping = Mapping.new()
  mapping.reject("polish", "Polish")
  expect ordinary([("Polish", 90), ("polish", 1), ("POLISH", 1)], mapping)
    == ["POLISH (1) > Polish (90), case"]
}

test "a rejection covers a spelling that I haven't kept apart" {
  var mapping = Mapping.new()
  mapping.reject("Slaes", "sales")
  expect_of_both([("Sales", 500), ("Slaes", 2)], mapping, [])
}

test "a rejected word order isn't offered in another case, or with a space after it" {
  var mapping = Mapping.new()
  mapping.reject("Manager Assistant", "Assistant Manager")
  rows = [("Assistant Manager", 90), ("assistant manager", 4), ("manager assistant", 3)]
  expect ordinary(rows, mapping) == ["assistant manager (4) > Assistant Manager (90), case"]
  expect_of_both([("Assistant Manager", 90), ("Manager Assistant ", 2)], mapping, [])
}

test "rejected punctuation is covered in another case, but not with other punctuation" {
  var mapping = Mapping.new()
  mapping.reject("Re-sign", "Resign")
  rows = [("Resign", 90), ("re-sign", 3), ("RESIGN", 2), ("Re sign", 1)]
  expect ordinary(rows, mapping) == [
    "RESIGN (2) > Resign (90), case",
    "tie: Re sign (1) > Resign (90), punctuation or Re sign (1) > re-sign (3), punctuation",
  ]
  expect grouped(rows, mapping) == [
    "92: Resign (90) with RESIGN (2)",
    "tie: Re sign (1) > Resign (92), punctuation or Re sign (1) > re-sign (3), punctuation",
  ]
}

const resignations: List<(Str, Int)> = [
  ("Resign", 500),
  ("Re-sign", 60),
  ("resign", 9),
  ("re-sign", 3),
]

const each_to_its_own: List<Text> = [
  "resign (9) > Resignation (500), case via Resign",
  "re-sign (3) > Re-sign (60), case",
]

test "a renamed or folded label's spellings follow it, and not what it was rejected for" {
  var mapping = Mapping.new()
  mapping.approve("Resign")
  mapping.reject("Re-sign", "Resign")
  if each(true, false) {
    mapping.rename("Resign", "Resignation")
  } else {
    mapping.accept("Resign", "Resignation")
  }

  expect ordinary(resignations, mapping) == each_to_its_own
  expect grouped(resignations, mapping)
    == ["509: Resignation (500) with resign (9)", "63: Re-sign (60) with re-sign (3)"]
}

test "so do a variant's spellings, when the rejection names its standard form" {
  var mapping = Mapping.new()
  mapping.accept("Resign", "Resignation")
  mapping.reject("Re-sign", "Resignation")
  expect ordinary(resignations, mapping) == each_to_its_own
}

// Spellings that are kept apart from each other.

fn polish_kept_apart() -> Mapping {
  var mapping = Mapping.new()
  mapping.approve("Polish")
  mapping.approve("polish")
  mapping.reject("polish", "Polish")
  mapping
}

test "renaming one of a rejected pair doesn't settle a tie between them" {
  var mapping = polish_kept_apart()
  mapping.rename("Polish", "Polish Language")
  expect_of_both([("Polish", 500), ("polish", 60), ("POLISH", 5)], mapping, [
    "tie: POLISH (5) > Polish Language (500), case via Polish or POLISH (5) > polish (60), case",
  ])
}

test "rejecting a tie's wrong choice leaves the right one, if those two are kept apart" {
  var mapping = polish_kept_apart()
  mapping.reject("Polise", "polish")
  rows = [("Police", 80), ("Polise", 2)]
  expect_of_both(rows, mapping, [
    "tie: Polise (2) > Polish (0), one_typo or Polise (2) > Police (80), one_typo",
  ])

  // Without that, nothing tells whether the word or its spelling was rejected.
  expect mapping.withdraw_rejection("Polish", "polish")
  expect_of_both(rows, mapping, ["Polise (2) > Police (80), one_typo"])
}

test "two spellings are still kept apart once one of them is renamed" {
  var mapping = polish_kept_apart()
  mapping.reject("Polise", "polish")
  mapping.rename("polish", "Wax")
  expect_of_both([("Polise", 2)], mapping, ["Polise (2) > Polish (0), one_typo"])
}

// Doubtful labels.

const engineers: List<(Str, Int)> = [
  ("Engineer", 500),
  ("Software Engineer", 40),
  ("software engineer", 3),
  ("Sofware Engineer", 1),
]

test "rejecting a chain's loose guess leaves the label with its own spellings" {
  batch = Batch.of(engineers)
  var mapping = Mapping.new()
  proposals = labelfold.propose(mapping, batch).proposals
  mapping.reject(proposals[0].variant, proposals[0].standard)
  for merge in proposals[1..] { mapping.accept(merge.variant, merge.standard) }
  expect mapping.apply(batch).batch == Batch.of([("Engineer", 500), ("Software Engineer", 44)])
}

test "a rejection of a doubtful label's spelling covers the same pair written another way" {
  var mapping = Mapping.new()
  mapping.reject("software engineer", "Sofware Engineer")
  expect ordinary(engineers, mapping) == [
    "software engineer (3) > Software Engineer (40), case",
    "Sofware Engineer (1) > Engineer (500), containment",
    "apart: Software Engineer (40) > Engineer (500), containment",
  ]
}

test "a spelling that was rejected for a doubtful label can get a loose guess" {
  var mapping = Mapping.new()
  mapping.reject("Sofware Engineer", "Software Engineer")
  rows = [("Engineer", 500), ("Software Engineer", 40), ("Sofware Engineer", 1), ("Sofware", 200)]
  expect ordinary(rows[..3], mapping) == [
    "apart: Software Engineer (40) > Engineer (500), containment",
    "apart: Sofware Engineer (1) > Engineer (500), containment",
  ]
  mapping.reject("Sofware Engineer", "Engineer")
  expect ordinary(rows, mapping) == [
    "Software Engineer (40) > Engineer (500), containment",
    "Sofware Engineer (1) > Sofware (200), containment",
  ]
}

// Proposals that would join the pair by way of another label.

test "a rejected pair isn't brought together in a third label" {
  var mapping = Mapping.new()
  mapping.reject("Sales East", "Sales West")
  expect ordinary([("Sales", 90), ("Sales East", 3), ("Sales West", 2), ("sales", 1)], mapping) == [
    "sales (1) > Sales (90), case",
    "apart: Sales East (3) > Sales (90), containment",
    "apart: Sales West (2) > Sales (90), containment",
  ]
}

test "a rejected pair that's written another way isn't held back from a third label" {
  var mapping = Mapping.new()
  mapping.reject("Sales East", "Sales West")
  expect ordinary([("Sales", 90), ("sales east", 3), ("sales west", 2)], mapping)
    == ["sales east (3) > Sales (90), containment", "sales west (2) > Sales (90), containment"]
}

test "a chain's loose guess is held back if it would join a rejected pair" {
  var mapping = Mapping.new()
  mapping.reject("Sofware Engineer", "Engineer")
  rows = [("Engineer", 500), ("Software Engineer", 40), ("Sofware Engineer", 1)]
  expect ordinary(rows, mapping) == [
    "Sofware Engineer (1) > Software Engineer (40), one_typo",
    "apart: Software Engineer (40) > Engineer (500), containment",
  ]
}

test "a chain is held back for a rejection of what was folded into its end" {
  var mapping = Mapping.new()
  mapping.accept("Technician", "Engineer")
  mapping.reject("Technician", "Sofware Engineer")
  expect ordinary(engineers, mapping) == [
    "software engineer (3) > Software Engineer (40), case",
    "Sofware Engineer (1) > Software Engineer (40), one_typo",
    "apart: Software Engineer (40) > Engineer (500), containment",
  ]
}

test "only the chains that carry a rejected label are held back" {
  rows = [("Sales", 90), ("Sales East", 9), ("Sales West", 8), ("sales east", 1), ("sales west", 1)]
  spellings: List<Text> = [
    "sales east (1) > Sales East (9), case",
    "sales west (1) > Sales West (8), case",
  ]
  var one = Mapping.new(), both = Mapping.new()
  one.reject("sales east", "Sales West")
  expect ordinary(rows, one)
    == ["Sales West (8) > Sales (90), containment"]
      + spellings
      + ["apart: Sales East (9) > Sales (90), containment"]
  both.reject("sales east", "sales west")
  expect ordinary(rows, both)
    == spellings + [
      "apart: Sales East (9) > Sales (90), containment",
      "apart: Sales West (8) > Sales (90), containment",
    ]
}

test "a loose guess stands if the rejected pair has already been held back" {
  var mapping = Mapping.new()
  mapping.reject("Software Enginer", "Sofware Engineer")
  expect ordinary(engineers + [("Software Enginer", 1)], mapping) == [
    "Software Engineer (40) > Engineer (500), containment",
    "software engineer (3) > Software Engineer (40), case",
    "apart: Software Enginer (1) > Software Engineer (40), one_typo",
    "apart: Sofware Engineer (1) > Software Engineer (40), one_typo",
  ]
}
