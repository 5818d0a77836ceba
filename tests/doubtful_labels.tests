// Reviews labels that are rare enough to fold, but may be real values with spellings of their own.

import labelfold { Batch, Mapping }
import ./helpers/entries { ordinary }

const engineers: List<(Str, Int)> = [
  ("Engineer", 500),
  ("Software Engineer", 40),
  ("software engineer", 3),
  ("Sofware Engineer", 1),
]

test "a doubtful label gets its own proposal, and keeps its own spellings" {
  expect ordinary(engineers) == [
    "Software Engineer (40) > Engineer (500), containment",
    "software engineer (3) > Software Engineer (40), case",
    "Sofware Engineer (1) > Software Engineer (40), one_typo",
  ]
}

test "a chain of proposals can be accepted in any order" {
  batch = Batch.of(engineers)
  var mapping = Mapping.new(), waiting = labelfold.propose(mapping, batch).proposals
  for at in [each(0..3), each(0..2), 0] {
    merge = waiting.remove(at)
    mapping.accept(merge.variant, merge.standard)
  }

  expect mapping.apply(batch).batch == Batch.of([("Engineer", 544)])
}

test "a doubtful label's rare misspelling isn't a standard form" {
  rows = [("Virginia", 400), ("West Virginia", 40), ("West Virgina", 5), ("west virginia", 1)]
  expect ordinary(rows) == [
    "West Virginia (40) > Virginia (400), containment",
    "West Virgina (5) > West Virginia (40), one_typo",
    "west virginia (1) > West Virginia (40), case",
  ]
}

test "a doubtful label isn't offered as a variant of its rarer misspelling" {
  expect ordinary([("Virginia", 400), ("West Virginia", 9), ("West Virgina", 2)]) == [
    "West Virginia (9) > Virginia (400), containment",
    "apart: West Virgina (2) > West Virginia (9), one_typo",
  ]
}

test "a close variant attracts nothing, and a doubtful label attracts no loose guess" {
  rows = [
    ("Marketing", 500),
    ("Marketting", 20),
    ("Marketing Dept", 10),
    ("marketting", 2),
    ("Market", 1),
  ]

  expect ordinary(rows) == [
    "Marketting (20) > Marketing (500), one_typo",
    "Marketing Dept (10) > Marketing (500), containment",
    "marketting (2) > Marketing (500), one_typo",
    "Market (1) > Marketing (500), truncation",
  ]
}

test "labels with equal counts aren't each other's spellings" {
  expect ordinary([("Sales", 90), ("Sales East", 9), ("sales east", 9), ("SALES EAST", 1)]) == [
    "Sales East (9) > Sales (90), containment",
    "sales east (9) > Sales (90), containment",
    "tie: SALES EAST (1) > Sales East (9), case or SALES EAST (1) > sales east (9), case",
  ]

  // A standard form with as many rows doesn't stop a label from being doubtful.
  rows = [("Virginia", 400), ("West Virginia", 9), ("West Virgina", 9), ("west virginia", 1)]
  expect ordinary(rows) == [
    "west virginia (1) > West Virginia (9), case",
    "apart: West Virginia (9) > West Virgina (9), one_typo",
  ]
}

test "a doubtful label can tie with a standard form" {
  expect ordinary([("Employed", 500), ("Unemployed", 40), ("unemployed", 3), ("Nemployed", 1)]) == [
    "Unemployed (40) > Employed (500), two_typos",
    "unemployed (3) > Unemployed (40), case",
    "tie: Nemployed (1) > Employed (500), one_typo or Nemployed (1) > Unemployed (40), one_typo",
  ]
}

test "a doubtful label that's in a tie keeps its own spellings" {
  rows = [
    ("Manager", 500),
    ("Sales", 400),
    ("Sales Manager", 45),
    ("sales manager", 2),
    ("Sales Manger", 1),
  ]

  expect ordinary(rows) == [
    "sales manager (2) > Sales Manager (45), case",
    "Sales Manger (1) > Sales Manager (45), one_typo",
    "tie: Sales Manager (45) > Manager (500), containment"
      + " or Sales Manager (45) > Sales (400), containment",
  ]
}

test "a doubtful label still ties with a rarer standard form on a loose guess" {
  expect ordinary([("Sales", 500), ("Sales Marketing", 40), ("Marketing", 10)]) == [
    "tie: Sales Marketing (40) > Sales (500), containment"
      + " or Sales Marketing (40) > Marketing (10), containment",
  ]
}

test "a lookalike keeps its own spellings, though it's rare enough for a farther match" {
  rows = [
    ("Manager", 500),
    ("Bank Manager", 60),
    ("Band Manager", 30),
    ("band manager", 3),
    ("Ban Manager", 1),
    ("Band Manger", 1),
  ]

  expect ordinary(rows) == [
    "band manager (3) > Band Manager (30), case",
    "Band Manger (1) > Band Manager (30), one_typo",
    "tie: Ban Manager (1) > Bank Manager (60), one_typo"
      + " or Ban Manager (1) > Band Manager (30), one_typo",
    "apart: Bank Manager (60) > Manager (500), containment",
    "apart: Band Manager (30) > Bank Manager (60), one_typo",
  ]
}

test "a lookalike that differs only in case isn't doubtful" {
  rows = [
    ("Engineer", 500),
    ("Software Engineer", 20),
    ("software engineer", 10),
    ("SOFTWARE ENGINEER", 1),
  ]

  expect ordinary(rows) == [
    "Software Engineer (20) > Engineer (500), containment",
    "SOFTWARE ENGINEER (1) > Software Engineer (20), case",
    "apart: software engineer (10) > Software Engineer (20), case",
  ]
}
