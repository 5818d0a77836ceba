// How far a rejection reaches, in both kinds of review.

import labelfold { Mapping }
import ./helpers/entries { expect_of_both, grouped, ordinary }

test "a rejected word order isn't offered in another case, or with a space after it" {
  var mapping = Mapping.new()
  mapping.reject("Manager Assistant", "Assistant Manager")
  rows = [("Assistant Manager", 90), ("assistant manager", 4), ("manager assistant", 3)]
  expect ordinary(rows, mapping) == ["assistant manager (4) > Assistant Manager (90), case"]
  expect_of_both([("Assistant Manager", 90), ("Manager Assistant ", 2)], mapping, [])
}

test "rejected punctuation is covered in another case, but not with other punctuation" {
  var mapping = Mapping.new()
  mapping.reject("Re-sign", "Resign")
  rows = [("Resign", 90), ("re-sign", 3), ("RESIGN", 2), ("Re sign", 1)]
  expect ordinary(rows, mapping) == [
    "RESIGN (2) > Resign (90), case",
    "tie: Re sign (1) > Resign (90), punctuation or Re sign (1) > re-sign (3), punctuation",
  ]
  expect grouped(rows, mapping) == [
    "92: Resign (90) with RESIGN (2)",
    "tie: Re sign (1) > Resign (92), punctuation or Re sign (1) > re-sign (3), punctuation",
  ]
}

const resignations: List<(Str, Int)> = [
  ("Resign", 500),
  ("Re-sign", 60),
  ("resign", 9),
  ("re-sign", 3),
]

const each_to_its_own: List<Text> = [
  "resign (9) > Resignation (500), case via Resign",
  "re-sign (3) > Re-sign (60), case",
]

test "a renamed or folded label's spellings follow it, and not what it was rejected for" {
  var mapping = Mapping.new()
  mapping.approve("Resign")
  mapping.reject("Re-sign", "Resign")
  if each(true, false) {
    mapping.rename("Resign", "Resignation")
  } else {
    mapping.accept("Resign", "Resignation")
  }

  expect ordinary(resignations, mapping) == each_to_its_own
  expect grouped(resignations, mapping)
    == ["509: Resignation (500) with resign (9)", "63: Re-sign (60) with re-sign (3)"]
}

test "so do a variant's spellings, when the rejection names its standard form" {
  var mapping = Mapping.new()
  mapping.accept("Resign", "Resignation")
  mapping.reject("Re-sign", "Resignation")
  expect ordinary(resignations, mapping) == each_to_its_own
}

fn polish_kept_apart() -> Mapping {
  var mapping = Mapping.new()
  mapping.approve("Polish")
  mapping.approve("polish")
  mapping.reject("polish", "Polish")
  mapping
}

test "renaming one of a rejected pair doesn't settle a tie between them" {
  var mapping = polish_kept_apart()
  mapping.rename("Polish", "Polish Language")
  expect_of_both([("Polish", 500), ("polish", 60), ("POLISH", 5)], mapping, [
    "tie: POLISH (5) > Polish Language (500), case via Polish or POLISH (5) > polish (60), case",
  ])
}

test "rejecting a tie's wrong choice leaves the right one, if those two are kept apart" {
  var mapping = polish_kept_apart()
  mapping.reject("Polise", "polish")
  rows = [("Police", 80), ("Polise", 2)]
  expect_of_both(rows, mapping, [
    "tie: Polise (2) > Polish (0), one_typo or Polise (2) > Police (80), one_typo",
  ])

  // Without that, nothing tells whether the word or its spelling was rejected.
  expect mapping.withdraw_rejection("Polish", "polish")
  expect_of_both(rows, mapping, ["Polise (2) > Police (80), one_typo"])
}

test "two spellings are still kept apart once one of them is renamed" {
  var mapping = polish_kept_apart()
  mapping.reject("Polise", "polish")
  mapping.rename("polish", "Wax")
  expect_of_both([("Polise", 2)], mapping, ["Polise (2) > Polish (0), one_typo"])
}

test "a rejection covers a spelling that I haven't kept apart" {
  var mapping = Mapping.new()
  mapping.reject("Slaes", "sales")
  expect_of_both([("Sales", 500), ("Slaes", 2)], mapping, [])
}
