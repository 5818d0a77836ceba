// How far a rejection reaches, in both kinds of review.

import labelfold { Batch, Mapping, Merge, Tie }

fn describe(merge: Merge) -> Text {
  way = if merge.via is some(variant) { ", via {variant}" } else { "" }
  "{merge.variant} > {merge.standard} ({merge.difference}{way})"
}

fn describe_lists(proposals: [Merge], ties: [Tie], lookalikes: [Merge]) -> List<Text> {
  proposals.map(describe)
    + ties.map(tie => "tie: {tie.choices.map(describe).sorted().join(" or ")}")
    + lookalikes.map(merge => "apart: {describe(merge)}")
}

// These two describe a whole review, with a line for each entry.

fn ordinary(mapping: Mapping, rows: [(Str, Int)]) -> List<Text> {
  review = labelfold.propose(mapping, Batch.of(rows))
  describe_lists(review.proposals, review.ties, review.lookalikes)
}

fn grouped(mapping: Mapping, rows: [(Str, Int)]) -> List<Text> {
  review = labelfold.propose_grouped(mapping, Batch.of(rows))
  review.groups.map(group => "group: {group.labels().join(", ")}")
    + describe_lists(review.proposals, review.ties, review.lookalikes)
}

fn expect_of_both(mapping: Mapping, rows: [(Str, Int)], entries: [Text]) {
  expect ordinary(mapping, rows) == entries
  expect grouped(mapping, rows) == entries
}

test "a rejected word order isn't offered in another case, or with a space after it" {
  var mapping = Mapping.new()
  mapping.reject("Manager Assistant", "Assistant Manager")
  rows = [("Assistant Manager", 90), ("assistant manager", 4), ("manager assistant", 3)]
  expect ordinary(mapping, rows) == ["assistant manager > Assistant Manager (case)"]
  expect_of_both(mapping, [("Assistant Manager", 90), ("Manager Assistant ", 2)], [])
}

test "rejected punctuation is covered in another case, but not with other punctuation" {
  var mapping = Mapping.new()
  mapping.reject("Re-sign", "Resign")
  rows = [("Resign", 90), ("re-sign", 3), ("RESIGN", 2), ("Re sign", 1)]
  tie: Text = "tie: Re sign > Resign (punctuation) or Re sign > re-sign (punctuation)"
  expect ordinary(mapping, rows) == ["RESIGN > Resign (case)", tie]
  expect grouped(mapping, rows) == ["group: Resign, RESIGN", tie]
}

const resignations: List<(Str, Int)> = [
  ("Resign", 500),
  ("Re-sign", 60),
  ("resign", 9),
  ("re-sign", 3),
]

const each_to_its_own: List<Text> = [
  "resign > Resignation (case, via Resign)",
  "re-sign > Re-sign (case)",
]

test "a renamed or folded label's spellings follow it, and not what it was rejected for" {
  var mapping = Mapping.new()
  mapping.approve("Resign")
  mapping.reject("Re-sign", "Resign")
  if each(true, false) {
    mapping.rename("Resign", "Resignation")
  } else {
    mapping.accept("Resign", "Resignation")
  }

  expect ordinary(mapping, resignations) == each_to_its_own
  expect grouped(mapping, resignations) == ["group: Resignation, resign", "group: Re-sign, re-sign"]
}

test "so do a variant's spellings, when the rejection names its standard form" {
  var mapping = Mapping.new()
  mapping.accept("Resign", "Resignation")
  mapping.reject("Re-sign", "Resignation")
  expect ordinary(mapping, resignations) == each_to_its_own
}

fn polish_kept_apart() -> Mapping {
  var mapping = Mapping.new()
  mapping.approve("Polish")
  mapping.approve("polish")
  mapping.reject("polish", "Polish")
  mapping
}

test "renaming one of a rejected pair doesn't settle a tie between them" {
  var mapping = polish_kept_apart()
  mapping.rename("Polish", "Polish Language")
  expect_of_both(
    mapping,
    [("Polish", 500), ("polish", 60), ("POLISH", 5)],
    ["tie: POLISH > Polish Language (case, via Polish) or POLISH > polish (case)"],
  )
}

test "rejecting a tie's wrong choice leaves the right one, if those two are kept apart" {
  var mapping = polish_kept_apart()
  mapping.reject("Polise", "polish")
  rows = [("Police", 80), ("Polise", 2)]
  expect_of_both(mapping, rows, ["tie: Polise > Police (one_typo) or Polise > Polish (one_typo)"])

  // Without that, nothing tells whether the word or its spelling was rejected.
  expect mapping.withdraw_rejection("Polish", "polish")
  expect_of_both(mapping, rows, ["Polise > Police (one_typo)"])
}

test "two spellings are still kept apart once one of them is renamed" {
  var mapping = polish_kept_apart()
  mapping.reject("Polise", "polish")
  mapping.rename("polish", "Wax")
  expect_of_both(mapping, [("Polise", 2)], ["Polise > Polish (one_typo)"])
}

test "a rejection covers a spelling that I haven't kept apart" {
  var mapping = Mapping.new()
  mapping.reject("Slaes", "sales")
  expect_of_both(mapping, [("Sales", 500), ("Slaes", 2)], [])
}
