// Renames standard forms as a caller would, and then cleans and reviews batches.

import labelfold { Batch, Conflict, Group, Mapping, Member, RenameError }
import ./helpers/entries { expect_of_both, grouped, ordinary }

fn accepting(merges: [(Str, Str)]) -> Mapping {
  var mapping = Mapping.new()
  for (variant, standard) in merges { mapping.accept(variant, standard) }
  mapping
}

test "a variant can become the standard form" {
  var mapping = accepting([("SALES", "Sales"), ("Slaes", "Sales")])
  mapping.rename("Sales", "SALES")
  expect mapping.standards() == Map.of_pairs([("SALES", ["Sales", "Slaes"])])

  cleaned = mapping.apply(Batch.of([("Sales", 5), ("SALES", 3), ("Slaes", 1)]))
  expect cleaned.batch == Batch.of([("SALES", 9)])
  expect cleaned.unfamiliar.is_empty()
}

fn personnel_renamed_and_loaded() -> Mapping {
  var mapping = accepting([("Personel", "Personnel")])
  mapping.approve("Legal")
  mapping.rename("Personnel", "Human Resources")
  Mapping.from_json(mapping.to_json())
}

test "an old batch is cleaned to the new name, after saving and loading" {
  batch = Batch.of([("Personnel", 7), ("Personel", 2), ("Legal", 4)])
  cleaned = personnel_renamed_and_loaded().apply(batch)
  expect cleaned.batch == Batch.of([("Human Resources", 9), ("Legal", 4)])
  expect cleaned.unfamiliar.is_empty()
}

test "both kinds of review treat the new name as a standard form" {
  mapping = personnel_renamed_and_loaded()
  batch = Batch.of([("personnel", 3), ("Human Resorces", 2)])
  proposals = labelfold.propose(mapping, batch).proposals
  expect proposals.map(merge => (merge.variant, merge.standard, merge.difference, merge.via)) == [
    ("personnel", "Human Resources", :case, some("Personnel")),
    ("Human Resorces", "Human Resources", :one_typo, none),
  ]

  grouped = labelfold.propose_grouped(mapping, batch)
  members: List<Member> = [Member { label: "personnel", count: 3 }]
  expect grouped.groups == [Group { leader: "Human Resources", leader_count: 0, members, total: 3 }]
  expect grouped.proposals.map(merge => (merge.variant, merge.standard, merge.difference))
    == [("Human Resorces", "Human Resources", :one_typo)]
}

test "a proposal from before a rename follows the new name" {
  var mapping = Mapping.new()
  mapping.approve("Sales")
  proposals = labelfold.propose(mapping, Batch.of([("Slaes", 2)])).proposals
  expect proposals.map(merge => (merge.variant, merge.standard)) == [("Slaes", "Sales")]

  mapping.rename("Sales", "Revenue")
  mapping.accept(proposals[0].variant, proposals[0].standard)
  expect mapping.clean("Slaes") == "Revenue"
}

test "only a standard form is renamed, and never to a name of another value" {
  var mapping = accepting([("Mktg", "Marketing")])
  mapping.approve("Sales")
  retire = each(false, true)
  before = mapping.to_json()
  expect mapping.rename("Mktg", "Promotion", retire) fails RenameError.not_standard("Mktg")
  expect mapping.rename("sales", "Revenue", retire) fails RenameError.not_standard("sales")
  expect mapping.rename("Mktg", "Mktg", retire) fails RenameError.not_standard("Mktg")
  expect mapping.rename("Mktg", "Sales", retire) fails RenameError.not_standard("Mktg")
  expect mapping.rename("Sales", "Marketing", retire) fails RenameError.already_standard(
    "Marketing"
  )
  expect mapping.rename("Sales", "Mktg", retire) fails Conflict.already_folded("Mktg", "Marketing")
  expect mapping.to_json() == before
}

test "renaming a standard form to itself changes nothing" {
  var mapping = accepting([("Mktg", "Marketing")])
  mapping.approve("Sales")
  mapping.reject("Sails", "Sales")
  before = mapping.to_json()
  name = each("Sales", "Marketing")
  mapping.rename(name, name, retire: each(false, true))
  expect mapping.to_json() == before
}

test "a rename can't merge a rejected pair, until the rejection is withdrawn" {
  var mapping = accepting([("Slaes", "Sales")])
  (first, second) = each(("Sails", "Sales"), ("Sales", "Sails"), ("Sails", "Slaes"))
  mapping.reject(first, second)
  before = mapping.to_json()
  expect mapping.rename("Sales", "Sails") fails Conflict.already_rejected(first, second)
  expect mapping.to_json() == before

  expect mapping.withdraw_rejection(first, second)
  mapping.rename("Sales", "Sails")
  expect mapping.clean("Slaes") == "Sails"
}

test "a merge that was rejected isn't offered again under the new name" {
  var mapping = Mapping.new()
  mapping.approve("Marketting")
  mapping.reject("Market", "Marketting")
  mapping.rename("Marketting", "Marketing")
  batch = Batch.of([("Marketing", 100), ("Market", 2)])
  expect labelfold.propose(mapping, batch).proposals.is_empty()
  expect labelfold.propose_grouped(mapping, batch).proposals.is_empty()

  expect mapping.withdraw_rejection("Market", "Marketting")
  expect labelfold.propose(mapping, batch).proposals.size == 1
}

test "a retired name is unfamiliar, and free for another value" {
  var mapping = accepting([("Leeds HQ", "Main Office")])
  mapping.rename("Main Office", "Leeds Office", retire: true)
  batch = Batch.of([("Main Office", 6), ("Leeds HQ", 2)])
  cleaned = mapping.apply(batch)
  expect cleaned.batch == Batch.of([("Main Office", 6), ("Leeds Office", 2)])
  expect cleaned.unfamiliar == ["Main Office"]

  mapping.accept("Main Office", "York Office")
  expect mapping.apply(batch).batch == Batch.of([("York Office", 6), ("Leeds Office", 2)])
}

test "a name can be retired for one of its variants, and then approved" {
  var mapping = accepting([("SALES", "Sales"), ("Slaes", "Sales")])
  mapping.rename("Sales", "SALES", retire: true)
  expect mapping.standards() == Map.of_pairs([("SALES", ["Slaes"])])
  mapping.approve("Sales")
  expect mapping.standards() == Map.of_pairs([("SALES", ["Slaes"]), ("Sales", [])])
}

fn swap_north_and_south(edit mapping: Mapping) {
  mapping.rename("North", "Spare", retire: true)
  mapping.rename("South", "North", retire: true)
  mapping.rename("Spare", "South", retire: true)
}

test "two names can be swapped by way of a spare one" {
  var mapping = accepting([("Top", "North"), ("Bottom", "South")])
  swap_north_and_south(edit mapping)
  expect mapping.clean("Top") == "South" and mapping.clean("Bottom") == "North"
  expect not mapping.is_familiar("Spare")
}

test "two names that were rejected as a pair can be swapped, and stay apart" {
  var mapping = accepting([("Top", "North"), ("Bottom", "South")])
  mapping.reject("North", "South")
  swap_north_and_south(edit mapping)
  expect mapping.clean("Top") == "South" and mapping.clean("Bottom") == "North"
  expect mapping.keeps_apart("Top", "Bottom")

  // Swapping back and forth doesn't pile up copies of the rejection.
  for _ in 0..3 { swap_north_and_south(edit mapping) }
  expect mapping.rejected.all(pair => mapping.rejected.count(other => other == pair) == 1)
}

test "retiring the old name doesn't let a rename merge a variant that was rejected" {
  var mapping = accepting([("Slaes", "Sales")])
  mapping.reject("Sails", "Sales")
  mapping.reject("Sails", "Slaes")
  before = mapping.to_json()
  expect mapping.rename("Sales", "Sails", retire: true) fails Conflict.already_rejected(
    "Sails",
    "Slaes",
  )
  expect mapping.to_json() == before
}

test "a retired name's rejection holds for both names, until each is withdrawn" {
  var renamed = Mapping.new()
  renamed.approve("Marketting")
  (first, second) = each(("Market", "Marketting"), ("Marketting", "Market"))
  renamed.reject(first, second)
  renamed.rename("Marketting", "Marketing", retire: true)

  name = each("Marketting", "Marketing")
  var mapping = Mapping.from_json(renamed.to_json())
  batch = Batch.of([(name, 100), ("Market", 2)])
  expect labelfold.propose(mapping, batch).proposals.is_empty()
  expect labelfold.propose_grouped(mapping, batch).proposals.is_empty()
  expect mapping.accept("Market", name) fails Conflict.already_rejected(_, _)

  expect mapping.withdraw_rejection("Market", name)
  expect mapping.rejected.size == 1
  mapping.accept("Market", name)
}

test "a refused rename's message says why" {
  expect "{RenameError.not_standard("a")}" == `"a" isn't a standard form`
  expect "{RenameError.already_standard("a")}" == `"a" is already another standard form`
}

// The limits of a rename, which README.md gives.

test "a rejection stays under the old name, and is lost to the new one if I forget the old" {
  var mapping = Mapping.new()
  mapping.approve("Sales")
  mapping.reject("Revenue Ops", "Sales")
  mapping.rename("Sales", "Revenue")
  rows = [("Revenue Ops", 2)]
  expect_of_both(rows, mapping, [])

  expect not mapping.withdraw_rejection("Revenue Ops", "Revenue")
  expect mapping.keeps_apart("Revenue Ops", "Revenue")

  mapping.forget("Sales")
  expect_of_both(rows, mapping, ["Revenue Ops (2) > Revenue (0), containment"])
}

test "a new typo of the old name isn't matched, so it can go elsewhere" {
  var mapping = Mapping.new()
  mapping.approve("Personnel")
  mapping.approve("Personal")
  rows = [("Personel", 2)]
  expect_of_both(rows, mapping, [
    "tie: Personel (2) > Personal (0), one_typo or Personel (2) > Personnel (0), one_typo",
  ])

  mapping.rename("Personnel", "Human Resources")
  expect_of_both(rows, mapping, ["Personel (2) > Personal (0), one_typo"])
}

test "a rejection can refuse the last step of a swap, until it's withdrawn" {
  var mapping = accepting([("Top", "North"), ("Bottom", "South")])
  mapping.reject("Top", "South")
  mapping.rename("North", "Spare", retire: true)
  mapping.rename("South", "North", retire: true)
  expect mapping.rename("Spare", "South", retire: true) fails Conflict.already_rejected(
    "Top",
    "South",
  )
  expect mapping.clean("Top") == "Spare"

  expect mapping.withdraw_rejection("Top", "South")
  mapping.rename("Spare", "South", retire: true)
  expect mapping.clean("Top") == "South" and mapping.clean("Bottom") == "North"
}

test "a rejection of a spelling that isn't in the mapping doesn't follow a rename" {
  var mapping = Mapping.new()
  mapping.approve("Production")
  mapping.reject("Product", "production")
  rows = [("Product", 2)]
  expect_of_both(rows, mapping, [])

  mapping.rename("Production", "Productions")
  expect_of_both(rows, mapping, ["Product (2) > Productions (0), truncation"])
}

test "a retired name is drawn back by its old spellings" {
  var mapping = accepting([("main office", "Main Office")])
  mapping.rename("Main Office", "Leeds Office", retire: true)
  rows = [("Main Office", 600)]
  expect ordinary(rows, mapping)
    == ["apart: Main Office (600) > Leeds Office (0), case via main office"]
  expect grouped(rows, mapping) == ["600: Leeds Office (0) with Main Office (600)"]
}
