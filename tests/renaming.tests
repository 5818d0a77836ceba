// Renames standard forms as a caller would, and then cleans and reviews batches.

import labelfold { Batch, Conflict, Group, Mapping, Member, RenameError }

fn accepting(merges: [(Str, Str)]) -> Mapping {
  var mapping = Mapping.new()
  for (variant, standard) in merges { mapping.accept(variant, standard) }
  mapping
}

test "a variant can become the standard form" {
  var mapping = accepting([("SALES", "Sales"), ("Slaes", "Sales")])
  mapping.rename("Sales", "SALES")
  expect mapping.standards() == Map.of_pairs([("SALES", ["Sales", "Slaes"])])

  cleaned = mapping.apply(Batch.of([("Sales", 5), ("SALES", 3), ("Slaes", 1)]))
  expect cleaned.batch == Batch.of([("SALES", 9)])
  expect cleaned.unfamiliar.is_empty()
}

fn personnel_renamed_and_loaded() -> Mapping {
  var mapping = accepting([("Personel", "Personnel")])
  mapping.approve("Legal")
  mapping.rename("Personnel", "Human Resources")
  Mapping.from_json(mapping.to_json())
}

test "an old batch is cleaned to the new name, after saving and loading" {
  batch = Batch.of([("Personnel", 7), ("Personel", 2), ("Legal", 4)])
  cleaned = personnel_renamed_and_loaded().apply(batch)
  expect cleaned.batch == Batch.of([("Human Resources", 9), ("Legal", 4)])
  expect cleaned.unfamiliar.is_empty()
}

test "both kinds of review treat the new name as a standard form" {
  mapping = personnel_renamed_and_loaded()
  batch = Batch.of([("personnel", 3), ("Human Resorces", 2)])
  proposals = labelfold.propose(mapping, batch).proposals
  expect proposals.map(merge => (merge.variant, merge.standard, merge.difference, merge.via)) == [
    ("personnel", "Human Resources", :case, some("Personnel")),
    ("Human Resorces", "Human Resources", :one_typo, none),
  ]

  grouped = labelfold.propose_grouped(mapping, batch)
  members: List<Member> = [Member { label: "personnel", count: 3 }]
  expect grouped.groups == [Group { leader: "Human Resources", leader_count: 0, members, total: 3 }]
  expect grouped.proposals.map(merge => (merge.variant, merge.standard, merge.difference))
    == [("Human Resorces", "Human Resources", :one_typo)]
}

test "a proposal from before a rename follows the new name" {
  var mapping = Mapping.new()
  mapping.approve("Sales")
  proposals = labelfold.propose(mapping, Batch.of([("Slaes", 2)])).proposals
  expect proposals.map(merge => (merge.variant, merge.standard)) == [("Slaes", "Sales")]

  mapping.rename("Sales", "Revenue")
  mapping.accept(proposals[0].variant, proposals[0].standard)
  expect mapping.clean("Slaes") == "Revenue"
}

test "only a standard form is renamed, and never to a name of another value" {
  var mapping = accepting([("Mktg", "Marketing")])
  mapping.approve("Sales")
  before = mapping.to_json()
  expect mapping.rename("Mktg", "Promotion") fails RenameError.not_standard("Mktg")
  expect mapping.rename("sales", "Revenue") fails RenameError.not_standard("sales")
  expect mapping.rename("Mktg", "Mktg") fails RenameError.not_standard("Mktg")
  expect mapping.rename("Mktg", "Sales") fails RenameError.not_standard("Mktg")
  expect mapping.rename("Sales", "Marketing") fails RenameError.already_standard("Marketing")
  expect mapping.rename("Sales", "Mktg") fails Conflict.already_folded("Mktg", "Marketing")
  expect mapping.to_json() == before
}

test "renaming a standard form to itself changes nothing" {
  var mapping = accepting([("Mktg", "Marketing")])
  mapping.approve("Sales")
  mapping.reject("Sails", "Sales")
  before = mapping.to_json()
  name = each("Sales", "Marketing")
  mapping.rename(name, name)
  expect mapping.to_json() == before
}

test "a rename can't merge a rejected pair, until the rejection is withdrawn" {
  var mapping = accepting([("Slaes", "Sales")])
  (first, second) = each(("Sails", "Sales"), ("Sales", "Sails"), ("Sails", "Slaes"))
  mapping.reject(first, second)
  before = mapping.to_json()
  expect mapping.rename("Sales", "Sails") fails Conflict.already_rejected(first, second)
  expect mapping.to_json() == before

  expect mapping.withdraw_rejection(first, second)
  mapping.rename("Sales", "Sails")
  expect mapping.clean("Slaes") == "Sails"
}

test "a merge that was rejected isn't offered again under the new name" {
  var mapping = Mapping.new()
  mapping.approve("Marketting")
  mapping.reject("Market", "Marketting")
  mapping.rename("Marketting", "Marketing")
  batch = Batch.of([("Marketing", 100), ("Market", 2)])
  expect labelfold.propose(mapping, batch).proposals.is_empty()
  expect labelfold.propose_grouped(mapping, batch).proposals.is_empty()

  expect mapping.withdraw_rejection("Market", "Marketting")
  expect labelfold.propose(mapping, batch).proposals.size == 1
}

test "a refused rename's message says why" {
  expect "{RenameError.not_standard("a")}" == `"a" isn't a standard form`
  expect "{RenameError.already_standard("a")}" == `"a" is already another standard form`
}
