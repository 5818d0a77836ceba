// Takes a grouped review, and accepts its groups as a caller would.

import labelfold { Batch, Conflict, Group, Mapping, Member, NotInGroup }
import ./helpers/steps { Step, take_step }

fn sales() -> Batch {
  Batch.of([("Sales", 500), ("sales", 60), ("SALES", 20), ("Slaes", 2)])
}

fn sales_group() -> Group { labelfold.propose_grouped(Mapping.new(), sales()).groups[0] }

test "a group and its leader's proposal can be accepted in either order" {
  batch = Batch.of([
    ("Marketing", 400),
    ("Marketting", 30),
    ("marketting", 25),
    ("Markting", 3),
    ("markting", 1),
  ])
  var mapping = Mapping.new()
  review = labelfold.propose_grouped(mapping, batch)
  merge = review.proposals[0]
  is_group_first = each(true, false)
  if is_group_first { mapping.accept_group(review.groups[1]) }
  mapping.accept(merge.variant, merge.standard)
  if not is_group_first { mapping.accept_group(review.groups[1]) }
  expect mapping.clean("markting") == "Marketing"
  expect mapping.apply(batch).unfamiliar == ["Marketting", "marketting"]
}

test "a member can replace a standard form, whose variants go with it" {
  var mapping = Mapping.new()
  mapping.accept("Mktg", "Marketing")
  batch = Batch.of([("MARKETING", 900), ("mktg", 70), ("Mktg", 5)])
  mapping.accept_group(labelfold.propose_grouped(mapping, batch).groups[0], keep: "MARKETING")

  loaded = Mapping.from_json(mapping.to_json())
  cleaned = loaded.apply(batch)
  expect cleaned.batch == Batch.of([("MARKETING", 975)])
  expect cleaned.unfamiliar.is_empty()
  expect loaded.clean("Marketing") == "MARKETING"
}

test "the spelling to keep has to be in the group, and later proposals follow it" {
  var mapping = Mapping.new()
  review = labelfold.propose_grouped(mapping, sales())
  expect mapping.accept_group(review.groups[0], keep: "Slaes") fails NotInGroup { label: "Slaes" }
  expect mapping == Mapping.new()

  mapping.accept_group(review.groups[0], keep: "SALES")
  mapping.accept(review.proposals[0].variant, review.proposals[0].standard)
  expect mapping.apply(sales()).batch == Batch.of([("SALES", 582)])
}

expect "{NotInGroup { label: "Slaes" }}" == `"Slaes" isn't in the group`

test "a rejection since the review refuses the whole group" {
  var mapping = Mapping.new()
  mapping.reject("SALES", "Sales")
  expect mapping.accept_group(sales_group()) fails Conflict.already_rejected("SALES", "Sales")
  expect not mapping.is_familiar(each("Sales", "sales", "SALES"))
}

test "so does a rejection between two members, whichever spelling is kept" {
  var mapping = Mapping.new()
  mapping.reject("SALES", "sales")
  expect mapping.accept_group(
    sales_group(),
    each("Sales", "sales", "SALES"),
  ) fails Conflict.already_rejected("SALES", "sales")
  expect mapping.standards().is_empty()
}

test "a group can be accepted again, but not with another spelling" {
  var mapping = Mapping.new()
  mapping.accept_group(sales_group())
  once = mapping.to_json()
  mapping.accept_group(sales_group(), keep: "Sales")
  expect mapping.accept_group(sales_group(), keep: "SALES") fails Conflict.already_folded(
    "SALES",
    "Sales",
  )
  expect mapping.to_json() == once
}

test "a member that was folded into another goes with it only if that one is listed first" {
  var upward = Mapping.new(), downward = Mapping.new()
  upward.accept("SALES", "sales")
  upward.accept_group(sales_group())
  expect upward.clean("SALES") == "Sales"

  downward.accept("sales", "SALES")
  expect downward.accept_group(sales_group()) fails Conflict.already_folded("sales", "SALES")
}

test "a group follows the spelling to keep, if that has been folded since" {
  var mapping = Mapping.new()
  mapping.accept("SALES", "Commercial")
  mapping.accept_group(sales_group(), keep: "SALES")
  expect mapping.clean(each("Sales", "sales", "SALES")) == "Commercial"
}

type Name = a | b | c | d | e
type Decision = Step<Name> where it is :accept(_, _) | :reject(_, _)
type Decisions = List<Decision> where it.size <= 32
type Names = List<Name> where it.size <= 12

fn expect_same_as_each_in_turn(mapping: Mapping, group: Group, keep: Str) {
  var together = copy mapping, in_turn = copy mapping
  for label in group.labels() {
    if label == keep { continue }
    in_turn.accept(label, keep) catch conflict {
      together.accept_group(group, keep) catch Conflict(found) {
        expect found == conflict
        expect together.to_json() == mapping.to_json()
        return
      }

      panic("the group was accepted in spite of a conflict")
    }
  }

  together.accept_group(group, keep)
  expect together.to_json() == in_turn.to_json()
}

test "accepting any group is accepting each label in turn, or nothing" (
  decisions: Decisions,
  leader: Name,
  others: Names,
) {
  members = others.map(other => Member { label: other.name, count: 1 })
  group = Group { leader: leader.name, leader_count: 1, members, total: 1 + members.size }
  var mapping = Mapping.new()
  for decision in decisions {
    _ = take_step(edit mapping, decision, name => name.name)
    for keep in group.labels() { expect_same_as_each_in_turn(mapping, group, keep) }
  }
}
