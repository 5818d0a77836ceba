// Rejections, doubtful labels and the pairs that are kept apart have their own files in tests/.

import /tests/helpers/entries { ordinary }

test "a proposal says what differs, and how common each label is" {
  review = propose(Mapping.new(), Batch.of([("Slaes", 2), ("Sales", 30), ("Legal", 1)]))
  merge = Merge {
    variant: "Slaes",
    variant_count: 2,
    standard: "Sales",
    standard_count: 30,
    difference: :one_typo,
  }

  expect review == Review { proposals: [merge] }
}

expect ordinary([]) == []

// How common the labels have to be.

test "a standard form has to be much more common" {
  expect ordinary([("Sales", 20), ("sales", 4)]) == ["sales (4) > Sales (20), case"]
  expect ordinary([("Sales", 19), ("sales", 4)]) == ["apart: sales (4) > Sales (19), case"]
  expect ordinary([("Sales", 8), ("sales", 4)], options: Options { min_ratio: 2 })
    == ["sales (4) > Sales (8), case"]
}

test "two popular lookalikes are left apart, however unequal they are" {
  expect ordinary([("Iran", 9000), ("Iraq", 49)]) == ["Iraq (49) > Iran (9000), one_typo"]
  rows = [("Iran", 9000), ("Iraq", 50)]
  expect ordinary(rows) == ["apart: Iraq (50) > Iran (9000), one_typo"]
  expect ordinary(rows, options: Options { popular_count: 51 })
    == ["Iraq (50) > Iran (9000), one_typo"]
}

test "the largest counts and options don't overflow" {
  huge = Int.max_value()
  rows = [("Sales", huge - 1), ("sales", 1), ("SALES", 0)]
  expect ordinary(rows)
    == ["sales (1) > Sales ({huge - 1}), case", "SALES (0) > Sales ({huge - 1}), case"]
  expect ordinary(rows, options: Options { min_ratio: huge, popular_count: huge })
    == ["SALES (0) > Sales ({huge - 1}), case", "apart: sales (1) > Sales ({huge - 1}), case"]
}

// Which standard form a variant goes to.

test "a variant that's equally close to two standard forms is left to the user" {
  expect ordinary([("Iran", 9000), ("Iraq", 60), ("Irak", 1)]) == [
    "tie: Irak (1) > Iran (9000), one_typo or Irak (1) > Iraq (60), one_typo",
    "apart: Iraq (60) > Iran (9000), one_typo",
  ]
  expect ordinary([("Salesforce", 30), ("Sales Team", 90), ("Sales", 1)])
    == ["tie: Sales (1) > Sales Team (90), containment or Sales (1) > Salesforce (30), truncation"]
}

test "a standard form can tie even if it's rarer than the variant" {
  expect ordinary([("Engineering", 900), ("Eng", 9), ("English", 3)])
    == ["tie: Eng (9) > Engineering (900), truncation or Eng (9) > English (3), truncation"]
}

test "the closest standard form wins over the most common" {
  expect ordinary([("Iran", 9000), ("Iraq", 60), ("iraq", 12)])[0] == "iraq (12) > Iraq (60), case"
  expect ordinary([("Iran", 9000), ("Iraq", 60), ("iraq", 13)])
    == ["apart: Iraq (60) > Iran (9000), one_typo", "apart: iraq (13) > Iraq (60), case"]
}

test "nothing is folded into a variant" {
  expect ordinary([("Marketing", 100), ("Marketting", 10), ("marketting", 1)])
    == ["Marketting (10) > Marketing (100), one_typo", "marketting (1) > Marketing (100), one_typo"]
}

test "a one-off isn't a standard form" {
  expect ordinary([("Sales", 100), ("Sals", 2), ("Salt", 1)])
    == ["Sals (2) > Sales (100), one_typo"]
}

test "a label's rare rewriting can cost it its proposal" {
  expect ordinary([("Human Resources", 500), ("Human Resorces", 20), ("Resorces, Human", 2)])
    == ["apart: Human Resorces (20) > Resorces, Human (2), word_order"]
}

// Standard forms and variants that are in the mapping.

test "a standard form from an earlier batch counts as popular, and is never folded" {
  var mapping = Mapping.new()
  mapping.approve("Sales")
  expect ordinary([("Slaes", 10)], mapping) == ["Slaes (10) > Sales (0), one_typo"]
  expect ordinary([("Slaes", 11)], mapping) == ["apart: Slaes (11) > Sales (0), one_typo"]
  expect ordinary([("Sales", 1), ("SALES", 900)], mapping)
    == ["apart: SALES (900) > Sales (1), case"]
}

test "accepted variants add to their standard form's count" {
  var mapping = Mapping.new()
  mapping.accept("sales", "Sales")
  expect ordinary([("Sales", 50), ("sales", 50), ("Slaes", 20)], mapping)
    == ["Slaes (20) > Sales (100), one_typo"]
}

test "an accepted variant that's written another way leads to its standard form" {
  var mapping = Mapping.new()
  mapping.accept("Big Apple", "New York")
  mapping.accept("new york", "New York")
  review = propose(mapping, Batch.of([("big-apple", 2), ("NEW YORK", 1), ("Big Aplpe", 1)]))
  expect review.proposals.map(merge => (merge.standard, merge.difference, merge.via))
    == [("New York", :punctuation, some("Big Apple")), ("New York", :case, none)]
  expect review.ties.is_empty()
}

test "a pair that was accepted by hand leads its spellings to the standard form" {
  var decided = Mapping.new()
  decided.accept("Stage III", "Stage II")
  mapping = Mapping.from_json(decided.to_json())
  expect mapping.clean("Stage III") == "Stage II"

  merge = Merge {
    variant: "stage iii",
    variant_count: 2,
    standard: "Stage II",
    standard_count: 30,
    difference: :case,
    via: "Stage III",
  }

  expect propose(mapping, Batch.of([("Stage III", 30), ("stage iii", 2)]))
    == Review { proposals: [merge] }
}
