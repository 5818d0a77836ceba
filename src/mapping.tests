fn departments() -> Mapping {
  var mapping = Mapping.new()
  mapping.accept("sales", "Sales")
  mapping.accept("Slaes", "Sales")
  mapping.approve("Legal")
  mapping
}

test "a batch is cleaned, and its unfamiliar labels are flagged and kept" {
  batch = Batch.of([("Slaes", 1), ("SALES", 2), ("Legal", 4), ("sales", 8), ("Sales", 16)])
  cleaned = departments().apply(batch)
  expect cleaned.batch.counts.into_list() == [("Sales", 25), ("SALES", 2), ("Legal", 4)]
  expect cleaned.unfamiliar == ["SALES"]
  expect departments().apply(cleaned.batch) == cleaned
}

test "the largest total survives cleaning" {
  batch = Batch.of([("Sales", Int.max_value() - 1), ("sales", 1)])
  expect departments().apply(batch).batch.count("Sales") == Int.max_value()
}

test "a standard form that's folded takes its variants along" {
  var mapping = departments()
  mapping.accept("Sales", "Commercial")
  expect mapping.clean(each("Slaes", "sales", "Sales", "Commercial")) == "Commercial"
  expect mapping.clean("Legal") == "Legal"
}

test "folding into a variant leads to its standard form" {
  var mapping = departments()
  mapping.accept("SALES", "sales")
  expect mapping.clean("SALES") == "Sales"
}

test "repeating a decision changes nothing" {
  var mapping = departments()
  mapping.accept("sales", "Sales")
  mapping.accept("Sales", "Sales")
  mapping.approve("Sales")
  expect mapping == departments()
}

test "a variant can't be given a second meaning" {
  var mapping = departments()
  expect mapping.accept("sales", "Legal") fails :already_folded("sales", "Sales")
  expect mapping.accept("Sales", "sales") fails :already_folded("sales", "Sales")
  expect mapping.approve("sales") fails :already_folded("sales", "Sales")
  expect mapping == departments()
}
