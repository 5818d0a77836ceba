test "a repeated label's counts are added up, and spellings stay apart" {
  batch = Batch.of([("Sales", 3), ("sales", 1), ("Sales", 4), ("", 2), ("Legal", 0)])
  expect batch.counts == Map.of_pairs([("Sales", 7), ("sales", 1), ("", 2), ("Legal", 0)])
  expect batch.total == 10
  expect batch.count("Sales") == 7 and batch.count("SALES") == 0
}

test "a column can be counted a row at a time" {
  var batch = Batch.new()
  for cell in ["Sales", "Legal", "Sales"] { batch.add(cell) }
  expect batch.counts == Map.of_pairs([("Sales", 2), ("Legal", 1)])
}

test "a count that's refused changes nothing" {
  var batch = Batch.of([("Sales", Int.max_value())])
  expect batch.add("Legal", -1) fails :negative("Legal")
  expect batch.add("Legal", 1) fails :total_too_large
  expect batch == Batch.of([("Sales", Int.max_value())])
}
