fn departments() -> Mapping {
  var mapping = Mapping.new()
  mapping.accept("sales", "Sales")
  mapping.accept("Slaes", "Sales")
  mapping.approve("Legal")
  mapping
}

test "a batch is cleaned, and its unfamiliar labels are flagged and kept" {
  batch = Batch.of([("Slaes", 1), ("SALES", 2), ("Legal", 4), ("sales", 8), ("Sales", 16)])
  cleaned = departments().apply(batch)
  expect cleaned.batch.counts.into_list() == [("Sales", 25), ("SALES", 2), ("Legal", 4)]
  expect cleaned.unfamiliar == ["SALES"]
  expect departments().apply(cleaned.batch) == cleaned
}

test "the largest total survives cleaning" {
  batch = Batch.of([("Sales", Int.max_value() - 1), ("sales", 1)])
  expect departments().apply(batch).batch.count("Sales") == Int.max_value()
}

test "a standard form that's folded takes its variants along" {
  var mapping = departments()
  mapping.accept("Sales", "Commercial")
  expect mapping.clean(each("Slaes", "sales", "Sales", "Commercial")) == "Commercial"
  expect mapping.clean("Legal") == "Legal"
}

test "a decision makes only the labels that it names familiar" {
  var mapping = departments()
  mapping.accept("hr", "HR")
  mapping.approve("Finance")
  expect mapping.standard_of.keys().sorted()
    == ["Finance", "HR", "Legal", "Sales", "Slaes", "hr", "sales"]
}

test "folding into a variant leads to its standard form" {
  var mapping = departments()
  mapping.accept("SALES", "sales")
  expect mapping.clean("SALES") == "Sales"
}

test "repeating a decision changes nothing" {
  var mapping = departments()
  mapping.accept("sales", "Sales")
  mapping.accept("Sales", "Sales")
  mapping.approve("Sales")
  expect mapping == departments()
}

test "a variant can't be given a second meaning" {
  var mapping = departments()
  expect mapping.accept("sales", "Legal") fails :already_folded("sales", "Sales")
  expect mapping.accept("Sales", "sales") fails :already_folded("sales", "Sales")
  expect mapping.approve("sales") fails :already_folded("sales", "Sales")
  expect mapping == departments()
}

test "a rejected pair can't be merged, directly or by way of other labels" {
  var mapping = departments()
  mapping.reject("Sails", "sales")
  mapping.accept("Sails", "Boats")
  before = mapping
  expect mapping.keeps_apart("Slaes", "Boats") and not mapping.keeps_apart("Legal", "Boats")
  expect mapping.accept("Boats", "Sales") fails :already_rejected("Sails", "sales")
  expect mapping.accept("Sales", "Boats") fails :already_rejected("Sails", "sales")
  expect mapping == before
}

test "labels that are already one can't be rejected" {
  var mapping = departments()
  expect mapping.reject("sales", "Slaes") fails :already_merged("sales", "Slaes")
  expect mapping.reject("New", "New") fails :already_merged("New", "New")
  expect mapping == departments()
}

test "a rejection leaves its labels unfamiliar" {
  var mapping = Mapping.new()
  mapping.reject("Irak", "Iran")
  expect not mapping.is_familiar(each("Irak", "Iran"))
}

test "a merge that was accepted by mistake can be forgotten" {
  var mapping = departments()
  mapping.forget("Slaes")
  expect not mapping.is_familiar("Slaes") and mapping.clean("sales") == "Sales"
  mapping.forget("Sales")
  expect mapping.standard_of.keys() == ["Legal"]
}

test "forgetting the middle of a chain leaves its start where it ended up" {
  var mapping = departments()
  mapping.accept("Sales", "Commercial")
  mapping.forget("Sales")
  expect mapping.clean("Slaes") == "Commercial" and not mapping.is_familiar("Sales")
}

test "a rejection that was made by mistake can be withdrawn" {
  var mapping = Mapping.new()
  mapping.reject("Legl", "Legal")
  mapping.reject("Legal", "Legl")
  expect mapping.withdraw_rejection("Legal", "Legl")
  expect not mapping.withdraw_rejection("Legal", "Legl")
  mapping.accept("Legl", "Legal")
}

test "decisions are saved as JSON, and read back" {
  var mapping = Mapping.new()
  mapping.accept("cafe", "Café")
  mapping.reject("Cave", "Café")
  saved = `{"standard_of":{"Café":"Café","cafe":"Café"},"rejected":[["Cave","Café"]]}`
  expect mapping.to_json() == saved
  expect Mapping.from_json(saved) == mapping
}

test "a saved mapping cleans the same, whether or not its labels look alike" {
  saved = `{"standard_of":{"Stage II":"Stage II","Stage III":"Stage II","O":"O","O-":"O",`
    + `"1-5":"1-5","1.5":"1-5","Hepatitis":"Hepatitis","Hepatitis B":"Hepatitis"},`
    + `"rejected":[["I.V.","IV"]]}`
  mapping = Mapping.from_json(saved)
  expect mapping.to_json() == saved
  expect ["Stage III", "O-", "1.5", "Hepatitis B", "1/5"].map(label => mapping.clean(label))
    == ["Stage II", "O", "1-5", "Hepatitis", "1/5"]
}

test "a file that's damaged or contradicts itself is refused" {
  saved = each(
    "",
    `{}`,
    `{"standard_of":{"a":"a"},"rejected":[`,
    `{"standard_of":{},"rejected":[],"notes":"mine"}`,
    `{"standard_of":{"a":"b"},"rejected":[]}`,
    `{"standard_of":{"a":"b","b":"a"},"rejected":[]}`,
    `{"standard_of":{"a":"b","b":"c","c":"c"},"rejected":[]}`,
    `{"standard_of":{"a":"b","b":"b","c":"c","a":"c"},"rejected":[]}`,
    `{"standard_of":{"a":"b","b":"b"},"rejected":[["a","b"]]}`,
  )

  expect Mapping.from_json(saved) fails json.Error { .. }
}

expect departments().standards() == Map.of_pairs([("Sales", ["sales", "Slaes"]), ("Legal", [])])

test "a conflict's message names the earlier decision" {
  expect "{Conflict.already_folded("a", "b")}" == `"a" is already folded into "b"`
  expect "{Conflict.already_merged("a", "b")}" == `"a" and "b" are already one label`
  expect "{Conflict.already_rejected("a", "b")}" == `merging "a" and "b" was rejected`
}
