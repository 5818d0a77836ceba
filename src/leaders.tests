// Lists the members by rank, each with its leader.
fn joins(rows: [(Str, Int)], mapping: Mapping = Mapping.new()) -> List<Text> {
  of_members(mapping, mapping.apply(Batch.of(rows))).map((member, leader) => "{member} > {leader}")
}

expect joins([]) == []

test "labels that differ in case or punctuation fit, whatever their counts" {
  (most, fewer) = each((9000, 8999), (3, 2), (1, 0))
  other = each("cafe bar", " Cafe Bar", "Cafe-Bar", "CafeBar", "Café Bar")
  expect joins([(other, fewer), ("Cafe Bar", most)]) == ["{other} > Cafe Bar"]
}

test "no other likeness is a fit, nor is a pair that's kept apart" {
  (first, second) = each(
    ("Sales Team", "Team Sales"),
    ("Sales", "Slaes"),
    ("Sales", "Sales Team"),
    ("O", "O-"),
    ("1.5", "15"),
    ("1-5", "15"),
    ("Phase III", "Phase I/II"),
    ("?", "-"),
    ("?", ""),
  )

  expect joins([(first, 500), (second, 1)]) == []
}

test "a label that's blank or all punctuation fits itself with other spaces around it" {
  expect joins([(" ?", 1), ("?", 1), (" ", 1), ("", 1)]) == ["  > ", " ? > ?"]
}

test "rank goes by rows, then spaces, then case, then Unicode order" {
  (ahead, behind) = each(
    ((" nurse", 2), ("Nurse", 1)),
    (("nurse", 1), ("Nurse ", 1)),
    (("nurse", 1), ("Nurse\u{a0}", 1)),
    (("nurse", 1), ("\tNurse", 1)),
    (("nursE", 1), ("NURSE", 1)),
    (("Врач", 1), ("ВРАЧ", 1)),
    (("NURSE", 1), ("nurse", 1)),
    (("Cafz", 0), ("Cafź", 0)),
  )

  expect joins(each([ahead, behind], [behind, ahead])) == ["{behind.0} > {ahead.0}"]
}

test "a standard form leads, even with no rows" {
  var mapping = Mapping.new()
  mapping.approve("sales")
  expect joins([("Sales", 900), ("SALES", 1)], mapping) == ["Sales > sales", "SALES > sales"]
}

test "a label fits by way of an accepted variant's case or punctuation, but not its word order" {
  var mapping = Mapping.new()
  mapping.accept("Hum Res", "Personnel")
  mapping.accept("HUM RES", "Personnel")
  expect joins([("hum. res.", 2), ("Res Hum", 1)], mapping) == ["hum. res. > Personnel"]
}

test "a label that fits several leaders joins none, even if it's closer to one" {
  var mapping = Mapping.new()
  mapping.approve("Email")
  mapping.approve("E-mail")
  expect joins([("email", 2), ("EMAIL", 1)], mapping) == []
}

test "a leader that ranks lower counts too" {
  expect joins([("Phase III", 9), ("PhaseIII", 5)]) == ["PhaseIII > Phase III"]
  expect joins([("Phase III", 9), ("PhaseIII", 5), ("Phase I/II", 1)]) == []
}

test "a label that a rejection names is a leader, on either side" {
  var mapping = Mapping.new()
  (first, second) = each(("sales", "Legal"), ("Legal", "sales"))
  mapping.reject(first, second)
  expect joins([("Sales", 9), ("sales", 1)], mapping) == []
  expect joins([("Sales", 1), ("sales", 9)], mapping) == ["Sales > sales"]

  // If the batch lacks it, it leads nothing.
  expect joins([("Sales", 9), ("SALES", 1)], mapping) == ["SALES > Sales"]
}

test "a rejection stops a fit that's written another way, if that's closer than the fit" {
  var mapping = Mapping.new()
  mapping.accept("Mktg", "Marketing")
  mapping.reject("MKTG", "marketing")
  expect joins([("mktg", 2), ("mktg.", 1)], mapping) == ["mktg > Marketing", "mktg. > Marketing"]

  mapping.reject("MKTG.", "marketing")
  expect joins([("mktg.", 2), ("Mktg.", 1)], mapping) == ["Mktg. > mktg."]

  // The fit is taken at its closest, which is now in case.
  mapping.accept("MKtg.", "Marketing")
  expect joins([("mktg.", 2)], mapping) == ["mktg. > Marketing"]
}
