test "a chain can be accepted in part, from either end, or twice" {
  batch = Batch.of([("Engineer", 500), ("Software Engineer", 40), ("Sofware Engineer", 1)])
  for (picks, end) in [
    (List<Size>(), "Sofware Engineer"),
    ([0], "Sofware Engineer"),
    ([1], "Software Engineer"),
    ([0, 1], "Engineer"),
    ([1, 0, 1, 0], "Engineer"),
  ] {
    expect accept_some(Mapping.new(), batch, Options {}, picks).clean("Sofware Engineer") == end
  }
}

test "a member follows its leader along as much of a chain as is accepted" {
  batch = Batch.of([
    ("Engineer", 500),
    ("Software Engineer", 40),
    ("Sofware Engineer", 1),
    ("sofware engineer", 1),
  ])
  cases: List<(List<Pick>, Str)> = [
    ([:proposal(0), :proposal(1)], "sofware engineer"),
    ([:group(0)], "Sofware Engineer"),
    ([:proposal(1), :group(0)], "Software Engineer"),
    ([:group(0), :proposal(1), :proposal(0)], "Engineer"),
    ([:proposal(0), :proposal(1), :group(0), :group(0)], "Engineer"),
  ]

  for (picks, end) in cases {
    decided = accept_some_grouped(Mapping.new(), batch, Options {}, picks)
    expect decided.clean("sofware engineer") == end
  }
}
