test "a chain can be accepted in part, from either end, or twice" {
  batch = Batch.of([("Engineer", 500), ("Software Engineer", 40), ("Sofware Engineer", 1)])
  for (picks, end) in [
    (List<Size>(), "Sofware Engineer"),
    ([0], "Sofware Engineer"),
    ([1], "Software Engineer"),
    ([0, 1], "Engineer"),
    ([1, 0, 1, 0], "Engineer"),
  ] {
    expect accept_some(Mapping.new(), batch, Options {}, picks).clean("Sofware Engineer") == end
  }
}
