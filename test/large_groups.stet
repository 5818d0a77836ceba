// Takes grouped reviews of columns of up to 200,000 labels, times them, and accepts all that they
// offer.

import labelfold { Batch, Mapping }
import random
import ./helpers/checks { check }
import ./helpers/made_up

// Reviews a batch both ways, and accepts all that the grouped review offers. Returns how long the
// ordinary and the grouped review took.
fn settle_in_groups(name: Str, batch: Batch, group_count: Int) -> (Duration, Duration) {
  var mapping = Mapping.new()
  start = Clock.monotonic()
  _ = labelfold.propose(mapping, batch)
  middle = Clock.monotonic()
  review = labelfold.propose_grouped(mapping, batch)
  end = Clock.monotonic()
  Console.print("{name}: {batch.counts.size} labels, {end - middle} grouped, {middle - start} not")
  check(review.groups.size == group_count, "each value with several spellings has a group")

  for merge in review.proposals { mapping.accept(merge.variant, merge.standard) }
  for group in review.groups { mapping.accept_group(group) }
  check(Clock.monotonic() - end < 10s, "accepting a group doesn't cost the whole mapping")
  folded = review.proposals.size + review.groups.sum(group => group.members.size)
  left = mapping.apply(batch).batch.counts.size
  check(left == batch.counts.size - folded, "each member and variant is folded once")
  (middle - start, end - middle)
}

// Each title has two popular spellings, which compete for its rare ones in an ordinary review.
fn group_job_titles() {
  var rng = random.new(3), batch = Batch.new()
  for _ in 0..2_000 {
    title = "{made_up.word(edit rng)} {made_up.word(edit rng)}"
    batch.add(title, 500)
    batch.add(title.upper_ascii(), 60)
    for _ in 0..4 { batch.add("{title} {made_up.word(edit rng)}") }
  }

  while batch.counts.size < 200_000 {
    batch.add("{made_up.word(edit rng)} {made_up.word(edit rng)} {made_up.word(edit rng)}")
  }

  (ordinary, grouped) = settle_in_groups("job titles", batch, 2_000)
  check(grouped < ordinary * 2, "a grouped review doesn't take much longer")
}

// An ordinary review compares none of these labels, since each has one row. A grouped review that
// tried each against each would take minutes.
fn group_one_offs() {
  for (name, zero, one, group_count) in [
    ("all different", "a", "b", 0),
    ("all punctuation", "?", "!", 0),
    ("the same digits", "7 7", "77 ", 0),
    ("one value", "a", "A", 1),
  ] {
    var batch = Batch.new()
    for number in 0..100_000 {
      batch.add(number.to_radix(2, 17).replace("0", zero).replace("1", one))
    }

    (_, grouped) = settle_in_groups(name, batch, group_count)
    check(grouped < 20s, "leaders are found by an index")
  }
}

fn main() {
  group_job_titles()
  group_one_offs()
}
