// Reviews a made-up column of about 100,000 different labels, accepts every proposal, and checks
// that the rules hold at that size and on very long labels.

import labelfold { Batch, Mapping }
import random
import ./helpers/checks { check }
import ./helpers/made_up

fn mistype(label: Str, edit rng: random.Rng) -> Text {
  at = rng.below(label.size)
  match rng.below(5) {
    0 => label[..at].upper_ascii() + label[at..]
    1 => "{label[..at]}-{label[at..]}"
    2 => label[..at] + label[at + 1..]
    3 => label[..max(at, 3)]
    else => "{label} {made_up.word(edit rng)}"
  }
}

fn made_up_column(standard_count: Int) -> Batch {
  var rng = random.new(1), batch = Batch.new()
  vocabulary = List.filled_by(standard_count / 2, _ => made_up.word(edit rng))
  for _ in 0..standard_count {
    words = List.filled_by(1 + rng.below(3), _ => vocabulary[rng.below(vocabulary.size)])
    label = words.join(" ")
    batch.add(label, 20 + rng.below(500))
    for _ in 0..24 { batch.add(mistype(label, edit rng), 1 + rng.below(3)) }
  }

  batch
}

fn review_large_column() {
  batch = made_up_column(5_000)
  var mapping = Mapping.new()
  start = Clock.monotonic()
  review = labelfold.propose(mapping, batch)
  Console.print("{batch.counts.size} labels reviewed in {Clock.monotonic() - start}")
  Console.print("{review.proposals.size} proposals, {review.ties.size} ties")
  check(review.proposals.size > batch.counts.size / 2, "most variants get a proposal")

  rejected = review.proposals.first_items(1_000)
  for merge in rejected { mapping.reject(merge.variant, merge.standard) }
  for merge in review.proposals[rejected.size..] { mapping.accept(merge.variant, merge.standard) }
  mapping = Mapping.from_json(mapping.to_json())
  Console.print("decided and saved after {Clock.monotonic() - start}")

  once = mapping.apply(batch).batch
  check(once.counts.values().sum() == batch.total, "the total is kept")
  check(mapping.apply(once).batch == once, "cleaning twice is cleaning once")

  offered = Set.of(
    labelfold.propose(mapping, batch).proposals.map(merge => (merge.variant, merge.standard))
  )
  check(not rejected.any(merge => offered.has((merge.variant, merge.standard))), "rejections last")
  Console.print("reviewed again after {Clock.monotonic() - start}")
}

// Every title but "Engineer" is doubtful, and has two spellings.
fn review_doubtful_titles() {
  var rng = random.new(2), batch = Batch.of([("Engineer", 1_000)]), title_of = Map<Text, Text>()
  for _ in 0..30_000 {
    title = "{made_up.word(edit rng)} {made_up.word(edit rng)} Engineer"
    batch.add(title, 10 + rng.below(40))
    title_of[title] = "Engineer"
    for spelling in [title.upper_ascii(), "{title}r"] {
      batch.add(spelling, 1 + rng.below(2))
      title_of[spelling] = title
    }
  }

  var mapping = Mapping.new()
  start = Clock.monotonic()
  proposals = labelfold.propose(mapping, batch).proposals
  Console.print("{batch.counts.size} titles reviewed in {Clock.monotonic() - start}")
  targets = Map.of(proposals, merge => (merge.variant, merge.standard))
  check(targets == title_of, "each spelling is proposed for its own title")

  for merge in proposals { mapping.accept(merge.variant, merge.standard) }
  check(mapping.apply(batch).batch.count("Engineer") == batch.total, "chains can be accepted")

  // The titles are real values, so a user would rather reject each guess and accept the spellings.
  var choosy = Mapping.new()
  for merge in proposals {
    if merge.difference.is_close() {
      choosy.accept(merge.variant, merge.standard)
    } else {
      choosy.reject(merge.variant, merge.standard)
    }
  }

  Console.print("accepted all, and then just the spellings, after {Clock.monotonic() - start}")
  check(choosy.apply(batch).batch.counts.size == 30_001, "each title keeps its own rows")
  check(Clock.monotonic() - start < 60s, "many rejections don't stall accepting")
}

fn review_long_labels() {
  long = "lorem ipsum ".repeat(100_000)
  batch = Batch.of([(long, 100), ("x{long}x", 1), ("{long} dolor sit", 1)])
  check(labelfold.propose(Mapping.new(), batch).proposals.size == 2, "long labels are matched")

  chain = Batch.of([(long, 100), ("{long} dolor sit", 10), ("{long} dolor sat", 1)])
  differences = labelfold.propose(Mapping.new(), chain).proposals.map(merge => merge.difference)
  check(differences == [:containment, :one_typo], "a long doubtful label keeps its spelling")

  spellings = Batch.of([(long, 1), (long.upper_ascii(), 1), (long.replace(" ", "-"), 1)])
  totals = labelfold.propose_grouped(Mapping.new(), spellings).groups.map(group => group.total)
  check(totals == [3], "long labels are grouped")
}

fn main() {
  review_large_column()
  review_doubtful_titles()
  review_long_labels()
}
