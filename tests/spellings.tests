// Makes up columns in which each label's real value is known, and checks that a review doesn't mix
// the values up. Nothing here knows how a review picks its standard forms.

import labelfold { Batch, Mapping, Merge, Review }
import random

// Most of these loosely resemble another, and none closely.
const titles: List<Text> = [
  "Engineer",
  "Software Engineer",
  "Senior Software Engineer",
  "Soft Eng",
  "Sales",
  "Manager",
  "Sales Manager",
  "Employed",
  "Unemployed",
]

// Each spelling differs closely from its title, and from no other title.
fn spellings_of(title: Str) -> List<Text> {
  var spellings = [
    title.lower_ascii(),
    "{title}.",
    title.split(' ').list().reversed().join(", "),
    "{title[..2]}{title[3..]}",
    "{title}z",
  ]

  spellings.filter(spelling => spelling != title)
}

type Column { batch: Batch, title_of: Map<Text, Text> }

// Each title has at least `ratio` times the rows of any of its spellings, and always has more.
fn made_up_column(edit rng: random.Rng, ratio: Int) -> Column {
  counts = [2, 5, 9, 10, 25, 49, 50, 500]
  var column = Column { batch: Batch.new(), title_of: Map() }
  for title in titles {
    if rng.below(4) == 0 { continue }
    count = counts[rng.below(counts.size)]
    column.batch.add(title, count)
    column.title_of[title] = title
    for spelling in spellings_of(title) {
      if rng.below(2) == 0 { continue }
      column.batch.add(spelling, rng.below(min(count / ratio + 1, min(count, 50))))
      column.title_of[spelling] = title
    }
  }

  column
}

fn offers(review: Review) -> List<Merge> {
  review.proposals + review.ties.flat_map(tie => tie.choices) + review.lookalikes
}

test "a rare spelling is proposed for its own title" (seed: u64) {
  var rng = random.new(seed)
  column = made_up_column(edit rng, 5)
  proposals = labelfold.propose(Mapping.new(), column.batch).proposals
  targets = Map.of(proposals, merge => (merge.variant, merge.standard))
  for label, title in column.title_of {
    if label != title {
      expect (label, targets.get(label) else "nothing") == (label, title)
    }
  }
}

test "a title isn't offered for its own spelling, nor a spelling for another title" (seed: u64) {
  var rng = random.new(seed)
  column = made_up_column(edit rng, 1)
  for merge in offers(labelfold.propose(Mapping.new(), column.batch)) {
    title = column.title_of[merge.variant]
    is_own = column.title_of[merge.standard] == title
    expect (merge, is_own) == (merge, merge.variant != title)
  }
}

test "whatever was rejected, the proposals can be accepted in any order" (seed: u64) {
  var rng = random.new(seed), mapping = Mapping.new()
  batch = made_up_column(edit rng, 5).batch
  labels = batch.counts.keys()
  for _ in 0..rng.below(labels.size + 1) {
    first = labels[rng.below(labels.size)]
    second = labels[rng.below(labels.size)]
    if mapping.keeps_apart(first, second) or mapping.clean(first) == mapping.clean(second) {
      continue
    }

    if rng.below(8) > 0 {
      mapping.reject(first, second)
    } else if not mapping.is_familiar(first) {
      mapping.accept(first, second)
    }
  }

  var proposals = labelfold.propose(mapping, batch).proposals, shuffled = copy mapping
  for merge in proposals { mapping.accept(merge.variant, merge.standard) }
  rng.shuffle(edit proposals)
  for merge in proposals { shuffled.accept(merge.variant, merge.standard) }
  expect shuffled == mapping
}
