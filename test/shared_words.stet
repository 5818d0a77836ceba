// Reviews a column of names, and then the same names with words that they all share, which mustn't
// take much longer.

import labelfold { Batch, Mapping }
import random
import ./helpers/checks { check }
import ./helpers/made_up

fn capitalized_word(edit rng: random.Rng) -> Text {
  word = made_up.syllables(edit rng)
  word[..1].upper_ascii() + word[1..]
}

// The names are like "Bakodu Temasa". The last is a typo of the first, and no others look alike.
fn made_up_names() -> List<Text> {
  var rng = random.new(5)
  names = List.filled_by(7_999, _ => "{capitalized_word(edit rng)} {capitalized_word(edit rng)}")
  names + ["{names[0]}s"]
}

fn time_review(names: [Text], before: Str, after: Str) -> Duration {
  var batch = Batch.new()
  for name in names { batch.add("{before}{name}{after}", 3) }
  start = Clock.monotonic()
  review = labelfold.propose(Mapping.new(), batch)
  taken = Clock.monotonic() - start

  check(review.proposals.is_empty() and review.ties.is_empty(), "equal counts aren't folded")
  alike = review.lookalikes.map(merge => (merge.variant, merge.standard))
  expected = ("{before}{names[names.size - 1]}{after}", "{before}{names[0]}{after}")
  check(alike == [expected], "just the typo is a lookalike")
  taken
}

// Other scripts run beside this one, so the two reviews take turns, and the best times count.
fn compare(names: [Text], before: Str, after: Str) {
  var plain = 1h, shared = 1h
  for _ in 0..9 {
    plain = min(plain, time_review(names, "", ""))
    shared = min(shared, time_review(names, before, after))
  }

  Console.print("{before}NAME{after}: {shared}, and {plain} for NAME alone")
  check(shared <= plain * 2, "shared words at most double a review's time")
}

fn main() {
  names = made_up_names()
  compare(names, "", " Primary School")
  compare(names, "University of ", "")
  compare(names, "The ", " Inn")
}
