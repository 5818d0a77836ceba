// Decides which labels of a batch are standard forms, and what to propose for the others.

import ./batch { Batch }
import ./mapping { Mapping }
import ./rejections { Rejections }
import ./standards { Label, Merge, Standards }

pub type Ratio = Int where it >= 2
pub type Threshold = Int where it >= 1

pub data Options {
  // A standard form has to be at least this many times as common as a variant that's folded into
  // it.
  min_ratio: Ratio = 5,
  // A label with this many rows is popular, and is never proposed for folding.
  popular_count: Threshold = 50,
}

// A variant and the two or more standard forms that are equally close to it.
pub data Tie { variant: Text, choices: List<Merge> }

// Each list has the most common variant first, and a variant is in at most one of them.
pub data Review {
  proposals: List<Merge> = [],
  ties: List<Tie> = [],
  // Labels that look alike, but are left apart.
  lookalikes: List<Merge> = [],
}

// Looks for a standard form for each label of the batch that the mapping doesn't know.
pub fn propose(mapping: Mapping, batch: Batch, options: Options = Options {}) -> Review {
  cleaned = mapping.apply(batch)
  rejections = Rejections.of(mapping)

  chosen = mapping.standards()
  var standards = Standards.new()
  for label in by_frequency(chosen.keys(), cleaned.batch) {
    standards.add(label, chosen[label.text])
  }

  var review = Review {}, variants = List<Label>()
  for label in by_frequency(cleaned.unfamiliar, cleaned.batch) {
    // A one-off is no evidence of a standard, and would only get in the way of real ones.
    if label.count < 2 {
      variants.push(label)
      continue
    }

    merges = standards.merges_for(label, rejections)
    if merges.any(merge => is_rare_enough(merge, mapping, options)) {
      variants.push(label)
    } else {
      review.lookalikes.append(closest(merges))
      standards.add(label)
    }
  }

  // Variants wait until all the standard forms are known, since a rarer one may be as close.
  for label in variants {
    choices = closest(standards.merges_for(label, rejections))
    match choices {
      [] => {}
      [merge] if is_rare_enough(merge, mapping, options) => review.proposals.push(merge)
      [merge] => review.lookalikes.push(merge)
      else => review.ties.push(Tie { variant: label.text, choices })
    }
  }

  contested = contested_variants(review.proposals, mapping)
  review.lookalikes.append(review.proposals.filter(merge => contested.has(merge.variant)))
  review.proposals.retain(merge => not contested.has(merge.variant))

  review.lookalikes.sort_by(merge => (-merge.variant_count, merge.variant[..]))
  review
}

// Equal counts go by spelling, so that the order of the rows makes no difference.
fn by_frequency(texts: [Text], batch: Batch) -> List<Label> {
  var labels = texts.map(text => Label(text, batch.count(text)))
  labels.sort_by(label => (-label.count, label.text[..]))
  labels
}

fn is_rare_enough(merge: Merge, mapping: Mapping, options: Options) -> Bool {
  // A standard form that the user chose counts as popular, even in a batch that hardly has it.
  weight = if mapping.is_familiar(merge.standard) {
    max(merge.standard_count, options.popular_count)
  } else {
    merge.standard_count
  }

  merge.variant_count < options.popular_count and merge.variant_count <= weight / options.min_ratio
}

fn closest(merges: [Merge]) -> List<Merge> {
  best = merges.min_by(merge => merge.difference.distance) else return []
  merges.filter(merge => merge.difference.distance == best.difference.distance)
}

// Finds the rejected pairs whose labels would both be folded into the same standard form. At most
// one of them belongs there, and only the user knows which.
fn contested_variants(proposals: [Merge], mapping: Mapping) -> Set<Text> {
  targets = Map.of(proposals, merge => (merge.variant, merge.standard))
  var contested = Set<Text>()
  for pair in mapping.rejected {
    if targets.has(pair.0) and targets.get(pair.0) == targets.get(pair.1) {
      contested.add(pair.0)
      contested.add(pair.1)
    }
  }

  contested
}
