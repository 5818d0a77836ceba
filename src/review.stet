// Decides which labels of a batch are standard forms, and what to propose for the others.

part proofs/roles, proofs/lists, proofs/holding_back

import ./batch { Batch }
import ./chains
import ./label { Label, Tally }
import ./likeness { Difference }
import ./mapping { Mapping }
import ./matches { are_merges_for, merges_for }
import ./merge { Merge }
import ./promises { is_open, may_fold_by_its_counts }
import ./rejections { Rejections }
import ./rules { Column }
import ./standards { Standards }

pub type Ratio = Int where it >= 2
pub type Threshold = Int where it >= 1

pub data Options {
  // A standard form has to be at least this many times as common as its variant.
  min_ratio: Ratio = 5,
  // A label with this many rows is popular, and is never proposed for folding.
  popular_count: Threshold = 50,
}

// A variant and the two or more standard forms that are equally close to it.
pub data Tie { variant: Text, choices: List<Merge> }

// Each list has the most common variant first, and a variant is in at most one of them.
pub data Review {
  // These may form chains, of A into B and B into C. They can all be accepted, in any order.
  proposals: List<Merge> = [],
  ties: List<Tie> = [],
  // Labels that look alike, but are left apart.
  lookalikes: List<Merge> = [],
}

// Two of the promises, as a method that an importing program can name in its own claims.
pub spec fn Review.is_sound(self, mapping: Mapping, cleaned: Batch, options: Options) -> Bool {
  promises.offers_only_open_merges(self, mapping, cleaned)
    and promises.folds_only_rare_labels(self, mapping, options)
}

type Verdict = unmatched | proposed(Merge) | apart(Merge) | tied(List<Merge>)

// The labels of a batch, once it's known which are standard forms.
type Roles {
  standards: Standards,
  // The unfamiliar labels that aren't standard forms, which include the doubtful ones.
  variants: List<Tally>,
  // What the new standard forms look like.
  lookalikes: List<Merge>,
  // The column, and its unfamiliar labels, which the claims are about.
  column: ProofOnly<Column>,
  tallies: ProofOnly<List<Tally>>,
}
  claim are_unfamiliar_labels(@tallies, @column)
  claim are_forms(@standards, @tallies, @column)
  claim are_variants(@variants, @tallies, @column)
  claim are_lookalikes(@lookalikes, @tallies, @column)

// Looks for a standard form for each label of the batch that the mapping doesn't know.
pub fn propose(mapping: Mapping, batch: Batch, options: Options = Options {}) -> Review {
  claim result.is_sound(mapping, mapping.apply(batch).batch, options)
  claim Column.of(mapping, batch, options).is_answered_by(result)
  claim Column.of(mapping, batch, options).is_held_back_for_a_reason(result)
  claim chains.join_no_rejected_pair(result.proposals, mapping)

  cleaned = mapping.apply(batch)
  spec column = Column { mapping, cleaned: cleaned.batch, options }
  rejections = Rejections.of(mapping)
  tallies = by_frequency(cleaned.unfamiliar, cleaned.batch)
  prove every text: Text { cleaned.unfamiliar.has(text) == column.is_unfamiliar(text) }
  roles = assign_roles(tallies, mapping, cleaned.batch, rejections, options)
  var review = judge_variants(roles, mapping, rejections, options)
  review.keep_rejected_pairs_apart(mapping, proof_only(column))
  review.lookalikes.sort_by(merge => (-merge.variant_count, merge.variant[..]))

  proof promises.answers_are_sound(review, column)
  review
}

// Variants wait until all the standard forms are known, since a rarer one may be as close.
fn judge_variants(
  roles: Roles,
  mapping: Mapping,
  rejections: Rejections,
  options: Options,
) -> Review {
  spec column = roles.column
  spec tallies = roles.tallies
  proved require identical(column.mapping, mapping), column.options == options
  proved require rejections.is_index_of(mapping)
  claim column.is_answered_by(result)
  claim every merge in result.lookalikes { not column.may_fold(merge.variant, merge.standard) }

  var review = Review { lookalikes: roles.lookalikes }
  proof only_variants_are_left(roles.variants, roles.lookalikes, tallies, column)
  for at, tally in roles.variants {
    invariant every text: Text {
      rules.times_listed(review, text) == Int(
        column.has_match(text)
          and (column.role(text) == :standard or has_text(roles.variants[..at], text))
      )
    }

    var merges = merges_for(roles.standards, tally, mapping, rejections)
    proof merges_are_candidates(roles.standards, tallies, tally, merges, column)
    spec candidates = merges
    if roles.standards.doubtful.has(tally.label.text) {
      merges.retain(merge => not is_into_own_spelling(merge, mapping))
    }

    proof candidates_give_the_matches(roles.standards, tallies, tally, candidates, merges, column)
    verdict = judge(merges, mapping, options)
    proof verdict_is_right(tally.label.text, merges, verdict, column)
    prove rules.times_listed(review, tally.label.text) == 0
    spec before = review
    match verdict {
      :unmatched => {}
      :proposed(merge) => review.proposals.push(merge)
      :apart(merge) => review.lookalikes.push(merge)
      :tied(choices) => review.ties.push(Tie { variant: tally.label.text, choices })
    }

    // Just this label has gained an entry, and only if it has a match.
    prove every text: Text {
      rules.times_listed(review, text)
        == rules.times_listed(before, text)
          + Int(text == tally.label.text and column.has_match(text))
    }
  }

  review
}

// Goes through the unfamiliar labels, since each one's role depends on those that are ahead of it.
fn assign_roles(
  take queue: List<Tally>,
  mapping: Mapping,
  cleaned: Batch,
  rejections: Rejections,
  options: Options,
) -> Roles {
  spec column = Column { mapping, cleaned, options }
  spec tallies = old queue
  proved require rejections.is_index_of(mapping)
  proved require are_unfamiliar_labels(tallies, column)
  claim identical(result.column, column)

  var standards = chosen_standards(mapping, cleaned)
  var variants = List<Tally>()
  var lookalikes = List<Merge>()
  proof chosen_forms_come_first(standards, column)
  for at, tally in take queue {
    invariant are_forms(standards, tallies[..at], column)
    invariant are_variants(variants, tallies[..at], column)
    invariant are_lookalikes(lookalikes, tallies[..at], column)

    proof label_comes_next(tallies, at, column)
    prove tallies[..at + 1] == tallies[..at] + [tally]

    // A one-off is no evidence of a standard, and would only get in the way of real ones.
    if tally.count < 2 {
      proof unfold column.role(tally.label.text)
      variants.push(tally)
      continue
    }

    merges = merges_for(standards, tally, mapping, rejections)
    proof merges_are_candidates(standards, tallies[..at], tally, merges, column)
    proof merges_give_the_role(tallies[..at], tally, merges, column)
    if merges.any(merge => is_rare_enough(merge, mapping, options)) {
      // Unless it's just another label's spelling, it may be a real value that has its own.
      if not is_plain_variant(merges, mapping, options) { standards.add_doubtful(tally) }
      variants.push(tally)
    } else {
      choices = closest(merges)
      proof a_standard_form_lists_its_closest(
        lookalikes,
        tallies[..at],
        tally,
        merges,
        choices,
        column,
      )
      lookalikes.append(choices)
      standards.add(tally)
    }
  }

  Roles {
    standards,
    variants,
    lookalikes,
    column: proof_only(column),
    tallies: proof_only(tallies),
  }
}

fn chosen_standards(mapping: Mapping, batch: Batch) -> Standards {
  claim every tally in result.tallies { is_clean(tally, mapping, batch) }
  claim every text: Text {
    has_text(result.tallies, text) == (mapping.standard_of.get(text) == text)
  }

  claim result.doubtful.is_empty() and identical(result.mapping, mapping)

  chosen = mapping.standards()
  var standards = Standards.new(proof_only(mapping))
  tallies = by_frequency(chosen.keys(), batch)
  for at, tally in tallies {
    invariant identical(standards.tallies, tallies[..at])
    invariant standards.doubtful.is_empty() and identical(standards.mapping, mapping)

    standards.add(tally, chosen[tally.label.text])
  }

  standards
}

// Equal counts go by spelling, so that the order of the rows makes no difference.
fn by_frequency(texts: [Text], batch: Batch) -> List<Tally> {
  claim every tally in result {
    texts.has(tally.label.text) and tally.count == batch.count(tally.label.text)
  }

  claim every text in texts { has_text(result, text) }
  claim if texts.all_distinct(text => text) { is_by_frequency(result) }

  var tallies = texts.map(text => Tally { label: Label(text), count: batch.count(text) })
  tallies.sort_by(tally => (-tally.count, tally.label.text[..]))
  tallies
}

// Chooses among all the merges that one variant could make.
fn judge(merges: [Merge], mapping: Mapping, options: Options) -> Verdict {
  claim is_verdict(result, merges, mapping, options)

  choices = closest(merges)
  match choices {
    [] => :unmatched
    [merge] if is_rare_enough(merge, mapping, options) => :proposed(merge)
    [merge] => :apart(merge)
    else => :tied(choices)
  }
}

fn is_rare_enough(merge: Merge, mapping: Mapping, options: Options) -> Bool {
  claim result == may_fold_by_its_counts(merge, mapping, options)

  // A standard form that the user chose counts as popular, even in a batch that hardly has it.
  weight = if mapping.is_familiar(merge.standard) {
    max(merge.standard_count, options.popular_count)
  } else {
    merge.standard_count
  }

  merge.variant_count < options.popular_count and merge.variant_count <= weight / options.min_ratio
}

// Whether one of a label's closest upward merges is only a change of case, or is close and could be
// made. A farther one doesn't count, since the label is never proposed for that.
fn is_plain_variant(merges: [Merge], mapping: Mapping, options: Options) -> Bool {
  claim result == show_a_plain_variant(merges, mapping, options)

  closest(merges.filter(merge => is_upward(merge, mapping))).any(merge => {
    merge.difference == :case
      or (merge.difference.is_close() and is_rare_enough(merge, mapping, options))
  })
}

// Whether the standard form is in the mapping, or is more common than the variant.
fn is_upward(merge: Merge, mapping: Mapping) -> Bool {
  mapping.is_familiar(merge.standard) or merge.standard_count > merge.variant_count
}

// Whether the standard form is just a rarer way to write the variant.
fn is_into_own_spelling(merge: Merge, mapping: Mapping) -> Bool {
  merge.difference.is_close()
    and merge.standard_count < merge.variant_count
    and not mapping.is_familiar(merge.standard)
}

fn closest(merges: [Merge]) -> List<Merge> {
  claim every merge: Merge { result.has(merge) == is_closest_among(merge, merges) }
  claim result.is_empty() == merges.is_empty()
  claim if merges.all_distinct(merge => merge.standard) {
    result.all_distinct(merge => merge.standard)
  }

  best = merges.min_by(merge => merge.difference.distance) else return []
  merges.filter(merge => merge.difference.distance == best.difference.distance)
}

fn Review.keep_rejected_pairs_apart(edit self, mapping: Mapping, column: ProofOnly<Column>) {
  proved require identical(column.mapping, mapping),
    column.is_answered_by(self),
    column.is_held_back_for_a_reason(self)
  claim column.is_answered_by(self) and column.is_held_back_for_a_reason(self)
  claim chains.join_no_rejected_pair(@proposals, mapping)

  spec wanted = @proposals
  proof proposals_form_short_chains(self, column)
  variants = chains.contested_variants(@proposals, mapping)
  proof chains_are_real(@proposals, column)
  @hold_back(variants)
  prove column.is_answered_by(self) and column.is_held_back_for_a_reason(self)

  middles = chains.contested_chains(@proposals, mapping)
  proof chains_are_real(@proposals, column)
  @hold_back(middles)
  proof chains.two_rounds_are_enough(wanted, variants, middles, mapping)
}

// Turns the proposals for these variants into lookalikes.
fn Review.hold_back(edit self, variants: Set<Text>) {
  claim identical(@proposals, chains.without(variants, old @proposals))
  claim every merge in @lookalikes {
    (old @lookalikes).has(merge) or ((old @proposals).has(merge) and variants.has(merge.variant))
  }

  claim identical(@ties, old @ties)
  claim every label: Text {
    if rules.times_listed(old self, label) <= 1 {
      rules.times_listed(self, label) == rules.times_listed(old self, label)
    }
  }

  @lookalikes.append(@proposals.filter(merge => variants.has(merge.variant)))
  @proposals.retain(merge => not variants.has(merge.variant))
}

// The claims above are written in these terms.

spec fn is_verdict(verdict: Verdict, merges: [Merge], mapping: Mapping, options: Options) -> Bool {
  match verdict {
    :unmatched => merges.is_empty()
    :proposed(merge) =>
      is_sole_closest_among(merge, merges) and may_fold_by_its_counts(merge, mapping, options)
    :apart(merge) =>
      is_sole_closest_among(merge, merges) and not may_fold_by_its_counts(merge, mapping, options)
    :tied(choices) => choices.size >= 2
      and (every merge: Merge { choices.has(merge) == is_closest_among(merge, merges) })
      and if merges.all_distinct(merge => merge.standard) {
        choices.all_distinct(merge => merge.standard)
      }
  }
}

spec fn is_closest_among(merge: Merge, merges: [Merge]) -> Bool {
  merges.has(merge)
    and every other in merges { merge.difference.distance <= other.difference.distance }
}

spec fn is_sole_closest_among(merge: Merge, merges: [Merge]) -> Bool {
  merges.has(merge) and every other in merges {
    other == merge or merge.difference.distance < other.difference.distance
  }
}

spec fn show_a_plain_variant(merges: [Merge], mapping: Mapping, options: Options) -> Bool {
  any merge in merges {
    is_upward(merge, mapping)
      and (merge.difference == :case
        or (merge.difference.is_close() and may_fold_by_its_counts(merge, mapping, options)))
      and every other in merges {
        if is_upward(other, mapping) { merge.difference.distance <= other.difference.distance }
      }
  }
}

spec fn is_clean(tally: Tally, mapping: Mapping, cleaned: Batch) -> Bool {
  mapping.clean(tally.label.text) == tally.label.text
    and tally.count == cleaned.count(tally.label.text)
}
