// Proposes standard spellings for a column of hand-entered labels, and remembers which proposals
// were accepted and rejected, so that later batches can be cleaned. The claims here cite the rules
// of NOTES.md, and src/promises.stet and src/group_rules.stet spell them out.

pub module

import ./src/batch as batches
import ./src/chains
import ./src/group as groups
import ./src/group_rules
import ./src/grouped_review
import ./src/likeness
import ./src/mapping as mappings
import ./src/merge as merges
import ./src/promises
import ./src/review
import ./src/rules

// The labels of a column, and their counts.
pub type Batch = batches.Batch
pub type Count = batches.Count
pub type CountError = batches.CountError

// The user's decisions, and what comes of applying them.
pub type Mapping = mappings.Mapping
pub type Cleaned = mappings.Cleaned
pub type Conflict = mappings.Conflict
pub type NotInGroup = mappings.NotInGroup
pub type RenameError = mappings.RenameError

// What the user is asked to decide.
pub type Options = review.Options
pub type Ratio = review.Ratio
pub type Threshold = review.Threshold
pub type Review = review.Review
pub type Tie = review.Tie
pub type Merge = merges.Merge
pub type Difference = likeness.Difference
pub type GroupedReview = grouped_review.GroupedReview
pub type Group = groups.Group
pub type Member = groups.Member

// Looks for a standard form for each label of the batch that the mapping doesn't know. Nothing is
// merged until it's passed to the mapping's `accept`.
pub fn propose(mapping: Mapping, batch: Batch, options: Options = Options {}) -> Review {
  spec column = rules.Column.of(mapping, batch, options)

  // A label with a match is in just one list, the right one, beside its closest matches.
  claim column.is_answered_by(result)

  // Each merge is still yours to decide, and has the real counts.
  claim promises.offers_only_open_merges(result, mapping, mapping.apply(batch).batch)

  // Rule 3. No list offers a match that one of your rejections stops.
  claim promises.offers_nothing_rejected(result, mapping) by {
    promises.nothing_rejected_is_offered(result, column)
  }

  // Rule 3. A rejection costs you no other match with a standard form that you chose.
  claim promises.stops_no_other_match(result, column) by {
    promises.no_other_match_is_stopped(result, column)
  }

  // Rule 3. Even accepting every proposal joins no rejected pair, and only that risk makes a
  // lookalike of a merge that could be proposed.
  claim chains.join_no_rejected_pair(result.proposals, mapping)
  claim column.is_held_back_for_a_reason(result)

  // Rule 4. A variant that's equally close to two standard forms is left for you to decide.
  claim promises.leaves_ties_to_the_user(result, column) by {
    promises.ties_are_left_to_the_user(result, column)
  }

  // Rule 5. Only a rare label is proposed for folding, and only into a much more common form.
  claim promises.folds_only_rare_labels(result, mapping, options)

  // Rule 8. A doubtful label's rarer spellings aren't proposed for another label that's no closer.
  claim promises.lets_doubtful_labels_keep_their_spellings(result, column) by {
    // The doubtful label would be a match, and a proposal is closer than every other match.
    promises.doubtful_labels_keep_their_spellings(result, column)
  }

  // Nor are those of a lookalike that's too common to fold, and differs in more than case.
  claim promises.lets_lookalikes_keep_their_spellings(result, column) by {
    promises.lookalikes_keep_their_spellings(result, column)
  }

  // A doubtful label isn't offered as a variant of a new, rarer spelling of itself.
  claim promises.folds_no_label_into_its_spelling(result, column) by {
    promises.no_label_is_folded_into_its_spelling(result, column)
  }

  // Rules 10 and 11. No merge changes a number, a sign or a numeral, or calls an added lone letter
  // close, except by way of a variant that you accepted.
  claim promises.keeps_meanings_apart(result, mapping) by {
    promises.meanings_are_kept_apart(result, column)
  }

  review.propose(mapping, batch, options)
}

// Like `propose`, but first groups the labels that differ only in case or punctuation, whatever
// their counts, and then judges each group by its total.
pub fn propose_grouped(
  mapping: Mapping,
  batch: Batch,
  options: Options = Options {},
) -> GroupedReview {
  spec cleaned = mapping.apply(batch).batch

  // Rule 12. Each row is counted once, and no label is in two groups.
  claim every group in result.groups { group_rules.is_counted_right(group, cleaned) }
  claim group_rules.are_apart(result.groups)

  // Rule 12. You've decided nothing about any member, so no group holds a rejected pair.
  claim group_rules.are_undecided(result.groups, mapping)
  claim group_rules.hold_no_rejected_pair(result.groups, mapping)

  // A member fits its leader, and no other group's leader or standard form that you chose.
  claim group_rules.fit_just_their_leaders(result.groups, mapping)

  // The three lists are an ordinary review of the groups' totals.
  claim any totals: Batch {
    group_rules.has_rows_moved(totals, result.groups, cleaned)
      and identical(result.lists(), review.propose(mapping, totals, options))
  }

  // They name no member, and even accepting every proposal joins no rejected pair.
  claim group_rules.names_no_member(result.lists(), result.groups)
  claim chains.join_no_rejected_pair(result.proposals, mapping)

  grouped_review.propose(mapping, batch, options)
}
