// Proposes standard spellings for a column of hand-entered labels, and remembers which proposals
// were accepted and rejected, so that later batches can be cleaned.

pub module

import ./src/batch as batches
import ./src/chains
import ./src/group as groups
import ./src/group_rules
import ./src/grouped_review
import ./src/likeness
import ./src/mapping as mappings
import ./src/merge as merges
import ./src/promises
import ./src/review
import ./src/rules

// The labels of a column, and their counts.
pub type Batch = batches.Batch
pub type Count = batches.Count
pub type CountError = batches.CountError

// The user's decisions, and what comes of applying them.
pub type Mapping = mappings.Mapping
pub type Cleaned = mappings.Cleaned
pub type Conflict = mappings.Conflict
pub type NotInGroup = mappings.NotInGroup
pub type RenameError = mappings.RenameError

// What the user is asked to decide.
pub type Options = review.Options
pub type Ratio = review.Ratio
pub type Threshold = review.Threshold
pub type Review = review.Review
pub type Tie = review.Tie
pub type Merge = merges.Merge
pub type Difference = likeness.Difference
pub type GroupedReview = grouped_review.GroupedReview
pub type Group = groups.Group
pub type Member = groups.Member

// Looks for a standard form for each label of the batch that the mapping doesn't know. Nothing is
// merged until it's passed to the mapping's `accept`.
pub fn propose(mapping: Mapping, batch: Batch, options: Options = Options {}) -> Review {
  spec column = rules.Column.of(mapping, batch, options)
  claim result.is_sound(mapping, mapping.apply(batch).batch, options)
  claim column.is_answered_by(result) and column.is_held_back_for_a_reason(result)
  claim chains.join_no_rejected_pair(result.proposals, mapping)
  claim promises.offers_nothing_rejected(result, mapping) by {
    promises.nothing_rejected_is_offered(result, column)
  }

  claim promises.stops_no_other_match(result, column) by {
    promises.no_other_match_is_stopped(result, column)
  }

  claim promises.leaves_ties_to_the_user(result, column) by {
    promises.ties_are_left_to_the_user(result, column)
  }

  claim promises.lets_doubtful_labels_keep_their_spellings(result, column) by {
    promises.doubtful_labels_keep_their_spellings(result, column)
  }

  claim promises.lets_lookalikes_keep_their_spellings(result, column) by {
    promises.lookalikes_keep_their_spellings(result, column)
  }

  claim promises.folds_no_label_into_its_spelling(result, column) by {
    promises.no_label_is_folded_into_its_spelling(result, column)
  }

  claim promises.keeps_meanings_apart(result, mapping) by {
    promises.meanings_are_kept_apart(result, column)
  }

  review.propose(mapping, batch, options)
}

// Like `propose`, but first groups the labels that differ only in case or punctuation, whatever
// their counts, and then judges each group by its total.
pub fn propose_grouped(
  mapping: Mapping,
  batch: Batch,
  options: Options = Options {},
) -> GroupedReview {
  spec cleaned = mapping.apply(batch).batch
  claim every group in result.groups { group_rules.is_counted_right(group, cleaned) }
  claim group_rules.are_apart(result.groups)
  claim group_rules.are_undecided(result.groups, mapping)
  claim group_rules.hold_no_rejected_pair(result.groups, mapping)
  claim group_rules.fit_just_their_leaders(result.groups, mapping)
  claim any totals: Batch {
    group_rules.has_rows_moved(totals, result.groups, cleaned)
      and identical(result.lists(), review.propose(mapping, totals, options))
  }

  claim group_rules.names_no_member(result.lists(), result.groups)
  claim chains.join_no_rejected_pair(result.proposals, mapping)

  grouped_review.propose(mapping, batch, options)
}
