// What a review has to say, in terms of the labels, their counts and the user's decisions. The
// claims are written in these terms. Nothing here runs, or knows of the indexes that a review uses.

import ./batch { Batch }
import ./keys { has_real_size }
import ./label { Label }
import ./likeness { Difference }
import ./mapping { Mapping }
import ./merge { Merge }
import ./review { Options, Review, Tie }

// How two labels differ. This is taken from `likeness.difference`, whose judgment is only tested.
pub spec fn difference_between(first: Str, second: Str) -> Difference? {
  opaque
  if not (has_real_size(first) and has_real_size(second)) { return none }
  likeness.difference(try keys.keys_of(first), try keys.keys_of(second))
}

pub proof fn keys_give_the_difference(first: Label, second: Label) {
  claim difference_between(first.text, second.text) == likeness.difference(first.keys, second.keys)
  claim if is_rewriting(first.text, second.text) {
    first.keys.characters() == second.keys.characters()
  }
}

pub spec fn is_rewriting(first: Str, second: Str) -> Bool {
  difference_between(first, second) is some(difference) and difference.is_formatting()
}

// Whether a rejection stops a match of two clean labels that has this difference. It covers the
// labels that were rejected, and the standard forms that they've been folded into. What stops a
// match stops any farther one too, so two labels still match unless their closest way is stopped.
pub spec fn is_rejected(mapping: Mapping, label: Str, other: Str, difference: Difference) -> Bool {
  opaque
  any pair in mapping.rejected {
    stops(mapping, pair.0, pair.1, label, other, difference)
      or stops(mapping, pair.1, pair.0, label, other, difference)
      or stops(mapping, mapping.clean(pair.0), mapping.clean(pair.1), label, other, difference)
      or stops(mapping, mapping.clean(pair.1), mapping.clean(pair.0), label, other, difference)
  }
}

pub proof fn farther_matches_are_stopped_too(
  mapping: Mapping,
  label: Str,
  other: Str,
  closer: Difference,
) {
  claim every farther: Difference {
    if is_rejected(mapping, label, other, closer) and closer.distance <= farther.distance {
      is_rejected(mapping, label, other, farther)
    }
  }
}

// Whether this pair's rejection stops a match of `label` with `other` that has this difference.
pub spec fn stops(
  mapping: Mapping,
  first: Str,
  second: Str,
  label: Str,
  other: Str,
  difference: Difference,
) -> Bool {
  reaches(mapping, first, label, difference) and reaches(mapping, second, other, difference)
}

// A rejection reaches the label that it names, and any spelling of that which is closer than the
// match, unless the user has said that the two differ.
pub spec fn reaches(mapping: Mapping, named: Str, spelling: Str, difference: Difference) -> Bool {
  named == spelling
    or (difference_between(named, spelling) is some(own)
      and own.is_formatting()
      and own.distance < difference.distance
      and not are_kept_apart(mapping, named, spelling))
}

pub spec fn are_kept_apart(mapping: Mapping, label: Str, other: Str) -> Bool {
  opaque
  has_real_size(label) and has_real_size(other) and mapping.keeps_apart(label, other)
}

// Whether `label` differs in this way from `other`, or rewrites a label that was folded into it.
pub spec fn looks_like(mapping: Mapping, label: Str, other: Str, difference: Difference) -> Bool {
  difference_between(label, other) == difference
    or (difference.is_formatting() and any accepted: Text {
      is_folded_into(mapping, accepted, other) and difference_between(label, accepted) == difference
    })
}

pub spec fn is_folded_into(mapping: Mapping, variant: Str, standard: Str) -> Bool {
  variant != standard and mapping.standard_of.get(variant) == standard
}

// A cleaned batch, under review.
pub spec data Column { mapping: Mapping, cleaned: Batch, options: Options }

pub spec fn Column.of(mapping: Mapping, batch: Batch, options: Options) -> Column {
  Column { mapping, cleaned: mapping.apply(batch).batch, options }
}

pub spec fn Column.count(self, label: Str) -> Int {
  if has_real_size(label) { @cleaned.count(label) } else { 0 }
}

pub spec fn Column.is_familiar(self, label: Str) -> Bool {
  has_real_size(label) and @mapping.is_familiar(label)
}

pub spec fn Column.is_unfamiliar(self, label: Str) -> Bool {
  has_real_size(label) and @cleaned.counts.has(label) and not @is_familiar(label)
}

pub spec fn Column.is_alike(self, label: Str, other: Str, difference: Difference) -> Bool {
  opaque
  has_real_size(label)
    and has_real_size(other)
    and looks_like(@mapping, label, other, difference)
    and not is_rejected(@mapping, label, other, difference)
}

// Whether `label` is rare, and `other` is much more common.
pub spec fn Column.may_fold(self, label: Str, other: Str) -> Bool {
  opaque

  claim if result and @count(label) > 0 { @is_above(other, label) }

  needed = @count(label) * @options.min_ratio
  @count(label) < @options.popular_count
    and (needed <= @count(other) or (@is_familiar(other) and needed <= @options.popular_count))
}

pub spec fn Column.is_above(self, other: Str, label: Str) -> Bool {
  @is_familiar(other) or @count(other) > @count(label)
}

// Of two labels with equal counts, the first in the alphabet is ahead.
pub spec fn Column.is_ahead(self, other: Str, label: Str) -> Bool {
  @is_above(other, label) or (@count(other) == @count(label) and other < label)
}

pub spec type Role = standard | doubtful | variant

// A label's role depends only on the roles of those above it.
pub spec fn Column.role(self, label: Str) -> Role {
  opaque

  decreases (@depth(label), 2)

  if @is_familiar(label) {
    return if @mapping.clean(label) == label { :standard } else { :variant }
  }

  if @count(label) < 2 { return :variant }
  if not @may_fold_into_a_match(label) {
    :standard
  } else if @is_plain_variant(label) {
    :variant
  } else {
    :doubtful
  }
}

// Whether an unfamiliar label is rare enough to fold into something that it looks like.
pub spec fn Column.may_fold_into_a_match(self, label: Str) -> Bool {
  decreases (@depth(label), 1)

  any other: Text {
    any difference: Difference {
      @is_match_above(label, other, difference) and @may_fold(label, other)
    }
  }
}

// Whether one of an unfamiliar label's closest matches above it differs only in case, or is close
// and common enough to take it. Such a label attracts nothing, unlike a doubtful one.
pub spec fn Column.is_plain_variant(self, label: Str) -> Bool {
  decreases (@depth(label), 1)

  any other: Text {
    any difference: Difference {
      @is_match_above(label, other, difference)
        and (difference == :case or (difference.is_close() and @may_fold(label, other)))
        and every rival: Text {
          every rival_difference: Difference {
            if @is_match_above(label, rival, rival_difference) {
              difference.distance <= rival_difference.distance
            }
          }
        }
    }
  }
}

// Whether `other` is above an unfamiliar label, and counts as a standard form that looks like it.
pub spec fn Column.is_match_above(self, label: Str, other: Str, difference: Difference) -> Bool {
  decreases (@depth(label), 0)

  not @is_familiar(label)
    and @is_above(other, label)
    and @is_alike(label, other, difference)
    and attracts(@role(other), difference)
}

// This is lower for a label that's above another.
spec fn Column.depth(self, label: Str) -> Int {
  if @is_familiar(label) { 0 } else { Int.max_value() - @count(label) + 1 }
}

pub spec fn attracts(role: Role, difference: Difference) -> Bool {
  role == :standard or (role == :doubtful and difference.is_close())
}

// Whether `other` looks like `label` in this way, and counts as a standard form for it.
pub spec fn Column.is_candidate(self, label: Str, other: Str, difference: Difference) -> Bool {
  @is_alike(label, other, difference)
    and attracts(@role(other), difference)
    and (@role(other) == :standard or @count(other) > @count(label))
}

pub spec fn Column.has_counts_of(self, merge: Merge) -> Bool {
  merge.variant_count == @count(merge.variant) and merge.standard_count == @count(merge.standard)
}

// Whether a review has to weigh `other` for `label`. A standard form has only the matches that are
// ahead of it, and a doubtful label isn't a variant of its own spellings.
pub spec fn Column.is_match(self, label: Str, other: Str, difference: Difference) -> Bool {
  opaque
  @is_unfamiliar(label) and @is_candidate(label, other, difference) and match @role(label) {
    :standard => @is_ahead(other, label)
    :doubtful =>
      not (difference.is_close() and @count(other) < @count(label) and not @is_familiar(other))
    :variant => true
  }
}

// There's a merge for each of a label's matches, which is as close as that match can be.
pub spec fn Column.are_matches(self, label: Str, merges: [Merge]) -> Bool {
  merges.all_distinct(merge => merge.standard)
    and (every merge in merges {
      merge.variant == label
        and @has_counts_of(merge)
        and @is_match(label, merge.standard, merge.difference)
    })
    and every other: Text {
      every difference: Difference {
        if @is_match(label, other, difference) {
          any merge in merges {
            merge.standard == other and merge.difference.distance <= difference.distance
          }
        }
      }
    }
}

pub spec fn Column.has_match(self, label: Str) -> Bool {
  opaque
  any other: Text {
    any difference: Difference { @is_match(label, other, difference) }
  }
}

// No match of the label's is closer.
pub spec fn Column.is_closest_match(self, label: Str, other: Str, difference: Difference) -> Bool {
  @is_match(label, other, difference) and every rival: Text {
    every rival_difference: Difference {
      if @is_match(label, rival, rival_difference) {
        difference.distance <= rival_difference.distance
      }
    }
  }
}

// A merge that may be shown has the real counts, and is with one of its variant's closest matches.
pub spec fn Column.is_choice(self, merge: Merge) -> Bool {
  opaque
  @has_counts_of(merge) and @is_closest_match(merge.variant, merge.standard, merge.difference)
}

// These merges are all of a label's closest matches, once each.
pub spec fn Column.are_choices(self, label: Str, merges: [Merge]) -> Bool {
  merges.all_distinct(merge => merge.standard)
    and (every merge in merges { merge.variant == label and @is_choice(merge) })
    and every other: Text {
      every difference: Difference {
        if @is_closest_match(label, other, difference) {
          any merge in merges { merge.standard == other }
        }
      }
    }
}

// `other` is closer to the label than any other match is.
pub spec fn Column.is_only_choice(self, label: Str, other: Str) -> Bool {
  opaque
  any difference: Difference {
    @is_match(label, other, difference) and every rival: Text {
      every rival_difference: Difference {
        if rival != other and @is_match(label, rival, rival_difference) {
          difference.distance < rival_difference.distance
        }
      }
    }
  }
}

pub spec fn Column.is_proposable(self, label: Str, other: Str) -> Bool {
  @is_only_choice(label, other) and @may_fold(label, other)
}

pub spec fn Column.is_proposal(self, merge: Merge) -> Bool {
  @is_choice(merge) and @is_proposable(merge.variant, merge.standard)
}

pub spec fn Column.is_tie(self, tie: Tie) -> Bool {
  opaque
  @role(tie.variant) != :standard
    and tie.choices.size >= 2
    and @are_choices(tie.variant, tie.choices)
}

// A lookalike is a standard form itself, or has one closest match.
pub spec fn Column.is_lookalike(self, merge: Merge) -> Bool {
  @is_choice(merge)
    and (@role(merge.variant) == :standard or @is_only_choice(merge.variant, merge.standard))
}

// How many entries a review has for a label. All its lookalikes count as one.
pub spec fn times_listed(review: Review, label: Str) -> Int {
  review.proposals.count(merge => merge.variant == label)
    + review.ties.count(tie => tie.variant == label)
    + Int(review.lookalikes.any(merge => merge.variant == label))
}

// Every entry is of the right kind, and a label is listed once if it has a match, and otherwise not
// at all.
pub spec fn Column.is_answered_by(self, review: Review) -> Bool {
  (every merge in review.proposals { @is_proposal(merge) })
    and (every tie in review.ties { @is_tie(tie) })
    and (every merge in review.lookalikes { @is_lookalike(merge) })
    and every label: Text { times_listed(review, label) == Int(@has_match(label)) }
}

// Whether a label is `other`, or would be taken there by one or two merges that could be proposed.
pub spec fn Column.leads_to(self, label: Str, other: Str) -> Bool {
  opaque
  label == other or @is_proposable(label, other) or any middle: Text {
    @is_proposable(label, middle) and @is_proposable(middle, other)
  }
}

// Whether a label is on the way from either side of a rejected pair to where both would end up.
pub spec fn Column.is_contested(self, label: Str) -> Bool {
  opaque
  any pair in @mapping.rejected {
    first = @mapping.clean(pair.0)
    second = @mapping.clean(pair.1)
    (@leads_to(first, label) or @leads_to(second, label))
      and any end: Text { @leads_to(first, end) and @leads_to(second, end) }
  }
}

// Only a rejection makes a lookalike of a merge that could be proposed.
pub spec fn Column.is_held_back_for_a_reason(self, review: Review) -> Bool {
  every merge in review.lookalikes {
    not @may_fold(merge.variant, merge.standard) or @is_contested(merge.variant)
  }
}
