// What a user can count on, whatever the finer rules are. Each promise is stated on its own, and
// proofs/promises.stet shows that it follows from rules.stet, so a mistake there would break its
// proof. The rules' numbers are those of NOTES.md.

part proofs/promises

import ./batch { Batch }
import ./keys
import ./likeness { Difference }
import ./mapping { Mapping }
import ./merge { Merge }
import ./review { Options, Review }
import ./rules { Column }

// Every merge in a review is still the user's to decide, and has the real counts.
pub spec fn offers_only_open_merges(review: Review, mapping: Mapping, cleaned: Batch) -> Bool {
  (every merge in review.proposals { is_open(merge, mapping, cleaned) })
    and (every merge in review.lookalikes { is_open(merge, mapping, cleaned) })
    and every tie in review.ties {
      every merge in tie.choices { is_open(merge, mapping, cleaned) }
    }
}

// The user hasn't decided on the variant or rejected the merge, and the counts are the real ones.
pub spec fn is_open(merge: Merge, mapping: Mapping, cleaned: Batch) -> Bool {
  not mapping.is_familiar(merge.variant)
    and merge.variant_count == cleaned.count(merge.variant)
    and merge.standard_count == cleaned.count(merge.standard)
    and mapping.clean(merge.standard) == merge.standard
    and every pair in mapping.rejected {
      (mapping.clean(pair.0), mapping.clean(pair.1)) != (merge.variant, merge.standard)
        and (mapping.clean(pair.1), mapping.clean(pair.0)) != (merge.variant, merge.standard)
    }
}

// Rule 3. No list offers a match that a rejection stops, whatever has been decided since.
pub spec fn offers_nothing_rejected(review: Review, mapping: Mapping) -> Bool {
  every merge: Merge {
    if is_offered(merge, review) { not is_stopped(mapping, merge.variant, merge.standard) }
  }
}

// A match is judged at its closest, which may be by way of an accepted variant.
spec fn is_stopped(mapping: Mapping, label: Str, other: Str) -> Bool {
  any difference: Difference {
    is_at_its_closest(mapping, label, other, difference) and any pair in mapping.rejected {
      repeats(mapping, pair.0, pair.1, label, other, difference)
        or repeats(mapping, mapping.clean(pair.0), mapping.clean(pair.1), label, other, difference)
    }
  }
}

spec fn is_at_its_closest(
  mapping: Mapping,
  label: Str,
  other: Str,
  difference: Difference,
) -> Bool {
  rules.looks_like(mapping, label, other, difference) and every way: Difference {
    if rules.looks_like(mapping, label, other, way) { difference.distance <= way.distance }
  }
}

spec fn repeats(
  mapping: Mapping,
  first: Str,
  second: Str,
  label: Str,
  other: Str,
  difference: Difference,
) -> Bool {
  rules.stops(mapping, first, second, label, other, difference)
    or rules.stops(mapping, second, first, label, other, difference)
}

// Rule 3. A rejection stops nothing else. An unfamiliar label that looks like one of the mapping's
// standard forms is listed, and with nothing that's farther, unless that match is stopped.
pub spec fn stops_no_other_match(review: Review, column: Column) -> Bool {
  every label: Text {
    every other: Text {
      every difference: Difference {
        if matches_a_chosen_form(label, other, difference, column) {
          is_listed_within(difference, label, review)
        }
      }
    }
  }
}

spec fn matches_a_chosen_form(
  label: Str,
  other: Str,
  difference: Difference,
  column: Column,
) -> Bool {
  column.is_unfamiliar(label)
    and column.is_familiar(other)
    and column.mapping.clean(other) == other
    and is_at_its_closest(column.mapping, label, other, difference)
    and not is_stopped(column.mapping, label, other)
}

spec fn is_listed_within(difference: Difference, label: Str, review: Review) -> Bool {
  rules.times_listed(review, label) == 1 and every merge: Merge {
    if is_offered(merge, review) and merge.variant == label {
      merge.difference.distance <= difference.distance
    }
  }
}

// Rule 4. A label that's equally close to two standard forms gets no proposal. Unless it's a
// standard form itself, it's in a tie that offers both.
pub spec fn leaves_ties_to_the_user(review: Review, column: Column) -> Bool {
  every first: Merge {
    every second: Merge {
      if are_tied(first, second, column) { is_left_open(review, first, second, column) }
    }
  }
}

spec fn are_tied(first: Merge, second: Merge, column: Column) -> Bool {
  first.variant == second.variant
    and first.standard != second.standard
    and column.is_closest_match(first.variant, first.standard, first.difference)
    and column.is_closest_match(second.variant, second.standard, second.difference)
}

spec fn is_left_open(review: Review, first: Merge, second: Merge, column: Column) -> Bool {
  (every merge in review.proposals { merge.variant != first.variant })
    and (column.role(first.variant) == :standard or any tie in review.ties {
      tie.variant == first.variant
        and tie.choices.any(merge => merge.standard == first.standard)
        and tie.choices.any(merge => merge.standard == second.standard)
    })
}

// Rule 5. Only a rare label is proposed for folding, and only into a much more common form.
pub spec fn folds_only_rare_labels(review: Review, mapping: Mapping, options: Options) -> Bool {
  every merge in review.proposals { may_fold_by_its_counts(merge, mapping, options) }
}

// What `Column.may_fold` says of two labels, by the counts that their merge shows.
pub spec fn may_fold_by_its_counts(merge: Merge, mapping: Mapping, options: Options) -> Bool {
  needed = merge.variant_count * options.min_ratio
  merge.variant_count < options.popular_count
    and (needed <= merge.standard_count
      or (mapping.is_familiar(merge.standard) and needed <= options.popular_count))
}

// Rule 8. If a doubtful label with more rows is a close match for a label, that label is never
// proposed for another that's no closer. So it's never proposed on a loose guess.
pub spec fn lets_doubtful_labels_keep_their_spellings(review: Review, column: Column) -> Bool {
  every merge in review.proposals {
    every other: Text {
      if column.role(other) == :doubtful { not takes_a_spelling_from(other, merge, column) }
    }
  }
}

// Whether the variant is a rarer spelling of `other`, and the merge takes it somewhere no closer.
spec fn takes_a_spelling_from(other: Str, merge: Merge, column: Column) -> Bool {
  column.count(other) > column.count(merge.variant)
    and rules.difference_between(merge.variant, other) is some(difference)
    and difference.is_close()
    and not rules.is_rejected(column.mapping, merge.variant, other, difference)
    and if merge.standard == other {
      difference.distance < merge.difference.distance
    } else {
      difference.distance <= merge.difference.distance
    }
}

// A label that's too common to fold into its lookalike keeps its own spellings, unless the two
// differ only in case. This goes by what the review shows, and not by which labels are doubtful.
pub spec fn lets_lookalikes_keep_their_spellings(review: Review, column: Column) -> Bool {
  every apart in review.lookalikes {
    every merge in review.proposals {
      if stands_apart(apart, column) { not takes_a_spelling_from(apart.variant, merge, column) }
    }
  }
}

spec fn stands_apart(merge: Merge, column: Column) -> Bool {
  merge.variant_count >= 2
    and merge.difference != :case
    and column.is_above(merge.standard, merge.variant)
    and not column.may_fold(merge.variant, merge.standard)
}

// A doubtful label is never offered as a variant of a new label that's just a rarer way to write
// it.
pub spec fn folds_no_label_into_its_spelling(review: Review, column: Column) -> Bool {
  every merge: Merge {
    if is_offered(merge, review)
        and column.role(merge.variant) == :doubtful
        and merge.difference.is_close() {
      column.mapping.is_familiar(merge.standard) or merge.standard_count >= merge.variant_count
    }
  }
}

// Rules 10 and 11. No list offers a merge that changes a number or a sign, or calls an added lone
// letter close, unless the variant only rewrites a label that the user folded into that standard
// form.
pub spec fn keeps_meanings_apart(review: Review, mapping: Mapping) -> Bool {
  every merge: Merge {
    if is_offered(merge, review) {
      is_safe(merge.variant, merge.standard, merge.difference)
        or (merge.difference.is_formatting() and any accepted: Text {
          rules.is_folded_into(mapping, accepted, merge.standard)
            and is_safe(merge.variant, accepted, merge.difference)
        })
    }
  }
}

spec fn is_safe(label: Str, other: Str, difference: Difference) -> Bool {
  opaque
  keys.keys_of(label) is some(first)
    and keys.keys_of(other) is some(second)
    and likeness.keeps_meaning(difference, first, second)
}

spec fn is_offered(merge: Merge, review: Review) -> Bool {
  review.proposals.has(merge)
    or review.lookalikes.has(merge)
    or any tie in review.ties { tie.choices.has(merge) }
}
