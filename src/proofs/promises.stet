// Why each promise follows from `Column.is_answered_by`.

part of promises

pub proof fn answers_are_sound(review: Review, column: Column) {
  require column.is_answered_by(review)
  claim review.is_sound(column.mapping, column.cleaned, column.options)

  prove every merge: Merge {
    if column.is_choice(merge) { is_open(merge, column.mapping, column.cleaned) }
  }
}

pub proof fn nothing_rejected_is_offered(review: Review, column: Column) {
  require column.is_answered_by(review)
  claim offers_nothing_rejected(review, column.mapping)

  prove every merge: Merge {
    if column.is_choice(merge) {
      not is_stopped(column.mapping, merge.variant, merge.standard)
    }
  }
}

pub proof fn no_other_match_is_stopped(review: Review, column: Column) {
  require column.is_answered_by(review)
  claim stops_no_other_match(review, column)

  prove every label: Text {
    every other: Text {
      every difference: Difference {
        if matches_a_chosen_form(label, other, difference, column) {
          is_listed_within(difference, label, review)
        }
      }
    }
  } by {
    a_chosen_form_is_weighed(review, label, other, difference, column)
  }
}

proof fn a_chosen_form_is_weighed(
  review: Review,
  label: Str,
  other: Str,
  difference: Difference,
  column: Column,
) {
  require column.is_answered_by(review), matches_a_chosen_form(label, other, difference, column)
  claim is_listed_within(difference, label, review)

  prove column.is_match(label, other, difference)
  prove every merge: Merge {
    if column.is_choice(merge) and merge.variant == label {
      merge.difference.distance <= difference.distance
    }
  }
}

pub proof fn ties_are_left_to_the_user(review: Review, column: Column) {
  require column.is_answered_by(review)
  claim leaves_ties_to_the_user(review, column)

  prove every first: Merge {
    every second: Merge {
      if are_tied(first, second, column) { is_left_open(review, first, second, column) }
    }
  } by {
    a_tie_is_left_open(review, first, second, column)
  }
}

proof fn a_tie_is_left_open(review: Review, first: Merge, second: Merge, column: Column) {
  require column.is_answered_by(review), are_tied(first, second, column)
  claim is_left_open(review, first, second, column)

  label = first.variant
  prove every other: Text { not column.is_only_choice(label, other) }

  prove rules.times_listed(review, label) == 1
  if column.role(label) != :standard {
    if review.ties.first_where(tie => tie.variant == label) is some(tie) {
      unfold column.is_tie(tie)
    }
  }
}

pub proof fn doubtful_labels_keep_their_spellings(review: Review, column: Column) {
  require column.is_answered_by(review)
  claim lets_doubtful_labels_keep_their_spellings(review, column)

  prove every merge in review.proposals {
    every other: Text {
      if column.role(other) == :doubtful { not takes_a_spelling_from(other, merge, column) }
    }
  } by {
    a_spelling_stays(merge, other, column)
  }
}

proof fn a_spelling_stays(merge: Merge, other: Str, column: Column) {
  require column.is_proposal(merge)
  claim if column.role(other) != :variant { not takes_a_spelling_from(other, merge, column) }

  if rules.difference_between(merge.variant, other) is some(difference) {
    unfold column.is_match(merge.variant, other, difference)
  }
}

pub proof fn lookalikes_keep_their_spellings(review: Review, column: Column) {
  require column.is_answered_by(review)
  claim lets_lookalikes_keep_their_spellings(review, column)

  prove every apart in review.lookalikes {
    if stands_apart(apart, column) { column.role(apart.variant) != :variant }
  } by {
    a_lookalike_is_no_variant(apart, column)
  }

  prove every merge in review.proposals {
    every other: Text {
      if column.role(other) != :variant { not takes_a_spelling_from(other, merge, column) }
    }
  } by {
    a_spelling_stays(merge, other, column)
  }
}

proof fn a_lookalike_is_no_variant(merge: Merge, column: Column) {
  require column.is_lookalike(merge), stands_apart(merge, column)
  claim column.role(merge.variant) != :variant

  unfold column.is_choice(merge)
  unfold column.is_only_choice(merge.variant, merge.standard)
  unfold column.role(merge.variant)
}

pub proof fn meanings_are_kept_apart(review: Review, column: Column) {
  require column.is_answered_by(review)
  claim keeps_meanings_apart(review, column.mapping)

  prove every merge: Merge {
    if column.is_choice(merge) {
      rules.looks_like(column.mapping, merge.variant, merge.standard, merge.difference)
    }
  }
}

pub proof fn no_label_is_folded_into_its_spelling(review: Review, column: Column) {
  require column.is_answered_by(review)
  claim folds_no_label_into_its_spelling(review, column)
}
