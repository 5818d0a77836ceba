// Why each label that has a match reaches the right list.

part of review

proof fn a_standard_form_has_its_candidates(
  done: [Label],
  label: Label,
  merges: [Merge],
  column: Column,
) {
  require is_next(label, done, column), are_candidates(merges, done, label.text, column)
  require column.role(label.text) == :standard
  claim column.are_matches(label.text, merges)

  prove every other: Text {
    every difference: Difference {
      column.is_match(label.text, other, difference)
        == (is_known(other, done, column) and column.is_candidate(label.text, other, difference))
    }
  } by {
    unfold column.is_match(label.text, other, difference)
    roles_are_of_real_labels(other, column)
  }
}

proof fn a_standard_form_lists_its_closest(
  lookalikes: [Merge],
  done: [Label],
  label: Label,
  merges: [Merge],
  choices: [Merge],
  column: Column,
) {
  require is_next(label, done, column), are_candidates(merges, done, label.text, column)
  require column.role(label.text) == :standard, are_lookalikes(lookalikes, done, column)
  require every merge in merges { not is_rare(merge, column.mapping, column.options) }
  require choices.is_empty() == merges.is_empty(),
    every merge in choices { is_closest(merge, merges) }
  claim are_lookalikes(lookalikes + choices, done + [label], column)

  a_standard_form_has_its_candidates(done, label, merges, column)
  closest_are_the_choices(label.text, merges, column)
  prove choices.is_empty() or (choices.has(choices[0]) and choices[0].variant == label.text)
  prove every text: Text {
    choices.any(merge => merge.variant == text) == (text == label.text and column.has_match(text))
  }
}

proof fn roles_are_of_real_labels(text: Str, column: Column) {
  claim column.role(text) == :variant or column.mapping.clean(text) == text
  claim column.role(text) == :variant
    or column.mapping.is_familiar(text)
    or (column.is_unfamiliar(text) and column.count(text) >= 2)
  claim if column.role(text) == :doubtful { column.is_unfamiliar(text) }

  unfold column.role(text)
}

proof fn only_variants_are_left(
  variants: [Label],
  lookalikes: [Merge],
  labels: [Label],
  column: Column,
) {
  require are_unfamiliar_labels(labels, column)
  require are_variants(variants, labels, column), are_lookalikes(lookalikes, labels, column)
  claim variants.all_distinct(label => label.text)
  claim every label in variants {
    column.is_unfamiliar(label.text)
      and label.count == column.count(label.text)
      and column.role(label.text) != :standard
  }

  claim every text: Text {
    if column.has_match(text) { column.role(text) == :standard or has_text(variants, text) }
  }

  claim every text: Text {
    lookalikes.any(merge => merge.variant == text)
      == (column.role(text) == :standard and column.has_match(text))
  }

  prove every text: Text {
    if column.has_match(text) { column.is_unfamiliar(text) }
  } by {
    unfold column.has_match(text)
  }

  prove labels.all_distinct(label => label.text)
}

proof fn candidates_give_the_matches(
  standards: Standards,
  labels: [Label],
  label: Label,
  candidates: [Merge],
  merges: [Merge],
  column: Column,
) {
  require are_unfamiliar_labels(labels, column), are_forms(standards, labels, column)
  require column.is_unfamiliar(label.text), column.role(label.text) != :standard
  require are_candidates(candidates, labels, label.text, column)
  require merges
    == if standards.doubtful.has(label.text) {
      candidates.filter(merge => not is_into_own_spelling(merge, column.mapping))
    } else {
      candidates
    }

  claim column.are_matches(label.text, merges)

  prove standards.doubtful.has(label.text) == (column.role(label.text) == :doubtful)
  prove every other: Text {
    if column.role(other) != :variant { is_known(other, labels, column) }
  } by {
    roles_are_of_real_labels(other, column)
  }

  prove merges.all_distinct(merge => merge.standard)
  prove every merge in merges {
    column.is_match(label.text, merge.standard, merge.difference)
  } by {
    unfold column.is_match(label.text, merge.standard, merge.difference)
  }

  prove every other: Text {
    every difference: Difference {
      if column.is_match(label.text, other, difference) {
        any merge in merges {
          merge.standard == other and merge.difference.distance <= difference.distance
        }
      }
    }
  } by {
    unfold column.is_match(label.text, other, difference)
    if candidates.first_where(merge => merge.standard == other) is some(merge) {
      prove merge.difference.distance <= difference.distance
      if not column.mapping.is_familiar(other) {
        a_new_label_has_no_aliases(label.text, other, difference, merge.difference, column)
      }

      prove merges.has(merge)
    }
  }
}

proof fn a_new_label_has_no_aliases(
  label: Str,
  other: Str,
  first: Difference,
  second: Difference,
  column: Column,
) {
  require not column.mapping.is_familiar(other),
    column.is_alike(label, other, first),
    column.is_alike(label, other, second)
  claim first == second

  unfold column.is_alike(label, other, first)
  unfold column.is_alike(label, other, second)
}

proof fn closest_are_the_choices(label: Str, merges: [Merge], column: Column) {
  require column.are_matches(label, merges)
  claim column.has_match(label) == not merges.is_empty()
  claim every merge in merges {
    if is_closest(merge, merges) { column.is_choice(merge) }
  }

  claim every merge in merges {
    is_rare(merge, column.mapping, column.options) == column.may_fold(label, merge.standard)
  }

  unfold column.has_match(label)
  prove every merge in merges {
    if is_closest(merge, merges) { column.is_choice(merge) }
  } by {
    unfold column.is_choice(merge)
  }

  prove every merge in merges {
    is_rare(merge, column.mapping, column.options) == column.may_fold(label, merge.standard)
  } by {
    unfold column.may_fold(label, merge.standard)
  }

  prove merges.is_empty() or column.is_match(label, merges[0].standard, merges[0].difference)
}

proof fn verdict_is_right(label: Str, merges: [Merge], verdict: Verdict, column: Column) {
  require column.are_matches(label, merges), column.role(label) != :standard
  require is_verdict(verdict, merges, column.mapping, column.options)
  claim match verdict {
    :unmatched => not column.has_match(label)
    :proposed(merge) =>
      column.has_match(label) and merge.variant == label and column.is_proposal(merge)
    :apart(merge) => column.has_match(label)
      and merge.variant == label
      and column.is_lookalike(merge)
      and not column.may_fold(label, merge.standard)
    :tied(choices) => column.has_match(label) and column.is_tie(Tie { variant: label, choices })
  }

  closest_are_the_choices(label, merges, column)
  prove every merge in merges {
    if is_sole_closest(merge, merges) { column.is_only_choice(label, merge.standard) }
  } by {
    unfold column.is_only_choice(label, merge.standard)
  }

  if verdict is :tied(choices) {
    prove choices.has(choices[0])
    prove column.are_choices(label, choices)
    unfold column.is_tie(Tie { variant: label, choices })
  }
}

proof fn answers_are_sound(review: Review, column: Column) {
  require column.is_answered_by(review)
  claim review.is_sound(column.mapping, column.cleaned, column.options)

  prove every merge: Merge {
    if column.is_choice(merge) { is_open(merge, column.mapping, column.cleaned) }
  } by {
    a_choice_is_open(merge, column)
  }

  prove every merge in review.proposals { is_rare(merge, column.mapping, column.options) } by {
    unfold column.may_fold(merge.variant, merge.standard)
  }

  prove every tie in review.ties {
    every merge in tie.choices { column.is_choice(merge) }
  } by {
    unfold column.is_tie(tie)
  }
}

proof fn a_choice_is_open(merge: Merge, column: Column) {
  require column.is_choice(merge)
  claim is_open(merge, column.mapping, column.cleaned)

  unfold column.is_choice(merge)
  unfold column.is_match(merge.variant, merge.standard, merge.difference)
  unfold column.is_alike(merge.variant, merge.standard, merge.difference)
  unfold rules.is_rejected(column.mapping, merge.variant, merge.standard)
  roles_are_of_real_labels(merge.standard, column)
}
