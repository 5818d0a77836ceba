// Why each label that has a match reaches the right list.

part of review

proof fn a_standard_form_lists_its_closest(
  lookalikes: [Merge],
  done: [Tally],
  tally: Tally,
  merges: [Merge],
  choices: [Merge],
  column: Column,
) {
  require is_next(tally, done, column), are_candidates(merges, done, tally.label.text, column)
  require column.role(tally.label.text) == :standard, are_lookalikes(lookalikes, done, column)
  require every merge in merges {
    not may_fold_by_its_counts(merge, column.mapping, column.options)
  }

  require choices.is_empty() == merges.is_empty(),
    every merge in choices { is_closest_among(merge, merges) }
  claim are_lookalikes(lookalikes + choices, done + [tally], column)

  closest_are_the_choices(tally.label.text, merges, column)
  prove choices.is_empty() or (choices.has(choices[0]) and choices[0].variant == tally.label.text)
}

proof fn only_variants_are_left(
  variants: [Tally],
  lookalikes: [Merge],
  tallies: [Tally],
  column: Column,
) {
  require are_unfamiliar_labels(tallies, column)
  require are_variants(variants, tallies, column), are_lookalikes(lookalikes, tallies, column)
  claim variants.all_distinct(tally => tally.label.text)
  claim every tally in variants {
    column.is_unfamiliar(tally.label.text)
      and tally.count == column.count(tally.label.text)
      and column.role(tally.label.text) != :standard
  }

  claim every text: Text {
    if column.has_match(text) { column.role(text) == :standard or has_text(variants, text) }
  }

  claim every text: Text {
    lookalikes.any(merge => merge.variant == text)
      == (column.role(text) == :standard and column.has_match(text))
  }
}

proof fn candidates_give_the_matches(
  standards: Standards,
  tallies: [Tally],
  tally: Tally,
  candidates: [Merge],
  merges: [Merge],
  column: Column,
) {
  require are_unfamiliar_labels(tallies, column), are_forms(standards, tallies, column)
  require column.is_unfamiliar(tally.label.text), column.role(tally.label.text) != :standard
  require are_candidates(candidates, tallies, tally.label.text, column)
  require merges
    == if standards.doubtful.has(tally.label.text) {
      candidates.filter(merge => not is_into_own_spelling(merge, column.mapping))
    } else {
      candidates
    }

  claim column.are_matches(tally.label.text, merges)

  prove every other: Text {
    every difference: Difference {
      if column.is_match(tally.label.text, other, difference) {
        any merge in merges {
          merge.standard == other and merge.difference.distance <= difference.distance
        }
      }
    }
  } by {
    if candidates.first_where(merge => merge.standard == other) is some(merge) {
      if not column.mapping.is_familiar(other) {
        a_new_label_is_alike_in_one_way(
          tally.label.text, other, difference, merge.difference, column,
        )
      }
    }
  }
}

proof fn a_new_label_is_alike_in_one_way(
  label: Str,
  other: Str,
  first: Difference,
  second: Difference,
  column: Column,
) {
  require not column.mapping.is_familiar(other),
    column.is_alike(label, other, first),
    column.is_alike(label, other, second)
  claim first == second
}

proof fn closest_are_the_choices(label: Str, merges: [Merge], column: Column) {
  require column.are_matches(label, merges)
  claim column.has_match(label) == not merges.is_empty()
  claim every merge in merges {
    if is_closest_among(merge, merges) { column.is_choice(merge) }
  }

  claim every merge in merges {
    may_fold_by_its_counts(merge, column.mapping, column.options)
      == column.may_fold(label, merge.standard)
  }
}

proof fn verdict_is_right(label: Str, merges: [Merge], verdict: Verdict, column: Column) {
  require column.are_matches(label, merges), column.role(label) != :standard
  require is_verdict(verdict, merges, column.mapping, column.options)
  claim match verdict {
    :unmatched => not column.has_match(label)
    :proposed(merge) =>
      column.has_match(label) and merge.variant == label and column.is_proposal(merge)
    :apart(merge) => column.has_match(label)
      and merge.variant == label
      and column.is_lookalike(merge)
      and not column.may_fold(label, merge.standard)
    :tied(choices) => column.has_match(label) and column.is_tie(Tie { variant: label, choices })
  }

  closest_are_the_choices(label, merges, column)
  prove every merge in merges {
    if is_sole_closest_among(merge, merges) { column.is_only_choice(label, merge.standard) }
  }

  if verdict is :tied(choices) {
    prove choices.has(choices[0])
    prove column.are_choices(label, choices)
  }
}

proof fn a_choice_is_open(merge: Merge, column: Column) {
  require column.is_choice(merge)
  claim is_open(merge, column.mapping, column.cleaned)

  unfold column.is_choice(merge)
}
