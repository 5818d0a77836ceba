// Why `assign_roles` gives each label the role that the rules do.

part of review

spec fn has_text(tallies: [Tally], text: Str) -> Bool {
  any tally in tallies { tally.label.text == text }
}

spec fn is_by_frequency(tallies: [Tally]) -> Bool {
  every j in 0..tallies.size {
    every i in 0..j {
      tallies[i].count > tallies[j].count
        or (tallies[i].count == tallies[j].count and tallies[i].label.text < tallies[j].label.text)
    }
  }
}

spec fn are_unfamiliar_labels(tallies: [Tally], column: Column) -> Bool {
  is_by_frequency(tallies)
    and (every tally in tallies { tally.count == column.count(tally.label.text) })
    and every text: Text { has_text(tallies, text) == column.is_unfamiliar(text) }
}

// These say what's been gathered, once the labels in `done` have their roles.

spec fn are_forms(standards: Standards, done: [Tally], column: Column) -> Bool {
  identical(standards.mapping, column.mapping)
    and (every form in standards.tallies {
      form.count == column.count(form.label.text)
        and column.role(form.label.text)
          == if standards.doubtful.has(form.label.text) { :doubtful } else { :standard }
    })
    and every text: Text {
      has_text(standards.tallies, text)
        == (column.role(text) != :variant and is_known(text, done, column))
    }
}

spec fn is_known(text: Str, done: [Tally], column: Column) -> Bool {
  column.mapping.is_familiar(text) or has_text(done, text)
}

spec fn are_variants(variants: [Tally], done: [Tally], column: Column) -> Bool {
  identical(variants, done.filter(tally => column.role(tally.label.text) != :standard))
}

spec fn are_lookalikes(lookalikes: [Merge], done: [Tally], column: Column) -> Bool {
  (every merge in lookalikes {
    column.is_choice(merge) and not column.may_fold(merge.variant, merge.standard)
  })
    and every text: Text {
      lookalikes.any(merge => merge.variant == text)
        == (column.role(text) == :standard and has_text(done, text) and column.has_match(text))
    }
}

// `merges` has the closest way in which each known candidate looks like `label`.
spec fn are_candidates(merges: [Merge], done: [Tally], label: Str, column: Column) -> Bool {
  merges.all_distinct(merge => merge.standard)
    and (every merge in merges {
      merge.variant == label
        and column.has_counts_of(merge)
        and is_known(merge.standard, done, column)
        and column.is_candidate(label, merge.standard, merge.difference)
    })
    and every other: Text {
      every difference: Difference {
        if is_known(other, done, column) and column.is_candidate(label, other, difference) {
          any merge in merges {
            merge.standard == other and merge.difference.distance <= difference.distance
          }
        }
      }
    }
}

spec fn is_next(tally: Tally, done: [Tally], column: Column) -> Bool {
  column.is_unfamiliar(tally.label.text)
    and tally.count == column.count(tally.label.text)
    and every text: Text {
      if column.mapping.is_familiar(text) or column.cleaned.counts.has(text) {
        is_known(text, done, column) == column.is_ahead(text, tally.label.text)
      }
    }
}

proof fn chosen_forms_come_first(standards: Standards, column: Column) {
  require every tally in standards.tallies { is_clean(tally, column.mapping, column.cleaned) }
  require every text: Text {
    has_text(standards.tallies, text) == (column.mapping.standard_of.get(text) == text)
  }

  require standards.doubtful.is_empty() and identical(standards.mapping, column.mapping)
  claim are_forms(standards, [], column)
}

proof fn label_comes_next(tallies: [Tally], at: Size, column: Column) {
  require are_unfamiliar_labels(tallies, column), at < tallies.size
  claim is_next(tallies[at], tallies[..at], column)
  claim not has_text(tallies[..at], tallies[at].label.text)
}

proof fn merges_are_candidates(
  standards: Standards,
  done: [Tally],
  tally: Tally,
  merges: [Merge],
  column: Column,
) {
  require are_forms(standards, done, column), are_merges_for(standards, tally, merges)
  require tally.count == column.count(tally.label.text)
  claim are_candidates(merges, done, tally.label.text, column)
}

proof fn merges_give_the_role(done: [Tally], tally: Tally, merges: [Merge], column: Column) {
  require is_next(tally, done, column),
    tally.count >= 2,
    are_candidates(merges, done, tally.label.text, column)

  spec can_fold = any merge in merges {
    may_fold_by_its_counts(merge, column.mapping, column.options)
  }

  spec is_variant = show_a_plain_variant(merges, column.mapping, column.options)
  claim column.role(tally.label.text)
    == if not can_fold { :standard } else if is_variant { :variant } else { :doubtful }

  prove every merge in merges {
    may_fold_by_its_counts(merge, column.mapping, column.options)
      == column.may_fold(tally.label.text, merge.standard)
  }

  prove every merge in merges {
    is_upward(merge, column.mapping)
      == column.is_match_above(tally.label.text, merge.standard, merge.difference)
  }

  prove every other: Text {
    every difference: Difference {
      if column.is_match_above(tally.label.text, other, difference) {
        any merge in merges {
          merge.standard == other
            and is_upward(merge, column.mapping)
            and merge.difference.distance <= difference.distance
        }
      }
    }
  }

  prove can_fold == column.may_fold_into_a_match(tally.label.text)
  prove is_variant == column.is_plain_variant(tally.label.text)
}
