// Why a review's proposals form chains of at most two steps.

part of review

// A standard form is never proposed, and a doubtful label only for a standard form, since it's
// proposed only on a loose guess and no doubtful label attracts one.
proof fn a_proposal_goes_up_a_role(merge: Merge, column: Column) {
  require column.is_proposal(merge)
  claim column.role(merge.variant) != :standard and column.role(merge.standard) != :variant
  claim column.role(merge.variant) == :variant or column.role(merge.standard) == :standard

  unfold column.is_choice(merge)
  unfold column.is_match(merge.variant, merge.standard, merge.difference)
  unfold column.role(merge.variant)
  prove if column.count(merge.variant) >= 2 {
    column.is_match_above(merge.variant, merge.standard, merge.difference)
  }

  prove every rival: Text {
    every difference: Difference {
      if column.is_match_above(merge.variant, rival, difference) {
        column.is_match(merge.variant, rival, difference)
      }
    }
  } by {
    unfold column.is_match(merge.variant, rival, difference)
    unfold column.role(rival)
  }

  // A close proposal would make its variant a spelling, and so not doubtful.
  prove if column.count(merge.variant) >= 2 and merge.difference.is_close() {
    column.is_plain_variant(merge.variant)
  }
}

proof fn proposals_form_short_chains(review: Review, column: Column) {
  require column.is_answered_by(review)
  claim chains.are_short_chains(review.proposals, column.mapping)

  prove every merge in review.proposals {
    column.role(merge.variant) != :standard
      and column.role(merge.standard) != :variant
      and (column.role(merge.variant) == :variant or column.role(merge.standard) == :standard)
  } by {
    a_proposal_goes_up_a_role(merge, column)
  }

  prove every merge in review.proposals { is_open(merge, column.mapping, column.cleaned) } by {
    a_choice_is_open(merge, column)
  }
}

proof fn chains_are_real(proposals: [Merge], column: Column) {
  require every merge in proposals { column.is_proposal(merge) }
  claim every label: Text {
    if chains.is_contested(label, proposals, column.mapping) { column.is_contested(label) }
  }

  prove every label: Text {
    column.leads_to(label, label)
      and column.leads_to(label, chains.step(label, proposals))
      and column.leads_to(label, chains.end(label, proposals))
  }
}
