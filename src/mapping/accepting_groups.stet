// Accepting a whole group, or none of it.

part of mapping

// The spelling to keep isn't one of the group's labels.
pub data NotInGroup { label: Text }

pub NotInGroup is Shown {
  fn text(self) -> Text { "\"{@label}\" isn't in the group" }
}

// Folds a group's other labels into the one to keep, which by default is its leader. That's the
// same as accepting each in turn, except that a call that fails changes nothing.
pub fn Mapping.accept_group(edit self, group: Group, keep: Str? = none)
    fails Conflict | NotInGroup {
  spec kept = keep else group.leader
  spec others = labels_of(group).filter(label => label != kept)
  claim succeeds == (is_in(group, kept) and (old self).can_fold(others, kept))
  claim if succeeds { @is_folding_of(old self, others, kept) } else { identical(self, old self) }

  standard = keep else group.leader
  labels = group.labels()
  if not labels.has(standard) { fail NotInGroup { label: standard } }
  @accept_all(labels.filter(label => label != standard), standard)
}

fn Mapping.accept_all(edit self, variants: [Text], standard: Str) fails Conflict {
  proved require not variants.has(standard)
  claim succeeds == (old self).can_fold(variants, standard)
  claim if succeeds {
    @is_folding_of(old self, variants, standard)
  } else {
    identical(self, old self)
  }

  // Trying the merges on a copy would cost the whole mapping for each group.
  if @first_conflict(variants, standard) is some(conflict) { fail conflict }
  for at, variant in variants {
    invariant @is_folding_of(old self, variants[..at], standard)

    @accept(variant, standard)
  }
}

// Returns what would stop these variants from being accepted for `standard`, one after another.
fn Mapping.first_conflict(self, variants: [Text], standard: Str) -> Conflict? {
  claim (result is none) == @can_fold(variants, standard)

  target = @clean(standard)

  // The clean labels that would be one by now.
  var merged = Set.of([target])
  for at, variant in variants {
    invariant every i in 0..at { @is_free(variants[i], variants[..i], standard) }
    invariant every pair in @rejected {
      not (merged.has(@clean(pair.0)) and merged.has(@clean(pair.1)))
    }

    invariant every label: Text {
      merged.has(@clean(label)) == @joins(label, variants[..at], standard)
    }

    if variant == target { return :already_folded(standard, variant) }
    current = @clean(variant)
    if merged.has(current) { continue }
    if current != variant { return :already_folded(variant, current) }
    if @rejection_of(variant, rival => merged.has(rival)) is some(pair) {
      prove @rejected.has(pair) and merged.has(target)
      return :already_rejected(pair.0, pair.1)
    }

    merged.add(variant)
  }

  none
}

// The claims above are written in these terms.

// Whether a label would be one with `standard`, once these variants were folded into that.
pub spec fn Mapping.joins(self, label: Str, variants: [Text], standard: Str) -> Bool {
  has_real_size(label)
    and has_real_size(standard)
    and (@clean(label) == @clean(standard) or variants.has(@clean(label)))
}

// No merge is reversed, no variant gets a second meaning, and no rejected pair is joined.
pub spec fn Mapping.can_fold(self, variants: [Text], standard: Str) -> Bool {
  has_real_size(standard)
    and (every at, variant in variants { @is_free(variant, variants[..at], standard) })
    and not @joins_rejected(variants, standard)
}

spec fn Mapping.is_free(self, variant: Str, earlier: [Text], standard: Str) -> Bool {
  has_real_size(variant)
    and has_real_size(standard)
    and variant != @clean(standard)
    and (@clean(variant) == variant or @joins(variant, earlier, standard))
}

spec fn Mapping.joins_rejected(self, variants: [Text], standard: Str) -> Bool {
  any pair in @rejected {
    @joins(pair.0, variants, standard) and @joins(pair.1, variants, standard)
  }
}

// These variants and their own have moved to `standard`, and nothing else has changed.
pub spec fn Mapping.is_folding_of(self, before: Mapping, variants: [Text], standard: Str) -> Bool {
  has_real_size(standard) and identical(@rejected, before.rejected) and every label: Text {
    @clean(label)
        == before.clean(if before.joins(label, variants, standard) { standard } else { label })
      and @is_familiar(label)
        == (before.is_familiar(label)
          or variants.has(label)
          or (label == standard and variants.size > 0))
  }
}
